# Grooming appointment safety desk

An HTTP service for a pet grooming salon, written in Stet. SPEC.md says what it's for, and NOTES.md
has the rules that it keeps.
