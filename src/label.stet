// The names that the manager gives to vaccines and cages. Each has just one spelling, so "Rabies"
// and "rabies" can't be two vaccines, and each can go in a path as it is.
pub type Label = Text
  where 1 <= it.size <= 64 and it.bytes.all(byte => byte is 'a'..='z' | '0'..='9' | '-' | '_'),
    "must be 1 to 64 lower-case letters, digits, hyphens or underscores"
