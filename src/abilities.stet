// What a groomer is qualified for.
import ./animal { BodySize, Choices, Coat, Handling }

// Each one has to be listed. Being qualified for giant animals says nothing about small ones.
pub data Abilities { coats: Choices<Coat>, sizes: Choices<BodySize>, handling: Choices<Handling> }
