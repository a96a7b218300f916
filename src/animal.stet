// How the salon describes an animal. These are fixed lists, so that a misspelling can't slip past
// a safety rule.
import json { Json }

pub type Kind = dog | cat | rabbit | guinea_pig | ferret | bird | other
pub type Coat = short | long | double | curly | wire | hairless | feathered
pub type BodySize = small | medium | large | giant

// What an animal can call for, and what a groomer can be qualified to deal with.
pub type Handling = biting | anxious | elderly | young | medical

pub Kind is Json
pub Coat is Json
pub BodySize is Json
pub Handling is Json

// `handling` has no default, since a biter mustn't pass as easy because a field was left out.
pub data Profile { kind: Kind, coat: Coat, size: BodySize, handling: Choices<Handling> }

// Some of a variant's cases. The limit only keeps rows small.
pub type Choices<T> = List<T> where it.size <= 20
