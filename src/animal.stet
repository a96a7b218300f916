// How the salon describes an animal. These are fixed lists, so that a misspelling can't slip past
// a safety rule.
import json { Json }

pub type Kind = dog | cat | rabbit | guinea_pig | ferret | bird | other
pub type Coat = short | long | double | curly | wire | hairless | feathered
pub type BodySize = small | medium | large | giant

// What an animal can call for, and what a groomer can be qualified to deal with.
pub type Handling = biting | anxious | elderly | young | medical

pub Kind is Json
pub Coat is Json
pub BodySize is Json
pub Handling is Json

// `handling` has no default, since a biter mustn't pass as easy because a field was left out.
pub data Profile { kind: Kind, coat: Coat, size: BodySize, handling: Choices<Handling> }

// Whether this says all that the other does, though it may add needs.
pub fn Profile.includes(self, other: Profile) -> Bool {
  @kind == other.kind
    and @coat == other.coat
    and @size == other.size
    and other.handling.all(need => @handling.has(need))
}

// The code and the rule on versions both call this, so only its claim would notice a slip.
pub fn Profile.is_same_as(self, other: Profile) -> Bool {
  claim result
    == ((@kind, @coat, @size) == (other.kind, other.coat, other.size)
      and every need: Handling { @handling.has(need) == other.handling.has(need) })

  @includes(other) and other.includes(self)
}

// Some of a variant's cases. The limit only keeps rows small.
pub type Choices<T> = List<T> where it.size <= 20
