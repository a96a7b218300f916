// How the salon describes an animal. These are fixed lists, so that a misspelling can't slip past
// a safety rule.
import json { Json }

pub type Kind = dog | cat | rabbit | guinea_pig | ferret | bird | other
pub type Coat = short | long | double | curly | wire | hairless | feathered
pub type BodySize = small | medium | large | giant

// What an animal can call for, and what a groomer can be qualified to deal with.
pub type Handling = biting | anxious | elderly | young | medical

pub Kind is Json
pub Coat is Json
pub BodySize is Json
pub Handling is Json

// `handling` has no default, since a biter mustn't pass as easy because a field was left out.
pub data Profile { kind: Kind, coat: Coat, size: BodySize, handling: Choices<Handling> }

// What an edit does to a profile. The order of the needs doesn't count.
pub data ProfileEdit {
  changes_kind: Bool,
  changes_coat: Bool,
  changes_size: Bool,
  adds_need: Bool,
  drops_need: Bool,
}

pub fn ProfileEdit.between(was: Profile, now: Profile) -> ProfileEdit {
  ProfileEdit {
    changes_kind: now.kind != was.kind,
    changes_coat: now.coat != was.coat,
    changes_size: now.size != was.size,
    adds_need: now.handling.any(need => not was.handling.has(need)),
    drops_need: was.handling.any(need => not now.handling.has(need)),
  }
}

pub fn ProfileEdit.changes_coat_or_size(self) -> Bool { @changes_coat or @changes_size }

// Whether it takes back anything that the profile said, which adding a need doesn't.
pub fn ProfileEdit.overwrites(self) -> Bool {
  @changes_kind or @changes_coat_or_size() or @drops_need
}

pub fn ProfileEdit.changes_anything(self) -> Bool { @overwrites() or @adds_need }

// Some of a variant's cases. The limit only keeps rows small.
pub type Choices<T> = List<T> where it.size <= 20
