// What a groomer is qualified for.
import ./animal { BodySize, Choices, Coat, Handling, Profile }

// Each one has to be listed. Being qualified for giant animals says nothing about small ones.
pub data Abilities { coats: Choices<Coat>, sizes: Choices<BodySize>, handling: Choices<Handling> }

// The first thing that an animal needs and a groomer lacks.
pub type Shortfall = coat(Coat) | size(BodySize) | handling(Handling)

pub spec fn is_qualified(abilities: Abilities, animal: Profile) -> Bool {
  abilities.coats.has(animal.coat)
    and abilities.sizes.has(animal.size)
    and every need in animal.handling { abilities.handling.has(need) }
}

pub fn Abilities.shortfall(self, animal: Profile) -> Shortfall? {
  claim (result is none) == is_qualified(self, animal)

  // Whatever else a groomer can do, they're never given a biter unless they can calm one.
  claim if animal.handling.has(:biting) and not @handling.has(:biting) { result is not none }

  if not @coats.has(animal.coat) { return :coat(animal.coat) }
  if not @sizes.has(animal.size) { return :size(animal.size) }
  for need in animal.handling {
    if not @handling.has(need) { return :handling(need) }
  }

  none
}

// How many different coats, sizes and needs there are in all.
pub fn Abilities.breadth(self) -> Int {
  Coat.all.count(coat => @coats.has(coat))
    + BodySize.all.count(size => @sizes.has(size))
    + Handling.all.count(need => @handling.has(need))
}
