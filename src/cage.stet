// A drying cage, and which animals it can take.
import ./animal { BodySize, Kind }

// Room is measured in units, of which a small animal takes one.
pub type Capacity = Int where 1 <= it <= 100

pub table units(size: BodySize) -> Int {
  :small  => 1
  :medium => 2
  :large  => 3
  :giant  => 4
}

// Pairs of kinds that can't share, in either order. A kind can be paired with itself.
pub type Incompatible = List<(Kind, Kind)> where it.size <= 100

pub data Occupant { kind: Kind, size: BodySize }

// The occupants are kept by the ids of their bookings.
pub data Cage { capacity: Capacity, occupants: Map<Text, Occupant> = Map() }

pub fn Cage.used(self) -> Int { @occupants.values().sum(occupant => units(occupant.size)) }

pub type Hazard = overfull | incompatible

pub spec fn is_safe(cage: Cage, incompatible: Incompatible) -> Bool {
  cage.occupants.values().sum(occupant => units(occupant.size)) <= cage.capacity
    and every a, first in cage.occupants {
      every b, second in cage.occupants {
        a == b or not incompatible.has((first.kind, second.kind))
      }
    }
}

// Whoever changes a cage or the list asks this of the result, before saving it.
pub fn Cage.hazard(self, incompatible: Incompatible) -> Hazard? {
  claim (result is none) == is_safe(self, incompatible)

  // However the units add up, a cage never has more animals than its capacity.
  claim if result is none { @occupants.size <= @capacity }

  if @used() > @capacity { return :overfull }
  for a, first in @occupants {
    for b, second in @occupants {
      if a != b and incompatible.has((first.kind, second.kind)) { return :incompatible }
    }
  }

  none
}
