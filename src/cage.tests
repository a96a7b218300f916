fn cage_of(capacity: Capacity, animals: [(Kind, BodySize)]) -> Cage {
  var cage = Cage { capacity }
  for at, (kind, size) in animals { cage.occupants["{at}"] = Occupant { kind, size } }
  cage
}

// The code and `is_safe` both use this table, so no proof would notice a slip in it.
test units {
  :small  => 1
  :medium => 2
  :large  => 3
  :giant  => 4
}

test "a cage can be filled exactly, and no further" {
  animals: List<(Kind, BodySize)> = [
    (:dog, :small),
    (:dog, :medium),
    (:dog, :large),
    (:dog, :giant),
  ]
  expect cage_of(10, animals).hazard([]) is none
  expect cage_of(9, animals).hazard([]) == :overfull
  expect cage_of(1, []).hazard([]) is none
}

test "a pair can't share, whichever is listed first and whoever is between them" {
  cage = cage_of(9, [(:dog, :small), (:bird, :small), (:cat, :small)])
  expect cage.hazard([(:dog, :cat)]) == :incompatible
  expect cage.hazard([(:cat, :dog)]) == :incompatible
  expect cage.hazard([(:cat, :rabbit)]) is none
}

test "a kind that's paired with itself can be caged, but not with another of its own" {
  expect cage_of(9, [(:cat, :small), (:dog, :small)]).hazard([(:cat, :cat)]) is none
  expect cage_of(9, [(:cat, :small), (:cat, :small)]).hazard([(:cat, :cat)]) == :incompatible
}
