// The drying cages, and the animals in them.
part of state

const max_cages = 200

pub fn State.all_cages(self) -> List<(Text, Cage)> { @cages.all().to_list() }
pub fn State.incompatible_kinds(self) -> Incompatible { @incompatible }

// Adds the cage if it's new, and returns it as it now is.
pub fn State.set_capacity(edit self, tx: Tx, name: Label, capacity: Capacity) -> Cage {
  require_role(tx, manager_role)
  if not @cages.has(name) and @cages.size() >= max_cages {
    fail error.conflict("a salon can have at most {max_cages} cages", code: "too_many_cages")
  }

  resized = Cage { capacity, occupants: @cages.get(name)?.occupants else Map() }
  require_safe(resized, @incompatible)
  @cages.put(name, resized)
  resized
}

pub fn State.remove_cage(edit self, tx: Tx, name: Label) {
  require_role(tx, manager_role)
  if not error.found(@cages.get(name)).occupants.is_empty() {
    fail error.conflict("there are animals in the cage", code: "cage_in_use")
  }

  @cages.remove(name)
}

// Animals that are sharing now have to be parted first.
pub fn State.set_incompatible(edit self, tx: Tx, pairs: Incompatible) {
  require_role(tx, manager_role)
  for each_cage in @cages.all().values() { require_safe(each_cage, pairs) }
  @incompatible = pairs
}

fn require_safe(proposed: Cage, incompatible: Incompatible) {
  claim succeeds == cage.is_safe(proposed, incompatible)

  match proposed.hazard(incompatible) {
    none => {}
    some(:overfull) =>
      fail error.conflict("the cage would hold more than it has room for", code: "cage_full")
    some(:incompatible) =>
      fail error.conflict("a cage would hold animals that can't share", code: "incompatible")
  }
}
