// The drying cages, and the animals in them.
part of state

const max_cages = 200

// A cage lists other people's pets, so this takes the proof that the caller is on the staff.
pub fn State.all_cages(self, _: Staff) -> List<(Text, Cage)> { @cages.all().to_list() }

pub fn State.incompatible_kinds(self) -> Incompatible { @incompatible }

// Adds the cage if it's new, and returns it as it now is.
pub fn State.set_capacity(edit self, tx: Tx, name: Label, capacity: Capacity) -> Cage {
  require_role(tx, manager_role)
  if not @cages.has(name) and @cages.size() >= max_cages {
    fail error.conflict("a salon can have at most {max_cages} cages", code: "too_many_cages")
  }

  resized = Cage { capacity, occupants: @cages.get(name)?.occupants else Map() }
  require_safe(resized, @incompatible)
  @cages.put(name, resized)
  resized
}

pub fn State.remove_cage(edit self, tx: Tx, name: Label) {
  require_role(tx, manager_role)
  if not error.found(@cages.get(name)).occupants.is_empty() {
    fail error.conflict("there are animals in the cage", code: "cage_in_use")
  }

  @cages.remove(name)
}

// Animals that are sharing now have to be parted first.
pub fn State.set_incompatible(edit self, tx: Tx, pairs: Incompatible) {
  require_role(tx, manager_role)
  for each_cage in @cages.all().values() { require_safe(each_cage, pairs) }
  @incompatible = pairs
}

// Puts a bathed pet in a cage, or a drying one in another. Changes take effect one at a time, so
// the space that this finds can't be claimed by another groomer before it's saved.
pub fn State.put_in_cage(edit self, tx: Tx, id: Str, name: Label) {
  claim if (old self).is_asked_by_its_groomer(id, tx) and (old self).has_place_for(id, name) {
    succeeds and @bookings.row(id)?.stage == :drying(name)
  }

  claim if succeeds and (old self).is_safe() { cages_together_only_the_vaccinated(old self, self) }

  var booking = @booking(writer_for(tx), id)
  require_groomer_of(booking, tx)
  match booking.stage {
    :bathed => {}
    :drying(current) => @vacate(current, id)
    :booked | :checked_in | :finished | :canceled => fail wrong_stage(booking.stage)
  }

  var target = @cages.get(name) else fail error.not_found("there's no such cage")
  animal = @pet_of(booking).profile
  target.occupants[id] = Occupant { kind: animal.kind, size: animal.size }
  require_safe(target, @incompatible)
  for other, _ in target.occupants {
    if other != id and (@must_dry_alone(id) or @must_dry_alone(other)) {
      fail error.conflict("a pet with a vaccination due has to dry alone", code: "must_dry_alone")
    }
  }

  @cages.put(name, target)
  booking.stage = :drying(name)
  @bookings.put(id, booking)
}

// Anyone on the staff can do this, so that a pet in distress needn't wait for its groomer.
pub fn State.take_out_of_cage(edit self, tx: Tx, id: Str) {
  claim if tx.role >= groomer_role and (old @bookings).row(id)?.stage is some(:drying(_)) {
    succeeds and @bookings.row(id)?.stage == :bathed
  }

  require_role(tx, groomer_role)
  var booking = @booking(writer_for(tx), id)
  :drying(name) = booking.stage else fail wrong_stage(booking.stage)
  @vacate(name, id)
  booking.stage = :bathed
  @bookings.put(id, booking)
}

fn State.vacate(edit self, name: Str, booking_id: Str) {
  var current = @cages.get(name) else panic("only an empty cage is removed")
  _ = current.occupants.swap_remove(booking_id)
  @cages.put(name, current)
}

fn require_safe(proposed: Cage, incompatible: Incompatible) {
  claim succeeds == cage.is_safe(proposed, incompatible)

  match proposed.hazard(incompatible) {
    none => {}
    some(:overfull) =>
      fail error.conflict("the cage would hold more than it has room for", code: "cage_full")
    some(:incompatible) =>
      fail error.conflict("a cage would hold animals that can't share", code: "incompatible")
  }
}
