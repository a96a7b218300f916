// Which groomers are available, and whose time is held for a booking.
part of state

// The open bookings that the groomer has accepted or that are held for them, and overlap the slot.
fn State.clashes(self, groomer_id: Str, slot: Slot) -> List<Text> {
  @bookings
    .all_by(it => it.groomer_time)
    .from((groomer_id, slot.starts - schedule.max_length))
    .before((groomer_id, slot.ends))
    .keys()
    .filter(id => slot.clashes_with(@indexed_booking(id).slot))
}

// Whether the groomer is qualified for the animal, and works then. They may still be busy.
fn State.suits(self, groomer_id: Str, animal: Profile, slot: Slot, salon_zone: Zone) -> Bool {
  @groomers.read(groomer_id, listed => listed.shortfall(animal) is none) == true
    and @hours.read(groomer_id, hours => hours.covers(slot, salon_zone)) == true
}

// The available groomer with the fewest abilities, which keeps specialists free.
fn State.groomer_to_hold(self, animal: Profile, slot: Slot, salon_zone: Zone) -> Text? {
  var best: (Int, Text)? = none
  for id in @hours.all().keys() {
    if not @suits(id, animal, slot, salon_zone) or not @clashes(id, slot).is_empty() { continue }
    breadth = @groomers.read(id, listed => listed.breadth()) else panic("they're qualified")
    if best is some(other) and other < (breadth, id) { continue }
    best = (breadth, id)
  }

  best.map(((_, id)) => id)
}
