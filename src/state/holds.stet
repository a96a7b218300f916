// Which groomers are available, and whose time is held for a booking.
part of state

// The open bookings that the groomer has accepted or that are held for them, and overlap the slot.
fn State.clashes(self, groomer_id: Str, slot: Slot) -> List<Text> {
  @bookings
    .all_by(it => it.groomer_time)
    .from((groomer_id, slot.starts - schedule.max_length))
    .before((groomer_id, slot.ends))
    .keys()
    .filter(id => slot.clashes_with(@indexed_booking(id).slot))
}

// Whether the groomer is qualified for the animal, and works then. They may still be busy.
fn State.suits(self, groomer_id: Str, animal: Profile, slot: Slot, salon_zone: Zone) -> Bool {
  @groomers.read(groomer_id, listed => listed.shortfall(animal) is none) == true
    and @hours.read(groomer_id, hours => hours.covers(slot, salon_zone)) == true
}

// The available groomer with the fewest abilities, which keeps specialists free.
fn State.groomer_to_hold(
  self,
  animal: Profile,
  slot: Slot,
  salon_zone: Zone,
  except: Text? = none,
) -> Text? {
  var best: (Int, Text)? = none
  for id in @hours.all().keys() {
    if except == id { continue }
    if not @suits(id, animal, slot, salon_zone) or not @clashes(id, slot).is_empty() { continue }
    breadth = @groomers.read(id, listed => listed.breadth()) else panic("they're qualified")
    if best is some(other) and other < (breadth, id) { continue }
    best = (breadth, id)
  }

  best.map(((_, id)) => id)
}

// The pet's own bookings are ignored, so that its owner can look before canceling one.
pub fn State.free_times(
  self,
  viewer: Viewer,
  pet_id: Str,
  date: Date,
  now: Moment,
  salon_zone: Zone,
) -> List<Moment> {
  animal = @pet(viewer, pet_id).profile
  groomer_ids = @hours.all().keys()
  free = schedule.slots_on(salon_zone, date, animal.size, now).filter(slot => {
    groomer_ids.any(groomer_id => {
      @suits(groomer_id, animal, slot, salon_zone)
        and @clashes(groomer_id, slot).all(id => @indexed_booking(id).pet == pet_id)
    })
  })

  free.map(slot => slot.starts)
}

// Takes these bookings from their groomers, whether they were accepted or held.
fn State.release(edit self, ids: [Text]) {
  for id in ids {
    @bookings.put(id, Booking { ..@indexed_booking(id), groomer: none, held_for: none })
  }
}

// Tries to hold each of these uncovered bookings, by earliest start and then smallest id.
fn State.hold_afresh(edit self, ids: [Text], now: Moment, salon_zone: Zone) {
  queue = ids.map(id => (@indexed_booking(id).slot.starts, id)).sorted()
  for (_, id) in queue { @try_to_hold(id, now, salon_zone) }
}

// The booking stays uncovered if nobody is available, or it's too late to hold time for it.
fn State.try_to_hold(edit self, id: Str, now: Moment, salon_zone: Zone, except: Text? = none) {
  booking = @indexed_booking(id)
  if booking.stage is not :booked or booking.slot.starts < now { return }
  held_for =
    @groomer_to_hold(@pet_of(booking).profile, booking.slot, salon_zone, except) else return
  @bookings.put(id, Booking { ..booking, held_for })
}
