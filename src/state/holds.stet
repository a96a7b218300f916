// Which groomers are available, and whose time is held for a booking.
part of state

// The open bookings that the groomer has accepted or that are held for them, and overlap the slot.
fn State.clashes(self, groomer_id: Str, slot: Slot) -> List<Text> {
  @bookings
    .all_by(it => it.groomer_time)
    .from((groomer_id, slot.starts - schedule.max_length))
    .before((groomer_id, slot.ends))
    .keys()
    .filter(id => slot.clashes_with(@indexed_booking(id).slot))
}

// Whether the groomer is qualified for the animal, and works then. They may still be busy.
fn State.suits(self, groomer_id: Str, animal: Profile, slot: Slot, salon_zone: Zone) -> Bool {
  @groomers.read(groomer_id, listed => listed.shortfall(animal) is none) == true
    and @hours.read(groomer_id, hours => hours.covers(slot, salon_zone)) == true
}

// The groomers who have hours, by fewest abilities and then smallest id. Holding time in this order
// keeps specialists free.
fn State.roster(self) -> List<Text> { @hours.all().keys().sorted_by(id => @rank(id)) }

fn State.rank(self, groomer_id: Str) -> (Int, Text) {
  listed = @groomers.get(groomer_id) else panic("a groomer's hours go when their abilities do")
  (listed.breadth(), groomer_id)
}

fn State.first_available(
  self,
  roster: [Text],
  animal: Profile,
  slot: Slot,
  salon_zone: Zone,
) -> Text? {
  roster.first_where(id => @suits(id, animal, slot, salon_zone) and @clashes(id, slot).is_empty())
}

// The pet's own bookings are ignored, so that its owner can look before canceling one.
pub fn State.free_times(
  self,
  viewer: Viewer,
  pet_id: Str,
  date: Date,
  now: Moment,
  salon_zone: Zone,
) -> List<Moment> {
  animal = @pet(viewer, pet_id).profile
  groomer_ids = @hours.all().keys()
  free = schedule.slots_on(salon_zone, date, animal.size, now).filter(slot => {
    groomer_ids.any(groomer_id => {
      @suits(groomer_id, animal, slot, salon_zone)
        and @clashes(groomer_id, slot).all(id => @indexed_booking(id).pet == pet_id)
    })
  })

  free.map(slot => slot.starts)
}

// Takes these bookings from their groomers, whether they were accepted or held.
fn State.release(edit self, ids: [Text]) {
  for id in ids {
    @bookings.put(id, Booking { ..@indexed_booking(id), groomer: none, held_for: none })
  }
}

// Tries to hold each of these uncovered bookings, by earliest start and then smallest id.
fn State.hold_afresh(edit self, ids: [Text], now: Moment, salon_zone: Zone) {
  roster = @roster()
  queue = ids.sorted_by(id => (@indexed_booking(id).slot.starts, copy id))
  for id in queue { @try_to_hold(id, roster, now, salon_zone) }
}

// The booking stays uncovered if nobody is available, or it's too late to hold time for it.
fn State.try_to_hold(edit self, id: Str, roster: [Text], now: Moment, salon_zone: Zone) {
  booking = @indexed_booking(id)
  if booking.stage is not :booked or booking.slot.starts < now { return }
  animal = @pet_of(booking).profile
  held_for = @first_available(roster, animal, booking.slot, salon_zone) else return
  @bookings.put(id, Booking { ..booking, held_for })
}
