// Moving a booking to another time.
part of state

pub fn State.move_booking(edit self, tx: Tx, id: Str, starts: Moment, salon_zone: Zone) {
  claim if fails { identical(self, old self) }
  claim if succeeds { @bookings.differs_only_at(old @bookings, id) }
  claim if (old self).is_safe() {
    succeeds == (tx.role >= groomer_role and (old self).is_movable(id, starts, tx.now, salon_zone))
  }

  claim if (old self).is_safe() and succeeds {
    is_moved_to(starts, (old @bookings).row(id), @bookings.row(id))
  }

  claim if (old self).is_safe()
      and succeeds
      and @bookings.row(id) is some(booking)
      and booking.held_for is some(chosen) {
    @pets.row(booking.pet) is some(pet)
      and (old self).is_first_choice(chosen, pet.profile, booking.slot, salon_zone, moving: id)
  }

  require_role(tx, groomer_role)
  was = @booking(writer_for(tx), id)
  if not was.is_open() { fail wrong_stage(was.stage) }

  animal = @pet_of(was).profile
  slot = @slot_for(was.pet, animal.size, starts, tx.now, salon_zone, moving: id)
  var moved = Booking { ..was, slot }
  if was.groomer is some(groomer) {
    if @is_busy(groomer, slot, except: id) {
      fail error.conflict("its groomer has another booking at that time", code: "groomer_busy")
    }

    if @is_off_shift(groomer, moved, salon_zone) {
      fail error.conflict("that time isn't within one of its groomer's shifts", code: "off_shift")
    }
  } else if was.stage is :booked {
    moved.held_for = @choose_groomer(animal, slot, salon_zone, moving: id)
  }

  // Its vaccinations were checked for the day that it came in on.
  if was.is_in_salon() {
    if slot.day.date != was.slot.day.date {
      fail error.conflict("a pet in the salon can't be moved to another day", code: "pet_in_salon")
    }

    // That date begins and ends at other moments if the time zone has been changed.
    moved.slot = Slot { ..slot, day: was.slot.day }
  }

  @bookings.put(id, moved)
}

// What a move does to a booking: it starts then, and only its day and its hold may change besides.
spec fn is_moved_to(starts: Moment, before: Booking?, after: Booking?) -> Bool {
  before is some(was)
    and after is some(now)
    and now.pet == was.pet
    and now.owner == was.owner
    and now.stage == was.stage
    and now.groomer == was.groomer
    and now.slot.starts == starts
    and any size: BodySize { was.is_timed_for(size) and now.is_timed_for(size) }
}
