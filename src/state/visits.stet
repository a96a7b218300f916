// A visit, from check-in to going home.
part of state

pub fn State.check_in(edit self, tx: Tx, id: Str, salon_zone: Zone) {
  claim if succeeds { @is_vaccinated_on_date(id, salon_zone.to_local(tx.now).date) }
  claim if (old self).is_asked_by_its_groomer(id, tx)
      and (old self).is_fit_to_enter(id, tx.now, salon_zone) {
    succeeds and @bookings.row(id)?.stage == :checked_in
  }

  var booking = @booking(writer_for(tx), id)
  require_groomer_of(booking, tx)
  if booking.stage is not :booked { fail wrong_stage(booking.stage) }

  day = booking.slot.day
  if not (day.starts <= tx.now < day.ends) {
    fail error.conflict("the booking isn't for today", code: "wrong_day")
  }

  if @visit_of(booking.pet) is not none {
    fail error.conflict("the pet's last visit hasn't been finished", code: "already_here")
  }

  @require_vaccinated(@pet_of(booking), booking, tx.now, salon_zone)
  booking.stage = :checked_in
  @bookings.put(id, booking)
}

pub fn State.record_bath(edit self, tx: Tx, id: Str) {
  var booking = @booking(writer_for(tx), id)
  require_groomer_of(booking, tx)
  if booking.stage is not :checked_in { fail wrong_stage(booking.stage) }
  booking.stage = :bathed
  @bookings.put(id, booking)
}

// Anyone on the staff can send a pet home, with or without its bath, once it's out of its cage.
pub fn State.finish(edit self, tx: Tx, id: Str) {
  require_role(tx, groomer_role)
  var booking = @booking(writer_for(tx), id)
  if booking.stage is not :checked_in | :bathed { fail wrong_stage(booking.stage) }
  booking.stage = :finished
  @bookings.put(id, booking)
}

// The booking on which the pet is in the salon now.
fn State.visit_of(self, pet_id: Str) -> Booking? {
  claim if result is some(visit) {
    visit.pet == pet_id and visit.is_in_salon() and any id: Text { @bookings.row(id) == visit }
  } else {
    every id: Text {
      if @bookings.row(id) is some(other) and other.pet == pet_id { not other.is_in_salon() }
    }
  }

  ids = @bookings.all_with_key(it => it.open_for_pet, pet_id).keys()
  for id in ids {
    booking = @known_booking(id)
    if booking.is_in_salon() { return booking }
  }

  none
}
