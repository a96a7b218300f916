// The hours that the manager has entered for each groomer.
part of state

pub fn State.hours_of(self, _: Staff, groomer_id: Str) -> Hours? { @hours.get(groomer_id) }

// The groomer loses the bookings that are outside their new hours. Then the earliest uncovered
// bookings are tried again, whoever had them, which no other change does.
pub fn State.set_hours(edit self, tx: Tx, groomer_id: Str, hours: Hours, salon_zone: Zone) {
  claim if (old self).is_safe() { @is_safe() }
  claim every key: Text {
    is_at_most_replanned((old @bookings).row(key), @bookings.row(key), tx.now)
  }

  require_role(tx, manager_role)
  if not @groomers.has(groomer_id) { fail error.not_found() }
  @hours.put(groomer_id, hours)
  @uses_hours = true

  lost = @bookings_with(groomer_id)
    .filter(id => @is_off_shift(groomer_id, @known_booking(id), salon_zone))
  prove every key in lost {
    @bookings.row(key) is some(booking) and booking.is_with(groomer_id)
  }

  @replan(lost, :all_uncovered, tx.now, salon_zone)
}

// A groomer with no hours is never off shift, and a pet that's here has to be seen to at any hour.
fn State.is_off_shift(self, groomer_id: Str, booking: Booking, salon_zone: Zone) -> Bool {
  not booking.is_in_salon()
    and @hours.read(groomer_id, hours => hours.covers(booking.slot, salon_zone)) == false
}
