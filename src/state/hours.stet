// The hours that the manager has entered for each groomer.
part of state

pub fn State.hours_of(self, _: Staff, groomer_id: Str) -> Hours? { @hours.get(groomer_id) }

pub fn State.set_hours(edit self, tx: Tx, groomer_id: Str, hours: Hours) {
  require_role(tx, manager_role)
  if not @groomers.has(groomer_id) { fail error.not_found() }
  @hours.put(groomer_id, hours)
  @uses_hours = true
}

// A groomer with no hours is never off shift, and a pet that's here has to be seen to at any hour.
fn State.is_off_shift(self, groomer_id: Str, booking: Booking, salon_zone: Zone) -> Bool {
  not booking.is_in_salon()
    and @hours.read(groomer_id, hours => hours.covers(booking.slot, salon_zone)) == false
}
