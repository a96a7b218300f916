test "an owner can make at most 10,000 bookings, and moves don't count" {
  var state = State {}, tx = saved_state.fake_tx("ann", Moment.epoch())
  (rex, _) = state.add_pet(edit tx, "Rex", dog)
  for i in 1..10_000 {
    state.bookings.put("{i}", Booking { ..booking_of("ann"), stage: :canceled })
  }

  last = state.book(edit tx, rex, Moment.epoch(), Zone.new_utc())
  by_gil = saved_state.fake_tx("gil", Moment.epoch(), groomer_role)
  state.move_booking(by_gil, last, Moment.epoch() + 1h, Zone.new_utc())
  expect state.bookings.size() == 10_000
  expect state.book(edit tx, rex, Moment.epoch() + 24h, Zone.new_utc()) fails e
    and e.client_code() == "too_many_bookings"
}
