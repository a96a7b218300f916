// The limit on how many bookings one of the manager's changes tries to hold afresh.

fn hourly_booking(hours: Int) -> Booking { booking_of("ann").moved_by(1h * hours) }

// Gil and that many other groomers work at all times, and can take Ann's dog.
fn salon_that_never_shuts(others: Int) -> State {
  shifts: hours.Shifts = [(hours.ClockTime { minutes: 0 }, hours.ClockTime { minutes: 24 * 60 })]
  var week = Map<hours.Weekday, hours.Shifts>()
  for weekday in ["mon", "tue", "wed", "thu", "fri", "sat", "sun"] { week[weekday] = shifts }
  var salon = State { uses_hours: true }
  salon.pets.put("rex", Pet { owner: "ann", name: "Rex", profile: dog })
  for id in List.filled_by(others + 1, number => if number == 0 { "gil" } else { "{number}" }) {
    salon.groomers.put(id, Abilities { coats: [:short], sizes: [:small], handling: [] })
    salon.hours.put(id, Hours { week, dates: Map() })
  }

  salon
}

type Change = cut_abilities | let_go | empty_hours

test "every loss takes effect, and the earliest that haven't started are held afresh" {
  change = each(Change.all)
  (with_hours, tried) = each((49, 1_021), (50, 1_000), (51, 981), (200, 250))
  var salon =
    salon_that_never_shuts(others: if change is :let_go { with_hours } else { with_hours - 1 })

  // Their ids are in the opposite order to their starts. The first after `now` is here early.
  ids = List.filled_by(2_200, hour => "{9_999 - hour}")
  for hour, id in ids {
    salon.bookings.put(id, Booking { ..hourly_booking(hour), held_for: "gil" })
  }

  groomer: Text? = if change is :empty_hours { none } else { "gil" }  // New hours wouldn't take it.
  salon.bookings.put(ids[1_101], Booking { ..hourly_booking(1_101), stage: :checked_in, groomer })
  (tx, utc) =
    (saved_state.fake_tx("manager", Moment.epoch() + 1_100h, manager_role), Zone.new_utc())
  match change {
    :cut_abilities =>
      salon.set_abilities(tx, "gil", Abilities { coats: [], sizes: [], handling: [] }, utc)
    :let_go => salon.remove_groomer(tx, "gil", utc)
    :empty_hours => salon.set_hours(tx, "gil", no_shifts, utc)
  }

  expect salon.bookings_with("gil").is_empty()
  expect ids.filter(id => not salon.known_booking(id).is_uncovered())
    == ids[1_100..1_101] + ids[1_102..1_101 + tried]
}

test "of bookings that start at the same time, new hours try those with the smallest ids" {
  var salon = salon_that_never_shuts(others: 49)
  ids = List.filled_by(1_020, number => number.zero_pad(4))
  for number, id in reverse ids { salon.bookings.put(id, hourly_booking(number / 30)) }
  tx = saved_state.fake_tx("manager", Moment.epoch(), manager_role)
  for expected in [ids[..1_000], ids[..]] {
    salon.set_hours(tx, "gil", no_shifts, Zone.new_utc())
    expect ids.filter(id => not salon.known_booking(id).is_uncovered()) == expected
  }
}
