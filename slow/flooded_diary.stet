// The floods that take minutes to book, so the gate leaves them out. README.md says how to run
// this.
import json
import ../test/built { Hours, is_signed_in, put }
import ../test/flood { Abilities, Dog, join, nine_to_five }

fn part_with_groomers_who_are_booked_solid() {
  var salon = flood.open("UTC", "solid", groomers: 50)
  for groomer in salon.groomers { salon.set_hours(groomer, nine_to_five()) }
  for number in 0..50 {
    owner = join("owner{number}")
    for hour in 9..17 { _ = salon.book_daily(owner, hour, days: 729) }
  }

  four = copy salon.groomers[..4]
  salon.set_abilities(four[0], Abilities { sizes: ["large"] })
  salon.let_go(four[1])
  salon.close(four[2])
  salon.set_hours(four[3], Hours { week: Map() })
  for is_restarted in [false, true] {
    if is_restarted { salon.restart() }
    if salon.bookings().any(booking => four.any(groomer => booking.held_for == groomer.id)) {
      panic("a groomer kept a hold that they should have lost")
    }

    if is_signed_in(four[2].client) { panic("a closed groomer's token still works") }
  }

  salon.kill()
}

fn enter_hours_after_a_stranger_leaves_bookings_uncovered() {
  salon = flood.open("UTC", "uncovered", groomers: 8)
  for groomer in salon.groomers { salon.set_hours(groomer, nine_to_five()) }
  strangers = List.filled_by(30, number => join("stranger{number}"))
  for stranger in strangers {
    for _ in 0..14 {
      pet = salon.book_daily(stranger, 16, days: 700)
      put(stranger.client, "/pets/{pet}", json.encode(Dog { size: "giant" }))
    }
  }

  var hours = nine_to_five()
  hours.dates["{salon.date_in(7)}"] = []
  salon.set_hours(salon.groomers[0], hours)
  for stranger in strangers { salon.close(stranger) }
  if not salon.bookings(only_uncovered: true).is_empty() {
    panic("a closed account kept a booking")
  }

  salon.kill()
}

fn main() {
  part_with_groomers_who_are_booked_solid()
  enter_hours_after_a_stranger_leaves_bookings_uncovered()
}
