// The manager's changes in a diary that owners have flooded, on the built server.
import json { Json }
import ./flood { Dog, join, nine_to_five }

data FreeTimes is Json { starts: List<Moment> }

fn close_a_stranger_who_took_the_whole_diary() {
  var salon = flood.open("UTC", "taken", groomers: 3)
  for groomer in salon.groomers { salon.set_hours(groomer, nine_to_five()) }
  stranger = join("stranger")
  for number in 0..12 {
    _ = salon.book_daily(stranger, 9 + number % 4 * 2, days: 729, Dog { size: "giant" })
  }

  salon.close(stranger)
  ann = join("ann")
  (rex, tomorrow) = (ann.add_dog(), salon.date_in(1))
  for is_restarted in [false, true] {
    if is_restarted { salon.restart() }
    if salon.bookings().count(booking => booking.stage == "canceled") != 8_748 {
      panic("a closed account kept a booking")
    }

    free = ann.client.get_json<FreeTimes>("/pets/{rex}/free-times?day={tomorrow}").starts
    if free != List.filled_by(29, quarter => tomorrow.start_of_day() + 9h + 15m * quarter) {
      panic("a closed account's time wasn't freed")
    }
  }

  salon.kill()
}

fn enter_the_first_hours_with_30_000_bookings_waiting() {
  salon = flood.open("Europe/Paris", "waiting", groomers: 50)
  for number in 0..50 {
    owner = join("owner{number}")
    for hour in 9..17 { _ = salon.book_daily(owner, hour, days: 75) }
  }

  for groomer in salon.groomers { salon.set_hours(groomer, nine_to_five()) }
  salon.hold_the_rest(salon.groomers[0], nine_to_five())
  salon.kill()
}

fn main() {
  close_a_stranger_who_took_the_whole_diary()
  enter_the_first_hours_with_30_000_bookings_waiting()
}
