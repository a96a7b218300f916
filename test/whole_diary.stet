// The manager closes the account of a stranger who has booked the whole diary.
import ./flood { join, nine_to_five, Pet }

fn main() {
  var salon = flood.open("UTC", "taken", groomers: 3)
  for groomer in salon.groomers { salon.set_hours(groomer, nine_to_five()) }
  stranger = join("stranger")
  for number in 0..12 {
    _ = salon.book_daily(stranger, 9 + number % 4 * 2, days: 729, Pet { size: "giant" })
  }

  salon.close(stranger)
  ann = join("ann")
  (rex, tomorrow) = (ann.add_pet(), salon.date_in(1))
  for is_restarted in [false, true] {
    if is_restarted { salon.restart() }
    if salon.bookings().count(booking => booking.stage == "canceled") != 8_748 {
      panic("a closed account kept a booking")
    }

    free = ann.free_times(rex, tomorrow)
    if free != List.filled_by(29, quarter => tomorrow.start_of_day() + 9h + 15m * quarter) {
      panic("a closed account's time wasn't freed")
    }
  }

  salon.kill()
}
