// The manager enters the first hours in a large salon, with 30,000 bookings uncovered.
import ./flood { join, nine_to_five }

fn main() {
  salon = flood.open("Europe/Paris", "uncovered", groomers: 50)
  for number in 0..50 {
    owner = join("owner{number}")
    for hour in 9..17 { _ = salon.book_daily(owner, hour, days: 75) }
  }

  for groomer in salon.groomers { salon.set_hours(groomer, nine_to_five()) }
  salon.hold_the_rest(salon.groomers[0], nine_to_five())
  salon.kill()
}
