// Each of the manager's changes to a groomer, where it's the most work. One groomer has nearly all
// the holds that two years have room for. Nobody can take them over, but finding that out takes a
// look at each shift of many other groomers, in a time zone whose clocks change.
import ./built { every_day, Hours }
import ./flood { Abilities, join }

type Change = cut_abilities | empty_hours | let_go | close

const days = 729
const first_hour = 4  // The clocks change before this.

fn main() {
  salon = flood.open("Europe/Paris", "fullest", groomers: 100)
  (busy, others) = (salon.groomers[0], salon.groomers[1..])
  all_day = every_day([("00:00", "24:00")])
  salon.set_hours(busy, all_day)
  owners = [join("ann"), join("bob")]
  for hour in first_hour..24 { _ = salon.book_daily(owners[hour % 2], hour, days) }

  too_short =
    every_day([("00:00", "00:15"), ("00:30", "00:45"), ("01:00", "01:15"), ("01:30", "01:45")])
  for other in others { salon.set_hours(other, too_short) }

  for change in Change.all {
    salon.set_abilities(busy, Abilities {})
    salon.hold_the_rest(busy, all_day)
    match change {
      :cut_abilities => salon.set_abilities(busy, Abilities { sizes: ["large"] })
      :empty_hours => salon.set_hours(busy, Hours { week: Map() })
      :let_go => salon.let_go(busy)
      :close => salon.close(busy)
    }

    if salon.bookings(only_uncovered: true).size != days * (24 - first_hour) {
      panic("a groomer kept a hold that they should have lost")
    }
  }

  salon.kill()
}
