// The floods that take minutes to book, so the gate leaves them out. README.md says how to run
// this.
import ../test/built { every_day, Hours, is_signed_in }
import ../test/flood { Abilities, join, Member, nine_to_five, Pet, Salon }

fn part_with_groomers_who_are_booked_solid() {
  var salon = flood.open("UTC", "solid", groomers: 50)
  for groomer in salon.groomers { salon.set_hours(groomer, nine_to_five()) }
  for number in 0..50 {
    owner = join("owner{number}")
    for hour in 9..17 { _ = salon.book_daily(owner, hour, days: 729) }
  }

  four = copy salon.groomers[..4]
  salon.set_abilities(four[0], Abilities { sizes: ["large"] })
  salon.let_go(four[1])
  salon.close(four[2])
  salon.set_hours(four[3], Hours { week: Map() })
  for is_restarted in [false, true] {
    if is_restarted { salon.restart() }
    if salon.bookings().any(booking => four.any(groomer => booking.held_for == groomer.id)) {
      panic("a groomer kept a hold that they should have lost")
    }

    if is_signed_in(four[2].client) { panic("a closed groomer's token still works") }
  }

  salon.kill()
}

fn enter_hours_after_a_stranger_leaves_bookings_uncovered() {
  salon = flood.open("UTC", "uncovered", groomers: 8)
  for groomer in salon.groomers { salon.set_hours(groomer, nine_to_five()) }
  strangers = List.filled_by(30, number => join("stranger{number}"))
  for stranger in strangers {
    for _ in 0..14 {
      pet = salon.book_daily(stranger, 16, days: 700)
      stranger.edit_pet(pet, Pet { size: "giant" })
    }
  }

  var hours = nine_to_five()
  hours.dates["{salon.date_in(7)}"] = []
  salon.set_hours(salon.groomers[0], hours)
  for stranger in strangers { salon.close(stranger) }
  if not salon.bookings(only_uncovered: true).is_empty() {
    panic("a closed account kept a booking")
  }

  salon.kill()
}

// Returns how many dogs were booked for every day.
fn book_until_memory_is_full(salon: Salon, strangers: [Member]) -> Int {
  for dogs in 0..strangers.size * 13 {
    _ = salon.book_daily(strangers[dogs / 13], dogs % 24, days: 729) catch refusal {
      if refusal.code == "507" { return dogs }
      fail refusal
    }
  }

  panic("the memory was never full")
}

fn run_the_salon_once_bookings_have_filled_its_memory() {
  salon = flood.open("UTC", "memory", groomers: 4, memory: "128M")
  strangers = List.filled_by(40, number => join("stranger{number}"))
  if book_until_memory_is_full(salon, strangers) < 130 {
    panic("bookings were refused with plenty of memory left")
  }

  for groomer in salon.groomers { salon.set_hours(groomer, every_day([("00:00", "24:00")])) }
  salon.set_abilities(salon.groomers[0], Abilities { sizes: ["large"] })
  salon.let_go(salon.groomers[1])
  salon.close(salon.groomers[2])
  salon.set_hours(salon.groomers[3], Hours { week: Map() })
  for stranger in strangers { salon.close(stranger) }
  salon.kill()
}

fn main() {
  run_the_salon_once_bookings_have_filled_its_memory()
  part_with_groomers_who_are_booked_solid()
  enter_hours_after_a_stranger_leaves_bookings_uncovered()
}
