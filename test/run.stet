// Runs the built server with real sockets and files: the largest inputs, a race for a cage, and a
// kill.
import exec
import json { Json }
import tasks
import time
import unix
import web { Client }
import ./built { Hours, is_signed_in, Joined, password, put, Shifts }
import ./flood { Booking, join, Member, Page, Pet, Salon }

data CageUse is Json { used: Int }
data Cages is Json { cages: List<CageUse> }

const largest_cage = 100
const most_cages = 200
const most_vaccines = 100
const most_bookings = 10_000
const most_dates = 400

// The visits have to be booked and checked in on one day, so the salon is put far from midnight.
fn is_late_in_utc() -> Bool { Clock.now() - time.date(Clock.now()).start_of_day() > 20h }

fn longest_label(number: Int) -> Text { number.zero_pad(64) }

fn set_up(manager: Client) {
  for cage in 0..most_cages {
    put(
      manager,
      "/cages/{longest_label(cage)}",
      json.object().put("capacity", largest_cage).finish(),
    )
  }

  put(
    manager,
    "/required-vaccinations/dog",
    json.object().put("vaccines", List.filled_by(most_vaccines, longest_label)).finish(),
  )
  keep_most_pairs_apart(manager)
}

fn keep_most_pairs_apart(manager: Client) {
  pairs: List<(Text, Text)> = List.filled(100, ("dog", "cat"))
  put(manager, "/incompatible-kinds", json.object().put("pairs", pairs).finish())
}

fn largest_pet(kind: Str) -> Pet {
  Pet { kind, name: "x".repeat(200), handling: List.filled(20, "biting") }
}

// Takes a small dog with every vaccination as far as its bath, and returns its booking's id. Its
// kind is wrong until then.
fn bathe_a_dog(owner: Member, groomer: Member) -> Text {
  pet = owner.add_pet(largest_pet("other"))
  _ = tasks.map_index(most_vaccines, vaccine => {
    put(
      groomer.client,
      "/pets/{pet}/vaccinations/{longest_label(vaccine)}",
      `{"valid_through":"9999-12-31"}`,
    )
  })

  booking = owner.book(pet, Clock.now() + 10m)
  for step in ["accept", "check-in", "bath"] {
    _ = groomer.client.post("/bookings/{booking}/{step}", :empty)
  }

  groomer.edit_pet(pet, Pet { ..largest_pet("dog"), version: 1 })
  booking
}

// Returns false if the cage is full.
fn try_to_cage(groomer: Member, booking: Str) -> Bool {
  body = json.object().put("cage", longest_label(0)).finish()
  request = web.Request { method: "PUT", body: :json(body) }
  match groomer.client.send("/bookings/{booking}/cage", request) {
    :response(reply) if reply.status == 200 => true
    :response(reply) if reply.json().at("error").text() == "cage_full" => false
    else => panic("caging a dog got some other answer")
  }
}

fn longest_hours() -> Hours {
  shifts: Shifts = [("00:00", "00:15"), ("00:30", "00:45"), ("01:00", "01:15"), ("01:30", "24:00")]
  dates = List.filled_by(most_dates, days => time.date(Clock.now() + 24h * days))
  Hours {
    week: built.every_day(shifts).week,
    dates: Map.of(dates, date => ("{date}", copy shifts)),
  }
}

// Holds about as many bookings as an owner may make, and closes the second groomer, who has most of
// them. They're after 12:00 UTC, which is in the last shift in either of the salon's zones.
fn close_a_fully_booked_groomer(salon: Salon, owner: Member) {
  pets = List.filled_by(15, _ => owner.add_pet(largest_pet("dog")))
  first_day = time.date(Clock.now() + 48h)
  for number, pet in pets {
    _ = tasks.map_index(most_bookings / pets.size, day => {
      owner.book(pet, first_day.start_of_day() + 24h * day + 12h + 1h * (number % 12))
    })
  }

  for groomer in salon.groomers[1..4] { salon.set_hours(groomer, longest_hours()) }
  salon.close(salon.groomers[1])
  if not owner.page(only_uncovered: true).bookings.is_empty() {
    panic("a booking wasn't held, though a groomer was available")
  }

  if owner.free_times(pets[0], first_day).is_empty() { panic("a day with room had no free times") }
}

// Moves the owner's first booking past all of their others. Returns it as it now is.
fn move_first_to_last(manager: Client, owner: Member) -> Booking {
  first = owner.page().bookings[0].id
  starts = time.date(Clock.now() + 24h * 729).start_of_day() + 12h
  manager.post_json<Booking>("/bookings/{first}/move", json.object().put("starts", starts).finish())
}

fn main() {
  zone_name: Setting = if is_late_in_utc() { "Pacific/Honolulu" } else { "UTC" }
  var salon = flood.open(zone_name, "data", groomers: 6)
  (manager, groomers, owner) = (copy salon.manager.client, copy salon.groomers, join("ann"))
  set_up(manager)

  // Fill the cage until there's room for one more, and have every groomer claim that at once.
  for _ in 1..largest_cage {
    booking = bathe_a_dog(owner, groomers[0])
    if not try_to_cage(groomers[0], booking) { panic("a cage with room refused a dog") }

    // The appointments all overlap, so each is handed back before the next is accepted.
    _ = groomers[0].client.post("/bookings/{booking}/withdraw", :empty)
  }

  wet = groomers.map(groomer => bathe_a_dog(owner, groomer))
  claims = tasks.map_index(wet.size, at => try_to_cage(groomers[at], wet[at]))
  if claims.count(is_caged => is_caged) != 1 { panic("the last place didn't go to just one dog") }
  keep_most_pairs_apart(manager)
  _ = owner.client.get("/pets?limit=200")

  longest = json.object().put("password", password).put("new_password", "xy".repeat(2048))
  _ = groomers[0].client.post_json<Joined>("/password", longest.finish())
  bob = join("bob")
  close_a_fully_booked_groomer(salon, bob)
  moved = move_first_to_last(manager, bob)

  // It's all really on the disk.
  salon.restart()
  if manager.get_json<Cages>("/cages").cages[0].used != largest_cage {
    panic("a dog is missing from its cage")
  }

  if owner.page().bookings.size != largest_cage - 1 + wet.size { panic("a booking is lost") }

  if bob.client.get_json<Page>("/bookings?day={moved.day}").bookings != [moved] {
    panic("a booking isn't on the day that it was moved to")
  }

  if groomers.map(groomer => is_signed_in(groomer.client))
      != [false, false, true, true, true, true] {
    panic("a new password or a closing didn't end just that member's token")
  }

  // On Windows, :term is a kill.
  stopped = exec.stop(salon.server, :term, 10s)
  if stopped is not :exited(0) and Process.system() is not :windows {
    panic("the server didn't stop cleanly")
  }
}
