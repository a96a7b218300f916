// Whose time is held for a booking, from when it's made until it's accepted or canceled.
import json
import tasks
import server/scenarios { wait }
import ./desk { add_pet, outcome, try_to_book, AbilitiesForm }
import ./monday { at, before_hours, gils_abilities, gils_shifts, with_hours }

with scenarios

test "until hours are entered, a booking is taken at any time and held for nobody" {
  before_hours(salon => {
    for starts in ["09:00", "03:00"] { expect salon.cover(salon.book(at(starts))) == "uncovered" }
  })
}

test "a booking is taken only if a groomer is available, but a second in one day is refused as that" {
  with_hours(salon => {
    (ann, a) = (salon.ann, add_pet(salon.ann))
    wiry = add_pet(ann, desk.PetForm { coat: "wire" })
    expect outcome(try_to_book(ann, wiry, at("09:00"))) == "409 no_groomer_free"
    expect outcome(try_to_book(ann, a, at("10:01"))) == "409 no_groomer_free"

    booked = try_to_book(ann, a, at("09:50"))
    expect booked.status() == 201
    expect booked.text_at("held_for") == salon.gil.id and booked.json_at("groomer") == "null"
    expect outcome(try_to_book(ann, a, at("03:00"))) == "409 already_booked"
    expect ann.get("/bookings").int_at("bookings.size") == 1
  })
}

test "held time is taken until its booking is canceled" {
  with_hours(salon => {
    (a, b) = (salon.book(at("09:00")), salon.book(at("09:00")))
    expect salon.cover(a) == "held for gil" and salon.cover(b) == "held for hal"
    expect salon.is_full_at(at("09:30"))

    expect salon.ann.post("{a}/cancel", "").json_at("held_for") == "null"
    expect salon.cover(salon.book(at("09:30"))) == "held for gil"
  })
}

test "the longest appointment takes its groomer's time up to its last minute" {
  before_hours(salon => {
    ivy = desk.hire(salon.manager, "ivy")
    salon.set_mondays(ivy, `["07:00","13:00"]`)
    _ = salon.book(at("09:00"), desk.PetForm { size: "giant" })
    expect salon.is_full_at(at("10:59")) and salon.is_full_at(at("08:01"))
    for starts in ["11:00", "08:00"] { _ = salon.book(at(starts)) }
  })
}

test "an ability that's listed twice counts once, and a tie goes to the smallest id" {
  with_hours(salon => {
    repeated = AbilitiesForm { coats: ["short", "short"], sizes: ["small"], handling: ["young"] }
    salon.set_abilities(salon.hal, repeated)
    expect salon.hal.id < salon.gil.id and salon.cover(salon.book(at("09:00"))) == "held for hal"
  })
}

test "another groomer may accept a held booking, if they're free and it's within a shift" {
  with_hours(salon => {
    (gil, hal, manager) = (salon.gil, salon.hal, salon.manager)
    (a, b, c) = (salon.book(at("09:00")), salon.book(at("09:00")), salon.book(at("12:00")))
    expect salon.covers([a, b, c]) == ["held for gil", "held for hal", "held for gil"]
    expect gil.try_to("accept", b) == "409 groomer_busy"
    expect hal.try_to("accept", c) == "409 off_shift"

    expect salon.ann.post("{b}/cancel", "").status() == 200
    expect hal.try_to("accept", a) == "200" and salon.cover(a) == "accepted by hal"
    expect salon.cover(salon.book(at("09:00"))) == "held for gil"

    // With no hours the manager is never available, but may accept at any hour.
    own_abilities = "/groomers/{desk.id_of("manager")}"
    expect manager.put(own_abilities, json.encode(gils_abilities)).status() == 200
    expect salon.is_full_at(at("12:00"))
    expect manager.post("{c}/accept", "").status() == 200
  })
}

test "a groomer who is both busy and off shift is told that they're busy" {
  with_hours(salon => {
    (gils, hals) = (salon.book(at("09:45")), salon.book(at("09:00")))
    expect salon.cover(hals) == "held for hal"
    expect salon.hal.try_to("accept", gils) == "409 groomer_busy"
  })
}

test "of two owners who book the last place at once, one gets it" {
  with_hours(salon => {
    owners = [salon.ann, desk.sign_up("bob")]
    pets = owners.map(owner => add_pet(owner))
    outcomes = simulate(
      only: [],
      () => tasks.map_index(2, i => outcome(try_to_book(owners[i], pets[i], at("12:00")))),
    )
    expect outcomes.sorted() == ["201", "409 no_groomer_free"]
  })
}

test "a groomer's time doesn't go to both a booking and an acceptance that come at once" {
  before_hours(salon => {
    uncovered = salon.book(at("09:00"), desk.PetForm { handling: ["anxious"] })
    salon.set_mondays(salon.gil, gils_shifts)
    salon.set_abilities(salon.gil, AbilitiesForm { handling: ["anxious"] })
    pet = add_pet(salon.ann)
    outcomes = simulate(only: [], () => tasks.map_index(2, i => if i == 0 {
      salon.gil.try_to("accept", uncovered)
    } else {
      outcome(try_to_book(salon.ann, pet, at("09:30")))
    }))

    expect outcomes == ["200", "409 no_groomer_free"] or outcomes == ["409 groomer_busy", "201"]
  })
}

test "a hold isn't an acceptance" {
  with_hours(salon => {
    monday.wait_until("08:00")
    booking = salon.book(at("12:00"))
    expect ["check-in", "accept", "check-in"].map(step => salon.gil.try_to(step, booking))
      == ["403 not_your_booking", "200", "200"]
    expect salon.cover(booking) == "accepted by gil"
  })
}
