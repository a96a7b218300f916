// What happens to held and accepted bookings when plans change.
import tasks
import server/scenarios { kill, start }
import ./desk { AbilitiesForm, PetForm }
import ./monday { at, before_hours, day_off, gils_shifts, with_hours }
import ./salons

with scenarios

const biter = PetForm { handling: ["biting"] }
const large = PetForm { size: "large" }
const uncovered: Str = "/bookings?uncovered=true"

test "a pet that starts to bite is held for someone who can calm it, who may withdraw" {
  with_hours(salon => {
    a = salon.book(at("09:00"))
    expect salon.gil.try_to("accept", a) == "200"
    salon.describe_pet_of(a, biter)
    expect salon.cover(a) == "held for hal"
    expect salon.gil.try_to("withdraw", a) == "403 not_your_booking"
    expect salon.hal.try_to("withdraw", a) == "200" and salon.cover(a) == "uncovered"
  })
}

test "a booking that gets longer is held afresh, if anyone has the time" {
  with_hours(salon => {
    (a, b) = (salon.book(at("09:00")), salon.book(at("12:00")))
    expect salon.gil.try_to("accept", a) == "200" and salon.cover(b) == "held for gil"
    for booking in [a, b] { salon.describe_pet_of(booking, large) }
    expect salon.covers([a, b]) == ["held for gil", "uncovered"]
    expect salon.ann.get(b).text_at("ends") == "2027-03-08T13:30:00.000Z"
  })
}

test "a booking that gets longer doesn't run into its groomer's next one" {
  with_hours(salon => {
    (a, b) = (salon.book(at("09:00")), salon.book(at("10:00")))
    salon.describe_pet_of(a, large)
    expect salon.covers([a, b]) == ["held for hal", "held for gil"]

    // Getting shorter loses nothing, though Gil would now be chosen.
    salon.describe_pet_of(a, PetForm {})
    expect salon.cover(a) == "held for hal"
  })
}

test "a withdrawn booking is held for anyone but the groomer it was withdrawn from" {
  with_hours(salon => {
    a = salon.book(at("09:00"))
    expect salon.manager.post("{a}/withdraw", "").text_at("held_for") == salon.hal.id
    expect salon.hal.try_to("withdraw", a) == "200" and salon.cover(a) == "held for gil"
    for step in ["accept", "withdraw"] { expect salon.gil.try_to(step, a) == "200" }
    expect salon.cover(a) == "held for hal"
  })
}

test "a booking isn't held afresh once its start has passed" {
  with_hours(salon => {
    a = salon.book(at("09:00"))
    monday.wait_until("09:01")
    expect salon.gil.try_to("withdraw", a) == "200" and salon.cover(a) == "uncovered"
  })
}

test "a booking isn't held afresh once its pet is in the salon" {
  with_hours(salon => {
    a = salon.book(at("09:00"))
    monday.wait_until("08:00")
    for step in ["accept", "check-in", "withdraw"] { expect salon.gil.try_to(step, a) == "200" }
    expect salon.cover(a) == "uncovered"
  })
}

type Departure = loses_ability | let_go | closed

test "the bookings that a groomer loses are held afresh" {
  departure = each(Departure.all)
  with_hours(salon => {
    (manager, gil) = (salon.manager, salon.gil)
    salon.set_mondays(salon.hal, `["09:00","11:00"]`)
    bookings = ["12:00", "10:00", "09:00"].map(starts => salon.book(at(starts)))
    expect gil.try_to("accept", bookings[1]) == "200"
    match departure {
      :loses_ability => salon.set_abilities(gil, AbilitiesForm { sizes: ["large"] })
      :let_go => expect manager.delete("/groomers/{gil.id}").status() == 204
      :closed => expect desk.close_account(manager, gil.id) == "200"
    }

    expect salon.covers(bookings) == ["uncovered", "held for hal", "held for hal"]
  })
}

test "no other change to plans tries an uncovered booking again" {
  with_hours(salon => {
    a = salon.book(at("12:00"))
    expect salon.gil.try_to("withdraw", a) == "200"

    expect salon.manager.post("{a}/withdraw", "").status() == 200
    expect salon.ann.post("{salon.book(at("12:00"))}/cancel", "").status() == 200
    expect salon.gil.try_to("withdraw", salon.book(at("09:00"))) == "200"
    for pet in [large, PetForm {}] { salon.describe_pet_of(a, pet) }
    salon.set_abilities(salon.gil, AbilitiesForm {})
    expect salon.manager.delete("/groomers/{salon.hal.id}").status() == 204
    expect salon.cover(a) == "uncovered"
  })
}

test "new hours take bookings away, and hold those that are uncovered" {
  with_hours(salon => {
    (manager, gil, hal) = (salon.manager, salon.gil, salon.hal)
    (a, b) = (salon.book(at("09:00")), salon.book(at("10:00")))
    expect gil.try_to("accept", a) == "200" and salon.cover(b) == "held for gil"
    salon.set_mondays(gil, gils_shifts, day_off)
    expect salon.cover(a) == "held for hal" and desk.listed(manager, uncovered) == [b]

    salon.set_mondays(hal, `["09:00","11:00"]`)
    for _ in 0..2 {
      expect salon.cover(b) == "held for hal" and desk.listed(manager, uncovered).is_empty()
      kill()
      start([])
    }

    expect manager.delete("/groomers/{gil.id}").status() == 204
    expect desk.close_account(manager, hal.id) == "200"
    start([])
    expect desk.listed(manager, uncovered) == [a, b] and salon.is_full_at(at("12:00"))
  })
}

test "the first hours hold the bookings that were uncovered" {
  before_hours(salon => {
    (a, b) = (salon.book(at("09:00")), salon.book(at("03:00")))
    expect desk.listed(salon.manager, uncovered) == [b, a]
    salon.set_mondays(salon.gil, gils_shifts)
    expect salon.covers([a, b]) == ["held for gil", "uncovered"]
    expect desk.listed(salon.ann, uncovered) == [b]
    expect desk.listed(desk.sign_up("bob"), uncovered).is_empty()
  })
}

test "all losses come first, and then the holds, by earliest start and then smallest id" {
  before_hours(salon => {
    bookings = ["09:45", "09:30", "09:30", "10:15"].map(starts => salon.book(at(starts)))
    expect salon.gil.try_to("accept", bookings[3]) == "200" and bookings[1] < bookings[2]
    salon.set_mondays(salon.gil, gils_shifts)
    expect salon.covers(bookings) == ["uncovered", "held for gil", "uncovered", "uncovered"]
  })
}

test "a pet in the salon keeps its groomer, and can get another, outside their shifts" {
  with_hours(salon => {
    monday.wait_until("08:00")
    today = salon.book(at("12:00"))
    next_week = desk.book(salon.ann, salon.ann.get(today).text_at("pet"), desk.utc("03-15T09:00"))
    for step in ["accept", "check-in"] { expect salon.gil.try_to(step, today) == "200" }
    salon.set_mondays(salon.gil, gils_shifts, day_off)
    expect salon.covers([today, next_week]) == ["accepted by gil", "held for gil"]
    salon.set_mondays(salon.gil, "")
    expect salon.covers([today, next_week]) == ["accepted by gil", "held for hal"]
    expect salon.gil.try_to("accept", next_week) == "409 off_shift"

    expect salon.gil.try_to("withdraw", today) == "200"
    expect desk.listed(salon.manager, uncovered) == [today]
    expect salon.hal.try_to("accept", today) == "200"
  })
}

test "a new time zone rechecks no booking" {
  with_hours(salon => {
    a = salon.book(at("12:00"))
    start(["TIME_ZONE=Europe/Paris"])
    salon.set_abilities(salon.gil, AbilitiesForm {})
    salon.describe_pet_of(a, PetForm { name: "Max" })
    salon.set_mondays(salon.hal, `["13:00","14:00"]`)
    expect salon.cover(a) == "held for gil" and salon.gil.try_to("accept", a) == "409 off_shift"

    salon.set_mondays(salon.gil, gils_shifts)
    expect salon.cover(a) == "held for hal"
  })
}

test "no time stays held on a day off that's entered as an owner books" {
  with_hours(salon => {
    pet = desk.add_pet(salon.ann)
    outcomes = simulate(
      only: [],
      () => tasks.map_index(
        2,
        i => desk.outcome(
          if i == 0 {
            desk.try_to_book(salon.ann, pet, at("12:00"))
          } else {
            salon.manager.put(
              "/groomers/{salon.gil.id}/hours",
              salons.mondays(gils_shifts, day_off),
            )
          }
        ),
      ),
    )

    covers = salon.covers(desk.listed(salon.ann, "/bookings"))
    expect (outcomes == ["201", "200"] and covers == ["uncovered"])
      or (outcomes == ["409 no_groomer_free", "200"] and covers.is_empty())
  })
}

test "uncovered bookings are listed by day and in pages" {
  before_hours(salon => {
    tuesday = desk.book(salon.ann, desk.add_pet(salon.ann), desk.utc("03-09T09:00"))
    (late, _, early) = (salon.book(at("15:00")), salon.book(at("09:00")), salon.book(at("03:00")))
    expect salon.hal.try_to("accept", salon.book(at("16:00"))) == "200"
    expect salon.hal.try_to("cancel", salon.book(at("17:00"))) == "200"
    salon.set_mondays(salon.gil, gils_shifts)
    for client in [salon.ann, salon.hal.client] {
      expect desk.listed(client, uncovered) == [early, late, tuesday]
      expect desk.listed(client, "/bookings?uncovered=false").size == 6

      first = "{uncovered}&day=2027-03-08&limit=1"
      second = "{first}&from={client.get(first).text_at("next")}"
      expect desk.listed(client, first) == [early] and desk.listed(client, second) == [late]
      expect client.get(second).json_at("next") == "null"
    }
  })
}
