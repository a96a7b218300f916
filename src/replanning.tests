// What happens to held and accepted bookings when plans change.
import server/scenarios
import ./desk { AbilitiesForm, PetForm }
import ./monday { gils_abilities, with_hours }

with scenarios

const biter = PetForm { handling: ["biting"] }
const large = PetForm { size: "large" }

test "a pet that starts to bite is held for someone who can calm it, who may withdraw" {
  with_hours(salon => {
    a = salon.book("09:00")
    expect salon.gil.try_to("accept", a) == "200"
    salon.describe_pet_of(a, biter)
    expect salon.cover(a) == "held for hal"
    expect salon.gil.try_to("withdraw", a) == "403 not_your_booking"
    expect salon.hal.try_to("withdraw", a) == "200" and salon.cover(a) == "uncovered"
  })
}

test "a booking that gets longer is held afresh, if anyone has the time" {
  with_hours(salon => {
    (a, b) = (salon.book("09:00"), salon.book("12:00"))
    expect salon.gil.try_to("accept", a) == "200" and salon.cover(b) == "held for gil"
    for booking in [a, b] { salon.describe_pet_of(booking, large) }
    expect salon.covers([a, b]) == ["held for gil", "uncovered"]
    expect salon.ann.get(b).text_at("ends") == "2027-03-08T13:30:00.000Z"
  })
}

test "a booking that gets longer doesn't run into its groomer's next one" {
  with_hours(salon => {
    (a, b) = (salon.book("09:00"), salon.book("10:00"))
    salon.describe_pet_of(a, large)
    expect salon.covers([a, b]) == ["held for hal", "held for gil"]

    // Getting shorter loses nothing, though Gil would now be chosen.
    salon.describe_pet_of(a, PetForm {})
    expect salon.cover(a) == "held for hal"
  })
}

test "a withdrawn booking is held for anyone but the groomer it was withdrawn from" {
  with_hours(salon => {
    a = salon.book("09:00")
    expect salon.manager.post("{a}/withdraw", "").text_at("held_for") == salon.hal.id
    expect salon.hal.try_to("withdraw", a) == "200" and salon.cover(a) == "held for gil"
    for step in ["accept", "withdraw"] { expect salon.gil.try_to(step, a) == "200" }
    expect salon.cover(a) == "held for hal"
  })
}

test "a booking isn't held afresh once its start has passed" {
  with_hours(salon => {
    a = salon.book("09:00")
    monday.wait_until("09:01")
    expect salon.gil.try_to("withdraw", a) == "200" and salon.cover(a) == "uncovered"
  })
}

test "a booking isn't held afresh once its pet is in the salon" {
  with_hours(salon => {
    a = salon.book("09:00")
    monday.wait_until("08:00")
    for step in ["accept", "check-in", "withdraw"] { expect salon.gil.try_to(step, a) == "200" }
    expect salon.cover(a) == "uncovered"
  })
}

type Departure = loses_ability | let_go | closed

test "the bookings that a groomer loses are held afresh" {
  departure = each(Departure.all)
  with_hours(salon => {
    (manager, gil) = (salon.manager, salon.gil)
    salon.set_mondays(salon.hal, `["09:00","11:00"]`)
    bookings = ["12:00", "10:00", "09:00"].map(starts => salon.book(starts))
    expect gil.try_to("accept", bookings[1]) == "200"
    match departure {
      :loses_ability => salon.set_abilities(gil, AbilitiesForm { sizes: ["large"] })
      :let_go => expect manager.delete("/groomers/{gil.id}").status() == 204
      :closed => expect desk.close_account(manager, gil.id) == "200"
    }

    expect salon.covers(bookings) == ["uncovered", "held for hal", "held for hal"]
  })
}

test "no other change to plans tries an uncovered booking again" {
  with_hours(salon => {
    a = salon.book("12:00")
    expect salon.gil.try_to("withdraw", a) == "200"

    expect salon.manager.post("{a}/withdraw", "").status() == 200
    expect salon.ann.post("{salon.book("12:00")}/cancel", "").status() == 200
    expect salon.gil.try_to("withdraw", salon.book("09:00")) == "200"
    for pet in [large, PetForm {}] { salon.describe_pet_of(a, pet) }
    salon.set_abilities(salon.gil, AbilitiesForm {})
    expect salon.manager.delete("/groomers/{salon.hal.id}").status() == 204
    expect salon.cover(a) == "uncovered"
  })
}
