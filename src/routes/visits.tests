import json
import tasks
import server/scenarios { TestClient, move_clock, start }
import ../desk {
  add_pet, book, edit_pet, Groomer, hire, log_in, new_york, require_vaccines, sign_up, vaccinate,
  Visit, with_server,
}
import ../salons { Salon }
import ../today

with scenarios

// Dogs need rabies, and Gil has accepted a booking for Ann's dog, whose own runs out on March 2.
// Returns the manager, Ann, Gil and the visit. A whole Salon would leave the races fewer runs.
fn booked_for(starts: Moment) -> (TestClient, TestClient, Groomer, Visit) {
  (manager, ann) = (log_in("manager"), sign_up("ann"))
  (gil, pet) = (hire(manager, "gil"), add_pet(ann))
  expect require_vaccines(manager, "dog", ["rabies"]) == "200"
  expect vaccinate(manager, pet, "rabies", "2027-03-02") == "200"
  booking = book(ann, pet, starts)
  expect gil.try_to("accept", booking) == "200"
  (manager, ann, gil, Visit { pet, booking })
}

test "a visit goes from check-in to the bath and home, in that order" {
  with_server(() => {
    (_, _, gil, rex) = booked_for(new_york("03-01T10:00"))
    for (refused, step, stage) in [
      ("bath finish", "check-in", "checked_in"),
      ("check-in cancel", "bath", "bathed"),
      ("check-in bath cancel", "finish", "finished"),
    ] {
      for other in refused.words() { expect gil.try_to(other, rex.booking) == "409 wrong_stage" }
      expect gil.client.post("{rex.booking}/{step}", "").text_at("stage") == stage
    }

    expect gil.try_to("withdraw", rex.booking) == "409 wrong_stage"
  })
}

test "a vaccination that was valid at booking blocks check-in once it has expired" {
  with_server(() => {
    (_, _, gil, rex) = booked_for(new_york("03-03T10:00"))
    move_clock(48h)
    refusal = gil.client.post("{rex.booking}/check-in", "")
    expect desk.outcome(refusal) == "409 vaccinations_due"
    expect refusal.json_at("vaccinations_due") == `["rabies"]`
    expect gil.client.get(rex.booking).text_at("stage") == "booked"

    expect vaccinate(gil.client, rex.pet, "rabies", "2028-03-02") == "200"
    expect gil.try_to("check-in", rex.booking) == "200"
  })
}

test "a vaccination that's required after the booking was made blocks check-in too" {
  with_server(() => {
    (manager, _, gil, rex) = booked_for(new_york("03-01T10:00"))
    expect require_vaccines(manager, "dog", ["rabies", "parvo"]) == "200"
    expect gil.client.post("{rex.booking}/check-in", "").json_at("vaccinations_due") == `["parvo"]`
  })
}

test "check-in is open from midnight to midnight on the salon's clocks" {
  // The hours since 04:00 on March 1. At 43 it's already March 3 in UTC.
  (hours, expected) = each((19, "409 wrong_day"), (20, "200"), (43, "200"), (44, "409 wrong_day"))
  with_server(() => {
    (_, _, gil, rex) = booked_for(new_york("03-02T10:00"))
    move_clock(1h * hours)
    expect gil.try_to("check-in", rex.booking) == expected
  })
}

test "a vaccination that ran out yesterday blocks check-in after the time zone is corrected" {
  with_server(() => {
    // The pet comes on time, which is 10:00 on March 3 in Auckland.
    (_, _, gil, rex) = booked_for(new_york("03-02T16:00"))
    start(["TIME_ZONE=Pacific/Auckland"])
    move_clock(36h)
    expect gil.try_to("check-in", rex.booking) == "409 vaccinations_due"

    expect vaccinate(gil.client, rex.pet, "rabies", "2027-03-03") == "200"
    expect gil.try_to("check-in", rex.booking) == "200"
  })
}

test "only the booking's groomer handles the pet, but another can take over or send it home" {
  with_server(() => {
    (manager, ann, gil, rex) = booked_for(new_york("03-01T10:00"))
    hal = hire(manager, "hal")
    expect ann.post("{rex.booking}/check-in", "").status() == 403
    expect hal.try_to("check-in", rex.booking) == "403 not_your_booking"
    expect gil.try_to("check-in", rex.booking) == "200"
    expect hal.try_to("bath", rex.booking) == "403 not_your_booking"

    expect manager.delete("/groomers/{gil.id}").status() == 204
    expect hal.try_to("accept", rex.booking) == "200" and hal.try_to("bath", rex.booking) == "200"
    expect manager.post("{rex.booking}/finish", "").text_at("groomer") == hal.id
  })
}

test "a pet can't be checked in while it's still here from the day before" {
  with_server(() => {
    (_, ann, gil, rex) = booked_for(new_york("03-01T10:00"))
    next = book(ann, rex.pet, new_york("03-02T10:00"))
    expect gil.try_to("accept", next) == "200" and gil.try_to("check-in", rex.booking) == "200"
    move_clock(24h)
    expect gil.try_to("check-in", next) == "409 already_here"
    expect gil.try_to("finish", rex.booking) == "200" and gil.try_to("check-in", next) == "200"
  })
}

test "check-in is refused for its groomer, its stage or its day before its vaccinations" {
  today.with_salon(salon => {
    Salon { manager, ann, gil, hal } = salon
    rex = desk.book_new_pet(ann, today.at("10:00"))
    tomorrows = book(ann, rex.pet, today.at("10:00") + 24h)
    for booking in [rex.booking, tomorrows] { expect gil.try_to("accept", booking) == "200" }
    expect gil.try_to("check-in", rex.booking) == "200"

    expect require_vaccines(manager, "dog", ["rabies"]) == "200"
    expect hal.try_to("check-in", rex.booking) == "403 not_your_booking"
    expect gil.try_to("check-in", rex.booking) == "409 wrong_stage"
    expect gil.try_to("check-in", tomorrows) == "409 wrong_day"
  })
}

test "during a visit only staff change a pet" {
  with_server(() => {
    (_, ann, gil, rex) = booked_for(new_york("03-01T10:00"))
    expect gil.try_to("check-in", rex.booking) == "200"
    expect edit_pet(ann, rex.pet, desk.PetForm { coat: "long" }) == "409 pet_in_salon"
    expect desk.correct_pet(gil.client, rex.pet, desk.PetForm { coat: "long" }).status() == 200
    expect edit_pet(ann, rex.pet, desk.PetForm { coat: "short" }) == "409 pet_in_salon"

    // Gil finds out that it bites, and can't go on with it. Its vaccinations aren't checked again.
    expect vaccinate(gil.client, rex.pet, "rabies", "2027-02-28") == "200"
    expect desk.correct_pet(gil.client, rex.pet, desk.PetForm { handling: ["biting"] }).status()
      == 200
    expect gil.try_to("bath", rex.booking) == "403 not_your_booking"
  })
}

// Dogs need rabies and can't share with cats. Rex is a dog with no vaccinations, but he's
// registered as `other`, so Gil has checked him in and bathed him.
fn bathed_as_other() -> (TestClient, TestClient, Groomer, Visit) {
  (manager, ann) = (log_in("manager"), sign_up("ann"))
  expect require_vaccines(manager, "dog", ["rabies"]) == "200"
  expect desk.keep_apart(manager, `[["dog","cat"]]`) == "200"
  expect desk.set_cage(manager, "left", 6) == "200"
  gil = hire(manager, "gil")
  rex = desk.book_new_pet(ann, new_york("03-01T10:00"), desk.PetForm { kind: "other" })
  gil.bathe(rex.booking)
  (manager, ann, gil, rex)
}

fn dry_a_cat(owner: TestClient, groomer: Groomer) {
  cat = desk.book_new_pet(owner, new_york("03-01T12:00"), desk.PetForm { kind: "cat" })
  groomer.bathe(cat.booking)
  expect groomer.try_to_put_in("left", cat.booking) == "200"
}

const as_dog = desk.PetForm { kind: "dog", version: 1 }

test "staff correct a pet's kind during its visit, once it has that kind's vaccinations" {
  with_server(() => {
    (_, ann, gil, rex) = bathed_as_other()
    refusal = gil.client.put("/pets/{rex.pet}", json.encode(as_dog))
    expect desk.outcome(refusal) == "409 vaccinations_due"
    expect refusal.json_at("vaccinations_due") == `["rabies"]`
    expect gil.client.get("/pets/{rex.pet}").text_at("kind") == "other"

    expect vaccinate(gil.client, rex.pet, "rabies", "2027-02-28") == "200"
    expect gil.client.put("/pets/{rex.pet}", json.encode(as_dog)).body == refusal.body
    expect vaccinate(gil.client, rex.pet, "rabies", "2027-03-01") == "200"
    expect edit_pet(gil.client, rex.pet, as_dog) == "200"
    visit = gil.client.get(rex.booking)
    expect visit.text_at("groomer") == gil.id and visit.text_at("stage") == "bathed"

    dry_a_cat(ann, gil)
    expect gil.try_to_put_in("left", rex.booking) == "409 incompatible"
  })
}

test "a pet's kind doesn't change while it's in a cage" {
  with_server(() => {
    (manager, ann, gil, rex) = bathed_as_other()
    expect gil.put_in("left", rex.booking).status() == 200
    expect edit_pet(manager, rex.pet, as_dog) == "409 pet_in_cage"
    expect edit_pet(ann, rex.pet, as_dog) == "409 pet_in_salon"

    expect gil.client.delete("{rex.booking}/cage").status() == 200
    expect gil.try_to("finish", rex.booking) == "200"
    expect edit_pet(manager, rex.pet, as_dog) == "200"
  })
}

test "a new kind's vaccinations have to be valid today, if the pet has stayed overnight" {
  with_server(() => {
    (_, _, gil, rex) = bathed_as_other()
    move_clock(24h)
    expect vaccinate(gil.client, rex.pet, "rabies", "2027-03-01") == "200"
    expect edit_pet(gil.client, rex.pet, as_dog) == "409 vaccinations_due"
    expect vaccinate(gil.client, rex.pet, "rabies", "2027-03-02") == "200"
    expect edit_pet(gil.client, rex.pet, as_dog) == "200"
  })
}

test "a new kind's vaccinations have to be valid on the booking's day, even if that's tomorrow" {
  with_server(() => {
    (_, _, gil, rex) = bathed_as_other()
    start(["TIME_ZONE=Pacific/Honolulu"])  // It's still February 28 there.
    expect vaccinate(gil.client, rex.pet, "rabies", "2027-02-28") == "200"
    expect edit_pet(gil.client, rex.pet, as_dog) == "409 vaccinations_due"
  })
}

test "a pet isn't caged with a cat as staff correct it to a dog" {
  with_server(() => {
    (manager, ann, gil, rex) = bathed_as_other()
    dry_a_cat(ann, gil)
    expect vaccinate(manager, rex.pet, "rabies", "2027-03-01") == "200"
    outcomes = simulate(only: [], () => tasks.map_index(2, i => if i == 0 {
      gil.try_to_put_in("left", rex.booking)
    } else {
      edit_pet(manager, rex.pet, as_dog)
    }))

    expect outcomes == ["200", "409 pet_in_cage"] or outcomes == ["409 incompatible", "200"]
  })
}

test "a pet isn't checked in as staff make it a kind whose vaccinations it lacks" {
  with_server(() => {
    (manager, ann, gil, rex) = booked_for(new_york("03-01T10:00"))
    expect require_vaccines(manager, "cat", ["leukemia"]) == "200"
    outcomes = simulate(only: [], () => tasks.map_index(2, i => if i == 0 {
      gil.try_to("check-in", rex.booking)
    } else {
      edit_pet(manager, rex.pet, desk.PetForm { kind: "cat", version: 1 })
    }))

    now = "{ann.get("/pets/{rex.pet}").text_at("kind")} {ann.get(rex.booking).text_at("stage")}"
    if outcomes[0] == "200" {
      expect outcomes[1] == "409 vaccinations_due" and now == "dog checked_in"
    } else {
      expect outcomes == ["409 vaccinations_due", "200"] and now == "cat booked"
    }
  })
}

test "a booking that's canceled and checked in at once ends up as just one of those" {
  with_server(() => {
    (_, ann, gil, rex) = booked_for(new_york("03-01T10:00"))
    outcomes = simulate(only: [], () => tasks.map_index(2, i => if i == 0 {
      gil.try_to("check-in", rex.booking)
    } else {
      desk.outcome(ann.post("{rex.booking}/cancel", ""))
    }))

    expect outcomes.sorted() == ["200", "409 wrong_stage"]
    expect ann.get(rex.booking).text_at("stage")
      == if outcomes[0] == "200" { "checked_in" } else { "canceled" }
  })
}

// This runs many times, each with a crash, a power loss or a disk fault at a different point.
test "whatever fails, a visit is never behind its last confirmed step" {
  with_server(() => {
    (manager, _, gil, rex) = booked_for(new_york("03-01T10:00"))
    steps = ["check-in", "bath", "finish"]
    confirmed = simulate(() => {
      for at, step in steps {
        if gil.client.post("{rex.booking}/{step}", "").end is not :status(200) { return at }
      }

      steps.size
    })

    // The step that failed may have been saved without its reply.
    saved = manager.get(rex.booking)
    done = ["booked", "checked_in", "bathed", "finished"].find(saved.text_at("stage"))
      else panic("those are the visit's stages")
    expect confirmed <= done <= confirmed + 1 and saved.text_at("groomer") == gil.id
    for step in steps[done..] { expect gil.try_to(step, rex.booking) == "200" }
  })
}
