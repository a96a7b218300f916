// What closing an account does to that member's own bookings.
import tasks
import server/scenarios { kill, start }
import ./desk { add_pet, close_account, id_of }
import ./monday { at, with_hours }

with scenarios

test "closing an account cancels its bookings and frees their time, but a pet in the salon stays" {
  with_hours(salon => {
    (manager, gil, bob) = (salon.manager, salon.gil, desk.sign_up("bob"))
    monday.wait_until("08:00")
    (here, missed, held) = (add_pet(bob), add_pet(bob), add_pet(bob))
    bookings = [(here, "10:00"), (missed, "09:00"), (held, "12:00")].map(
      ((pet, clock)) => desk.book(bob, pet, at(clock))
    )

    accepted = desk.book(bob, here, desk.utc("03-15T09:00"))
    for step in ["accept", "check-in"] { expect gil.try_to(step, bookings[0]) == "200" }
    expect gil.try_to("accept", accepted) == "200" and salon.is_full_at(at("12:00"))
    monday.wait_until("09:30")

    expect close_account(manager, id_of("bob")) == "200"
    for _ in 0..2 {
      expect bookings.map(booking => manager.get(booking).text_at("stage"))
        == ["checked_in", "canceled", "canceled"]
      expect manager.get(accepted).text_at("stage") == "canceled"
      expect salon.covers([bookings[0], accepted]) == ["accepted by gil", "accepted by gil"]
      kill()
      start([])
    }

    expect salon.cover(salon.book(at("12:00"))) == "held for gil"
    expect gil.try_to("finish", bookings[0]) == "200"
  })
}

test "a closed groomer's own bookings are canceled before any is held afresh" {
  with_hours(salon => {
    (manager, gil) = (salon.manager, salon.gil)
    anns = salon.book(at("09:00"))
    gils = desk.book(gil.client, add_pet(gil.client), at("09:00"))
    expect salon.covers([anns, gils]) == ["held for gil", "held for hal"]

    expect close_account(manager, gil.id) == "200"
    expect salon.cover(anns) == "held for hal" and manager.get(gils).text_at("stage") == "canceled"
  })
}

test "the time that a closing frees isn't given to a booking that was already uncovered" {
  with_hours(salon => {
    (uncovered, bob) = (salon.book(at("12:00")), desk.sign_up("bob"))
    expect salon.gil.try_to("withdraw", uncovered) == "200"
    expect desk.try_to_book(bob, add_pet(bob), at("12:00")).status() == 201
    expect close_account(salon.manager, id_of("bob")) == "200"
    expect desk.listed(salon.manager, "/bookings?uncovered=true") == [uncovered]
  })
}

test "an owner keeps no booking that they make as their account is closed" {
  with_hours(salon => {
    (pet, ann_id) = (add_pet(salon.ann), id_of("ann"))
    replies = simulate(only: [], () => tasks.map_index(2, i => if i == 0 {
      salon.manager.post("/members/{ann_id}/close", "")
    } else {
      desk.try_to_book(salon.ann, pet, at("12:00"))
    }))

    stages =
      desk.listed(salon.manager, "/bookings").map(path => salon.manager.get(path).text_at("stage"))
    statuses = replies.map(reply => reply.status())
    expect (statuses == [200, 201] and stages == ["canceled"])
      or (statuses == [200, 401] and stages.is_empty())
  })
}
