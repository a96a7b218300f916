// What closing an account does to that member's own bookings.
import server/scenarios { kill, start }
import ./desk { add_pet, close_account, id_of }
import ./monday { with_hours }

with scenarios

test "closing an account cancels its bookings and frees their time, but a pet in the salon stays" {
  with_hours(salon => {
    (manager, gil, bob) = (salon.manager, salon.gil, desk.sign_up("bob"))
    monday.wait_until("08:00")
    (here, missed, held) = (add_pet(bob), add_pet(bob), add_pet(bob))
    bookings = [(here, "10:00"), (missed, "09:00"), (held, "12:00")].map(((pet, starts)) => {
      "/bookings/{monday.try_to_book(bob, pet, starts).text_at("id")}"
    })

    accepted = desk.book(bob, here, "03-15T04:00")
    for step in ["accept", "check-in"] { expect gil.try_to(step, bookings[0]) == "200" }
    expect gil.try_to("accept", accepted) == "200" and salon.is_full_at("12:00")
    monday.wait_until("09:30")

    expect close_account(manager, id_of("bob")) == "200"
    for _ in 0..2 {
      expect bookings.map(booking => manager.get(booking).text_at("stage"))
        == ["checked_in", "canceled", "canceled"]
      expect manager.get(accepted).text_at("stage") == "canceled"
      expect salon.cover(bookings[0]) == "accepted by gil"
      kill()
      start([])
    }

    expect salon.cover(salon.book("12:00")) == "held for gil"
    expect gil.try_to("finish", bookings[0]) == "200"
  })
}
