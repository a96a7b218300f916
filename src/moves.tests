// Moving a booking to another time.
import json
import tasks
import server/scenarios { TestClient, kill, move_clock, start }
import ./desk { add_pet, listed, outcome }
import ./monday { at, before_hours, day_off, gils_shifts, wait_until, with_hours }
import ./salons { Salon }

with scenarios

const week = 24h * 7

fn move(client: TestClient, booking: Str, starts: Moment) -> Text {
  outcome(desk.try_to_move(client, booking, starts))
}

fn Salon.starts_of(self, booking: Str) -> Moment {
  json.decode<Moment>(@manager.get(booking).json_at("starts"))
}

test "a moved booking is the same booking, its old time is free, and the lists follow it" {
  with_hours(salon => {
    a = salon.book(at("09:00"))
    was = salon.ann.get(a).body
    moved = desk.try_to_move(salon.hal.client, a, at("09:30"))
    expect moved.status() == 200 and salon.cover(a) == "held for gil"
    expect moved.json_at("ends") == json.encode(at("10:30"))
    expect moved.body == was.replace("T09:00", "T09:30").replace("T10:00", "T10:30")

    expect move(salon.hal.client, a, at("12:00")) == "200"
    b = salon.book(at("09:00"))
    expect salon.cover(b) == "held for gil"
    expect listed(salon.manager, "/bookings?day=2027-03-08") == [b, a]

    kill()
    start([])
    for client in [salon.manager, salon.ann] {
      expect listed(client, "/bookings?day=2027-03-08") == [b, a]
    }
  })
}

test "a held booking is moved only if someone is available, whoever it was held for" {
  with_hours(salon => {
    (a, b) = (salon.book(at("09:00")), salon.book(at("09:00")))
    expect salon.covers([a, b]) == ["held for gil", "held for hal"]
    expect move(salon.manager, b, at("12:00")) == "200" and salon.cover(b) == "held for gil"
    expect move(salon.manager, a, at("12:00")) == "409 no_groomer_free"
    expect salon.starts_of(a) == at("09:00") and salon.cover(a) == "held for gil"
    expect move(salon.manager, b, at("09:30")) == "200" and salon.cover(b) == "held for hal"
  })
}

test "an accepted booking keeps its groomer, who has to be free and on shift" {
  with_hours(salon => {
    (a, b) = (salon.book(at("09:00")), salon.book(at("10:00")))
    expect salon.gil.try_to("accept", a) == "200" and salon.cover(b) == "held for gil"
    expect move(salon.manager, a, at("09:30")) == "409 groomer_busy"
    expect move(salon.manager, a, at("10:30")) == "409 groomer_busy"  // and off shift too
    expect move(salon.manager, a, at("14:00")) == "409 off_shift"
    for clock in ["09:00", "12:00"] {
      expect move(salon.manager, a, at(clock)) == "200" and salon.cover(a) == "accepted by gil"
    }
  })
}

test "an uncovered booking is held when it's moved" {
  with_hours(salon => {
    a = salon.book(at("12:00"))
    salon.set_mondays(salon.gil, gils_shifts, day_off)
    expect salon.cover(a) == "uncovered"
    expect move(salon.manager, a, at("12:00")) == "409 no_groomer_free"
    expect move(salon.manager, a, at("09:00")) == "200" and salon.cover(a) == "held for hal"
    expect listed(salon.manager, "/bookings?uncovered=true") == []
  })
}

test "a move to the same start settles the hold afresh, and retries no other booking" {
  with_hours(salon => {
    (gil, a, b, c) =
      (salon.gil, salon.book(at("09:00")), salon.book(at("10:00")), salon.book(at("12:00")))
    for booking in [a, b, c] { expect gil.try_to("withdraw", booking) == "200" }
    expect salon.covers([a, b, c]) == ["held for hal", "uncovered", "uncovered"]

    expect move(gil.client, a, at("09:00")) == "200" and move(gil.client, b, at("10:00")) == "200"
    expect salon.covers([a, b, c]) == ["held for gil", "held for gil", "uncovered"]
  })
}

test "a booking's day and its vaccinations due follow a move, and a pet has one booking a day" {
  with_hours(salon => {
    (manager, a) = (salon.manager, salon.book(at("09:00")))
    dog = manager.get(a).text_at("pet")
    expect desk.require_vaccines(manager, "dog", ["rabies"]) == "200"
    expect desk.vaccinate(manager, dog, "rabies", "2027-03-08") == "200"

    moved = desk.try_to_move(manager, a, at("09:00") + week)
    expect moved.status() == 200 and moved.text_at("day") == "2027-03-15"
    expect moved.json_at("vaccinations_due") == `["rabies"]`
    for client in [manager, salon.ann] {
      expect listed(client, "/bookings?day=2027-03-08") == []
      expect listed(client, "/bookings?day=2027-03-15") == [a]
    }

    second = desk.try_to_book(salon.ann, dog, at("09:00"))
    expect second.status() == 201
    expect move(manager, "/bookings/{second.text_at("id")}", at("03:00") + week)
      == "409 already_booked"
  })
}

test "only staff move a booking, and its stage is refused before its time" {
  with_hours(salon => {
    (manager, a) = (salon.manager, salon.book(at("09:00")))
    for owner in [salon.ann, desk.sign_up("bob")] {
      expect desk.try_to_move(owner, a, at("12:00")).status() == 403
    }

    expect manager.post("{a}/move", `{}`).status() == 400
    bad_times = [Clock.now() - 1m, Clock.now() + 24h * 731]
    for starts in bad_times {
      expect desk.try_to_move(manager, "/bookings/unknown", starts).status() == 404
      expect move(manager, a, starts) == "400 bad_time"
    }

    expect salon.ann.post("{a}/cancel", "").status() == 200
    for starts in bad_times { expect move(manager, a, starts) == "409 wrong_stage" }
  })
}

test "a booking whose start has passed can be moved, and keeps its length" {
  with_hours(salon => {
    a = salon.book(at("09:00"), desk.PetForm { size: "large" })
    wait_until("09:10")
    expect move(salon.manager, a, at("09:00")) == "400 bad_time"
    expect move(salon.manager, a, at("12:00")) == "409 no_groomer_free"
    expect desk.try_to_move(salon.manager, a, at("09:30")).json_at("ends")
      == json.encode(at("11:00"))
  })
}

test "until hours are entered, only its groomer's other bookings stand in a move's way" {
  before_hours(salon => {
    (a, b) = (salon.book(at("09:00")), salon.book(at("09:00")))
    moved = desk.try_to_move(salon.manager, a, at("03:10"))
    expect moved.status() == 200 and moved.json_at("ends") == json.encode(at("04:10"))
    expect salon.cover(a) == "uncovered"

    for booking in [a, b] { expect salon.gil.try_to("accept", booking) == "200" }
    expect move(salon.manager, b, at("04:09")) == "409 groomer_busy"
    expect move(salon.manager, b, at("04:10")) == "200"
  })
}

// It's 08:00, and Gil has checked in the pet of a booking at 09:00. Returns that booking.
fn Salon.check_in_early(self) -> Text {
  wait_until("08:00")
  booking = @book(at("09:00"))
  for step in ["accept", "check-in"] { expect @gil.try_to(step, booking) == "200" }
  booking
}

test "a pet in the salon can be moved to any hour of its day, but not to another day" {
  with_hours(salon => {
    a = salon.check_in_early()
    moved = desk.try_to_move(salon.gil.client, a, at("14:00"))
    expect moved.status() == 200 and moved.text_at("stage") == "checked_in"
    expect salon.cover(a) == "accepted by gil"

    expect move(salon.manager, a, at("00:00") + 24h) == "409 pet_in_salon"
    expect salon.ann.get(a).body == moved.body
    expect move(salon.manager, a, at("23:59")) == "200"

    expect salon.gil.try_to("finish", a) == "200"
    expect move(salon.manager, a, at("12:00")) == "409 wrong_stage"
  })
}

test "a pet that has stayed overnight can't be moved to today, or back to its own day" {
  before_hours(salon => {
    wait_until("08:00")
    a = salon.book(at("10:00"))
    for step in ["accept", "check-in"] { expect salon.gil.try_to(step, a) == "200" }
    move_clock(24h)
    expect move(salon.manager, a, at("10:00") + 24h) == "409 pet_in_salon"
    expect move(salon.manager, a, at("23:00")) == "400 bad_time"
  })
}

test "a drying pet that has no groomer stays uncovered, in its cage and on its day" {
  with_hours(salon => {
    (gil, a) = (salon.gil, salon.check_in_early())
    expect desk.set_cage(salon.manager, "left", 1) == "200"
    expect gil.try_to("bath", a) == "200" and gil.put_in("left", a).status() == 200
    expect gil.try_to("withdraw", a) == "200"
    for clock in ["12:00", "14:00"] {
      expect desk.try_to_move(salon.manager, a, at(clock)).text_at("cage") == "left"
      expect salon.cover(a) == "uncovered"
    }

    expect move(salon.manager, a, at("09:00") + week) == "409 pet_in_salon"
  })
}

test "a move goes by the time zone that the salon has now" {
  before_hours(salon => {
    (here, expected) = (salon.check_in_early(), salon.book(at("12:00")))
    start(["TIME_ZONE=Pacific/Auckland"])  // Its Tuesday begins at 11:00 UTC.
    expect desk.try_to_move(salon.manager, expected, at("12:00")).text_at("day") == "2027-03-09"
    expect move(salon.manager, here, at("11:00")) == "409 pet_in_salon"
    expect desk.try_to_move(salon.manager, here, at("10:59")).text_at("day") == "2027-03-08"
  })
}

test "a groomer's last place goes to just one of two moves and a booking that come at once" {
  with_hours(salon => {
    (a, b, pet) = (salon.book(at("09:00")), salon.book(at("09:00")), desk.add_pet(salon.ann))
    expect salon.gil.try_to("accept", a) == "200"
    outcomes = simulate(only: [], () => tasks.map_index(3, i => match i {
      0 => move(salon.gil.client, a, at("12:00"))
      1 => move(salon.hal.client, b, at("12:00"))
      else => outcome(desk.try_to_book(salon.ann, pet, at("12:00")))
    }))

    expect outcomes == ["200", "409 no_groomer_free", "409 no_groomer_free"]
      or outcomes == ["409 groomer_busy", "200", "409 no_groomer_free"]
      or outcomes == ["409 groomer_busy", "409 no_groomer_free", "201"]
  })
}

test "a pet isn't both checked in and moved to another day" {
  with_hours(salon => {
    wait_until("08:00")
    a = salon.book(at("09:00"))
    expect salon.gil.try_to("accept", a) == "200"
    outcomes = simulate(only: [], () => tasks.map_index(2, i => if i == 0 {
      salon.gil.try_to("check-in", a)
    } else {
      move(salon.manager, a, at("09:00") + week)
    }))

    expect outcomes == ["200", "409 pet_in_salon"] or outcomes == ["409 wrong_day", "200"]
  })
}

// This runs many times, each with a crash, a power loss or a disk fault at a different point.
test "whatever fails, a confirmed move stands, and a booking takes just one of its two times" {
  with_hours(salon => {
    a = salon.book(at("10:00"))
    reply = simulate(() => desk.try_to_move(salon.manager, a, at("12:00")))

    // A move that failed may have been saved without its reply.
    is_moved = salon.starts_of(a) == at("12:00")
    expect is_moved or reply.end is not :status(200)
    expect salon.is_full_at(at("12:00")) == is_moved
      and salon.is_full_at(at("10:00")) == not is_moved
  })
}

test "a list goes on from its cursor when the last booking on a page has been moved" {
  before_hours(salon => {
    (a, b, c) = (salon.book(at("09:00")), salon.book(at("10:00")), salon.book(at("11:00")))
    next = salon.ann.get("/bookings?limit=1").text_at("next")
    expect move(salon.manager, a, at("12:00")) == "200"
    expect listed(salon.ann, "/bookings?from={next}") == [b, c, a]
  })
}
