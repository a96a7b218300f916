import tasks
import server/scenarios { kill, start }
import ../desk { add_pet, book, hire, log_in, new_york, outcome, sign_up, try_to_book, with_server }
import ../today { at, with_salon }

with scenarios

test "an owner books for their own pet, and nobody else can" {
  with_server(() => {
    (ann, bo, gil) = (sign_up("ann"), sign_up("bo"), hire(log_in("manager"), "gil").client)
    rex = add_pet(ann)
    expect outcome(try_to_book(bo, rex, new_york("03-01T10:00"))) == "404 not_found"
    expect outcome(try_to_book(gil, rex, new_york("03-01T10:00"))) == "403 not_your_pet"
    expect outcome(try_to_book(ann, rex, new_york("02-28T10:00"))) == "400 bad_time"

    booking = try_to_book(ann, rex, new_york("03-01T22:00"))
    expect booking.status() == 201 and booking.text_at("stage") == "booked"
    expect booking.text_at("day") == "2027-03-01"
    expect booking.text_at("ends") == "2027-03-02T04:00:00.000Z"
  })
}

test "a booking is seen and canceled only by its owner and by staff" {
  with_server(() => {
    (ann, bo, gil) = (sign_up("ann"), sign_up("bo"), hire(log_in("manager"), "gil").client)
    rex = add_pet(ann)
    for client in [ann, gil] {
      booking = book(ann, rex)
      expect bo.get(booking).status() == 404 and bo.post("{booking}/cancel", "").status() == 404
      expect client.post("{booking}/cancel", "").text_at("stage") == "canceled"
      expect outcome(client.post("{booking}/cancel", "")) == "409 wrong_stage"
    }
  })
}

test "bookings are listed in the order of their times, for one day or for all" {
  with_server(() => {
    (ann, bo, manager) = (sign_up("ann"), sign_up("bo"), log_in("manager"))
    rex = add_pet(ann)
    later = book(ann, rex, new_york("03-02T10:00"))
    sooner = book(ann, rex, new_york("03-01T12:00"))
    bos = book(bo, add_pet(bo), new_york("03-01T11:00"))
    expect desk.listed(ann, "/bookings") == [sooner, later]
    expect desk.listed(ann, "/bookings?day=2027-03-01") == [sooner]
    expect desk.listed(manager, "/bookings") == [bos, sooner, later]
    expect desk.listed(manager, "/bookings?day=2027-03-01") == [bos, sooner]
  })
}

test "a pet gets one booking a day, even if two are sent at once" {
  with_server(() => {
    ann = sign_up("ann")
    rex = add_pet(ann)
    outcomes = simulate(
      only: [],
      () => tasks.map_index(2, i => outcome(try_to_book(ann, rex, new_york("03-01T1{i}:00")))),
    )
    expect outcomes.sorted() == ["201", "409 already_booked"]
  })
}

test "a booking that repeats an idempotency key is made once, even after a restart" {
  with_salon(salon => {
    (rex, tomorrow) = (add_pet(salon.ann), at("10:00") + 24h)
    with_key = salon.ann.with_header("idempotency-key", "anns-first-booking")
    first = try_to_book(with_key, rex, tomorrow)
    expect first.status() == 201
    for _ in 0..2 {
      again = try_to_book(with_key, rex, tomorrow)
      expect again.status() == 201 and again.body == first.body
      kill()
      start([])
    }

    expect outcome(try_to_book(salon.ann, rex, tomorrow)) == "409 already_booked"
    expect desk.listed(salon.ann, "/bookings") == ["/bookings/{first.text_at("id")}"]
  })
}

test "a groomer accepts only a pet whose coat, size and handling they're qualified for" {
  with_server(() => {
    ann = sign_up("ann")
    gil = hire(log_in("manager"), "gil", desk.AbilitiesForm {
      coats: ["wire"],
      sizes: ["large"],
      handling: ["anxious"],
    })

    suitable = desk.PetForm { coat: "wire", size: "large", handling: ["anxious"] }
    for (pet, lack) in [
      (desk.PetForm { ..suitable, coat: "short" }, "short"),
      (desk.PetForm { ..suitable, size: "small" }, "small"),
      (desk.PetForm { ..suitable, handling: ["anxious", "biting"] }, "biting"),
    ] {
      refusal = gil.client.post("{book(ann, add_pet(ann, pet))}/accept", "")
      expect outcome(refusal) == "409 not_qualified" and refusal.contains(lack)
    }

    booking = book(ann, add_pet(ann, suitable))
    expect ann.post("{booking}/accept", "").status() == 403
    expect outcome(log_in("manager").post("{booking}/accept", "")) == "403 not_a_groomer"
    expect gil.try_to("accept", booking) == "200"
    expect ann.get(booking).text_at("groomer") == gil.id
  })
}

test "a groomer's bookings can touch but not overlap, and a canceled one frees its time" {
  with_server(() => {
    (ann, gil) = (sign_up("ann"), hire(log_in("manager"), "gil"))
    [ten, half_past, eleven, nine] = ["10:00", "10:30", "11:00", "09:00"].map(
      at => book(ann, add_pet(ann), new_york("03-01T{at}"))
    ) else panic("there are four")
    expect [ten, half_past, nine].map(booking => gil.try_to("accept", booking))
      == ["200", "409 groomer_busy", "200"]
    expect gil.try_to("cancel", ten) == "200"
    expect [ten, half_past, eleven].map(booking => gil.try_to("accept", booking))
      == ["409 wrong_stage", "200", "409 groomer_busy"]
  })
}

test "of two groomers who accept a booking at once, one gets it" {
  with_server(() => {
    (ann, manager) = (sign_up("ann"), log_in("manager"))
    groomers = [hire(manager, "gil"), hire(manager, "hal")]
    booking = book(ann, add_pet(ann))
    outcomes =
      simulate(only: [], () => tasks.map_index(2, i => groomers[i].try_to("accept", booking)))
    expect outcomes.sorted() == ["200", "409 already_accepted"]
    expect ann.get(booking).text_at("groomer")
      == groomers[if outcomes[0] == "200" { 0 } else { 1 }].id
  })
}

test "a groomer who accepts two overlapping bookings at once gets one" {
  with_server(() => {
    (ann, gil) = (sign_up("ann"), hire(log_in("manager"), "gil"))
    bookings = ["10:00", "10:30"].map(at => book(ann, add_pet(ann), new_york("03-01T{at}")))
    outcomes = simulate(only: [], () => tasks.map_index(2, i => gil.try_to("accept", bookings[i])))
    expect outcomes.sorted() == ["200", "409 groomer_busy"]
  })
}

test "a groomer isn't left with a pet that starts to bite as they accept it" {
  with_server(() => {
    (ann, gil) = (sign_up("ann"), hire(log_in("manager"), "gil"))
    rex = add_pet(ann)
    booking = book(ann, rex)
    outcomes = simulate(only: [], () => tasks.map_index(2, i => if i == 0 {
      gil.try_to("accept", booking)
    } else {
      desk.edit_pet(ann, rex, desk.PetForm { handling: ["biting"] })
    }))

    expect outcomes == ["200", "200"] or outcomes == ["409 not_qualified", "200"]
    expect ann.get(booking).json_at("groomer") == "null"
  })
}

test "a booking is handed back by its groomer or the manager" {
  with_server(() => {
    (ann, manager) = (sign_up("ann"), log_in("manager"))
    (gil, hal) = (hire(manager, "gil"), hire(manager, "hal"))
    booking = book(ann, add_pet(ann))
    expect gil.try_to("accept", booking) == "200"
    expect hal.try_to("withdraw", booking) == "403 not_your_booking"
    expect gil.try_to("withdraw", booking) == "200" and hal.try_to("accept", booking) == "200"
    expect manager.post("{booking}/withdraw", "").json_at("groomer") == "null"
  })
}

test "a groomer loses just the bookings that they're no longer qualified for" {
  with_server(() => {
    (ann, manager) = (sign_up("ann"), log_in("manager"))
    gil = hire(manager, "gil", desk.AbilitiesForm { handling: ["biting"] })
    biter = book(ann, add_pet(ann, desk.PetForm { handling: ["biting"] }))
    easy = book(ann, add_pet(ann), new_york("03-01T14:00"))
    expect gil.try_to("accept", biter) == "200" and gil.try_to("accept", easy) == "200"

    expect manager.put("/groomers/{gil.id}", json.encode(desk.AbilitiesForm {})).status() == 200
    expect ann.get(biter).json_at("groomer") == "null"
      and ann.get(easy).text_at("groomer") == gil.id
    expect manager.delete("/groomers/{gil.id}").status() == 204
    expect ann.get(easy).json_at("groomer") == "null"
  })
}
