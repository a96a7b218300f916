import tasks
import server/scenarios
import ../desk { add_pet, book, hire, log_in, outcome, sign_up, try_to_book, with_server }

with scenarios

test "an owner books for their own pet, and nobody else can" {
  with_server(() => {
    (ann, bo, gil) = (sign_up("ann"), sign_up("bo"), hire(log_in("manager"), "gil").client)
    rex = add_pet(ann)
    expect outcome(try_to_book(bo, rex, "03-01T10:00")) == "404 not_found"
    expect outcome(try_to_book(gil, rex, "03-01T10:00")) == "403 not_your_pet"
    expect outcome(try_to_book(ann, rex, "02-28T10:00")) == "400 bad_time"

    booking = try_to_book(ann, rex, "03-01T22:00")
    expect booking.status() == 201 and booking.text_at("stage") == "booked"
    expect booking.text_at("day") == "2027-03-01"
    expect booking.text_at("ends") == "2027-03-02T04:00:00.000Z"
  })
}

test "a booking is seen and canceled only by its owner and by staff" {
  with_server(() => {
    (ann, bo, gil) = (sign_up("ann"), sign_up("bo"), hire(log_in("manager"), "gil").client)
    rex = add_pet(ann)
    for client in [ann, gil] {
      booking = book(ann, rex)
      expect bo.get(booking).status() == 404 and bo.post("{booking}/cancel", "").status() == 404
      expect client.post("{booking}/cancel", "").text_at("stage") == "canceled"
      expect outcome(client.post("{booking}/cancel", "")) == "409 wrong_stage"
    }
  })
}

test "bookings are listed in the order of their times, for one day or for all" {
  with_server(() => {
    (ann, bo, manager) = (sign_up("ann"), sign_up("bo"), log_in("manager"))
    rex = add_pet(ann)
    later = book(ann, rex, "03-02T10:00")
    sooner = book(ann, rex, "03-01T12:00")
    bos = book(bo, add_pet(bo), "03-01T11:00")
    expect desk.listed(ann, "/bookings") == [sooner, later]
    expect desk.listed(ann, "/bookings?day=2027-03-01") == [sooner]
    expect desk.listed(manager, "/bookings") == [bos, sooner, later]
    expect desk.listed(manager, "/bookings?day=2027-03-01") == [bos, sooner]
  })
}

test "a pet gets one booking a day, even if two are sent at once" {
  with_server(() => {
    ann = sign_up("ann")
    rex = add_pet(ann)
    outcomes = simulate(
      only: [],
      () => tasks.map_index(2, i => outcome(try_to_book(ann, rex, "03-01T1{i}:00"))),
    )
    expect outcomes.sorted() == ["201", "409 already_booked"]
  })
}
