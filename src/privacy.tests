// The proofs cover only some replies. Here something happens to Ann's dog in just one of two
// worlds, and the others try every route in both.
import json
import server/scenarios { Reply, TestClient, anonymous }
import server/two_worlds
import ./desk {
  add_pet, book, Groomer, hire, log_in, new_york, sign_up, try_to_book, Visit, with_server,
}
import ./monday
import ./salons

with scenarios

// What can happen to Ann's dog, in order.
type Secret = registered | booked | moved | vaccinated | groomed | finished

data Scene { ann: TestClient, gil: Groomer, dog: Visit = Visit { pet: "", booking: "" } }

// Returns the last reply, whose id is the pet's or the booking's.
fn Scene.play(self, event: Secret) -> Reply {
  reply = match event {
    :registered => @ann.post("/pets", json.encode(desk.PetForm { name: "Secret" }))
    :booked => try_to_book(@ann, @dog.pet, new_york("03-01T10:00"))
    :moved => desk.try_to_move(@gil.client, @dog.booking, new_york("03-01T09:30"))
    :vaccinated =>
      @gil.client.put("/pets/{@dog.pet}/vaccinations/rabies", `{"valid_through":"2028-01-01"}`)
    :groomed => {
      @gil.bathe(@dog.booking)
      @gil.put_in("left", @dog.booking)
    }
    :finished => {
      expect @gil.client.delete("{@dog.booking}/cage").status() == 200
      @gil.client.post("{@dog.booking}/finish", "")
    }
  }

  expect reply.status() < 300
  reply
}

fn Scene.remember(edit self, event: Secret, reply: Reply) {
  if event is :registered { @dog.pet = reply.text_at("id") }
  if event is :booked { @dog.booking = "/bookings/{reply.text_at("id")}" }
}

test "no other owner can tell what has happened to Ann's dog" {
  set_time_limit(5m)
  secret = each(Secret.all)
  two_worlds.run(with_server, worlds => {
    (manager, bo) = (log_in("manager"), sign_up("bo"))
    expect desk.require_vaccines(manager, "dog", ["rabies"]) == "200"
    expect desk.set_cage(manager, "left", 2) == "200"
    var scene = Scene { ann: sign_up("ann"), gil: hire(manager, "gil") }

    // Bo has rows on both sides of Ann's, so that his pages and their cursors could show a gap.
    _ = book(bo, add_pet(bo), new_york("03-01T09:00"))
    for event in Secret.all[..Int(secret)] { scene.remember(event, scene.play(event)) }
    reply =
      worlds.secretly(owner: scene.ann, outsiders: [bo, anonymous()], () => scene.play(secret))
    scene.remember(secret, reply)
    _ = book(bo, add_pet(bo), new_york("03-01T10:00"))

    // These writes need an id and a body that go together.
    _ = try_to_book(bo, scene.dog.pet, new_york("03-01T10:00"))
    _ = desk.edit_pet(bo, scene.dog.pet, desk.PetForm { kind: "cat" })
    _ = desk.change_password(bo, "ann password", "a better secret")
    if secret is not :registered { _ = bo.post("{scene.dog.booking}/cancel", "") }
    worlds.also_get([
      "/pets?limit=1", "/pets?limit=2", "/bookings?limit=1", "/bookings?limit=2",
      "/bookings?day=2027-03-01", "/bookings?uncovered=true", "/bookings?uncovered=true&limit=1",
    ])
  })
}

test "another owner can tell that a groomer's time is taken, but not by what or how" {
  set_time_limit(5m)
  two_worlds.run(
    scene => desk.with_server_in("UTC", scene),
    worlds => {
      (manager, ann, bo) = (log_in("manager"), sign_up("ann"), sign_up("bo"))
      gil = hire(manager, "gil")
      hours = salons.mondays(monday.gils_shifts)
      expect manager.put("/groomers/{gil.id}/hours", hours).status() == 200
      (dog, cat) = (add_pet(ann), add_pet(ann, desk.PetForm { kind: "cat", coat: "long" }))
      _ = worlds.secretly_either(
        owner: ann,
        outsiders: [bo, anonymous()],
        () => try_to_book(ann, dog, monday.at("09:00")),
        () => {
          booked = try_to_book(ann, cat, monday.at("09:00"))
          expect gil.try_to("accept", "/bookings/{booked.text_at("id")}") == "200"
          booked
        },
      )

      bos = add_pet(bo)
      expect desk.outcome(try_to_book(bo, bos, monday.at("09:30"))) == "409 no_groomer_free"
      expect desk.outcome(try_to_book(bo, bos, monday.at("10:00"))) == "201"
      expect desk.edit_pet(bo, bos, desk.PetForm { size: "large" }) == "200"
      _ = desk.change_password(bo, "ann password", "a better secret")
      worlds.also_get(["/pets/{bos}/free-times?day=2027-03-08"])
    },
  )
}

test "an owner gets only their own rows from a cursor that was given to someone else" {
  with_server(() => {
    (ann, bo, manager) = (sign_up("ann"), sign_up("bo"), log_in("manager"))
    for owner in [ann, ann, bo, ann] { _ = book(owner, add_pet(owner)) }
    for list in ["pets", "bookings"] {
      bos = bo.get("/{list}")
      expect bos.int_at("{list}.size") == 1
      for other in [ann, manager] {
        cursor = other.get("/{list}?limit=1").text_at("next")
        expect bo.get("/{list}?from={cursor}").body == bos.body
      }
    }
  })
}

test "a groomer who is let go can't see a pet again by repeating a write" {
  with_server(() => {
    (ann, manager) = (sign_up("ann"), log_in("manager"))
    (gil, rex) = (hire(manager, "gil"), add_pet(ann))
    repeating = gil.client.with_header("idempotency-key", "one-write-of-gils")
    expect desk.edit_pet(repeating, rex, desk.PetForm {}) == "200"
    expect manager.delete("/groomers/{gil.id}").status() == 204
    expect desk.edit_pet(repeating, rex, desk.PetForm {}) == "409 role_lowered"
    expect gil.client.get("/pets/{rex}").status() == 404
  })
}
