import tasks
import server/scenarios { TestClient }
import ../desk {
  add_pet, book, edit_pet, Groomer, hire, keep_apart, log_in, outcome, set_cage, with_server,
}

with scenarios

test "the manager adds, resizes and removes cages, and a groomer only sees them" {
  with_server(() => {
    manager = log_in("manager")
    gil = hire(manager, "gil").client
    expect set_cage(manager, "left", 2) == "200" and set_cage(manager, "left", 100) == "200"
    expect set_cage(manager, "left", 0).starts_with("400")
      and set_cage(manager, "left", 101).starts_with("400")
    expect set_cage(gil, "left", 9).starts_with("403")
    expect gil.get("/cages").json_at("cages")
      == `[{"name":"left","capacity":100,"used":0,"occupants":[]}]`
    expect [gil, manager, manager].map(client => client.delete("/cages/left").status())
      == [403, 204, 404]
  })
}

test "a salon has at most 200 cages, and can still resize them then" {
  with_server(() => {
    manager = log_in("manager")
    for number in 0..200 { expect set_cage(manager, "{number}", 1) == "200" }
    expect set_cage(manager, "extra", 1) == "409 too_many_cages"
    expect set_cage(manager, "0", 2) == "200"
  })
}

test "the manager says which kinds can't share" {
  with_server(() => {
    manager = log_in("manager")
    gil = hire(manager, "gil").client
    expect keep_apart(manager, `[["dog","cat"],["cat","cat"]]`) == "200"
    expect keep_apart(manager, `[["dog","cat","bird"]]`).starts_with("400")
    expect keep_apart(manager, `[["dog","cats"]]`).starts_with("400")
    expect keep_apart(gil, "[]").starts_with("403")
    expect gil.get("/incompatible-kinds").json_at("pairs") == `[["dog","cat"],["cat","cat"]]`
  })
}

// A pet that has had its bath, from a groomer of its own.
data Wet { pet: Text, booking: Text, groomer: Groomer }

fn bathed(manager: TestClient, groomer_name: Str, kind: Str = "dog", size: Str = "small") -> Wet {
  groomer = hire(manager, groomer_name)
  pet = add_pet(manager, desk.PetForm { kind, size })
  booking = book(manager, pet)
  for step in ["accept", "check-in", "bath"] { expect groomer.try_to(step, booking) == "200" }
  Wet { pet, booking, groomer }
}

fn Wet.move_to(self, name: Str) -> Text { outcome(@groomer.move_to(name, @booking)) }

// The units in use in each cage, in the order of their names.
fn used(staff: TestClient) -> List<Int> {
  reply = staff.get("/cages")
  List.filled_by(reply.int_at("cages.size"), i => reply.int_at("cages.{i}.used"))
}

test "a pet is caged by its own groomer after its bath, and anyone on the staff takes it out" {
  with_server(() => {
    manager = log_in("manager")
    expect set_cage(manager, "left", 4) == "200"
    (rex, hal) = (bathed(manager, "gil"), hire(manager, "hal"))
    dry = book(manager, add_pet(manager))
    expect hal.try_to("accept", dry) == "200" and hal.try_to("check-in", dry) == "200"
    expect outcome(hal.move_to("left", dry)) == "409 wrong_stage"
    expect outcome(hal.move_to("left", rex.booking)) == "403 not_your_booking"
    expect rex.move_to("nowhere") == "404 not_found"

    expect rex.groomer.move_to("left", rex.booking).text_at("cage") == "left"
    expect rex.groomer.try_to("finish", rex.booking) == "409 wrong_stage"
    expect hal.client.delete("{rex.booking}/cage").text_at("stage") == "bathed"
    expect used(manager) == [0]
    expect rex.groomer.try_to("finish", rex.booking) == "200"
  })
}

test "a move frees the old space, and a refused one leaves the pet where it was" {
  with_server(() => {
    manager = log_in("manager")
    for (name, capacity) in [("a", 3), ("b", 2), ("c", 3)] {
      expect set_cage(manager, name, capacity) == "200"
    }

    rex = bathed(manager, "gil", size: "large")
    expect rex.move_to("a") == "200" and rex.move_to("a") == "200"
    expect rex.move_to("b") == "409 cage_full" and used(manager) == [3, 0, 0]
    expect rex.move_to("c") == "200" and used(manager) == [0, 0, 3]
  })
}

test "no later change makes an occupied cage unsafe" {
  with_server(() => {
    manager = log_in("manager")
    expect set_cage(manager, "left", 3) == "200"
    (rex, tom) = (bathed(manager, "gil"), bathed(manager, "hal", "cat"))
    expect rex.move_to("left") == "200" and tom.move_to("left") == "200"

    expect set_cage(manager, "left", 1) == "409 cage_full" and set_cage(manager, "left", 2) == "200"
    expect outcome(manager.delete("/cages/left")) == "409 cage_in_use"
    expect keep_apart(manager, `[["cat","dog"]]`) == "409 incompatible"
    expect edit_pet(manager, rex.pet, desk.PetForm { size: "giant" }) == "409 pet_in_cage"

    expect manager.delete("{rex.booking}/cage").status() == 200
    expect keep_apart(manager, `[["cat","dog"]]`) == "200"
    expect rex.move_to("left") == "409 incompatible"
  })
}

test "of two groomers who claim a cage at once, one gets it if both pets can't be there" {
  (capacity, pairs, refusal) =
    each((1, "[]", "409 cage_full"), (9, `[["dog","cat"]]`, "409 incompatible"))
  with_server(() => {
    manager = log_in("manager")
    expect set_cage(manager, "left", capacity) == "200" and keep_apart(manager, pairs) == "200"
    wet = [bathed(manager, "gil"), bathed(manager, "hal", "cat")]
    outcomes = simulate(only: [], () => tasks.map_index(2, i => wet[i].move_to("left")))
    expect outcomes.sorted() == ["200", refusal] and used(manager) == [1]
  })
}

test "a groomer can't claim space as the manager takes it away" {
  with_server(() => {
    manager = log_in("manager")
    expect set_cage(manager, "left", 4) == "200"
    rex = bathed(manager, "gil", size: "giant")
    outcomes = simulate(only: [], () => tasks.map_index(2, i => if i == 0 {
      rex.move_to("left")
    } else {
      set_cage(manager, "left", 1)
    }))

    expect outcomes.sorted() == ["200", "409 cage_full"]
  })
}

// This runs many times, each with a crash, a power loss or a disk fault at a different point.
test "whatever fails, a confirmed move is kept and the cage isn't overfilled" {
  with_server(() => {
    manager = log_in("manager")
    expect set_cage(manager, "left", 2) == "200"
    wet = ["gil", "hal", "ida"].map(name => bathed(manager, name))
    replies =
      simulate(() => tasks.map_index(3, i => wet[i].groomer.move_to("left", wet[i].booking)))

    is_caged = wet.map(pet => manager.get(pet.booking).text_at("stage") == "drying")
    for i, reply in replies {
      if reply.end is :status(200) { expect is_caged[i] }
      if reply.end is :status(409) { expect not is_caged[i] }
    }

    expect used(manager) == [is_caged.count(caged => caged)]

    // Those who got no reply try again.
    expect wet.map(pet => pet.move_to("left")).sorted() == ["200", "200", "409 cage_full"]
  })
}
