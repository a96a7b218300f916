import tasks
import server/scenarios { TestClient }
import ../desk {
  add_pet, book, edit_pet, Groomer, hire, keep_apart, log_in, outcome, PetForm, set_cage, Visit,
  with_server,
}

with scenarios

test "the manager adds, resizes and removes cages, and a groomer only sees them" {
  with_server(() => {
    manager = log_in("manager")
    gil = hire(manager, "gil").client
    expect set_cage(manager, "left", 2) == "200" and set_cage(manager, "left", 100) == "200"
    expect set_cage(manager, "left", 0).starts_with("400")
      and set_cage(manager, "left", 101).starts_with("400")
    expect set_cage(gil, "left", 9).starts_with("403")
    expect gil.get("/cages").json_at("cages")
      == `[{"name":"left","capacity":100,"used":0,"occupants":[]}]`
    expect [gil, manager, manager].map(client => client.delete("/cages/left").status())
      == [403, 204, 404]
  })
}

test "a salon has at most 200 cages, and can still resize them then" {
  with_server(() => {
    manager = log_in("manager")
    for number in 0..200 { expect set_cage(manager, "{number}", 1) == "200" }
    expect set_cage(manager, "extra", 1) == "409 too_many_cages"
    expect set_cage(manager, "0", 2) == "200"
  })
}

test "the manager says which kinds can't share" {
  with_server(() => {
    manager = log_in("manager")
    gil = hire(manager, "gil").client
    expect keep_apart(manager, `[["dog","cat"],["cat","cat"]]`) == "200"
    expect keep_apart(manager, `[["dog","cat","bird"]]`).starts_with("400")
    expect keep_apart(manager, `[["dog","cats"]]`).starts_with("400")
    expect keep_apart(gil, "[]").starts_with("403")
    expect gil.get("/incompatible-kinds").json_at("pairs") == `[["dog","cat"],["cat","cat"]]`
  })
}

// Returns the visit of a new pet of the manager's, which the groomer has bathed.
fn bathed_by(groomer: Groomer, manager: TestClient, pet: PetForm = PetForm {}) -> Visit {
  visit = desk.book_new_pet(manager, form: pet)
  groomer.bathe(visit.booking)
  visit
}

const cat = PetForm { kind: "cat" }

// The units in use in each cage, in the order of their names.
fn used(staff: TestClient) -> List<Int> {
  reply = staff.get("/cages")
  List.filled_by(reply.int_at("cages.size"), i => reply.int_at("cages.{i}.used"))
}

test "a pet is caged by its own groomer after its bath, and anyone on the staff takes it out" {
  with_server(() => {
    manager = log_in("manager")
    expect set_cage(manager, "left", 4) == "200"
    (gil, hal) = (hire(manager, "gil"), hire(manager, "hal"))
    rex = bathed_by(gil, manager)
    dry = book(manager, add_pet(manager))
    expect hal.try_to("accept", dry) == "200" and hal.try_to("check-in", dry) == "200"
    expect hal.try_to_put_in("left", dry) == "409 wrong_stage"
    expect hal.try_to_put_in("left", rex.booking) == "403 not_your_booking"
    expect gil.try_to_put_in("nowhere", rex.booking) == "404 not_found"

    expect gil.put_in("left", rex.booking).text_at("cage") == "left"
    expect gil.try_to("finish", rex.booking) == "409 wrong_stage"
    expect hal.client.delete("{rex.booking}/cage").text_at("stage") == "bathed"
    expect used(manager) == [0]
    expect gil.try_to("finish", rex.booking) == "200"
  })
}

test "a change of cage frees the old space, and a refused one leaves the pet where it was" {
  with_server(() => {
    manager = log_in("manager")
    for (name, capacity) in [("a", 3), ("b", 2), ("c", 3)] {
      expect set_cage(manager, name, capacity) == "200"
    }

    gil = hire(manager, "gil")
    rex = bathed_by(gil, manager, PetForm { size: "large" })
    expect gil.try_to_put_in("a", rex.booking) == "200"
      and gil.try_to_put_in("a", rex.booking) == "200"
    expect gil.try_to_put_in("b", rex.booking) == "409 cage_full" and used(manager) == [3, 0, 0]
    expect gil.try_to_put_in("c", rex.booking) == "200" and used(manager) == [0, 0, 3]
  })
}

test "no later change makes an occupied cage unsafe" {
  with_server(() => {
    manager = log_in("manager")
    expect set_cage(manager, "left", 3) == "200"
    (gil, hal) = (hire(manager, "gil"), hire(manager, "hal"))
    (rex, tom) = (bathed_by(gil, manager), bathed_by(hal, manager, cat))
    expect gil.try_to_put_in("left", rex.booking) == "200"
      and hal.try_to_put_in("left", tom.booking) == "200"

    expect set_cage(manager, "left", 1) == "409 cage_full" and set_cage(manager, "left", 2) == "200"
    expect outcome(manager.delete("/cages/left")) == "409 cage_in_use"
    expect keep_apart(manager, `[["cat","dog"]]`) == "409 incompatible"
    expect edit_pet(manager, rex.pet, PetForm { size: "giant" }) == "409 pet_in_cage"

    expect manager.delete("{rex.booking}/cage").status() == 200
    expect keep_apart(manager, `[["cat","dog"]]`) == "200"
    expect gil.try_to_put_in("left", rex.booking) == "409 incompatible"
  })
}

test "of two groomers who claim a cage at once, one gets it if both pets can't be there" {
  (capacity, pairs, refusal) =
    each((1, "[]", "409 cage_full"), (9, `[["dog","cat"]]`, "409 incompatible"))
  with_server(() => {
    manager = log_in("manager")
    expect set_cage(manager, "left", capacity) == "200" and keep_apart(manager, pairs) == "200"
    groomers = ["gil", "hal"].map(name => hire(manager, name))
    wet = [bathed_by(groomers[0], manager), bathed_by(groomers[1], manager, cat)]
    outcomes = simulate(
      only: [],
      () => tasks.map_index(2, i => groomers[i].try_to_put_in("left", wet[i].booking)),
    )
    expect outcomes.sorted() == ["200", refusal] and used(manager) == [1]
  })
}

test "a groomer can't claim space as the manager takes it away" {
  with_server(() => {
    manager = log_in("manager")
    expect set_cage(manager, "left", 4) == "200"
    gil = hire(manager, "gil")
    rex = bathed_by(gil, manager, PetForm { size: "giant" })
    outcomes = simulate(only: [], () => tasks.map_index(2, i => if i == 0 {
      gil.try_to_put_in("left", rex.booking)
    } else {
      set_cage(manager, "left", 1)
    }))

    expect outcomes.sorted() == ["200", "409 cage_full"]
  })
}

// This runs many times, each with a crash, a power loss or a disk fault at a different point.
test "whatever fails, a pet that was confirmed as caged stays so, and the cage isn't overfilled" {
  with_server(() => {
    manager = log_in("manager")
    expect set_cage(manager, "left", 2) == "200"
    groomers = ["gil", "hal", "ida"].map(name => hire(manager, name))
    wet = groomers.map(groomer => bathed_by(groomer, manager))
    replies = simulate(() => tasks.map_index(3, i => groomers[i].put_in("left", wet[i].booking)))

    is_caged = wet.map(pet => manager.get(pet.booking).text_at("stage") == "drying")
    for i, reply in replies {
      if reply.end is :status(200) { expect is_caged[i] }
      if reply.end is :status(409) { expect not is_caged[i] }
    }

    expect used(manager) == [is_caged.count(caged => caged)]

    // Those who got no reply try again.
    retries = List.filled_by(3, i => groomers[i].try_to_put_in("left", wet[i].booking))
    expect retries.sorted() == ["200", "200", "409 cage_full"]
  })
}
