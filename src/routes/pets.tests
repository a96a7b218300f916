import json
import tasks
import server/scenarios { anonymous, kill, start }
import ../desk {
  add_pet, book, correct_pet, edit_pet, hire, log_in, new_york, outcome, sign_up, with_server,
}

with scenarios

test "an owner registers a pet" {
  with_server(() => {
    body = `{"name":"Rex","kind":"dog","coat":"double","size":"large","handling":["biting"]}`
    expect anonymous().post("/pets", body).status() == 401
    pet = sign_up("ann").post("/pets", body)
    expect pet.status() == 201
    expect pet.text_at("coat") == "double" and pet.text_at("size") == "large"
    expect pet.json_at("handling") == `["biting"]`
  })
}

test "a pet's needs can't be misspelled or left out" {
  with_server(() => {
    ann = sign_up("ann")
    for body in [
      `{"name":"Rex","kind":"dog","coat":"short","size":"small"}`,
      `{"name":"Rex","kind":"dog","coat":"short","size":"small","handling":null}`,
      `{"name":"Rex","kind":"dog","coat":"short","size":"small","handling":["bites"]}`,
      `{"name":"Rex","kind":"Dog","coat":"short","size":"small","handling":[]}`,
      `{"name":" ","kind":"dog","coat":"short","size":"small","handling":[]}`,
    ] {
      expect ann.post("/pets", body).status() == 400
    }
  })
}

test "an edit that has two faults is refused for the first" {
  with_server(() => {
    ann = sign_up("ann")
    body = `{"name":"Rex","kind":"Dog","coat":"short","size":"small","handling":[],"color":"tan"}`
    refusal = ann.put("/pets/{add_pet(ann)}", body)
    expect outcome(refusal) == "400 bad_request" and refusal.text_at("field") == "kind"
  })
}

test "a pet's body is at most 65,536 bytes, and its name at most 200" {
  with_server(() => {
    (ann, body) = (sign_up("ann"), "{json.encode(desk.PetForm {})}")
    expect outcome(ann.post("/pets", body.pad_end(65_536))) == "201"
    expect outcome(ann.post("/pets", body.pad_end(65_537))) == "413 too_large"
    for (letters, status) in [(100, 201), (101, 400)] {
      named = desk.PetForm { name: "é".repeat(letters) }
      expect ann.post("/pets", json.encode(named)).status() == status
    }
  })
}

test "an owner has at most 200 pets" {
  with_server(() => {
    ann = sign_up("ann")
    for _ in 0..200 { _ = add_pet(ann) }
    expect outcome(ann.post("/pets", json.encode(desk.PetForm {}))) == "409 too_many_pets"
    _ = add_pet(sign_up("bo"))
  })
}

test "owners see their own pets, and staff see them all" {
  with_server(() => {
    (ann, bo, gil) = (sign_up("ann"), sign_up("bo"), hire(log_in("manager"), "gil").client)
    (rex, _) = (add_pet(ann), add_pet(bo))
    expect [ann, bo, gil].map(client => client.get("/pets/{rex}").status()) == [200, 404, 200]
    expect [ann, bo, gil].map(client => client.get("/pets").int_at("pets.size")) == [1, 1, 2]
  })
}

test "pets are listed a page at a time" {
  with_server(() => {
    ann = sign_up("ann")
    ids = [add_pet(ann), add_pet(ann), add_pet(ann)]
    first = ann.get("/pets?limit=2")
    second = ann.get("/pets?limit=2&from={first.text_at("next")}")
    expect [first.text_at("pets.0.id"), first.text_at("pets.1.id"), second.text_at("pets.0.id")]
      == ids
    expect second.json_at("next") == "null"
  })
}

test "a pet is changed only by its owner and by staff" {
  with_server(() => {
    (ann, bo, gil) = (sign_up("ann"), sign_up("bo"), hire(log_in("manager"), "gil").client)
    rex = add_pet(ann)
    expect [ann, bo, gil].map(client => edit_pet(client, rex, desk.PetForm { coat: "wire" }))
      == ["200", "404 not_found", "200"]
    expect ann.get("/pets/{rex}").text_at("coat") == "wire"
  })
}

test "a pet that starts to bite is taken from the groomers who can't calm it" {
  with_server(() => {
    (ann, manager) = (sign_up("ann"), log_in("manager"))
    (gil, hal) =
      (hire(manager, "gil"), hire(manager, "hal", desk.AbilitiesForm { handling: ["biting"] }))
    rex = add_pet(ann)
    (gils, hals) = (book(ann, rex), book(ann, rex, new_york("03-02T10:00")))
    expect gil.try_to("accept", gils) == "200" and hal.try_to("accept", hals) == "200"

    expect edit_pet(ann, rex, desk.PetForm { handling: ["biting"] }) == "200"
    expect ann.get(gils).json_at("groomer") == "null" and ann.get(hals).text_at("groomer") == hal.id
  })
}

test "an old form doesn't get a biter accepted by a groomer who can't calm it" {
  with_server(() => {
    (ann, manager) = (sign_up("ann"), log_in("manager"))
    (gil, rex) = (hire(manager, "gil"), add_pet(ann))
    booking = book(ann, rex)
    expect edit_pet(manager, rex, desk.PetForm { handling: ["biting"] }) == "200"

    // Each of them corrects something else, on a form that was filled in before the bite.
    for client in [ann, gil.client] {
      _ = edit_pet(client, rex, desk.PetForm { name: "Rexy" })
      expect gil.try_to("accept", booking) == "409 not_qualified"
    }
  })
}

test "whoever may change a pet adds a handling need, and only the manager takes one off" {
  with_server(() => {
    (ann, manager) = (sign_up("ann"), log_in("manager"))
    gil = hire(manager, "gil").client
    rex = add_pet(ann, desk.PetForm { handling: ["young"] })
    expect edit_pet(gil, rex, desk.PetForm { handling: ["biting", "young"] }) == "200"
    expect edit_pet(ann, rex, desk.PetForm { handling: ["young", "anxious", "biting"] }) == "200"

    grown = desk.PetForm { handling: ["anxious", "biting"], version: 3 }
    expect [ann, gil, manager].map(client => edit_pet(client, rex, grown))
      == ["403 need_left_out", "403 need_left_out", "200"]
    expect ann.get("/pets/{rex}").json_at("handling") == `["anxious","biting"]`
  })
}

test "an appointment follows its pet's size, and has to be accepted again if it gets longer" {
  with_server(() => {
    (ann, gil) = (sign_up("ann"), hire(log_in("manager"), "gil"))
    rex = add_pet(ann, desk.PetForm { size: "medium" })
    booking = book(ann, rex)
    expect gil.try_to("accept", booking) == "200"

    expect edit_pet(ann, rex, desk.PetForm { size: "small" }) == "200"
    expect ann.get(booking).text_at("ends") == "2027-03-01T16:00:00.000Z"
    expect ann.get(booking).text_at("groomer") == gil.id

    expect edit_pet(ann, rex, desk.PetForm { size: "giant" }) == "200"
    expect ann.get(booking).text_at("ends") == "2027-03-01T17:00:00.000Z"
    expect ann.get(booking).json_at("groomer") == "null"
  })
}

test "an owner can't get an unvaccinated dog in by calling it another kind" {
  with_server(() => {
    (ann, manager) = (sign_up("ann"), log_in("manager"))
    (gil, rex) = (hire(manager, "gil"), add_pet(ann))
    expect desk.require_vaccines(manager, "dog", ["rabies"]) == "200"
    booking = book(ann, rex)
    expect gil.try_to("accept", booking) == "200"
    expect gil.client.post("{booking}/check-in", "").json_at("vaccinations_due") == `["rabies"]`

    registered = ann.get("/pets/{rex}").body
    expect edit_pet(ann, rex, desk.PetForm { name: "Max", kind: "other" }) == "403 ask_staff"
    expect ann.get("/pets/{rex}").body == registered
    expect gil.try_to("check-in", booking) == "409 vaccinations_due"
  })
}

test "a groomer corrects a pet's kind" {
  with_server(() => {
    (ann, gil) = (sign_up("ann"), hire(log_in("manager"), "gil").client)
    pip = add_pet(ann, desk.PetForm { kind: "rabbit" })
    expect edit_pet(gil, pip, desk.PetForm { kind: "guinea_pig", version: 1 }) == "200"
    saved = ann.get("/pets/{pip}")
    expect saved.text_at("kind") == "guinea_pig" and saved.json_at("corrected") == "false"
  })
}

test "an owner's old form doesn't undo a groomer's correction" {
  with_server(() => {
    ann = sign_up("ann")
    gil = hire(log_in("manager"), "gil", desk.AbilitiesForm { sizes: ["small", "large"] })
    bo = add_pet(ann, desk.PetForm { name: "Bo" })
    booking = book(ann, bo)
    as_found = desk.PetForm { name: "Bo", coat: "double", size: "giant", version: 1 }
    expect edit_pet(gil.client, bo, as_found) == "200"

    corrected = ann.get("/pets/{bo}").body
    expect edit_pet(ann, bo, desk.PetForm { name: "Bobo" }) == "403 ask_staff"
    expect ann.get("/pets/{bo}").body == corrected
    expect gil.try_to("accept", booking) == "409 not_qualified"
  })
}

test "once staff have changed a pet's coat or size, its owner can change neither" {
  with_server(() => {
    (ann, gil) = (sign_up("ann"), hire(log_in("manager"), "gil").client)
    bo = add_pet(ann, desk.PetForm { name: "Bo" })
    expect correct_pet(ann, bo, desk.PetForm { name: "Bo", size: "medium" }).json_at("corrected")
      == "false"
    renamed = desk.PetForm { name: "Beau", size: "medium" }
    expect correct_pet(gil, bo, renamed).json_at("corrected") == "false"
    double = desk.PetForm { ..renamed, coat: "double" }
    expect correct_pet(gil, bo, double).json_at("corrected") == "true"

    expect edit_pet(ann, bo, renamed) == "403 ask_staff"
    expect edit_pet(ann, bo, desk.PetForm { ..double, size: "large" }) == "403 ask_staff"
    anxious = desk.PetForm { ..double, name: "Bobo", handling: ["anxious"] }
    expect correct_pet(ann, bo, anxious).json_at("corrected") == "true"

    kill()
    start([])
    short = desk.PetForm { ..anxious, coat: "short" }
    expect edit_pet(ann, bo, short) == "403 ask_staff"
    expect edit_pet(ann, bo, renamed) == "403 ask_staff"  // though it leaves out a need too
    expect correct_pet(gil, bo, short).json_at("corrected") == "true"
  })
}

test "every reply with a pet shows whether it's corrected, and no request sets that" {
  with_server(() => {
    (ann, manager) = (sign_up("ann"), log_in("manager"))
    registered = ann.post("/pets", json.encode(desk.PetForm {}))
    expect registered.json_at("corrected") == "false"
    rex = registered.text_at("id")
    body =
      `{"name":"Rex","kind":"dog","coat":"short","size":"small","handling":[],"corrected":true}`
    expect manager.post("/pets", body).status() == 400
    expect manager.put("/pets/{rex}", body).status() == 400

    expect correct_pet(manager, rex, desk.PetForm { size: "large" }).json_at("corrected") == "true"
    vaccinated = manager.put("/pets/{rex}/vaccinations/rabies", `{"valid_through":"2028-01-01"}`)
    expect vaccinated.json_at("corrected") == "true"
    expect ann.get("/pets/{rex}").json_at("corrected") == "true"
    expect ann.get("/pets").json_at("pets.0.corrected") == "true"
  })
}

test "a correction stands if the owner changes the pet at the same moment" {
  with_server(() => {
    (ann, gil) = (sign_up("ann"), hire(log_in("manager"), "gil").client)
    rex = add_pet(ann)
    double = desk.PetForm { coat: "double", version: 1 }
    edits = [(gil, double), (ann, desk.PetForm { coat: "long" })]
    outcomes =
      simulate(only: [], () => tasks.map_index(2, i => edit_pet(edits[i].0, rex, edits[i].1)))

    // If Ann's change came first, Gil has to look at it before he corrects it.
    if outcomes != ["200", "403 ask_staff"] {
      expect outcomes == ["409 stale_version", "200"]
      expect edit_pet(gil, rex, desk.PetForm { ..double, version: 2 }) == "200"
    }

    expect ann.get("/pets/{rex}").text_at("coat") == "double"
  })
}
