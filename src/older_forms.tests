// Edits of a pet that are made from a form which was loaded before another edit.
import json
import tasks
import server/scenarios { kill, start }
import ./desk { book_new_pet, edit_pet, PetForm, version_of }
import ./today { at, with_salon }

with scenarios

const stale: Str = "409 stale_version"

test "an older form doesn't get a dog caged with a cat" {
  with_salon(salon => {
    (gil, hal) = (salon.gil.client, salon.hal.client)
    rex = book_new_pet(salon.ann, at("10:00"), PetForm { kind: "other" })
    cat = book_new_pet(salon.ann, at("12:00"), PetForm { kind: "cat" })
    for visit in [rex, cat] { salon.gil.bathe(visit.booking) }
    expect salon.gil.try_to_put_in("left", cat.booking) == "200"

    expect edit_pet(gil, rex.pet, PetForm { kind: "dog" }) == stale
    expect version_of(salon.ann, rex.pet) == 1
    expect edit_pet(gil, rex.pet, PetForm { kind: "dog", version: 1 }) == "200"
    expect version_of(salon.ann, rex.pet) == 2

    renamed = PetForm { name: "Rexy", kind: "other" }
    expect edit_pet(hal, rex.pet, PetForm { ..renamed, version: 1 }) == stale
    expect edit_pet(hal, rex.pet, renamed) == stale
    saved = hal.get("/pets/{rex.pet}")
    expect saved.text_at("name") == "Rex" and saved.text_at("kind") == "dog"
    expect salon.gil.try_to_put_in("left", rex.booking) == "409 incompatible"

    expect edit_pet(hal, rex.pet, PetForm { name: "Rexy", kind: "dog", version: 1 }) == "200"
    expect version_of(salon.ann, rex.pet) == 2
  })
}

test "an older form doesn't erase a need, and just one of two edits of a version is saved" {
  with_salon(salon => {
    rex = book_new_pet(salon.ann, at("10:00"))
    expect edit_pet(salon.ann, rex.pet, PetForm { handling: ["biting"] }) == "200"
    expect edit_pet(salon.manager, rex.pet, PetForm {}) == stale
    expect version_of(salon.ann, rex.pet) == 2
    expect edit_pet(salon.manager, rex.pet, PetForm { version: 1 }) == stale
    expect edit_pet(salon.gil.client, rex.pet, PetForm { version: 1 }) == "403 need_left_out"
    expect salon.gil.try_to("accept", rex.booking) == "409 not_qualified"

    kill()
    start([])
    expect edit_pet(salon.manager, rex.pet, PetForm { version: 2 }) == "200"
    expect version_of(salon.ann, rex.pet) == 3

    (clients, sizes) = ([salon.gil.client, salon.hal.client], ["medium", "large"])
    outcomes = simulate(only: [], () => tasks.map_index(2, i => {
      edit_pet(clients[i], rex.pet, PetForm { size: sizes[i], version: 3 })
    }))

    expect outcomes.sorted() == ["200", stale] and version_of(salon.ann, rex.pet) == 4
    expect salon.ann.get("/pets/{rex.pet}").text_at("size")
      == sizes[if outcomes[0] == "200" { 0 } else { 1 }]
  })
}

test "an older form can put back a need, which takes the pet from a groomer who lacks it" {
  with_salon(salon => {
    biter = PetForm { handling: ["biting"] }
    rex = book_new_pet(salon.ann, at("10:00") + 24h, biter)
    expect edit_pet(salon.manager, rex.pet, PetForm { version: 1 }) == "200"
    expect salon.gil.try_to("accept", rex.booking) == "200"

    older = PetForm { ..biter, name: "Rexy", version: 1 }
    saved = salon.gil.client.put("/pets/{rex.pet}", json.encode(older))
    expect saved.status() == 200 and saved.text_at("name") == "Rexy"
    expect saved.int_at("version") == 3 and saved.json_at("corrected") == "false"
    expect salon.ann.get(rex.booking).json_at("groomer") == "null"
  })
}

test "a version isn't changed by a name, a vaccination or the order of the needs" {
  with_salon(salon => {
    (ann, gil) = (salon.ann, salon.gil.client)
    registered = ann.post("/pets", json.encode(PetForm { handling: ["young", "biting"] }))
    rex = registered.text_at("id")
    reordered = PetForm { name: "Max", handling: ["biting", "young", "biting"] }
    replies = [
      registered,
      gil.put("/pets/{rex}", json.encode(reordered)),
      gil.put("/pets/{rex}/vaccinations/rabies", `{"valid_through":"2028-01-01"}`),
    ]

    expect replies.all(reply => reply.int_at("version") == 1)
    expect ann.get("/pets").int_at("pets.0.version") == 1
    expect ann.post("/pets", json.encode(PetForm { version: 1 })).status() == 400
  })
}

test "an owner's edit and an added need ignore the version, but staff's own pets don't" {
  version: Int? = each(none, -1, 0, 99)
  with_salon(salon => {
    (ann, gil) = (salon.ann, salon.gil.client)
    (anns, gils) = (desk.add_pet(ann), desk.add_pet(gil))
    grown = PetForm { coat: "wire", size: "large", version }
    expect edit_pet(ann, anns, grown) == "200" and edit_pet(gil, gils, grown) == stale
    expect edit_pet(gil, anns, PetForm { ..grown, handling: ["biting"] }) == "200"
    expect version_of(salon.ann, anns) == 3
  })
}
