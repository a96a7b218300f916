import server/scenarios
import ../desk {
  add_pet, book, edit_pet, hire, log_in, new_york, require_vaccines, sign_up, vaccinate,
  with_server,
}

with scenarios

test "the manager says what each kind of animal needs, and owners can read it" {
  with_server(() => {
    (ann, manager) = (sign_up("ann"), log_in("manager"))
    expect require_vaccines(manager, "dog", ["rabies", "parvo"]) == "200"
    expect require_vaccines(manager, "dog", ["Rabies"]).starts_with("400")
    expect require_vaccines(manager, "dragon", ["rabies"]).starts_with("404")
    expect require_vaccines(hire(manager, "gil").client, "dog", []).starts_with("403")

    required = ann.get("/required-vaccinations")
    expect required.json_at("dog") == `["rabies","parvo"]` and required.json_at("cat") == "[]"
  })
}

test "staff record, correct and remove a vaccination, and an owner can't" {
  with_server(() => {
    (ann, gil) = (sign_up("ann"), hire(log_in("manager"), "gil").client)
    rex = add_pet(ann)
    expect vaccinate(ann, rex, "rabies", "2030-01-01").starts_with("403")
    expect vaccinate(gil, rex, "rabies", "2027-02-30").starts_with("400")
    expect vaccinate(gil, rex, "rabies", "2207-06-01") == "200"
    expect vaccinate(gil, rex, "rabies", "2027-06-01") == "200"
    expect edit_pet(ann, rex, desk.PetForm { name: "Rexy" }) == "200"
    expect ann.get("/pets/{rex}").json_at("vaccinations") == `{"rabies":"2027-06-01"}`

    expect [ann, gil, gil].map(client => client.delete("/pets/{rex}/vaccinations/rabies").status())
      == [403, 204, 404]
  })
}

test "a pet has at most 100 vaccinations, which can still be renewed then" {
  with_server(() => {
    manager = log_in("manager")
    rex = add_pet(manager)
    for number in 0..100 {
      expect vaccinate(manager, rex, "{number}", "2027-06-01") == "200"
    }

    expect vaccinate(manager, rex, "extra", "2027-06-01") == "409 too_many_vaccinations"
    expect vaccinate(manager, rex, "0", "2028-06-01") == "200"
  })
}

test "a booking warns of what will be missing or expired by its day" {
  with_server(() => {
    (ann, manager) = (sign_up("ann"), log_in("manager"))
    rex = add_pet(ann)
    expect require_vaccines(manager, "dog", ["rabies", "parvo"]) == "200"
    expect vaccinate(manager, rex, "rabies", "2027-03-01") == "200"
    expect ann.get(book(ann, rex, new_york("03-01T10:00"))).json_at("vaccinations_due")
      == `["parvo"]`
    expect ann.get(book(ann, rex, new_york("03-02T10:00"))).json_at("vaccinations_due")
      == `["rabies","parvo"]`
  })
}
