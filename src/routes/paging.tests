import server/scenarios
import ../desk { add_pet, log_in, sign_up, with_server }

with scenarios

test "a page has 50 rows unless it's asked for more or fewer" {
  with_server(() => {
    ann = sign_up("ann")
    ids = List.filled_by(51, _ => add_pet(ann))
    first = ann.get("/pets")
    expect first.int_at("pets.size") == 50

    last = ann.get("/pets?from={first.text_at("next")}")
    expect last.int_at("pets.size") == 1 and last.text_at("pets.0.id") == ids[50]
    expect last.json_at("next") == "null"
  })
}

test "a page's limit is from 1 to 200" {
  with_server(() => {
    manager = log_in("manager")
    for list in ["pets", "bookings", "members"] {
      expect [0, 1, 200, 201].map(limit => manager.get("/{list}?limit={limit}").status())
        == [400, 200, 200, 400]
    }
  })
}
