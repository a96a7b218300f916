import json
import tasks
import server/scenarios { Reply, TestClient, anonymous, as_user }
import ../desk {
  add_pet, book, change_password, close_account, enter, hire, id_of, new_york, outcome,
  restart_under, set_cage, sign_up, with_server,
}

with scenarios

// Each member's name, role and `closed`, as in "ann 0 false".
fn members_seen_by(staff: TestClient) -> List<Text> {
  reply = staff.get("/members")
  List.filled_by(reply.int_at("members.size"), i => {
    name = reply.text_at("members.{i}.name")
    "{name} {reply.int_at("members.{i}.role")} {reply.json_at("members.{i}.closed")}"
  })
}

test "a new manager shuts the former one out" {
  with_server(() => {
    (former, former_id) = (desk.log_in("manager"), id_of("manager"))
    gil = hire(former, "gil").client
    expect desk.require_vaccines(former, "dog", ["rabies"]) == "200"
    restart_under("mia")
    mia = desk.log_in("mia")
    expect close_account(mia, former_id) == "200" and close_account(mia, former_id) == "200"

    for name in ["mia", "manager"] {
      restart_under(name)
      expect desk.require_vaccines(former, "dog", []).starts_with("401")
      expect outcome(enter("/login", "manager")) == "403 shut_out"
      expect enter("/join", "manager").status() == 409
      expect members_seen_by(gil) == ["manager 2 true", "gil 1 false", "mia 2 false"]
    }

    expect gil.get("/required-vaccinations").json_at("dog") == `["rabies"]`
  })
}

test "only a manager closes an account, and not their own" {
  with_server(() => {
    (manager, ann) = (desk.log_in("manager"), sign_up("ann"))
    gil = hire(manager, "gil").client
    for name in ["manager", "ann", "gil"] {
      for client in [ann, gil] { expect close_account(client, id_of(name)).starts_with("403") }
    }

    expect close_account(manager, id_of("manager")) == "409 own_account"
    expect close_account(manager, "nobody") == "404 not_found"
    expect members_seen_by(manager) == ["manager 2 false", "ann 0 false", "gil 1 false"]
  })
}

test "a closed groomer is let go, and a closed owner's pet in the salon is left for staff" {
  with_server(() => {
    (manager, ann) = (desk.log_in("manager"), sign_up("ann"))
    gil = hire(manager, "gil")
    expect set_cage(manager, "left", 6) == "200"
    accepted = book(ann, add_pet(ann))
    drying = book(ann, add_pet(ann, desk.PetForm { kind: "cat" }), new_york("03-01T12:00"))
    expect gil.try_to("accept", accepted) == "200"
    gil.bathe(drying)
    expect gil.put_in("left", drying).status() == 200

    expect close_account(manager, gil.id) == "200"
    for booking in [accepted, drying] { expect manager.get(booking).json_at("groomer") == "null" }
    expect manager.get(drying).text_at("cage") == "left"
    expect manager.get("/groomers").int_at("groomers.size") == 0
    expect outcome(manager.put("/groomers/{gil.id}", json.encode(desk.AbilitiesForm {})))
      == "409 account_closed"

    expect close_account(manager, id_of("ann")) == "200"
    expect members_seen_by(manager) == ["manager 2 false", "ann 0 true", "gil 0 true"]
    expect manager.get("/pets").int_at("pets.size") == 2
    expect manager.delete("{drying}/cage").text_at("stage") == "bathed"
    expect manager.post("{drying}/finish", "").text_at("stage") == "finished"
    expect manager.get(accepted).text_at("stage") == "canceled"
  })
}

test "of two managers who close each other at once, just one succeeds" {
  with_server(() => {
    restart_under("mia")
    managers = ["manager", "mia"].map(name => desk.log_in(name))
    ids = ["manager", "mia"].map(name => id_of(name))
    outcomes =
      simulate(only: [], () => tasks.map_index(2, i => close_account(managers[i], ids[1 - i])))

    expect outcomes.count(answer => answer == "200") == 1
    for i, manager in managers {
      expect manager.put("/cages/left", `{"capacity":6}`).status()
        == if outcomes[i] == "200" { 200 } else { 401 }
    }
  })
}

test "a manager who grooms is let go too when they're closed" {
  with_server(() => {
    (former, former_id) = (desk.log_in("manager"), id_of("manager"))
    abilities = json.encode(desk.AbilitiesForm {})
    expect former.put("/groomers/{former_id}", abilities).status() == 200
    booking = book(former, add_pet(former))
    expect former.post("{booking}/accept", "").status() == 200

    restart_under("mia")
    mia = desk.log_in("mia")
    expect close_account(mia, former_id) == "200"
    expect mia.get(booking).json_at("groomer") == "null"
    expect mia.get(booking).text_at("stage") == "canceled"
    expect outcome(mia.put("/groomers/{former_id}", abilities)) == "409 account_closed"
  })
}

test "a groomer keeps nothing that they get as their account is closed" {
  with_server(() => {
    manager = desk.log_in("manager")
    (gil, booking) = (hire(manager, "gil"), book(manager, add_pet(manager)))
    replies = simulate(only: [], () => tasks.map_index(4, i => match i {
      0 => manager.post("/members/{gil.id}/close", "")
      1 => enter("/login", "gil")
      2 => gil.client.post("{booking}/accept", "")
      else => manager.put("/groomers/{gil.id}", json.encode(desk.AbilitiesForm {}))
    }))

    expect replies[0].status() == 200 and replies.all(reply => reply.status() < 500)
    if replies[1].status() == 200 {
      expect as_user("gil").with_login(replies[1]).get("/pets").status() == 401
    }

    expect manager.get(booking).json_at("groomer") == "null"
    expect manager.get("/groomers").int_at("groomers.size") == 0
  })
}

test "logging out ends just that token" {
  with_server(() => {
    _ = sign_up("ann")
    (first, second) = (desk.log_in("ann"), desk.log_in("ann"))
    expect first.post("/logout", "").status() == 204
    expect first.get("/pets").status() == 401 and second.get("/pets").status() == 200
  })
}

fn log_in_with(name: Str, password: Str) -> Reply {
  anonymous().post("/login", json.object().put("name", name).put("password", password).finish())
}

test "a new password stops the old one, and every earlier token" {
  name = each("ann", "manager")
  (leaked, chosen) = ("{name} password", "a better secret")
  with_server(() => {
    _ = sign_up("ann")
    earlier = [desk.log_in(name), desk.log_in(name)]
    expect outcome(change_password(earlier[0], "a wrong guess", chosen)) == "403 bad_password"
    expect log_in_with(name, leaked).status() == 200 and log_in_with(name, chosen).status() == 401

    changed = change_password(earlier[0], leaked, chosen)
    expect changed.status() == 200
    for is_restarted in [false, true] {
      // MANAGER_PASSWORD is still the leaked one.
      if is_restarted { restart_under("manager") }
      expect earlier.all(client => client.get("/pets").status() == 401)
      expect log_in_with(name, leaked).status() == 401 and log_in_with(name, chosen).status() == 200
      expect as_user(name).with_login(changed).get("/pets").status() == 200
    }
  })
}

test "a new password follows the rules for joining" {
  with_server(() => {
    ann = sign_up("ann")
    for weak in ["", "seven77", "password", "x".repeat(4097)] {
      joining = json.object().put("name", "bob").put("password", weak).finish()
      expect outcome(anonymous().post("/join", joining)) == "400 bad_password"
      expect outcome(change_password(ann, "ann password", weak)) == "400 bad_password"
    }

    for half in [`{"password":"ann password"}`, `{"new_password":"a better secret"}`] {
      expect ann.post("/password", half).status() == 400
    }

    expect change_password(anonymous(), "ann password", "a better secret").status() == 401
    expect ann.get("/pets").status() == 200 and log_in_with("ann", "ann password").status() == 200
  })
}

test "a thief who logs in as the password is changed keeps no token" {
  with_server(() => {
    ann = sign_up("ann")
    replies = simulate(only: [], () => tasks.map_index(2, i => if i == 0 {
      change_password(ann, "ann password", "a better secret")
    } else {
      log_in_with("ann", "ann password")
    }))

    expect replies[0].status() == 200
    if replies[1].status() == 200 {
      expect as_user("thief").with_login(replies[1]).get("/pets").status() == 401
    }
  })
}

// This runs many times, each with a crash, a power loss or a disk fault at a different point.
test "whatever fails, a closing or a new password is saved whole, and kept once it's confirmed" {
  with_server(() => {
    (manager, ann) = (desk.log_in("manager"), sign_up("ann"))
    (gil, booking) = (hire(manager, "gil"), book(ann, add_pet(ann)))
    expect gil.try_to("accept", booking) == "200"
    (closing, changing) = simulate(
      () => (
        manager.post("/members/{gil.id}/close", ""),
        change_password(ann, "ann password", "a better secret"),
      )
    )

    is_closed = gil.client.get("/pets").status() == 401
    expect is_closed or closing.end is not :status(200)
    expect (manager.get(booking).json_at("groomer") == "null") == is_closed

    is_changed = log_in_with("ann", "a better secret").status() == 200
    expect is_changed or changing.end is not :status(200)
    expect (ann.get("/pets").status() == 401) == is_changed
    expect (log_in_with("ann", "ann password").status() == 401) == is_changed
  })
}
