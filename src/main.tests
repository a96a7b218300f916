// Tests of the whole API. They find each route by themselves, including any that's added later.
import json
import server/access_test { Customer }
import server/request_search
import server/scenarios { anonymous, as_user }
import server/two_worlds
import ./animal { Handling, Kind }
import ./desk { add_pet, book, hire, log_in, new_york, sign_up, with_server }

with scenarios

const week: Str =
  `{"mon":[["09:00","12:00"],["13:00","17:00"]],"wed":[["00:00","12:00"],["13:00","24:00"]]}`

const dates: Str = `{"2027-03-02":[["10:00","12:00"],["13:00","14:00"]],"2027-03-08":[]}`

fn set_up_customer(name: Str, uses_hours: Bool) -> Customer {
  password = "{name} password"
  owner = as_user(name).with_login(desk.change_password(sign_up(name), password, password))
  spare = log_in(name)

  // An owner can't replace one need with another, so each need gets a pet of its own.
  for need in Handling.all {
    _ = desk.edit_pet(owner, add_pet(owner), desk.PetForm { handling: [need.name] })
  }

  // Nor can they change a kind, so each of those gets one too.
  for kind in Kind.all {
    of_kind = desk.PetForm { kind: kind.name }
    _ = desk.edit_pet(owner, add_pet(owner, of_kind), of_kind)
  }

  form = desk.PetForm { name: "{name}'s dog" }
  pet = add_pet(owner, form)
  _ = desk.edit_pet(owner, pet, form)
  manager = log_in("manager")
  groomer = hire(manager, "{name}_groomer")
  if uses_hours {
    _ = manager.put("/groomers/{groomer.id}/hours", "\{\"week\":{week},\"dates\":{dates}}")
  }

  // The customers share a salon, so one's bookings would take the other's groomer at the same time.
  clock = if name == access_test.names[0] { "10:00" } else { "13:00" }
  booking = book(owner, pet, new_york("03-01T{clock}"))
  _ = desk.require_vaccines(manager, "dog", ["rabies"])
  _ = desk.vaccinate(groomer.client, pet, "rabies", "2027-03-01")
  _ = desk.set_cage(manager, "left", 2)
  _ = desk.keep_apart(manager, `[["dog","cat"]]`)
  for step in ["accept", "withdraw"] { _ = groomer.try_to(step, booking) }
  groomer.bathe(booking)
  _ = groomer.put_in("left", booking)
  _ = groomer.client.delete("{booking}/cage")
  _ = groomer.try_to("finish", booking)
  next_visit = book(owner, pet, new_york("03-02T{clock}"))
  _ = desk.try_to_move(groomer.client, next_visit, new_york("03-03T{clock}"))
  _ = owner.get("/pets/{pet}/free-times?day=2027-03-03")
  (closed, robbed) = (hire(manager, "{name}_closed"), hire(manager, "{name}_robbed").client)
  passwords =
    json.object().put("password", "{name}_robbed password").put("new_password", "a better secret")
  Customer {
    people: [owner],
    staff: [manager, groomer.client],
    staff_only: [
      "/members/*", "/cages/*", "/incompatible-kinds", "/groomers/*",
      "/required-vaccinations/:kind", "/pets/:id/vaccinations/*", "/bookings/:id/accept",
      "/bookings/:id/withdraw", "/bookings/:id/check-in", "/bookings/:id/bath",
      "/bookings/:id/cage", "/bookings/:id/finish", "/bookings/:id/move",
    ],
    refused: [
      (
        groomer.client,
        "PUT DELETE /groomers/* /required-vaccinations/* /cages/* /incompatible-kinds",
      ),
      (groomer.client, "POST /members/:id/close"),
    ],
    leavers: [
      (spare, spare.new_request("POST", "/logout", "")),
      (closed.client, manager.new_request("POST", "/members/{closed.id}/close", "")),
      (robbed, robbed.new_request("POST", "/password", passwords.finish())),
    ],
  }
}

test "each route keeps owners apart" {
  set_time_limit(5m)
  access_test.run(with_server, name => set_up_customer(name, uses_hours: false), [
    :shared_reply("GET /required-vaccinations"),
    :untested("/groomers/:id/hours"),
    :untested("/pets/:id/free-times"),
  ])
}

// Each of these two tests has the routes that the other leaves out.
test "each route keeps owners apart once hours are in use" {
  set_time_limit(5m)
  access_test.run(with_server, name => set_up_customer(name, uses_hours: true), [
    :shared_reply("GET /required-vaccinations"),
    :untested("PUT /pets/:id"),
  ])
}

// This fails if a generated request breaks a rule in state.stet, causes a panic or gets a 500.
test "no sequence of requests breaks a rule" (seed: request_search.Seed, uses_hours: Bool) {
  set_time_limit(2m)
  request_search.run(with_server, seed, name => set_up_customer(name, uses_hours))
}

// Ann registers her pet in only one of two worlds, and the others try every route in both.
test "no other owner can tell that Ann has a pet" {
  two_worlds.run(with_server, worlds => {
    (ann, bo) = (sign_up("ann"), sign_up("bo"))
    _ = worlds.secretly(
      owner: ann,
      outsiders: [bo, anonymous()],
      () => ann.post("/pets", json.encode(desk.PetForm {})),
    )
    _ = desk.change_password(bo, "ann password", "a better secret")
  })
}
