// What the scenario tests share. They run the real server on a simulated network, disk and clock.
import json
import time
import server/scenarios { Reply, TestClient, anonymous, as_user, start }
import ./main

// A scene starts at 09:00 UTC on 2027-03-01, which is 04:00 in New York.
pub fn with_server(scene: fn()) { with_server_in("America/New_York", scene) }

pub fn with_server_in(zone_name: Str, scene: fn()) {
  scenarios.run(
    main.main,
    settings: [
      "TIME_ZONE={zone_name}",
      "MANAGER_NAME=manager",
      "MANAGER_PASSWORD=manager password",
    ],
    scene,
  )
}

pub fn enter(path: Str, name: Str) -> Reply {
  anonymous().post(path, "name={name}&password={name}+password", :form)
}

pub fn sign_up(name: Str) -> TestClient { as_user(name).with_login(enter("/join", name)) }
pub fn log_in(name: Str) -> TestClient { as_user(name).with_login(enter("/login", name)) }

// Restarts the server with this MANAGER_NAME, which adds a manager if the name is new.
pub fn restart_under(name: Str) {
  start(["MANAGER_NAME={name}", "MANAGER_PASSWORD={name} password"])
}

pub fn id_of(name: Str) -> Text { enter("/login", name).text_at("id") }

pub fn close_account(client: TestClient, id: Str) -> Text {
  outcome(client.post("/members/{id}/close", ""))
}

pub fn change_password(client: TestClient, password: Str, new_password: Str) -> Reply {
  client.post(
    "/password",
    json.object().put("password", password).put("new_password", new_password).finish(),
  )
}

// The status and the error's code, as in "409 cage_full", or just the status of a success.
pub fn outcome(reply: Reply) -> Text {
  if reply.status() < 400 {
    "{reply.status()}"
  } else {
    "{reply.status()} {reply.text_at("error")}"
  }
}

pub data PetForm is json.Json {
  name: Text = "Rex",
  kind: Text = "dog",
  coat: Text = "short",
  size: Text = "small",
  handling: List<Text> = [],
  version: Int? = none,
}

// Returns the pet's id.
pub fn add_pet(owner: TestClient, pet: PetForm = PetForm {}) -> Text {
  owner.post("/pets", json.encode(pet)).text_at("id")
}

pub data AbilitiesForm is json.Json {
  coats: List<Text> = ["short", "long"],
  sizes: List<Text> = ["small", "medium", "large", "giant"],
  handling: List<Text> = [],
}

pub data Groomer { id: Text, client: TestClient }

pub fn hire(
  manager: TestClient,
  name: Str,
  abilities: AbilitiesForm = AbilitiesForm {},
) -> Groomer {
  joined = enter("/join", name)
  id = joined.text_at("id")
  expect manager.put("/groomers/{id}", json.encode(abilities)).status() == 200
  Groomer { id, client: as_user(name).with_login(joined) }
}

// A time in 2027, as in "03-01T10:00".
pub fn utc(date_and_time: Str) -> Moment {
  time.parse("2027-{date_and_time}:00Z") else panic("that's a time")
}

// The same on New York's clocks, until they go forward on March 14.
pub fn new_york(date_and_time: Str) -> Moment { utc(date_and_time) + 5h }

// This is on the day that a scene starts, both in UTC and in New York, where it's 10:00.
const later_today = utc("03-01T15:00")

pub fn try_to_book(owner: TestClient, pet: Str, starts: Moment) -> Reply {
  owner.post("/bookings", json.object().put("pet", pet).put("starts", starts).finish())
}

// Returns the booking's path.
pub fn book(owner: TestClient, pet: Str, starts: Moment = later_today) -> Text {
  "/bookings/{try_to_book(owner, pet, starts).text_at("id")}"
}

// A pet's id, and the path of its booking.
pub data Visit { pet: Text, booking: Text }

pub fn book_new_pet(
  owner: TestClient,
  starts: Moment = later_today,
  form: PetForm = PetForm {},
) -> Visit {
  pet = add_pet(owner, form)
  Visit { pet, booking: book(owner, pet, starts) }
}

pub fn try_to_move(client: TestClient, booking: Str, starts: Moment) -> Reply {
  client.post("{booking}/move", json.object().put("starts", starts).finish())
}

// The paths of the bookings in a list.
pub fn listed(client: TestClient, path: Str) -> List<Text> {
  reply = client.get(path)
  List.filled_by(reply.int_at("bookings.size"), i => "/bookings/{reply.text_at("bookings.{i}.id")}")
}

// Takes a step such as "accept" on a booking, and returns its outcome.
pub fn Groomer.try_to(self, step: Str, booking: Str) -> Text {
  outcome(@client.post("{booking}/{step}", ""))
}

// Accepts the booking, checks its pet in and bathes it.
pub fn Groomer.bathe(self, booking: Str) {
  for step in ["accept", "check-in", "bath"] { expect @try_to(step, booking) == "200" }
}

pub fn edit_pet(client: TestClient, id: Str, pet: PetForm) -> Text {
  outcome(client.put("/pets/{id}", json.encode(pet)))
}

pub fn version_of(client: TestClient, pet: Str) -> Int {
  client.get("/pets/{pet}").int_at("version")
}

// Edits the pet from a form that has just been loaded.
pub fn correct_pet(client: TestClient, id: Str, pet: PetForm) -> Reply {
  client.put("/pets/{id}", json.encode(PetForm { ..pet, version: version_of(client, id) }))
}

pub fn require_vaccines(manager: TestClient, kind: Str, vaccines: List<Text>) -> Text {
  outcome(
    manager.put("/required-vaccinations/{kind}", json.object().put("vaccines", vaccines).finish())
  )
}

pub fn vaccinate(staff: TestClient, pet: Str, vaccine: Str, valid_through: Str) -> Text {
  outcome(
    staff.put(
      "/pets/{pet}/vaccinations/{vaccine}",
      json.object().put("valid_through", valid_through).finish(),
    )
  )
}

pub fn set_cage(manager: TestClient, name: Str, capacity: Int) -> Text {
  outcome(manager.put("/cages/{name}", json.object().put("capacity", capacity).finish()))
}

pub fn keep_apart(manager: TestClient, pairs_json: Str) -> Text {
  outcome(manager.put("/incompatible-kinds", "\{\"pairs\":{pairs_json}}"))
}

pub fn Groomer.put_in(self, cage: Str, booking: Str) -> Reply {
  @client.put("{booking}/cage", json.object().put("cage", cage).finish())
}

pub fn Groomer.try_to_put_in(self, cage: Str, booking: Str) -> Text {
  outcome(@put_in(cage, booking))
}
