// What the scenario tests share. They run the real server on a simulated network, disk and clock.
import json
import server/scenarios { Reply, TestClient, anonymous, as_user }
import ./main

pub fn with_server(scene: fn()) {
  scenarios.run(
    main.main,
    settings: ["MANAGER_NAME=manager", "MANAGER_PASSWORD=manager password"],
    scene,
  )
}

fn enter(path: Str, name: Str) -> Reply {
  anonymous().post(path, "name={name}&password={name}+password", :form)
}

pub fn sign_up(name: Str) -> TestClient { as_user(name).with_login(enter("/join", name)) }
pub fn log_in(name: Str) -> TestClient { as_user(name).with_login(enter("/login", name)) }

// The status and the error's code, as in "409 cage_full", or just the status of a success.
pub fn outcome(reply: Reply) -> Text {
  if reply.status() < 400 {
    "{reply.status()}"
  } else {
    "{reply.status()} {reply.text_at("error")}"
  }
}

pub data PetForm is json.Json {
  name: Text = "Rex",
  kind: Text = "dog",
  coat: Text = "short",
  size: Text = "small",
  handling: List<Text> = [],
}

// Returns the pet's id.
pub fn add_pet(owner: TestClient, pet: PetForm = PetForm {}) -> Text {
  owner.post("/pets", json.encode(pet)).text_at("id")
}

pub data AbilitiesForm is json.Json {
  coats: List<Text> = ["short", "long"],
  sizes: List<Text> = ["small", "medium", "large", "giant"],
  handling: List<Text> = [],
}

pub data Groomer { id: Text, client: TestClient }

pub fn hire(
  manager: TestClient,
  name: Str,
  abilities: AbilitiesForm = AbilitiesForm {},
) -> Groomer {
  joined = enter("/join", name)
  id = joined.text_at("id")
  expect manager.put("/groomers/{id}", json.encode(abilities)).status() == 200
  Groomer { id, client: as_user(name).with_login(joined) }
}
