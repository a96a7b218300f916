// The salon that the tests of older forms and of drying alone share. It's in UTC and has no hours,
// and its bookings are for 2027-03-01, the day on which a scene starts.
import server/scenarios { TestClient }
import ./desk { AbilitiesForm, Groomer, Visit }

pub data Salon { manager: TestClient, ann: TestClient, gil: Groomer, hal: Groomer }

pub fn with_salon(scene: fn(Salon)) {
  desk.with_server_in("UTC", () => {
    manager = desk.log_in("manager")
    abilities = AbilitiesForm { coats: ["short"], sizes: ["small", "large"] }
    (gil, hal) = (desk.hire(manager, "gil", abilities), desk.hire(manager, "hal", abilities))
    for cage in ["left", "right"] { expect desk.set_cage(manager, cage, 6) == "200" }
    expect desk.keep_apart(manager, `[["dog","cat"]]`) == "200"
    scene(Salon { manager, ann: desk.sign_up("ann"), gil, hal })
  })
}

pub fn at(clock: Str) -> Moment { desk.utc("03-01T{clock}") }

pub fn Salon.bathe(self, visit: Visit) {
  for step in ["accept", "check-in", "bath"] { expect @gil.try_to(step, visit.booking) == "200" }
}

pub fn Salon.put_in(self, cage: Str, visit: Visit) -> Text {
  desk.outcome(@gil.move_to(cage, visit.booking))
}

pub fn Salon.version_of(self, pet: Str) -> Int { @ann.get("/pets/{pet}").int_at("version") }
