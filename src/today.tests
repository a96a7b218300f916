// The salon that the tests of older forms and of drying alone share. It's in UTC and has no hours,
// and its bookings are for 2027-03-01, the day on which a scene starts.
import ./desk { AbilitiesForm }
import ./salons { Salon }

pub fn with_salon(scene: fn(Salon)) {
  desk.with_server_in("UTC", () => {
    abilities = AbilitiesForm { coats: ["short"], sizes: ["small", "large"] }
    salon = salons.open(abilities, abilities)
    for cage in ["left", "right"] { expect desk.set_cage(salon.manager, cage, 6) == "200" }
    expect desk.keep_apart(salon.manager, `[["dog","cat"]]`) == "200"
    scene(salon)
  })
}

pub fn at(clock: Str) -> Moment { desk.utc("03-01T{clock}") }
