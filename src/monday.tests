// The salon that the tests of hours, held time and free times share. It's in UTC, and its times are
// on Monday 2027-03-08, a week after a scene starts.
import json
import server/scenarios { TestClient, wait }
import ./desk { AbilitiesForm, Groomer, PetForm }

pub data Salon { manager: TestClient, ann: TestClient, gil: Groomer, hal: Groomer }

pub const gils_abilities = AbilitiesForm { coats: ["short"], sizes: ["small", "large"] }
pub const gils_shifts: Str = `["09:00","11:00"],["12:00","13:00"]`
pub const day_off: Str = `"2027-03-08":[]`

// Hal is hired first, so it's only for his fewer abilities that Gil is chosen before him.
pub fn before_hours(scene: fn(Salon)) {
  desk.with_server_in("UTC", () => {
    manager = desk.log_in("manager")
    hal = desk.hire(manager, "hal", AbilitiesForm {
      sizes: ["small", "large"],
      handling: ["biting"],
    })

    gil = desk.hire(manager, "gil", gils_abilities)
    scene(Salon { manager, ann: desk.sign_up("ann"), gil, hal })
  })
}

pub fn with_hours(scene: fn(Salon)) {
  before_hours(salon => {
    salon.set_mondays(salon.gil, gils_shifts)
    salon.set_mondays(salon.hal, `["09:00","10:30"]`)
    scene(salon)
  })
}

pub fn mondays(shifts: Str, dates: Str = "") -> Text {
  "\{\"week\":\{\"mon\":[{shifts}]},\"dates\":\{{dates}}}"
}

pub fn Salon.set_mondays(self, groomer: Groomer, shifts: Str, dates: Str = "") {
  expect @manager.put("/groomers/{groomer.id}/hours", mondays(shifts, dates)).status() == 200
}

pub fn Salon.set_abilities(self, groomer: Groomer, abilities: AbilitiesForm) {
  expect @manager.put("/groomers/{groomer.id}", json.encode(abilities)).status() == 200
}

pub fn at(clock: Str) -> Moment { desk.utc("03-08T{clock}") }

pub fn wait_until(clock: Str) { wait(at(clock) - Clock.now()) }

// Books for a new pet of Ann's, and returns the booking's path.
pub fn Salon.book(self, starts: Moment, pet: PetForm = PetForm {}) -> Text {
  desk.book_new_pet(@ann, starts, pet).booking
}

pub fn Salon.is_full_at(self, starts: Moment) -> Bool {
  desk.outcome(desk.try_to_book(@ann, desk.add_pet(@ann), starts)) == "409 no_groomer_free"
}

// Whose time the booking takes, as in "held for gil", "accepted by hal" or "uncovered".
pub fn Salon.cover(self, booking: Str) -> Text {
  reply = @manager.get(booking)
  described = match (reply.json_at("groomer"), reply.json_at("held_for")) {
    ("null", "null") => "uncovered"
    ("null", id) => "held for {id}"
    (id, "null") => "accepted by {id}"
    else => "both held and accepted"
  }

  described.replace(json.quote(@gil.id), "gil").replace(json.quote(@hal.id), "hal")
}

pub fn Salon.covers(self, bookings: [Text]) -> List<Text> { bookings.map(path => @cover(path)) }

pub fn Salon.describe_pet_of(self, booking: Str, pet: PetForm) {
  expect desk.edit_pet(@ann, @ann.get(booking).text_at("pet"), pet) == "200"
}
