// The people whom most scenes need. monday.tests and today.tests each set a salon up further.
import json
import server/scenarios { TestClient }
import ./desk { AbilitiesForm, Groomer, PetForm }

pub data Salon { manager: TestClient, ann: TestClient, gil: Groomer, hal: Groomer }

// Hal is hired first, so only fewer abilities can get Gil chosen before him.
pub fn open(
  gils_abilities: AbilitiesForm = AbilitiesForm {},
  hals_abilities: AbilitiesForm = AbilitiesForm {},
) -> Salon {
  manager = desk.log_in("manager")
  hal = desk.hire(manager, "hal", hals_abilities)
  gil = desk.hire(manager, "gil", gils_abilities)
  Salon { manager, ann: desk.sign_up("ann"), gil, hal }
}

pub fn mondays(shifts: Str, dates: Str = "") -> Text {
  "\{\"week\":\{\"mon\":[{shifts}]},\"dates\":\{{dates}}}"
}

pub fn Salon.set_mondays(self, groomer: Groomer, shifts: Str, dates: Str = "") {
  expect @manager.put("/groomers/{groomer.id}/hours", mondays(shifts, dates)).status() == 200
}

pub fn Salon.set_abilities(self, groomer: Groomer, abilities: AbilitiesForm) {
  expect @manager.put("/groomers/{groomer.id}", json.encode(abilities)).status() == 200
}

// Books for a new pet of Ann's, and returns the booking's path.
pub fn Salon.book(self, starts: Moment, pet: PetForm = PetForm {}) -> Text {
  desk.book_new_pet(@ann, starts, pet).booking
}

pub fn Salon.is_full_at(self, starts: Moment) -> Bool {
  desk.outcome(desk.try_to_book(@ann, desk.add_pet(@ann), starts)) == "409 no_groomer_free"
}

// Whose time the booking takes, as in "held for gil", "accepted by hal" or "uncovered".
pub fn Salon.cover(self, booking: Str) -> Text {
  reply = @manager.get(booking)
  described = match (reply.json_at("groomer"), reply.json_at("held_for")) {
    ("null", "null") => "uncovered"
    ("null", id) => "held for {id}"
    (id, "null") => "accepted by {id}"
    else => "both held and accepted"
  }

  described.replace(json.quote(@gil.id), "gil").replace(json.quote(@hal.id), "hal")
}

pub fn Salon.covers(self, bookings: [Text]) -> List<Text> { bookings.map(path => @cover(path)) }

pub fn Salon.describe_pet_of(self, booking: Str, pet: PetForm) {
  expect desk.edit_pet(@ann, @ann.get(booking).text_at("pet"), pet) == "200"
}
