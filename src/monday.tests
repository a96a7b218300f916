// The salon that the tests of hours, held time and free times share. It's in UTC, and its times are
// on Monday 2027-03-08, a week after a scene starts.
import server/scenarios { Reply, TestClient }
import ./desk { AbilitiesForm, Groomer, PetForm }

pub data Salon { manager: TestClient, ann: TestClient, gil: Groomer, hal: Groomer }

pub const gils_abilities = AbilitiesForm { coats: ["short"], sizes: ["small", "large"] }
pub const gils_shifts: Str = `["09:00","11:00"],["12:00","13:00"]`
pub const day_off: Str = `"2027-03-08":[]`

// Hal is hired first, so it's only for his fewer abilities that Gil is chosen before him.
pub fn before_hours(scene: fn(Salon)) {
  desk.with_server_in("UTC", () => {
    manager = desk.log_in("manager")
    hal = desk.hire(manager, "hal", AbilitiesForm {
      sizes: ["small", "large"],
      handling: ["biting"],
    })

    gil = desk.hire(manager, "gil", gils_abilities)
    scene(Salon { manager, ann: desk.sign_up("ann"), gil, hal })
  })
}

pub fn with_hours(scene: fn(Salon)) {
  before_hours(salon => {
    salon.set_mondays(salon.gil, gils_shifts)
    salon.set_mondays(salon.hal, `["09:00","10:30"]`)
    scene(salon)
  })
}

pub fn mondays(shifts: Str, dates: Str = "") -> Text {
  "\{\"week\":\{\"mon\":[{shifts}]},\"dates\":\{{dates}}}"
}

pub fn Salon.set_mondays(self, groomer: Groomer, shifts: Str, dates: Str = "") {
  expect @manager.put("/groomers/{groomer.id}/hours", mondays(shifts, dates)).status() == 200
}
