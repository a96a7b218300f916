// The salon that the tests of hours, held time and free times share. It's in UTC, and its times are
// on Monday 2027-03-08, a week after a scene starts.
import server/scenarios { wait }
import ./desk { AbilitiesForm }
import ./salons { Salon }

pub const gils_abilities = AbilitiesForm { coats: ["short"], sizes: ["small", "large"] }
pub const gils_shifts: Str = `["09:00","11:00"],["12:00","13:00"]`
pub const day_off: Str = `"2027-03-08":[]`

pub fn before_hours(scene: fn(Salon)) {
  hals_abilities = AbilitiesForm { sizes: ["small", "large"], handling: ["biting"] }
  desk.with_server_in("UTC", () => scene(salons.open(gils_abilities, hals_abilities)))
}

pub fn with_hours(scene: fn(Salon)) {
  before_hours(salon => {
    salon.set_mondays(salon.gil, gils_shifts)
    salon.set_mondays(salon.hal, `["09:00","10:30"]`)
    scene(salon)
  })
}

pub fn at(clock: Str) -> Moment { desk.utc("03-08T{clock}") }

pub fn wait_until(clock: Str) { wait(at(clock) - Clock.now()) }
