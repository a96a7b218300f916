// The routes for groomers' hours, and the times that are still free in them.
import error
import json { Json }
import settings
import time { Date }
import zone { Zone }
import server/http { Request, Response, SignedIn }
import server/verbs { Verbs }
import ../hours { Hours }
import ../state { database, Manager, Staff, State, viewer_for }
import ./limits { replanning }

pub fn add_routes(edit router: http.Router<Text>) {
  router.read("GET /groomers/:id/hours", show)
  router.read("GET /pets/:id/free-times", list_free_times)

  // The longest hours don't fit in the usual body if they're indented.
  router.with(http.Options { ..replanning, max_body: 262_144 }, group => {
    // allow(mass-assignment): the manager replaces all of a groomer's hours
    group.write("PUT /groomers/:id/hours", replace_hours)
  })
}

fn show(caller: Staff, request: Request, id: Str) -> Hours {
  database.read(request, state => error.found(state.hours_of(caller, id)))
}

fn replace_hours(manager: Manager, request: Request, id: Str, hours: Hours) -> Response {
  salon_zone = settings.Given<Zone>.get()
  database.write(request, manager.caller, (state, tx) => {
    state.set_hours(tx, id, hours, salon_zone)
    http.json_of(200, hours)
  })
}

data DayWanted is http.Query { day: Date }
pub data FreeTimes is Json { starts: List<Moment> }

fn list_free_times(
  caller: SignedIn<Text>,
  request: Request,
  id: Str,
  wanted: DayWanted,
) -> FreeTimes {
  (now, salon_zone) = (Clock.now(), settings.Given<Zone>.get())
  database.read(request, state => free_times_for(state, caller, id, wanted.day, now, salon_zone))
}

// privacy.stet's proof covers this, so put any new logic here and not in the handler.
pub fn free_times_for(
  state: State,
  caller: SignedIn<Text>,
  id: Str,
  day: Date,
  now: Moment,
  salon_zone: Zone,
) -> FreeTimes {
  FreeTimes { starts: state.free_times(viewer_for(caller), id, day, now, salon_zone) }
}
