// The routes for groomers' hours.
import error
import settings
import zone { Zone }
import server/http { Request, Response }
import server/verbs { Verbs }
import ../hours { Hours }
import ../state { database, Manager, Staff }

pub fn add_routes(edit router: http.Router<Text>) {
  router.read("GET /groomers/:id/hours", show)

  // The longest hours don't fit in the usual body if they're indented.
  router.with(http.Options { max_body: 262_144 }, group => {
    // allow(mass-assignment): the manager replaces all of a groomer's hours
    group.write("PUT /groomers/:id/hours", replace_hours)
  })
}

fn show(caller: Staff, request: Request, id: Str) -> Hours {
  database.read(request, state => error.found(state.hours_of(caller, id)))
}

fn replace_hours(manager: Manager, request: Request, id: Str, hours: Hours) -> Response {
  salon_zone = settings.Given<Zone>.get()
  database.write(request, manager.caller, (state, tx) => {
    state.set_hours(tx, id, hours, salon_zone)
    http.json_of(200, hours)
  })
}
