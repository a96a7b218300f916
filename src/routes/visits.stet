// The routes that take a pet through its visit.
import json { Json }
import settings
import zone { Zone }
import server/http { Request, Response }
import server/verbs { Verbs }
import ../label { Label }
import ../state { database, Staff, VaccinationsDue }
import ./bookings { changed }

pub fn add_routes(edit router: http.Router<Text>) {
  router.write("POST /bookings/:id/check-in", check_in)
  router.write("POST /bookings/:id/bath", record_bath)
  router.write("PUT /bookings/:id/cage", put_in_cage)
  router.write("DELETE /bookings/:id/cage", take_out_of_cage)
  router.write("POST /bookings/:id/finish", finish)
}

// The usual error, with a list added.
data TurnedAway is Json {
  error: Text = "vaccinations_due",
  message: Text = "a required vaccination is missing or has expired",
  vaccinations_due: List<Label>,
}

pub fn turned_away(due: VaccinationsDue) -> Response {
  http.json(409, json.encode(TurnedAway { vaccinations_due: due.vaccines }))
}

fn check_in(caller: Staff, request: Request, id: Str) -> Response {
  salon_zone = settings.Given<Zone>.get()
  database.write(request, caller, (state, tx) => {
    state.check_in(tx, id, salon_zone) catch VaccinationsDue(due) { return turned_away(due) }
    changed(state, tx, id)
  })
}

fn record_bath(caller: Staff, request: Request, id: Str) -> Response {
  database.write(request, caller, (state, tx) => {
    state.record_bath(tx, id)
    changed(state, tx, id)
  })
}

data CageChoice is Json { cage: Label }

fn put_in_cage(caller: Staff, request: Request, id: Str, choice: CageChoice) -> Response {
  database.write(request, caller, (state, tx) => {
    state.put_in_cage(tx, id, choice.cage)
    changed(state, tx, id)
  })
}

fn take_out_of_cage(caller: Staff, request: Request, id: Str) -> Response {
  database.write(request, caller, (state, tx) => {
    state.take_out_of_cage(tx, id)
    changed(state, tx, id)
  })
}

fn finish(caller: Staff, request: Request, id: Str) -> Response {
  database.write(request, caller, (state, tx) => {
    state.finish(tx, id)
    changed(state, tx, id)
  })
}
