// The routes for the vaccinations that the salon requires, and those that a pet has had.
import json { Json }
import time { Date }
import server/http { Request, Response, SignedIn }
import server/verbs { Verbs }
import ../animal { Kind }
import ../label { Label }
import ../state { database, Manager, Staff }
import ../vaccination { Vaccines }
import ./pets

pub fn add_routes(edit router: http.Router<Text>) {
  router.read("GET /required-vaccinations", list_required)
  router.write("PUT /required-vaccinations/:kind", set_required)
  router.write("PUT /pets/:id/vaccinations/:vaccine", record)
  router.write("DELETE /pets/:id/vaccinations/:vaccine", remove)
}

fn list_required(_: SignedIn<Text>, request: Request) -> Map<Text, Vaccines> {
  database.read(
    request,
    state => Map.of(Kind.all, kind => (copy kind.name, state.required_for(kind))),
  )
}

data Required is Json { vaccines: Vaccines }

fn set_required(manager: Manager, request: Request, kind: Kind, required: Required) -> Response {
  database.write(request, manager.caller, (state, tx) => {
    state.set_required(tx, kind, required.vaccines)
    http.json_of(200, required)
  })
}

data Certificate is Json { valid_through: Date }

fn record(
  caller: Staff,
  request: Request,
  id: Str,
  vaccine: Label,
  certificate: Certificate,
) -> Response {
  database.write(request, caller, (state, tx) => {
    pet = state.record_vaccination(tx, id, vaccine, certificate.valid_through)
    http.json_of(200, pets.view_of(id, pet))
  })
}

fn remove(caller: Staff, request: Request, id: Str, vaccine: Label) -> Response {
  database.write(request, caller, (state, tx) => {
    state.remove_vaccination(tx, id, vaccine)
    http.empty(204)
  })
}
