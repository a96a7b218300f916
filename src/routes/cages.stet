// The routes for drying cages.
import json { Json }
import server/http { Request, Response }
import server/verbs { Verbs }
import ../animal { BodySize, Kind }
import ../cage { Cage, Capacity, Incompatible }
import ../label { Label }
import ../state { database, Manager, Staff }

pub fn add_routes(edit router: http.Router<Text>) {
  router.read("GET /cages", list)
  router.write("PUT /cages/:name", set_capacity)
  router.write("DELETE /cages/:name", remove)
  router.read("GET /incompatible-kinds", list_incompatible)
  router.write("PUT /incompatible-kinds", set_incompatible)
}

data OccupantView is Json { booking: Text, kind: Kind, size: BodySize }
data CageView is Json { name: Text, capacity: Int, used: Int, occupants: List<OccupantView> }
data CageList is Json { cages: List<CageView> }

fn view_of(name: Str, shown: Cage) -> CageView {
  CageView {
    name,
    capacity: shown.capacity,
    used: shown.used(),
    occupants: shown.occupants.map((booking, animal) => OccupantView {
      booking,
      kind: animal.kind,
      size: animal.size,
    }),
  }
}

fn list(caller: Staff, request: Request) -> CageList {
  database.read(request, state => {
    CageList { cages: state.all_cages(caller).map(((name, shown)) => view_of(name, shown)) }
  })
}

data CageForm is Json { capacity: Capacity }

fn set_capacity(manager: Manager, request: Request, name: Label, form: CageForm) -> Response {
  database.write(request, manager.caller, (state, tx) => {
    http.json_of(200, view_of(name, state.set_capacity(tx, name, form.capacity)))
  })
}

fn remove(manager: Manager, request: Request, name: Label) -> Response {
  database.write(request, manager.caller, (state, tx) => {
    state.remove_cage(tx, name)
    http.empty(204)
  })
}

data Pairs is Json { pairs: Incompatible }

fn list_incompatible(_: Staff, request: Request) -> Pairs {
  database.read(request, state => Pairs { pairs: state.incompatible_kinds() })
}

fn set_incompatible(manager: Manager, request: Request, form: Pairs) -> Response {
  database.write(request, manager.caller, (state, tx) => {
    state.set_incompatible(tx, form.pairs)
    http.json_of(200, form)
  })
}
