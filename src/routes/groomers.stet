// The routes by which the manager takes groomers on, and enters their abilities.
import error
import json { Json }
import settings
import zone { Zone }
import server/http { Request, Response }
import server/members
import server/saved_state { Tx }
import server/verbs { Verbs }
import ../abilities { Abilities }
import ../animal { BodySize, Choices, Coat, Handling }
import ../state { database, groomer_role, Manager, manager_role, owner_role, Staff }
import ./limits { replanning }

pub fn add_routes(edit router: http.Router<Text>) {
  router.read("GET /groomers", list)
  router.with(replanning, group => {
    group.write("PUT /groomers/:id", set_abilities)
    group.write("DELETE /groomers/:id", remove)
  })
}

data AbilitiesForm is Json {
  coats: Choices<Coat>,
  sizes: Choices<BodySize>,
  handling: Choices<Handling>,
}

data GroomerView is Json {
  id: Text,
  coats: List<Coat>,
  sizes: List<BodySize>,
  handling: List<Handling>,
}

data GroomerList is Json { groomers: List<GroomerView> }

fn view_of(id: Str, abilities: Abilities) -> GroomerView {
  GroomerView { id, coats: abilities.coats, sizes: abilities.sizes, handling: abilities.handling }
}

fn list(_: Staff, request: Request) -> GroomerList {
  database.read(request, state => {
    GroomerList { groomers: state.all_groomers().map(((id, abilities)) => view_of(id, abilities)) }
  })
}

fn set_abilities(manager: Manager, request: Request, id: Str, form: AbilitiesForm) -> Response {
  abilities = Abilities { coats: form.coats, sizes: form.sizes, handling: form.handling }
  salon_zone = settings.Given<Zone>.get()
  database.write(request, manager.caller, (state, tx) => {
    set_role(edit tx, id, groomer_role)
    state.set_abilities(tx, id, abilities, salon_zone)
    http.json_of(200, view_of(id, abilities))
  })
}

fn remove(manager: Manager, request: Request, id: Str) -> Response {
  salon_zone = settings.Given<Zone>.get()
  database.write(request, manager.caller, (state, tx) => {
    set_role(edit tx, id, owner_role)
    state.remove_groomer(tx, id, salon_zone)
    http.empty(204)
  })
}

// A manager may groom too, and stays a manager when they start or stop.
pub fn set_role(edit tx: Tx, member_id: Str, role: Int) {
  member = error.found(tx.members.get(member_id))
  if member.role < manager_role {
    members.set_role(edit tx, member_id, role, members.allowed_by_app(), database)
  }
}
