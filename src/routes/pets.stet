// The routes for pets.
import json { Json }
import settings
import zone { Zone }
import server/http { Created, Request, Response, SignedIn }
import server/verbs { Verbs }
import ../animal { BodySize, Choices, Coat, Handling, Kind, Profile }
import ../state { database, Pet, PetName, State, VaccinationsDue, viewer_for }
import ../vaccination { Records }
import ./paging { PageWanted }
import ./visits { turned_away }

pub fn add_routes(edit router: http.Router<Text>) {
  router.write("POST /pets", add)
  router.read("GET /pets", list)
  router.read("GET /pets/:id", show)
  router.write("PUT /pets/:id", replace_details)
}

data PetForm is Json {
  name: PetName,
  kind: Kind,
  coat: Coat,
  size: BodySize,
  handling: Choices<Handling>,
}

fn PetForm.profile(self) -> Profile {
  Profile { kind: @kind, coat: @coat, size: @size, handling: @handling }
}

// A PetForm and a version, which a new pet mustn't send. The fields are spelled out because with
// `format.Flat<PetForm>`, a body that has two faults wouldn't be refused for the first.
data EditForm is Json {
  name: PetName,
  kind: Kind,
  coat: Coat,
  size: BodySize,
  handling: Choices<Handling>,
  version: Int?,
}

fn EditForm.without_version(self) -> PetForm {
  PetForm { name: @name, kind: @kind, coat: @coat, size: @size, handling: @handling }
}

pub data PetView is Json {
  id: Text,
  owner: Text,
  name: Text,
  kind: Kind,
  coat: Coat,
  size: BodySize,
  handling: List<Handling>,
  vaccinations: Records,
  corrected: Bool,
  version: Int,
}

pub fn view_of(id: Str, pet: Pet) -> PetView {
  Profile { kind, coat, size, handling } = pet.profile
  PetView {
    id,
    owner: pet.owner,
    name: pet.name,
    kind,
    coat,
    size,
    handling,
    vaccinations: pet.vaccinations,
    corrected: pet.is_corrected,
    version: pet.version,
  }
}

fn add(caller: SignedIn<Text>, request: Request, form: PetForm) -> Response {
  database.write(request, caller, (state, tx) => {
    (id, pet) = state.add_pet(edit tx, form.name, form.profile())
    Created(view_of(id, pet)).respond()
  })
}

data PetPage { pets: List<PetView>, next: Text? }
PetPage is Json { writes_null = true }

fn list(caller: SignedIn<Text>, request: Request, wanted: PageWanted) -> PetPage {
  database.read(request, state => page_for(state, caller, wanted))
}

fn page_for(state: State, caller: SignedIn<Text>, wanted: PageWanted) -> PetPage {
  claim every pet in result.pets { pet.owner == caller.id or caller.role >= 1 }

  page = state.pets_page(viewer_for(caller), wanted.from, wanted.limit)
  PetPage { pets: page.items.map(((id, pet)) => view_of(id, pet)), next: page.next }
}

fn show(caller: SignedIn<Text>, request: Request, id: Str) -> PetView {
  database.read(request, state => view_for(state, caller, id))
}

// privacy.stet's proof covers this, so put any new logic here and not in the handler.
pub fn view_for(state: State, caller: SignedIn<Text>, id: Str) -> PetView {
  view_of(id, state.pet(viewer_for(caller), id))
}

fn replace_details(caller: SignedIn<Text>, request: Request, id: Str, form: EditForm) -> Response {
  (details, salon_zone) = (form.without_version(), settings.Given<Zone>.get())
  database.write(request, caller, (state, tx) => {
    pet = state.edit_pet(
      tx,
      id,
      details.name,
      details.profile(),
      form.version,
      salon_zone,
    ) catch VaccinationsDue(due) {
      return turned_away(due)
    }

    http.json_of(200, view_of(id, pet))
  })
}
