// The routes for pets.
import json { Json }
import server/http { Created, Request, Response, SignedIn }
import server/verbs { Verbs }
import ../animal { BodySize, Choices, Coat, Handling, Kind, Profile }
import ../state { database, Pet, PetName }

pub fn add_routes(edit router: http.Router<Text>) { router.write("POST /pets", add) }

data PetForm is Json {
  name: PetName,
  kind: Kind,
  coat: Coat,
  size: BodySize,
  handling: Choices<Handling>,
}

fn PetForm.profile(self) -> Profile {
  Profile { kind: @kind, coat: @coat, size: @size, handling: @handling }
}

data PetView is Json {
  id: Text,
  owner: Text,
  name: Text,
  kind: Kind,
  coat: Coat,
  size: BodySize,
  handling: List<Handling>,
}

fn view_of(id: Str, pet: Pet) -> PetView {
  Profile { kind, coat, size, handling } = pet.profile
  PetView { id, owner: pet.owner, name: pet.name, kind, coat, size, handling }
}

fn add(caller: SignedIn<Text>, request: Request, form: PetForm) -> Response {
  database.write(request, caller, (state, tx) => {
    (id, pet) = state.add_pet(edit tx, form.name, form.profile())
    Created(view_of(id, pet)).respond()
  })
}
