// A day at the salon, run on both the server and a plain model. The proofs show that nothing unsafe
// is allowed. This also shows that nothing safe is refused.
import json
import server/scenarios { TestClient, kill, start }
import ./desk { Groomer, outcome }

type PetNumber = Int where 0 <= it < 3
type Which = Int where 0 <= it < 2  // of the two groomers, or the two cages
type Room = Int where 1 <= it <= 5
type Kind = dog | cat | other  // `other` needs no vaccinations, and can share with anything.
type Editor = owner | manager
type Sent = present | older | newer | nothing  // which version an edit sends

// What a pet calls for, or what a groomer can't do.
data Traits { is_wiry: Bool = false, is_large: Bool = false, bites: Bool = false }

type Action =
  | groom(PetNumber, Which)  // tries to accept, check in and bathe
  | dry(PetNumber, Which)    // the same with its present groomer, and then tries that cage
  | take_out(PetNumber)
  | describe(PetNumber, Traits, Editor, Sent)
  | change_kind(PetNumber, Kind, Editor, Sent)
  | restrict(Which, Traits)
  | replace(Which)  // closes that groomer's account, and hires another
  | resize(Which, Room)
  | part_cats_from_dogs(Bool)
  | require_rabies(Bool)
  | vaccinate(PetNumber, Bool)
  | crash

// A scene only runs a few times, so each run has to be long enough to get somewhere.
type Actions = [Action; 100]

// Each pet has one booking today, and they don't overlap.
data ModelPet {
  id: Text,
  booking: Text,
  kind: Text,
  traits: Traits = Traits {},
  is_corrected: Bool = false,
  version: Int = 1,
  is_vaccinated: Bool = false,
  groomer: Int? = none,
  stage: Text = "booked",
  cage: Int? = none,
}

data Salon {
  manager: TestClient,
  owner: TestClient,
  groomers: List<Groomer>,
  replacements: Int = 0,
  pets: List<ModelPet> = [],
  cannot_do: List<Traits> = [Traits {}, Traits {}],
  room: List<Int> = [2, 4],
  parts_cats_from_dogs: Bool = false,
  requires_rabies: Bool = false,
}

fn open_salon() -> Salon {
  (manager, owner) = (desk.log_in("manager"), desk.sign_up("ann"))
  var salon = Salon {
    manager,
    owner,
    groomers: ["gil", "hal"].map(name => desk.hire(manager, name)),
  }

  for at, kind in ["dog", "dog", "cat"] {
    id = desk.add_pet(owner, desk.PetForm { kind })
    salon.pets.push(ModelPet {
      id,
      booking: desk.book(owner, id, desk.new_york("03-01T1{at * 3}:00")),
      kind,
    })
  }

  for which in 0..2 {
    salon.restrict(which, Traits {})
    salon.resize(which, salon.room[which])
  }

  salon
}

fn expect_allowed(answer: Str, is_allowed: Bool) {
  expect if is_allowed {
    answer == "200"
  } else {
    answer.starts_with("403") or answer.starts_with("409")
  }
}

fn Salon.can_take(self, groomer: Int, pet: ModelPet) -> Bool {
  (limits, needs) = (@cannot_do[groomer], pet.traits)
  not ((limits.is_wiry and needs.is_wiry)
    or (limits.is_large and needs.is_large)
    or (limits.bites and needs.bites))
}

fn Salon.passes_check(self, pet: ModelPet) -> Bool {
  pet.is_vaccinated or pet.kind == "other" or not @requires_rabies
}

fn Salon.are_cages_safe(self) -> Bool {
  [0, 1].all(cage => {
    inside = @pets.filter(pet => pet.cage == cage)
    is_mixed = inside.any(pet => pet.kind == "cat") and inside.any(pet => pet.kind == "dog")
    inside.sum(pet => if pet.traits.is_large { 3 } else { 1 }) <= @room[cage]
      and not (is_mixed and @parts_cats_from_dogs)
  })
}

fn Salon.drop_unqualified(edit self) {
  for at in 0..@pets.size {
    if @pets[at].groomer is some(groomer) and not @can_take(groomer, @pets[at]) {
      @pets[at].groomer = none
    }
  }
}

fn Salon.groom(edit self, number: Int, which: Int) {
  var pet = copy @pets[number]
  may_accept = pet.groomer is none and @can_take(which, pet)
  expect_allowed(@groomers[which].try_to("accept", pet.booking), may_accept)
  if may_accept { pet.groomer = which }

  may_enter = pet.groomer == which and pet.stage == "booked" and @passes_check(pet)
  for step in ["check-in", "bath"] {
    expect_allowed(@groomers[which].try_to(step, pet.booking), may_enter)
  }

  if may_enter { pet.stage = "bathed" }
  @pets[number] = pet
}

fn Salon.dry(edit self, number: Int, cage: Int) {
  which = @pets[number].groomer else 0
  @groom(number, which)
  pet = copy @pets[number]
  var caged = copy self
  caged.pets[number] = ModelPet { ..pet, stage: "drying", cage }
  may_cage = pet.groomer == which and pet.stage != "booked" and caged.are_cages_safe()
  answer = @groomers[which].try_to_put_in("{cage}", pet.booking)
  inside = caged.pets.filter(other => other.cage == cage)
  if may_cage and inside.size > 1 and not inside.all(other => @passes_check(other)) {
    expect answer == "409 must_dry_alone"
    return
  }

  expect_allowed(answer, may_cage)
  if may_cage { self = caged }
}

fn Salon.take_out(edit self, number: Int) {
  pet = copy @pets[number]
  expect_allowed(outcome(@manager.delete("{pet.booking}/cage")), pet.cage is not none)
  if pet.cage is not none {
    @pets[number] = ModelPet { ..pet, stage: "bathed", cage: none }
  }
}

fn changes_coat_or_size(was: Traits, now: Traits) -> Bool {
  was.is_wiry != now.is_wiry or was.is_large != now.is_large
}

fn Salon.answer_to_edit(self, was: ModelPet, pet: ModelPet, editor: Editor, sent: Sent) -> Text {
  (is_here, changes_kind) = (was.stage != "booked", pet.kind != was.kind)
  if editor is :owner {
    if is_here { return "409 pet_in_salon" }
    if changes_kind { return "403 ask_staff" }
    if was.is_corrected and changes_coat_or_size(was.traits, pet.traits) { return "403 ask_staff" }
    if was.traits.bites and not pet.traits.bites { return "403 need_left_out" }
  }

  if was.cage is not none and (changes_kind or pet.traits.is_large != was.traits.is_large) {
    return "409 pet_in_cage"
  }

  if is_here and changes_kind and not @passes_check(pet) { return "409 vaccinations_due" }

  undoes = changes_kind
    or changes_coat_or_size(was.traits, pet.traits)
    or (was.traits.bites and not pet.traits.bites)
  if editor is :manager and undoes and sent is not :present { "409 stale_version" } else { "200" }
}

fn Salon.edit_pet(
  edit self,
  number: Int,
  take kind: Text,
  take traits: Traits,
  editor: Editor,
  sent: Sent,
) {
  was = copy @pets[number]
  var pet = ModelPet { ..was, kind, traits }
  form = desk.PetForm {
    kind,
    coat: if traits.is_wiry { "wire" } else { "short" },
    size: if traits.is_large { "large" } else { "small" },
    handling: if traits.bites { ["biting"] } else { [] },
    version: match sent {
      :present => was.version
      :older => was.version - 1
      :newer => was.version + 1
      :nothing => none
    },
  }

  answer = desk.edit_pet(if editor is :owner { @owner } else { @manager }, pet.id, form)
  expect answer == @answer_to_edit(was, pet, editor, sent)

  // They load the form again, and send the same edit.
  if answer == "409 stale_version" { @edit_pet(number, kind, traits, editor, :present) }
  if answer != "200" { return }
  if kind != was.kind or traits != was.traits { pet.version += 1 }
  if editor is :manager and changes_coat_or_size(was.traits, traits) { pet.is_corrected = true }
  if traits.is_large and not was.traits.is_large { pet.groomer = none }
  @pets[number] = pet
  @drop_unqualified()
}

fn Salon.restrict(edit self, which: Int, limits: Traits) {
  form = desk.AbilitiesForm {
    coats: if limits.is_wiry { ["short"] } else { ["short", "wire"] },
    sizes: if limits.is_large { ["small"] } else { ["small", "large"] },
    handling: if limits.bites { [] } else { ["biting"] },
  }

  expect @manager.put("/groomers/{@groomers[which].id}", json.encode(form)).status() == 200
  @cannot_do[which] = limits
  @drop_unqualified()
}

fn Salon.replace(edit self, which: Int) {
  closed = copy @groomers[which]
  expect desk.close_account(@manager, closed.id) == "200"
  expect closed.client.get("/bookings").status() == 401
  for edit pet in @pets {
    if pet.groomer == which { pet.groomer = none }
  }

  @replacements += 1
  @groomers[which] = desk.hire(@manager, "groomer{@replacements}")
  @restrict(which, Traits {})
}

fn Salon.resize(edit self, cage: Int, room: Int) {
  var resized = copy self
  resized.room[cage] = room
  expect_allowed(desk.set_cage(@manager, "{cage}", room), resized.are_cages_safe())
  if resized.are_cages_safe() { self = resized }
}

fn Salon.part_cats_from_dogs(edit self, is_on: Bool) {
  is_safe = Salon { ..self, parts_cats_from_dogs: is_on }.are_cages_safe()
  expect_allowed(desk.keep_apart(@manager, if is_on { `[["cat","dog"]]` } else { "[]" }), is_safe)
  if is_safe { @parts_cats_from_dogs = is_on }
}

fn Salon.perform(edit self, action: Action) {
  match action {
    :groom(number, which) => @groom(number, which)
    :dry(number, cage) => @dry(number, cage)
    :take_out(number) => @take_out(number)
    :describe(number, traits, editor, sent) =>
      @edit_pet(number, @pets[number].kind, traits, editor, sent)
    :change_kind(number, kind, editor, sent) =>
      @edit_pet(number, kind.name, @pets[number].traits, editor, sent)
    :restrict(which, limits) => @restrict(which, limits)
    :replace(which) => @replace(which)
    :resize(cage, room) => @resize(cage, room)
    :part_cats_from_dogs(is_on) => @part_cats_from_dogs(is_on)
    :require_rabies(is_on) => {
      for kind in ["dog", "cat"] {
        expect desk.require_vaccines(@manager, kind, if is_on { ["rabies"] } else { [] }) == "200"
      }

      @requires_rabies = is_on
    }
    :vaccinate(number, is_current) => {
      last_day = if is_current { "2027-03-01" } else { "2027-02-28" }
      expect desk.vaccinate(@manager, @pets[number].id, "rabies", last_day) == "200"
      @pets[number].is_vaccinated = is_current
    }
    :crash => {
      kill()
      start([])
    }
  }
}

fn Salon.expect_same_as_server(self) {
  (listed, records) = (@manager.get("/bookings"), @owner.get("/pets"))
  for at, pet in @pets {
    expect records.text_at("pets.{at}.kind") == pet.kind
    expect records.json_at("pets.{at}.corrected") == "{pet.is_corrected}"
    expect records.int_at("pets.{at}.version") == pet.version
    expect listed.text_at("bookings.{at}.stage") == pet.stage
    expect listed.json_at("bookings.{at}.vaccinations_due")
      == if @passes_check(pet) { "[]" } else { `["rabies"]` }
    expect listed.json_at("bookings.{at}.groomer")
      == (pet.groomer.map(which => json.quote(@groomers[which].id)) else "null")
    expect listed.json_at("bookings.{at}.cage")
      == (pet.cage.map(cage => json.quote("{cage}")) else "null")
  }
}

test "the server agrees with a plain model of the salon" (actions: Actions) with scenarios {
  set_time_limit(2m)
  desk.with_server(() => {
    var salon = open_salon()
    for action in actions {
      salon.perform(action)
      salon.expect_same_as_server()
    }
  })
}
