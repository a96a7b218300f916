// These tests break each guarded rule in `State.rules` on purpose. The routes never do, so nothing
// else would notice if a rule were weakened. The tests in state/ share the helpers here.
import ./animal { Choices }

const dog = Profile { kind: :dog, coat: :short, size: :small, handling: [] }

fn booking_of(owner: Str) -> Booking {
  slot =
    schedule.slot_at(Zone.new_utc(), Moment.epoch(), :small, Moment.epoch()) else panic("it's now")
  Booking { pet: "rex", owner, slot }
}

// Ann has a dog and this booking for it. Gil and Hal are both qualified for it.
fn salon_with(visit: Booking) -> State {
  var state = State {}
  state.pets.put("rex", Pet { owner: "ann", name: "Rex", profile: dog })
  state.bookings.put("visit", visit)
  for groomer in ["gil", "hal"] {
    state.groomers.put(groomer, Abilities { coats: [:short], sizes: BodySize.all, handling: [] })
  }

  state
}

// Whether the rules let this member make this edit.
fn State.allows(self, member: Str, role: Int, make_edit: fn(edit State)) -> Bool {
  var after = copy self, tx = saved_state.fake_tx(member, Moment.epoch(), role)
  make_edit(edit after)
  saved_state.run_rules(self, after, edit tx)
  tx.broken_rule is none
}

fn is_allowed(member: Str, role: Int, make_edit: fn(edit State)) -> Bool {
  salon_with(booking_of("ann")).allows(member, role, make_edit)
}

const everyone: List<(Text, Int)> = [
  ("ann", owner_role),
  ("bo", owner_role),
  ("gil", groomer_role),
  ("hal", groomer_role),
  ("manager", manager_role),
]

// The members whom the rules let make this edit, as in "gil manager".
fn State.who_may(self, make_edit: fn(edit State)) -> Text {
  everyone
    .filter(((name, role)) => @allows(name, role, make_edit))
    .map(((name, _)) => name)
    .join(" ")
}

fn who_may_change(was: Booking, now: Booking) -> Text {
  salon_with(was).who_may(state => state.bookings.put("visit", now))
}

const stages: List<Stage> = [
  :booked,
  :checked_in,
  :bathed,
  :drying("left"),
  :drying("right"),
  :finished,
  :canceled,
]

test "only the manager changes the salon's setup" {
  role = each(owner_role, groomer_role, manager_role)
  for is_saved in [
    is_allowed("bo", role, state => state.groomers.put("bo", Abilities {
      coats: [],
      sizes: [],
      handling: [],
    })),
    is_allowed("bo", role, state => state.required_vaccines.put("dog", [])),
    is_allowed("bo", role, state => state.cages.put("left", Cage { capacity: 1 })),
    is_allowed("bo", role, state => { state.incompatible = [(:dog, :cat)] }),
    is_allowed("bo", role, state => { state.uses_hours = true }),
    State { uses_hours: true }.allows("bo", role, state => state.hours.put("bo", no_shifts)),
  ] {
    expect is_saved == (role == manager_role)
  }
}

const no_shifts = Hours { week: Map(), dates: Map() }

test "hours are in use for good once any have been entered" {
  expect State {}.who_may(state => state.hours.put("gil", no_shifts)) == ""
  expect State { uses_hours: true }.who_may(state => { state.uses_hours = false }) == ""
}

test "only the manager changes a role, and to no more than groomer" {
  roles = [owner_role, groomer_role, manager_role]
  (role, given) = (each(roles), each(roles))
  var tx = saved_state.fake_tx("bo", Moment.epoch(), role)
  cy = members.add_account(edit tx, "cyd", members.no_password(), database)
  members.set_role(edit tx, cy.id, given, members.allowed_by_app(), database)
  saved_state.run_rules(State {}, State {}, edit tx)
  expect (tx.broken_rule is none) == (role == manager_role and given != manager_role)
}

// A change by a manager, during which Cyd's account is closed. Returns it, and Cyd's id.
fn closing_cyd() -> (Tx, Text) {
  var tx = saved_state.fake_tx("manager", Moment.epoch(), manager_role)
  cyd = members.add_account(edit tx, "cyd", members.no_password(), database)
  members.disable(edit tx, cyd.id, members.allowed_by_app(), database)
  (tx, cyd.id)
}

test "a closed account changes nothing, and nobody closes their own" {
  var (tx, cyd) = closing_cyd()
  is_by_cyd = each(false, true)
  if is_by_cyd { saved_state.act_as(edit tx, cyd) }
  saved_state.run_rules(State {}, State {}, edit tx)
  expect (tx.broken_rule is none) == not is_by_cyd
}

test "a closed account has no abilities" {
  var (tx, cyd) = closing_cyd()
  var with_cyd = State {}
  with_cyd.groomers.put(cyd, Abilities { coats: [], sizes: [], handling: [] })
  (before, after) = (each(State {}, copy with_cyd), each(State {}, with_cyd))
  saved_state.run_rules(before, after, edit tx)
  expect (tx.broken_rule is none) == not after.groomers.has(cyd)
}

test "a pet is registered by its owner, and changed by them or by staff" {
  anns = Pet { owner: "ann", name: "Fido", profile: dog }
  expect is_allowed("ann", owner_role, state => state.pets.put("fido", anns))
  expect not is_allowed("bo", manager_role, state => state.pets.put("fido", anns))
  expect is_allowed("bo", groomer_role, state => state.pets.put("rex", anns))
  expect not is_allowed("bo", owner_role, state => state.pets.put("rex", anns))
  expect not is_allowed("bo", manager_role, state => state.pets.put("rex", Pet {
    ..anns,
    owner: "bo",
  }))

  expect not is_allowed("ann", owner_role, state => state.pets.remove("rex"))
}

test "only staff record or remove a vaccination" {
  vaccinations: Records = Map.of_pairs([("rabies", time.date(Moment.epoch()))])
  rex = Pet { owner: "ann", name: "Rex", profile: dog, vaccinations }
  expect is_allowed("gil", groomer_role, state => state.pets.put("rex", rex))
  expect not is_allowed("ann", owner_role, state => state.pets.put("rex", rex))
  expect not is_allowed("ann", owner_role, state => state.pets.put("fido", rex))

  var salon = salon_with(booking_of("ann"))
  salon.pets.put("rex", rex)
  expect salon.who_may(state => state.pets.put("rex", Pet { ..rex, vaccinations: Map() }))
    == "gil hal manager"
}

fn rex_needing(handling: Choices<Handling>) -> Pet {
  Pet { owner: "ann", name: "Rex", profile: Profile { ..dog, handling } }
}

test "only the manager takes a handling need off a pet" {
  need = each(Handling.all)
  others = Handling.all.filter(other => other != need)
  var salon = salon_with(booking_of("ann"))
  salon.pets.put("rex", rex_needing([need, others[0]]))
  cases: List<(Choices<Handling>, Int, Text)> = [
    (copy Handling.all, 2, "ann gil hal manager"),
    ([others[0], need], 1, "ann gil hal manager"),
    ([others[0], others[0]], 2, "manager"),
    (others, 2, "manager"),
    ([], 2, "manager"),
  ]

  for (handling, version, expected) in cases {
    rex = Pet { ..rex_needing(handling), version }
    expect salon.who_may(state => state.pets.put("rex", rex)) == expected
  }
}

test "only staff change a pet's kind" {
  kind = each(Kind.all)
  version = if kind is :dog { 1 } else { 2 }
  rex = Pet { owner: "ann", name: "Max", profile: Profile { ..dog, kind }, version }
  expect salon_with(booking_of("ann")).who_may(state => state.pets.put("rex", rex))
    == if kind is :dog { "ann gil hal manager" } else { "gil hal manager" }
}

test "a change of coat or size by staff marks a pet as corrected, and then only staff make one" {
  changed = each(Profile { ..dog, coat: :wire }, Profile { ..dog, size: :giant })
  for (was_corrected, profile, is_corrected, expected) in [
    (false, changed, false, "ann"),
    (false, changed, true, "gil hal manager"),
    (true, changed, true, "gil hal manager"),
    (true, changed, false, ""),
    (false, dog, false, "ann gil hal manager"),
    (true, dog, true, "ann gil hal manager"),
    (false, dog, true, ""),
    (true, dog, false, ""),
  ] {
    var salon = State {}
    rex = Pet { owner: "ann", name: "Rex", profile: dog, is_corrected: was_corrected }
    salon.pets.put("rex", rex)
    version = if profile == dog { 1 } else { 2 }
    edited = Pet { ..rex, name: "Max", profile, is_corrected, version }
    expect salon.who_may(state => state.pets.put("rex", edited)) == expected
  }
}

test "a new pet isn't marked as corrected" {
  fido = Pet { owner: "gil", name: "Fido", profile: dog, is_corrected: each(false, true) }
  expect is_allowed("gil", groomer_role, state => state.pets.put("fido", fido))
    == not fido.is_corrected
}

test "a pet's version counts the changes of its kind, coat, size or needs" {
  rex = Pet { ..rex_needing([:biting, :young]), is_corrected: true, version: 5 }
  var salon = State {}
  salon.pets.put("rex", rex)
  version = each(1, 4, 5, 6, 7)
  for (profile, expected) in [
    (rex.profile, 5),
    (Profile { ..dog, handling: [:young, :biting, :young] }, 5),
    (Profile { ..dog, handling: [:biting] }, 6),
    (Profile { ..dog, handling: [:biting, :anxious] }, 6),
    (Profile { ..dog, handling: [:biting, :young, :anxious] }, 6),
    (Profile { ..rex.profile, kind: :cat }, 6),
    (Profile { ..rex.profile, coat: :wire }, 6),
    (Profile { ..rex.profile, size: :giant }, 6),
  ] {
    edited = Pet { ..rex, name: "Max", profile, version }
    expect salon.allows("manager", manager_role, state => state.pets.put("rex", edited))
      == (version == expected)
  }

  fido = Pet { owner: "ann", name: "Fido", profile: dog, version }
  expect is_allowed("ann", owner_role, state => state.pets.put("fido", fido)) == (version == 1)
}

test "during a visit only staff change a pet, and its kind only if it's vaccinated and uncaged" {
  stage = each(stages)
  var salon = salon_with(Booking { ..booking_of("ann"), stage })
  salon.required_vaccines.put("ferret", ["distemper"])
  rex = Pet { owner: "ann", name: "Rex", profile: dog }
  renamed = Pet { ..rex, name: "Rexy" }
  as_cat = Pet { ..rex, profile: Profile { ..dog, kind: :cat }, version: 2 }
  as_ferret = Pet { ..rex, profile: Profile { ..dog, kind: :ferret }, version: 2 }
  allowed =
    [renamed, as_cat, as_ferret].map(pet => salon.who_may(state => state.pets.put("rex", pet)))
  staff = "gil hal manager"
  match stage {
    :booked | :finished | :canceled => expect allowed == ["ann {staff}", staff, staff]
    :checked_in | :bathed => expect allowed == [staff, staff, ""]
    :drying(_) => expect allowed == [staff, "", ""]
  }
}

test "a booking is made by the pet's owner, and changed by them or by staff" {
  expect is_allowed("ann", owner_role, state => state.bookings.put("new", booking_of("ann")))
  for owner in ["ann", "bo"] {
    expect not is_allowed("bo", manager_role, state => state.bookings.put("new", booking_of(owner)))
  }

  canceled = Booking { ..booking_of("ann"), stage: :canceled }
  expect is_allowed("bo", groomer_role, state => state.bookings.put("visit", canceled))
  expect not is_allowed("bo", owner_role, state => state.bookings.put("visit", canceled))
}

test "a booking isn't removed, or passed to another pet or owner" {
  was = booking_of("ann")
  var salon = salon_with(was)
  salon.pets.put("fido", Pet { owner: "ann", name: "Fido", profile: dog })
  expect salon.who_may(state => state.bookings.remove("visit")) == ""
  for now in [Booking { ..was, pet: "fido" }, Booking { ..was, owner: "bo" }] {
    expect salon.who_may(state => state.bookings.put("visit", now)) == ""
  }
}

test "another owner can't change a booking even in a way that the later rules allow" {
  uncovered = booking_of("ann")
  expect who_may_change(Booking { ..uncovered, groomer: "unqualified" }, uncovered)
    == "ann gil hal manager"
}

test "a visit's steps are taken in order, by those who may take them" {
  (stage, next, is_accepted) = (each(stages), each(stages), each(true, false))
  if stage == next { return }
  its_groomer = if is_accepted { "gil" } else { "" }
  expected = match "{stage.word()} {next.word()}" {
    "booked canceled" => "ann gil hal manager"
    "booked checked_in" | "checked_in bathed" | "bathed drying" | "drying drying" => its_groomer
    "drying bathed" | "checked_in finished" | "bathed finished" => "gil hal manager"
    else => ""
  }

  was = Booking { ..booking_of("ann"), stage, groomer: if is_accepted { "gil" } else { none } }
  expect who_may_change(was, Booking { ..was, stage: next }) == expected
}

test "a groomer can't take a step as they accept a booking or hand it back" {
  uncovered = booking_of("ann")
  accepted = Booking { ..uncovered, groomer: "gil" }
  expect who_may_change(uncovered, Booking { ..accepted, stage: :checked_in }) == ""
  expect who_may_change(accepted, Booking { ..uncovered, stage: :checked_in }) == ""
}

test "a new booking can't skip a step" {
  stage = each(stages)
  booking = Booking { ..booking_of("ann"), stage }
  expect is_allowed("ann", owner_role, state => state.bookings.put("new", booking))
    == (stage is :booked)
}

test "a groomer gets a booking only by accepting it while it has none" {
  uncovered = booking_of("ann")
  gils = Booking { ..uncovered, groomer: "gil" }
  expect who_may_change(uncovered, gils) == "gil"
  expect who_may_change(Booking { ..uncovered, groomer: "hal" }, gils) == ""
  expect salon_with(uncovered).who_may(state => state.bookings.put("new", gils)) == ""
}

test "a groomer who suits a booking loses it only by their own choice or the manager's" {
  uncovered = booking_of("ann")
  expect who_may_change(Booking { ..uncovered, groomer: "gil" }, uncovered) == "gil manager"
}

test "whoever may change a pet may take it from a groomer who no longer suits it" {
  uncovered = booking_of("ann")
  salon = salon_with(Booking { ..uncovered, groomer: "gil" })
  for (profile, is_corrected, expected) in [
    (Profile { ..dog, handling: [:biting] }, false, "ann gil hal manager"),
    (Profile { ..dog, size: :giant }, false, "ann"),
    (Profile { ..dog, size: :giant }, true, "gil hal manager"),
    (Profile { ..dog, kind: :cat }, false, "gil manager"),
  ] {
    allowed = salon.who_may(state => {
      state.pets.put("rex", Pet { owner: "ann", name: "Rex", profile, is_corrected, version: 2 })
      state.bookings.put("visit", Booking {
        ..uncovered,
        slot: uncovered.slot.resized_for(profile.size),
      })
    })

    expect allowed == expected
  }
}

test "a booking that's over keeps its groomer, or its lack of one" {
  over = Booking { ..booking_of("ann"), stage: each(Stage.finished, Stage.canceled) }
  gils = Booking { ..over, groomer: "gil" }
  expect who_may_change(over, gils) == "" and who_may_change(gils, over) == ""
}

test "an owner can't act as the groomer of their own booking, even if it names them" {
  uncovered = booking_of("ann")
  anns = Booking { ..uncovered, groomer: "ann" }
  var salon = salon_with(anns)
  salon.groomers.put("ann", Abilities { coats: [:short], sizes: [:small], handling: [] })
  expect salon.who_may(state => state.bookings.put("visit", uncovered)) == "manager"
  expect who_may_change(uncovered, anns) == ""
  expect who_may_change(anns, Booking { ..anns, stage: :checked_in }) == ""
}

test "with hours in use, a new booking has to be held" {
  uncovered = booking_of("ann")
  salon = State { ..salon_with(uncovered), uses_hours: true }
  held = Booking { ..uncovered, held_for: "gil" }
  expect salon.who_may(state => state.bookings.put("new", uncovered)) == ""
  expect salon.who_may(state => state.bookings.put("new", held)) == "ann"
}

test "a hold is gained or lost only for a reason" {
  uncovered = booking_of("ann")
  (gils, hals) =
    (Booking { ..uncovered, held_for: "gil" }, Booking { ..uncovered, held_for: "hal" })
  accepted = Booking { ..uncovered, groomer: "hal" }
  for (was, now, expected) in [
    (uncovered, gils, "gil hal manager"),  // by a move to the start that it has
    (gils, uncovered, "gil manager"),
    (gils, hals, "gil hal manager"),  // the same
    (gils, accepted, "hal"),
    (accepted, gils, "hal manager"),
    (gils, Booking { ..uncovered, stage: :canceled }, "ann gil hal manager"),
  ] {
    salon = State { ..salon_with(was), uses_hours: true }
    expect salon.who_may(state => state.bookings.put("visit", now)) == expected
  }
}

test "a change to two bookings isn't a move" {
  uncovered = booking_of("ann")
  (gils, hals) =
    (Booking { ..uncovered, held_for: "gil" }, Booking { ..uncovered, held_for: "hal" })
  for (was, now, expected) in [
    (uncovered, gils, "manager"),
    (gils, hals, "gil manager"),
    (uncovered, uncovered.moved_by(1h), ""),
  ] {
    var salon = salon_with(was)
    salon.bookings.put("other", uncovered)
    allowed = salon.who_may(state => {
      state.bookings.put("visit", now)
      state.bookings.put("other", Booking { ..uncovered, stage: :canceled })
    })

    expect allowed == expected
  }
}

test "no time is held for a booking whose start has passed" {
  Slot { day, starts, ends } = booking_of("ann").slot
  missed = Booking { ..booking_of("ann"), slot: Slot { day, starts: starts - 1m, ends: ends - 1m } }
  expect who_may_change(missed, Booking { ..missed, held_for: "gil" }) == ""
}

fn Booking.moved_by(self, delay: Duration) -> Booking {
  starts = @slot.starts + delay
  slot = schedule.slot_at(Zone.new_utc(), starts, :small, starts) else panic("it's now")
  Booking { ..self, slot }
}

test "only staff move a booking, while it's open, and a pet in the salon keeps its day" {
  was = Booking { ..booking_of("ann"), stage: each(stages) }
  allowed = [-1m, 1h, 24h].map(delay => who_may_change(was, was.moved_by(delay)))
  staff = "gil hal manager"
  match was.stage {
    :booked => expect allowed == ["", staff, staff]
    :checked_in | :bathed | :drying(_) => expect allowed == ["", staff, ""]
    :finished | :canceled => expect allowed == ["", "", ""]
  }
}

test "a move keeps a booking's stage and its groomer, and with hours in use leaves it covered" {
  uncovered = booking_of("ann")
  (held, accepted) =
    (Booking { ..uncovered, held_for: "gil" }, Booking { ..uncovered, groomer: "gil" })
  for (was, now) in [
    (accepted, Booking { ..accepted, stage: :checked_in }),
    (accepted, held),
    (held, accepted),
    (held, uncovered),
    (uncovered, uncovered),
  ] {
    salon = State { ..salon_with(was), uses_hours: true }
    expect salon.who_may(state => state.bookings.put("visit", now.moved_by(1h))) == ""
  }
}

test "nobody gives an appointment the wrong day, or the wrong length for its pet" {
  was = booking_of("ann")
  Slot { day, starts, ends } = was.slot
  tomorrow = schedule.slot_at(Zone.new_utc(), starts + 24h, :small, starts) else panic("it's soon")
  slot = each(
    Slot { day, starts: starts + 1h, ends: ends + 2h },
    Slot { day: tomorrow.day, starts, ends },
    Slot { day, starts, ends: ends + 1m },
    Slot { day, starts, ends: ends - 1m },
  )
  expect who_may_change(was, Booking { ..was, slot }) == ""
}

test "a booking that's over keeps its length when its pet grows" {
  over = Booking { ..booking_of("ann"), stage: each(Stage.finished, Stage.canceled) }
  is_corrected = each(false, true)
  allowed = salon_with(over).who_may(state => {
    state.pets.put("rex", Pet {
      owner: "ann",
      name: "Rex",
      profile: Profile { ..dog, size: :giant },
      is_corrected,
      version: 2,
    })

    state.bookings.put("visit", Booking { ..over, slot: over.slot.resized_for(:giant) })
  })

  expect allowed == ""
}

test "a new booking isn't in the past, and is as long as its pet needs" {
  usual = booking_of("ann")
  Slot { day, starts, ends } = usual.slot
  slot = each(Slot { day, starts: starts - 1m, ends: ends - 1m }, usual.slot.resized_for(:giant))
  booking = Booking { ..usual, slot }
  expect not is_allowed("ann", owner_role, state => state.bookings.put("new", booking))
}
