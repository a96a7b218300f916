// These tests break each guarded rule in `State.rules` on purpose. The routes never do, so nothing
// else would notice if a rule were weakened.

const dog = Profile { kind: :dog, coat: :short, size: :small, handling: [] }

fn booking_of(owner: Str) -> Booking {
  slot =
    schedule.slot_at(Zone.new_utc(), Moment.epoch(), :small, Moment.epoch()) else panic("it's now")
  Booking { pet: "rex", owner, slot }
}

// Whether the rules let this member make this edit, when Ann has a dog and a booking for it.
fn is_allowed(member: Str, role: Int, make_edit: fn(edit State)) -> Bool {
  var before = State {}
  before.pets.put("rex", Pet { owner: "ann", name: "Rex", profile: dog })
  before.bookings.put("visit", booking_of("ann"))
  var after = copy before, tx = saved_state.fake_tx(member, Moment.epoch(), role)
  make_edit(edit after)
  saved_state.run_rules(before, after, edit tx)
  tx.broken_rule is none
}

test "only the manager changes the salon's setup" {
  role = each(owner_role, groomer_role, manager_role)
  for is_saved in [
    is_allowed("bo", role, state => state.groomers.put("bo", Abilities {
      coats: [],
      sizes: [],
      handling: [],
    })),
    is_allowed("bo", role, state => state.required_vaccines.put("dog", [])),
    is_allowed("bo", role, state => state.cages.put("left", Cage { capacity: 1 })),
    is_allowed("bo", role, state => { state.incompatible = [(:dog, :cat)] }),
  ] {
    expect is_saved == (role == manager_role)
  }
}

test "a pet is registered by its owner, and changed by them or by staff" {
  anns = Pet { owner: "ann", name: "Fido", profile: dog }
  expect is_allowed("ann", owner_role, state => state.pets.put("fido", anns))
  expect not is_allowed("bo", manager_role, state => state.pets.put("fido", anns))
  expect is_allowed("bo", groomer_role, state => state.pets.put("rex", anns))
  expect not is_allowed("bo", owner_role, state => state.pets.put("rex", anns))
  expect not is_allowed("bo", manager_role, state => state.pets.put("rex", Pet {
    ..anns,
    owner: "bo",
  }))

  expect not is_allowed("ann", owner_role, state => state.pets.remove("rex"))
}

test "only staff record a vaccination" {
  vaccinations: Records = Map.of_pairs([("rabies", time.date(Moment.epoch()))])
  rex = Pet { owner: "ann", name: "Rex", profile: dog, vaccinations }
  expect is_allowed("gil", groomer_role, state => state.pets.put("rex", rex))
  expect not is_allowed("ann", owner_role, state => state.pets.put("rex", rex))
}

test "a booking is made by the pet's owner, and changed by them or by staff" {
  expect is_allowed("ann", owner_role, state => state.bookings.put("new", booking_of("ann")))
  for owner in ["ann", "bo"] {
    expect not is_allowed("bo", manager_role, state => state.bookings.put("new", booking_of(owner)))
  }

  canceled = Booking { ..booking_of("ann"), stage: :canceled }
  expect is_allowed("bo", groomer_role, state => state.bookings.put("visit", canceled))
  expect not is_allowed("bo", owner_role, state => state.bookings.put("visit", canceled))
}

test "an owner can make at most 10,000 bookings" {
  var state = State {}, tx = saved_state.fake_tx("ann", Moment.epoch())
  (rex, _) = state.add_pet(edit tx, "Rex", dog)
  for i in 1..10_000 {
    state.bookings.put("{i}", Booking { ..booking_of("ann"), stage: :canceled })
  }

  _ = state.book(edit tx, rex, Moment.epoch(), Zone.new_utc())
  expect state.book(edit tx, rex, Moment.epoch() + 24h, Zone.new_utc()) fails e
    and e.client_code() == "too_many_bookings"
}
