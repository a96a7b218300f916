// Owners' pets.
part of state

const max_pets_per_owner = 200

pub type PetName = Text
  where not it.is_blank() and it.size <= 200, "must be 1 to 200 bytes, and not blank"

pub data Pet {
  owner: Text,
  name: PetName,
  profile: Profile,
  vaccinations: Records = Map(),
  is_corrected: Bool = false,  // Staff have changed its coat or its size at some time.
  version: Int = 1,            // It goes up with each change of kind, coat, size or set of needs.
}

pub data PetIndexes { owner: store.Index<Text> }

pub PetIndexes is store.Indexes<Text, Pet> {
  fn add_keys(edit self, _id: Text, pet: Pet) { @owner.add(pet.owner) }
}

// Returns the new pet, and its id.
pub fn State.add_pet(edit self, edit tx: Tx, name: PetName, profile: Profile) -> (Text, Pet) {
  if @pets.count_by(it => it.owner, tx.user_id) >= max_pets_per_owner {
    fail error.conflict(
      "an owner can have at most {max_pets_per_owner} pets",
      code: "too_many_pets",
    )
  }

  id = tx.new_id()
  pet = Pet { owner: tx.user_id, name, profile }
  @pets.insert(id, pet)
  (id, pet)
}

// Returns the pet as it now is. News that a dog bites isn't refused because its groomer can't calm
// it. The groomer loses the booking instead. `seen_version` is the one that the editor sent.
pub fn State.edit_pet(
  edit self,
  tx: Tx,
  id: Str,
  name: PetName,
  profile: Profile,
  seen_version: Int?,
  salon_zone: Zone,
) -> Pet {
  claim if tx.role >= groomer_role
      and (old self).is_safe_correction(id, profile, seen_version, tx.now, salon_zone) {
    succeeds and @pets.row(id)?.profile == profile
  }

  // Staff undo nothing that they haven't seen.
  claim if tx.role >= groomer_role
      and (old @pets).row(id) is some(was)
      and seen_version != was.version {
    @pets.row(id) is some(now)
      and now.profile.kind == was.profile.kind
      and now.profile.coat == was.profile.coat
      and now.profile.size == was.profile.size
      and every need in was.profile.handling { now.profile.handling.has(need) }
  }

  claim if succeeds and (old @pets).row(id)?.profile.kind != profile.kind {
    every key: Text {
      if @bookings.row(key) is some(visit) and visit.pet == id and visit.is_in_salon() {
        @is_vaccinated_on_date(key, salon_zone.to_local(tx.now).date)
      }
    }
  }

  claim if succeeds and (old self).is_safe() { @is_safe() }

  writer = writer_for(tx)
  was = @pet(writer, id)
  change = ProfileEdit.between(was.profile, profile)
  if @visit_of(id) is some(visit) {
    require_allowed_in_visit(change, visit, writer)
    if change.changes_kind {
      @require_vaccinated(Pet { ..was, profile }, visit, tx.now, salon_zone)
    }
  }

  require_role_for(change, was, tx)
  if writer.is_staff and change.overwrites() { require_present_version(was, seen_version) }

  is_corrected = was.is_corrected or (writer.is_staff and change.changes_coat_or_size())
  version = if change.changes_anything() { was.version + 1 } else { was.version }
  pet = Pet { ..was, name, profile, is_corrected, version }
  @pets.put(id, pet)
  lost = @refit_bookings(writer, id, profile.size)

  // Refitting leaves the salon safe again, which holding afresh relies on.
  prove if (old self).is_safe() { @groomers_are_qualified() }
  prove if (old self).is_safe() { @nobody_is_double_booked() }
  prove if (old self).is_safe() { @pets_have_one_visit_at_a_time() }
  @hold_afresh(lost, tx.now, salon_zone)
  pet
}

fn require_allowed_in_visit(change: ProfileEdit, visit: Booking, writer: Viewer) {
  if not writer.is_staff {
    fail error.conflict("only staff can change a pet during its visit", code: "pet_in_salon")
  }

  if visit.stage is :drying(_) and (change.changes_kind or change.changes_size) {
    fail error.conflict(
      "take the pet out of its cage to change its kind or its size",
      code: "pet_in_cage",
    )
  }
}

// Some changes are only for staff, and one is only for the manager.
fn require_role_for(change: ProfileEdit, was: Pet, tx: Tx) {
  if tx.role < groomer_role and change.changes_kind {
    fail error.forbidden("only staff can change a pet's kind", code: "ask_staff")
  }

  if tx.role < groomer_role and was.is_corrected and change.changes_coat_or_size() {
    fail error.forbidden(
      "staff have corrected this pet, so only they can change its coat or size",
      code: "ask_staff",
    )
  }

  if tx.role < manager_role and change.drops_need {
    fail error.forbidden(
      "only the manager can take a handling need off a pet",
      code: "need_left_out",
    )
  }
}

fn require_present_version(pet: Pet, seen_version: Int?) {
  if seen_version != pet.version {
    fail error.conflict(
      "that change has to send the pet's present version, so load the pet again",
      code: "stale_version",
    )
  }
}
