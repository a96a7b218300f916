// Owners' pets.
part of state

const max_pets_per_owner = 200

pub type PetName = Text
  where not it.is_blank() and it.size <= 200, "must be 1 to 200 bytes, and not blank"

pub data Pet {
  owner: Text,
  name: PetName,
  profile: Profile,
  vaccinations: Records = Map(),
  is_corrected: Bool = false,  // Staff have changed its coat or its size at some time.
  version: Int = 1,            // It goes up with each change of kind, coat, size or set of needs.
}

pub data PetIndexes { owner: store.Index<Text> }

pub PetIndexes is store.Indexes<Text, Pet> {
  fn add_keys(edit self, _id: Text, pet: Pet) { @owner.add(pet.owner) }
}

// Returns the new pet, and its id.
pub fn State.add_pet(edit self, edit tx: Tx, name: PetName, profile: Profile) -> (Text, Pet) {
  if @pets.count_by(it => it.owner, tx.user_id) >= max_pets_per_owner {
    fail error.conflict(
      "an owner can have at most {max_pets_per_owner} pets",
      code: "too_many_pets",
    )
  }

  id = tx.new_id()
  pet = Pet { owner: tx.user_id, name, profile }
  @pets.insert(id, pet)
  (id, pet)
}

// Returns the pet as it now is. News that a dog bites isn't refused because its groomer can't calm
// it. The booking goes back to waiting instead. `seen_version` is the one that the editor sent.
pub fn State.edit_pet(
  edit self,
  tx: Tx,
  id: Str,
  name: PetName,
  profile: Profile,
  seen_version: Int?,
  salon_zone: Zone,
) -> Pet {
  claim if tx.role >= groomer_role
      and (old self).is_safe_correction(id, profile, seen_version, tx.now, salon_zone) {
    succeeds and @pets.row(id)?.profile == profile
  }

  // Staff undo nothing that they haven't seen.
  claim if tx.role >= groomer_role
      and (old @pets).row(id) is some(was)
      and seen_version != was.version {
    @pets.row(id) is some(now)
      and now.profile.kind == was.profile.kind
      and now.profile.coat == was.profile.coat
      and now.profile.size == was.profile.size
      and every need in was.profile.handling { now.profile.handling.has(need) }
  }

  claim if succeeds and (old @pets).row(id)?.profile.kind != profile.kind {
    every key: Text {
      if @bookings.row(key) is some(visit) and visit.pet == id and visit.is_in_salon() {
        @is_vaccinated_on_date(key, salon_zone.to_local(tx.now).date)
      }
    }
  }

  claim if succeeds and (old self).is_safe() { @is_safe() }

  writer = writer_for(tx)
  was = @pet(writer, id)
  changes_kind = profile.kind != was.profile.kind
  if @visit_of(id) is some(visit) {
    if not writer.is_staff {
      fail error.conflict("only staff can change a pet during its visit", code: "pet_in_salon")
    }

    if visit.stage is :drying(_) and (changes_kind or profile.size != was.profile.size) {
      fail error.conflict(
        "take the pet out of its cage to change its kind or its size",
        code: "pet_in_cage",
      )
    }

    if changes_kind {
      @require_vaccinated(Pet { ..was, profile }, visit, tx.now, salon_zone)
    }
  }

  if not writer.is_staff and changes_kind {
    fail error.forbidden("only staff can change a pet's kind", code: "ask_staff")
  }

  changes_coat_or_size = profile.coat != was.profile.coat or profile.size != was.profile.size
  if not writer.is_staff and was.is_corrected and changes_coat_or_size {
    fail error.forbidden(
      "staff have corrected this pet, so only they can change its coat or size",
      code: "ask_staff",
    )
  }

  if tx.role < manager_role and was.profile.handling.any(need => not profile.handling.has(need)) {
    fail error.forbidden(
      "only the manager can take a handling need off a pet",
      code: "need_left_out",
    )
  }

  if writer.is_staff and not profile.includes(was.profile) and seen_version != was.version {
    fail error.conflict(
      "that change has to send the pet's present version, so load the pet again",
      code: "stale_version",
    )
  }

  is_corrected = was.is_corrected or (writer.is_staff and changes_coat_or_size)
  version = if profile.is_same_as(was.profile) { was.version } else { was.version + 1 }
  pet = Pet { ..was, name, profile, is_corrected, version }
  @pets.put(id, pet)
  lost = @refit_bookings(writer, id, profile.size)

  // Refitting leaves the salon safe again, which holding afresh relies on.
  prove if (old self).is_safe() { @groomers_are_qualified() }
  prove if (old self).is_safe() { @nobody_is_double_booked() }
  prove if (old self).is_safe() { @pets_have_one_visit_at_a_time() }
  @hold_afresh(lost, tx.now, salon_zone)
  pet
}

// Returns the bookings that have lost their groomer or their hold.
fn State.refit_bookings(edit self, writer: Viewer, pet_id: Str, size: BodySize) -> List<Text> {
  claim if writer.is_staff { succeeds }
  claim every key: Text { asks_no_more((old @bookings).row(key), @bookings.row(key)) }
  claim if succeeds {
    every key: Text {
      if (old @bookings).row(key) is some(was) and was.pet == pet_id and was.is_open() {
        writer.may_see(was.owner) and @has_refitted(old self, key, size, result.has(key))
      } else {
        @bookings.row(key) == (old @bookings).row(key) and not result.has(key)
      }
    }
  }

  var lost = List<Text>()
  ids = @bookings.all_with_key(it => it.open_for_pet, pet_id).keys()
  for done, id in ids {
    invariant every key: Text { asks_no_more((old @bookings).row(key), @bookings.row(key)) }
    invariant every i in 0..done { @has_refitted(old self, ids[i], size, lost.has(ids[i])) }
    invariant every i in 0..done {
      (old @bookings).row(ids[i]) is some(was) and writer.may_see(was.owner)
    }

    invariant every key: Text {
      ids[..done].has(key) or (@bookings.row(key) == (old @bookings).row(key) and not lost.has(key))
    }

    var booking = @booking(writer, id)
    slot = booking.slot.resized_for(size)

    // A groomer only agreed to the time that it took then, and may have another booking after it.
    if booking.cover() is some(groomer)
        and (slot.ends > booking.slot.ends or not @is_qualified_for(groomer, booking)) {
      booking.groomer = none
      booking.held_for = none
      lost.push(id)
    }

    booking.slot = slot
    @bookings.put(id, booking)
  }

  lost
}

// The booking fits its pet. If it's lost there's a reason, and if not its groomer is the same.
spec fn State.has_refitted(self, before: State, id: Str, size: BodySize, is_lost: Bool) -> Bool {
  before.bookings.row(id) is some(was)
    and @bookings.row(id) is some(now)
    and now.is_timed_for(size)
    and @is_well_matched(id)
    and if is_lost {
      was.cover() is not none and (now.slot.ends > was.slot.ends or not before.is_well_matched(id))
    } else {
      now.groomer == was.groomer and now.held_for == was.held_for
    }
}
