// How a pet may change, and for whom. `was` is none for a new pet. The rules ask these about every
// change. No route calls them, so a slip in a route can't change its rule too.
part of state

// Whether no pet was removed, and each that was added or edited passes the test.
inline fn all_pets(before: State, after: State, passes: fn(Text, Pet?, Pet) -> Bool) -> Bool {
  after.pets.all_changes(before.pets, (id, was, now) => now is some(pet) and passes(id, was, pet))
}

fn is_allowed_pet_author(was: Pet?, pet: Pet, tx: Tx) -> Bool {
  earlier = was else return pet.owner == tx.user_id
  earlier.owner == pet.owner and writer_for(tx).may_see(earlier.owner)
}

fn is_allowed_record(was: Pet?, pet: Pet, tx: Tx) -> Bool {
  earlier = was else return tx.role >= groomer_role or pet.vaccinations.is_empty()
  tx.role >= groomer_role or pet.vaccinations == earlier.vaccinations
}

// A groomer can see a pet's coat and size, but has only its record to say that it bites.
fn is_allowed_handling(was: Pet?, pet: Pet, tx: Tx) -> Bool {
  earlier = was else return true
  tx.role >= manager_role or earlier.profile.handling.all(need => pet.profile.handling.has(need))
}

// The kind decides which vaccinations a pet needs, and what it can share a cage with.
fn is_allowed_kind(was: Pet?, pet: Pet, tx: Tx) -> Bool {
  earlier = was else return true
  tx.role >= groomer_role or pet.profile.kind == earlier.profile.kind
}

fn is_allowed_correction(was: Pet?, pet: Pet, tx: Tx) -> Bool {
  earlier = was else return not pet.is_corrected
  if pet.profile.coat == earlier.profile.coat and pet.profile.size == earlier.profile.size {
    pet.is_corrected == earlier.is_corrected
  } else if tx.role >= groomer_role {
    pet.is_corrected
  } else {
    not earlier.is_corrected and not pet.is_corrected
  }
}

// If a change left the version alone, a form from before it would pass as up to date.
fn is_allowed_version(was: Pet?, pet: Pet) -> Bool {
  earlier = was else return pet.version == 1
  is_same = is_same_profile(pet.profile, earlier.profile)
  pet.version == if is_same { earlier.version } else { earlier.version + 1 }
}

// This is kept apart from `ProfileEdit`, which it checks.
fn is_same_profile(one: Profile, other: Profile) -> Bool {
  claim result
    == ((one.kind, one.coat, one.size) == (other.kind, other.coat, other.size)
      and every need: Handling { one.handling.has(need) == other.handling.has(need) })

  (one.kind, one.coat, one.size) == (other.kind, other.coat, other.size)
    and one.handling.all(need => other.handling.has(need))
    and other.handling.all(need => one.handling.has(need))
}

fn is_allowed_in_visit(id: Str, was: Pet?, pet: Pet, before: State, after: State, tx: Tx) -> Bool {
  earlier = was else return true
  if tx.role >= groomer_role and pet.profile.kind == earlier.profile.kind { return true }
  visit = before.visit_of(id) else return true
  required = after.required_for(pet.profile.kind)
  tx.role >= groomer_role
    and visit.stage is not :drying(_)
    and vaccination.due(required, pet.vaccinations, visit.slot.day.date).is_empty()
}
