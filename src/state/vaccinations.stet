// The vaccinations that the salon requires, and those that each pet has had.
part of state

pub fn State.required_for(self, kind: Kind) -> Vaccines {
  claim result == (@required_vaccines.row(kind.name) else [])

  @required_vaccines.get(kind.name) else []
}

pub fn State.set_required(edit self, tx: Tx, kind: Kind, vaccines: Vaccines) {
  require_role(tx, manager_role)
  @required_vaccines.put(kind.name, vaccines)
}

// Returns the pet as it now is. The date replaces any earlier one, so that a slip can be corrected.
pub fn State.record_vaccination(
  edit self,
  tx: Tx,
  pet_id: Str,
  vaccine: Label,
  last_day: Date,
) -> Pet {
  require_role(tx, groomer_role)
  var pet = @pet(writer_for(tx), pet_id)
  pet.vaccinations[vaccine] = last_day
  if pet.vaccinations.size > max_vaccines {
    fail error.conflict(
      "a pet can have at most {max_vaccines} vaccinations",
      code: "too_many_vaccinations",
    )
  }

  @pets.put(pet_id, pet)
  pet
}

pub fn State.remove_vaccination(edit self, tx: Tx, pet_id: Str, vaccine: Label) {
  require_role(tx, groomer_role)
  var pet = @pet(writer_for(tx), pet_id)
  _ = error.found(pet.vaccinations.swap_remove(vaccine))
  @pets.put(pet_id, pet)
}

// What the pet would be turned away for on that day, going by today's records.
pub fn State.vaccinations_due(self, viewer: Viewer, pet_id: Str, day: Date) -> List<Label> {
  claim if succeeds {
    @pets.row(pet_id) is some(pet) and (viewer.is_staff or pet.owner == viewer.id)
  }

  pet = @pet(viewer, pet_id)
  vaccination.due(@required_for(pet.profile.kind), pet.vaccinations, day)
}

// A refusal that lets the desk tell the owner which ones to get.
pub data VaccinationsDue { vaccines: List<Label> }

// A pet has to pass this as it's checked in, and again if its kind changes during the visit.
fn State.require_vaccinated(self, pet: Pet, booking: Booking, now: Moment, salon_zone: Zone) {
  // The two dates differ if the pet has stayed overnight, or the time zone has been changed.
  day = max(booking.slot.day.date, salon_zone.to_local(now).date)
  vaccines = vaccination.due(@required_for(pet.profile.kind), pet.vaccinations, day)
  if not vaccines.is_empty() { fail VaccinationsDue { vaccines } }
}
