// The vaccinations that the salon requires, and those that each pet has had.
part of state

pub fn State.required_for(self, kind: Kind) -> Vaccines {
  claim result == (@required_vaccines.row(kind.name) else [])

  @required_vaccines.get(kind.name) else []
}

pub fn State.set_required(edit self, tx: Tx, kind: Kind, vaccines: Vaccines) {
  require_role(tx, manager_role)
  @required_vaccines.put(kind.name, vaccines)
}

// Returns the pet as it now is. The date replaces any earlier one, so that a slip can be corrected.
pub fn State.record_vaccination(
  edit self,
  tx: Tx,
  pet_id: Str,
  vaccine: Label,
  last_day: Date,
) -> Pet {
  require_role(tx, groomer_role)
  var pet = @pet(writer_for(tx), pet_id)
  pet.vaccinations[vaccine] = last_day
  if pet.vaccinations.size > max_vaccines {
    fail error.conflict(
      "a pet can have at most {max_vaccines} vaccinations",
      code: "too_many_vaccinations",
    )
  }

  @pets.put(pet_id, pet)
  pet
}

pub fn State.remove_vaccination(edit self, tx: Tx, pet_id: Str, vaccine: Label) {
  require_role(tx, groomer_role)
  var pet = @pet(writer_for(tx), pet_id)
  _ = error.found(pet.vaccinations.swap_remove(vaccine))
  @pets.put(pet_id, pet)
}

// The required vaccinations that the pet lacks on that day, going by today's records. The three
// functions below all ask this, and differ in who is asking and about which day.
fn State.due_on(self, pet: Pet, day: Date) -> List<Label> {
  vaccination.due(@required_for(pet.profile.kind), pet.vaccinations, day)
}

// A reply asks about any day, but only of a pet that the viewer may see.
pub fn State.vaccinations_due(self, viewer: Viewer, pet_id: Str, day: Date) -> List<Label> {
  claim if succeeds {
    @pets.row(pet_id) is some(pet) and (viewer.is_staff or pet.owner == viewer.id)
  }

  @due_on(@pet(viewer, pet_id), day)
}

// A refusal that lets the desk tell the owner which ones to get.
pub data VaccinationsDue { vaccines: List<Label> }

// Check-in asks about both the booking's day and today, and so does a change of kind during a
// visit.
fn State.require_vaccinated(self, pet: Pet, booking: Booking, now: Moment, salon_zone: Zone) {
  // The two dates differ if the pet has stayed overnight, or the time zone has been changed.
  day = max(booking.slot.day.date, salon_zone.to_local(now).date)
  vaccines = @due_on(pet, day)
  if not vaccines.is_empty() { fail VaccinationsDue { vaccines } }
}

// A cage asks about the booking's day alone. Its pet passed the check at the door, but its records
// or the requirements may have changed since.
fn State.must_dry_alone(self, id: Str) -> Bool {
  claim result == not @is_vaccinated_on_booking_day(id)

  booking = @known_booking(id)
  not @due_on(@pet_of(booking), booking.slot.day.date).is_empty()
}
