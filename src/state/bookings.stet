// Making and canceling bookings.
part of state

const max_bookings_per_owner = 10_000

// `drying` holds the cage's name. A pet that's taken out is `bathed` again.
pub type Stage = booked | checked_in | bathed | drying(Text) | finished | canceled

pub fn Stage.word(self) -> Literal {
  match self {
    :booked => "booked"
    :checked_in => "checked_in"
    :bathed => "bathed"
    :drying(_) => "drying"
    :finished => "finished"
    :canceled => "canceled"
  }
}

// `owner` is the pet's, which never changes. `groomer` is none until one accepts the booking.
// Meanwhile `held_for` may name a groomer whose time is kept for it.
pub data Booking {
  pet: Text,
  owner: Text,
  slot: Slot,
  groomer: Text? = none,
  stage: Stage = :booked,
  held_for: Text? = none,
} where held_for is none or (groomer is none and stage is :booked)

// The code and the safety rules both call these two, so only their claims would notice a slip.
pub fn Booking.is_open(self) -> Bool {
  claim result == (@stage is :booked | :checked_in | :bathed | :drying(_))

  @stage is not :finished | :canceled
}

fn Booking.is_in_salon(self) -> Bool {
  claim result == (@stage is :checked_in | :bathed | :drying(_))

  @is_open() and @stage is not :booked
}

// Whether the booking takes the groomer's time.
spec fn Booking.is_with(self, groomer_id: Str) -> Bool {
  @is_open() and (@groomer == groomer_id or @held_for == groomer_id)
}

// The groomer who has accepted the booking, or whom it's held for.
fn Booking.cover(self) -> Text? {
  claim every id: Text { (result == id) == (@groomer == id or @held_for == id) }

  @groomer else @held_for
}

fn Booking.is_uncovered(self) -> Bool { @is_open() and @cover() is none }

fn Booking.has_started(self, now: Moment) -> Bool { @stage is not :booked or @slot.starts < now }

pub data BookingIndexes {
  time: store.Index<(Date, Moment)>,
  owner: store.Index<(Text, Date, Moment)>,
  open_for_pet: store.Index<Text>,
  groomer_time: store.Index<(Text, Int)>,  // A proof can't follow a range of Moments here.
  uncovered: store.Index<(Date, Moment)>,
  uncovered_booked: store.Index<Int>,  // the starts of those that are uncovered and still `booked`
}

pub BookingIndexes is store.Indexes<Text, Booking> {
  fn add_keys(edit self, _id: Text, booking: Booking) {
    @time.add((booking.slot.day.date, booking.slot.starts))
    @owner.add((booking.owner, booking.slot.day.date, booking.slot.starts))
    if booking.is_open() { @open_for_pet.add(booking.pet) }
    if booking.is_uncovered() { @uncovered.add((booking.slot.day.date, booking.slot.starts)) }
    if booking.is_uncovered() and booking.stage is :booked {
      @uncovered_booked.add(booking.slot.starts.micros())
    }

    if booking.is_open() and booking.cover() is some(groomer) {
      @groomer_time.add((groomer, booking.slot.starts.micros()))
    }
  }
}

// Returns the new booking's id.
pub fn State.book(edit self, edit tx: Tx, pet_id: Str, starts: Moment, salon_zone: Zone) -> Text {
  pet = @pet(writer_for(tx), pet_id)
  if pet.owner != tx.user_id {
    fail error.forbidden("only its owner can book for a pet", code: "not_your_pet")
  }

  slot = @slot_for(pet_id, pet.profile.size, starts, tx.now, salon_zone)
  if @bookings.all_by(it => it.owner).under(pet.owner).count() >= max_bookings_per_owner {
    fail error.conflict(
      "an owner can make at most {max_bookings_per_owner} bookings",
      code: "too_many_bookings",
    )
  }

  id = tx.new_id()
  @take_booking(id, Booking { pet: pet_id, owner: pet.owner, slot }, pet.profile, salon_zone)
  id
}

// The slot for a new booking of the pet's, or for the one that's `moving`.
fn State.slot_for(
  self,
  pet_id: Str,
  size: BodySize,
  starts: Moment,
  now: Moment,
  salon_zone: Zone,
  moving: Str? = none,
) -> Slot {
  slot = schedule.slot_at(salon_zone, starts, size, now) else fail error.bad_request(
    "an appointment has to start within the next two years",
    code: "bad_time",
  )
  if @is_booked_on(pet_id, slot.day.date, except: moving) {
    fail error.conflict("the pet already has a booking that day", code: "already_booked")
  }

  slot
}

fn State.is_booked_on(self, pet_id: Str, date: Date, except: Str?) -> Bool {
  claim result == any id: Text {
    except != id
      and @bookings.row(id) is some(booking)
      and booking.pet == pet_id
      and booking.is_open()
      and booking.slot.day.date == date
  }

  ids = @bookings.all_with_key(it => it.open_for_pet, pet_id).keys()
  ids.any(id => except != id and @bookings.read(id, booking => booking.slot.day.date) == date)
}

// The booking has passed every check but the one for a groomer.
fn State.take_booking(edit self, id: Str, booking: Booking, animal: Profile, salon_zone: Zone) {
  claim if (old self).is_safe() {
    succeeds
      == (not old @uses_hours or any groomer: Text {
        (old self).is_available(groomer, animal, booking.slot, salon_zone, moving: none)
      })
  }

  claim if (old self).is_safe() and @uses_hours and succeeds {
    @bookings.row(id)?.held_for is some(chosen)
      and (old self).is_first_choice(chosen, animal, booking.slot, salon_zone, moving: none)
  }

  held_for = @choose_groomer(animal, booking.slot, salon_zone)
  @bookings.insert(id, Booking { ..booking, held_for })
}

pub fn State.cancel(edit self, tx: Tx, id: Str) {
  booking = @booking(writer_for(tx), id)
  if booking.stage is not :booked { fail wrong_stage(booking.stage) }
  @bookings.put(id, Booking { ..booking, stage: :canceled, held_for: none })
}

// The booking once its owner's account is closed. If they'd accepted it themselves, they lose it.
fn Booking.abandoned(self) -> Booking {
  groomer = if @groomer == @owner { none } else { @groomer }
  Booking { ..self, stage: :canceled, groomer, held_for: none }
}

// Cancels each of the owner's bookings that's still `booked`.
fn State.cancel_bookings_of(edit self, owner: Str) {
  claim if (old self).is_safe() { @is_safe() }
  claim every key: Text {
    was = (old @bookings).row(key)
    @bookings.row(key)
      == if was is some(row) and row.owner == owner and row.stage is :booked {
        row.abandoned()
      } else {
        was
      }
  }

  ids = @bookings.all_by(it => it.owner).under(owner).keys()
  for done, id in ids {
    invariant every key: Text {
      was = (old @bookings).row(key)
      @bookings.row(key)
        == if ids[..done].has(key) and was is some(row) and row.stage is :booked {
          row.abandoned()
        } else {
          was
        }
    }

    booking = @known_booking(id)
    if booking.stage is :booked { @bookings.put(id, booking.abandoned()) }
  }
}

// For an id that's known to be a booking's. One that a caller sent goes through `State.booking`.
fn State.known_booking(self, id: Str) -> Booking {
  @bookings.get(id) else panic("bookings are never removed")
}

fn State.pet_of(self, booking: Booking) -> Pet {
  @pets.get(booking.pet) else panic("pets are never removed")
}

fn wrong_stage(stage: Stage) -> error.Error {
  error.conflict(
    "that can't be done while the booking's stage is {stage.word()}",
    code: "wrong_stage",
  )
}
