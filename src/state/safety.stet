// What's true of the salon after every change. `State.rules` has this proved for every route.
part of state

spec fn State.is_safe(self) -> Bool { @groomers_are_qualified() and @is_otherwise_safe() }

// This much still holds between taking an ability away and releasing the bookings that needed it.
spec fn State.is_otherwise_safe(self) -> Bool {
  @bookings_match_pets()
    and @nobody_is_double_booked()
    and @only_groomers_have_hours()
    and @pets_have_one_visit_at_a_time()
    and @cages_are_safe()
    and @cages_match_bookings()
}

pub proof fn a_new_salon_is_safe() { claim State {}.is_safe() }

// Without this, two appointments could pass as apart by being too short, and a booking could tell
// one owner which vaccinations another's pet lacks.
spec fn State.bookings_match_pets(self) -> Bool {
  every id: Text {
    if @bookings.row(id) is some(booking) {
      @pets.row(booking.pet) is some(pet)
        and booking.owner == pet.owner
        and if booking.is_open() { booking.is_timed_for(pet.profile.size) }
    }
  }
}

spec fn Booking.is_timed_for(self, size: BodySize) -> Bool {
  @slot.ends == @slot.starts + schedule.length(size)
}

spec fn State.groomers_are_qualified(self) -> Bool {
  every id: Text { @is_well_matched(id) }
}

spec fn State.is_well_matched(self, id: Str) -> Bool {
  if @bookings.row(id) is some(booking) and booking.is_open() and booking.cover() is some(groomer) {
    @groomers.row(groomer) is some(has)
      and @pets.row(booking.pet) is some(pet)
      and abilities.is_qualified(has, pet.profile)
  }
}

spec fn State.nobody_is_double_booked(self) -> Bool {
  every a: Text, b: Text {
    if a != b
        and @bookings.row(a) is some(first)
        and @bookings.row(b) is some(second)
        and first.cover() is some(groomer)
        and first.is_with(groomer)
        and second.is_with(groomer) {
      not schedule.overlap(first.slot, second.slot)
    }
  }
}

spec fn State.only_groomers_have_hours(self) -> Bool {
  every id: Text {
    if @hours.row(id) is not none { @uses_hours and @groomers.row(id) is not none }
  }
}

spec fn State.pets_have_one_visit_at_a_time(self) -> Bool {
  every a: Text, b: Text {
    if a != b
        and @bookings.row(a) is some(first)
        and @bookings.row(b) is some(second)
        and first.pet == second.pet {
      not (first.is_in_salon() and second.is_in_salon())
    }
  }
}

spec fn State.cages_are_safe(self) -> Bool {
  every name: Text {
    if @cages.row(name) is some(found) { cage.is_safe(found, @incompatible) }
  }
}

// Without this, a cage could pass as safe by leaving a pet out, or by having its size wrong.
spec fn State.cages_match_bookings(self) -> Bool {
  every name: Text, id: Text {
    listed = @cages.row(name)?.occupants.get(id)
    if @bookings.row(id) is some(booking) and booking.stage is :drying(place) and place == name {
      @pets.row(booking.pet) is some(pet)
        and listed == Occupant { kind: pet.profile.kind, size: pet.profile.size }
    } else {
      listed is none
    }
  }
}

// Whoever lets a pet in, bathes it or puts it in a cage is qualified for it. This is the harm that
// the rules on steps and groomers are there to prevent, said without them.
spec fn is_handled_by_the_qualified(before: State, after: State, member: Str) -> Bool {
  every id: Text {
    if after.bookings.row(id) is some(booking)
        and is_handling(before.bookings.row(id)?.stage else :booked, booking.stage) {
      after.groomers.row(member) is some(has)
        and after.pets.row(booking.pet) is some(pet)
        and abilities.is_qualified(has, pet.profile)
    }
  }
}

// Getting a pet out of its cage or sending it home calls for no skill.
spec fn is_handling(stage: Stage, next: Stage) -> Bool {
  next != stage
    and (next is :checked_in | :drying(_) or (next is :bathed and stage is not :drying(_)))
}

// All that an owner can do to a booking once it's made. They can cancel it before check-in. If they
// change its pet's description, its length may change too, and it may lose its groomer or its hold
// and be held afresh.
spec fn only_cancels_or_follows_pet(before: State, after: State) -> Bool {
  every id: Text {
    if before.bookings.row(id) is some(was) {
      after.bookings.row(id) is some(now)
        and (now.stage == was.stage or (was.stage is :booked and now.stage is :canceled))
        and now.slot.day == was.slot.day
        and now.slot.starts == was.slot.starts
        and (now.groomer == was.groomer or now.groomer is none)
        and if after.pets.row(was.pet)?.profile == before.pets.row(was.pet)?.profile {
          now.slot == was.slot
            and now.groomer == was.groomer
            and (now.held_for == was.held_for or now.stage is :canceled)
        }
    }
  }
}

// Each pet that a change lets in is covered on its booking's day, and it's that day now.
spec fn admits_only_the_vaccinated(before: State, after: State, now: Moment) -> Bool {
  every id: Text {
    if after.bookings.row(id) is some(booking)
        and booking.is_in_salon()
        and not (before.bookings.row(id) is some(was) and was.is_in_salon()) {
      day = booking.slot.day
      day.starts <= now < day.ends
        and after.pets.row(booking.pet) is some(pet)
        and vaccination.is_covered(
          after.required_vaccines.row(pet.profile.kind.name) else [],
          pet.vaccinations,
          day.date,
        )
    }
  }
}

// The booking's pet has every vaccination that it needs on that date, whatever the booking's day.
spec fn State.is_vaccinated_on_date(self, id: Str, date: Date) -> Bool {
  @bookings.row(id) is some(booking)
    and @pets.row(booking.pet) is some(pet)
    and vaccination.is_covered(
      @required_vaccines.row(pet.profile.kind.name) else [],
      pet.vaccinations,
      date,
    )
}

spec fn State.is_vaccinated_on_booking_day(self, id: Str) -> Bool {
  @bookings.row(id) is some(booking) and @is_vaccinated_on_date(id, booking.slot.day.date)
}

// For as long as a pet stays in the salon, it's still the animal and the day that were checked. If
// it becomes another kind, it passes that kind's check too.
spec fn keeps_what_was_checked(before: State, after: State) -> Bool {
  every id: Text {
    if before.bookings.row(id) is some(was)
        and was.is_in_salon()
        and before.pets.row(was.pet) is some(pet) {
      after.bookings.row(id) is some(booking)
        and booking.pet == was.pet
        and booking.slot.day == was.slot.day
        and (after.pets.row(was.pet)?.profile.kind == pet.profile.kind
          or after.is_vaccinated_on_date(id, was.slot.day.date))
    }
  }
}

// Whenever a change puts a pet in a cage with another, both are covered on their bookings' days.
spec fn cages_together_only_the_vaccinated(before: State, after: State) -> Bool {
  every a: Text, b: Text {
    if a != b
        and after.bookings.row(a) is some(first)
        and after.bookings.row(b) is some(second)
        and first.stage is :drying(_)
        and first.stage == second.stage
        and before.bookings.row(a)?.stage != first.stage {
      after.is_vaccinated_on_booking_day(a) and after.is_vaccinated_on_booking_day(b)
    }
  }
}
