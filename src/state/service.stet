// What the desk has to say yes to. One that refused everything would keep every rule in
// safety.stet, so `take_booking`, `move_booking`, `accept`, `check_in`, `put_in_cage` and
// `edit_pet` claim to succeed in these cases.
part of state

// The booking is open and nobody has accepted it, and the groomer is qualified for it and free
// then.
spec fn State.is_on_offer_to(self, groomer: Str, id: Str, salon_zone: Zone) -> Bool {
  @bookings.row(id) is some(booking)
    and booking.is_open()
    and booking.groomer is none
    and @groomers.row(groomer) is some(has)
    and @pets.row(booking.pet) is some(pet)
    and abilities.is_qualified(has, pet.profile)
    and @is_free_for(groomer, id, booking, salon_zone)
}

// The groomer has no other booking then. If they have hours, it's within a shift or its pet is
// here.
spec fn State.is_free_for(self, groomer: Str, id: Str, booking: Booking, salon_zone: Zone) -> Bool {
  (if @hours.row(groomer) is some(hours) {
    booking.is_in_salon() or hours.covers(booking.slot, salon_zone)
  })
    and every key: Text {
      if key != id and @bookings.row(key) is some(other) and other.is_with(groomer) {
        not schedule.overlap(booking.slot, other.slot)
      }
    }
}

spec fn State.is_available(
  self,
  groomer: Str,
  animal: Profile,
  slot: Slot,
  salon_zone: Zone,
  moving: Str?,
) -> Bool {
  @groomers.row(groomer) is some(has)
    and abilities.is_qualified(has, animal)
    and @hours.row(groomer) is some(hours)
    and hours.covers(slot, salon_zone)
    and every key: Text {
      if moving != key and @bookings.row(key) is some(other) and other.is_with(groomer) {
        not schedule.overlap(slot, other.slot)
      }
    }
}

// The groomer is available, and nobody else who is has fewer abilities.
spec fn State.is_first_choice(
  self,
  groomer: Str,
  animal: Profile,
  slot: Slot,
  salon_zone: Zone,
  moving: Str?,
) -> Bool {
  @is_available(groomer, animal, slot, salon_zone, moving) and every other: Text {
    if @is_available(other, animal, slot, salon_zone, moving) { @is_no_broader(groomer, other) }
  }
}

spec fn State.is_no_broader(self, groomer: Str, other: Str) -> Bool {
  @groomers.row(groomer) is some(has)
    and @groomers.row(other) is some(other_has)
    and has.breadth() <= other_has.breadth()
}

// The booking is open, its pet could be booked at that time, and someone is free if it needs them.
// A pet in the salon stays on its day.
spec fn State.is_movable(self, id: Str, starts: Moment, now: Moment, salon_zone: Zone) -> Bool {
  @bookings.row(id) is some(booking)
    and booking.is_open()
    and @pets.row(booking.pet) is some(pet)
    and schedule.slot_at(salon_zone, starts, pet.profile.size, now) is some(slot)
    and (if booking.is_in_salon() { slot.day.date == booking.slot.day.date })
    and (every key: Text {
      if key != id and @bookings.row(key) is some(other) and other.pet == booking.pet {
        not other.is_open() or other.slot.day.date != slot.day.date
      }
    })
    and if booking.groomer is some(groomer) {
      @is_free_for(groomer, id, Booking { ..booking, slot }, salon_zone)
    } else {
      booking.is_in_salon() or not @uses_hours or any groomer: Text {
        @is_available(groomer, pet.profile, slot, salon_zone, moving: id)
      }
    }
}

spec fn State.is_asked_by_its_groomer(self, id: Str, tx: Tx) -> Bool {
  tx.role >= groomer_role and @bookings.row(id)?.groomer == tx.user_id
}

// It's the booking's day, and its pet has every vaccination and isn't here already.
spec fn State.is_fit_to_enter(self, id: Str, now: Moment, salon_zone: Zone) -> Bool {
  @bookings.row(id) is some(booking)
    and booking.stage is :booked
    and booking.slot.day.starts <= now < booking.slot.day.ends
    and @is_vaccinated_on_date(id, booking.slot.day.date)
    and @is_vaccinated_on_date(id, salon_zone.to_local(now).date)
    and every key: Text {
      if @bookings.row(key) is some(other) and other.pet == booking.pet { not other.is_in_salon() }
    }
}

// The pet has had its bath, and the cage has room for it and nothing that it can't share with.
// If the cage isn't empty, none of them has a vaccination due.
spec fn State.has_place_for(self, id: Str, name: Str) -> Bool {
  @bookings.row(id) is some(booking)
    and booking.stage is :bathed
    and @pets.row(booking.pet) is some(pet)
    and @cages.row(name) is some(found)
    and cage.is_safe(found, @incompatible)
    and not found.occupants.has(id)
    and found.used() + cage.units(pet.profile.size) <= found.capacity
    and every key, other in found.occupants {
      not @incompatible.has((pet.profile.kind, other.kind))
        and not @incompatible.has((other.kind, pet.profile.kind))
        and @is_vaccinated_on_booking_day(id)
        and @is_vaccinated_on_booking_day(key)
    }
}

// The new description keeps the pet's needs, and is of its present version if it does more than add
// some. If the pet is here, it's out of its cage, and has the vaccinations that its new kind needs.
spec fn State.is_safe_correction(
  self,
  id: Str,
  profile: Profile,
  seen_version: Int?,
  now: Moment,
  salon_zone: Zone,
) -> Bool {
  required = @required_vaccines.row(profile.kind.name) else []
  @pets.row(id) is some(pet)
    and (every need in pet.profile.handling { profile.handling.has(need) })
    and (seen_version == pet.version
      or (profile.kind == pet.profile.kind
        and profile.coat == pet.profile.coat
        and profile.size == pet.profile.size))
    and every key: Text {
      if @bookings.row(key) is some(visit) and visit.pet == id and visit.is_in_salon() {
        visit.stage is not :drying(_)
          and if profile.kind != pet.profile.kind {
            vaccination.is_covered(required, pet.vaccinations, visit.slot.day.date)
              and vaccination.is_covered(required, pet.vaccinations, salon_zone.to_local(now).date)
          }
      }
    }
}
