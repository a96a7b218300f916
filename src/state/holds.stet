// The search for a groomer who is available, to hold a booking for.
part of state

// The open bookings that the groomer has accepted or that are held for them, and overlap the slot.
fn State.clashes(self, groomer_id: Str, slot: Slot) -> List<Text> {
  claim every id in result { @is_clash(id, groomer_id, slot) }
  claim if @bookings_match_pets() {
    every id: Text {
      if @is_clash(id, groomer_id, slot) { result.has(id) }
    }
  }

  nearby = @starting_between(groomer_id, slot.starts - schedule.max_length, slot.ends)

  // No open booking is long enough to start any earlier and still overlap.
  prove if @bookings_match_pets() {
    every id: Text {
      if @bookings.row(id) is some(other) and other.is_open() {
        other.slot.ends <= other.slot.starts + schedule.max_length
      }
    }
  }

  var found = List<Text>()
  for done, id in nearby {
    invariant every key: Text {
      found.has(key) == (nearby[..done].has(key) and @is_clash(key, groomer_id, slot))
    }

    if slot.clashes_with(@known_booking(id).slot) { found.push(id) }
  }

  found
}

fn State.starting_between(self, groomer_id: Str, earliest: Moment, limit: Moment) -> List<Text> {
  claim every id in result {
    @bookings.row(id) is some(booking) and booking.is_with(groomer_id)
  }

  claim every id: Text {
    if @bookings.row(id) is some(booking)
        and booking.is_with(groomer_id)
        and earliest <= booking.slot.starts < limit {
      result.has(id)
    }
  }

  @bookings
    .all_by(it => it.groomer_time)
    .from((groomer_id, earliest.micros()))
    .before((groomer_id, limit.micros()))
    .keys()
}

spec fn State.is_clash(self, id: Str, groomer_id: Str, slot: Slot) -> Bool {
  @bookings.row(id) is some(other)
    and other.is_with(groomer_id)
    and schedule.overlap(slot, other.slot)
}

fn State.is_busy(self, groomer_id: Str, slot: Slot, except: Str?) -> Bool {
  @clashes(groomer_id, slot).any(id => except != id)
}

// Whether the groomer is qualified for the animal, and works then. They may still be busy.
fn State.suits(self, groomer_id: Str, animal: Profile, slot: Slot, salon_zone: Zone) -> Bool {
  @groomers.read(groomer_id, listed => listed.shortfall(animal) is none) == true
    and @hours.read(groomer_id, hours => hours.covers(slot, salon_zone)) == true
}

// The groomers who have hours, by fewest abilities and then smallest id. Holding time in this order
// keeps specialists free.
fn State.roster(self) -> List<Text> {
  claim every id: Text { result.has(id) == (@hours.row(id) is not none) }
  claim if @only_groomers_have_hours() {
    every i in 0..result.size {
      every j in i..result.size { @is_no_broader(result[i], result[j]) }
    }
  }

  @hours.all().keys().sorted_by(id => @rank(id))
}

fn State.rank(self, groomer_id: Str) -> (Int, Text) {
  listed = @groomers.get(groomer_id) else panic("a groomer's hours go when their abilities do")
  (listed.breadth(), groomer_id)
}

// A booking that's `moving` doesn't stand in its own way.
fn State.first_available(
  self,
  roster: [Text],
  animal: Profile,
  slot: Slot,
  salon_zone: Zone,
  moving: Str? = none,
) -> Text? {
  claim if result is some(chosen) {
    @groomers.row(chosen) is some(has) and abilities.is_qualified(has, animal)
  }

  claim if @bookings_match_pets() and result is some(chosen) {
    roster.has(chosen) and @is_available(chosen, animal, slot, salon_zone, moving)
  }

  claim if result is some(chosen) {
    any at in 0..roster.size {
      roster[at] == chosen and every i in 0..at {
        not @is_available(roster[i], animal, slot, salon_zone, moving)
      }
    }
  }

  claim if result is none {
    every id in roster { not @is_available(id, animal, slot, salon_zone, moving) }
  }

  roster.first_where(
    id => @suits(id, animal, slot, salon_zone) and not @is_busy(id, slot, except: moving)
  )
}

// Whom to hold a new booking for, or one that's `moving`. It's nobody until hours are in use.
fn State.choose_groomer(
  self,
  animal: Profile,
  slot: Slot,
  salon_zone: Zone,
  moving: Str? = none,
) -> Text? {
  claim if @is_safe() {
    succeeds
      == (not @uses_hours
        or any groomer: Text { @is_available(groomer, animal, slot, salon_zone, moving) })
  }

  claim if @is_safe() and succeeds and result is some(groomer) {
    @is_first_choice(groomer, animal, slot, salon_zone, moving)
  }

  chosen = @first_available(@roster(), animal, slot, salon_zone, moving)
  if @uses_hours and chosen is none {
    fail error.conflict("no groomer is available at that time", code: "no_groomer_free")
  }

  chosen
}
