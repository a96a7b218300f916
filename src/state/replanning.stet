// Taking bookings from their groomers when plans change, and holding them afresh.
part of state

// Trying to hold a booking may take a look at every groomer who has hours. This is the most such
// looks that one of the manager's changes takes, which is enough for 50 groomers and 1,000
// bookings.
const max_looks = 50_000

// Which bookings one of the manager's changes tries to hold afresh.
type Retry = those_lost | all_uncovered

// Each of the manager's changes ends with this. `lost` is in the order of `bookings_with`.
fn State.replan(edit self, lost: [Text], retry: Retry, now: Moment, salon_zone: Zone) {
  @release(lost)
  @hold_afresh(@earliest_to_retry(lost, retry, now), now, salon_zone)
}

// As many as may be tried of those that haven't started, by earliest start and then smallest id.
fn State.earliest_to_retry(self, lost: [Text], retry: Retry, now: Moment) -> List<Text> {
  claim if retry is :those_lost {
    every id in result { lost.has(id) }
  }

  max_tries = max_looks.ceil_div(max(@hours.size(), 1))
  match retry {
    // The index has these too, but perhaps among a flood of others.
    :those_lost => lost.filter(id => not @known_booking(id).has_started(now)).first_items(max_tries)
    :all_uncovered =>
      @bookings.all_by(it => it.uncovered_booked).from(now.micros()).limit(max_tries).keys()
  }
}

// The manager must be able to take an ability away at once, so the groomer loses the bookings that
// needed it.
fn State.release_unqualified(edit self, groomer_id: Str, now: Moment, salon_zone: Zone) {
  claim every key: Text {
    is_at_most_replanned((old @bookings).row(key), @bookings.row(key), now)
  }

  claim if (old self).is_otherwise_safe() and (old self).others_are_qualified(groomer_id) {
    @is_safe()
  }

  claim every key: Text {
    if @bookings.row(key) is some(booking) and booking.is_with(groomer_id) { @is_well_matched(key) }
  }

  claim every key: Text {
    if (old @bookings).row(key) is some(was) and not was.is_with(groomer_id) {
      @bookings.row(key) == was
    }
  }

  ids = @bookings_with(groomer_id)
  var lost = List<Text>()
  for done, id in ids {
    invariant every key: Text {
      lost.has(key) == (ids[..done].has(key) and not @is_well_matched(key))
    }

    if not @is_qualified_for(groomer_id, @known_booking(id)) { lost.push(id) }
  }

  @replan(lost, :those_lost, now, salon_zone)
}

spec fn State.others_are_qualified(self, groomer_id: Str) -> Bool {
  every id: Text {
    @is_well_matched(id) or (@bookings.row(id) is some(booking) and booking.is_with(groomer_id))
  }
}

// What a change to a groomer does to a booking: if it's open, it may be released and held afresh.
spec fn is_at_most_replanned(before: Booking?, after: Booking?, time: Moment) -> Bool {
  was = before else return after is none
  after is some(now)
    and now.pet == was.pet
    and now.owner == was.owner
    and now.stage == was.stage
    and now.slot == was.slot
    and (now.groomer == was.groomer or (now.groomer is none and was.is_open()))
    and (now.held_for == was.held_for or now.held_for is none or time <= was.slot.starts)
}

// Fits the pet's open bookings to its new description. Returns those that have lost their groomer
// or their hold, by earliest start and then smallest id.
fn State.refit_bookings(edit self, writer: Viewer, pet_id: Str, size: BodySize) -> List<Text> {
  claim if writer.is_staff { succeeds }
  claim every key: Text { asks_no_more((old @bookings).row(key), @bookings.row(key)) }
  claim if succeeds {
    every key: Text {
      if (old @bookings).row(key) is some(was) and was.pet == pet_id and was.is_open() {
        writer.may_see(was.owner) and @has_refitted(old self, key, size, result.has(key))
      } else {
        @bookings.row(key) == (old @bookings).row(key) and not result.has(key)
      }
    }
  }

  var lost = List<Text>()
  ids = @bookings.all_with_key(it => it.open_for_pet, pet_id).keys()
  for done, id in ids {
    invariant every key: Text { asks_no_more((old @bookings).row(key), @bookings.row(key)) }
    invariant every i in 0..done { @has_refitted(old self, ids[i], size, lost.has(ids[i])) }
    invariant every i in 0..done {
      (old @bookings).row(ids[i]) is some(was) and writer.may_see(was.owner)
    }

    invariant every key: Text {
      ids[..done].has(key) or (@bookings.row(key) == (old @bookings).row(key) and not lost.has(key))
    }

    var booking = @booking(writer, id)
    slot = booking.slot.resized_for(size)

    // A groomer only agreed to the time that it took then, and may have another booking after it.
    if booking.cover() is some(groomer)
        and (slot.ends > booking.slot.ends or not @is_qualified_for(groomer, booking)) {
      booking = booking.released()
      lost.push(id)
    }

    booking.slot = slot
    @bookings.put(id, booking)
  }

  lost.sorted_by(id => (@known_booking(id).slot.starts, copy id))
}

// The booking fits its pet. If it's lost there's a reason, and if not its groomer is the same.
spec fn State.has_refitted(self, before: State, id: Str, size: BodySize, is_lost: Bool) -> Bool {
  before.bookings.row(id) is some(was)
    and @bookings.row(id) is some(now)
    and now.is_timed_for(size)
    and @is_well_matched(id)
    and if is_lost {
      was.cover() is not none and (now.slot.ends > was.slot.ends or not before.is_well_matched(id))
    } else {
      now.groomer == was.groomer and now.held_for == was.held_for
    }
}

// What refitting does to a booking: it may become uncovered, and can only get longer if so.
spec fn asks_no_more(before: Booking?, after: Booking?) -> Bool {
  was = before else return after is none
  after is some(now)
    and now.pet == was.pet
    and now.owner == was.owner
    and now.stage == was.stage
    and now.slot.day == was.slot.day
    and now.slot.starts == was.slot.starts
    and (now.cover() is none
      or (now.groomer == was.groomer
        and now.held_for == was.held_for
        and now.slot.ends <= was.slot.ends))
}

fn Booking.released(self) -> Booking { Booking { ..self, groomer: none, held_for: none } }

// Takes these bookings from their groomers, whether they were accepted or held.
fn State.release(edit self, ids: [Text]) {
  claim if (old self).is_otherwise_safe() { @is_otherwise_safe() }
  claim every key: Text {
    was = (old @bookings).row(key)
    @bookings.row(key) == if ids.has(key) { was.map(row => row.released()) } else { was }
  }

  for id in ids { @bookings.put(id, @known_booking(id).released()) }
}

// Tries to hold each of these uncovered bookings in turn, so the first has the first choice.
fn State.hold_afresh(edit self, ids: [Text], now: Moment, salon_zone: Zone) {
  claim if (old self).is_safe() { @is_safe() }
  claim every key: Text {
    at_most_gains_hold((old @bookings).row(key), @bookings.row(key), now)
  }

  claim every key: Text {
    ids.has(key) or @bookings.row(key) == (old @bookings).row(key)
  }

  claim every key: Text {
    if (old self).is_well_matched(key) { @is_well_matched(key) }
  }

  roster = @roster()
  for id in ids { @try_to_hold(id, roster, now, salon_zone) }
}

// The booking stays uncovered if nobody is available, or it's too late to hold time for it.
fn State.try_to_hold(edit self, id: Str, roster: [Text], now: Moment, salon_zone: Zone) {
  claim if (old self).is_safe() { @is_safe() }
  claim at_most_gains_hold((old @bookings).row(id), @bookings.row(id), now)
  claim @is_well_matched(id)
  claim @bookings.differs_only_at(old @bookings, id)

  booking = @known_booking(id)
  if not booking.is_uncovered() { panic("a booking is released before it's held afresh") }
  if booking.has_started(now) { return }
  animal = @pet_of(booking).profile
  held_for = @first_available(roster, animal, booking.slot, salon_zone) else return
  @bookings.put(id, Booking { ..booking, held_for })
}

// What trying to hold a booking does to it: it may gain a hold, if its start hasn't passed.
spec fn at_most_gains_hold(before: Booking?, after: Booking?, time: Moment) -> Bool {
  was = before else return after is none
  after is some(now)
    and (now == was or (Booking { ..now, held_for: none } == was and time <= was.slot.starts))
}
