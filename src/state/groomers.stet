// The groomers, what each is qualified for, and which bookings they have.
part of state

pub fn State.set_abilities(
  edit self,
  tx: Tx,
  groomer_id: Str,
  abilities: Abilities,
  salon_zone: Zone,
) {
  require_role(tx, manager_role)
  if is_closed(tx, groomer_id) {
    fail error.conflict("that member's account is closed", code: "account_closed")
  }

  @groomers.put(groomer_id, abilities)
  @release_unqualified(groomer_id, tx.now, salon_zone)
}

pub fn State.remove_groomer(edit self, tx: Tx, groomer_id: Str, salon_zone: Zone) {
  require_role(tx, manager_role)
  if not @groomers.has(groomer_id) { fail error.not_found() }
  @let_go(groomer_id, tx.now, salon_zone)
}

fn State.let_go(edit self, groomer_id: Str, now: Moment, salon_zone: Zone) {
  @groomers.remove(groomer_id)
  @hours.remove(groomer_id)
  @release_unqualified(groomer_id, now, salon_zone)
}

pub fn State.all_groomers(self) -> List<(Text, Abilities)> { @groomers.all().to_list() }

// Gives the booking to the groomer whom the change is for.
pub fn State.accept(edit self, tx: Tx, id: Str, salon_zone: Zone) {
  claim if tx.role >= groomer_role and (old self).is_on_offer_to(tx.user_id, id, salon_zone) {
    succeeds and @bookings.row(id)?.groomer == tx.user_id
  }

  claim if succeeds and (old self).is_safe() {
    (old self).is_on_offer_to(tx.user_id, id, salon_zone)
  }

  require_role(tx, groomer_role)
  var booking = @booking(writer_for(tx), id)
  abilities = @groomers.get(tx.user_id)
    else fail error.forbidden("you have no abilities as a groomer", code: "not_a_groomer")
  if not booking.is_open() { fail wrong_stage(booking.stage) }
  if booking.groomer is not none {
    fail error.conflict("the booking already has a groomer", code: "already_accepted")
  }

  if abilities.shortfall(@pet_of(booking).profile) is some(lack) { fail not_qualified(lack) }

  if @is_busy(tx.user_id, booking.slot, except: id) {
    fail error.conflict("you have another booking at that time", code: "groomer_busy")
  }

  if @is_off_shift(tx.user_id, booking, salon_zone) {
    fail error.conflict("the booking isn't within one of your shifts", code: "off_shift")
  }

  booking.held_for = none
  booking.groomer = tx.user_id
  @bookings.put(id, booking)
}

fn not_qualified(lack: abilities.Shortfall) -> error.Error {
  reason: error.Sentence = match lack {
    :coat(coat) => "you aren't qualified for the coat: {coat}"
    :size(size) => "you aren't qualified for the size: {size}"
    :handling(need) => "you aren't qualified for the handling: {need}"
  }

  error.conflict(reason, code: "not_qualified")
}

// Leaves the booking for another groomer, even in the middle of a visit.
pub fn State.withdraw(edit self, tx: Tx, id: Str, salon_zone: Zone) {
  require_role(tx, groomer_role)
  booking = @booking(writer_for(tx), id)
  if not booking.is_open() { fail wrong_stage(booking.stage) }
  if tx.role < manager_role and booking.held_for != tx.user_id { require_groomer_of(booking, tx) }
  withdrawn_from = booking.cover() else return
  @release([id])
  others = @roster().filter(groomer_id => groomer_id != withdrawn_from)
  @try_to_hold(id, others, tx.now, salon_zone)
}

// The code and the rule on losing a booking both call this, so only its claim would notice a slip.
fn State.is_qualified_for(self, groomer_id: Str, booking: Booking) -> Bool {
  claim result
    == (@groomers.row(groomer_id) is some(has)
      and @pets.row(booking.pet) is some(pet)
      and abilities.is_qualified(has, pet.profile))

  @groomers.get(groomer_id) is some(listed) and listed.shortfall(@pet_of(booking).profile) is none
}

// The open bookings that the groomer has accepted, or that are held for them, by earliest start
// and then smallest id.
fn State.bookings_with(self, groomer_id: Str) -> List<Text> {
  claim every id: Text {
    result.has(id) == (@bookings.row(id) is some(booking) and booking.is_with(groomer_id))
  }

  @bookings.all_by(it => it.groomer_time).under(groomer_id).keys()
}
