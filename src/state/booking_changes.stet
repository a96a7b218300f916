// How a booking may change, and for whom. `was` is none for a new booking. The rules ask these
// about every change. No route calls them, so a slip in a route can't change its rule too.
part of state

// Whether no booking was removed, and each that was added or edited passes the test.
inline fn all_bookings(
  before: State,
  after: State,
  passes: fn(Text, Booking?, Booking) -> Bool,
) -> Bool {
  after.bookings.all_changes(before.bookings, (id, was, now) => {
    now is some(booking) and passes(id, was, booking)
  })
}

fn is_allowed_booking_author(was: Booking?, booking: Booking, after: State, tx: Tx) -> Bool {
  earlier =
    was else return booking.owner == tx.user_id and after.pets.get(booking.pet)?.owner == tx.user_id
  earlier.pet == booking.pet
    and earlier.owner == booking.owner
    and writer_for(tx).may_see(earlier.owner)
}

type Taker = owner_or_staff | staff | its_groomer | nobody

// Who may take a booking from one stage to another.
table taker_of(stage: Stage, next: Stage) -> Taker {
  :booked                | :canceled   => :owner_or_staff
  :booked                | :checked_in => :its_groomer
  :checked_in            | :bathed     => :its_groomer
  :bathed or :drying(_)  | :drying(_)  => :its_groomer
  :drying(_)             | :bathed     => :staff
  :checked_in or :bathed | :finished   => :staff
  _                      | _           => :nobody
}

// Roles are kept apart from bookings, so being named on one doesn't show that a member is staff.
fn is_by_groomer(groomer: Text?, tx: Tx) -> Bool {
  groomer == tx.user_id and tx.role >= groomer_role
}

fn is_allowed_step(was: Booking?, booking: Booking, tx: Tx) -> Bool {
  earlier = was else return booking.stage is :booked
  if earlier.stage == booking.stage { return true }
  match taker_of(earlier.stage, booking.stage) {
    :owner_or_staff => tx.user_id == earlier.owner or tx.role >= groomer_role
    :staff => tx.role >= groomer_role
    :its_groomer => is_by_groomer(earlier.groomer, tx) and booking.groomer == earlier.groomer
    :nobody => false
  }
}

// A booking passes from one groomer to another only by having none in between. `after` is the salon
// as the change leaves it.
fn is_allowed_groomer(was: Booking?, booking: Booking, after: State, tx: Tx) -> Bool {
  earlier = was else return booking.groomer is none
  if earlier.groomer == booking.groomer { return true }
  if not earlier.is_open() { return false }
  groomer = earlier.groomer else return is_by_groomer(booking.groomer, tx)
  booking.groomer is none and may_lose(groomer, earlier, booking, after, tx)
}

// An owner's news about their pet can cost it its groomer in the last two ways.
fn may_lose(groomer: Str, earlier: Booking, booking: Booking, after: State, tx: Tx) -> Bool {
  is_by_groomer(groomer, tx)
    or tx.role >= manager_role
    or booking.slot.ends > earlier.slot.ends
    or not after.is_qualified_for(groomer, booking)
}

// Apart from a move, only the manager's change holds a booking that was uncovered, since only new
// hours retry one.
fn is_allowed_hold(was: Booking?, booking: Booking, after: State, tx: Tx) -> Bool {
  earlier = was else return booking.held_for is not none or not after.uses_hours
  if earlier.held_for == booking.held_for { return true }
  if booking.held_for is not none and booking.slot.starts < tx.now { return false }
  groomer = earlier.held_for else return earlier.groomer is not none or tx.role >= manager_role
  booking.groomer is not none
    or booking.stage is :canceled
    or may_lose(groomer, earlier, booking, after, tx)
}

// Apart from a move, only an appointment's length changes, to follow its pet's size.
fn is_allowed_time(was: Booking?, booking: Booking, after: State, now: Moment) -> Bool {
  slot = booking.slot
  if was?.slot == slot { return true }
  earlier = was else return now <= slot.starts and fits_pet(booking, after)
  earlier.is_open()
    and slot.day == earlier.slot.day
    and slot.starts == earlier.slot.starts
    and fits_pet(booking, after)
}

fn fits_pet(booking: Booking, after: State) -> Bool {
  after.pets.get(booking.pet) is some(pet)
    and booking.slot.ends == booking.slot.starts + schedule.length(pet.profile.size)
}

fn is_allowed_day(was: Booking?, booking: Booking) -> Bool {
  earlier = was else return true
  slot = booking.slot
  slot.day == earlier.slot.day or slot.day.starts <= slot.starts < slot.day.ends
}

// A move is by staff, and changes only the time and the hold of one open booking. It may leave the
// time as it was. A pet in the salon keeps the day that its vaccinations were checked for.
fn is_allowed_move(id: Str, before: State, after: State, tx: Tx) -> Bool {
  was = before.bookings.get(id) else return false
  booking = after.bookings.get(id) else return false
  tx.role >= groomer_role
    and was.is_open()
    and booking.stage == was.stage
    and booking.groomer == was.groomer
    and tx.now <= booking.slot.starts
    and fits_pet(booking, after)
    and (if was.is_in_salon() {
      booking.slot.day == was.slot.day
    } else {
      booking.cover() is not none or not after.uses_hours
    })
    and after.bookings.all_changes(before.bookings, (changed, _, _) => changed == id)
}
