// Who may see and do what.
part of state

// These are the roles of server/members, where a higher one includes the lower ones.
pub const owner_role = 0
pub const groomer_role = 1
pub const manager_role = 2

// The callers of routes that aren't for owners.
pub type Staff = http.Staff<Text>
pub type Manager = verbs.HasRole<Text, manager_role>

// A route's first parameter turns the wrong callers away before their input is read. This tests
// the role again inside the change, where the proof of the rules can see it.
fn require_role(tx: Tx, least: Int) {
  if tx.role < least { fail error.forbidden() }
}

// Who is asking. Only this module can make one, so a route can't ask as someone else.
pub check Viewer { id: Text, is_staff: Bool }

pub fn viewer_for(caller: http.SignedIn<Text>) -> Viewer {
  claim result.id == caller.id and result.is_staff == (caller.role >= 1)

  Viewer { id: caller.id, is_staff: caller.role >= groomer_role }
}

// Who a change is made for.
pub fn writer_for(tx: Tx) -> Viewer {
  claim result.id == tx.user_id and result.is_staff == (tx.role >= 1)

  Viewer { id: tx.user_id, is_staff: tx.role >= groomer_role }
}

fn Viewer.may_see(self, owner: Str) -> Bool { @is_staff or @id == owner }

// Whether two salons have the same pets and bookings of this owner's, and require the same
// vaccinations. All else may differ. This doesn't call `may_see`, or a slip there would change it.
pub spec fn State.agrees_for(self, other: State, owner: Str) -> Bool {
  identical(@required_vaccines, other.required_vaccines)
    and every id: Text {
      if @pets.row(id)?.owner == owner or other.pets.row(id)?.owner == owner {
        identical(@pets.row(id), other.pets.row(id))
      }
    }
    and every id: Text {
      if @bookings.row(id)?.owner == owner or other.bookings.row(id)?.owner == owner {
        identical(@bookings.row(id), other.bookings.row(id))
      }
    }
}

// Someone else's pet gets 404, as if it didn't exist.
pub fn State.pet(self, viewer: Viewer, id: Str) -> Pet {
  claim if succeeds { @pets.row(id) is some(pet) and identical(pet, result) }
  claim succeeds == (@pets.row(id) is some(pet) and (viewer.is_staff or pet.owner == viewer.id))

  if @pets.get(id) is some(pet) and viewer.may_see(pet.owner) { return pet }
  fail error.not_found()
}

// Staff get every pet, and an owner gets their own.
pub fn State.pets_page(self, viewer: Viewer, cursor: Str, limit: Int) -> store.Page<(Text, Pet)> {
  claim every item in result.items {
    @pets.row(item.0) is some(pet)
      and identical(pet, item.1)
      and (viewer.is_staff or pet.owner == viewer.id)
  }

  if viewer.is_staff {
    return @pets.all().page(cursor, limit, (id, pet) => (id, pet))
  }

  @pets.all_with_key(it => it.owner, viewer.id).page(cursor, limit, (id, pet) => (id, pet))
}

// Someone else's booking gets 404 too.
pub fn State.booking(self, viewer: Viewer, id: Str) -> Booking {
  claim if succeeds {
    @bookings.row(id) is some(booking) and identical(booking, result)
  }

  claim succeeds
    == (@bookings.row(id) is some(booking) and (viewer.is_staff or booking.owner == viewer.id))

  if @bookings.get(id) is some(booking) and viewer.may_see(booking.owner) { return booking }
  fail error.not_found()
}

// The bookings that the viewer may see, in the order of their times.
pub fn State.booking_ids(
  self,
  viewer: Viewer,
  day: Date?,
  only_uncovered: Bool,
  cursor: Str,
  limit: Int,
) -> store.Page<Text> {
  claim every id in result.items {
    @bookings.row(id) is some(booking) and (viewer.is_staff or booking.owner == viewer.id)
  }

  if viewer.is_staff {
    var rows = if only_uncovered {
      @bookings.all_by(it => it.uncovered)
    } else {
      @bookings.all_by(it => it.time)
    }

    if day is some(date) { rows = rows.under(date) }
    rows.page(cursor, limit, (id, _) => id)
  } else {
    var rows = @bookings.all_by(it => it.owner).under(viewer.id)
    if day is some(date) { rows = rows.under((viewer.id, date)) }

    // A proof doesn't know which rows a page of an index's range has, so each is tested too.
    rows.page(cursor, limit, (id, booking) => {
      is_wanted = not only_uncovered or booking.is_uncovered()
      if viewer.may_see(booking.owner) and is_wanted { id } else { none }
    })
  }
}

// Only the groomer who has the booking is known to be qualified to handle its pet.
fn require_groomer_of(booking: Booking, tx: Tx) {
  require_role(tx, groomer_role)
  if booking.groomer != tx.user_id {
    fail error.forbidden(
      "only the groomer who accepted the booking can do that",
      code: "not_your_booking",
    )
  }
}
