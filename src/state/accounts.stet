// Closing a member's account.
part of state

// server/members keeps this, and refuses a closed account's tokens and logins.
fn is_closed(tx: Tx, member_id: Str) -> Bool { tx.members.get(member_id)?.disabled == true }

// server/members also refuses a write that's under way when its caller is closed. So of two
// managers who close each other, one stays. A pet of theirs that's in the salon is left for staff.
pub fn State.close_account(edit self, edit tx: Tx, member_id: Str, salon_zone: Zone) {
  claim before members.disable(_, closed, _, _) {
    closed == member_id and closed != (old tx).user_id and (old tx).role >= manager_role
  }

  claim if succeeds {
    every id: Text {
      if @bookings.row(id) is some(booking) { not booking.is_with(member_id) }
    }
  }

  // They keep no time but that of a pet in the salon, and nobody else's booking is canceled.
  claim if succeeds {
    every id: Text {
      if (old @bookings).row(id) is some(was) {
        @bookings.row(id) is some(now)
          and if was.owner == member_id and was.stage is :booked {
            now.stage is :canceled
          } else {
            now.stage == was.stage and (now == was or was.is_with(member_id))
          }
      }
    }
  }

  require_role(tx, manager_role)
  if member_id == tx.user_id {
    fail error.conflict("only another manager can close your account", code: "own_account")
  }

  // This comes first, so that the bookings that they lose as a groomer can have the time it frees.
  @cancel_bookings_of(member_id)
  @let_go(member_id, tx.now, salon_zone)

  // `members.as_staff` wouldn't let one manager close another.
  members.disable(edit tx, member_id, members.allowed_by_app(), database)
}
