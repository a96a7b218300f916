// Proves that asking for a pet or a booking tells an owner nothing about anyone else's, even
// whether it exists. Nothing calls this code.
import error
import time { Date }
import zone { Zone }
import server/http { SignedIn }
import ./routes/bookings
import ./routes/hours
import ./routes/pets
import ./state { State }

type Outcome<T> = replied(T) | refused(error.Error)

// A refusal can give a secret away too, so it's compared like a reply.
fn outcome<T>(reply: fn() -> T fails error.Error) -> Outcome<T> {
  :replied(reply() catch refusal { return :refused(refusal) })
}

pub fn pet_reply_ignores_others(
  one: State,
  other: State,
  owner: SignedIn<Text>,
  id: Str,
) -> ProofOnly<Bool> fails nothing {
  claim result

  in_one = outcome(() => pets.view_for(one, owner, id))
  in_other = outcome(() => pets.view_for(other, owner, id))
  proof_only(if owner.role == 0 and one.agrees_for(other, owner.id) { identical(in_one, in_other) })
}

pub fn booking_reply_ignores_others(
  one: State,
  other: State,
  owner: SignedIn<Text>,
  id: Str,
) -> ProofOnly<Bool> fails nothing {
  claim result

  in_one = outcome(() => bookings.view_for(one, owner, id))
  in_other = outcome(() => bookings.view_for(other, owner, id))
  proof_only(if owner.role == 0 and one.agrees_for(other, owner.id) { identical(in_one, in_other) })
}

// Free times are meant to show which time others have taken. But whoever is refused a pet gets the
// same refusal for its free times.
pub fn free_times_hide_others_pets(
  salon: State,
  caller: SignedIn<Text>,
  id: Str,
  day: Date,
  now: Moment,
  salon_zone: Zone,
) -> ProofOnly<Bool> fails nothing {
  claim result

  pet = outcome(() => pets.view_for(salon, caller, id))
  times = outcome(() => hours.free_times_for(salon, caller, id, day, now, salon_zone))
  proof_only(if pet is :refused(refusal) { times is :refused(same) and identical(same, refusal) })
}
