// The stored data, and the rules that every change has to follow. The tables are private, so routes
// reach them only through the methods in this module's parts.
part state/access
part state/accounts
part state/booking_changes
part state/bookings
part state/cages
part state/free_times
part state/groomers
part state/holds
part state/hours
part state/moves
part state/pet_changes
part state/pets
part state/replanning
part state/safety
part state/service
part state/setup_changes
part state/vaccinations
part state/visits

import error
import time { Date }
import zone { Zone }
import server/http
import server/members
import server/saved_state { Tx }
import server/store
import server/verbs
import ./abilities { Abilities }
import ./animal { BodySize, Handling, Kind, Profile, ProfileEdit }
import ./cage { Cage, Capacity, Incompatible, Occupant }
import ./hours { Hours }
import ./label { Label }
import ./schedule { Slot }
import ./vaccination { max_vaccines, Records, Vaccines }

pub type State {
  groomers: store.Table<Text, Abilities> = store.Table(),          // by member id
  required_vaccines: store.Table<Text, Vaccines> = store.Table(),  // by the name of a Kind
  pets: store.Table<Text, Pet, store.InMemory, PetIndexes> = store.Table(),
  bookings: store.Table<Text, Booking, store.InMemory, BookingIndexes> = store.Table(),
  cages: store.Table<Text, Cage> = store.Table(),  // by name
  incompatible: Incompatible = [],
  hours: store.Table<Text, Hours> = store.Table(),  // by member id
  uses_hours: Bool = false,  // Hours have been entered at some time, though none may be left.
}

pub State is store.Tables

pub const database = saved_state.Database<State>.new()

pub State is saved_state.Stored {
  keeps_members = true

  // This runs after every change, whichever route made it. If a rule is broken, nothing is saved.
  // One with a `proved require` is also proved of every route. The rules' bodies are in
  // state/setup_changes.stet, pet_changes.stet and booking_changes.stet, but the list stays here,
  // where `stet review` looks for it.
  fn rules(before: State, after: State, edit tx: Tx) {
    kept_setup = tx.keeps_rule(
      "only the manager changes the salon's setup",
      tx.role >= manager_role or has_same_setup(before, after),
    )
    proved require kept_setup

    kept_in_use = tx.keeps_rule(
      "hours are in use for good once any have been entered",
      after.uses_hours or has_had_no_hours(before, after),
    )
    proved require kept_in_use

    // Every other rule trusts the roles. A proof doesn't know that a change starts with none set.
    tx.guard_rule(
      "only the manager changes a role, and to no more than groomer",
      are_roles_allowed(tx),
    )

    // This is how the change leaves its author, so the last manager can't be closed either.
    tx.guard_rule(
      "a closed account changes nothing, and nobody closes their own",
      not is_closed(tx, tx.user_id),
    )

    // Only a manager closes an account or enters abilities. A booking's groomer has abilities.
    tx.guard_rule(
      "a closed account has no abilities",
      tx.role < manager_role or are_groomers_open(after, tx),
    )

    kept_own_pets = tx.keeps_rule(
      "a pet is registered by its owner, and changed by them or by staff",
      all_pets(before, after, (_, was, pet) => is_allowed_pet_author(was, pet, tx)),
    )
    proved require kept_own_pets

    kept_records = tx.keeps_rule(
      "only staff record or remove a vaccination",
      all_pets(before, after, (_, was, pet) => is_allowed_record(was, pet, tx)),
    )
    proved require kept_records

    kept_needs = tx.keeps_rule(
      "only the manager takes a handling need off a pet",
      all_pets(before, after, (_, was, pet) => is_allowed_handling(was, pet, tx)),
    )
    proved require kept_needs

    kept_kinds = tx.keeps_rule(
      "only staff change a pet's kind",
      all_pets(before, after, (_, was, pet) => is_allowed_kind(was, pet, tx)),
    )
    proved require kept_kinds

    kept_corrections = tx.keeps_rule(
      "a change of coat or size by staff marks a pet as corrected, and then only staff make one",
      all_pets(before, after, (_, was, pet) => is_allowed_correction(was, pet, tx)),
    )
    proved require kept_corrections

    kept_versions = tx.keeps_rule(
      "a pet's version counts the changes of its kind, coat, size or needs",
      all_pets(before, after, (_, was, pet) => is_allowed_version(was, pet)),
    )
    proved require kept_versions

    kept_visits = tx.keeps_rule(
      "during a visit only staff change a pet, and its kind only if it's vaccinated and uncaged",
      all_pets(
        before,
        after,
        (id, was, pet) => is_allowed_in_visit(id, was, pet, before, after, tx),
      ),
    )
    proved require kept_visits

    kept_own_bookings = tx.keeps_rule(
      "a booking is made by the pet's owner, and changed by them or by staff",
      all_bookings(before, after, (_, was, now) => is_allowed_booking_author(was, now, after, tx)),
    )
    proved require kept_own_bookings

    kept_steps = tx.keeps_rule(
      "a visit's steps are taken in order, by those who may take them",
      all_bookings(before, after, (_, was, now) => is_allowed_step(was, now, tx)),
    )
    proved require kept_steps

    kept_groomers = tx.keeps_rule(
      "a groomer gets a booking only by accepting it, and loses it only for a reason",
      all_bookings(before, after, (_, was, now) => is_allowed_groomer(was, now, after, tx)),
    )
    proved require kept_groomers

    kept_holds = tx.keeps_rule(
      "with hours in use a new booking is held, and a hold is gained or lost only for a reason",
      all_bookings(before, after, (id, was, now) => {
        is_allowed_hold(was, now, after, tx) or is_allowed_move(id, before, after, tx)
      }),
    )
    proved require kept_holds

    kept_times = tx.keeps_rule(
      "only staff move an appointment, and it's as long as its pet needs",
      all_bookings(before, after, (id, was, now) => {
        is_allowed_time(was, now, after, tx.now) or is_allowed_move(id, before, after, tx)
      }),
    )
    proved require kept_times

    // A proof doesn't know that a moment lies within the day that a time zone gives it.
    tx.guard_rule(
      "a booking's day changes only to the one on which it starts",
      all_bookings(before, after, (_, was, now) => is_allowed_day(was, now)),
    )

    // These are in state/safety.stet. They are proved, and never run.
    if not tx.skips_proof {
      proved require if before.is_safe() { after.is_safe() }
      proved require if before.is_safe() { is_handled_by_the_qualified(before, after, tx.user_id) }
      proved require if before.is_safe() and tx.role < groomer_role {
        only_cancels_or_follows_pet(before, after)
      }

      proved require admits_only_the_vaccinated(before, after, tx.now)
      proved require if before.is_safe() { keeps_what_was_checked(before, after) }
      proved require if before.is_safe() { cages_together_only_the_vaccinated(before, after) }
    }
  }
}
