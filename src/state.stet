// The stored data, and the rules that every change has to follow. The tables are private, so routes
// reach them only through the methods in this module's parts.
part state/access
part state/accounts
part state/bookings
part state/cages
part state/changes
part state/groomers
part state/holds
part state/hours
part state/moves
part state/pets
part state/safety
part state/service
part state/vaccinations
part state/visits

import error
import time { Date }
import zone { Zone }
import server/http
import server/members
import server/saved_state { Tx }
import server/store
import server/verbs
import ./abilities { Abilities }
import ./animal { BodySize, Kind, Profile }
import ./cage { Cage, Capacity, Incompatible, Occupant }
import ./hours { Hours }
import ./label { Label }
import ./schedule { Slot }
import ./vaccination { max_vaccines, Records, Vaccines }

pub type State {
  groomers: store.Table<Text, Abilities> = store.Table(),          // by member id
  required_vaccines: store.Table<Text, Vaccines> = store.Table(),  // by the name of a Kind
  pets: store.Table<Text, Pet, store.InMemory, PetIndexes> = store.Table(),
  bookings: store.Table<Text, Booking, store.InMemory, BookingIndexes> = store.Table(),
  cages: store.Table<Text, Cage> = store.Table(),  // by name
  incompatible: Incompatible = [],
  hours: store.Table<Text, Hours> = store.Table(),  // by member id
  uses_hours: Bool = false,  // Hours have been entered at some time, though none may be left.
}

pub State is store.Tables

pub const database = saved_state.Database<State>.new()

pub State is saved_state.Stored {
  keeps_members = true

  // This runs after every change, whichever route made it. If a rule is broken, nothing is saved.
  fn rules(before: State, after: State, edit tx: Tx) {
    // A new table won't compile until it's listed here.
    State { groomers, required_vaccines, pets, bookings, cages, incompatible, hours, uses_hours } =
      after

    same_setup = groomers.all_changes(before.groomers, (_, _, _) => false)
      and required_vaccines.all_changes(before.required_vaccines, (_, _, _) => false)
      and cages.all_changes(before.cages, (_, was, now) => was?.capacity == now?.capacity)
      and incompatible == before.incompatible
      and hours.all_changes(before.hours, (_, _, _) => false)
      and uses_hours == before.uses_hours
    kept_setup = tx.keeps_rule(
      "only the manager changes the salon's setup",
      tx.role >= manager_role or same_setup,
    )
    proved require kept_setup

    kept_in_use = tx.keeps_rule(
      "hours are in use for good once any have been entered",
      uses_hours
        or (not before.uses_hours and hours.all_changes(before.hours, (_, _, now) => now is none)),
    )
    proved require kept_in_use

    // Every other rule trusts the roles. A proof doesn't know that a change starts with none set.
    roles_allowed =
      tx.members.new_roles().all(given => tx.role >= manager_role and given.role < manager_role)
    tx.guard_rule("only the manager changes a role, and to no more than groomer", roles_allowed)

    // This is how the change leaves its author, so the last manager can't be closed either.
    tx.guard_rule(
      "a closed account changes nothing, and nobody closes their own",
      not is_closed(tx, tx.user_id),
    )

    // Only a manager closes an account or enters abilities. A booking's groomer has abilities.
    groomers_open = tx.role < manager_role or groomers.all().keys().all(id => not is_closed(tx, id))
    tx.guard_rule("a closed account has no abilities", groomers_open)

    own_pets = pets.all_changes(before.pets, (_, old_pet, new_pet) => {
      pet = new_pet else return false
      if old_pet is some(was) {
        was.owner == pet.owner and writer_for(tx).may_see(was.owner)
      } else {
        pet.owner == tx.user_id
      }
    })

    kept_own_pets =
      tx.keeps_rule("a pet is registered by its owner, and changed by them or by staff", own_pets)
    proved require kept_own_pets

    same_records = pets.all_changes(before.pets, (_, old_pet, new_pet) => {
      pet = new_pet else return false
      if old_pet is some(was) {
        pet.vaccinations == was.vaccinations
      } else {
        pet.vaccinations.is_empty()
      }
    })

    kept_records = tx.keeps_rule(
      "only staff record or remove a vaccination",
      tx.role >= groomer_role or same_records,
    )
    proved require kept_records

    // A groomer can see a pet's coat and size, but has only its record to say that it bites.
    same_needs = pets.all_changes(before.pets, (_, old_pet, new_pet) => {
      was = old_pet else return true
      new_pet is some(pet) and was.profile.handling.all(need => pet.profile.handling.has(need))
    })

    kept_needs = tx.keeps_rule(
      "only the manager takes a handling need off a pet",
      tx.role >= manager_role or same_needs,
    )
    proved require kept_needs

    // The kind decides which vaccinations a pet needs, and what it can share a cage with.
    same_kinds = pets.all_changes(before.pets, (_, old_pet, new_pet) => {
      was = old_pet else return true
      new_pet?.profile.kind == was.profile.kind
    })

    kept_kinds =
      tx.keeps_rule("only staff change a pet's kind", tx.role >= groomer_role or same_kinds)
    proved require kept_kinds

    corrections_stand = pets.all_changes(before.pets, (_, old_pet, new_pet) => {
      pet = new_pet else return false
      was = old_pet else return not pet.is_corrected
      if pet.profile.coat == was.profile.coat and pet.profile.size == was.profile.size {
        pet.is_corrected == was.is_corrected
      } else if tx.role >= groomer_role {
        pet.is_corrected
      } else {
        not was.is_corrected and not pet.is_corrected
      }
    })

    kept_corrections = tx.keeps_rule(
      "a change of coat or size by staff marks a pet as corrected, and then only staff make one",
      corrections_stand,
    )
    proved require kept_corrections

    // If a change left the version alone, a form from before it would pass as up to date.
    versions_follow = pets.all_changes(before.pets, (_, old_pet, new_pet) => {
      pet = new_pet else return false
      was = old_pet else return pet.version == 1
      pet.version == if pet.profile.is_same_as(was.profile) { was.version } else { was.version + 1 }
    })

    kept_versions = tx.keeps_rule(
      "a pet's version counts the changes of its kind, coat, size or needs",
      versions_follow,
    )
    proved require kept_versions

    visits_undisturbed = pets.all_changes(before.pets, (id, old_pet, new_pet) => {
      was = old_pet else return true
      pet = new_pet else return false
      if tx.role >= groomer_role and pet.profile.kind == was.profile.kind { return true }
      visit = before.visit_of(id) else return true
      required = after.required_for(pet.profile.kind)
      tx.role >= groomer_role
        and visit.stage is not :drying(_)
        and vaccination.due(required, pet.vaccinations, visit.slot.day.date).is_empty()
    })

    kept_visits = tx.keeps_rule(
      "during a visit only staff change a pet, and its kind only if it's vaccinated and uncaged",
      visits_undisturbed,
    )
    proved require kept_visits

    own_bookings = bookings.all_changes(before.bookings, (_, old_booking, new_booking) => {
      booking = new_booking else return false
      if old_booking is some(was) {
        was.pet == booking.pet and was.owner == booking.owner and writer_for(tx).may_see(was.owner)
      } else {
        booking.owner == tx.user_id and pets.get(booking.pet)?.owner == tx.user_id
      }
    })

    kept_own_bookings = tx.keeps_rule(
      "a booking is made by the pet's owner, and changed by them or by staff",
      own_bookings,
    )
    proved require kept_own_bookings

    steps_allowed = bookings.all_changes(before.bookings, (_, was, now) => {
      now is some(booking) and is_allowed_step(was, booking, tx)
    })

    kept_steps =
      tx.keeps_rule("a visit's steps are taken in order, by those who may take them", steps_allowed)
    proved require kept_steps

    groomers_allowed = bookings.all_changes(before.bookings, (_, was, now) => {
      now is some(booking) and is_allowed_groomer(was, booking, after, tx)
    })

    kept_groomers = tx.keeps_rule(
      "a groomer gets a booking only by accepting it, and loses it only for a reason",
      groomers_allowed,
    )
    proved require kept_groomers

    holds_allowed = bookings.all_changes(before.bookings, (id, was, now) => {
      now is some(booking)
        and (is_allowed_hold(was, booking, after, tx) or is_allowed_move(id, before, after, tx))
    })

    kept_holds = tx.keeps_rule(
      "with hours in use a new booking is held, and a hold is gained or lost only for a reason",
      holds_allowed,
    )
    proved require kept_holds

    times_allowed = bookings.all_changes(before.bookings, (id, was, now) => {
      now is some(booking)
        and (is_allowed_time(was, booking, after, tx.now) or is_allowed_move(id, before, after, tx))
    })

    kept_times = tx.keeps_rule(
      "only staff move an appointment, and it's as long as its pet needs",
      times_allowed,
    )
    proved require kept_times

    // A proof doesn't know that a moment lies within the day that a time zone gives it.
    days_follow = bookings.all_changes(before.bookings, (_, old_booking, new_booking) => {
      was = old_booking else return true
      slot = new_booking?.slot else return false
      slot.day == was.slot.day or slot.day.starts <= slot.starts < slot.day.ends
    })

    tx.guard_rule("a booking's day changes only to the one on which it starts", days_follow)

    if not tx.skips_proof {
      proved require if before.is_safe() { after.is_safe() }
      proved require if before.is_safe() { is_handled_by_the_qualified(before, after, tx.user_id) }
      proved require if before.is_safe() and tx.role < groomer_role {
        only_cancels_or_follows_pet(before, after)
      }

      proved require admits_only_the_vaccinated(before, after, tx.now)
      proved require if before.is_safe() { keeps_what_was_checked(before, after) }
      proved require if before.is_safe() { cages_together_only_the_vaccinated(before, after) }
    }
  }
}
