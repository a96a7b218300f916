// The stored data, and the rules that every change has to follow. The tables are private, so routes
// reach them only through the methods in this module's parts.
part state/pets

import error
import server/saved_state { Tx }
import server/store
import ./animal { Profile }

pub type State { pets: store.Table<Text, Pet, store.InMemory, PetIndexes> = store.Table() }

pub State is store.Tables

pub const database = saved_state.Database<State>.new()

pub State is saved_state.Stored {
  keeps_members = true

  // This runs after every change, whichever route made it. If a rule is broken, nothing is saved.
  fn rules(before: State, after: State, edit tx: Tx) {
    // A new table won't compile until it's listed here.
    State { pets } = after

    own_pets = pets.all_new_values(before.pets, pet => pet.owner, owner => owner == tx.user_id)
    kept_own_pets = tx.keeps_rule("a pet belongs to whoever registered it", own_pets)
    proved require kept_own_pets
  }
}
