// Owners' pets.
part of state

const max_pets_per_owner = 200

pub type PetName = Text
  where not it.is_blank() and it.size <= 200, "must be 1 to 200 bytes, and not blank"

pub data Pet { owner: Text, name: PetName, profile: Profile }

pub data PetIndexes { owner: store.Index<Text> }

pub PetIndexes is store.Indexes<Text, Pet> {
  fn add_keys(edit self, _id: Text, pet: Pet) { @owner.add(pet.owner) }
}

// Returns the new pet, and its id.
pub fn State.add_pet(edit self, edit tx: Tx, name: PetName, profile: Profile) -> (Text, Pet) {
  if @pets.count_by(it => it.owner, tx.user_id) >= max_pets_per_owner {
    fail error.conflict(
      "an owner can have at most {max_pets_per_owner} pets",
      code: "too_many_pets",
    )
  }

  id = tx.new_id()
  pet = Pet { owner: tx.user_id, name, profile }
  @pets.insert(id, pet)
  (id, pet)
}
