// The groomers, and what each is qualified for.
part of state

pub fn State.set_abilities(edit self, groomer_id: Str, abilities: Abilities) {
  @groomers.put(groomer_id, abilities)
}

pub fn State.remove_groomer(edit self, groomer_id: Str) {
  if not @groomers.has(groomer_id) { fail error.not_found() }
  @groomers.remove(groomer_id)
}

pub fn State.all_groomers(self) -> List<(Text, Abilities)> { @groomers.all().to_list() }
