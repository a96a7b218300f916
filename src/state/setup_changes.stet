// How the salon's setup and its members' roles may change. Only the rules call these.
part of state

fn has_same_setup(before: State, after: State) -> Bool {
  // A new table won't compile until it's listed here. If it isn't setup, it needs rules of its own.
  State {
    groomers,
    required_vaccines,
    pets: _,
    bookings: _,
    cages,
    incompatible,
    hours,
    uses_hours,
  } = after

  groomers.all_changes(before.groomers, (_, _, _) => false)
    and required_vaccines.all_changes(before.required_vaccines, (_, _, _) => false)
    and cages.all_changes(before.cages, (_, was, now) => was?.capacity == now?.capacity)
    and incompatible == before.incompatible
    and hours.all_changes(before.hours, (_, _, _) => false)
    and uses_hours == before.uses_hours
}

fn has_had_no_hours(before: State, after: State) -> Bool {
  not before.uses_hours and after.hours.all_changes(before.hours, (_, _, now) => now is none)
}

fn are_roles_allowed(tx: Tx) -> Bool {
  tx.members.new_roles().all(given => tx.role >= manager_role and given.role < manager_role)
}

fn are_groomers_open(after: State, tx: Tx) -> Bool {
  after.groomers.all().keys().all(id => not is_closed(tx, id))
}
