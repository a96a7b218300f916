// The hours that the manager has entered for each groomer.
part of state

pub fn State.hours_of(self, _: Staff, groomer_id: Str) -> Hours? { @hours.get(groomer_id) }

pub fn State.set_hours(edit self, tx: Tx, groomer_id: Str, hours: Hours) {
  require_role(tx, manager_role)
  if not @groomers.has(groomer_id) { fail error.not_found() }
  @hours.put(groomer_id, hours)
  @uses_hours = true
}
