// Who may see and do what.
part of state

// These are the roles of server/members, where a higher one includes the lower ones.
pub const owner_role = 0
pub const groomer_role = 1
pub const manager_role = 2

// The callers of routes that aren't for owners.
pub type Staff = http.Staff<Text>
pub type Manager = verbs.HasRole<Text, manager_role>
