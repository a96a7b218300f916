// Limits that the routes of several modules share.
import server/http

// For the manager's changes that take bookings away. Owners decide how many there are, and all have
// to go at once. Without a time limit of its route's own, a change is stopped after a second's
// work.
pub const replanning = http.Options { time_limit: 60s }
