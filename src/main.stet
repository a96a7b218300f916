// The front desk of a pet grooming salon. routes/ has the HTTP API, and state.stet has the data.
//
// What must never happen, and what stops it:
// - A groomer has a pet that they aren't qualified for, or two bookings that overlap, whether held
//   or accepted. `State.is_safe` rules that out, and is proved for every route.
// - With hours in use, a booking is taken that nobody is available for. `State.rules` requires a
//   hold, and `State.take_booking` claims that it's for a groomer who is available.
// - A pet's handling need is dropped by anyone but the manager. `State.rules` refuses that.
// - An owner changes a pet's kind, or a coat or size that staff have corrected. `State.rules`
//   refuses those too.
// - Staff undo a change to a pet by sending an older form. `State.rules` has each change raise the
//   pet's version, and `State.edit_pet` claims that they can only add needs without the present
//   one.
// - A cage holds too much, or a pair that can't share. `State.is_safe` rules that out too.
// - A pet is put in a cage with another while either has a vaccination due.
//   `cages_together_only_the_vaccinated` is proved for every route.
// - A pet is handled by someone who isn't its groomer, or a booking skips a step or is given away.
//   The rules in state/booking_changes.stet are proved for every route.
// - An owner moves a booking, or a move changes another booking or the day of a pet in the salon.
//   `is_allowed_move` is one of those rules.
// - A pet is let in without a vaccination that it needs that day, or once it's in becomes a kind
//   whose vaccinations it lacks. `admits_only_the_vaccinated` and `keeps_what_was_checked` are
//   proved for every route. They go by the booking's saved day, so `State.check_in` and
//   `State.edit_pet` claim the same of today's date.
// - An owner does more to their booking than cancel it or change its pet.
//   `only_cancels_or_follows_pet` is proved for every route.
// - An owner changes another's pet or booking, or anyone but the manager changes the salon's setup
//   or a role. `State.rules` refuses those.
// - A closed account acts or keeps a booking, or the last manager's is closed. server/members shuts
//   it out, and `State.rules` checks each change. Only `State.close_account` closes one, and it
//   claims that the caller is a manager who stays open.
// - A closed account's bookings go on taking groomers' time. `State.close_account` claims to cancel
//   all that are still `booked`.
// - An owner sees another's pet or booking. The tables are private, and state/access.stet gives out
//   their rows. privacy.stet has a proof that refusals reveal nothing, and a test of every route.
// - Owners' bookings stop the manager from closing an account or changing a groomer. `State.replan`
//   limits how many bookings those changes try to hold, and routes/limits.stet gives them the time
//   that it takes to release any number. Bookings stop before they fill the memory. The scripts in
//   test/ and slow/ flood the diary to test that.
// - A request that's safe is refused. state/service.stet says when the main ones have to succeed.

import cores
import settings
import system
import tzdata
import server/auth
import server/config
import server/http
import server/members
import server/saved_state
import ./privacy
import ./routes/accounts
import ./routes/bookings
import ./routes/cages
import ./routes/groomers
import ./routes/hours
import ./routes/pets
import ./routes/vaccinations
import ./routes/visits
import ./state { database, groomer_role, manager_role }

claim never uses members.disable except [state.State.close_account]

fn add_routes(edit router: http.Router<Text>) {
  accounts.add_routes(edit router)
  bookings.add_routes(edit router)
  cages.add_routes(edit router)
  groomers.add_routes(edit router)
  hours.add_routes(edit router)
  pets.add_routes(edit router)
  vaccinations.add_routes(edit router)
  visits.add_routes(edit router)
  router.health("/healthz", () => true)
}

fn sign_in(request: http.SignInRequest) -> auth.SignIn<Text> {
  members.identify_caller(request, database.members())
}

pub fn main() {
  system.private_file_modes()  // so that this machine's other users can't read what it saves
  host = settings.host("HOST") else "127.0.0.1"
  port = settings.port("PORT") else 8080

  // This has no default, since the wrong zone would check vaccinations against the wrong day.
  salon_zone = settings.parsed("TIME_ZONE", tzdata.load, "a time zone, such as Europe/Paris")
    else fail settings.invalid("TIME_ZONE", "set it to the salon's time zone, such as Europe/Paris")
  http_config = http.Config { max_body: 65_536, logged_params: ["id"], staff_role: groomer_role }

  // Check the settings first, since opening the data may upgrade it, and that can't be undone.
  http_config.validate(host)
  with saved_state.Store = database.open(), settings.Given = settings.give(salon_zone) {
    members.add_admin_from_env("MANAGER_NAME", "MANAGER_PASSWORD", database, role: manager_role)
    cores.each(config.core_count(port), _ => {
      http.serve(
        host,
        port,
        http_config,
        sign_in,
        http.coded_errors,
        add_routes,
        store: database.upkeep(),
      )
    })
  }
}
