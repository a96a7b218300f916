// The routes for bookings.
import error
import json { Json }
import settings
import time { Date }
import zone { Zone }
import server/config
import server/http { Created, Request, Response, SignedIn }
import server/saved_state { Tx }
import server/verbs { Verbs }
import ../label { Label }
import ../state { database, Staff, State, Viewer, viewer_for, writer_for }
import ./paging { PageSize }

pub fn add_routes(edit router: http.Router<Text>) {
  router.write("POST /bookings", add)
  router.read("GET /bookings", list)
  router.read("GET /bookings/:id", show)
  router.write("POST /bookings/:id/cancel", cancel)
  router.write("POST /bookings/:id/move", move)
  router.write("POST /bookings/:id/accept", accept)
  router.write("POST /bookings/:id/withdraw", withdraw)
}

pub data BookingView {
  id: Text,
  pet: Text,
  owner: Text,
  day: Date,
  starts: Moment,
  ends: Moment,
  groomer: Text?,
  held_for: Text?,
  stage: Text,
  cage: Text?,
  vaccinations_due: List<Label>,
}

BookingView is Json { writes_null = true }

fn view_of(state: State, viewer: Viewer, id: Str) -> BookingView {
  booking = state.booking(viewer, id)
  BookingView {
    id,
    pet: booking.pet,
    owner: booking.owner,
    day: booking.slot.day.date,
    starts: booking.slot.starts,
    ends: booking.slot.ends,
    groomer: booking.groomer,
    held_for: booking.held_for,
    stage: "{booking.stage.word()}",
    cage: if booking.stage is :drying(name) { name } else { none },
    vaccinations_due: if booking.is_open() {
      state.vaccinations_due(viewer, booking.pet, booking.slot.day.date)
    } else {
      []
    },
  }
}

// A change to a booking is answered with the booking as it now is.
pub fn changed(state: State, tx: Tx, id: Str) -> Response {
  http.json_of(200, view_of(state, writer_for(tx), id))
}

data BookingForm is Json { pet: Text, starts: Moment }

// Bookings stop this many bytes before the memory is full. The manager's changes need the room, to
// take away or cancel thousands of them at once.
const memory_kept_for_manager = 32 << 20

fn add(caller: SignedIn<Text>, request: Request, form: BookingForm) -> Response {
  salon_zone = settings.Given<Zone>.get()

  // The memory is measured out here, since a change can't ask about it. The refusal comes last, so
  // that a repeated Idempotency-Key gets its first answer, and a booking that's wrong in another
  // way is told so. Failing discards the booking.
  has_room = config.has_memory_for_growth(memory_kept_for_manager)
  database.write(request, caller, (state, tx) => {
    id = state.book(edit tx, form.pet, form.starts, salon_zone)
    if not has_room {
      fail error.new(507, "there's no room to save it", code: "memory")
    }

    Created(view_of(state, writer_for(tx), id)).respond()
  })
}

data BookingsWanted is http.Query {
  day: Date?,
  uncovered: Bool = false,
  from: Text = "",
  limit: PageSize = 50,
}

data BookingPage { bookings: List<BookingView>, next: Text? }
BookingPage is Json { writes_null = true }

fn list(caller: SignedIn<Text>, request: Request, wanted: BookingsWanted) -> BookingPage {
  database.read(request, state => page_for(state, caller, wanted))
}

fn page_for(state: State, caller: SignedIn<Text>, wanted: BookingsWanted) -> BookingPage {
  claim if succeeds {
    every booking in result.bookings { booking.owner == caller.id or caller.role >= 1 }
  }

  viewer = viewer_for(caller)
  page = state.booking_ids(viewer, wanted.day, wanted.uncovered, wanted.from, wanted.limit)
  BookingPage { bookings: page.items.map(id => view_of(state, viewer, id)), next: page.next }
}

fn show(caller: SignedIn<Text>, request: Request, id: Str) -> BookingView {
  database.read(request, state => view_for(state, caller, id))
}

// privacy.stet's proof covers this, so put any new logic here and not in the handler.
pub fn view_for(state: State, caller: SignedIn<Text>, id: Str) -> BookingView {
  view_of(state, viewer_for(caller), id)
}

fn cancel(caller: SignedIn<Text>, request: Request, id: Str) -> Response {
  database.write(request, caller, (state, tx) => {
    state.cancel(tx, id)
    changed(state, tx, id)
  })
}

data MoveForm is Json { starts: Moment }

fn move(caller: Staff, request: Request, id: Str, form: MoveForm) -> Response {
  salon_zone = settings.Given<Zone>.get()
  database.write(request, caller, (state, tx) => {
    state.move_booking(tx, id, form.starts, salon_zone)
    changed(state, tx, id)
  })
}

fn accept(caller: Staff, request: Request, id: Str) -> Response {
  salon_zone = settings.Given<Zone>.get()
  database.write(request, caller, (state, tx) => {
    state.accept(tx, id, salon_zone)
    changed(state, tx, id)
  })
}

fn withdraw(caller: Staff, request: Request, id: Str) -> Response {
  salon_zone = settings.Given<Zone>.get()
  database.write(request, caller, (state, tx) => {
    state.withdraw(tx, id, salon_zone)
    changed(state, tx, id)
  })
}
