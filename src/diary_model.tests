// Two Mondays' bookings, run on both the server and a plain model of hours and held time.
import json
import server/scenarios { kill, start }
import ./desk { Groomer, outcome }
import ./monday
import ./salons { Salon }

type PetNumber = Int where 0 <= it < 6
type Which = Int where 0 <= it < 3  // of the three groomers
type Week = Int where 0 <= it < 2
type Start = Int where 0 <= it < 24  // in tens of minutes after 09:00

// What a pet calls for, or what a groomer can't do.
data Traits { is_large: Bool = false, bites: Bool = false }

type Pattern = full | split | early | late | first_week_off

type Action =
  | book([(PetNumber, Week, Start); 3])
  | close(u8)                        // cancels or finishes one of the open bookings
  | move(u8, (Week, Start)?, Which)  // to that time, or else to its own
  | accept(u8, Which)
  | withdraw(u8, Which?)  // by that groomer, or else by the manager
  | check_in(u8)
  | describe(PetNumber, Traits)
  | restrict(Which, Traits?)  // or lets them go, and takes them on again
  | set_hours(Which, Pattern)
  | crash

// A scene only runs a few times, so each run has to be long enough to get somewhere.
type Actions = [Action; 150]

// The model's times are minutes after the first Monday's midnight.
const minutes_in_week = 7 * 24 * 60

fn minutes_at(week: Int, start_at: Int) -> Int { week * minutes_in_week + 9 * 60 + start_at * 10 }
fn moment(minutes: Int) -> Moment { monday.at("00:00") + 1m * minutes }

// In whole hours.
fn Pattern.shifts(self, week: Int) -> List<(Int, Int)> {
  match self {
    :full => [(9, 14)]
    :split => [(9, 11), (12, 14)]
    :early => [(9, 12)]
    :late => [(11, 14)]
    :first_week_off => if week == 0 { [] } else { [(9, 14)] }
  }
}

data ModelPet { id: Text, traits: Traits = Traits {} }
data ModelGroomer { member: Groomer, cannot_do: Traits = Traits {}, hours: Pattern? = none }

data ModelBooking {
  path: Text = "",
  pet: Int,
  starts: Int,
  groomer: Int? = none,
  held_for: Int? = none,
  is_here: Bool = false,
}

fn ModelBooking.week(self) -> Int { @starts / minutes_in_week }
fn ModelBooking.is_with(self, which: Int) -> Bool { @groomer == which or @held_for == which }
fn ModelBooking.is_uncovered(self) -> Bool { @groomer is none and @held_for is none }

data Diary {
  salon: Salon,
  groomers: List<ModelGroomer>,
  pets: List<ModelPet>,
  open: List<ModelBooking> = [],  // by start and then by id
  uses_hours: Bool = false,
  now: Int = 0,
}

fn Diary.end_of(self, booking: ModelBooking) -> Int {
  booking.starts + if @pets[booking.pet].traits.is_large { 90 } else { 60 }
}

fn Diary.is_qualified(self, which: Int, booking: ModelBooking) -> Bool {
  (limits, needs) = (@groomers[which].cannot_do, @pets[booking.pet].traits)
  not (limits.is_large and needs.is_large) and not (limits.bites and needs.bites)
}

fn Diary.is_on_shift(self, which: Int, booking: ModelBooking) -> Bool {
  hours = @groomers[which].hours else return false
  midnight = booking.week() * minutes_in_week
  hours.shifts(booking.week()).any(((first, last)) => {
    midnight + first * 60 <= booking.starts and @end_of(booking) <= midnight + last * 60
  })
}

// A pet has one booking a day, so only other pets' can be in its way.
fn Diary.is_busy(self, which: Int, booking: ModelBooking) -> Bool {
  @open.any(other => {
    other.pet != booking.pet
      and other.is_with(which)
      and max(other.starts, booking.starts) < min(@end_of(other), @end_of(booking))
  })
}

fn Diary.choice_for(self, booking: ModelBooking, except: Int? = none) -> Int? {
  available = [0, 1, 2].filter(which => {
    except != which
      and @is_qualified(which, booking)
      and @is_on_shift(which, booking)
      and not @is_busy(which, booking)
  })

  available.min_by(which => {
    ModelGroomer { member, cannot_do, .. } = @groomers[which]
    ([cannot_do.is_large, cannot_do.bites].count(is_lacking => not is_lacking), copy member.id)
  })
}

// Takes away all the bookings at these places, and then tries to hold each in turn.
fn Diary.replan(edit self, lost: [Int], except: Int? = none) {
  for at in lost {
    @open[at] = ModelBooking { ..@open[at], groomer: none, held_for: none }
  }

  for at in lost {
    if not @open[at].is_here and @open[at].starts >= @now {
      @open[at].held_for = @choice_for(@open[at], except)
    }
  }
}

fn Diary.places_of(self, is_wanted: fn(ModelBooking) -> Bool) -> List<Int> {
  List.filled_by(@open.size, at => at).filter(at => is_wanted(@open[at]))
}

fn Diary.book(edit self, pet: Int, week: Int, start_at: Int) {
  @expect_free_times(pet, week)
  var booking = ModelBooking { pet, starts: minutes_at(week, start_at) }
  booking.held_for = @choice_for(booking)
  reply = desk.try_to_book(@salon.ann, @pets[pet].id, moment(booking.starts))
  if booking.starts < @now {
    expect outcome(reply) == "400 bad_time"
  } else if @open.any(other => other.pet == pet and other.week() == week) {
    expect outcome(reply) == "409 already_booked"
  } else if @uses_hours and booking.held_for is none {
    expect outcome(reply) == "409 no_groomer_free"
  } else {
    booking.path = "/bookings/{reply.text_at("id")}"
    @open.push(booking)
    @open.sort_by(other => (other.starts, copy other.path))
  }
}

fn Diary.expect_free_times(self, pet: Int, week: Int) {
  free = List
    .filled_by(96, quarter => week * minutes_in_week + quarter * 15)
    .filter(starts => starts >= @now and @choice_for(ModelBooking { pet, starts }) is not none)
  day = ["2027-03-08", "2027-03-15"][week]
  expect @salon.ann.get("/pets/{@pets[pet].id}/free-times?day={day}").json_at("starts")
    == json.encode(free.map(moment))
}

fn Diary.close(edit self, at: Int) {
  step = if @open[at].is_here { "finish" } else { "cancel" }
  expect @salon.manager.post("{@open.remove(at).path}/{step}", "").json_at("held_for") == "null"
}

fn Diary.accept(edit self, at: Int, which: Int) {
  booking = copy @open[at]
  keeps_to_shifts = @groomers[which].hours is not none and not booking.is_here
  answer = @groomers[which].member.try_to("accept", booking.path)
  if booking.groomer is not none {
    expect answer == "409 already_accepted"
  } else if not @is_qualified(which, booking) {
    expect answer == "409 not_qualified"
  } else if @is_busy(which, booking) {
    expect answer == "409 groomer_busy"
  } else if keeps_to_shifts and not @is_on_shift(which, booking) {
    expect answer == "409 off_shift"
  } else {
    expect answer == "200"
    @open[at] = ModelBooking { ..booking, groomer: which, held_for: none }
  }
}

fn Diary.answer_to_move(self, was: ModelBooking, moved: ModelBooking) -> Text {
  if moved.starts < @now { return "400 bad_time" }
  others = @open.filter(other => other.path != was.path)
  if others.any(other => other.pet == was.pet and other.week() == moved.week()) {
    return "409 already_booked"
  }

  if was.groomer is some(which) {
    if @is_busy(which, moved) { return "409 groomer_busy" }
    keeps_to_shifts = @groomers[which].hours is not none and not was.is_here
    if keeps_to_shifts and not @is_on_shift(which, moved) { return "409 off_shift" }
  } else if @uses_hours and not was.is_here and @choice_for(moved) is none {
    return "409 no_groomer_free"
  }

  if was.is_here and moved.week() != was.week() { "409 pet_in_salon" } else { "200" }
}

fn Diary.move(edit self, at: Int, to: (Week, Start)?, mover: Int) {
  starts = if to is some((week, start_at)) { minutes_at(week, start_at) } else { @open[at].starts }
  var moved = ModelBooking { ..@open[at], starts }
  answer = outcome(desk.try_to_move(@groomers[mover].member.client, moved.path, moment(starts)))
  expect answer == @answer_to_move(@open[at], moved)
  if answer != "200" { return }
  if moved.groomer is none and not moved.is_here { moved.held_for = @choice_for(moved) }
  @open[at] = moved
  @open.sort_by(other => (other.starts, copy other.path))
}

fn Diary.withdraw(edit self, at: Int, asker: Which?) {
  booking = copy @open[at]
  client = if asker is some(which) { @groomers[which].member.client } else { @salon.manager }
  answer = outcome(client.post("{booking.path}/withdraw", ""))
  if asker is some(which) and not booking.is_with(which) {
    expect answer == "403 not_your_booking"
  } else {
    expect answer == "200"
    if not booking.is_uncovered() { @replan([at], except: booking.groomer else booking.held_for) }
  }
}

fn Diary.check_in(edit self, at: Int) {
  if @open[at].is_here { return }
  if @open[at].held_for is some(which) { @accept(at, which) }
  if @open[at].groomer is some(which) and @open[at].week() == 0 {
    expect @groomers[which].member.try_to("check-in", @open[at].path) == "200"
    @open[at].is_here = true
  }
}

fn Diary.describe(edit self, pet: Int, traits: Traits) {
  form = desk.PetForm {
    size: if traits.is_large { "large" } else { "small" },
    handling: if traits.bites { ["biting"] } else { [] },
  }

  expect desk.correct_pet(@salon.manager, @pets[pet].id, form).status() == 200
  grows = traits.is_large and not @pets[pet].traits.is_large
  @pets[pet].traits = traits
  @replan(@places_of(booking => {
    which = booking.groomer else booking.held_for else return false
    booking.pet == pet and (grows or not @is_qualified(which, booking))
  }))
}

fn Diary.restrict(edit self, which: Int, limits: Traits) {
  @salon.set_abilities(@groomers[which].member, desk.AbilitiesForm {
    sizes: if limits.is_large { ["small"] } else { ["small", "large"] },
    handling: if limits.bites { [] } else { ["biting"] },
  })

  @groomers[which].cannot_do = limits
  @replan(@places_of(booking => booking.is_with(which) and not @is_qualified(which, booking)))
}

fn Diary.let_go_and_rehire(edit self, which: Int) {
  expect @salon.manager.delete("/groomers/{@groomers[which].member.id}").status() == 204
  @groomers[which].hours = none
  @replan(@places_of(booking => booking.is_with(which)))
  @restrict(which, Traits {})
}

fn Diary.set_hours(edit self, which: Int, hours: Pattern) {
  shifts = hours.shifts(1).map(((first, last)) => "[\"{first.zero_pad(2)}:00\",\"{last}:00\"]")
  dates = if hours is :first_week_off { monday.day_off } else { "" }
  @salon.set_mondays(@groomers[which].member, shifts.join(","), dates)
  @groomers[which].hours = hours
  @uses_hours = true
  @replan(@places_of(booking => {
    booking.is_uncovered()
      or (booking.is_with(which) and not booking.is_here and not @is_on_shift(which, booking))
  }))
}

fn Diary.pick(self, number: u8) -> Int? {
  if @open.is_empty() { none } else { Int(number) % @open.size }
}

fn Diary.perform(edit self, action: Action) {
  match action {
    :book(wishes) => for (pet, week, start_at) in wishes { @book(pet, week, start_at) }
    :close(number) => @close(@pick(number) else return)
    :move(number, to, mover) => @move(@pick(number) else return, to, mover)
    :accept(number, which) => @accept(@pick(number) else return, which)
    :withdraw(number, asker) => @withdraw(@pick(number) else return, asker)
    :check_in(number) => @check_in(@pick(number) else return)
    :describe(pet, traits) => @describe(pet, traits)
    :restrict(which, some(limits)) => @restrict(which, limits)
    :restrict(which, none) => @let_go_and_rehire(which)
    :set_hours(which, hours) => @set_hours(which, hours)
    :crash => {
      kill()
      start([])
    }
  }
}

fn Diary.id_json(self, which: Int?) -> Text {
  which.map(at => json.quote(@groomers[at].member.id)) else "null"
}

fn Diary.expect_same_as_server(self) {
  for booking in @open {
    reply = @salon.ann.get(booking.path)
    expect reply.json_at("starts") == json.encode(moment(booking.starts))
    expect reply.json_at("ends") == json.encode(moment(@end_of(booking)))
    expect reply.json_at("groomer") == @id_json(booking.groomer)
    expect reply.json_at("held_for") == @id_json(booking.held_for)
  }

  expect desk.listed(@salon.manager, "/bookings?uncovered=true")
    == @open.filter(booking => booking.is_uncovered()).map(booking => booking.path)
}

test "the server agrees with a plain model of held time" (actions: Actions) with scenarios {
  set_time_limit(2m)
  monday.before_hours(salon => {
    members = [salon.gil, salon.hal, desk.hire(salon.manager, "ivy")]
    var diary = Diary {
      salon,
      groomers: members.map(member => ModelGroomer { member }),
      pets: List.filled_by(6, _ => ModelPet { id: desk.add_pet(salon.ann) }),
    }

    for which in 0..3 { diary.restrict(which, Traits {}) }
    monday.wait_until("00:00")
    for at, action in actions {
      if at == 100 {
        monday.wait_until("10:05")
        diary.now = 10 * 60 + 5
      }

      diary.perform(action)
      diary.expect_same_as_server()
    }
  })
}
