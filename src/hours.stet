// When a groomer works.
import json { Json }
import time { Date, TimeOfDay }
import zone { LocalTime, Zone }
import ./schedule { Slot }

const max_shifts = 4
const max_dates = 400
const minutes_in_day = 24 * 60
const weekdays: [Str; 7] = ["mon", "tue", "wed", "thu", "fri", "sat", "sun"]

// A quarter hour on the salon's clocks, in minutes from midnight.
pub data ClockTime { minutes: Int } where 0 <= minutes <= minutes_in_day and minutes % 15 == 0

pub ClockTime is Shown {
  fn text(self) -> Text {
    "{(@minutes / 60).zero_pad(2)}:{(@minutes % 60).zero_pad(2)}"
  }
}

pub ClockTime is FromText {
  misfit = "must be a quarter hour from 00:00 to 24:00"

  fn read(text: Str) -> ClockTime? {
    (hour, rest) = text.cut(':')
    minute = try rest
    if hour.size != 2 or minute is not "00" | "15" | "30" | "45" { return none }
    minutes = Int(try hour.to_u64()) * 60 + Int(try minute.to_u64())
    if minutes <= minutes_in_day { ClockTime { minutes } } else { none }
  }
}

// The first moment at which the salon's clocks show this time on that date, or a later one.
fn ClockTime.on(self, date: Date, salon_zone: Zone) -> Moment {
  midnight = LocalTime { date, time: TimeOfDay.from_ms_since_midnight(0) }
  shown = midnight.plus(1m * @minutes) else panic("no appointment is at the end of the year 9999")
  match salon_zone.to_moment(shown) {
    :unique(moment) | :ambiguous(moment, _) => moment
    :skipped(before_jump, _) => salon_zone.next_change(before_jump) else panic("the clocks jump")
  }
}

// One day's shifts, each with its start and its end.
pub type Shifts = List<(ClockTime, ClockTime)>
  where it.size <= max_shifts and is_increasing(it),
    "must be at most 4 shifts, whose times strictly increase"

fn is_increasing(shifts: [(ClockTime, ClockTime)]) -> Bool {
  shifts.all(((starts, ends)) => starts.minutes < ends.minutes)
    and every i in 1..shifts.size { shifts[i - 1].1.minutes < shifts[i].0.minutes }
}

pub type Weekday = Text where weekdays.has(it), "must be a weekday, from mon to sun"
pub type Dates = Map<Date, Shifts> where it.size <= max_dates, "must be at most 400 dates"

// A weekday that's missing is off, and a date replaces its weekday's shifts. Neither field has a
// default, since leaving one out by mistake could cost a groomer their bookings or their days off.
pub data Hours is Json { week: Map<Weekday, Shifts>, dates: Dates }

// Whether the appointment lies wholly within one shift.
pub fn Hours.covers(self, slot: Slot, salon_zone: Zone) -> Bool {
  // This isn't the slot's own day if the time zone has been changed since it was booked.
  date = salon_zone.to_local(slot.starts).date
  shifts = @dates.get(date) else @week.get(weekdays[date.weekday() - 1]) else return false
  shifts.any(((starts, ends)) => {
    starts.on(date, salon_zone) <= slot.starts and slot.ends <= ends.on(date, salon_zone)
  })
}
