// When appointments are, and how long they take.
import time { Date }
import zone { Zone }
import ./animal { BodySize }

const max_days_ahead = 730

// No appointment is longer, so a search for those that overlap a time needn't look further back.
pub const max_length = 120m

// A day on the salon's clocks. It isn't 24 hours long when the clocks change.
pub data Day { date: Date, starts: Moment, ends: Moment }

// An appointment runs from `starts` up to `ends`, so the next can start at `ends`.
pub data Slot { day: Day, starts: Moment, ends: Moment } where starts < ends

pub table length(size: BodySize) -> Duration {
  :small  => 60m
  :medium => 75m
  :large  => 90m
  :giant  => 120m
}

// Returns none for a time that has passed, or is too far ahead to book.
pub fn slot_at(salon_zone: Zone, starts: Moment, size: BodySize, now: Moment) -> Slot? {
  if starts < now or starts > now + 24h * max_days_ahead { return none }
  date = salon_zone.to_local(starts).date
  day = Day {
    date,
    starts: salon_zone.start_of_day(date),
    ends: salon_zone.start_of_day(try date.plus_days(1)),
  }

  Slot { day, starts, ends: starts + length(size) }
}

// A slot at each of the day's quarter hours that can be booked. If the clocks go back, that
// includes both of the times that they show one.
pub fn slots_on(salon_zone: Zone, date: Date, size: BodySize, now: Moment) -> List<Slot> {
  next_date = date.plus_days(1) else return []
  var slots = List<Slot>(), starts = salon_zone.start_of_day(date)
  while starts < salon_zone.start_of_day(next_date) {
    if slot_at(salon_zone, starts, size, now) is some(slot) { slots.push(slot) }
    starts += 15m
  }

  slots
}

pub fn Slot.resized_for(self, size: BodySize) -> Slot {
  Slot { ..self, ends: @starts + length(size) }
}

pub spec fn overlap(a: Slot, b: Slot) -> Bool { max(a.starts, b.starts) < min(a.ends, b.ends) }

pub fn Slot.clashes_with(self, other: Slot) -> Bool {
  claim result == overlap(self, other)

  @starts < other.ends and other.starts < @ends
}
