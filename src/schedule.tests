import tzdata

fn at(text: Str) -> Moment { time.parse(text) else panic("that's a time") }

// Books in New York, at the start of 2027.
fn slot(starts: Str, size: BodySize = :small) -> Slot? {
  new_york = tzdata.load("America/New_York") else panic("that's a zone")
  slot_at(new_york, at(starts), size, now: at("2027-01-01T00:00:00Z"))
}

test "a larger animal takes longer" {
  expect BodySize.all.map(size => slot("2027-03-01T10:00:00Z", size)?.ends)
    == ["11:00", "11:15", "11:30", "12:00"].map(ends => some(at("2027-03-01T{ends}:00Z")))
}

test "an appointment's day is the salon's, and not UTC's" {
  day = slot("2027-03-02T01:00:00Z")?.day else panic("it can be booked")
  expect "{day.date}" == "2027-03-01"
  expect day.starts == at("2027-03-01T05:00:00Z") and day.ends == at("2027-03-02T05:00:00Z")
}

test "a day is shorter or longer when the clocks change" {
  for (starts, hours) in [("2027-03-14T15:00:00Z", 23), ("2027-11-07T15:00:00Z", 25)] {
    day = slot(starts)?.day else panic("it can be booked")
    expect day.ends - day.starts == 1h * hours
  }
}

// The proofs take a booking's day as given. In the first five zones the clocks change at or next to
// midnight, in the sixth they change by half an hour, and the last two are the furthest from UTC.
test "every day that can be booked runs from its first moment to its last, in awkward zones" {
  name = each(
    "America/Havana",
    "America/Santiago",
    "America/Nuuk",
    "Asia/Beirut",
    "Africa/Cairo",
    "Australia/Lord_Howe",
    "Pacific/Kiritimati",
    "Pacific/Pago_Pago",
  )
  salon_zone = tzdata.load(name) else panic("that's a zone")
  now = at("2027-01-01T00:00:00Z")
  for days in 1..max_days_ahead - 1 {
    starts = now + 24h * days
    day = slot_at(salon_zone, starts, :small, now)?.day else panic("it can be booked")
    expect day.starts <= starts < day.ends
    expect salon_zone.to_local(day.starts - 1ms).date < day.date
    expect salon_zone.to_local(day.ends).date > day.date
    for edge in [day.starts, day.ends - 1ms] {
      expect salon_zone.to_local(edge).date == day.date
      expect slot_at(salon_zone, edge, :small, now)?.day == day
    }
  }
}

test "an appointment is from now up to 730 days ahead" {
  expect slot("2026-12-31T23:59:59Z") is none
  expect slot("2027-01-01T00:00:00Z") is not none
  expect slot("2028-12-31T00:00:00Z") is not none
  expect slot("2028-12-31T00:00:01Z") is none
  expect slot("9999-12-31T23:59:59Z") is none
}
