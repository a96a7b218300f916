import tzdata

fn at(text: Str) -> Moment { time.parse("2027-{text}:00Z") else panic("that's a time") }
fn zone_named(name: Str) -> Zone { tzdata.load(name) else panic("that's a zone") }
fn written(week: Str, dates: Str = "") -> Text { "\{\"week\":\{{week}},\"dates\":\{{dates}}}" }

// Whether the hours cover a small animal's appointment, which was booked while the zone was UTC.
fn covers(hours: Str, starts: Str, zone_name: Str = "UTC") -> Bool {
  slot = schedule.slot_at(Zone.new_utc(), at(starts), :small, at(starts)) else panic("it's now")
  json.decode<Hours>(hours).covers(slot, zone_named(zone_name))
}

test "a time is a quarter hour from 00:00 to 24:00, and has one spelling" {
  for hour in 0..100 {
    for minute in 0..100 {
      text = "{hour.zero_pad(2)}:{minute.zero_pad(2)}"
      is_valid = (hour < 24 and minute is 0 | 15 | 30 | 45) or text == "24:00"
      expect ClockTime.read(text).map(found => "{found}") == if is_valid { text } else { none }
    }
  }

  for text in ["", ":", "9:00", "09:0", "009:00", "+9:00", "-0:00", " 9:00", "0900", "09:00:00"] {
    expect ClockTime.read(text) is none
  }
}

fn days_off(count: Int) -> Text {
  written("", List.filled_by(count, i => "\"{Date.from_day_number(i)}\":[]").join(","))
}

const four_shifts: Str = `["00:00","01:00"],["01:15","03:00"],["04:00","05:00"],["06:00","07:00"]`

test "hours are written as they were read" {
  text = each(
    written(""),
    written(`"sun":[["00:00","24:00"]],"tue":[]`, `"2027-03-08":[]`),
    written("\"mon\":[{four_shifts}]"),
    days_off(400),
  )
  expect json.encode(json.decode_strict<Hours>(text)) == text
}

test "anything else isn't hours" {
  text = each(
    `{"week":{}}`,
    `{"dates":{}}`,
    written(`"Mon":[]`),
    written(`"mon":null`),
    written(`"mon":[],"mon":[]`),
    written(`"mon":[["09:00"]]`),
    written(`"mon":[["09:00","10:00","11:00"]]`),
    written(`"mon":[["09:00","09:00"]]`),
    written(`"mon":[["11:00","12:00"],["09:00","10:00"]]`),
    written("\"mon\":[{four_shifts},[\"08:00\",\"09:00\"]]"),
    written("", `"2027-02-29":[]`),
    written("", `"2027-3-8":[]`),
    written("", `"2027-03-08":[["09:00","10:00"],["10:00","11:00"]]`),
    days_off(401),
  )
  expect json.decode_strict<Hours>(text) fails json.Error { .. }
}

test "an appointment has to lie wholly within one shift" {
  hours = written(`"mon":[["09:00","11:00"],["11:15","24:00"]],"tue":[["00:00","05:00"]]`)
  for starts in ["09:00", "10:00", "11:15", "23:00"] { expect covers(hours, "03-08T{starts}") }
  for starts in ["08:59", "10:01", "11:00", "23:01"] { expect not covers(hours, "03-08T{starts}") }
}

test "each weekday has its own shifts, and a missing one is off" {
  for worked, name in ["mon", "tue", "wed", "thu", "fri", "sat", "sun"] {
    hours = written("\"{name}\":[[\"09:00\",\"10:00\"]]")
    for day in 0..7 {
      expect covers(hours, "03-0{day + 1}T09:00") == (day == worked)
    }
  }
}

test "a date replaces its weekday's shifts" {
  hours = written(`"mon":[["09:00","10:00"]]`, `"2027-03-08":[],"2027-03-15":[["14:00","15:00"]]`)
  expect covers(hours, "03-01T09:00") and not covers(hours, "03-08T09:00")
  expect covers(hours, "03-15T14:00") and not covers(hours, "03-15T09:00")
}

test "shifts are on the salon's present clocks, whatever day an appointment was booked for" {
  hours = written(`"mon":[["08:00","09:00"]]`)
  expect covers(hours, "03-07T23:00", "Asia/Tokyo")
  expect not covers(hours, "03-08T08:00", "Asia/Tokyo")
}

// In the first four zones the clocks change at or next to midnight, and in the last two they change
// by half an hour and by two hours.
test "a time is the first moment that the clocks show it or later, on days when they change" {
  salon_zone = zone_named(
    each(
      "America/Havana",
      "America/Santiago",
      "America/Nuuk",
      "Africa/Cairo",
      "Europe/Paris",
      "Australia/Lord_Howe",
      "Antarctica/Troll",
    )
  )
  change = salon_zone.next_change(at(each("01-01T00:00", "07-01T00:00"))) else panic("they change")
  for days in -1..=1 {
    date = salon_zone.to_local(change + 24h * days).date
    var moment = change - 72h
    for minutes in 0..=minutes_in_day by 15 {
      shown = date.start_of_day() + 1m * minutes
      while moment + 1s * salon_zone.offset_at(moment).seconds < shown { moment += 1m }
      expect ClockTime { minutes }.on(date, salon_zone) == moment
    }
  }
}
