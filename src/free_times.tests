// The times at which a pet could be booked.
import json
import server/scenarios { TestClient, start }
import ./desk { add_pet, PetForm }
import ./monday { at, before_hours, day_off, gils_shifts, with_hours }

with scenarios

const usual_six: Str = "09:00 09:15 09:30 09:45 10:00 12:00"

// In UTC, as in "09:00 09:15". A time that isn't written like a booking's `starts` is left whole.
fn free_times(client: TestClient, pet: Str, day: Str = "2027-03-08") -> Text {
  starts = client.get("/pets/{pet}/free-times?day={day}").json_at("starts")
  (json.try_decode<List<Text>>(starts) else panic("that's a list"))
    .map(time => time.trim_prefix("{day}T").trim_suffix(":00.000Z"))
    .join(" ")
}

test "free times are the quarter hours at which a groomer is available for that pet" {
  with_hours(salon => {
    for (pet, expected) in [
      (PetForm {}, usual_six),
      (PetForm { size: "large" }, "09:00 09:15 09:30"),
      (PetForm { size: "large", handling: ["biting"] }, "09:00"),
      (PetForm { coat: "wire" }, ""),
    ] {
      id = add_pet(salon.ann, pet)
      expect free_times(salon.ann, id) == expected
      expect free_times(salon.ann, id, "2027-03-09") == ""
    }
  })
}

test "free times leave out time that's taken, except by the pet's own bookings" {
  with_hours(salon => {
    (a, b) = (salon.book(at("09:00")), salon.book(at("09:00")))
    c = add_pet(salon.ann)
    expect free_times(salon.ann, c) == "10:00 12:00"
    expect free_times(salon.ann, salon.ann.get(a).text_at("pet")) == usual_six
    expect salon.hal.try_to("accept", b) == "200" and free_times(salon.ann, c) == "10:00 12:00"
  })
}

test "there are no free times until hours are entered, or on a day off" {
  before_hours(salon => {
    a = add_pet(salon.ann)
    expect free_times(salon.ann, a) == ""
    salon.set_mondays(salon.gil, gils_shifts, day_off)
    expect free_times(salon.ann, a) == "" and free_times(salon.ann, a, "2027-03-15") == usual_six
  })
}

test "free times are for the pet's owner and staff, and need a day" {
  with_hours(salon => {
    a = add_pet(salon.ann)
    expect free_times(salon.hal.client, a) == usual_six
    expect desk.sign_up("bob").get("/pets/{a}/free-times?day=2027-03-08").status() == 404
    for query in ["", "?day=", "?day=monday", "?day=2027-02-29"] {
      expect salon.ann.get("/pets/{a}/free-times{query}").status() == 400
    }
  })
}

test "free times are from now up to 730 days ahead" {
  with_hours(salon => {
    a = add_pet(salon.ann)
    salon.set_mondays(salon.gil, gils_shifts, "\"2029-03-07\":[{gils_shifts}]")
    monday.wait_until("09:20")
    expect free_times(salon.ann, a) == "09:30 09:45 10:00 12:00"
    expect free_times(salon.ann, a, "2029-03-07") == "09:00 09:15"
    for day in ["0000-01-01", "2027-03-01", "2029-03-12", "9999-12-31"] {
      expect free_times(salon.ann, a, day) == ""
    }
  })
}

test "free times follow the salon's clocks as they change" {
  with_hours(salon => {
    start(["TIME_ZONE=Europe/Paris"])
    a = add_pet(salon.ann)
    sundays = `{"week":{"sun":[["09:00","10:00"]]},"dates":{}}`
    expect salon.manager.put("/groomers/{salon.gil.id}/hours", sundays).status() == 200
    expect free_times(salon.ann, a, "2027-03-21") == "08:00"
    expect free_times(salon.ann, a, "2027-03-28") == "07:00"

    changes = `"2027-03-28":[["01:00","04:00"]],"2027-10-31":[["02:30","03:15"],["23:00","24:00"]]`
    salon.set_mondays(salon.gil, gils_shifts, changes)
    expect free_times(salon.ann, a, "2027-03-28") == "00:00 00:15 00:30 00:45 01:00"
    expect free_times(salon.ann, a, "2027-10-31") == "00:30 00:45 01:00 01:15 22:00"
  })
}
