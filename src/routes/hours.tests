import json
import server/scenarios { kill, start }
import ../desk
import ../monday { before_hours, day_off, gils_abilities, gils_shifts, with_hours }
import ../salons { mondays }

with scenarios

test "the manager replaces a groomer's hours, and staff read them" {
  before_hours(salon => {
    path = "/groomers/{salon.gil.id}/hours"
    for client in [salon.gil.client, salon.ann] {
      expect client.put(path, mondays(gils_shifts)).status() == 403
    }

    for shifts in [
      `["09:10","10:00"]`,
      `["10:00","09:00"]`,
      `["09:00","10:00"],["10:00","11:00"]`,
    ] {
      expect salon.manager.put(path, mondays(shifts)).status() == 400
    }

    expect salon.gil.client.get(path).status() == 404
    for hours in [mondays("", day_off), mondays(gils_shifts)] {
      expect salon.manager.put(path, hours).body == hours
      kill()
      start([])
      expect salon.hal.client.get(path).body == hours
    }

    expect salon.ann.get(path).status() == 403
  })
}

test "a body of hours is at most 262,144 bytes" {
  before_hours(salon => {
    (path, hours) = ("/groomers/{salon.gil.id}/hours", mondays(gils_shifts))
    expect desk.outcome(salon.manager.put(path, hours.pad_end(262_144))) == "200"
    expect desk.outcome(salon.manager.put(path, hours.pad_end(262_145))) == "413 too_large"
  })
}

test "a member without abilities has no hours" {
  with_hours(salon => {
    for id in [desk.id_of("ann"), desk.id_of("manager"), "nobody"] {
      expect salon.manager.put("/groomers/{id}/hours", mondays(gils_shifts)).status() == 404
      expect salon.manager.get("/groomers/{id}/hours").status() == 404
    }
  })
}

test "a groomer's hours outlast new abilities, but not being let go or closed" {
  with_hours(salon => {
    (manager, gil) = (salon.manager, "/groomers/{salon.gil.id}")
    expect manager.put(gil, json.encode(desk.AbilitiesForm {})).status() == 200
    expect manager.get("{gil}/hours").body == mondays(gils_shifts)

    expect manager.delete(gil).status() == 204
    expect manager.put(gil, json.encode(gils_abilities)).status() == 200
    expect manager.get("{gil}/hours").status() == 404

    expect desk.close_account(manager, salon.hal.id) == "200"
    expect manager.get("/groomers/{salon.hal.id}/hours").status() == 404
  })
}
