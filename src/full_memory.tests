// The manager's changes once owners' bookings have filled the server's memory.
import runtime
import server/scenarios
import ./desk { AbilitiesForm, outcome }
import ./monday { at, with_hours }

with scenarios

test "a full memory stops owners from booking, but doesn't stop the manager" {
  set_time_limit(2m)
  with_hours(salon => {
    (manager, gil, hal) = (salon.manager, salon.gil, salon.hal)
    for groomer in [gil, hal] { salon.set_mondays(groomer, `["00:00","24:00"]`) }
    for hour in 0..20 {
      pet = desk.add_pet(salon.ann)
      for week in 0..100 {
        starts = at("00:00") + 168h * week + 1h * hour
        expect desk.try_to_book(salon.ann, pet, starts).status() == 201
      }
    }

    (late, ann_id) = (desk.add_pet(salon.ann), desk.id_of("ann"))
    runtime.simulate_memory_shortage(true)
    expect outcome(desk.try_to_book(salon.ann, late, at("22:00"))) == "507 memory"

    // Each of these takes or holds all 2,000 bookings.
    salon.set_abilities(gil, AbilitiesForm { sizes: ["large"] })
    salon.set_mondays(hal, "")
    salon.set_abilities(gil, AbilitiesForm {})
    salon.set_mondays(hal, `["00:00","24:00"]`)
    expect manager.delete("/groomers/{gil.id}").status() == 204
    for id in [hal.id, ann_id] { expect desk.close_account(manager, id) == "200" }
    expect desk.listed(manager, "/bookings?uncovered=true").is_empty()
  })
}
