import server/scenarios
import ../desk { hire, log_in, sign_up, with_server }

with scenarios

const anything: Str = `{"coats":["wire"],"sizes":["giant"],"handling":["biting"]}`

test "the manager takes a groomer on, changes their abilities and lets them go" {
  with_server(() => {
    manager = log_in("manager")
    gil = hire(manager, "gil")
    expect manager.get("/members").text_at("members.1.id") == gil.id
    expect manager.put("/groomers/{gil.id}", anything).status() == 200
    expect gil.client.get("/groomers").json_at("groomers.0.handling") == `["biting"]`

    expect manager.delete("/groomers/{gil.id}").status() == 204
    expect gil.client.get("/groomers").status() == 403
    expect manager.get("/groomers").int_at("groomers.size") == 0
    expect manager.delete("/groomers/{gil.id}").status() == 404
    expect manager.put("/groomers/nobody", anything).status() == 404
  })
}

test "nobody but the manager enters abilities" {
  with_server(() => {
    gil = hire(log_in("manager"), "gil")
    for client in [gil.client, sign_up("ann")] {
      expect client.put("/groomers/{gil.id}", anything).status() == 403
      expect client.delete("/groomers/{gil.id}").status() == 403
    }
  })
}

test "a manager who starts and stops grooming stays the manager" {
  with_server(() => {
    manager = log_in("manager")
    id = manager.get("/members").text_at("members.0.id")
    expect manager.put("/groomers/{id}", anything).status() == 200
    expect manager.delete("/groomers/{id}").status() == 204
    _ = hire(manager, "gil")
  })
}
