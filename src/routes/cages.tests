import server/scenarios
import ../desk { hire, keep_apart, log_in, set_cage, with_server }

with scenarios

test "the manager adds, resizes and removes cages, and a groomer only sees them" {
  with_server(() => {
    manager = log_in("manager")
    gil = hire(manager, "gil").client
    expect set_cage(manager, "left", 2) == "200" and set_cage(manager, "left", 100) == "200"
    expect set_cage(manager, "left", 0).starts_with("400")
      and set_cage(manager, "left", 101).starts_with("400")
    expect set_cage(gil, "left", 9).starts_with("403")
    expect gil.get("/cages").json_at("cages")
      == `[{"name":"left","capacity":100,"used":0,"occupants":[]}]`
    expect [gil, manager, manager].map(client => client.delete("/cages/left").status())
      == [403, 204, 404]
  })
}

test "the manager says which kinds can't share" {
  with_server(() => {
    manager = log_in("manager")
    gil = hire(manager, "gil").client
    expect keep_apart(manager, `[["dog","cat"],["cat","cat"]]`) == "200"
    expect keep_apart(manager, `[["dog","cat","bird"]]`).starts_with("400")
    expect keep_apart(manager, `[["dog","cats"]]`).starts_with("400")
    expect keep_apart(gil, "[]").starts_with("403")
    expect gil.get("/incompatible-kinds").json_at("pairs") == `[["dog","cat"],["cat","cat"]]`
  })
}
