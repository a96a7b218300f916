fn date(text: Str) -> Date { Date.parse(text) else panic("that's a date") }

test "a vaccination is valid through its last day, and not the day after" {
  records: Records = Map.of_pairs([("rabies", date("2027-12-31"))])
  expect due(["rabies"], records, date("2027-12-31")).is_empty()
  expect due(["rabies"], records, date("2028-01-01")) == ["rabies"]
}

test "only required vaccinations are due, and one doesn't stand in for another" {
  records: Records = Map.of_pairs([("rabies", date("9999-12-31")), ("lyme", date("2001-01-01"))])
  expect due([], records, date("2027-03-01")).is_empty()
  expect due(["parvo", "rabies", "flu"], records, date("2027-03-01")) == ["parvo", "flu"]
}
