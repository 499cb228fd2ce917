test "a clock may be repeated, but not given another period" {
  var constraints = Constraints()
  constraints.add_clock("core", 1000)
  constraints.add_clock("core", 1000)
  constraints.add_clock("io", 4000)
  expect constraints.add_clock("core", 999) fails :period(1000)
  expect constraints.periods.get("core") == 1000 and constraints.periods.size == 2
}

test "a multicycle may be repeated, but not given another count" {
  var constraints = Constraints()
  patterns = Patterns { start: "a", end: "b" }
  constraints.add_multicycle(patterns, 2)
  constraints.add_multicycle(patterns, 2)
  constraints.add_multicycle(Patterns { start: "b", end: "a" }, 5)
  expect constraints.add_multicycle(patterns, 3) fails :cycles(2)
  expect constraints.multicycles.get(patterns) == 2 and constraints.multicycles.size == 2
}
