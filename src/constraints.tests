test "a clock may be repeated, but not given another period" {
  var constraints = Constraints()
  constraints.add_clock("core", 1000)
  constraints.add_clock("core", 1000)
  constraints.add_clock("io", 4000)
  expect constraints.add_clock("core", 999) fails :period(1000)
  expect constraints.periods.get("core") == 1000 and constraints.periods.size == 2
}

test "an exception may be repeated, but not given another count" {
  var constraints = Constraints()
  route = Route { start: "a", end: "b" }
  constraints.add_multicycle(route, 2)
  constraints.add_multicycle(route, 2)
  constraints.add_multicycle(Route { start: "b", end: "a" }, 5)
  expect constraints.add_multicycle(route, 3) fails :cycles(2)
  expect constraints.multicycles.get(route) == 2 and constraints.multicycles.size == 2
}
