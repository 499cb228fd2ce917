import ./timing { Cycles, Kind }

fn check_of(kind: Kind, clock: Str, start: Str, end: Str, arrival: Int, required: Int) -> Check {
  Check { kind, clock, route: Route { start, end }, arrival, required }
}

// Two clocks, and a multicycle of two cycles from a to z.
fn empty_ledger() -> Ledger {
  var constraints = Constraints()
  constraints.add_clock("core", 1000)
  constraints.add_clock("io", 4000)
  constraints.add_multicycle(Patterns { start: "a", end: "z" }, 2)
  Ledger(constraints)
}

test "a multicycle moves just its own path, by the period of the check's clock" {
  var ledger = empty_ledger()
  expect ledger.add(check_of(:setup, "core", "a", "z", 1500, 900)) == 1400
  expect ledger.add(check_of(:hold, "core", "a", "z", 100, 20)) == -920
  expect ledger.add(check_of(:setup, "io", "a", "z", 1500, 900)) == 7400
  expect ledger.add(check_of(:setup, "core", "b", "z", 1500, 900)) == -600
  expect ledger.add(check_of(:setup, "core", "a", "y", 1500, 900)) == -600
  expect ledger.add(check_of(:setup, "core", "z", "a", 1500, 900)) == -600
}

test "an endpoint is charged under the clock that captured it" {
  var ledger = empty_ledger()
  ledger.add(check_of(:setup, "core", "b", "z", 910, 900))
  ledger.add(check_of(:setup, "io", "b", "z", 930, 900))
  ledger.add(check_of(:hold, "io", "b", "y", 15, 20))
  expect ledger.endpoint("core", "z").both.total == -10
  expect ledger.endpoint("io", "z").both.total == -30
  expect ledger.clock("core").both.total == -10 and ledger.clock("io").both.total == -35
  expect ledger.totals.both.total == -45 and ledger.totals.both.worst == -30
}

test "timing is met by a slack of zero, but not by an empty run" {
  var ledger = empty_ledger()
  expect not ledger.meets_timing()
  ledger.add(check_of(:setup, "core", "b", "z", 900, 900))
  expect ledger.meets_timing()
  ledger.add(check_of(:hold, "core", "b", "z", 19, 20))
  expect not ledger.meets_timing()
}

test "a check that can't be counted is refused" {
  var ledger = empty_ledger()
  most = Int.max_value()
  expect ledger.add(check_of(:setup, "cor", "a", "z", 0, 0)) fails :unknown_clock
  expect ledger.add(check_of(:setup, "core", "a", "z", 0, most)) fails :too_large
  ledger.add(check_of(:setup, "core", "b", "z", most, 0))
  expect ledger.add(check_of(:setup, "io", "b", "y", 2, 0)) fails :too_large
  expect ledger.totals.both.checks == 1 and ledger.unused_exceptions().multicycles.size == 1
}

test "a multicycle is unused until a check matches it" {
  var ledger = empty_ledger()
  ledger.add(check_of(:setup, "core", "a", "y", 0, 0))
  expect ledger.unused_exceptions().multicycles == [Patterns { start: "a", end: "z" }]
  ledger.add(check_of(:hold, "core", "a", "z", 0, 0))
  expect ledger.unused_exceptions().is_empty()
}

// One clock of 100 ps, and multicycles that are given as a start, an end and a count.
fn ledger_with(multicycles: [(Str, Str, Cycles)], false_paths: [(Str, Str)] = []) -> Ledger {
  var constraints = Constraints()
  constraints.add_clock("c", 100)
  for (start, end, cycles) in multicycles {
    constraints.add_multicycle(Patterns { start, end }, cycles)
  }

  for (start, end) in false_paths { constraints.add_false_path(Patterns { start, end }) }
  Ledger(constraints)
}

test "the narrowest multicycles move a check once, whether their count is larger or smaller" {
  var ledger =
    ledger_with([("alu/*", "*", 4), ("alu/div*", "q", 8), ("alu/div1", "q", 1), ("*", "r", 4)])
  expect ledger.add(check_of(:setup, "c", "alu/div0", "q", 0, 0)) == 800
  expect ledger.add(check_of(:hold, "c", "alu/div0", "q", 0, 0)) == -700
  expect ledger.add(check_of(:setup, "c", "alu/div1", "q", 0, 0)) == 100
  expect ledger.add(check_of(:setup, "c", "alu/div1", "r", 0, 0)) == 400
  expect ledger.add(check_of(:setup, "c", "io", "q", 0, 0)) == 0
}

test "multicycles that disagree refuse only a check that both decide" {
  var ledger = ledger_with([("a*", "*", 2), ("*", "q", 3), ("a1", "q", 5)])
  expect ledger.add(check_of(:setup, "c", "a", "q", 0, 0)) fails :disagreement(_, _)
  expect ledger.totals.both.checks == 0 and ledger.unused_exceptions().multicycles.size == 3
  expect ledger.add(check_of(:setup, "c", "a", "z", 0, 0)) == 200
  expect ledger.add(check_of(:setup, "c", "b", "q", 0, 0)) == 300
  expect ledger.add(check_of(:setup, "c", "a1", "q", 0, 0)) == 500
}

test "a multicycle is matched even by a check that it doesn't decide" {
  var ledger = ledger_with([("*", "*", 2), ("a*", "q", 3), ("b*", "q", 3)])
  ledger.add(check_of(:setup, "c", "a", "q", 0, 0))
  expect ledger.unused_exceptions().multicycles == [Patterns { start: "b*", end: "q" }]
}

test "a false path waives a check once, whatever else matches it" {
  var ledger = ledger_with([("a", "*", 2), ("*", "q", 3), ("a", "z", 4)], [("a", "*"), ("a", "q")])
  expect ledger.add(check_of(:setup, "c", "a", "q", 500, 0)) is none
  expect ledger.add(check_of(:hold, "c", "a", "z", Int.min_value(), Int.max_value())) is none
  expect ledger.waived == 2 and ledger.totals.both.checks == 0 and ledger.domains.is_empty()
  expect ledger.unused_exceptions().is_empty()
}

test "a waived check needs its clock, and doesn't meet timing by itself" {
  var ledger = ledger_with([], [("a*", "*"), ("x", "q")])
  expect ledger.add(check_of(:setup, "nope", "x", "q", 0, 0)) fails :unknown_clock
  ledger.add(check_of(:setup, "c", "a", "q", 1, 0))
  expect ledger.waived == 1 and not ledger.meets_timing()
  ledger.add(check_of(:setup, "c", "b", "q", 0, 0))
  expect ledger.meets_timing()
  expect ledger.unused_exceptions().false_paths == [Patterns { start: "x", end: "q" }]
}
