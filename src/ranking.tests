import ./constraints { Constraints }
import ./timing { Check, Route }

// Ranks setup checks that are given as a clock, an endpoint and a slack.
fn ranked(checks: [(Str, Str, Int)]) -> List<Text> {
  var constraints = Constraints()
  for clock in ["core", "io"] { constraints.add_clock(clock, 1000) }
  var ledger = Ledger(constraints)
  for (clock, end, slack) in checks {
    ledger.add(Check {
      kind: :setup,
      clock,
      route: Route { start: "s", end },
      arrival: 0,
      required: slack,
    })
  }

  violators(ledger).map(row => "{row.endpoint}@{row.clock}")
}

test "the worst miss comes first, across clocks and whatever the totals" {
  expect ranked([("core", "a", -6), ("core", "a", -6), ("io", "b", -7), ("core", "c", -9)])
    == ["c@core", "b@io", "a@core"]
}

test "passing endpoints aren't listed" {
  expect ranked([]).is_empty()
  expect ranked([("core", "a", 0), ("io", "b", 50), ("io", "b", -1)]) == ["b@io"]
}

test "ties go to the total, then the endpoint, then the clock" {
  expect ranked([
    ("io", "b", -5),
    ("core", "b", -5),
    ("io", "a", -5),
    ("io", "z", -5),
    ("io", "z", -1),
  ]) == ["z@io", "a@io", "b@core", "b@io"]
}
