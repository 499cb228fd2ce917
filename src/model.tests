// Compares the whole report with a slow model that's written from the spec.

import sim
import ./loading { Source }
import ./report

// There are few names and small times, so that paths overlap and slacks tie. Both tables are in the
// order of their labels, as the report is.
table ClockName | label: Str   | period: Int {
  upper         | "IO"         | 4
  core          | "core"       | 3
  io            | "io"         | 5
  pll           | "pll/out[0]" | 2
}

table Point | label: Str {
  plain     | "a"
  pin       | "top/u#1/ÿ_reg.D"
  bit       | "top/u1/q_reg[3]"
}

type Time = Int where -12 <= it <= 12
type Count = Int where 1 <= it <= 3
type Side = setup | hold

data Row { side: Side, clock: ClockName, start: Point, end: Point, arrival: Time, required: Time }

type Exceptions = Map<(Point, Point), Count>

fn slack_of(row: Row, exceptions: Exceptions) -> Int {
  var setup_edge: Int = row.required, hold_edge: Int = row.required
  if exceptions.get((row.start, row.end)) is some(count) {
    for _ in 0..count { setup_edge += row.clock.period }
    for _ in 1..count { hold_edge += row.clock.period }
  }

  if row.side is :setup { setup_edge - row.arrival } else { row.arrival - hold_edge }
}

fn misses(rows: [Row], exceptions: Exceptions) -> List<Int> {
  rows.map(row => slack_of(row, exceptions)).filter(slack => slack < 0)
}

fn numbers(rows: [Row], exceptions: Exceptions) -> Text {
  missed = misses(rows, exceptions)
  "{missed.min() else 0} {missed.sum()} {missed.size} {rows.size}"
}

fn endpoint_lines(rows: [Row], exceptions: Exceptions) -> List<Text> {
  var ranked = List<(Int, Int, Text)>()
  for end in Point.all {
    for clock in ClockName.all {
      own = rows.filter(row => row.end == end and row.clock == clock)
      missed = misses(own, exceptions)
      worst = missed.min() else continue
      sides =
        Side.all.filter(side => own.any(row => row.side == side and slack_of(row, exceptions) < 0))
      failed = if sides is [side] { side.name } else { "both" }
      ranked.push(
        (worst, missed.sum(), "{end.label} {clock.label} {failed} {numbers(own, exceptions)}")
      )
    }
  }

  ranked.sorted().map(entry => entry.2)
}

fn total_lines(name: Str, rows: [Row], exceptions: Exceptions) -> List<Text> {
  Side.all.map(
    side => "{name} {side.name} {numbers(rows.filter(row => row.side == side), exceptions)}"
  ) + ["{name} both {numbers(rows, exceptions)}"]
}

fn expected_lines(rows: [Row], exceptions: Exceptions) -> List<Text> {
  endpoints = endpoint_lines(rows, exceptions)
  var lines = List<Text>()
  if endpoints.size > 0 {
    lines.push("Endpoint Clock Fails WNS ps TNS ps Failing Checks")
  }

  lines.extend(endpoints)
  lines.push("Clock Kind WNS ps TNS ps Failing Checks")
  for clock in ClockName.all {
    lines.append(total_lines(clock.label, rows.filter(row => row.clock == clock), exceptions))
  }

  lines.append(total_lines("all clocks", rows, exceptions))
  for start in Point.all {
    for end in Point.all {
      if exceptions.has((start, end))
          and not rows.any(row => row.start == start and row.end == end) {
        lines.push(
          "Warning: no check matches the multicycle exception from {start.label} to {end.label}"
        )
      }
    }
  }

  missed = misses(rows, exceptions)
  checks = if rows.size == 1 { "1 check" } else { "{rows.size} checks" }
  if missed.min() is some(worst) {
    places = if endpoints.size == 1 { "1 endpoint" } else { "{endpoints.size} endpoints" }
    lines.push(
      "FAIL: {missed.size} of {checks} failed at {places}, WNS {worst} ps, TNS {missed.sum()} ps"
    )
  } else {
    lines.push(
      if rows.is_empty() { "FAIL: there are no checks" } else { "PASS: 0 of {checks} failed" }
    )
  }

  lines
}

// The report's lines, without padding or blank lines.
fn reported_lines(input: [Text], lines_per_source: Int, ending: Str = "") -> List<Text> {
  sources = input.chunks(lines_per_source)
    .map(lines => Source { name: "in", contents: concat([lines.join("\n"), ending]) })
  text = report.render(loading.load(sources))
  text.lines().filter(line => not line.is_empty()).map(line => line.words().list().join(" "))
}

test "the report matches the model, however the lines are ordered and split into files" (
  rows: List<Row>,
  exceptions: Exceptions,
) {
  input = ClockName.all.map(clock => "clock {clock.label} {clock.period}")
    + exceptions.map((path, count) => "multicycle {path.0.label} {path.1.label} {count}")
    + rows.map(
      row => "{row.side.name} {row.clock.label} {row.start.label} {row.end.label} {row.arrival} {row.required}"
    )
  expected = expected_lines(rows, exceptions)
  expect reported_lines(input, input.size) == expected
  expect reported_lines(input.reversed(), input.size) == expected
  expect reported_lines(input, 2) == expected

  // The right count changes nothing, wherever it is, and any other is refused.
  var counted = copy input
  place = Sim.below(input.size + 1)
  counted.insert(place, "checks {rows.size}")
  if rows.size > 0 { expect reported_lines(counted, 2, "\n") == expected }
  for wrong in [rows.size - 1, rows.size + 1] {
    counted[place] = "checks {wrong}"
    expect reported_lines(counted, 2, "\n") fails loading.LoadError { .. }
  }
}
