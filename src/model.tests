// Compares the whole report with a slow model that's written from the spec.

import ./loading { Source }
import ./report

// There are few names and small times, so that paths overlap and slacks tie.
table ClockName | period: Int {
  core          | 3
  io            | 5
}

type Point = a | b | c
type Time = Int where -12 <= it <= 12
type Count = Int where 1 <= it <= 3
type Side = setup | hold

data Row { side: Side, clock: ClockName, start: Point, end: Point, arrival: Time, required: Time }

type Exceptions = Map<(Point, Point), Count>

fn slack_of(row: Row, exceptions: Exceptions) -> Int {
  var setup_edge: Int = row.required, hold_edge: Int = row.required
  if exceptions.get((row.start, row.end)) is some(count) {
    for _ in 0..count { setup_edge += row.clock.period }
    for _ in 1..count { hold_edge += row.clock.period }
  }

  if row.side is :setup { setup_edge - row.arrival } else { row.arrival - hold_edge }
}

fn misses(rows: [Row], exceptions: Exceptions) -> List<Int> {
  rows.map(row => slack_of(row, exceptions)).filter(slack => slack < 0)
}

fn numbers(rows: [Row], exceptions: Exceptions) -> Text {
  missed = misses(rows, exceptions)
  "{missed.min() else 0} {missed.sum()} {missed.size} {rows.size}"
}

fn endpoint_lines(rows: [Row], exceptions: Exceptions) -> List<Text> {
  var ranked = List<(Int, Int, Text)>()
  for end in Point.all {
    for clock in ClockName.all {
      own = rows.filter(row => row.end == end and row.clock == clock)
      missed = misses(own, exceptions)
      worst = missed.min() else continue
      sides =
        Side.all.filter(side => own.any(row => row.side == side and slack_of(row, exceptions) < 0))
      failed = if sides is [side] { side.name } else { "both" }
      ranked.push(
        (worst, missed.sum(), "{end.name} {clock.name} {failed} {numbers(own, exceptions)}")
      )
    }
  }

  ranked.sorted().map(entry => entry.2)
}

fn total_lines(name: Str, rows: [Row], exceptions: Exceptions) -> List<Text> {
  Side.all.map(
    side => "{name} {side.name} {numbers(rows.filter(row => row.side == side), exceptions)}"
  ) + ["{name} both {numbers(rows, exceptions)}"]
}

fn expected_lines(rows: [Row], exceptions: Exceptions) -> List<Text> {
  endpoints = endpoint_lines(rows, exceptions)
  var lines = List<Text>()
  if endpoints.size > 0 {
    lines.push("Endpoint Clock Fails WNS ps TNS ps Failing Checks")
  }

  lines.extend(endpoints)
  lines.push("Clock Kind WNS ps TNS ps Failing Checks")
  for clock in ClockName.all {
    lines.append(total_lines(clock.name, rows.filter(row => row.clock == clock), exceptions))
  }

  lines.append(total_lines("all clocks", rows, exceptions))
  for start in Point.all {
    for end in Point.all {
      if exceptions.has((start, end))
          and not rows.any(row => row.start == start and row.end == end) {
        lines.push(
          "Warning: no check matches the multicycle exception from {start.name} to {end.name}"
        )
      }
    }
  }

  missed = misses(rows, exceptions)
  checks = if rows.size == 1 { "1 check" } else { "{rows.size} checks" }
  if missed.min() is some(worst) {
    places = if endpoints.size == 1 { "1 endpoint" } else { "{endpoints.size} endpoints" }
    lines.push(
      "FAIL: {missed.size} of {checks} failed at {places}, WNS {worst} ps, TNS {missed.sum()} ps"
    )
  } else {
    lines.push(
      if rows.is_empty() { "FAIL: there are no checks" } else { "PASS: 0 of {checks} failed" }
    )
  }

  lines
}

// The report's lines, without padding or blank lines.
fn reported_lines(input: [Text]) -> List<Text> {
  ledger = loading.load([Source { name: "in", contents: input.join("\n").into_bytes() }])
  text = report.render(ledger)
  text.lines().filter(line => not line.is_empty()).map(line => line.words().list().join(" "))
}

test "the report matches the model, in either order of lines" (
  rows: List<Row>,
  exceptions: Exceptions,
) {
  input = ClockName.all.map(clock => "clock {clock.name} {clock.period}")
    + exceptions.map((path, count) => "multicycle {path.0.name} {path.1.name} {count}")
    + rows.map(
      row => "{row.side.name} {row.clock.name} {row.start.name} {row.end.name} {row.arrival} {row.required}"
    )
  expected = expected_lines(rows, exceptions)
  expect reported_lines(input) == expected
  expect reported_lines(input.reversed()) == expected
}
