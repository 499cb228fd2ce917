// Compares the whole report with a slow model that's written from the spec.

import random
import sim
import ./loading { Source }
import ./report

// There are few names and small times, so that paths overlap and slacks tie. The first two tables
// are in the order of their labels, as the report is.
table ClockName | label: Str   | period: Int {
  upper         | "IO"         | 4
  core          | "core"       | 3
  io            | "io"         | 5
  pll           | "pll/out[0]" | 2
}

table Point | label: Str {
  plain     | "a"
  starred   | "top/*"
  pin       | "top/u#1/ÿ_reg.D"
  bit       | "top/u1/q_reg[3]"
}

// Some of these are within others, some overlap, and two match the same names.
table Glob  | label: Str {
  all       | "*"
  all_again | "**"
  registers | "*_reg*"
  plain     | "a"
  top       | "top/*"
  bits      | "top/u*/*_reg[*]"
  bit       | "top/u1/q_reg[3]"
}

type Time = Int where -12 <= it <= 12
type Count = Int where 1 <= it <= 3
type Side = setup | hold

data Row { side: Side, clock: ClockName, start: Point, end: Point, arrival: Time, required: Time }

type Span = (Text, Text)  // a start and an end

data Exceptions { multicycles: Map<Span, Count>, false_paths: Set<Span> }

fn Row.span(self) -> Span { (@start.label, @end.label) }

fn fits(pattern: [Char], name: [Char]) -> Bool {
  first = pattern.first() else return name.is_empty()
  if first != '*' {
    return name.first() == first and fits(pattern[1..], name[1..])
  }

  fits(pattern[1..], name) or (not name.is_empty() and fits(pattern, name[1..]))
}

fn is_within(inner: Span, outer: Span) -> Bool {
  fits(outer.0.char_list(), inner.0.char_list()) and fits(outer.1.char_list(), inner.1.char_list())
}

fn is_waived(row: Row, exceptions: Exceptions) -> Bool {
  exceptions.false_paths.any(span => is_within(row.span(), span))
}

fn deciders(row: Row, exceptions: Exceptions) -> List<Span> {
  matching = exceptions.multicycles.keys().filter(span => is_within(row.span(), span))
  matching.filter(
    span => not matching.any(other => is_within(other, span) and not is_within(span, other))
  )
}

fn is_disputed(row: Row, exceptions: Exceptions) -> Bool {
  counts = Set.of(deciders(row, exceptions).map(span => exceptions.multicycles[span]))
  counts.size > 1 and not is_waived(row, exceptions)
}

fn slack_of(row: Row, exceptions: Exceptions) -> Int {
  var setup_edge: Int = row.required, hold_edge: Int = row.required
  if deciders(row, exceptions).first() is some(span) {
    count = exceptions.multicycles[span]
    for _ in 0..count { setup_edge += row.clock.period }
    for _ in 1..count { hold_edge += row.clock.period }
  }

  if row.side is :setup { setup_edge - row.arrival } else { row.arrival - hold_edge }
}

fn misses(rows: [Row], exceptions: Exceptions) -> List<Int> {
  rows.map(row => slack_of(row, exceptions)).filter(slack => slack < 0)
}

fn numbers(rows: [Row], exceptions: Exceptions) -> Text {
  missed = misses(rows, exceptions)
  "{missed.min() else 0} {missed.sum()} {missed.size} {rows.size}"
}

fn endpoint_lines(rows: [Row], exceptions: Exceptions) -> List<Text> {
  var ranked = List<(Int, Int, Text)>()
  for end in Point.all {
    for clock in ClockName.all {
      own = rows.filter(row => row.end == end and row.clock == clock)
      missed = misses(own, exceptions)
      worst = missed.min() else continue
      sides =
        Side.all.filter(side => own.any(row => row.side == side and slack_of(row, exceptions) < 0))
      failed = if sides is [side] { side.name } else { "both" }
      ranked.push(
        (worst, missed.sum(), "{end.label} {clock.label} {failed} {numbers(own, exceptions)}")
      )
    }
  }

  ranked.sorted().map(entry => entry.2)
}

fn total_lines(name: Str, rows: [Row], exceptions: Exceptions) -> List<Text> {
  Side.all.map(
    side => "{name} {side.name} {numbers(rows.filter(row => row.side == side), exceptions)}"
  ) + ["{name} both {numbers(rows, exceptions)}"]
}

fn exception_lines(all_rows: [Row], timed: [Row], exceptions: Exceptions) -> List<Text> {
  var lines = List<Text>()
  for span in exceptions.multicycles.keys().sorted() {
    if not "{span.0}{span.1}".has('*') { continue }
    decided = timed.count(row => deciders(row, exceptions).has(span))
    lines.push("multicycle {span.0} {span.1} {exceptions.multicycles[span]} {decided}")
  }

  for span in exceptions.false_paths.keys().sorted() {
    lines.push("falsepath {span.0} {span.1} - {all_rows.count(row => is_within(row.span(), span))}")
  }

  if lines.size > 0 { lines.insert(0, "Exception Start End Cycles Checks") }
  lines
}

fn warning_lines(noun: Str, spans: [Span], all_rows: [Row]) -> List<Text> {
  spans.sorted()
    .filter(span => not all_rows.any(row => is_within(row.span(), span)))
    .map(span => "Warning: no check matches the {noun} from {span.0} to {span.1}")
}

fn expected_lines(all_rows: [Row], exceptions: Exceptions, left_out: Int = 0) -> List<Text> {
  rows = all_rows.filter(row => not is_waived(row, exceptions))
  endpoints = endpoint_lines(rows, exceptions)
  var lines = List<Text>()
  if endpoints.size > 0 {
    lines.push("Endpoint Clock Fails WNS ps TNS ps Failing Checks")
  }

  lines.extend(endpoints)
  lines.push("Clock Kind WNS ps TNS ps Failing Checks")
  for clock in ClockName.all {
    lines.append(total_lines(clock.label, rows.filter(row => row.clock == clock), exceptions))
  }

  lines.append(total_lines("all clocks", rows, exceptions))
  lines.append(exception_lines(all_rows, rows, exceptions))
  lines.append(warning_lines("multicycle exception", exceptions.multicycles.keys(), all_rows))
  lines.append(warning_lines("false path", exceptions.false_paths.keys(), all_rows))
  omission = if left_out == 1 { "1 line was left out" } else { "{left_out} lines were left out" }
  if left_out > 0 { lines.push("Warning: {omission}") }

  missed = misses(rows, exceptions)
  checks = if rows.size == 1 { "1 check" } else { "{rows.size} checks" }
  if missed.min() is some(worst) {
    places = if endpoints.size == 1 { "1 endpoint" } else { "{endpoints.size} endpoints" }
    lines.push(
      "FAIL: {missed.size} of {checks} failed at {places}, WNS {worst} ps, TNS {missed.sum()} ps"
    )
  } else if all_rows.is_empty() {
    lines.push("FAIL: there are no checks")
  } else if rows.size > 0 and left_out > 0 {
    lines.push("FAIL: 0 of {checks} failed, but {omission}")
  } else {
    lines.push(
      if rows.is_empty() { "FAIL: no check was timed" } else { "PASS: 0 of {checks} failed" }
    )
  }

  if rows.size < all_rows.size {
    lines[lines.size - 1].add(", {all_rows.size - rows.size} waived")
  }

  lines
}

// The report's lines, without padding or blank lines.
fn reported_lines(
  input: [Text],
  lines_per_source: Int,
  ending: Str = "",
  keep_going: Bool = false,
) -> List<Text> {
  sources = input.chunks(lines_per_source)
    .map(lines => Source { name: "in", contents: concat([lines.join("\n"), ending]) })
  text = report.render(loading.load(sources, keep_going))
  text.lines().filter(line => not line.is_empty()).map(line => line.words().list().join(" "))
}

fn input_lines(rows: [Row], exceptions: Exceptions) -> List<Text> {
  ClockName.all.map(clock => "clock {clock.label} {clock.period}")
    + exceptions.multicycles.map((span, count) => "multicycle {span.0} {span.1} {count}")
    + exceptions.false_paths.map(span => "falsepath {span.0} {span.1}")
    + rows.map(
      row => "{row.side.name} {row.clock.label} {row.start.label} {row.end.label} {row.arrival} {row.required}"
    )
}

fn expect_report(rows: [Row], exceptions: Exceptions) {
  input = input_lines(rows, exceptions)
  expected = expected_lines(rows, exceptions)
  expect reported_lines(input, input.size) == expected
  expect reported_lines(input, input.size, keep_going: true) == expected
  expect reported_lines(input.reversed(), input.size) == expected
  expect reported_lines(input, 2) == expected

  var shuffled = copy input, generator = random.new(u64(Sim.below(1000)))
  generator.shuffle(edit shuffled)
  expect reported_lines(shuffled, 3) == expected

  // The right count changes nothing, wherever it is, and any other is refused.
  var counted = copy input
  place = Sim.below(input.size + 1)
  counted.insert(place, "checks {rows.size}")
  if rows.size > 0 { expect reported_lines(counted, 2, "\n") == expected }
  for wrong in [rows.size - 1, rows.size + 1] {
    counted[place] = "checks {wrong}"
    expect reported_lines(counted, 2, "\n") fails loading.LoadError { .. }
  }
}

// The run has to be refused at its first disputed check, and get the model's report without those.
fn expect_model(rows: [Row], exceptions: Exceptions) {
  if rows.find_where(row => is_disputed(row, exceptions)) is some(at) {
    input = input_lines(rows, exceptions)
    expect reported_lines(input, input.size) fails loading.LoadError {
      source: "in",
      line,
      problem: :refused(:disagreement(_, _)),
    } and line == input.size - rows.size + at + 1
  }

  expect_report(rows.filter(row => not is_disputed(row, exceptions)), exceptions)
}

test "the report matches the model, however the lines are ordered and split into files" (
  rows: List<Row>,
  paths: Map<(Point, Point), Count>,
) {
  var multicycles = Map<Span, Count>()
  for (start, end), count in paths { multicycles[(start.label, end.label)] = count }
  expect_model(rows, Exceptions { multicycles, false_paths: Set() })
}

// With more than a few, nearly every check would be waived.
type FalsePaths = List<(Glob, Glob)> where it.size <= 3

test "the report matches the model with overlapping patterns and false paths" (
  rows: List<Row>,
  patterns: Map<(Glob, Glob), Count>,
  false_paths: FalsePaths,
) {
  var exceptions = Exceptions { multicycles: Map(), false_paths: Set() }
  for (start, end), count in patterns { exceptions.multicycles[(start.label, end.label)] = count }
  expect_model(rows, exceptions)
  for (start, end) in false_paths { exceptions.false_paths.add((start.label, end.label)) }
  expect_model(rows, exceptions)
}

// What a timing tool may write in place of a check's two times.
table Damage  | times: Str {
  infinite    | "INF 0"
  unavailable | "0 N/A"
  too_large   | "0 9223372036854775808"
  missing     | "0"
  with_unit   | "0 0 ps"
}

// With more than a few, nearly every run would have a failing check.
type FewRows = List<Row> where it.size <= 6

test "the report matches the model when damaged lines are left out" (
  all_rows: FewRows,
  damaged: List<(Row, Damage)>,
  patterns: Map<(Glob, Glob), Count>,
  false_paths: FalsePaths,
) {
  var exceptions = Exceptions { multicycles: Map(), false_paths: Set() }
  for (start, end), count in patterns { exceptions.multicycles[(start.label, end.label)] = count }
  for (start, end) in false_paths { exceptions.false_paths.add((start.label, end.label)) }
  rows = all_rows.filter(row => not is_disputed(row, exceptions))

  var input = input_lines(rows, exceptions)
  for (row, damage) in damaged {
    line = "{row.side.name} {row.clock.label} {row.start.label} {row.end.label} {damage.times}"
    input.insert(Sim.below(input.size + 1), line)
  }

  expected = expected_lines(rows, exceptions, left_out: damaged.size)
  expect reported_lines(input, 3, keep_going: true) == expected
  if damaged.is_empty() { return }

  expect reported_lines(input, 3) fails loading.LoadError { problem: :malformed(_), .. }
  total = rows.size + damaged.size
  expect reported_lines(input + ["checks {total}"], 3, "\n", keep_going: true) == expected
  for wrong in [rows.size, total + 1] {
    expect reported_lines(
      input + ["checks {wrong}"],
      3,
      "\n",
      keep_going: true,
    ) fails loading.LoadError { .. }
  }
}

// Letters whose bytes, characters and columns differ. The last two aren't shown as they're written.
table Letter | written: Str | shown: Str | columns: Int {
  ascii      | "x"          | "x"        | 1
  accented   | "ÿ"          | "ÿ"        | 1
  combined   | "e\u{301}"   | "e\u{301}" | 1
  double     | "漢"         | "漢"       | 2
  control    | "\u{1b}"     | "\u{fffd}" | 1
  marked     | "m\u{200e}"  | "m"        | 1
}

table Width  | columns: Int {
  short      | 3
  medium     | 12
  just_under | 299
  at_limit   | 300
  just_over  | 301
  huge       | 3000
}

data Name { letter: Letter, width: Width }

// The stars make any name a pattern, which has a row in the exception table.
fn Name.spelled(self, letter: Str) -> Text {
  count = (@width.columns - 1) / @letter.columns
  letter.repeat(count) + "*".repeat(@width.columns - count * @letter.columns)
}

fn Name.written(self) -> Text { @spelled(@letter.written) }
fn Name.shown(self) -> Text { @spelled(@letter.shown) }

// A table whose first few columns are aligned left. A cell that isn't one of the names is ASCII.
fn laid_out(rows: [List<Text>], left_columns: Int, names: [Name]) -> Text {
  name_widths = Map.of(names, name => (name.shown(), name.width.columns))
  var lines = rows.map(_ => List<Text>())
  for column in 0..rows[0].size {
    widths = rows.map(row => name_widths.get(row[column]) else row[column].size)
    widest = widths.filter(width => width <= 300).max() else panic("the heading is short")
    for at, row in rows {
      padding = if widths[at] > 300 { "" } else { " ".repeat(widest - widths[at]) }
      lines[at].push(
        if column < left_columns { row[column] + padding } else { padding + row[column] }
      )
    }
  }

  lines.map(cells => cells.join("  ")).join("\n")
}

fn cells_of(table: Str) -> List<List<Text>> {
  table.lines().map(
    line => line.split_text("  ").map(cell => "{cell.trim()}").filter(cell => not cell.is_empty())
  )
}

type NamePairs = List<(Name, Name)> where 1 <= it.size <= 5

test "every name is shown whole, and only those of up to 300 columns widen a table" (
  pairs: NamePairs,
) {
  var input = ""
  for (first, second) in pairs {
    input.add("clock {first.written()} 10\nhold {first.written()} a {second.written()} 0 5\n")
    input.add("multicycle {first.written()} {second.written()} 2\n")
    input.add("falsepath {second.written()} {first.written()}\n")
  }

  text = report.render(loading.load([Source { name: "in", contents: copy input.bytes }]))
  tables = text.split_text("\n\n").list()[..3]
  [endpoints, clocks, exceptions] = tables.map(table => cells_of(table)) else panic("three tables")
  for (first, second) in pairs {
    expect endpoints.any(row => row[..2] == [second.shown(), first.shown()])
    expect clocks.count(row => row[0] == first.shown()) == 3
    expect exceptions.any(row => row[..3] == ["multicycle", first.shown(), second.shown()])
    expect exceptions.any(row => row[..3] == ["falsepath", second.shown(), first.shown()])
  }

  names = pairs.flat_map(((first, second)) => [first, second])
  expect tables[0] == laid_out(endpoints, 3, names)
  expect tables[1] == laid_out(clocks, 2, names)
  expect tables[2] == laid_out(exceptions, 3, names)
}
