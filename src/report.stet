// The text that a signoff review reads: failing endpoints, totals, exceptions and a verdict.

import unicode
import ./layout
import ./ledger { Ledger }
import ./matcher { has_star }
import ./ranking { Violator }
import ./safe_text
import ./timing { Patterns }
import ./totals { Tally, Totals }

// Whether these cells read as this tally's numbers.
spec fn shows(cells: [Text], tally: Tally) -> Bool {
  cells.size == 4
    and parsed_int(cells[0]) == tally.worst
    and parsed_int(cells[1]) == tally.total
    and parsed_int(cells[2]) == tally.failing
    and parsed_int(cells[3]) == tally.checks
}

spec fn shows_violator(row: [Text], violator: Violator) -> Bool {
  row.size == 7
    and row[0] == violator.endpoint
    and row[1] == violator.clock
    and shows(row[3..], violator.totals.both)
}

// Whether the rows below the heading are just these endpoints, in this order.
spec fn lists_violators(rows: [List<Text>], violators: [Violator]) -> Bool {
  rows.size == 1 + violators.size
    and every i, violator in violators { shows_violator(rows[1 + i], violator) }
}

spec fn shows_tally(row: [Text], name: Str, kind: Str, tally: Tally) -> Bool {
  row.size == 6 and row[0] == name and row[1] == kind and shows(row[2..], tally)
}

// Whether the three rows from `at` are these totals.
spec fn shows_totals(rows: [List<Text>], at: Int, name: Str, totals: Totals) -> Bool {
  0 <= at
    and at + 3 <= rows.size
    and shows_tally(rows[at], name, "setup", totals.setup)
    and shows_tally(rows[at + 1], name, "hold", totals.hold)
    and shows_tally(rows[at + 2], name, "both", totals.both)
}

// Whether the rows below the heading are each clock's totals once, and then the design's.
spec fn lists_clocks(rows: [List<Text>], ledger: Ledger) -> Bool {
  clocks = ledger.constraints.periods
  rows.size == 1 + 3 * (clocks.size + 1)
    and shows_totals(rows, 1 + 3 * clocks.size, "all clocks", ledger.totals)
    and every clock, _ in clocks {
      any i in 0..clocks.size { shows_totals(rows, 1 + 3 * i, clock, ledger.clock(clock)) }
    }
}

spec fn shows_multicycle(row: [Text], exception: Patterns, ledger: Ledger) -> Bool {
  row.size == 5
    and row[0] == "multicycle"
    and row[1] == exception.start
    and row[2] == exception.end
    and ledger.constraints.multicycles.get(exception) is some(cycles)
    and parsed_int(row[3]) == cycles
    and parsed_int(row[4]) == ledger.decided_by(exception)
}

spec fn shows_false_path(row: [Text], exception: Patterns, ledger: Ledger) -> Bool {
  row.size == 5
    and row[0] == "falsepath"
    and row[1] == exception.start
    and row[2] == exception.end
    and parsed_int(row[4]) == ledger.waived_by(exception)
}

// Whether each multicycle that has a star, and each false path, has a row with its reach.
spec fn lists_exceptions(rows: [List<Text>], ledger: Ledger) -> Bool {
  (every exception, _ in ledger.constraints.multicycles {
    not has_star(exception) or any row in rows { shows_multicycle(row, exception, ledger) }
  })
    and every exception in ledger.constraints.false_paths {
      any row in rows { shows_false_path(row, exception, ledger) }
    }
}

// The verdict comes last, where it's still on the screen after a long list.
pub fn render(ledger: Ledger) -> Text {
  spec ranked = ranking.violators(ledger)

  // No section is dropped or cut short.
  claim result.starts_with(endpoint_table(ranked))
  claim result.contains(clock_table(ledger))
  claim result.contains(exception_table(ledger))
  claim result.contains(warnings(ledger))
  claim result.ends_with(verdict(ledger, ranked.size))

  violators = ranking.violators(ledger)
  paragraphs([
    endpoint_table(violators),
    clock_table(ledger),
    exception_table(ledger),
    warnings(ledger),
    verdict(ledger, violators.size),
  ])
}

// Joins the sections that aren't empty, with a blank line between them.
fn paragraphs(sections: [Text]) -> Text {
  claim every section in sections { result.contains(section) }
  claim if sections.first() is some(first) { result.starts_with(first) }
  claim if sections.last() is some(last) { result.ends_with(last) }

  sections.filter(section => not section.is_empty()).join("\n")
}

fn cells(tally: Tally) -> List<Text> {
  claim shows(result, tally)

  ["{tally.worst}", "{tally.total}", "{tally.failing}", "{tally.checks}"]
}

fn tally_table(labels: List<Text>, rows: List<List<Text>>) -> Text {
  proved require every row in rows { row.size == labels.size + 4 }

  numbers: List<Text> = ["WNS ps", "TNS ps", "Failing", "Checks"]
  alignments = labels.map(_ => unicode.Align.left) + numbers.map(_ => unicode.Align.right)
  layout.table([labels + numbers] + rows, alignments)
}

fn endpoint_table(violators: [Violator]) -> Text {
  claim violators.is_empty() or any layout.table(rows, _) returned table {
    result == table and lists_violators(rows, violators)
  }

  if violators.is_empty() { return "" }

  rows = violators.map(
    row => [row.endpoint, row.clock, failing_kinds(row.totals)] + cells(row.totals.both)
  )
  tally_table(["Endpoint", "Clock", "Fails"], rows)
}

fn failing_kinds(totals: Totals) -> Text {
  if totals.hold.failing == 0 {
    "setup"
  } else if totals.setup.failing == 0 {
    "hold"
  } else {
    "both"
  }
}

// A clock with no checks is listed too, so that a reviewer can see the gap.
fn clock_table(ledger: Ledger) -> Text {
  claim any layout.table(rows, _) returned table { result == table and lists_clocks(rows, ledger) }

  clocks = ledger.constraints.periods.keys().sorted()
  var rows = List<List<Text>>()
  for at, clock in clocks {
    invariant rows.size == 3 * at
    invariant every i in 0..at {
      shows_totals(rows, 3 * i, clocks[i], ledger.clock(clocks[i]))
    }

    rows.append(totals_rows(clock, ledger.clock(clock)))
  }

  // No clock can have this name, as it has a space.
  rows.append(totals_rows("all clocks", ledger.totals))
  tally_table(["Clock", "Kind"], rows)
}

fn totals_rows(name: Text, totals: Totals) -> List<List<Text>> {
  claim result.size == 3 and shows_totals(result, 0, name, totals)

  [
    [name, "setup"] + cells(totals.setup),
    [name, "hold"] + cells(totals.hold),
    [name, "both"] + cells(totals.both),
  ]
}

// Shows a reviewer how far each pattern reached. A multicycle with no star reaches only its own
// path.
fn exception_table(ledger: Ledger) -> Text {
  claim lists_exceptions([], ledger) or any layout.table(rows, _) returned table {
    result == table and lists_exceptions(rows, ledger)
  }

  rows = multicycle_rows(ledger) + false_path_rows(ledger)
  if rows.is_empty() { return "" }

  heading: List<Text> = ["Exception", "Start", "End", "Cycles", "Checks"]
  layout.table([heading] + rows, [:left, :left, :left, :right, :right])
}

fn multicycle_rows(ledger: Ledger) -> List<List<Text>> {
  claim every exception, _ in ledger.constraints.multicycles {
    not has_star(exception) or any row in result { shows_multicycle(row, exception, ledger) }
  }

  starred = ledger.constraints.multicycles.filter((exception, _) => has_star(exception))
  exceptions = starred.keys().sorted()

  // These two steps keep the proof quick.
  prove every exception in exceptions { ledger.constraints.multicycles.has(exception) }
  prove every exception, _ in ledger.constraints.multicycles {
    not has_star(exception) or exceptions.has(exception)
  }

  exceptions.map(exception => multicycle_row(exception, ledger))
}

fn multicycle_row(exception: Patterns, ledger: Ledger) -> List<Text> {
  require ledger.constraints.multicycles.has(exception)

  claim shows_multicycle(result, exception, ledger)

  cycles = ledger.constraints.multicycles[exception]
  ["multicycle", exception.start, exception.end, "{cycles}", "{ledger.decided_by(exception)}"]
}

fn false_path_rows(ledger: Ledger) -> List<List<Text>> {
  claim every exception in ledger.constraints.false_paths {
    any row in result { shows_false_path(row, exception, ledger) }
  }

  exceptions = ledger.constraints.false_paths.keys().sorted()
  exceptions.map(exception => [
    "falsepath",
    exception.start,
    exception.end,
    "-",
    "{ledger.waived_by(exception)}",
  ])
}

// A message for each exception that no check has matched.
pub fn unused_exception_messages(ledger: Ledger) -> List<Text> {
  unused = ledger.unused_exceptions()
  unmatched_messages("multicycle exception", unused.multicycles)
    + unmatched_messages("false path", unused.false_paths)
}

fn unmatched_messages(noun: Str, exceptions: [Patterns]) -> List<Text> {
  exceptions
    .map(exception => safe_text.for_warning("{exception.start} to {exception.end}"))
    .sorted()
    .map(ends => "no check matches the {noun} from {ends}")
}

fn warnings(ledger: Ledger) -> Text {
  claim if ledger.left_out == 1 { result.ends_with("Warning: 1 line was left out\n") }
  claim if ledger.left_out > 1 {
    result.ends_with("Warning: {ledger.left_out} lines were left out\n")
  }

  unused = unused_exception_messages(ledger).map(message => "Warning: {message}\n").join("")
  if ledger.left_out == 0 { return unused }
  unused + "Warning: {left_out_message(ledger.left_out)}\n"
}

fn left_out_message(lines: Int) -> Text {
  if lines == 1 { "1 line was left out" } else { "{lines} lines were left out" }
}

fn verdict(ledger: Ledger, failing_endpoints: Int) -> Text {
  claim result.starts_with(if ledger.meets_timing() { "PASS" } else { "FAIL" })
  claim ledger.waived == 0 or result.ends_with(", {ledger.waived} waived\n")

  ending = if ledger.waived == 0 { "\n" } else { ", {ledger.waived} waived\n" }
  outcome(ledger, failing_endpoints) + ending
}

// The part of the verdict that's about the timed checks.
fn outcome(ledger: Ledger, failing_endpoints: Int) -> Text {
  all = ledger.totals.both
  checks = counted(all.checks, "check")
  if ledger.meets_timing() { return "PASS: 0 of {checks} failed" }
  if all.checks == 0 {
    return if ledger.waived == 0 { "FAIL: there are no checks" } else { "FAIL: no check was timed" }
  }

  if all.failing == 0 {
    return "FAIL: 0 of {checks} failed, but {left_out_message(ledger.left_out)}"
  }

  endpoints = counted(failing_endpoints, "endpoint")
  "FAIL: {all.failing} of {checks} failed at {endpoints}, WNS {all.worst} ps, TNS {all.total} ps"
}

// `with_noun` would group the digits, which no other number in the report does.
fn counted(count: Int, noun: Str) -> Text {
  if count == 1 { "1 {noun}" } else { "{count} {noun}s" }
}
