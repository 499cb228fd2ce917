// The text that a signoff review reads: failing endpoints, totals and a verdict.

import printf
import unicode
import ./ledger { Ledger }
import ./ranking { Violator }
import ./totals { Tally, Totals }

// The verdict comes last, where it's still on the screen after a long list.
pub fn render(ledger: Ledger) -> Text {
  violators = ranking.violators(ledger)
  [
    endpoint_table(violators),
    clock_table(ledger),
    warnings(ledger),
    verdict(ledger, violators.size),
  ]
    .filter(section => not section.is_empty())
    .join("\n")
}

fn cells(tally: Tally) -> List<Text> {
  ["{tally.worst}", "{tally.total}", "{tally.failing}", "{tally.checks}"]
}

fn tally_table(labels: List<Text>, rows: List<List<Text>>) -> Text {
  numbers: List<Text> = ["WNS ps", "TNS ps", "Failing", "Checks"]
  alignments = labels.map(_ => unicode.Align.left) + numbers.map(_ => unicode.Align.right)
  unicode.format_table([labels + numbers] + rows, alignments)
}

fn endpoint_table(violators: [Violator]) -> Text {
  if violators.is_empty() { return "" }

  rows = violators.map(
    row => [row.endpoint, row.clock, failing_kinds(row.totals)] + cells(row.totals.both)
  )
  tally_table(["Endpoint", "Clock", "Fails"], rows)
}

fn failing_kinds(totals: Totals) -> Text {
  if totals.hold.failing == 0 {
    "setup"
  } else if totals.setup.failing == 0 {
    "hold"
  } else {
    "both"
  }
}

// A clock with no checks is listed too, so that a reviewer can see the gap.
fn clock_table(ledger: Ledger) -> Text {
  var rows = List<List<Text>>()
  for clock in ledger.constraints.periods.keys().sorted() {
    rows.append(totals_rows(clock, ledger.clock(clock)))
  }

  // No clock can have this name, as it has a space.
  rows.append(totals_rows("all clocks", ledger.totals))
  tally_table(["Clock", "Kind"], rows)
}

fn totals_rows(name: Text, totals: Totals) -> List<List<Text>> {
  [
    [name, "setup"] + cells(totals.setup),
    [name, "hold"] + cells(totals.hold),
    [name, "both"] + cells(totals.both),
  ]
}

fn warnings(ledger: Ledger) -> Text {
  ledger.unused_exceptions()
    .map(route => printf.replace_control_chars("{route.start} to {route.end}"))
    .sorted()
    .map(route => "Warning: no check matches the multicycle exception from {route}\n")
    .join("")
}

fn verdict(ledger: Ledger, failing_endpoints: Int) -> Text {
  all = ledger.totals.both
  checks = counted(all.checks, "check")
  if ledger.meets_timing() { return "PASS: 0 of {checks} failed\n" }
  if all.checks == 0 { return "FAIL: there are no checks\n" }

  endpoints = counted(failing_endpoints, "endpoint")
  "FAIL: {all.failing} of {checks} failed at {endpoints}, WNS {all.worst} ps, TNS {all.total} ps\n"
}

// `with_noun` would group the digits, which no other number in the report does.
fn counted(count: Int, noun: Str) -> Text {
  if count == 1 { "1 {noun}" } else { "{count} {noun}s" }
}
