// The order in which definitions and checks are given changes no number in a ledger.

part of ledger

spec fn have_same_numbers(a: Tally, b: Tally) -> Bool {
  a.checks == b.checks and a.failing == b.failing and a.worst == b.worst and a.total == b.total
}

spec fn are_alike(a: Totals, b: Totals) -> Bool {
  have_same_numbers(a.setup, b.setup)
    and have_same_numbers(a.hold, b.hold)
    and have_same_numbers(a.both, b.both)
}

// Constraints are equal if they have the same entries, in any order.
spec fn are_reordered(a: Ledger, b: Ledger) -> Bool {
  a.constraints == b.constraints and is_permutation(a.checks, b.checks)
}

pub proof fn order_changes_no_total(a: Ledger, b: Ledger, clock: Text, end: Text) {
  require are_reordered(a, b)

  claim are_alike(a.totals, b.totals)
  claim are_alike(a.clock(clock), b.clock(clock))
  claim are_alike(a.endpoint(clock, end), b.endpoint(clock, end))

  same_checks_are_timed(a, b)
  same_totals(a.totals, b.totals, a.timed, b.timed, a.constraints, b.constraints)
  same_totals(
    a.clock(clock),
    b.clock(clock),
    a.timed.filter(check => check.clock == clock),
    b.timed.filter(check => check.clock == clock),
    a.constraints,
    b.constraints,
  )
  same_totals(
    a.endpoint(clock, end),
    b.endpoint(clock, end),
    a.timed.filter(check => check.clock == clock and check.route.end == end),
    b.timed.filter(check => check.clock == clock and check.route.end == end),
    a.constraints,
    b.constraints,
  )
}

pub proof fn order_changes_no_reach(a: Ledger, b: Ledger, exception: Patterns) {
  require are_reordered(a, b)

  claim a.waived == b.waived
  claim a.decided_by(exception) == b.decided_by(exception)
  claim a.waived_by(exception) == b.waived_by(exception)

  same_checks_are_timed(a, b)
  prove every check in b.timed {
    a.constraints.decides(exception, check.route) == b.constraints.decides(exception, check.route)
  } by {
    same_deciders(a.constraints, b.constraints, check.route)
  }

  count_same(
    b.timed,
    check => a.constraints.decides(exception, check.route),
    check => b.constraints.decides(exception, check.route),
  )
}

proof fn same_checks_are_timed(a: Ledger, b: Ledger) {
  require are_reordered(a, b)

  claim is_permutation(a.timed, b.timed)

  prove every check in b.checks {
    a.constraints.waives(check.route) == b.constraints.waives(check.route)
  }

  filter_same(
    b.checks,
    check => not a.constraints.waives(check.route),
    check => not b.constraints.waives(check.route),
  )
}

proof fn same_deciders(a: Constraints, b: Constraints, route: Route) {
  require a == b

  claim every exception: Patterns { a.decides(exception, route) == b.decides(exception, route) }
}

proof fn same_slack(a: Constraints, b: Constraints, check: Check) {
  require a == b and not b.disagree_on(check.route)

  claim slack_under(a, check) == slack_under(b, check)

  same_deciders(a, b, check.route)
  prove a.cycles_for(check.route) == b.cycles_for(check.route)
}

proof fn same_totals(
  a: Totals,
  b: Totals,
  checks: [Check],
  reordered: [Check],
  first: Constraints,
  second: Constraints,
) {
  require first == second and is_permutation(checks, reordered)
  require every check in reordered { not second.disagree_on(check.route) }
  require tallies(a, checks, first) and tallies(b, reordered, second)

  claim are_alike(a, b)

  prove every check in reordered { slack_under(first, check) == slack_under(second, check) } by {
    same_slack(first, second, check)
  }

  prove tallies(b, reordered, first)

  permutation_map(checks, reordered, check => slack_under(first, check))
  permutation_map(
    checks.filter(check => check.kind is :setup),
    reordered.filter(check => check.kind is :setup),
    check => slack_under(first, check),
  )
  permutation_map(
    checks.filter(check => check.kind is :hold),
    reordered.filter(check => check.kind is :hold),
    check => slack_under(first, check),
  )

  // So each tally has the same slacks, in another order.
  same_numbers(a.both, b.both)
  same_numbers(a.setup, b.setup)
  same_numbers(a.hold, b.hold)  // The prover can do without this, but the claim is about all three.
}

proof fn same_numbers(a: Tally, b: Tally) {
  require is_permutation(a.slacks, b.slacks)

  claim have_same_numbers(a, b)
}
