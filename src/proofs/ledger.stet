// Why a ledger's totals are still those of its checks once it has timed another.

part of ledger

// `totals` is the design's and `domain` is the check's clock's, each with the check added.
proof fn totals_stay_tallied(before: Ledger, totals: Totals, domain: Domain, check: Check) {
  spec constraints = before.constraints
  spec slack = slack_under(constraints, check)
  spec end = check.route.end
  spec on_clock = before.timed.filter(other => other.clock == check.clock)
  spec on_endpoint =
    before.timed.filter(other => other.clock == check.clock and other.route.end == end)

  require gained(before.totals, totals, check.kind, slack)
  require gained(before.clock(check.clock), domain.totals, check.kind, slack)
  require gained(before.endpoint(check.clock, end), domain.endpoint(end), check.kind, slack)

  claim tallies(totals, before.timed + [check], constraints)
  claim tallies(domain.totals, on_clock + [check], constraints)
  claim tallies(domain.endpoint(end), on_endpoint + [check], constraints)
  claim totals.both.checks == before.totals.both.checks + 1

  one_more(before.totals, totals, before.timed, check, constraints)

  // The same holds for the clock,
  one_more(before.clock(check.clock), domain.totals, on_clock, check, constraints)

  // and for the endpoint.
  one_more(before.endpoint(check.clock, end), domain.endpoint(end), on_endpoint, check, constraints)
}

proof fn one_more(
  before: Totals,
  after: Totals,
  checks: [Check],
  check: Check,
  constraints: Constraints,
) {
  require tallies(before, checks, constraints)
  require gained(before, after, check.kind, slack_under(constraints, check))

  claim tallies(after, checks + [check], constraints)
}
