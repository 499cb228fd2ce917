// The ledger of one timing run: the slack of each endpoint, each clock and the whole design.

part proofs/ledger, proofs/order

import maps
import ./constraints { Constraints, Multicycle }
import ./domain { Domain }
import ./matcher { Found, covers }
import ./reach { Decisions, Reach }
import ./timing { Check, Patterns, Route }
import ./totals { Tally, Totals, gained }

// The constraints are fixed from the start, so no exception can come too late for its checks.
pub type Ledger {
  pub readonly constraints: Constraints,
  pub readonly totals: Totals,
  pub readonly domains: Map<Text, Domain>,  // by clock, for the clocks that have a check
  pub readonly waived: Size,                // how many checks a false path has matched
  pub readonly left_out: Size,              // how many check lines couldn't be understood
  multicycles: Reach,
  false_paths: Reach,
  decisions: Decisions,
  pub readonly checks: ProofOnly<List<Check>>,  // every check that was added
  pub readonly timed: ProofOnly<List<Check>>,   // those that weren't waived
}
  // Each check is timed or waived, once, and it's waived exactly when a false path matches it.
  claim @timed == @checks.filter(check => not @constraints.waives(check.route))
  claim @waived == @checks.count(check => @constraints.waives(check.route))
  claim @totals.both.checks + @waived == @checks.size

  // The design, each clock and each endpoint have the totals of their own timed checks, and no
  // others.
  claim tallies(@totals, @timed, @constraints)
  claim every clock: Text {
    tallies(@clock(clock), @timed.filter(check => check.clock == clock), @constraints)
  }

  claim every clock: Text, end: Text {
    tallies(
      @endpoint(clock, end),
      @timed.filter(check => check.clock == clock and check.route.end == end),
      @constraints,
    )
  }

  // Matches are counted over all the checks, and decisions over the timed ones.
  claim @multicycles.matcher.exceptions == @constraints.multicycles.keys()
  claim @false_paths.matcher.exceptions == @constraints.false_paths.keys()
  claim @multicycles.checks == @checks and @false_paths.checks == @checks
  claim @decisions.multicycles == @constraints.multicycles.keys() and @decisions.timed == @timed

  // Only a defined clock has checks, and no timed check's multicycles disagree.
  claim every check in @timed { not @constraints.disagree_on(check.route) }
  claim every check in @checks { @constraints.periods.has(check.clock) }
  claim every clock, _ in @domains { @constraints.periods.has(clock) }

  // The design adds up its clocks.
  claim @totals.setup.total == maps.sum(@domains, domain => domain.totals.setup.total)
  claim @totals.hold.total == maps.sum(@domains, domain => domain.totals.hold.total)
  claim @totals.both.total == maps.sum(@domains, domain => domain.totals.both.total)
  claim every _, domain in @domains {
    @totals.both.total <= domain.totals.both.total
      and @totals.both.worst <= domain.totals.both.worst
  }

// A ledger has no check whose clock is undefined.
pub spec fn slack_under(constraints: Constraints, check: Check) -> Int {
  opaque

  period = constraints.periods.get(check.clock) else return 0
  check.slack(period, constraints.cycles_for(check.route))
}

// Whether these are the totals of just these checks.
pub spec fn tallies(totals: Totals, checks: [Check], constraints: Constraints) -> Bool {
  totals.both.slacks == checks.map(check => slack_under(constraints, check))
    and totals.setup.slacks
      == checks.filter(check => check.kind is :setup).map(check => slack_under(constraints, check))
    and totals.hold.slacks
      == checks.filter(check => check.kind is :hold).map(check => slack_under(constraints, check))
}

// Whether the check's endpoint, its clock and the design have gained this slack, and no other has.
pub spec fn charged(before: Ledger, after: Ledger, check: Check, slack: Int) -> Bool {
  gained(before.totals, after.totals, check.kind, slack)
    and gained(before.clock(check.clock), after.clock(check.clock), check.kind, slack)
    and gained(
      before.endpoint(check.clock, check.route.end),
      after.endpoint(check.clock, check.route.end),
      check.kind,
      slack,
    )
    and (every clock: Text {
      clock == check.clock or identical(after.domains.get(clock), before.domains.get(clock))
    })
    and every end: Text {
      end == check.route.end
        or identical(after.endpoint(check.clock, end), before.endpoint(check.clock, end))
    }
}

pub type Refusal =
  | unknown_clock
  | disagreement(one: Multicycle, other: Multicycle)  // two of the check's narrowest multicycles
  | too_large  // the check's slack, or the design's total with it, doesn't fit in an Int

pub fn Ledger.new(take constraints: Constraints) -> Ledger {
  claim identical(result.constraints, constraints)
  claim result.checks.is_empty() and result.left_out == 0
  claim result.domains.is_empty() and result.totals.both.checks == 0

  patterns = constraints.multicycles.keys()
  decisions = Decisions(patterns)
  multicycles = Reach(patterns)
  false_paths = Reach(constraints.false_paths.keys())
  Ledger {
    constraints,
    totals: Totals(),
    domains: Map(),
    waived: 0,
    left_out: 0,
    multicycles,
    false_paths,
    decisions,
    checks: proof_only([]),
    timed: proof_only([]),
  }
}

pub fn Ledger.clock(self, name: Text) -> Totals { @domains.get(name)?.totals else Totals() }

// An endpoint that several clocks capture has separate totals for each.
pub fn Ledger.endpoint(self, clock: Text, name: Text) -> Totals {
  domain = @domains.get(clock) else return Totals()
  domain.endpoint(name)
}

// Counts a check for its endpoint, its clock and the design, and returns its slack. If a false path
// matches it, counts it as waived and returns none.
pub fn Ledger.add(edit self, check: Check) -> ignorable Int? fails Refusal {
  spec before = old self
  spec cycles = before.constraints.cycles_for(check.route)

  claim match before.constraints.periods.get(check.clock) {
    none => fails :unknown_clock
    some(_) if before.constraints.waives(check.route) => succeeds and result is none
    some(_) if before.constraints.disagree_on(check.route) => fails :disagreement(_, _)
    some(period) => {
      exact = check.slack(period, cycles)
      fits = exact <= Int.max_value() and before.totals.both.total + exact >= Int.min_value()
      if fits { succeeds and result is some(slack) and slack == exact } else { fails :too_large }
    }
  }

  claim if fails { identical(self, before) } else { @checks == before.checks + [check] }
  claim identical(@constraints, before.constraints) and @left_out == before.left_out
  claim if succeeds and result is none {
    identical(@totals, before.totals) and identical(@domains, before.domains)
  }

  claim if succeeds and result is some(slack) { charged(before, self, check, slack) }

  period = @constraints.periods.get(check.clock) else fail :unknown_clock
  matches = @matches_for(check)
  if matches.is_waived() {
    @waive(check, matches)
    return none
  }

  agreed = @constraints.agreed_cycles(matches.multicycles, proof_only(check.route)) catch e {
    fail :disagreement(e.one, e.other)
  }

  slack = Int.of(check.slack(period, agreed)) else fail :too_large

  // No total is further from zero than the design's, so the others have room too.
  if not @totals.both.has_room_for(slack) { fail :too_large }

  @time(check, matches, slack)
  slack
}

// Counts a check whose line couldn't be understood. It's in no total, and matches no exception.
pub fn Ledger.leave_out(edit self) {
  claim identical(self, Ledger { ..old self, left_out: old @left_out + 1 })

  @left_out += 1
}

// The exceptions that match one check.
data Matches { multicycles: Found, false_paths: Found }

fn Matches.is_waived(self) -> Bool { not @false_paths.all.is_empty() }

spec fn Matches.are_for(self, constraints: Constraints, check: Check) -> Bool {
  @multicycles.is_for(constraints.multicycles.keys(), check.route)
    and @false_paths.is_for(constraints.false_paths.keys(), check.route)
}

fn Ledger.matches_for(self, check: Check) -> Matches {
  claim result.are_for(@constraints, check)
  claim result.is_waived() == @constraints.waives(check.route)

  false_paths = @false_paths.matcher.find(check.route)
  prove if false_paths.all.first() is some(at) {
    covers(@constraints.false_paths.keys()[at], check.route)
  }

  Matches { multicycles: @multicycles.matcher.find(check.route), false_paths }
}

fn Ledger.waive(edit self, check: Check, matches: Matches) {
  proved require matches.are_for(@constraints, check) and @constraints.waives(check.route)
  proved require @constraints.periods.has(check.clock)

  claim @checks == old @checks + [check] and identical(@constraints, old @constraints)
  claim identical(@totals, old @totals) and identical(@domains, old @domains)

  @multicycles.add(check, matches.multicycles)
  @false_paths.add(check, matches.false_paths)
  @waived += 1
  @checks = proof_only(@checks + [check])
}

fn Ledger.time(edit self, check: Check, matches: Matches, slack: Int) {
  spec before = old self

  require @totals.both.has_room_for(slack)
  proved require matches.are_for(@constraints, check) and not @constraints.waives(check.route)
  proved require @constraints.periods.has(check.clock) and not @constraints.disagree_on(check.route)
  proved require slack == slack_under(@constraints, check)

  claim @checks == before.checks + [check] and identical(@constraints, before.constraints)
  claim charged(before, self, check, slack)

  edit domain = @domains.get_or_insert(check.clock, Domain())
  domain.add(check.route.end, check.kind, slack)
  @totals.add(check.kind, slack)
  @multicycles.add(check, matches.multicycles)
  @false_paths.add(check, matches.false_paths)
  @decisions.add(check, matches.multicycles)
  @checks = proof_only(@checks + [check])
  @timed = proof_only(@timed + [check])
  proof totals_stay_tallied(before, @totals, domain, check)
}

// A run with no timed checks has shown nothing, so it doesn't meet timing. Nor does one that left
// a line out, since that check may fail.
pub fn Ledger.meets_timing(self) -> Bool {
  claim result
    == (@left_out == 0
      and @timed.size > 0
      and every check in @timed { slack_under(@constraints, check) >= 0 })

  @left_out == 0 and @totals.both.checks > 0 and @totals.both.failing == 0
}

// How many timed checks this multicycle has decided, alone or with others of the same count.
pub fn Ledger.decided_by(self, multicycle: Patterns) -> Size {
  claim result == @timed.count(check => @constraints.decides(multicycle, check.route))

  at = @constraints.multicycles.position(multicycle) else return 0
  @decisions.decided[at]
}

// How many checks this false path has matched, even if another has too.
pub fn Ledger.waived_by(self, false_path: Patterns) -> Size {
  claim result
    == if @constraints.false_paths.has(false_path) {
      @checks.count(check => covers(false_path, check.route))
    } else {
      0
    }

  at = @constraints.false_paths.position(false_path) else return 0
  @false_paths.matched[at]
}

pub spec fn every_exception_matches(ledger: Ledger) -> Bool {
  (every exception, _ in ledger.constraints.multicycles { ledger.has_match(exception) })
    and every exception in ledger.constraints.false_paths { ledger.has_match(exception) }
}

// Whether this exception matches a check, whether that's timed or waived.
pub spec fn Ledger.has_match(self, exception: Patterns) -> Bool {
  @checks.any(check => covers(exception, check.route))
}

pub data Unused { multicycles: List<Patterns>, false_paths: List<Patterns> }

pub fn Unused.is_empty(self) -> Bool { @multicycles.is_empty() and @false_paths.is_empty() }

// The exceptions that no check has matched, which may be misspelled.
pub fn Ledger.unused_exceptions(self) -> Unused {
  claim every exception: Patterns {
    result.multicycles.has(exception)
      == (@constraints.multicycles.has(exception) and not @has_match(exception))
  }

  claim every exception: Patterns {
    result.false_paths.has(exception)
      == (@constraints.false_paths.has(exception) and not @has_match(exception))
  }

  claim result.is_empty() == every_exception_matches(self)

  Unused {
    multicycles: @multicycles.unmatched(@constraints.multicycles.keys()),
    false_paths: @false_paths.unmatched(@constraints.false_paths.keys()),
  }
}
