// The worst and total negative slack of a group of checks.

import ./timing { Kind }

pub type NegativeSlack = Int where it <= 0

// `worst` and `total` are both 0 while no check fails.
pub type Tally {
  pub readonly checks: Size = 0,
  pub readonly failing: Size = 0,
  pub readonly worst: NegativeSlack = 0,
  pub readonly total: NegativeSlack = 0,
  pub readonly slacks: ProofOnly<List<Int>> = proof_only([]),  // of every check that was added
}
  claim @checks == @slacks.size
  claim @failing == @slacks.count(slack => slack < 0)
  claim @total == @slacks.sum(slack => if slack < 0 { slack } else { 0 })
  claim every slack in @slacks { @worst <= slack }
  claim @worst == 0 or @slacks.has(@worst)

  // No miss is lost in the total, or canceled by a passing check.
  claim @total <= @worst
  claim (@worst == 0) == (@failing == 0) and (@total == 0) == (@failing == 0)

// Whether the total would still fit in an Int.
pub fn Tally.has_room_for(self, slack: Int) -> Bool { i128(@total) + slack >= Int.min_value() }

fn Tally.add(edit self, slack: Int) {
  require @has_room_for(slack)

  @checks += 1
  @slacks = proof_only(@slacks + [slack])
  if slack < 0 {
    @failing += 1
    @worst = min(@worst, slack)
    @total += slack
  }
}

// A review asks for setup and hold apart, since they're fixed in different ways.
pub type Totals {
  pub readonly setup: Tally = Tally {},
  pub readonly hold: Tally = Tally {},
  pub readonly both: Tally = Tally {},
}
  claim @both.checks == @setup.checks + @hold.checks
  claim @both.failing == @setup.failing + @hold.failing
  claim @both.worst == min(@setup.worst, @hold.worst)
  claim @both.total == @setup.total + @hold.total

pub fn Totals.new() -> Totals {
  claim result.both.checks == 0

  Totals {}
}

// Whether `after` is `before` with just this one check added.
pub spec fn gained(before: Totals, after: Totals, kind: Kind, slack: Int) -> Bool {
  after.both.slacks == before.both.slacks + [slack] and match kind {
    :setup => after.setup.slacks == before.setup.slacks + [slack]
      and after.hold.slacks == before.hold.slacks
    :hold => after.hold.slacks == before.hold.slacks + [slack]
      and after.setup.slacks == before.setup.slacks
  }
}

pub fn Totals.add(edit self, kind: Kind, slack: Int) {
  require @both.has_room_for(slack)

  claim gained(old self, self, kind, slack)

  // The same in numbers, which the proofs of the sums need.
  claim @setup.total == old @setup.total + if kind is :setup { min(slack, 0) } else { 0 }
  claim @hold.total == old @hold.total + if kind is :hold { min(slack, 0) } else { 0 }
  claim @both.total == old @both.total + min(slack, 0)
  claim @both.worst == min(old @both.worst, slack)

  @both.add(slack)
  match kind {
    :setup => @setup.add(slack)
    :hold => @hold.add(slack)
  }
}
