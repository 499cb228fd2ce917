// How far each exception has reached: the checks that it has matched, and for a multicycle, those
// that it has decided.

import ./matcher { Found, Matcher, covers, is_narrowest }
import ./timing { Check, Patterns }

// How many checks each exception of one kind has matched, in the order of the matcher's exceptions.
pub type Reach {
  pub readonly matcher: Matcher,
  pub readonly matched: List<Size>,
  pub readonly checks: ProofOnly<List<Check>>,
}
  claim @matched.size == @matcher.exceptions.size and every at, exception in @matcher.exceptions {
    @matched[at] == @checks.count(check => covers(exception, check.route))
  }

pub fn Reach.new(take exceptions: List<Patterns>) -> Reach {
  proved require exceptions.all_distinct(exception => exception)

  claim result.matcher.exceptions == old exceptions and result.checks.is_empty()

  matched = List.filled(exceptions.size, Size(0))
  Reach { matcher: Matcher(exceptions), matched, checks: proof_only([]) }
}

pub fn Reach.add(edit self, check: Check, found: Found) {
  proved require found.is_for(@matcher.exceptions, check.route)

  claim identical(@matcher, old @matcher) and @checks == old @checks + [check]

  count_each(edit @matched, found.all)
  @checks = proof_only(@checks + [check])
}

// Those of its exceptions that no check has matched. The caller has them, so no copy is kept here.
pub fn Reach.unmatched(self, exceptions: [Patterns]) -> List<Patterns> {
  proved require exceptions == @matcher.exceptions

  claim every exception: Patterns {
    result.has(exception)
      == (exceptions.has(exception) and not @checks.any(check => covers(exception, check.route)))
  }

  var unmatched = List<Patterns>()
  for at, exception in exceptions {
    if @matched[at] == 0 { unmatched.push(exception) }
  }

  unmatched
}

// How many timed checks each multicycle has decided, in the order of `multicycles`.
pub type Decisions {
  pub readonly multicycles: ProofOnly<List<Patterns>>,
  pub readonly decided: List<Size>,
  pub readonly timed: ProofOnly<List<Check>>,
}
  claim @decided.size == @multicycles.size and every at, multicycle in @multicycles {
    @decided[at] == @timed.count(check => is_narrowest(@multicycles, multicycle, check.route))
  }

pub fn Decisions.new(multicycles: [Patterns]) -> Decisions {
  claim result.multicycles == multicycles and result.timed.is_empty()

  Decisions {
    multicycles: proof_only(multicycles),
    decided: List.filled(multicycles.size, Size(0)),
    timed: proof_only([]),
  }
}

pub fn Decisions.add(edit self, check: Check, found: Found) {
  proved require found.is_for(@multicycles, check.route)

  claim @multicycles == old @multicycles and @timed == old @timed + [check]

  count_each(edit @decided, found.narrowest)
  @timed = proof_only(@timed + [check])
}

fn count_each(edit counts: List<Size>, positions: [Size]) {
  proved require positions.all_distinct(at => at) and every at in positions { at < counts.size }

  claim counts.size == old counts.size
  claim every at in 0..counts.size { counts[at] == (old counts)[at] + Int(positions.has(at)) }

  for at in positions { counts[at] += 1 }
}
