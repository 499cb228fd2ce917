// How many checks each exception of one kind has matched, and how many timed ones it has
// decided.

import ./matcher { Found, Matcher, covers, is_narrowest }
import ./timing { Check, Route }

// The counts are in the order of the matcher's exceptions.
pub type Reach {
  pub readonly matcher: Matcher,
  pub readonly matched: List<Size>,
  pub readonly decided: List<Size>,
  pub readonly checks: ProofOnly<List<Check>>,
  pub readonly timed: ProofOnly<List<Check>>,
}
  claim @matched.size == @matcher.exceptions.size and every at, exception in @matcher.exceptions {
    @matched[at] == @checks.count(check => covers(exception, check.route))
  }

  claim @decided.size == @matcher.exceptions.size and every at, exception in @matcher.exceptions {
    @decided[at] == @timed.count(check => is_narrowest(@matcher.exceptions, exception, check.route))
  }

pub fn Reach.new(take exceptions: List<Route>) -> Reach {
  proved require exceptions.all_distinct(exception => exception)

  claim result.matcher.exceptions == old exceptions
  claim result.checks.is_empty() and result.timed.is_empty()

  zeros = List.filled(exceptions.size, Size(0))
  Reach {
    matcher: Matcher(exceptions),
    matched: zeros,
    decided: zeros,
    checks: proof_only([]),
    timed: proof_only([]),
  }
}

pub fn Reach.add(edit self, check: Check, found: Found, is_timed: Bool) {
  proved require found.is_for(@matcher.exceptions, check.route)

  claim identical(@matcher, old @matcher) and @checks == old @checks + [check]
  claim @timed == if is_timed { old @timed + [check] } else { old @timed }

  count_each(edit @matched, found.all)
  @checks = proof_only(@checks + [check])
  if is_timed {
    count_each(edit @decided, found.narrowest)
    @timed = proof_only(@timed + [check])
  }
}

fn count_each(edit counts: List<Size>, positions: [Size]) {
  proved require positions.all_distinct(at => at) and every at in positions { at < counts.size }

  claim counts.size == old counts.size
  claim every at in 0..counts.size { counts[at] == (old counts)[at] + Int(positions.has(at)) }

  for at in positions { counts[at] += 1 }
}

// Those of its exceptions that no check has matched. The caller has them, so no copy is kept here.
pub fn Reach.unmatched(self, exceptions: [Route]) -> List<Route> {
  proved require exceptions == @matcher.exceptions

  claim every exception: Route {
    result.has(exception)
      == (exceptions.has(exception) and not @checks.any(check => covers(exception, check.route)))
  }

  var routes = List<Route>()
  for at, exception in exceptions {
    if @matched[at] == 0 { routes.push(exception) }
  }

  routes
}
