// What follows from the rule for which exception is narrower.

part of matcher

proof fn plain_covers_only_itself(exception: Patterns, route: Route) {
  require not has_star(exception)

  claim covers(exception, route) == (route == exception)

  plain_pattern_matches_only_itself(exception.start, route.start)
  plain_pattern_matches_only_itself(exception.end, route.end)
}

proof fn covering_is_transitive(outer: Patterns, inner: Patterns, route: Route) {
  claim if covers(outer, inner) and covers(inner, route) { covers(outer, route) }

  // It holds of the starts and of the ends.
  matching_is_transitive(outer.start, inner.start, route.start)
  matching_is_transitive(outer.end, inner.end, route.end)
}

// The narrowest of these that match the path. They have no cycle, so one pass finds it.
spec fn a_narrowest(exceptions: [Patterns], route: Route) -> Patterns? {
  decreases exceptions.size

  claim match result {
    none => every exception in exceptions { not covers(exception, route) }
    some(best) => exceptions.has(best) and is_narrowest(exceptions, best, route)
  }

  last = try exceptions.last()
  earlier = a_narrowest(exceptions[..exceptions.size - 1], route)
  if not covers(last, route) { return earlier }
  best = earlier else return last
  if not is_narrower(last, best) { return best }
  prove every other in exceptions {
    if is_narrower(other, last) { is_narrower(other, best) }
  } by {
    covering_is_transitive(best, last, other)
    covering_is_transitive(last, other, best)
  }

  last
}
