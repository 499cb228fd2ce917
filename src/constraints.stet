// The clocks and exceptions of a design, and the rules for which exceptions apply to a path.

import ./matcher { Found, covers, is_narrowest, some_match_is_narrowest }
import ./timing { Cycles, Patterns, Period, Route }

pub type Constraints {
  pub readonly periods: Map<Text, Period>,
  pub readonly multicycles: Map<Patterns, Cycles>,
  pub readonly false_paths: Set<Patterns>,
}

pub spec fn Constraints.waives(self, route: Route) -> Bool {
  opaque

  any exception in @false_paths { covers(exception, route) }
}

// Whether this is one of the narrowest multicycles that match the path.
pub spec fn Constraints.decides(self, exception: Patterns, route: Route) -> Bool {
  @multicycles.has(exception) and is_narrowest(@multicycles.keys(), exception, route)
}

// Whether the multicycles that decide this path have different counts.
pub spec fn Constraints.disagree_on(self, route: Route) -> Bool {
  opaque

  any one, cycles in @multicycles {
    any other, other_cycles in @multicycles {
      @decides(one, route) and @decides(other, route) and cycles != other_cycles
    }
  }
}

// The count that moves this path's edges, unless its multicycles disagree.
pub spec fn Constraints.cycles_for(self, route: Route) -> Cycles? {
  opaque

  @multicycles.get(try @multicycles.keys().first_where(exception => @decides(exception, route)))
}

// A path is moved by the count of each multicycle that decides it, and only if some multicycle
// matches it. However they overlap, none is lost, which could hide a hold violation.
pub proof fn moves_by_the_agreed_count(constraints: Constraints, route: Route) {
  require not constraints.disagree_on(route)

  claim every exception, cycles in constraints.multicycles {
    if constraints.decides(exception, route) { constraints.cycles_for(route) == cycles }
  }

  claim (constraints.cycles_for(route) is none)
    == every exception, _ in constraints.multicycles { not covers(exception, route) }

  some_match_is_narrowest(constraints.multicycles.keys(), route)
}

pub data Multicycle { patterns: Patterns, cycles: Cycles }

// Two of the multicycles that decide a path, whose counts differ.
pub data Disagreement { one: Multicycle, other: Multicycle }

// The count that the narrowest of a path's multicycles share, or none if no multicycle matches it.
pub fn Constraints.agreed_cycles(self, found: Found, route: ProofOnly<Route>) -> Cycles?
    fails Disagreement {
  proved require found.is_for(@multicycles.keys(), route)

  claim if @disagree_on(route) { fails } else { succeeds and result == @cycles_for(route) }

  positions = found.narrowest
  prove every at in positions {
    at < @multicycles.size and @decides(@multicycles.key_at(at), route)
  }

  cycles = @multicycles.value_at(try positions.first())
  if positions.all(at => @multicycles.value_at(at) == cycles) { return cycles }

  // They're sorted so that the same two are named whatever order they were defined in.
  rivals = positions
    .map(at => Multicycle { patterns: @multicycles.key_at(at), cycles: @multicycles.value_at(at) })
    .sorted_by(rival => rival.patterns)
  other =
    rivals.first_where(rival => rival.cycles != rivals[0].cycles) else panic("two counts differ")
  fail Disagreement { one: rivals[0], other }
}

// A definition may be repeated, but not changed: which one was meant decides what passes.
pub type Conflict = period(earlier: Period) | cycles(earlier: Cycles)

pub fn Constraints.new() -> Constraints {
  Constraints { periods: Map(), multicycles: Map(), false_paths: Set() }
}

pub fn Constraints.add_clock(edit self, name: Text, period: Period) {
  claim fails == ((old @periods).get(name) is some(earlier) and earlier != period)
  claim if succeeds { @periods.get(name) == period } else { identical(self, old self) }
  claim every other: Text {
    other == name or @periods.get(other) == (old @periods).get(other)
  }

  claim identical(@multicycles, old @multicycles) and identical(@false_paths, old @false_paths)

  if @periods.get(name) is some(earlier) and earlier != period { fail Conflict.period(earlier) }
  @periods[name] = period
}

pub fn Constraints.add_multicycle(edit self, patterns: Patterns, cycles: Cycles) {
  claim fails == ((old @multicycles).get(patterns) is some(earlier) and earlier != cycles)
  claim if succeeds { @multicycles.get(patterns) == cycles } else { identical(self, old self) }
  claim every other: Patterns {
    other == patterns or @multicycles.get(other) == (old @multicycles).get(other)
  }

  claim identical(@periods, old @periods) and identical(@false_paths, old @false_paths)

  if @multicycles.get(patterns) is some(earlier) and earlier != cycles {
    fail Conflict.cycles(earlier)
  }

  @multicycles[patterns] = cycles
}

pub fn Constraints.add_false_path(edit self, patterns: Patterns) {
  claim every other: Patterns {
    @false_paths.has(other) == (other == patterns or (old @false_paths).has(other))
  }

  claim identical(@periods, old @periods) and identical(@multicycles, old @multicycles)

  @false_paths.add(patterns)
}
