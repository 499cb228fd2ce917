// The clocks and multicycle exceptions of a design.

import ./timing { Cycles, Period, Route }

pub type Constraints {
  pub readonly periods: Map<Text, Period>,
  pub readonly multicycles: Map<Route, Cycles>,
}

// A definition may be repeated, but not changed: which one was meant decides what passes.
pub type Conflict = period(earlier: Period) | cycles(earlier: Cycles)

pub fn Constraints.new() -> Constraints { Constraints { periods: Map(), multicycles: Map() } }

pub fn Constraints.add_clock(edit self, name: Text, period: Period) {
  claim fails == ((old @periods).get(name) is some(earlier) and earlier != period)
  claim if succeeds { @periods.get(name) == period } else { identical(self, old self) }
  claim every other: Text {
    other == name or @periods.get(other) == (old @periods).get(other)
  }

  claim identical(@multicycles, old @multicycles)

  if @periods.get(name) is some(earlier) and earlier != period { fail Conflict.period(earlier) }
  @periods[name] = period
}

pub fn Constraints.add_multicycle(edit self, route: Route, cycles: Cycles) {
  claim fails == ((old @multicycles).get(route) is some(earlier) and earlier != cycles)
  claim if succeeds { @multicycles.get(route) == cycles } else { identical(self, old self) }
  claim every other: Route {
    other == route or @multicycles.get(other) == (old @multicycles).get(other)
  }

  claim identical(@periods, old @periods)

  if @multicycles.get(route) is some(earlier) and earlier != cycles {
    fail Conflict.cycles(earlier)
  }

  @multicycles[route] = cycles
}
