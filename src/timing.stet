// The slack of one timing check. Every time is in picoseconds.

pub type Kind = setup | hold

pub type Period = Int where it >= 1
pub type Cycles = Int where it >= 1

// A path through the design, by the names of its start point and its endpoint.
pub data Route { start: Text, end: Text }

pub Route is Ordered

// An exception's patterns for the start and the end of a path. It's the same type as a Route, since
// callers write one as a Route, and since patterns are read as plain names to see which of two
// exceptions is narrower.
pub type Patterns = Route

// One check of a timing run. `clock` captures the data, and `required` is the time before any
// multicycle is applied.
pub data Check { kind: Kind, clock: Text, route: Route, arrival: Int, required: Int }

// How much later the capture edge comes. `cycles` is none for a path with no multicycle.
pub fn edge_shift(kind: Kind, period: Period, cycles: Cycles?) -> i128 {
  claim if cycles is none { result == 0 }
  claim if cycles is some(n) and kind is :setup { result == n * period }
  claim if cycles is some(n) and kind is :hold { result == n * period - period }

  count = cycles else return 0
  periods = match kind {
    :setup => count
    :hold => count - 1
  }

  i128(periods) * period
}

// The margin by which a check is met, which is negative if it fails. No input overflows an i128.
pub fn Check.slack(self, period: Period, cycles: Cycles?) -> i128 {
  spec capture = @required + edge_shift(@kind, period, cycles)

  claim result == if @kind is :setup { capture - @arrival } else { @arrival - capture }

  // Late data never passes setup, and early data never passes hold.
  claim if @kind is :setup { (result < 0) == (@arrival > capture) }
  claim if @kind is :hold { (result < 0) == (@arrival < capture) }

  edge = edge_shift(@kind, period, cycles) + @required
  match @kind {
    :setup => edge - @arrival
    :hold => @arrival - edge
  }
}

// A multicycle never moves the two edges by the same amount.
pub proof fn hold_edge_trails_by_one_period(period: Period, cycles: Cycles) {
  claim edge_shift(:setup, period, cycles) - edge_shift(:hold, period, cycles) == period
  claim edge_shift(:setup, period, cycles) != edge_shift(:hold, period, cycles)
}

// Compared with having none, a multicycle can't hide a hold violation or cause a setup violation.
pub proof fn multicycle_only_relaxes_setup(check: Check, period: Period, cycles: Cycles) {
  claim if check.kind is :hold { check.slack(period, cycles) <= check.slack(period, none) }
  claim if check.kind is :setup { check.slack(period, cycles) > check.slack(period, none) }
}
