// A clock domain: the endpoints that one clock captures, and that clock's totals.

import maps
import ./timing { Kind }
import ./totals { Totals, gained }

pub type Domain { pub readonly totals: Totals, pub readonly endpoints: Map<Text, Totals> }
  claim @totals.setup.total == maps.sum(@endpoints, endpoint => endpoint.setup.total)
  claim @totals.hold.total == maps.sum(@endpoints, endpoint => endpoint.hold.total)
  claim @totals.both.total == maps.sum(@endpoints, endpoint => endpoint.both.total)
  claim every _, endpoint in @endpoints {
    @totals.both.total <= endpoint.both.total and @totals.both.worst <= endpoint.both.worst
  }

pub fn Domain.new() -> Domain {
  claim result.endpoints.is_empty() and identical(result.totals, Totals())

  Domain { totals: Totals(), endpoints: Map() }
}

// An endpoint that no check has named has empty totals.
pub fn Domain.endpoint(self, name: Text) -> Totals { @endpoints.get(name) else Totals() }

pub fn Domain.add(edit self, end: Text, kind: Kind, slack: Int) {
  require @totals.both.has_room_for(slack)

  claim gained(old @totals, @totals, kind, slack)
  claim gained((old self).endpoint(end), @endpoint(end), kind, slack)
  claim every other: Text {
    other == end or identical(@endpoints.get(other), (old @endpoints).get(other))
  }

  // The same in numbers, which the proofs of the sums need.
  claim @totals.setup.total
    == old @totals.setup.total + if kind is :setup { min(slack, 0) } else { 0 }
  claim @totals.hold.total == old @totals.hold.total + if kind is :hold { min(slack, 0) } else { 0 }
  claim @totals.both.total == old @totals.both.total + min(slack, 0)
  claim @totals.both.worst == min(old @totals.both.worst, slack)

  @endpoints.get_or_insert(end, Totals()).add(kind, slack)
  @totals.add(kind, slack)
}
