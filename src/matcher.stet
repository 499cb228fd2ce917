// Finds the exceptions that match a path, and the narrowest of them. An exception is given by its
// start and end patterns, as a Route.

import bitset { BitSet }
import ./pattern { Pattern, matches }
import ./signature { Signature }
import ./timing { Route }

// Whether this exception matches this path. If the path is another exception's, that one is within
// it.
pub spec fn covers(exception: Route, route: Route) -> Bool {
  matches(exception.start, route.start) and matches(exception.end, route.end)
}

pub spec fn is_narrower(one: Route, other: Route) -> Bool {
  covers(other, one) and not covers(one, other)
}

// Whether this exception matches the path, and none of these that's narrower does.
pub spec fn is_narrowest(exceptions: [Route], exception: Route, route: Route) -> Bool {
  covers(exception, route)
    and not any other in exceptions { covers(other, route) and is_narrower(other, exception) }
}

pub fn has_star(exception: Route) -> Bool { exception.start.has('*') or exception.end.has('*') }

// An exception that has a star, and its position among all the exceptions.
type Starred {
  position: Size,
  start: Pattern,
  end: Pattern,
  start_signature: Signature,
  end_signature: Signature,
}

fn Starred.new(position: Size, exception: Route) -> Starred {
  Starred {
    position,
    start: Pattern(exception.start),
    end: Pattern(exception.end),
    start_signature: Signature.of(exception.start),
    end_signature: Signature.of(exception.end),
  }
}

fn Starred.accepts(self, start: Str, end: Str) -> Bool {
  @start.accepts(start) and @end.accepts(end)
}

pub type Matcher {
  pub readonly exceptions: ProofOnly<List<Route>>,
  plain: Map<Route, Size>,  // the positions of those with no star, which a lookup finds
  starred: List<Starred>,
  wider: List<BitSet>,  // for each in `starred`, the others there that it's narrower than
}

// Positions in a Matcher's exceptions.
pub data Found { all: List<Size>, narrowest: List<Size> }

// Whether these positions are just those of the exceptions that match this path, each once.
pub spec fn Found.is_for(self, exceptions: [Route], route: Route) -> Bool {
  @all.all_distinct(at => at)
    and @narrowest.all_distinct(at => at)
    and (every at in @all { at < exceptions.size })
    and (every at in @narrowest { at < exceptions.size })
    and every at, exception in exceptions {
      @all.has(at) == covers(exception, route)
        and @narrowest.has(at) == is_narrowest(exceptions, exception, route)
    }
}

pub fn Matcher.new(take exceptions: List<Route>) -> Matcher {
  proved require exceptions.all_distinct(exception => exception)

  claim result.exceptions == old exceptions

  spec given = exceptions
  var plain = Map<Route, Size>(), starred = List<Starred>()
  for position, exception in take exceptions {
    if has_star(exception) {
      starred.push(Starred(position, exception))
    } else {
      plain[exception] = position
    }
  }

  wider = starred.map(one => wider_than(one, starred))
  Matcher { exceptions: proof_only(given), plain, starred, wider }
}

fn wider_than(one: Starred, starred: [Starred]) -> BitSet {
  BitSet.of(
    accepting(starred, one.start.text, one.end.text)
      .filter(at => not one.accepts(starred[at].start.text, starred[at].end.text))
  )
}

// The indexes of those that match this path.
fn accepting(starred: [Starred], start: Str, end: Str) -> List<Size> {
  start_signature = Signature.of(start)
  end_signature = Signature.of(end)
  var indexes = List<Size>()
  for at, exception in starred {
    may_match = exception.start_signature.is_part_of(start_signature)
      and exception.end_signature.is_part_of(end_signature)
    if may_match and exception.accepts(start, end) { indexes.push(at) }
  }

  indexes
}

pub inline fn Matcher.find(self, route: Route) -> Found {
  claim result.is_for(@exceptions, route)

  // A run with no patterns pays only for a lookup.
  if not @starred.is_empty() { return @search(route) }
  position = @plain.get(route) else return Found { all: [], narrowest: [] }
  Found { all: [position], narrowest: [position] }
}

fn Matcher.search(self, route: Route) -> Found {
  claim result.is_for(@exceptions, route)

  hits = accepting(@starred, route.start, route.end)
  var all = hits.map(at => @starred[at].position)

  // One that spells out the whole path is narrower than any with a star.
  if @plain.get(route) is some(position) {
    all.push(position)
    return Found { all, narrowest: [position] }
  }

  var dropped = BitSet()
  for at in hits { dropped.add_all(@wider[at]) }
  Found { all, narrowest: hits.filter(at => not dropped.has(at)).map(at => @starred[at].position) }
}
