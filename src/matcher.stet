// Finds the exceptions that match a path, and the narrowest of them.

part proofs/matcher

import bitset { BitSet }
import ./pattern { Pattern, matches, matching_is_transitive, plain_pattern_matches_only_itself }
import ./signature { Signature, keeps_every_match }
import ./timing { Patterns, Route }

// Whether this exception matches this path.
pub spec fn covers(exception: Patterns, route: Route) -> Bool {
  opaque

  matches(exception.start, route.start) and matches(exception.end, route.end)
}

// Here and in `wider_than`, each exception's patterns are read as the plain names of a path.
pub spec fn is_narrower(one: Patterns, other: Patterns) -> Bool {
  covers(other, one) and not covers(one, other)
}

// Whether this exception matches the path, and none of these that's narrower does.
pub spec fn is_narrowest(exceptions: [Patterns], exception: Patterns, route: Route) -> Bool {
  covers(exception, route)
    and not any other in exceptions { covers(other, route) and is_narrower(other, exception) }
}

// Dropping the wider exceptions never drops them all.
pub proof fn some_match_is_narrowest(exceptions: [Patterns], route: Route) {
  claim (any exception in exceptions { covers(exception, route) })
    == any exception in exceptions { is_narrowest(exceptions, exception, route) }

  prove if a_narrowest(exceptions, route) is some(best) { is_narrowest(exceptions, best, route) }
}

pub fn has_star(exception: Patterns) -> Bool { exception.start.has('*') or exception.end.has('*') }

// An exception that has a star, and its position among all the exceptions.
type Starred {
  position: Size,
  patterns: Patterns,
  start: Pattern,
  end: Pattern,
  start_signature: Signature,
  end_signature: Signature,
}
  claim @start.text == @patterns.start and @start_signature.is_of(@patterns.start)
  claim @end.text == @patterns.end and @end_signature.is_of(@patterns.end)

fn Starred.new(position: Size, exception: Patterns) -> Starred {
  claim result.position == position and result.patterns == exception

  Starred {
    position,
    patterns: exception,
    start: Pattern(exception.start),
    end: Pattern(exception.end),
    start_signature: Signature.of(exception.start),
    end_signature: Signature.of(exception.end),
  }
}

fn Starred.accepts(self, route: Route) -> Bool {
  claim result == covers(@patterns, route)

  @start.accepts(route.start) and @end.accepts(route.end)
}

// Whether these are just the exceptions that have no star, with their positions.
spec fn has_plain(plain: Map<Patterns, Size>, exceptions: [Patterns]) -> Bool {
  (every exception, at in plain {
    at < exceptions.size and exceptions[at] == exception and not has_star(exception)
  }) and every at, exception in exceptions { has_star(exception) or plain.get(exception) == at }
}

// Whether these are just the exceptions that have a star, each once.
spec fn has_starred(starred: [Starred], exceptions: [Patterns]) -> Bool {
  starred.all_distinct(one => one.position)
    and (every one in starred {
      one.position < exceptions.size
        and exceptions[one.position] == one.patterns
        and has_star(one.patterns)
    })
    and every at, exception in exceptions {
      not has_star(exception) or any one in starred { one.position == at }
    }
}

pub type Matcher {
  pub readonly exceptions: ProofOnly<List<Patterns>>,
  plain: Map<Patterns, Size>,  // the positions of those with no star, which a lookup finds
  starred: List<Starred>,
  wider: List<BitSet>,  // for each in `starred`, the others there that it's narrower than
}
  claim has_plain(@plain, @exceptions) and has_starred(@starred, @exceptions)
  claim @wider.size == @starred.size and every i, one in @starred {
    every j, other in @starred {
      @wider[i].has(j) == is_narrower(one.patterns, other.patterns)
    }
  }

// Positions in a Matcher's exceptions.
pub data Found { all: List<Size>, narrowest: List<Size> }

// Whether these positions are just those of the exceptions that match this path, each once.
pub spec fn Found.is_for(self, exceptions: [Patterns], route: Route) -> Bool {
  opaque

  @all.all_distinct(at => at)
    and @narrowest.all_distinct(at => at)
    and (every at in @all { at < exceptions.size })
    and (every at in @narrowest { at < exceptions.size })
    and every at, exception in exceptions {
      @all.has(at) == covers(exception, route)
        and @narrowest.has(at) == is_narrowest(exceptions, exception, route)
    }
}

pub fn Matcher.new(take exceptions: List<Patterns>) -> Matcher {
  proved require exceptions.all_distinct(exception => exception)

  claim result.exceptions == old exceptions

  spec given = exceptions
  var plain = Map<Patterns, Size>(), starred = List<Starred>()
  for position, exception in take exceptions {
    invariant has_plain(plain, given[..position])
    invariant has_starred(starred, given[..position])

    if has_star(exception) {
      starred.push(Starred(position, exception))
    } else {
      plain[exception] = position
    }
  }

  wider = starred.map(one => wider_than(one, starred))
  Matcher { exceptions: proof_only(given), plain, starred, wider }
}

fn wider_than(one: Starred, starred: [Starred]) -> BitSet {
  claim every at, other in starred { result.has(at) == is_narrower(one.patterns, other.patterns) }

  BitSet.of(accepting(starred, one.patterns).filter(at => not one.accepts(starred[at].patterns)))
}

// The indexes of those that match this path.
fn accepting(starred: [Starred], route: Route) -> List<Size> {
  claim result.all_distinct(at => at) and every at in result { at < starred.size }
  claim every at, one in starred { result.has(at) == covers(one.patterns, route) }

  start_signature = Signature.of(route.start)
  end_signature = Signature.of(route.end)
  var indexes = List<Size>()
  for at, one in starred {
    invariant indexes.all_distinct(index => index) and every index in indexes { index < at }
    invariant every i in 0..at { indexes.has(i) == covers(starred[i].patterns, route) }

    proof keeps_every_match(one.patterns.start, route.start, one.start_signature, start_signature)
    proof keeps_every_match(one.patterns.end, route.end, one.end_signature, end_signature)
    may_match = one.start_signature.is_part_of(start_signature)
      and one.end_signature.is_part_of(end_signature)
    if may_match and one.accepts(route) { indexes.push(at) }
  }

  indexes
}

pub inline fn Matcher.find(self, route: Route) -> Found {
  claim result.is_for(@exceptions, route)

  // A run with no patterns pays only for a lookup.
  if not @starred.is_empty() { return @search(route) }
  prove every exception in @exceptions { covers(exception, route) == (route == exception) } by {
    plain_covers_only_itself(exception, route)
  }

  position = @plain.get(route) else return Found { all: [], narrowest: [] }
  Found { all: [position], narrowest: [position] }
}

fn Matcher.search(self, route: Route) -> Found {
  claim result.is_for(@exceptions, route)

  prove every exception in @exceptions {
    if not has_star(exception) { covers(exception, route) == (route == exception) }
  } by {
    plain_covers_only_itself(exception, route)
  }

  hits = accepting(@starred, route)
  var all = @positions(hits)

  // One that spells out the whole path is narrower than any with a star.
  if @plain.get(route) is some(position) {
    prove every exception in @exceptions { covers(route, exception) == (route == exception) } by {
      plain_covers_only_itself(route, exception)
    }

    all.push(position)
    return Found { all, narrowest: [position] }
  }

  var dropped = BitSet()
  for done, hit in hits {
    invariant every at, other in @starred {
      dropped.has(at)
        == any i in 0..done { is_narrower(@starred[hits[i]].patterns, other.patterns) }
    }

    dropped.add_all(@wider[hit])
  }

  kept = hits.filter(at => not dropped.has(at))
  prove every at, one in @starred {
    kept.has(at) == is_narrowest(@exceptions, one.patterns, route)
  }

  Found { all, narrowest: @positions(kept) }
}

// The positions among all the exceptions of those at these indexes in `starred`.
fn Matcher.positions(self, indexes: [Size]) -> List<Size> {
  proved require indexes.all_distinct(at => at) and every at in indexes { at < @starred.size }

  claim result.all_distinct(at => at)
  claim every at in result { at < @exceptions.size and has_star(@exceptions[at]) }
  claim every at, one in @starred { result.has(one.position) == indexes.has(at) }

  indexes.map(at => @starred[at].position)
}
