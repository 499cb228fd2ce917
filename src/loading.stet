// Builds a ledger from files in the input format.

import system
import ./constraints { Conflict, Constraints }
import ./ledger { Ledger, Refusal, slack_under }
import ./statements { Malformed, Statement, Words, spells, words_of }
import ./timing { Check, Cycles, Period, Route }

const byte_order_mark: [u8] = [0xef, 0xbb, 0xbf]

pub data Source { name: Text, contents: List<u8> }

pub type Problem = malformed(Malformed) | conflict(Conflict) | refused(Refusal)
pub data LoadError { source: Text, line: Int, problem: Problem }

table Problem.message(self) -> LogLine {
  :malformed(malformed)       => malformed.message
  :conflict(:period(earlier)) => "this clock already has a period of {earlier}"
  :conflict(:cycles(earlier)) => "this path already has a cycle count of {earlier}"
  :refused(:unknown_clock)    => "this check's clock isn't defined"
  :refused(:too_large)        => "this check's slack, or the total with it, doesn't fit in 64 bits"
}

pub LoadError is Shown {
  fn text(self) -> LogLine {
    "{system.unquoted_line(@source)}:{@line}: {@problem.message()}"
  }
}

// The words of each line of a source.
spec fn lines_of(source: Source) -> List<Words> {
  text = source.contents.strip_prefix([0xef, 0xbb, 0xbf]) else source.contents
  text.parts('\n').map(line => words_of(line))
}

pub spec fn all_lines(sources: [Source]) -> List<Words> {
  sources.flat_map(source => lines_of(source))
}

// Any line that has words and isn't a definition, so that no line falls between the two.
pub spec fn is_check(words: Words) -> Bool {
  words.size > 0 and words[0] != "clock" and words[0] != "multicycle"
}

// Whether these lines have just these checks, in this order.
pub spec fn has_checks(lines: [Words], checks: [Check]) -> Bool {
  check_lines = lines.filter(words => is_check(words))
  check_lines.size == checks.size
    and every i, check in checks { spells(check_lines[i], :check(check)) }
}

// Whether these lines define just these clocks and exceptions.
pub spec fn has_constraints(lines: [Words], constraints: Constraints) -> Bool {
  (every name: Text, period: Period {
    (constraints.periods.get(name) == period)
      == any words in lines { spells(words, :clock(name, period)) }
  })
    and every route: Route, cycles: Cycles {
      (constraints.multicycles.get(route) == cycles)
        == any words in lines { spells(words, :multicycle(route, cycles)) }
    }
}

// Whether each line is empty or a statement, so that none was passed over.
pub spec fn are_understood(lines: [Words]) -> Bool {
  every words in lines {
    words.is_empty() or any statement: Statement { spells(words, statement) }
  }
}

// Whether every check on these lines passes.
pub spec fn all_pass(lines: [Words], constraints: Constraints) -> Bool {
  every words in lines {
    every check: Check {
      if spells(words, :check(check)) { slack_under(constraints, check) >= 0 }
    }
  }
}

// One bad line fails the whole load, since a verdict that leaves out a check can't be trusted.
// The sources are read twice, so that a clock or an exception may come after its checks.
pub fn load(sources: [Source]) -> Ledger fails LoadError {
  claim if succeeds { has_constraints(all_lines(sources), result.constraints) }
  claim if succeeds { has_checks(all_lines(sources), result.checks) }
  claim if succeeds { are_understood(all_lines(sources)) }

  // A design never passes while a check on any line of any source fails.
  claim if succeeds and result.meets_timing() {
    every source in sources { all_pass(lines_of(source), result.constraints) }
  }

  var ledger = Ledger(read_constraints(sources))
  for at, source in sources {
    invariant has_checks(all_lines(sources[..at]), ledger.checks)

    for index, line in source.lines() {
      invariant has_checks(all_lines(sources[..at]) + lines_of(source)[..index], ledger.checks)

      charge(edit ledger, line) catch problem { fail source.error_at(index, problem) }
    }
  }

  proof no_failure_is_missed(sources, ledger)
  ledger
}

proof fn no_failure_is_missed(sources: [Source], ledger: Ledger) {
  require has_checks(all_lines(sources), ledger.checks)

  claim if ledger.meets_timing() {
    every source in sources { all_pass(lines_of(source), ledger.constraints) }
  }

  prove every source in sources {
    every words in lines_of(source) { all_lines(sources).has(words) }
  }

  prove every words in all_lines(sources) {
    not is_check(words) or any check in ledger.checks { spells(words, :check(check)) }
  }
}

fn read_constraints(sources: [Source]) -> Constraints fails LoadError {
  claim if succeeds { has_constraints(all_lines(sources), result) }
  claim if succeeds { are_understood(all_lines(sources)) }

  var constraints = Constraints()
  for at, source in sources {
    invariant has_constraints(all_lines(sources[..at]), constraints)
    invariant are_understood(all_lines(sources[..at]))

    for index, line in source.lines() {
      invariant has_constraints(all_lines(sources[..at]) + lines_of(source)[..index], constraints)
      invariant are_understood(lines_of(source)[..index])

      define(edit constraints, line) catch problem { fail source.error_at(index, problem) }
    }
  }

  constraints
}

fn Source.lines(self) -> List<[u8]> {
  claim result.map(line => words_of(line)) == lines_of(self)

  text = @contents.strip_prefix(byte_order_mark) else @contents[..]
  text.split('\n').list()
}

fn Source.error_at(self, index: Size, problem: Problem) -> LoadError {
  LoadError { source: @name, line: index + 1, problem }
}

// Keeps the line's clock or exception, if it has one.
fn define(edit constraints: Constraints, line: [u8]) fails Problem {
  claim if succeeds { are_understood([words_of(line)]) }
  claim if succeeds {
    every name: Text, period: Period {
      (constraints.periods.get(name) == period)
        == ((old constraints).periods.get(name) == period
          or spells(words_of(line), :clock(name, period)))
    }
  }

  claim if succeeds {
    every route: Route, cycles: Cycles {
      (constraints.multicycles.get(route) == cycles)
        == ((old constraints).multicycles.get(route) == cycles
          or spells(words_of(line), :multicycle(route, cycles)))
    }
  }

  match parse(line) {
    some(:clock(name, period)) => constraints.add_clock(name, period) catch e { fail :conflict(e) }
    some(:multicycle(route, cycles)) => constraints.add_multicycle(route, cycles) catch e {
      fail :conflict(e)
    }
    some(:check(_)) | none => {}
  }
}

// Counts the line's check, if it has one.
fn charge(edit ledger: Ledger, line: [u8]) fails Problem {
  spec before = (old ledger).checks

  claim identical(ledger.constraints, (old ledger).constraints)
  claim if succeeds and not is_check(words_of(line)) { ledger.checks == before }
  claim if succeeds and is_check(words_of(line)) {
    ledger.checks.last() is some(check)
      and ledger.checks == before + [check]
      and spells(words_of(line), :check(check))
  }

  if parse(line) is some(:check(check)) {
    _ = ledger.add(check) catch e { fail :refused(e) }
  }
}

fn parse(line: [u8]) -> Statement? fails Problem {
  statements.parse(line) catch e { fail :malformed(e) }
}
