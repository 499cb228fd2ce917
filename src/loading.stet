// Builds a ledger from files in the input format.

part proofs/loading

import system
import ./constraints { Conflict, Constraints }
import ./ledger { Ledger, Multicycle, Refusal, slack_under }
import ./statements { CheckCount, Malformed, Statement, Words, is_bad_check, spells, words_of }
import ./timing { Check, Cycles, Period, Route }

const byte_order_mark: [u8] = [0xef, 0xbb, 0xbf]

pub data Source { name: Text, contents: List<u8> }

pub type Problem =
  | malformed(Malformed)
  | conflict(Conflict)
  | refused(Refusal)
  | unfinished_line
  | wrong_count(stated: CheckCount, found: Int)

pub data LoadError { source: Text, line: Int, problem: Problem }

// One bad line fails the whole load, since a verdict that leaves out a check can't be trusted.
// With `keep_going`, a bad check line is passed to `on_left_out` instead, and the ledger counts it
// and can't meet timing.
// The sources are read twice, so that a clock or an exception may come after its checks.
pub fn load(
  sources: [Source],
  keep_going: Bool = false,
  on_left_out: fn(LoadError) = ignore,
) -> Ledger fails LoadError {
  claim if succeeds { has_constraints(all_lines(sources), result.constraints) }
  claim if succeeds { has_checks(all_lines(sources), result.checks) }
  claim if succeeds { are_understood(all_lines(sources), keep_going) }

  // Each bad check line is counted as left out, once, and no other line is.
  claim if succeeds { result.left_out == bad_checks(all_lines(sources)) }
  claim if succeeds and not keep_going { result.left_out == 0 }

  // A run that states its count has exactly that many checks, and no source stops inside a line.
  claim every count: CheckCount {
    if succeeds and states_count(all_lines(sources), count) {
      result.checks.size + result.left_out == count
        and every source in sources { is_finished(source) }
    }
  }

  // A design never passes because a line was left out.
  claim if succeeds and result.meets_timing() {
    are_understood(all_lines(sources), keep_going: false)
  }

  // A design never passes while a timed check on any line of any source fails.
  claim if succeeds and result.meets_timing() {
    every source in sources { all_pass(lines_of(source), result.constraints) }
  }

  (constraints, counts) = read_definitions(sources, keep_going, on_left_out)

  // This comes before the checks, since a cut is the likely cause of any other error in them.
  if not counts.is_empty() { require_finished_lines(sources) }

  var ledger = Ledger(constraints)
  for at, source in sources {
    invariant has_checks(all_lines(sources[..at]), ledger.checks)
    invariant ledger.left_out == bad_checks(all_lines(sources[..at]))

    for index, line in source.lines() {
      invariant has_checks(all_lines(sources[..at]) + lines_of(source)[..index], ledger.checks)
      invariant ledger.left_out == bad_checks(all_lines(sources[..at]) + lines_of(source)[..index])

      charge(edit ledger, line) catch problem { fail source.error_at(index, problem) }
    }
  }

  require_count(counts, ledger.totals.both.checks + ledger.waived + ledger.left_out)
  prove every count: CheckCount {
    if states_count(all_lines(sources), count) {
      not counts.is_empty() and count == ledger.checks.size + ledger.left_out
    }
  }

  proof no_failure_is_missed(sources, ledger)
  ledger
}

// For a caller of `load` that only wants the count of lines that were left out.
pub fn ignore(_error: LoadError) {}

// A `checks` line, and where it is.
data StatedCount { checks: CheckCount, source: Text, line: Int }

fn read_definitions(
  sources: [Source],
  keep_going: Bool,
  on_left_out: fn(LoadError),
) -> (Constraints, List<StatedCount>) fails LoadError {
  claim if succeeds { has_constraints(all_lines(sources), result.0) }
  claim if succeeds { has_counts(all_lines(sources), result.1) }
  claim if succeeds { are_understood(all_lines(sources), keep_going) }

  var constraints = Constraints(), counts = List<StatedCount>()
  for at, source in sources {
    invariant has_constraints(all_lines(sources[..at]), constraints)
    invariant has_counts(all_lines(sources[..at]), counts)

    for index, line in source.lines() {
      invariant has_constraints(all_lines(sources[..at]) + lines_of(source)[..index], constraints)
      invariant has_counts(all_lines(sources[..at]) + lines_of(source)[..index], counts)
      invariant are_understood(lines_of(source)[..index], keep_going)

      count = define(edit constraints, line) catch problem {
        if not (keep_going and problem.is_bad_check()) { fail source.error_at(index, problem) }
        on_left_out(source.error_at(index, problem))
        continue
      }

      if count is some(checks) {
        counts.push(StatedCount { checks, source: source.name, line: index + 1 })
      }
    }
  }

  (constraints, counts)
}

// Keeps the line's clock or exception, or returns its count of checks, if it has one.
fn define(edit constraints: Constraints, line: [u8]) -> CheckCount? fails Problem {
  claim if succeeds { are_understood([words_of(line)], keep_going: false) }
  claim if succeeds {
    every count: CheckCount { (result == count) == spells(words_of(line), :count(count)) }
  }

  claim if succeeds {
    every name: Text, period: Period {
      (constraints.periods.get(name) == period)
        == ((old constraints).periods.get(name) == period
          or spells(words_of(line), :clock(name, period)))
    }
  }

  claim if succeeds {
    every route: Route, cycles: Cycles {
      (constraints.multicycles.get(route) == cycles)
        == ((old constraints).multicycles.get(route) == cycles
          or spells(words_of(line), :multicycle(route, cycles)))
    }
  }

  claim if succeeds {
    every route: Route {
      constraints.false_paths.has(route)
        == ((old constraints).false_paths.has(route) or spells(words_of(line), :false_path(route)))
    }
  }

  match parse(line) {
    some(:count(count)) => return count
    some(:clock(name, period)) => constraints.add_clock(name, period) catch e { fail :conflict(e) }
    some(:multicycle(route, cycles)) => constraints.add_multicycle(route, cycles) catch e {
      fail :conflict(e)
    }
    some(:false_path(route)) => constraints.add_false_path(route)
    some(:check(_)) | none => {}
  }

  none
}

// Counts the line's check, if it has one. Only a run that keeps going gets here with a bad one.
fn charge(edit ledger: Ledger, line: [u8]) fails Problem {
  spec before = (old ledger).checks
  spec has_check = is_check(words_of(line)) and not is_bad_check(words_of(line))

  claim identical(ledger.constraints, (old ledger).constraints)
  claim if succeeds {
    ledger.left_out == old ledger.left_out + Int(is_bad_check(words_of(line)))
  }

  claim if succeeds and not has_check { ledger.checks == before }
  claim if succeeds and has_check {
    ledger.checks.last() is some(check)
      and ledger.checks == before + [check]
      and spells(words_of(line), :check(check))
  }

  statement = parse(line) catch problem {
    if not problem.is_bad_check() { fail problem }
    ledger.leave_out()
    return
  }

  if statement is some(:check(check)) {
    _ = ledger.add(check) catch e { fail :refused(e) }
  }
}

fn parse(line: [u8]) -> Statement? fails Problem {
  statements.parse(line) catch e { fail :malformed(e) }
}

// A cut inside a check's last number can turn a failure into a pass, and leave the count right.
fn require_finished_lines(sources: [Source]) fails LoadError {
  claim succeeds == every source in sources { is_finished(source) }

  for source in sources {
    if source.contents.last() is some(byte) and byte != '\n' {
      fail LoadError { source: source.name, line: source.lines().size, problem: :unfinished_line }
    }
  }
}

// Two counts that differ can't both be right, so this refuses those too.
fn require_count(counts: [StatedCount], found: Int) fails LoadError {
  claim succeeds == every stated in counts { stated.checks == found }

  if counts.first_where(stated => stated.checks != found) is some(wrong) {
    problem = Problem.wrong_count(wrong.checks, found)
    fail LoadError { source: wrong.source, line: wrong.line, problem }
  }
}

fn Source.lines(self) -> List<[u8]> {
  claim result.map(line => words_of(line)) == lines_of(self)

  text = @contents.strip_prefix(byte_order_mark) else @contents[..]
  text.split('\n').list()
}

fn Source.error_at(self, index: Size, problem: Problem) -> LoadError {
  LoadError { source: @name, line: index + 1, problem }
}

table Problem.message(self) -> LogLine {
  :malformed(malformed)               => malformed.message
  :conflict(:period(earlier))         => "this clock already has a period of {earlier}"
  :conflict(:cycles(earlier))         => "this path already has a cycle count of {earlier}"
  :refused(:unknown_clock)            => "this check's clock isn't defined"
  :refused(:disagreement(one, other)) => "this check's multicycles disagree: {shown(one)} and {shown(other)}"
  :refused(:too_large)                => "this check's slack, or the total with it, doesn't fit in 64 bits"
  :unfinished_line                    => "this line may have been cut short, as it doesn't end in LF or CR LF"
  :wrong_count(stated, found)         => "this line's count of checks is {stated}, but the run has {found}"
}

fn Problem.is_bad_check(self) -> Bool { self is :malformed(malformed) and malformed.is_bad_check() }

fn shown(multicycle: Multicycle) -> LogLine {
  system.unquoted_line(
    "multicycle {multicycle.route.start} {multicycle.route.end} {multicycle.cycles}"
  )
}

pub LoadError is Shown {
  fn text(self) -> LogLine {
    "{system.unquoted_line(@source)}:{@line}: {@problem.message()}"
  }
}

// The rest of this file defines the terms that the claims use, apart from the code that they check.

// The words of each line of a source.
spec fn lines_of(source: Source) -> List<Words> {
  text = source.contents.strip_prefix([0xef, 0xbb, 0xbf]) else source.contents
  text.parts('\n').map(line => words_of(line))
}

pub spec fn all_lines(sources: [Source]) -> List<Words> {
  sources.flat_map(source => lines_of(source))
}

// Any line that has words and isn't a count or a definition, so that no line falls between them.
pub spec fn is_check(words: Words) -> Bool {
  words.size > 0
    and words[0] != "checks"
    and words[0] != "clock"
    and words[0] != "multicycle"
    and words[0] != "falsepath"
}

// Whether these lines have just these checks, in this order, apart from any bad ones.
pub spec fn has_checks(lines: [Words], checks: [Check]) -> Bool {
  check_lines = lines.filter(words => is_check(words) and not is_bad_check(words))
  check_lines.size == checks.size
    and every i, check in checks { spells(check_lines[i], :check(check)) }
}

spec fn bad_checks(lines: [Words]) -> Int { lines.count(words => is_bad_check(words)) }

// Whether these lines define just these clocks and exceptions.
pub spec fn has_constraints(lines: [Words], constraints: Constraints) -> Bool {
  (every name: Text, period: Period {
    (constraints.periods.get(name) == period)
      == any words in lines { spells(words, :clock(name, period)) }
  })
    and (every route: Route, cycles: Cycles {
      (constraints.multicycles.get(route) == cycles)
        == any words in lines { spells(words, :multicycle(route, cycles)) }
    })
    and every route: Route {
      constraints.false_paths.has(route) == any words in lines { spells(words, :false_path(route)) }
    }
}

// Whether one of these lines says that the run has this many checks.
pub spec fn states_count(lines: [Words], count: CheckCount) -> Bool {
  any words in lines { spells(words, :count(count)) }
}

// Whether these are just the counts that these lines state.
spec fn has_counts(lines: [Words], counts: [StatedCount]) -> Bool {
  every count: CheckCount {
    states_count(lines, count) == any stated in counts { stated.checks == count }
  }
}

// Whether this source doesn't stop in the middle of a line.
pub spec fn is_finished(source: Source) -> Bool {
  source.contents.is_empty() or source.contents.last() == '\n'
}

// Whether each line is empty, a statement or a bad check that may be left out, so that no other was
// passed over.
pub spec fn are_understood(lines: [Words], keep_going: Bool) -> Bool {
  every words in lines {
    words.is_empty()
      or (keep_going and is_bad_check(words))
      or any statement: Statement { spells(words, statement) }
  }
}

// Whether every check on these lines passes, unless a false path waives it.
pub spec fn all_pass(lines: [Words], constraints: Constraints) -> Bool {
  every words in lines {
    every check: Check {
      if spells(words, :check(check)) {
        constraints.waives(check.route) or slack_under(constraints, check) >= 0
      }
    }
  }
}
