// Builds a ledger from files in the input format.

part proofs/loading

import ./constraints { Conflict, Constraints, Multicycle }
import ./ledger { Ledger, Refusal, slack_under }
import ./safe_text
import ./statements { CheckCount, Malformed, Statement, Words, is_bad_check, spells, words_of }
import ./timing { Check, Cycles, Patterns, Period }

const byte_order_mark: [u8] = [0xef, 0xbb, 0xbf]

pub data Source { name: Text, contents: List<u8> }

pub type Problem =
  | malformed(Malformed)
  | conflict(Conflict)
  | refused(Refusal)
  | unfinished_line
  | wrong_count(stated: CheckCount, found: Int)

pub data LoadError { source: Text, line: Int, problem: Problem }

// One bad line fails the whole load, since a verdict that leaves out a check can't be trusted.
// With `keep_going`, a bad check line is passed to `on_left_out` instead, and the ledger counts it
// and can't meet timing.
pub fn load(
  sources: [Source],
  keep_going: Bool = false,
  on_left_out: fn(LoadError) = ignore,
) -> Ledger fails LoadError {
  claim if succeeds { has_constraints(all_lines(sources), result.constraints) }
  claim if succeeds { has_checks(all_lines(sources), result.checks) }
  claim if succeeds { are_understood(all_lines(sources), keep_going) }

  // Each bad check line is counted as left out, once, and no other line is.
  claim if succeeds { result.left_out == bad_checks(all_lines(sources)) }
  claim if succeeds and not keep_going { result.left_out == 0 }

  // A run that states its count has exactly that many checks, and no source stops inside a line.
  claim every count: CheckCount {
    if succeeds and states_count(all_lines(sources), count) {
      result.checks.size + result.left_out == count
        and every source in sources { is_finished(source) }
    }
  }

  // A design never passes because a line was left out.
  claim if succeeds and result.meets_timing() {
    are_understood(all_lines(sources), keep_going: false)
  }

  // A design never passes while a timed check on any line of any source fails.
  claim if succeeds and result.meets_timing() {
    every source in sources { all_pass(lines_of(source), result.constraints) }
  }

  // The sources are read twice, so that a clock or an exception may come after its checks.
  Survey { constraints, counts, left_out } = survey_lines(sources, keep_going, on_left_out)

  // This comes before the checks, since a cut is the likely cause of any other error in them.
  if not counts.is_empty() { require_finished_lines(sources) }

  var ledger = Ledger(constraints)
  for _ in 0..left_out { ledger.leave_out() }
  add_checks(edit ledger, sources, keep_going)

  require_count(counts, ledger.totals.both.checks + ledger.waived + ledger.left_out)
  prove every count: CheckCount {
    if states_count(all_lines(sources), count) {
      not counts.is_empty() and count == ledger.checks.size + ledger.left_out
    }
  }

  proof no_failure_is_missed(sources, ledger)
  ledger
}

// For a caller of `load` that only wants the count of lines that were left out.
pub fn ignore(_error: LoadError) {}

type ParsedLine = blank | statement(Statement) | left_out(Malformed)

// Both passes read each line by this, so they agree on which are left out.
fn parse_line(line: [u8], keep_going: Bool) -> ParsedLine fails Problem {
  spec words = words_of(line)

  claim if succeeds {
    match result {
      :blank => words.is_empty()
      :statement(statement) => spells(words, statement)
      :left_out(_) => keep_going and is_bad_check(words)
    }
  }

  parsed = statements.parse(line) catch malformed {
    if keep_going and malformed.may_be_left_out() { return :left_out(malformed) }
    fail :malformed(malformed)
  }

  if parsed is some(statement) { :statement(statement) } else { :blank }
}

// What the first pass finds, which is everything but the checks.
data Survey { constraints: Constraints, counts: List<StatedCount>, left_out: Size }

// A `checks` line, and where it is.
data StatedCount { checks: CheckCount, source: Text, line: Int }

// The first pass. It stops at a line that can't be understood, unless that's left out.
fn survey_lines(sources: [Source], keep_going: Bool, on_left_out: fn(LoadError)) -> Survey
    fails LoadError {
  claim if succeeds { has_constraints(all_lines(sources), result.constraints) }
  claim if succeeds { has_counts(all_lines(sources), result.counts) }
  claim if succeeds { result.left_out == bad_checks(all_lines(sources)) }
  claim if succeeds { are_understood(all_lines(sources), keep_going) }

  var constraints = Constraints(), counts = List<StatedCount>(), left_out = Size(0)
  for at, source in sources {
    invariant has_constraints(all_lines(sources[..at]), constraints)
    invariant has_counts(all_lines(sources[..at]), counts)
    invariant left_out == bad_checks(all_lines(sources[..at]))

    for index, line in source.lines() {
      invariant has_constraints(all_lines(sources[..at]) + lines_of(source)[..index], constraints)
      invariant has_counts(all_lines(sources[..at]) + lines_of(source)[..index], counts)
      invariant left_out == bad_checks(all_lines(sources[..at]) + lines_of(source)[..index])
      invariant are_understood(lines_of(source)[..index], keep_going)

      parsed = parse_line(line, keep_going) catch problem { fail source.error_at(index, problem) }
      match parsed {
        :blank => {}
        :left_out(malformed) => {
          on_left_out(source.error_at(index, :malformed(malformed)))
          left_out += 1
        }
        :statement(:count(checks)) => {
          counts.push(StatedCount { checks, source: source.name, line: index + 1 })
        }
        :statement(statement) => define(edit constraints, statement) catch conflict {
          fail source.error_at(index, :conflict(conflict))
        }
      }
    }
  }

  Survey { constraints, counts, left_out }
}

// Keeps a statement if it's a clock or an exception.
fn define(edit constraints: Constraints, statement: Statement) fails Conflict {
  claim if succeeds {
    every name: Text, period: Period {
      (constraints.periods.get(name) == period)
        == ((old constraints).periods.get(name) == period or statement == :clock(name, period))
    }
  }

  claim if succeeds {
    every patterns: Patterns, cycles: Cycles {
      (constraints.multicycles.get(patterns) == cycles)
        == ((old constraints).multicycles.get(patterns) == cycles
          or statement == :multicycle(patterns, cycles))
    }
  }

  claim if succeeds {
    every patterns: Patterns {
      constraints.false_paths.has(patterns)
        == ((old constraints).false_paths.has(patterns) or statement == :false_path(patterns))
    }
  }

  match statement {
    :clock(name, period) => constraints.add_clock(name, period)
    :multicycle(patterns, cycles) => constraints.add_multicycle(patterns, cycles)
    :false_path(patterns) => constraints.add_false_path(patterns)
    :count(_) | :check(_) => {}
  }
}

// The second pass.
fn add_checks(edit ledger: Ledger, sources: [Source], keep_going: Bool) fails LoadError {
  proved require ledger.checks.is_empty()

  claim identical(ledger.constraints, (old ledger).constraints)
  claim ledger.left_out == old ledger.left_out
  claim if succeeds { has_checks(all_lines(sources), ledger.checks) }

  for at, source in sources {
    invariant has_checks(all_lines(sources[..at]), ledger.checks)

    for index, line in source.lines() {
      invariant has_checks(all_lines(sources[..at]) + lines_of(source)[..index], ledger.checks)

      charge(edit ledger, line, keep_going) catch problem { fail source.error_at(index, problem) }
    }
  }
}

// Adds the line's check to the ledger, if it has one.
fn charge(edit ledger: Ledger, line: [u8], keep_going: Bool) fails Problem {
  spec before = (old ledger).checks
  spec has_check = is_check(words_of(line)) and not is_bad_check(words_of(line))

  claim identical(ledger.constraints, (old ledger).constraints)
  claim ledger.left_out == old ledger.left_out
  claim if succeeds and not has_check { ledger.checks == before }
  claim if succeeds and has_check {
    ledger.checks.last() is some(check)
      and ledger.checks == before + [check]
      and spells(words_of(line), :check(check))
  }

  if parse_line(line, keep_going) is :statement(:check(check)) {
    _ = ledger.add(check) catch e { fail :refused(e) }
  }
}

// A cut inside a check's last number can turn a failure into a pass, and leave the count right.
fn require_finished_lines(sources: [Source]) fails LoadError {
  claim succeeds == every source in sources { is_finished(source) }

  for source in sources {
    if source.contents.last() is some(byte) and byte != '\n' {
      fail LoadError { source: source.name, line: source.lines().size, problem: :unfinished_line }
    }
  }
}

// Two counts that differ can't both be right, so this refuses those too.
fn require_count(counts: [StatedCount], found: Int) fails LoadError {
  claim succeeds == every stated in counts { stated.checks == found }

  if counts.first_where(stated => stated.checks != found) is some(wrong) {
    problem = Problem.wrong_count(wrong.checks, found)
    fail LoadError { source: wrong.source, line: wrong.line, problem }
  }
}

fn Source.lines(self) -> List<[u8]> {
  claim result.map(line => words_of(line)) == lines_of(self)

  text = @contents.strip_prefix(byte_order_mark) else @contents[..]
  text.split('\n').list()
}

fn Source.error_at(self, index: Size, problem: Problem) -> LoadError {
  LoadError { source: @name, line: index + 1, problem }
}

table Problem.message(self) -> LogLine {
  :malformed(malformed)               => malformed.message
  :conflict(:period(earlier))         => "this clock already has a period of {earlier}"
  :conflict(:cycles(earlier))         => "this path already has a cycle count of {earlier}"
  :refused(:unknown_clock)            => "this check's clock isn't defined"
  :refused(:disagreement(one, other)) => "this check's multicycles disagree: {shown(one)} and {shown(other)}"
  :refused(:too_large)                => "this check's slack, or the total with it, doesn't fit in 64 bits"
  :unfinished_line                    => "this line may have been cut short, as it doesn't end in LF or CR LF"
  :wrong_count(stated, found)         => "this line's count of checks is {stated}, but the run has {found}"
}

fn shown(multicycle: Multicycle) -> LogLine {
  safe_text.for_error(
    "multicycle {multicycle.patterns.start} {multicycle.patterns.end} {multicycle.cycles}"
  )
}

pub LoadError is Shown {
  fn text(self) -> LogLine {
    "{safe_text.for_error(@source)}:{@line}: {@problem.message()}"
  }
}

// The rest of this file defines the terms that the claims use, apart from the code that they check.

// The words of each line of a source.
spec fn lines_of(source: Source) -> List<Words> {
  text = source.contents.strip_prefix([0xef, 0xbb, 0xbf]) else source.contents
  text.parts('\n').map(line => words_of(line))
}

pub spec fn all_lines(sources: [Source]) -> List<Words> {
  sources.flat_map(source => lines_of(source))
}

// Any line that has words and isn't a count or a definition, so that no line falls between them.
pub spec fn is_check(words: Words) -> Bool {
  words.size > 0
    and words[0] != "checks"
    and words[0] != "clock"
    and words[0] != "multicycle"
    and words[0] != "falsepath"
}

// Whether these lines have just these checks, in this order, apart from any bad ones.
pub spec fn has_checks(lines: [Words], checks: [Check]) -> Bool {
  check_lines = lines.filter(words => is_check(words) and not is_bad_check(words))
  check_lines.size == checks.size
    and every i, check in checks { spells(check_lines[i], :check(check)) }
}

spec fn bad_checks(lines: [Words]) -> Int { lines.count(words => is_bad_check(words)) }

// Whether these lines define just these clocks and exceptions.
pub spec fn has_constraints(lines: [Words], constraints: Constraints) -> Bool {
  (every name: Text, period: Period {
    (constraints.periods.get(name) == period)
      == any words in lines { spells(words, :clock(name, period)) }
  })
    and (every patterns: Patterns, cycles: Cycles {
      (constraints.multicycles.get(patterns) == cycles)
        == any words in lines { spells(words, :multicycle(patterns, cycles)) }
    })
    and every patterns: Patterns {
      constraints.false_paths.has(patterns)
        == any words in lines { spells(words, :false_path(patterns)) }
    }
}

// Whether one of these lines says that the run has this many checks.
pub spec fn states_count(lines: [Words], count: CheckCount) -> Bool {
  any words in lines { spells(words, :count(count)) }
}

// Whether these are just the counts that these lines state.
spec fn has_counts(lines: [Words], counts: [StatedCount]) -> Bool {
  every count: CheckCount {
    states_count(lines, count) == any stated in counts { stated.checks == count }
  }
}

// Whether this source doesn't stop in the middle of a line.
pub spec fn is_finished(source: Source) -> Bool {
  source.contents.is_empty() or source.contents.last() == '\n'
}

// Whether each line is empty, a statement or a bad check that may be left out, so that no other was
// passed over.
pub spec fn are_understood(lines: [Words], keep_going: Bool) -> Bool {
  every words in lines {
    words.is_empty()
      or (keep_going and is_bad_check(words))
      or any statement: Statement { spells(words, statement) }
  }
}

// Whether every check on these lines passes, unless a false path waives it.
pub spec fn all_pass(lines: [Words], constraints: Constraints) -> Bool {
  every words in lines {
    every check: Check {
      if spells(words, :check(check)) {
        constraints.waives(check.route) or slack_under(constraints, check) >= 0
      }
    }
  }
}
