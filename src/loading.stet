// Builds a ledger from files in the input format.

import system
import ./constraints { Conflict, Constraints }
import ./ledger { Ledger, Refusal }
import ./statements { Malformed, Statement }

const byte_order_mark: [u8] = [0xef, 0xbb, 0xbf]

pub data Source { name: Text, contents: List<u8> }

pub type Problem = malformed(Malformed) | conflict(Conflict) | refused(Refusal)
pub data LoadError { source: Text, line: Int, problem: Problem }

table Problem.message(self) -> LogLine {
  :malformed(malformed)       => malformed.message
  :conflict(:period(earlier)) => "this clock already has a period of {earlier}"
  :conflict(:cycles(earlier)) => "this path already has a cycle count of {earlier}"
  :refused(:unknown_clock)    => "this check's clock isn't defined"
  :refused(:too_large)        => "this check's slack, or the total with it, doesn't fit in 64 bits"
}

pub LoadError is Shown {
  fn text(self) -> LogLine {
    "{system.unquoted_line(@source)}:{@line}: {@problem.message()}"
  }
}

// One bad line fails the whole load, since a verdict that leaves out a check can't be trusted.
// The sources are read twice, so that a clock or an exception may come after its checks.
pub fn load(sources: [Source]) -> Ledger fails LoadError {
  var constraints = Constraints()
  each_statement(sources, statement => match statement {
    :clock(name, period) => constraints.add_clock(name, period) catch e { fail Problem.conflict(e) }
    :multicycle(route, cycles) => constraints.add_multicycle(route, cycles) catch e {
      fail Problem.conflict(e)
    }
    :check(_) => {}
  })

  var ledger = Ledger(constraints)
  each_statement(sources, statement => {
    if statement is :check(check) {
      _ = ledger.add(check) catch e { fail Problem.refused(e) }
    }
  })

  ledger
}

fn each_statement(sources: [Source], handle: fn(Statement) fails Problem) fails LoadError {
  for source in sources {
    contents = source.contents.strip_prefix(byte_order_mark) else source.contents[..]
    for index, line in contents.split('\n').list() {
      handle_line(line, handle) catch problem {
        fail LoadError { source: source.name, line: index + 1, problem }
      }
    }
  }
}

fn handle_line(line: [u8], handle: fn(Statement) fails Problem) fails Problem {
  parsed = statements.parse(line) catch e { fail :malformed(e) }
  if parsed is some(statement) { handle(statement) }
}
