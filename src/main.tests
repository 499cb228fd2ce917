import sim
import server/scenarios { CommandResult, run_command, write_file }

fn with_tool(scene: fn()) {
  files: [(Str, [u8])] = [
    ("clocks", "clock core 1000\n"),
    ("checks", "setup core a b 1500 950\n"),
    ("exceptions", "multicycle a b 2\n"),
    ("bad", "hold core a b 40 30\nhold core a b 40\n"),
  ]

  scenarios.run(main, autostart: false, files: files, scene)
}

// The exit code, and the last line of the report.
fn outcome(arguments: Str, input: Str = "") -> Text {
  result = run_command(arguments, input: input)
  expect result.stderr == ""
  "{result.exit_code} {result.stdout.lines().last() else "no report"}"
}

test "the exit code follows the verdict" with scenarios {
  with_tool(() => {
    expect outcome("clocks checks")
      == "1 FAIL: 1 of 1 check failed at 1 endpoint, WNS -550 ps, TNS -550 ps"
    expect outcome("checks clocks exceptions") == "0 PASS: 0 of 1 check failed"
    expect outcome("clocks") == "1 FAIL: there are no checks"
    expect outcome("", "clock c 5\nhold c a b 1 1") == "0 PASS: 0 of 1 check failed"
  })
}

test "an error gives no report" with scenarios {
  with_tool(() => {
    expect run_command("clocks bad") == CommandResult {
      exit_code: 2,
      stderr: "slack: bad:2: expected setup or hold, then CLOCK START END ARRIVAL REQUIRED\n",
    }

    expect run_command("", input: "hold c a b 1 1") == CommandResult {
      exit_code: 2,
      stderr: "slack: stdin:1: this check's clock isn't defined\n",
    }

    expect run_command("clocks missing")
      == CommandResult { exit_code: 2, stderr: "slack: \"missing\": no such file or folder\n" }
    expect run_command("--nope").exit_code == 2
  })
}

const last_operation = 40

// Runs the command on a file that's given new contents just before one of its file operations.
fn run_while_written(before: Str, after: Str, operation: Int) -> CommandResult {
  write_file("run", before)
  (result, written) = sim.pause_at_file_operation(
    operation,
    1m,
    () => run_command("clocks run"),
    _ => write_file("run", after),
  )

  if operation == last_operation { expect written is none }  // So no operation was left out.
  result
}

const refused_as_changed = CommandResult {
  exit_code: 2,
  stderr: "slack: \"run\": it has changed since it was read\n",
}

test "a failing run that's overwritten by another while it's read doesn't pass" with scenarios {
  // The start of the first and the end of the second would pass.
  passing = "setup core a b 100 950\n".repeat(4000)
  failing = "setup core a b 999 950\n"
  with_tool(() => {
    result = run_while_written(passing + failing, failing + passing, each(1..=last_operation))
    expect result == run_command("clocks run") or result == refused_as_changed
  })
}

type Arrival = Int where 0 <= it <= 1999
type Arrivals = List<Arrival> where it.size <= 6

// The lines are long, so that even a few checks take several reads.
fn run_of(arrivals: Arrivals) -> Text {
  arrivals
    .map(arrival => "setup core a b {arrival.zero_pad(4)} 950 #{"x".repeat(20_000)}\n")
    .join("")
}

test "a report is that of a file as it was before a write or after it, and never of a mix" (
  before: Arrivals,
  after: Arrivals,
) with scenarios {
  with_tool(() => {
    whole_reports = [before, after].map(arrivals => {
      write_file("run", run_of(arrivals))
      run_command("clocks run")
    })

    for operation in 1..=last_operation {
      result = run_while_written(run_of(before), run_of(after), operation)
      expect whole_reports.has(result) or result == refused_as_changed

      // A write that comes before the first read, or after the last, is no reason to refuse.
      if operation == 1 { expect result == whole_reports[1] }
      if operation == last_operation { expect result == whole_reports[0] }
    }
  })
}
