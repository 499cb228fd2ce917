// Runs the whole command on a simulated machine. The tests in end_to_end/ do too, a subject to each
// file, with the helpers here.

import server/scenarios { CommandResult, run_command }

pub const bad_time = "a time must be a whole number of picoseconds that fits in 64 bits"
pub const bad_fields = "expected setup or hold, then CLOCK START END ARRIVAL REQUIRED"
pub const cut_short = "this line may have been cut short, as it doesn't end in LF or CR LF"

pub fn with_tool(scene: fn()) {
  files: [(Str, [u8])] = [
    ("clocks", "clock core 1000\n"),
    ("checks", "setup core a b 1500 950\n"),
    ("exceptions", "multicycle a b 2\n"),
    ("bad", "hold core a b 40 30\nhold core a b 40\n"),
  ]

  scenarios.run(main, autostart: false, files: files, scene)
}

// What a run gives when it stops with this error.
pub fn refusal(message: Str) -> CommandResult {
  CommandResult { exit_code: 2, stderr: "slack: {message}\n" }
}

// The exit code, and the last line of the report.
fn outcome(arguments: Str, input: Str = "") -> Text {
  result = run_command(arguments, input: input)
  expect result.stderr == ""
  "{result.exit_code} {result.stdout.lines().last() else "no report"}"
}

test "the exit code follows the verdict" with scenarios {
  with_tool(() => {
    expect outcome("clocks checks")
      == "1 FAIL: 1 of 1 check failed at 1 endpoint, WNS -550 ps, TNS -550 ps"
    expect outcome("checks clocks exceptions") == "0 PASS: 0 of 1 check failed"
    expect outcome("clocks") == "1 FAIL: there are no checks"
    expect outcome("", "clock c 5\nhold c a b 1 1") == "0 PASS: 0 of 1 check failed"
  })
}

test "an error gives no report" with scenarios {
  with_tool(() => {
    expect run_command("clocks bad") == refusal("bad:2: {bad_fields}")
    expect run_command("", input: "hold c a b 1 1")
      == refusal("stdin:1: this check's clock isn't defined")
    expect run_command("clocks missing") == refusal("\"missing\": no such file or folder")
    expect run_command("--nope").exit_code == 2
  })
}

test "the help covers the count, the options, patterns and false paths" with scenarios {
  with_tool(() => {
    help = run_command("--help").stdout
    expect help.contains("checks N") and help.contains("--strict") and help.contains("--keep-going")
    expect help.contains("falsepath START END") and help.contains("* matches any run")
  })
}
