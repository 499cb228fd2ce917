// Runs the whole command on a simulated machine. The tests in end_to_end/ do too, a subject to each
// file, with the helpers here.

import server/scenarios { CommandResult, run_command, write_file }

pub const bad_time = "a time must be a whole number of picoseconds that fits in 64 bits"
pub const bad_fields = "expected setup or hold, then CLOCK START END ARRIVAL REQUIRED"
pub const cut_short = "this line may have been cut short, as it doesn't end in LF or CR LF"

pub fn with_tool(scene: fn()) {
  files: [(Str, [u8])] = [
    ("clocks", "clock core 1000\n"),
    ("checks", "setup core a b 1500 950\n"),
    ("multicycles", "multicycle a b 2\n"),
    ("bad", "hold core a b 40 30\nhold core a b 40\n"),
  ]

  scenarios.run(main, autostart: false, files: files, scene)
}

// What a run gives when it stops with this error.
pub fn refusal(message: Str) -> CommandResult {
  CommandResult { exit_code: 2, stderr: "slack: {message}\n" }
}

// The exit code, and the last line of the report.
fn outcome(arguments: Str, input: Str = "") -> Text {
  result = run_command(arguments, input: input)
  expect result.stderr == ""
  "{result.exit_code} {result.stdout.lines().last() else "no report"}"
}

test "the exit code follows the verdict" with scenarios {
  with_tool(() => {
    expect outcome("clocks checks")
      == "1 FAIL: 1 of 1 check failed at 1 endpoint, WNS -550 ps, TNS -550 ps"
    expect outcome("checks clocks multicycles") == "0 PASS: 0 of 1 check failed"
    expect outcome("clocks") == "1 FAIL: there are no checks"
    expect outcome("", "clock c 5\nhold c a b 1 1") == "0 PASS: 0 of 1 check failed"
  })
}

test "tied endpoints are ranked by total, name and clock, and every clock is listed"
    with scenarios {
  with_tool(() => {
    input = """
      clock io 800
      clock core 1000
      clock Spare 500
      setup io s b 765 760
      setup core s b 955 950
      hold io s a 25 30
      setup io s z 765 760
      hold io s z 29 30
      setup core s ok 950 950
      hold core s b 30 30

      """

    stdout = """
      Endpoint  Clock  Fails  WNS ps  TNS ps  Failing  Checks
      z         io     both       -5      -6        2       2
      a         io     hold       -5      -5        1       1
      b         core   setup      -5      -5        1       2
      b         io     setup      -5      -5        1       1

      Clock       Kind   WNS ps  TNS ps  Failing  Checks
      Spare       setup       0       0        0       0
      Spare       hold        0       0        0       0
      Spare       both        0       0        0       0
      core        setup      -5      -5        1       2
      core        hold        0       0        0       1
      core        both       -5      -5        1       3
      io          setup      -5     -10        2       2
      io          hold       -5      -6        2       2
      io          both       -5     -16        4       4
      all clocks  setup      -5     -15        3       4
      all clocks  hold       -5      -6        2       3
      all clocks  both       -5     -21        5       7

      FAIL: 5 of 7 checks failed at 4 endpoints, WNS -5 ps, TNS -21 ps

      """

    expect run_command("", input: input) == CommandResult { exit_code: 1, stdout }
  })
}

test "named files are read in place of standard input, however they're laid out" with scenarios {
  with_tool(() => {
    write_file(
      "run.txt",
      "\u{feff}setup\tfast  u#1 q +260 50 # late\r\nhold fast u#1 q 90 -20\r\n\r\n"
        + "setup slow u#1 q 2000 50\r\nhold slow u#1 q 970 -20\r\n",
    )
    write_file(
      "design.txt",
      "\u{feff}multicycle u* q 2\nmulticycle u** q 2\n"
        + "clock fast 100\nclock slow 1000\nclock fast 100\n",
    )
    stdout = """
      Endpoint  Clock  Fails  WNS ps  TNS ps  Failing  Checks
      q         fast   setup     -10     -10        1       2
      q         slow   hold      -10     -10        1       2

      Clock       Kind   WNS ps  TNS ps  Failing  Checks
      fast        setup     -10     -10        1       1
      fast        hold        0       0        0       1
      fast        both      -10     -10        1       2
      slow        setup       0       0        0       1
      slow        hold      -10     -10        1       1
      slow        both      -10     -10        1       2
      all clocks  setup     -10     -10        1       2
      all clocks  hold      -10     -10        1       2
      all clocks  both      -10     -20        2       4

      Exception   Start  End  Cycles  Checks
      multicycle  u*     q         2       4
      multicycle  u**    q         2       4

      FAIL: 2 of 4 checks failed at 2 endpoints, WNS -10 ps, TNS -20 ps

      """

    expect run_command("run.txt design.txt", input: "not a line of any kind\n")
      == CommandResult { exit_code: 1, stdout }
  })
}

test "an error gives no report" with scenarios {
  with_tool(() => {
    expect run_command("clocks bad") == refusal("bad:2: {bad_fields}")
    expect run_command("", input: "hold c a b 1 1")
      == refusal("stdin:1: this check's clock isn't defined")
    expect run_command("clocks missing") == refusal("\"missing\": no such file or folder")
    expect run_command("--nope").exit_code == 2
  })
}

test "the design's total has to fit in 64 bits, even if each clock's does" with scenarios {
  with_tool(() => {
    input = """
      clock c 1
      clock d 1
      setup c a y 9223372036854775807 0
      hold d a z 0 1
      hold d a z 0 1

      """

    expect run_command("", input: input)
      == refusal("stdin:5: this check's slack, or the total with it, doesn't fit in 64 bits")
  })
}

test "the help covers the count, the options, patterns and false paths" with scenarios {
  with_tool(() => {
    help = run_command("--help").stdout
    expect help.contains("checks N") and help.contains("--strict") and help.contains("--keep-going")
    expect help.contains("falsepath START END") and help.contains("* matches any run")
  })
}
