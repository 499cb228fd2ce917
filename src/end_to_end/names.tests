// How a name is shown if it isn't plain ASCII.

import server/scenarios { CommandResult, run_command }
import ../main { refusal, with_tool }

// It has a left-to-right mark and an escape.
const unsafe = "m\u{200e}\u{1b}x"

test "a table drops a direction mark and lines up by columns, and a warning replaces the mark"
    with scenarios {
  with_tool(() => {
    input = """
      clock c 100
      falsepath {unsafe} q
      setup c a 加法器出力 7 0
      setup c a cafe\u{301} 6 0
      setup c a {unsafe} 5 0

      """

    stdout = """
      Endpoint    Clock  Fails  WNS ps  TNS ps  Failing  Checks
      加法器出力  c      setup      -7      -7        1       1
      cafe\u{301}        c      setup      -6      -6        1       1
      m\u{fffd}x         c      setup      -5      -5        1       1

      Clock       Kind   WNS ps  TNS ps  Failing  Checks
      c           setup      -7     -18        3       3
      c           hold        0       0        0       0
      c           both       -7     -18        3       3
      all clocks  setup      -7     -18        3       3
      all clocks  hold        0       0        0       0
      all clocks  both       -7     -18        3       3

      Exception  Start  End  Cycles  Checks
      falsepath  m\u{fffd}x    q         -       0

      Warning: no check matches the false path from m\u{fffd}\u{fffd}x to q

      FAIL: 3 of 3 checks failed at 3 endpoints, WNS -7 ps, TNS -18 ps

      """

    expect run_command("", input: input) == CommandResult { exit_code: 1, stdout }
  })
}

test "--strict shows a name as its warning would, and a disagreement escapes its bytes"
    with scenarios {
  with_tool(() => {
    expect run_command("--strict", input: "falsepath {unsafe} q\n")
      == refusal("no check matches the false path from m\u{fffd}\u{fffd}x to q")

    input = "clock c 1\nmulticycle * q 2\nmulticycle {unsafe} * 3\nhold c {unsafe} q 0 0\n"
    rivals = `multicycle * q 2 and multicycle m\xe2\x80\x8e\x1bx * 3`
    expect run_command("", input: input)
      == refusal("stdin:4: this check's multicycles disagree: {rivals}")
  })
}
