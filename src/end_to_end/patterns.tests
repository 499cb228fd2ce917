// Exceptions that are given by patterns: false paths, and multicycles that overlap.

import server/scenarios { CommandResult, run_command, write_file }
import ../main { refusal, with_tool }

test "patterns move and waive checks, and the report shows how far each reached" with scenarios {
  with_tool(() => {
    design = """
      checks 7
      clock core 1000
      multicycle alu/* alu/* 2
      falsepath cfg[*] *

      """

    run = """
      setup core alu/op[0] alu/res[0] 3000 950
      hold core alu/op[0] alu/res[0] 1100 30
      setup core alu/op[1] alu/mul/res[1] 2900 950
      hold core alu/op[1] alu/mul/res[1] 1000 30
      setup core cfg[3] alu/res[0] 9000 950
      hold core cfg[12] io/q 0 30
      setup core io/d alu/res[0] 900 950

      """

    stdout = """
      Endpoint        Clock  Fails  WNS ps  TNS ps  Failing  Checks
      alu/res[0]      core   setup     -50     -50        1       3
      alu/mul/res[1]  core   hold      -30     -30        1       2

      Clock       Kind   WNS ps  TNS ps  Failing  Checks
      core        setup     -50     -50        1       3
      core        hold      -30     -30        1       2
      core        both      -50     -80        2       5
      all clocks  setup     -50     -50        1       3
      all clocks  hold      -30     -30        1       2
      all clocks  both      -50     -80        2       5

      Exception   Start   End    Cycles  Checks
      multicycle  alu/*   alu/*       2       4
      falsepath   cfg[*]  *           -       2

      FAIL: 2 of 5 checks failed at 2 endpoints, WNS -50 ps, TNS -80 ps, 2 waived

      """

    write_file("design.txt", design)
    write_file("run.txt", run)
    expect run_command("--strict design.txt run.txt") == CommandResult { exit_code: 1, stdout }
  })
}

test "each check is decided by its narrowest multicycles, and counted in their rows"
    with scenarios {
  with_tool(() => {
    input = """
      clock c 100
      multicycle alu/div1 q3 1
      multicycle alu/* * 2
      multicycle alu/div* q* 8
      multicycle *u/add q1 2
      multicycle a* * 5
      setup c alu/add q1 1000 0
      setup c alu/div0 q2 1000 0
      setup c alu/div1 q3 1000 0
      setup c alu/div1 r 1000 0
      setup c io s 1000 0

      """

    stdout = """
      Endpoint  Clock  Fails  WNS ps  TNS ps  Failing  Checks
      s         c      setup   -1000   -1000        1       1
      q3        c      setup    -900    -900        1       1
      q1        c      setup    -800    -800        1       1
      r         c      setup    -800    -800        1       1
      q2        c      setup    -200    -200        1       1

      Clock       Kind   WNS ps  TNS ps  Failing  Checks
      c           setup   -1000   -3700        5       5
      c           hold        0       0        0       0
      c           both    -1000   -3700        5       5
      all clocks  setup   -1000   -3700        5       5
      all clocks  hold        0       0        0       0
      all clocks  both    -1000   -3700        5       5

      Exception   Start     End  Cycles  Checks
      multicycle  *u/add    q1        2       1
      multicycle  a*        *         5       0
      multicycle  alu/*     *         2       2
      multicycle  alu/div*  q*        8       1

      FAIL: 5 of 5 checks failed at 5 endpoints, WNS -1000 ps, TNS -3700 ps

      """

    expect run_command("", input: input) == CommandResult { exit_code: 1, stdout }
  })
}

test "overlaps are harmless where a check is waived, or a narrower multicycle decides"
    with scenarios {
  with_tool(() => {
    input = """
      clock c 100
      multicycle a* * 2
      multicycle * q 3
      multicycle a q 4
      multicycle a2 q 9
      falsepath a2 *
      falsepath *2 q
      falsepath a2 *
      setup c a q 400 0
      setup c b q 300 0
      setup c a1 z 200 0
      hold c a2 q -9223372036854775808 9223372036854775807
      setup c a3x2 q 5000 0

      """

    stdout = """
      Clock       Kind   WNS ps  TNS ps  Failing  Checks
      c           setup       0       0        0       3
      c           hold        0       0        0       0
      c           both        0       0        0       3
      all clocks  setup       0       0        0       3
      all clocks  hold        0       0        0       0
      all clocks  both        0       0        0       3

      Exception   Start  End  Cycles  Checks
      multicycle  *      q         3       1
      multicycle  a*     *         2       1
      falsepath   *2     q         -       2
      falsepath   a2     *         -       1

      PASS: 0 of 3 checks failed, 2 waived

      """

    expect run_command("--strict", input: input) == CommandResult { exit_code: 0, stdout }
  })
}

test "only a star is special, and a pattern matches a whole name" with scenarios {
  with_tool(() => {
    input = """
      clock c 100
      falsepath r[0] *
      falsepath r? *
      falsepath ab*ba *
      falsepath x *
      multicycle r0 *z 1
      multicycle r0 y* 3
      setup c r0 z 101 0
      setup c r[0] z 10 0
      setup c aba z 2 0
      setup c abba z 20 0
      setup c xx z 4 0
      setup c * z 8 0

      """

    stdout = """
      Endpoint  Clock  Fails  WNS ps  TNS ps  Failing  Checks
      z         c      setup      -8     -15        4       4

      Clock       Kind   WNS ps  TNS ps  Failing  Checks
      c           setup      -8     -15        4       4
      c           hold        0       0        0       0
      c           both       -8     -15        4       4
      all clocks  setup      -8     -15        4       4
      all clocks  hold        0       0        0       0
      all clocks  both       -8     -15        4       4

      Exception   Start  End  Cycles  Checks
      multicycle  r0     *z        1       1
      multicycle  r0     y*        3       0
      falsepath   ab*ba  *         -       1
      falsepath   r?     *         -       0
      falsepath   r[0]   *         -       1
      falsepath   x      *         -       0

      Warning: no check matches the multicycle exception from r0 to y*
      Warning: no check matches the false path from r? to *
      Warning: no check matches the false path from x to *

      FAIL: 4 of 4 checks failed at 1 endpoint, WNS -8 ps, TNS -15 ps, 2 waived

      """

    expect run_command("", input: input) == CommandResult { exit_code: 1, stdout }
  })
}

test "a run whose checks are all waived fails" with scenarios {
  with_tool(() => {
    input = """
      checks 2
      clock c 100
      falsepath * *
      setup c a z 0 50
      hold c a z 0 50

      """

    stdout = """
      Clock       Kind   WNS ps  TNS ps  Failing  Checks
      c           setup       0       0        0       0
      c           hold        0       0        0       0
      c           both        0       0        0       0
      all clocks  setup       0       0        0       0
      all clocks  hold        0       0        0       0
      all clocks  both        0       0        0       0

      Exception  Start  End  Cycles  Checks
      falsepath  *      *         -       2

      FAIL: no check was timed, 2 waived

      """

    expect run_command("", input: input) == CommandResult { exit_code: 1, stdout }
  })
}

test "a check whose narrowest multicycles disagree is refused" with scenarios {
  with_tool(() => {
    write_file("design.txt", "clock c 100\nmulticycle a * 2\nmulticycle * long_name_q 3\n")
    write_file("run.txt", "setup c a z 0 0\nsetup c a long_name_q 0 0\n")
    expect run_command("design.txt run.txt") == refusal(
      "run.txt:2: this check's multicycles disagree: multicycle * long_name_q 3 and multicycle a * 2"
    )
  })
}

test "a disagreement shows long names whole, and sends no escape codes" with scenarios {
  with_tool(() => {
    long = "top/u1".repeat(5000)
    result = run_command(
      "",
      input: "clock c 1\nmulticycle * {long} 2\nmulticycle x\u{1b}[31my * 3\nhold c x\u{1b}[31my {long} 0 0\n",
    )
    expect result.exit_code == 2 and result.stdout == "" and not result.stderr.has('\u{1b}')
    expect result.stderr.contains(" * {long} 2 and ") and result.stderr.ends_with("y * 3\n")
  })
}

test "a waived check's clock must be defined" with scenarios {
  with_tool(() => {
    write_file("run.txt", "clock c 100\nfalsepath a *\nsetup c b z 0 50\nsetup nope a z 0 50\n")
    expect run_command("run.txt") == refusal("run.txt:4: this check's clock isn't defined")
  })
}
