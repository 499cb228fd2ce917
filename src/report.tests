import ./loading { Source }

fn report_of(text: Str) -> Text {
  render(loading.load([Source { name: "in", contents: copy text.bytes }]))
}

test "a failing run lists its endpoints, then its totals, then the verdict" {
  input = """
    clock io 4000
    clock core 1000
    multicycle a mul 2
    setup core a mul 3000 950
    hold core a mul 1000 30
    setup core b mul 900 950
    setup core b sum 1010 950
    setup core b fine 950 950
    hold io p pad 18 25
    """

  expect report_of(input) == """
    Endpoint  Clock  Fails  WNS ps  TNS ps  Failing  Checks
    sum       core   setup     -60     -60        1       1
    mul       core   both      -50     -80        2       3
    pad       io     hold       -7      -7        1       1

    Clock       Kind   WNS ps  TNS ps  Failing  Checks
    core        setup     -60    -110        2       4
    core        hold      -30     -30        1       1
    core        both      -60    -140        3       5
    io          setup       0       0        0       0
    io          hold       -7      -7        1       1
    io          both       -7      -7        1       1
    all clocks  setup     -60    -110        2       4
    all clocks  hold      -30     -37        2       2
    all clocks  both      -60    -147        4       6

    FAIL: 4 of 6 checks failed at 3 endpoints, WNS -60 ps, TNS -147 ps

    """
}

test "a passing run has no endpoints, but warns of an unused exception" {
  expect report_of("clock core 10\nmulticycle a typo 2\nsetup core a b 4 9") == """
    Clock       Kind   WNS ps  TNS ps  Failing  Checks
    core        setup       0       0        0       1
    core        hold        0       0        0       0
    core        both        0       0        0       1
    all clocks  setup       0       0        0       1
    all clocks  hold        0       0        0       0
    all clocks  both        0       0        0       1

    Warning: no check matches the multicycle exception from a to typo

    PASS: 0 of 1 check failed

    """
}

test "a run with no checks doesn't pass" {
  expect report_of(each("", "clock core 10")).ends_with("\nFAIL: there are no checks\n")
}

test "a name can't send escape codes to the terminal" {
  name = "x\u{1b}[2J"
  expect not report_of("clock {name} 1\nmulticycle {name} b 2\nsetup {name} a {name} 1 0")
    .has('\u{1b}')
}
