import ./loading { Source }

fn report_of(text: Str, left_out: Int = 0) -> Text {
  var ledger = loading.load([Source { name: "in", contents: copy text.bytes }])
  for _ in 0..left_out { ledger.leave_out() }
  render(ledger)
}

test "a failing run lists its endpoints, then its totals, then the verdict" {
  input = """
    clock io 4000
    clock core 1000
    multicycle a mul 2
    setup core a mul 3000 950
    hold core a mul 1000 30
    setup core b mul 900 950
    setup core b sum 1010 950
    setup core b fine 950 950
    hold io p pad 18 25
    """

  expect report_of(input) == """
    Endpoint  Clock  Fails  WNS ps  TNS ps  Failing  Checks
    sum       core   setup     -60     -60        1       1
    mul       core   both      -50     -80        2       3
    pad       io     hold       -7      -7        1       1

    Clock       Kind   WNS ps  TNS ps  Failing  Checks
    core        setup     -60    -110        2       4
    core        hold      -30     -30        1       1
    core        both      -60    -140        3       5
    io          setup       0       0        0       0
    io          hold       -7      -7        1       1
    io          both       -7      -7        1       1
    all clocks  setup     -60    -110        2       4
    all clocks  hold      -30     -37        2       2
    all clocks  both      -60    -147        4       6

    FAIL: 4 of 6 checks failed at 3 endpoints, WNS -60 ps, TNS -147 ps

    """
}

test "a passing run has no endpoints, but warns of an unused multicycle" {
  expect report_of("clock core 10\nmulticycle a typo 2\nsetup core a b 4 9") == """
    Clock       Kind   WNS ps  TNS ps  Failing  Checks
    core        setup       0       0        0       1
    core        hold        0       0        0       0
    core        both        0       0        0       1
    all clocks  setup       0       0        0       1
    all clocks  hold        0       0        0       0
    all clocks  both        0       0        0       1

    Warning: no check matches the multicycle exception from a to typo

    PASS: 0 of 1 check failed

    """
}

test "a run with no checks doesn't pass" {
  expect report_of(each("", "clock core 10")).ends_with("\nFAIL: there are no checks\n")
}

test "the verdict ends with how many checks were waived, if any were" {
  run = "clock c 100\nfalsepath a *\nfalsepath * z\nsetup c a z 9 0\nhold c a z 0 9\n"
  expect report_of(run).ends_with("\nFAIL: no check was timed, 2 waived\n")
  expect report_of("{run}setup c b y 0 0").ends_with("\nPASS: 0 of 1 check failed, 2 waived\n")
  expect report_of("{run}setup c b y 5 0")
    .ends_with("\nFAIL: 1 of 1 check failed at 1 endpoint, WNS -5 ps, TNS -5 ps, 2 waived\n")
  expect report_of("clock c 1\nfalsepath a *\nhold c b y 0 0").ends_with("1 check failed\n")
  expect report_of("falsepath a *").ends_with("\nFAIL: there are no checks\n")
}

test "the last warning counts the lines that were left out, and the rest is unchanged" {
  run = "clock c 100\nfalsepath x y\nsetup c a z 5 0\n"
  unused = "Warning: no check matches the false path from x to y\n"
  (lines, warning) = each((1, "1 line was left out"), (1000, "1000 lines were left out"))
  expect report_of(run, left_out: lines)
    == report_of(run).replace(unused, "{unused}Warning: {warning}\n")
}

test "a run that left a line out doesn't pass, even if its other checks do" {
  run = "clock c 100\nsetup c a z 0 0\n"
  expect report_of(run, left_out: 1)
    .ends_with("\nFAIL: 0 of 1 check failed, but 1 line was left out\n")
  expect report_of("{run}falsepath b *\nhold c b z 0 9", left_out: 2)
    .ends_with("\nFAIL: 0 of 1 check failed, but 2 lines were left out, 1 waived\n")
  expect report_of("{run}falsepath * *", left_out: 1)
    .ends_with("\nFAIL: no check was timed, 1 waived\n")
  expect report_of("", left_out: 1).ends_with("\nFAIL: there are no checks\n")
}

test "a name can't send escape codes to the terminal" {
  name = "x\u{1b}[2J"
  expect not report_of("multicycle {name}* {name} 2\nfalsepath {name} {name}").has('\u{1b}')
  expect not report_of("clock {name} 1\nmulticycle {name} b 2\nsetup {name} a {name} 1 0")
    .has('\u{1b}')
}

test "an endpoint that's wider than 300 columns doesn't widen its column" {
  long = "u/{"x".repeat(299)}"
  input = """
    clock c 1000
    setup c a {long} 990 950
    setup c a u/sum_q[12] 1000 950
    hold c a q 20 30
    """

  expect report_of(input) == """
    Endpoint     Clock  Fails  WNS ps  TNS ps  Failing  Checks
    u/sum_q[12]  c      setup     -50     -50        1       1
    {long}  c      setup     -40     -40        1       1
    q            c      hold      -10     -10        1       1

    Clock       Kind   WNS ps  TNS ps  Failing  Checks
    c           setup     -50     -90        2       2
    c           hold      -10     -10        1       1
    c           both      -50    -100        3       3
    all clocks  setup     -50     -90        2       2
    all clocks  hold      -10     -10        1       1
    all clocks  both      -50    -100        3       3

    FAIL: 3 of 3 checks failed at 3 endpoints, WNS -50 ps, TNS -100 ps

    """
}

test "a name of exactly 300 columns widens its column" {
  long = "u/{"x".repeat(299)}"
  widest = "u/{"y".repeat(298)}"
  input = """
    clock c 1000
    setup c a {long} 990 950
    setup c a {widest} 980 950
    setup c a q 970 950
    """

  expect report_of(input) == """
    {"Endpoint".pad_end(300)}  Clock  Fails  WNS ps  TNS ps  Failing  Checks
    {long}  c      setup     -40     -40        1       1
    {widest}  c      setup     -30     -30        1       1
    {"q".pad_end(300)}  c      setup     -20     -20        1       1

    Clock       Kind   WNS ps  TNS ps  Failing  Checks
    c           setup     -40     -90        3       3
    c           hold        0       0        0       0
    c           both      -40     -90        3       3
    all clocks  setup     -40     -90        3       3
    all clocks  hold        0       0        0       0
    all clocks  both      -40     -90        3       3

    FAIL: 3 of 3 checks failed at 3 endpoints, WNS -40 ps, TNS -90 ps

    """
}

test "a very long clock widens neither of its tables" {
  clock = "k".repeat(301)
  input = """
    clock {clock} 1000
    setup {clock} a q 1000950 950
    """

  expect report_of(input) == """
    Endpoint  Clock  Fails    WNS ps    TNS ps  Failing  Checks
    q         {clock}  setup  -1000000  -1000000        1       1

    Clock       Kind     WNS ps    TNS ps  Failing  Checks
    {clock}  setup  -1000000  -1000000        1       1
    {clock}  hold          0         0        0       0
    {clock}  both   -1000000  -1000000        1       1
    all clocks  setup  -1000000  -1000000        1       1
    all clocks  hold          0         0        0       0
    all clocks  both   -1000000  -1000000        1       1

    FAIL: 1 of 1 check failed at 1 endpoint, WNS -1000000 ps, TNS -1000000 ps

    """
}

test "a very long start or end doesn't widen the exception table" {
  long = "u/{"x".repeat(299)}"
  pattern = "v/{"w".repeat(299)}*"
  input = """
    clock c 1000
    multicycle op_* {long} 2
    falsepath {pattern} cfg_q*
    setup c op_a {long} 2900 950
    """

  expect report_of(input) == """
    Clock       Kind   WNS ps  TNS ps  Failing  Checks
    c           setup       0       0        0       1
    c           hold        0       0        0       0
    c           both        0       0        0       1
    all clocks  setup       0       0        0       1
    all clocks  hold        0       0        0       0
    all clocks  both        0       0        0       1

    Exception   Start  End     Cycles  Checks
    multicycle  op_*   {long}       2       1
    falsepath   {pattern}  cfg_q*       -       0

    Warning: no check matches the false path from {pattern} to cfg_q*

    PASS: 0 of 1 check failed

    """
}

// The numbers in one printed row. `labels` are the words before them.
data Printed { labels: List<Text>, worst: Int, total: Int, failing: Int }

fn printed_rows(table: Str) -> List<Printed> {
  table.lines()[1..].map(line => {
    words = line.words().list()
    numbers = words.last_items(4).map(word => word.to_int() else panic("not a number"))
    labels: List<Text> = words[..words.size - 4].map(word => "{word}")
    Printed { labels, worst: numbers[0], total: numbers[1], failing: numbers[2] }
  })
}

// The worst slack, the total and the failing checks of several rows together.
fn together(rows: [Printed]) -> (Int, Int, Int) {
  (
    rows.map(row => row.worst).min() else 0,
    rows.sum(row => row.total),
    rows.sum(row => row.failing),
  )
}

test "the printed endpoints add up to the printed clocks, and those to the design" {
  var input = ""
  for clock in 0..30 { input.add("clock clk{clock} 100\n") }
  for n in 0..1500 {
    kind = if n % 3 == 0 { "hold" } else { "setup" }
    input.add("{kind} clk{n % 29} top/d top/u1/q_reg[{n % 13}] {n * 37 % 101} 50\n")
  }

  [endpoint_text, clock_text, last_line] = report_of(input).split_text("\n\n").list() else {
    panic("the report should have three sections")
  }

  endpoints = printed_rows(endpoint_text)
  totals = printed_rows(clock_text)
  expect endpoints.size > 300 and totals.size == 3 * 31
  for clock in 0..30 {
    expect together(totals.filter(row => row.labels == ["clk{clock}", "both"]))
      == together(endpoints.filter(row => row.labels[1] == "clk{clock}"))
  }

  for kind in ["setup", "hold", "both"] {
    expect together(totals.filter(row => row.labels == ["all", "clocks", kind]))
      == together(totals.filter(row => row.labels[1] == kind))
  }

  (worst, total, failing) = together(endpoints)
  expect last_line
    == "FAIL: {failing} of 1500 checks failed at {endpoints.size} endpoints, WNS {worst} ps, TNS {total} ps\n"
}
