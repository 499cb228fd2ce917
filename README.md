# Slack Budget Ledger

Keeps the worst negative slack (WNS) and the total negative slack (TNS) of a timing run's setup and hold checks, for each endpoint and each clock. It's a library, with a command that prints a signoff report.

## The command
Build it with `stet release -o out/slack`. It reads the files that you name, or standard input if you name none. Naming one file twice, by any spelling or link, is an error.

    $ out/slack example.txt
    Endpoint  Clock  Fails  WNS ps  TNS ps  Failing  Checks
    sum_q     core   setup     -60     -60        1       1
    mul_q     core   both      -50     -80        2       2

    Clock       Kind   WNS ps  TNS ps  Failing  Checks
    core        setup     -60    -110        2       3
    core        hold      -30     -30        1       1
    core        both      -60    -140        3       4
    all clocks  setup     -60    -110        2       3
    all clocks  hold      -30     -30        1       1
    all clocks  both      -60    -140        3       4

    FAIL: 3 of 4 checks failed at 2 endpoints, WNS -60 ps, TNS -140 ps

It exits with 0 if timing is met, and with 1 if a check fails, none was timed or a line was left out. Input that can't be read or understood gives no report, only an error and exit code 2, unless `--keep-going` leaves the line out.

In each of the report's tables, a name or pattern that's wider than 300 columns doesn't count toward its column's width. It's printed whole, with no padding, and the rest of its row follows after two spaces, padded as usual.

Each line of input is one of these, in any order and any file. Times are whole picoseconds, and a word that starts with `#` begins a comment.

    checks N
    clock NAME PERIOD
    multicycle START END CYCLES
    falsepath START END
    setup CLOCK START END ARRIVAL REQUIRED
    hold CLOCK START END ARRIVAL REQUIRED

Give the required times as they are before any exception. Then, with periods of the check's clock:

| Slack | No multicycle | A multicycle of N |
|-|-|-|
| setup | required − arrival | required + N periods − arrival |
| hold | arrival − required | arrival − (required + (N − 1) periods) |

**This N isn't SDC's.** SDC's `set_multicycle_path N -setup` moves both edges N − 1 periods from where a single-cycle run has them. Here the hold edge moves the same, but the setup edge moves N periods, so even N = 1 relaxes setup. A count that's copied from SDC therefore gives setup one period more than it has there, which can pass a path that really fails. The two agree only if the setup required times of those paths leave out the first period.

**A total counts every failing check.** Other tools may count only each endpoint's worst, so their TNS can be nearer to zero than this one.

### Patterns
An exception is a multicycle or a false path. In its START and END, `*` matches any run of characters, including none, and `/` too. Every other character, such as `[`, `?` or `\`, matches only itself, and a pattern has to match the whole name. In a check or a clock's name, `*` is an ordinary character.

If there are any false paths, or multicycles with a `*`, a table of just those follows the clock table:

    Exception   Start   End    Cycles  Checks
    multicycle  alu/*   alu/*       2       4
    falsepath   cfg[*]  *           -       2

Multicycles come first, and each kind is sorted by start and then end, in byte order. Checks is how many checks a multicycle decides, or how many a false path matches, so one check may count in several rows.

Two million checks with 200 patterns take 2 to 3 seconds, or 8 to 14 if nearly every pattern matches, or nearly matches, every check. Each pattern is tried on every check and on every other pattern of its kind, so many thousands of them are slow. Exceptions with no `*` are looked up, and there can be millions. These timings are for short names, and names of hundreds of bytes take several times as long.

### False paths
A false path waives every setup and hold check that it matches, whatever multicycles match too. It may be repeated. A waived check has no slack, and isn't in the endpoint or clock tables. It still counts toward `checks N`, and its clock must still be defined. Every other check is timed.

If any check is waived, the verdict ends with their number, and its other numbers are of timed checks. A run can pass with waived checks, but not with only those:

    PASS: 0 of 3 checks failed, 2 waived
    FAIL: no check was timed, 2 waived

### Multicycles that overlap
One exception is within another if the other's patterns match its START and END, read as plain names. It's narrower if that holds one way only. So `alu/div* q` is narrower than `alu/* *`, but neither of `a *` and `* q` is narrower than the other.

Of the multicycles that match a timed check, each is dropped if a narrower one matches too, and those that are left decide the check. If they have the same count, it moves the edges once. If not, that's an error, which gives the check's file and line and two that disagree. To settle it, add one that's narrower than both. An overlap that no timed check falls in is harmless, but the same START and END with two counts is always an error.

### Refusing a run that was cut short
The `checks N` line is optional. It says that all the files together have exactly N setup and hold lines, and N is at least 1. It may be repeated with the same number, and it changes nothing in a report. With it, any other number of checks is an error. So is a file, or standard input, that isn't empty and doesn't end in LF or CR LF, even if it holds no checks.

Put the line where a cut can't remove it: in a file that the timing run doesn't write, such as the one with your clocks. If the timing run has to write it, make it the first line of every file, and never only the last. Take N from the timing tool's own count, since counting the lines of a cut file would agree with the cut.

### Refusing files that change
A verdict is of the named files as they all stood at one moment. Once the last file has been read, each name that led to an ordinary file must still lead to that file, with the size and modification time that it had when it was opened. If not, the error says that it has changed. A name that's removed, or taken over even by a copy, has changed. Pipes and devices aren't checked.

A file that standard input is redirected from mustn't change while it's read either, even if a script has read some of it already. The command looks at `/dev/stdin` for that.

### Refusing a misspelled exception
An exception that matches no check gets a warning in the report, since a block is often checked against the whole chip's exceptions. With `--strict` it's an error, whether the checks pass or fail, and the error names the start and end of every such exception. If all of them match, the option changes nothing. A multicycle that matches a check is matched, even if that check is waived or a narrower one decides it.

### Keeping going past a bad check line
A timing tool may write `INF` or `N/A` for a time. With `--keep-going`, a line that begins with the word `setup` or `hold` is left out if it has the wrong number of words, or a time that isn't a whole number that fits in 64 bits. Each one's error goes to standard error, with its file and line, in the order read. The report is of the remaining lines, and its last warning says how many were left out.

A line that's left out is in no table and matches no exception, so `--strict` refuses an exception that only it would have matched. It still counts toward `checks N`.

**A run that leaves a line out never passes,** even if that line is on a false path. If every timed check passes, it exits with 1, and its report ends:

    Warning: 1 line was left out

    FAIL: 0 of 3 checks failed, but 1 line was left out

With no line left out, the option changes nothing. Every other error still gives no report and exit code 2. That includes a bad line of another kind, a line that isn't UTF-8 or has a bare CR, an undefined clock, and a file that stops in the middle of a line when the run states its count.

## The library
From a file in src/:

    import ./constraints { Constraints }
    import ./ledger { Ledger }
    import ./timing { Check, Route }

    fn main() {
      route = Route { start: "op_a", end: "mul_q" }
      var constraints = Constraints()
      constraints.add_clock("core", 1000)
      constraints.add_multicycle(Route { start: "op_*", end: "mul_q" }, 2)
      constraints.add_false_path(Route { start: "cfg[*]", end: "*" })

      var ledger = Ledger(constraints)
      ledger.add(Check { kind: :setup, clock: "core", route, arrival: 3000, required: 950 })
      Console.print("{ledger.endpoint("core", "mul_q").both.worst}")  // -50
      Console.print("{ledger.clock("core").setup.total}")             // -50
    }

`Ledger.add` returns the check's slack, or none if it's waived, and fails if its multicycles disagree. `Ledger.waived` counts the waived checks, and `decided_by` and `waived_by` give one exception's reach.

`ranking.violators` lists a ledger's failing endpoints, `loading.load` builds a ledger from text, and `report.render` writes the report. Loading follows the same rules for `checks N`, and with `keep_going: true` it counts bad check lines in `Ledger.left_out`. It can't tell which file a text came from, and leaves `Ledger.unused_exceptions`, which has a list for each kind, to its caller.

## What's proved
These hold for every input. Those about a ledger or a report apply once the run has loaded, and it's only tested that valid input always loads. An endpoint that two clocks capture counts as two here and in the report, each with just that clock's checks.

**Reading**
- Every file that's named is read whole. If none is named, standard input is read to its end.
- Reading succeeds only if no ordinary file was opened under two of the names, by its device and inode. Two names can have opened the same pipe or device only if the first was found to lead elsewhere.
- Reading succeeds only if, after the last read, each name that led to an ordinary file was found to lead to the same device and inode, with the size and time that it had when it was opened.
- If standard input is read as a stream, and `/dev/stdin` was found to be an ordinary file before that, reading succeeds only if it's found the same afterward.
- The ledger has each check line once, unless it's left out, with the names and times that were written. It has no other check.
- The ledger has just the clocks and exceptions that were written. Only blank lines, comments and the lines that are left out are passed over.
- The ledger counts as left out each setup or hold line with the wrong number of words or a bad time, once, and no other line. So a line that can be understood is never left out. Without `--keep-going`, a run with a bad check line exits with 2.
- A run with a `checks` line loads only if it has exactly that many checks, counting the lines that are left out, and each of its files is empty or ends in LF.

**The ledger**
- An exception is found to match a check exactly when its patterns match the check's whole names, byte for byte apart from their stars.
- Every check that it takes is either timed or waived, once. It's waived exactly when a false path matches it, and then it changes no total.
- A timed check's edges move by the count that all its narrowest matching multicycles agree on. If no multicycle matches it, they don't move.
- A count of N moves the setup edge N periods and the hold edge N − 1, never the same amount. It never gives a hold check more slack than it has with no multicycle.
- A timed check is counted once, with its exact slack, for its endpoint, its clock and the design, and for nothing else.
- A check is refused exactly when its clock is unknown, or it isn't waived and either its narrowest multicycles disagree or a number won't fit in 64 bits. Then nothing changes.
- A total is the sum of the failing checks alone. A clock's total is the sum of its endpoints', and the design's is the sum of its clocks'.
- A worst slack is never greater than any of its checks' slacks. It's one of them, or 0 if none fails.
- The ranking has every failing endpoint once and no other, with the worst slack first. Its totals add up to the design's.
- An exception is found to be unused exactly when it matches no check, timed or waived.
- A multicycle's reach is the number of timed checks that it decides, and a false path's is the number of checks that it matches.
- Two ledgers that were given the same definitions and checks, in any order, have the same totals, waived count and reach. That their reports have the same text is only tested.
- Timing is met exactly when the ledger has a timed check, none of them fails and no line was left out. So in a run that meets timing, every line was understood, and every check passes or is waived.

**The report**
- The endpoint table has a row for each ranked endpoint, in that order. The clock table has the setup, hold and combined rows of every clock, and then the design's. Each row has the ledger's names and numbers, and neither table has other rows. That there's no endpoint table when none fails is only tested.
- The exception table has a row for each false path and each multicycle with a `*`, with its patterns, its reach and any count.
- For all three tables, what's proved is the text of the cells. Laying them out as lines is only tested.
- The report has its tables whole, and ends with a verdict that says PASS exactly when timing is met. If any checks were waived, the verdict ends with their number.
- If any lines were left out, the report has a warning with their number.

**The exit code,** apart from `--help` and a wrong command line
- The command exits with 0 only if timing is met, and with 1 only if it isn't. In both cases it has printed the whole report.
- With `--strict`, it exits with 2 if an exception matches no check.
- Otherwise it exits with 2 only if reading, loading or printing failed.

## What's only tested
- That an error in the input, or under `--strict`, prints no report.
- That those checks on files do refuse a run whose input changes, with the gaps given below, and that files which don't change are accepted, even different ones with the same text. For standard input that's redirected with a plain `< file`, the check itself is only tested.
- That an error about files that change is true of them, and that a pipe's name that's given twice is refused even if it's taken over in between.
- That valid input always loads, that a correct `checks` line changes nothing in the report, that a bare CR is refused as a line ending, and the text and line number of an error, including which two multicycles a disagreement names.
- That `--keep-going` carries on past every bad check line and names each in order, that any other error still stops it, and that it changes nothing if no line is left out.
- That the order of lines and files never changes a report's text.
- That the exception table has no other rows, and is left out if it has none.
- The order of ties, clocks and exceptions, the headings, the Fails column, and the tables' layout, including that no name is cut short.
- The other numbers in the verdict's line, and that each unused exception gets its warning, or is named in the error of `--strict`.
- The exit code for a wrong option.

Whole reports are compared with a simple model on generated runs, with overlapping patterns, shuffled lines and damaged ones. The built command is run on a million checks with 200 clocks, and every row that it prints is compared with awk's. So are its exception table and verdict on two million checks with 200 patterns, and it's run on patterns with very many stars. With `--keep-going`, it's run on two million checks of which three, or half, are bad. It's also run on 20,000 files, on real files and links that change during the run, and with one very long name among 100,000.

## What's checked at run time
In the command, only that a count of checks doesn't overflow, and that two multicycles can be named when their counts disagree. The proofs don't cover running out of memory.

## What a PASS doesn't tell you
- **That the input was complete.** With no `checks` line, a file that's empty or cut short can pass, and so can a run whose only `checks` lines were lost in the cut. The line itself can't catch:
  - a file of exceptions that's cut between lines, empty or left out. A lost exception can hide a hold violation, and leaves no warning.
  - lost checks that are made up for by as many others, such as those of a copy or of an older run.
  - a cut line that something else has finished, as `cat`, `grep` or `sort` may. So name the files, and don't pipe them in.
  - a line that `cat` has joined to another file's unfinished comment. If one file ends in a comment with no LF, the next one's first line becomes part of it, so an exception can be lost.
- **That standard input was read.** It's ignored when files are named, unless `/dev/stdin` is one of them. So `cat bad | slack good` can pass.
- **That the input came from one run.** Part of an old run and part of a new one can pass together, though both fail. These aren't noticed:
  - a change in a pipe, or in a file that's fed into one.
  - a change that keeps the file's size and modification time, as a write through a memory map may. That includes removing a file and putting back a copy with `cp -p`, if the disk gives the copy the same inode.
  - a half-finished rerun that writes nothing during the reading.
  - a change to standard input that's partly read or open for writing too, if the system has no `/dev/stdin` that the command may look at.
- **That no check was given twice.** A copy of a file is a different file, and so is a pipe that it's fed into. Only a `checks` line catches those.
- **That every exception was applied.** A multicycle that's misspelled leaves its hold check where it was, or to a wider one, which can pass a path that would fail. The report warns of it, but the exit code is still 0 unless you give `--strict`. Even that can't catch a slip that matches another check, or a pattern that matches only some of the checks that it was meant for.
- **That no pattern reached too far.** A false path that's too wide waives checks that really fail, and a multicycle that's too wide relaxes their setup. A narrower multicycle with a smaller count relaxes hold. Only the exception table and the waived count show how far they reached, and a multicycle with no `*` has no row there.
- **That the library took every check.** A ledger doesn't remember one that `add` refused, so a caller that carries on can still meet timing. Such a caller should count the check as left out, with `Ledger.leave_out`. The command stops there with an error.
