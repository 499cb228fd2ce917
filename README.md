# Slack Budget Ledger

A chip's timing run gives thousands of setup and hold checks. This program turns them into a short signoff report, which ranks the failing endpoints, gives the worst negative slack (WNS) and the total negative slack (TNS) of each endpoint and each clock, and ends with PASS or FAIL. It's a library, with a command called `slack`.

## An example
Build the command with `stet release -o out/slack`, and run it on the example in this folder:

    $ cat example.txt
    clock core 1000
    multicycle op_a mul_q 2

    #     clock start end   arrival required
    setup core  op_a  mul_q 3000    950
    hold  core  op_a  mul_q 1000    30
    setup core  op_b  sum_q 1010    950
    setup core  op_b  flag  800     950

    $ out/slack example.txt
    Endpoint  Clock  Fails  WNS ps  TNS ps  Failing  Checks
    sum_q     core   setup     -60     -60        1       1
    mul_q     core   both      -50     -80        2       2

    Clock       Kind   WNS ps  TNS ps  Failing  Checks
    core        setup     -60    -110        2       3
    core        hold      -30     -30        1       1
    core        both      -60    -140        3       4
    all clocks  setup     -60    -110        2       3
    all clocks  hold      -30     -30        1       1
    all clocks  both      -60    -140        3       4

    FAIL: 3 of 4 checks failed at 2 endpoints, WNS -60 ps, TNS -140 ps

Data reaches `sum_q` at 1010 ps but is required by 950, so it misses by 60. The multicycle moves the setup edge of `mul_q` two periods, to 2950, and its hold edge one period, to 1030, and it misses both. `flag` passes, so it isn't listed.

The command reads the files that you name, or standard input if you name none. It exits with 0 if timing is met, and with 1 if a check fails, no check was timed or a line was left out. Input that can't be read or understood gives an error, no report and exit code 2. Before you sign off on a run, read [what a PASS doesn't tell you](#what-a-pass-doesnt-tell-you).

## The input
Each line of input is one of these, in any order and any file. Times are whole picoseconds, and a word that starts with `#` begins a comment.

    checks N
    clock NAME PERIOD
    multicycle START END CYCLES
    falsepath START END
    setup CLOCK START END ARRIVAL REQUIRED
    hold CLOCK START END ARRIVAL REQUIRED

Give the required times as they are before any multicycle. A check fails if its slack is negative, and the periods below are those of its own clock.

| Slack | No multicycle | A multicycle of N |
|-|-|-|
| setup | required − arrival | required + N periods − arrival |
| hold | arrival − required | arrival − (required + (N − 1) periods) |

**This N isn't SDC's.** SDC's `set_multicycle_path N -setup` moves both edges N − 1 periods from where a single-cycle run has them. Here the hold edge moves the same, but the setup edge moves N periods, so even N = 1 relaxes setup. A count that's copied from SDC therefore gives setup one period more than it has there, which can pass a path that really fails. The two agree only if the setup required times of those paths leave out the first period.

**A total counts every failing check.** Other tools may count only each endpoint's worst, so their TNS can be nearer to zero than this one.

### Exceptions
An exception is a multicycle or a false path. Its START and END are patterns, in which `*` matches any run of characters, including none. Nothing else is special, and a pattern has to match the whole name.

A false path waives every check that it matches, and the verdict ends with how many were waived. Every other check is timed, and is moved by the narrowest multicycles that match it. One exception is narrower than another if the other's patterns match its START and END, read as plain names, and the reverse isn't so. Thus `alu/div* q` is narrower than `alu/* *`, but neither of `a *` and `* q` is narrower than the other. If a check's narrowest multicycles have different counts, that's an error, which you can settle by adding one that's narrower than both.

The report has a row for each false path and each multicycle with a `*`, which shows how many checks it waived or decided. An exception that matches no check gets only a warning, since a block is often checked against the whole chip's exceptions.

Two million checks with 200 patterns take 2 to 3 seconds, or 8 to 14 if most patterns match, or almost match, every check. Many thousands of patterns are slow, and names of hundreds of bytes take several times as long. There can be millions of exceptions with no `*`.

### Input that may be wrong
- **To catch a run that was cut short, add a `checks N` line.** All the files together must then have exactly N setup and hold lines, and none may stop in the middle of a line. Take N from the timing tool's own count. Put the line where a cut can't remove it, such as the file with your clocks, or else first in every file.
- **To catch a misspelled exception, give `--strict`.** Any exception that matches no check is then an error.
- **To get a report despite a bad check line, give `--keep-going`.** A setup or hold line with the wrong number of words or a bad time, such as `INF`, is then named on standard error and left out. A run that leaves a line out never passes, even if that line is on a false path.
- **A file that's named twice is always refused,** by any spelling or link. So is a file that's written, replaced or removed between being opened and the end of the last read, as far as its identity, size and modification time show.

## The library
This program runs from a file in src/:

    import ./constraints { Constraints }
    import ./ledger { Ledger }
    import ./timing { Check, Route }

    fn main() {
      route = Route { start: "op_a", end: "mul_q" }
      var constraints = Constraints()
      constraints.add_clock("core", 1000)
      constraints.add_multicycle(Route { start: "op_*", end: "mul_q" }, 2)
      constraints.add_false_path(Route { start: "cfg[*]", end: "*" })

      var ledger = Ledger(constraints)
      ledger.add(Check { kind: :setup, clock: "core", route, arrival: 3000, required: 950 })
      Console.print("{ledger.endpoint("core", "mul_q").both.worst}")  // -50
      Console.print("{ledger.clock("core").setup.total}")             // -50
    }

`Ledger.add` returns the check's slack, or none if it's waived, and fails if it can't count the check. `loading.load` builds a ledger from text, `ranking.violators` lists its failing endpoints, and `report.render` writes its report. Watching the files is left to the caller, and so is acting on `Ledger.unused_exceptions`.

## What's proved
Stet's prover has shown that the following hold for every input. What's said of a ledger or a report applies once the run has loaded. An endpoint that two clocks capture counts as two, here and in the report.

- **Every named file is read whole,** or standard input if none is named. Reading succeeds only if no ordinary file was opened under two names, and each such file's name still led to it, with the same size and time, after the last read. Two names can have opened one pipe or device only if the first was found to lead elsewhere. If standard input is read as a stream and `/dev/stdin` was an ordinary file beforehand, it must be found the same afterward.
- **The ledger has just what was written.** It has the clocks and exceptions, and each check once. Only blank lines, comments and bad check lines are passed over. Each bad check line is counted once as left out, and without `--keep-going` it gives exit code 2.
- **A stated count is enforced.** A run with a `checks` line loads only if it has that many checks, counting those left out, and each file is empty or ends in LF.
- **Exceptions apply as described above.** A check is waived exactly when a false path matches it, and then changes no total. Otherwise the count N that its narrowest multicycles agree on moves its setup edge N periods and its hold edge N − 1, and with no multicycle they don't move. Each exception's count of checks is exact, and so is the list of those that match none.
- **The totals are right.** A timed check is counted once, with its exact slack, for just its endpoint, its clock and the design. A total is the sum of the failing checks alone, so endpoints add up to their clock, and clocks to the design. A worst slack is the least of its checks' slacks, or 0 if none fails. The order of the definitions and checks changes none of these numbers.
- **A check is refused only for a reason.** That happens exactly when its clock is unknown, or it isn't waived and either its narrowest multicycles disagree or a number won't fit in 64 bits. The ledger is then unchanged.
- **The report shows the ledger.** The endpoint table has each failing endpoint once, worst first, and no other. The clock table has every clock and the design, and the exception table has every false path and every multicycle with a `*`. Their cells hold the ledger's names and numbers, though laying them out is only tested. The report says how many checks were waived and how many lines were left out, if any were.
- **The verdict says PASS exactly when timing is met,** which means that a check was timed, no timed check fails and no line was left out.
- **The exit code agrees with the verdict,** apart from `--help` and a wrong command line. With 0 or 1, the whole report has been printed. The code is 2 if `--strict` finds an unmatched exception, and otherwise only if reading, loading or printing failed.

Two things are checked as the command runs: that a count of checks or lines doesn't overflow, and that two multicycles can be named when their counts disagree. The proofs don't cover running out of memory.

## What's only tested
- Valid input always loads, and files that don't change are accepted. A correct `checks` line changes nothing, and nor does `--keep-going` if no line is bad.
- The checks on files do notice a real change, apart from the gaps below, and their errors are true. For standard input that's given by a plain `< file`, the check itself is only tested.
- An error prints no report, and has the right text, line number and names. A bare CR and a wrong option are refused.
- `--keep-going` carries on past every bad check line and names each in order, and any other error still stops it.
- The rest of the report is right. That covers the tables' layout and headings, the Fails column, the order of ties, clocks and exceptions, the warnings for unmatched exceptions, and the verdict's other numbers. No name is cut short, an empty table is left out, and the exception table has no extra rows.
- The order of lines and files never changes a report's text.

The tests compare whole reports with a simple model on generated runs. The scripts in test/ run the built command on millions of checks, on 20,000 files, and on real files that change. `stet prove` checks the proofs, and `stet test --scripts` runs all the tests. NOTES.md has the finer rules.

## What a PASS doesn't tell you
- **The input may be incomplete.** With no `checks` line, a file that's empty or cut short can pass, and so can a run whose only `checks` lines were lost in the cut. The line itself can't catch:
  - a file of exceptions that's cut between lines, empty or left out. A lost multicycle can hide a hold violation, and leaves no warning.
  - lost checks that are made up for by as many others, such as those of a copy or of an older run.
  - a cut line that something else has finished, as `cat`, `grep` or `sort` may. So name the files, and don't pipe them in.
  - a line that `cat` has joined to another file's unfinished comment. If one file ends in a comment with no LF, the next one's first line becomes part of it, so an exception can be lost.
- **Standard input may not have been read.** It's ignored when files are named, unless `/dev/stdin` is one of them. So `cat bad | slack good` can pass.
- **The input may come from two runs.** Part of an old run and part of a new one can pass together, though both fail. These aren't noticed:
  - a change in a pipe, or in a file that's fed into one.
  - a change that keeps the file's size and modification time, as a write through a memory map may. That includes removing a file and putting back a copy with `cp -p`, if the disk gives the copy the same inode.
  - a half-finished rerun that writes nothing during the reading.
  - a change to standard input that's partly read or open for writing too, if the system has no `/dev/stdin` that the command may look at.
- **A check may have been given twice.** A copy of a file is a different file, and so is a pipe that it's fed into. Only a `checks` line catches those.
- **An exception may not have been applied.** A multicycle that's misspelled leaves its hold check where it was, or to a wider one, which can pass a path that would fail. The report warns of it, but the exit code is still 0 unless you give `--strict`. Even that can't catch a slip that matches another check, or a pattern that matches only some of the checks that it was meant for.
- **A pattern may have reached too far.** A false path that's too wide waives checks that really fail, and a multicycle that's too wide relaxes their setup. A narrower multicycle with a smaller count relaxes hold. Only the exception table and the waived count show how far they reached, and a multicycle with no `*` has no row there.
- **The library may have refused a check.** A ledger doesn't remember one that `add` refused, so a caller that carries on can still meet timing. Such a caller should count the check as left out, with `Ledger.leave_out`. The command stops there with an error.
