# Slack Budget Ledger

Keeps the worst negative slack (WNS) and the total negative slack (TNS) of a timing run's setup and hold checks, for each endpoint and each clock. It's a library, with a command that prints a signoff report.

## The command
Build it with `stet release -o out/slack`. It reads the files that you name, or standard input. Naming one file twice, by any spelling or link, is an error.

    $ out/slack example.txt
    Endpoint  Clock  Fails  WNS ps  TNS ps  Failing  Checks
    sum_q     core   setup     -60     -60        1       1
    mul_q     core   both      -50     -80        2       2

    Clock       Kind   WNS ps  TNS ps  Failing  Checks
    core        setup     -60    -110        2       3
    core        hold      -30     -30        1       1
    core        both      -60    -140        3       4
    all clocks  setup     -60    -110        2       3
    all clocks  hold      -30     -30        1       1
    all clocks  both      -60    -140        3       4

    FAIL: 3 of 4 checks failed at 2 endpoints, WNS -60 ps, TNS -140 ps

It exits with 0 if timing is met, and with 1 if a check fails or there are none. Input that can't be read or understood gives no report, only an error and exit code 2.

Each line of input is one of these, in any order and any file. Times are whole picoseconds, and a word that starts with `#` begins a comment.

    checks N
    clock NAME PERIOD
    multicycle START END CYCLES
    setup CLOCK START END ARRIVAL REQUIRED
    hold CLOCK START END ARRIVAL REQUIRED

Give the required times as they are before any exception. Then, with periods of the check's clock:

| Slack | No exception | An exception of N from START to END |
|-|-|-|
| setup | required − arrival | required + N periods − arrival |
| hold | arrival − required | arrival − (required + (N − 1) periods) |

**This N isn't SDC's.** SDC's `set_multicycle_path N -setup` moves both edges N − 1 periods from where a single-cycle run has them. Here the hold edge moves the same, but the setup edge moves N periods, so even N = 1 relaxes setup. A count that's copied from SDC therefore gives setup one period more than it has there, which can pass a path that really fails. The two agree only if the setup required times of those paths leave out the first period.

**A total counts every failing check.** Other tools may count only each endpoint's worst, so their TNS can be nearer to zero than this one.

### Refusing a run that was cut short
The `checks N` line is optional. It says that all the files together have exactly N setup and hold lines, and N is at least 1. It may be repeated with the same number, and it changes nothing in a report. With it, any other number of checks is an error. So is a file, or standard input, that isn't empty and doesn't end in LF or CR LF, even if it holds no checks.

Put the line where a cut can't remove it: in a file that the timing run doesn't write, such as the one with your clocks. If the timing run has to write it, make it the first line of every file, and never only the last. Take N from the timing tool's own count, since counting the lines of a cut file would agree with the cut.

### Refusing a misspelled exception
An exception that matches no check gets a warning in the report, since a block is often checked against the whole chip's exceptions. With `--strict` it's an error, whether the checks pass or fail, and the error names the start and end of every such exception. If all of them match, the option changes nothing.

## The library
From a file in src/:

    import ./constraints { Constraints }
    import ./ledger { Ledger }
    import ./timing { Check, Route }

    fn main() {
      route = Route { start: "op_a", end: "mul_q" }
      var constraints = Constraints()
      constraints.add_clock("core", 1000)
      constraints.add_multicycle(route, 2)

      var ledger = Ledger(constraints)
      ledger.add(Check { kind: :setup, clock: "core", route, arrival: 3000, required: 950 })
      Console.print("{ledger.endpoint("core", "mul_q").both.worst}")  // -50
      Console.print("{ledger.clock("core").setup.total}")             // -50
    }

`ranking.violators` lists a ledger's failing endpoints, `loading.load` builds a ledger from text, and `report.render` writes the report. Loading follows the same rules for `checks N`. It can't tell which file a text came from, and leaves `Ledger.unused_exceptions` to its caller.

## What's proved
For every input, from the files to the exit code. An endpoint that two clocks capture counts as two here and in the report, each with just that clock's checks.

**Reading**
- Every file that's named is read whole, or standard input if none is.
- Reading succeeds only if no two of the names lead to the same file, by its device and inode.
- If they load, the ledger has each check line once, with the names and times that were written, and no other check. It has just the clocks and exceptions that were written. Only blank lines and comments are passed over.
- A run with a `checks` line loads only if it has exactly that many checks, and each of its files is empty or ends in LF.

**The ledger**
- An exception of N moves the setup edge N periods and the hold edge N − 1, never the same amount, and moves only the path that it names. Adding one never hides a hold violation.
- A check is counted once, with its exact slack, for its endpoint, its clock and the design, and for nothing else. It's refused only if its clock is unknown or a number won't fit in 64 bits, and then nothing changes.
- A total is the sum of the failing checks alone. A clock's total is the sum of its endpoints', and the design's is the sum of its clocks'.
- A worst slack is never greater than any of its checks' slacks. It's one of them, or 0 if none fails.
- The ranking has every failing endpoint once and no other, with the worst slack first. Its totals add up to the design's.
- An exception is found to be unused exactly when no check is on its path.
- Timing is met exactly when the ledger has a check and none of them fails. So it's never met while a check on any line that was read fails.

**The report**
- The endpoint table has a row for each ranked endpoint, in that order. The clock table has the setup, hold and combined rows of every clock, and then the design's. Each row has the ledger's names and numbers, and there are no other rows. This proof stops at the cells: the library function that lines them up is only tested.
- The report has both tables whole, and ends with a verdict that says PASS exactly when timing is met.
- Once its command line is accepted, the command exits with 0 only if timing is met, and with 1 only if it isn't, and in both cases it has printed the whole report. It exits with 2 only if reading, loading or printing failed, or `--strict` was given and an exception matches no check.
- With `--strict`, it gives a verdict only if every exception matches a check.

## What's only tested
- That a file which changes while it's being read is refused, and that different files with the same text are accepted.
- That valid input always loads, that a correct `checks` line changes nothing in the report, that a bare CR is refused as a line ending, and the text and line number of an error.
- The order of ties and of clocks, the headings, the Fails column, and the tables' layout.
- The numbers in the verdict's line, and that each unused exception gets its warning, or is named in the error of `--strict`.
- The exit code for a wrong option.

Whole reports are compared with a simple model on generated runs. The built command is run on a million checks with 200 clocks, and every row that it prints is compared with awk's.

## What's checked at run time
In the command, only that a count of checks doesn't overflow. The proofs don't cover running out of memory.

## What a PASS doesn't tell you
- **That the input was complete.** With no `checks` line, a file that's empty or cut short can pass, and so can a run whose only `checks` lines were lost in the cut. The line itself can't catch:
  - a file of exceptions that's cut between lines, empty or left out. A lost exception can hide a hold violation, and leaves no warning.
  - lost checks that are made up for by as many others, such as those of a copy or of an older run.
  - a cut line that something else has finished, as `cat`, `grep` or `sort` may. So name the files, and don't pipe them in.
- **That no check was given twice.** A copy of a file is a different file, and so is a pipe that it's fed into. Only a `checks` line catches those.
- **That every exception was applied.** One that's misspelled, or has a wildcard, leaves its hold check where it was, which can pass a path that would fail. The report warns of it, but the exit code is still 0 unless you give `--strict`. Even that can't catch a slip that spells the path of another check.
- **That the library took every check.** A ledger doesn't remember one that `add` refused, so a caller that carries on can still meet timing. The command stops there with an error.
