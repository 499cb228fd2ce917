# Notes

## Rules that must always hold
1. A timed check's edges move only by the count N that all its narrowest matching multicycles agree on. The setup edge moves N periods later and the hold edge N − 1, never the same amount. If no multicycle matches, they don't move.
2. Every check that isn't left out is either timed or waived, once. It's waived exactly when a false path matches it, and the verdict says how many were.
3. An endpoint's total is the sum of its failing checks, a clock's is the sum of its endpoints', and the design's is the sum of its clocks'. A passing check never adds to a total.
4. An endpoint's worst slack is never greater than the slack of any one of its checks.
5. Every failing endpoint is listed once, and the one that misses by most comes first.
6. A design never passes while a timed check fails, while no check is timed, or because a check was skipped. Waiving isn't skipping, but leaving a line out is, even one on a false path.
7. A line is left out only with `--keep-going`, and only if it's a setup or hold line with the wrong number of words or a bad time, so never if it can be understood. The report's warning counts it once, and it's in no table and matches no exception.
8. A run that states its count gets a verdict only if it has exactly that many checks, counting lines that were left out, and no file of it stops in the middle of a line.
9. With `--strict`, a run gets a verdict only if every multicycle and every false path matches a check.
10. A verdict is of the named files as they all stood at one moment, as far as their identity, size and time show. No file's checks are counted twice, and nor are those of one name that's given twice.
11. The order of lines and files never changes a report.
12. No name in a report is cut short.

## Other rules
**Input**
- Lines end in LF or CR LF, and a file may begin with a byte-order mark.
- In a run that states its count, even a file with no checks must be empty or end its last line. One that has only a byte-order mark isn't empty.
- Every check's clock must be defined, even if it's waived, and a waived check counts toward `checks N`.
- Names and patterns are UTF-8, have no spaces and don't start with `#`. Capitals matter.
- Periods, cycle counts and the N of `checks N` are at least 1. Times may be negative. A number, slack or total that doesn't fit in a signed 64-bit integer is an error. A waived check has no slack, so only its own numbers have to fit.
- A false path may be repeated. So may a clock, a multicycle or a `checks` line, with the same number. Another number is an error, even for a multicycle that matches no check.
- Each check line counts, even if it repeats another, since two paths can share their start and end.
- A line is left out whatever its clock is, even one that isn't defined. If no check remains, the verdict is that there are no checks. A line that isn't UTF-8 or has a bare CR is never left out, and stops the run.

**Exceptions**
- A `*` can't be escaped, so an exception for a name that has one matches other names too. It matches `/` as well. In a check or a clock's name, it's an ordinary character.
- Patterns that are spelled differently, such as `a*` and `a**`, are different exceptions even if they match the same names. Neither is narrower, and each has its row.
- An exception applies under every clock. One check is enough to match it, whether setup or hold, timed or waived, and even if a narrower multicycle decides it.
- Multicycles that overlap with different counts are harmless if they decide no timed check together.

**Files**
- Two names are the same file if they lead to the same device and inode when the later one is opened, or once the last file has been read. That goes for pipes, devices and empty files too. A copy is a different file, and so is one that's given a removed file's inode.
- A name that can no longer be followed, through a loop of links or a folder that's been shut, has changed. New permissions on the file itself, or a new link to it, are no change. Pipes and devices aren't checked for changes.
- A pipe's name that's given twice is refused, even if it's replaced in between.
- A file that standard input is redirected from mustn't change while it's read. If it's partly read already, the report is of what remained unread.

**The report**
- Endpoints with the same worst slack are ranked by total, then by name, then by clock.
- Clocks are listed by name, including those with no checks.
- A waived check isn't in the endpoint or clock tables, and the verdict's other numbers are of timed checks.
- The exception table has multicycles first, and each kind is sorted by start and then end, in byte order. One check may count in several rows.
- Warnings are sorted by the text that they show, so a control character sorts as the U+FFFD that replaces it. Multicycles come before false paths, and the count of lines left out comes last. `--strict` names every unmatched exception in the same way, whether the checks pass or fail.
- A name or pattern that's wider than 300 columns doesn't count toward its column's width. It's printed with no padding, and the rest of its row follows after two spaces, padded as usual.
- A name's width is that of the text that's shown, in terminal columns, so a Chinese character counts as two and a combining accent as none.

**Errors**
- Of the errors that stop a run, only the first is reported. Of several names that have changed, it gives the first. A file that stops in the middle of a line comes before a wrong count, and of counts that differ, it names the first that's wrong.
- If a check's narrowest multicycles disagree, the error gives the check's file and line, and names the first of them by start and then end, and the first that has another count. An undefined clock comes before that.
- Lines that were left out are named even if another error then stops the run, and before it. A line that can't be understood, or a definition that conflicts, stops the reading, so no line after it is named.
