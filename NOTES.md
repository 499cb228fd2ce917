# Notes

## Rules that must always hold
1. A multicycle exception of N moves the setup edge N periods later and the hold edge N − 1, never the same amount. It moves no other path.
2. An endpoint's total is the sum of its failing checks. A passing check never adds to a total.
3. A clock's total is the sum of its endpoints' totals, and the design's is the sum of its clocks'.
4. An endpoint's worst slack is never greater than the slack of any one of its checks.
5. Every failing endpoint is listed once, and the one that misses by most comes first.
6. A design never passes while a check fails, or because a check was skipped.
7. A run that states its count gets a verdict only if it has exactly that many checks, and no file of it stops in the middle of a line.
8. No file's checks are counted twice.
9. With `--strict`, a run gets a verdict only if every exception matches a check.

## Other rules
- A slack of exactly 0 passes.
- Names are matched exactly, with no wildcards. They're UTF-8, have no spaces and don't start with `#`.
- An exception applies to its path under every clock. One check on that path, setup or hold, is enough to match it.
- A clock or an exception may be repeated with the same number. Another number is an error.
- Each check line counts, even if it repeats another, since two paths can share their start and end.
- An endpoint that several clocks capture is totaled, listed and counted once for each.
- Endpoints with the same worst slack are ranked by total, then by name, then by clock.
- Clocks are listed by name, including those with no checks.
- Periods and cycle counts are at least 1. Times may be negative. A number, slack or total that doesn't fit in a signed 64-bit integer is an error.
- Lines end in LF or CR LF, and a file may begin with a byte-order mark.
- A file that has only a byte-order mark isn't empty, so a run that states its count refuses it.
- Only the first error is reported. A file that stops in the middle of a line comes before a wrong count, and of counts that differ, the error names the first that's wrong.
- A file that changes while it's being read is an error, and so is one that standard input is redirected from. A change is noticed by the file's size and modification time, so a pipe has no such check.
- Two names are the same file if they have the same device and inode when they're opened. That goes for pipes, devices and empty files too. A copy is a different file, and so is one that takes over a name between two reads.
