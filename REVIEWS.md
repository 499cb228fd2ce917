# Reviews

## 2027-01-07, at c314810
One bug was found, in reading standard input. None was found in slacks, totals, patterns or `--keep-going`.

### Bug: a file that's overwritten while it's read as standard input can pass
This happens if the script has already read some of the file, such as a title line, or has it open for writing too, as with `slack <> run`.

**Input.** The file below has a failing check at every moment, at its start or its end or both.

    { echo '# title'; echo 'setup c a b 100 950'
      yes 'setup c a q 100 950' | head -n 2000000
      echo 'setup c a b 999 950'; echo 'clock c 1000'; echo 'checks 2000002'; } > run
    put() { printf $2 | dd of=run bs=1 seek=$1 conv=notrunc status=none; }
    move() { put $1 999; put $2 100; sleep 0.02; }
    for i in $(seq 300); do move 20 40000040; move 40000040 20; done &
    for i in $(seq 20); do { read -r title; tmp/main; } < run | tail -n 1; done; wait

**The right answer** is a FAIL, or an error that the file changed. NOTES.md says "A file that changes while it's being read is an error, and so is one that standard input is redirected from", and excepts only pipes. Its rule 6 says that a design never passes while a timed check fails.

**What it did.** 2 of the 20 runs printed `PASS: 0 of 2000002 checks failed`, with no warning, and none said that the file had changed. With `tmp/main <> run`, 9 of 20 passed. With plain `tmp/main < run`, 16 were refused and 4 failed, as they should. test/overwritten.sh shows it too, if its `< run` is changed to `<> run`.

### For the owner to decide
Each of these was seen, and breaks no written rule. Clock `c` has a period of 1000. The first wasn't written down before, and the rest are gaps that README.md or NOTES.md names.

1. **Should a change to a file that has already been read be an error?** A rerun that lands between two files mixes two runs. The old run had `setup c a z 900 950` in one file and `hold c a z 20 30` in another, and the new one had arrivals of 990 and 40. Both runs fail. With both files rewritten after the first was read, the verdict was PASS, even with `checks 2`.
2. **Is size and modification time enough to notice a change?** An overwrite of the same size that put the time back, during the read, gave PASS for two runs that both fail. So did `cat run | slack` on a file that was being overwritten.
3. **Should the `checks` line be required?** Without it, `hold c a z 20 30` cut to `hold c a z 20 3` passes. So does `slack clocks good bad > bad`, where the shell empties the file of failures, and a copy of a file doubles TNS. Even with it, the cut line passes if it comes through `sort`.
4. **Should a lost exception be caught?** `hold c a z 100 30` misses by 930 ps under `multicycle a z 2`. If that line is lost, the run passes with no warning, even with `checks 1` and `--strict`. If it's misspelled, the run passes with a warning, unless `--strict` is given.
5. **Should a multicycle with no `*` show in the report when it overrides a pattern?** The same hold check fails under `multicycle * * 2`. Add `multicycle a z 1` and it passes, and the only trace is one check fewer in the pattern's row. A false path that's too wide passes real failures too, but has its row and its waived count.
6. **Should a bad line on a false path keep a run from passing?** A timing tool is likely to write `INF` for just such paths. With `falsepath cfg *`, `hold c cfg z INF 30` and `--keep-going`, a run whose other checks pass exits with 1, and warns that the false path matches nothing. With `--strict` too, there's no report. This belongs with the open question in NOTES.md.
7. **Should a ledger remember a check that it refused?** A library caller that catches the refusal of a failing check with a misspelled clock, and carries on, gets true from `meets_timing`.

### What was tried
- 12,000 random runs against a separate model that was written from README.md, comparing the whole report, the exit code and the lines named as left out. They had overlapping patterns, ties, 64-bit extremes, bad lines, counts, both options, CR LF, byte-order marks and two shuffled files. All agreed.
- Odd text: signs, hex and decimals as times, control characters, wide characters, 1,500-byte names, UTF-16, trailing NULs, and a report fed back in. A CR at either end of a line, and a comment that isn't UTF-8, are accepted, which does no harm.
- Files: links, named pipes, a folder, odd names, 20,000 files, closed or full output, and a slow reader of two million errors.
- Size: two million each of checks, endpoints, exact exceptions and bad lines, 200 patterns, and 300,000 clocks, each in about 5 seconds or less. A 4.5 GB run took 10 seconds.
- README.md's library example, which prints what it says.
