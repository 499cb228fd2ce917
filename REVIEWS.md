# Reviews

## 2027-01-07, at c314810
One bug was found, in reading standard input. None was found in slacks, totals, patterns or `--keep-going`.

### Bug: a file that's overwritten while it's read as standard input can pass
This happens if the script has already read some of the file, such as a title line, or has it open for writing too, as with `slack <> run`.

**Input.** The file below has a failing check at every moment, at its start or its end or both.

    { echo '# title'; echo 'setup c a b 100 950'
      yes 'setup c a q 100 950' | head -n 2000000
      echo 'setup c a b 999 950'; echo 'clock c 1000'; echo 'checks 2000002'; } > run
    put() { printf $2 | dd of=run bs=1 seek=$1 conv=notrunc status=none; }
    move() { put $1 999; put $2 100; sleep 0.02; }
    for i in $(seq 300); do move 20 40000040; move 40000040 20; done &
    for i in $(seq 20); do { read -r title; tmp/main; } < run | tail -n 1; done; wait

**The right answer** is a FAIL, or an error that the file changed. NOTES.md says "A file that changes while it's being read is an error, and so is one that standard input is redirected from", and excepts only pipes. Its rule 6 says that a design never passes while a timed check fails.

**What it did.** 2 of the 20 runs printed `PASS: 0 of 2000002 checks failed`, with no warning, and none said that the file had changed. With `tmp/main <> run`, 9 of 20 passed. With plain `tmp/main < run`, 16 were refused and 4 failed, as they should. test/overwritten.sh shows it too, if its `< run` is changed to `<> run`.

### For the owner to decide
Each of these was seen, and breaks no written rule. Clock `c` has a period of 1000. The first wasn't written down before, and the rest are gaps that README.md or NOTES.md names.

1. **Should a change to a file that has already been read be an error?** A rerun that lands between two files mixes two runs. The old run had `setup c a z 900 950` in one file and `hold c a z 20 30` in another, and the new one had arrivals of 990 and 40. Both runs fail. With both files rewritten after the first was read, the verdict was PASS, even with `checks 2`.
2. **Is size and modification time enough to notice a change?** An overwrite of the same size that put the time back, during the read, gave PASS for two runs that both fail. So did `cat run | slack` on a file that was being overwritten.
3. **Should the `checks` line be required?** Without it, `hold c a z 20 30` cut to `hold c a z 20 3` passes. So does `slack clocks good bad > bad`, where the shell empties the file of failures, and a copy of a file doubles TNS. Even with it, the cut line passes if it comes through `sort`.
4. **Should a lost exception be caught?** `hold c a z 100 30` misses by 930 ps under `multicycle a z 2`. If that line is lost, the run passes with no warning, even with `checks 1` and `--strict`. If it's misspelled, the run passes with a warning, unless `--strict` is given.
5. **Should a multicycle with no `*` show in the report when it overrides a pattern?** The same hold check fails under `multicycle * * 2`. Add `multicycle a z 1` and it passes, and the only trace is one check fewer in the pattern's row. A false path that's too wide passes real failures too, but has its row and its waived count.
6. **Should a bad line on a false path keep a run from passing?** A timing tool is likely to write `INF` for just such paths. With `falsepath cfg *`, `hold c cfg z INF 30` and `--keep-going`, a run whose other checks pass exits with 1, and warns that the false path matches nothing. With `--strict` too, there's no report. This belongs with the open question in NOTES.md.
7. **Should a ledger remember a check that it refused?** A library caller that catches the refusal of a failing check with a misspelled clock, and carries on, gets true from `meets_timing`.

### What was tried
- 12,000 random runs against a separate model that was written from README.md, comparing the whole report, the exit code and the lines named as left out. They had overlapping patterns, ties, 64-bit extremes, bad lines, counts, both options, CR LF, byte-order marks and two shuffled files. All agreed.
- Odd text: signs, hex and decimals as times, control characters, wide characters, 1,500-byte names, UTF-16, trailing NULs, and a report fed back in. A CR at either end of a line, and a comment that isn't UTF-8, are accepted, which does no harm.
- Files: links, named pipes, a folder, odd names, 20,000 files, closed or full output, and a slow reader of two million errors.
- Size: two million each of checks, endpoints, exact exceptions and bad lines, 200 patterns, and 300,000 clocks, each in about 5 seconds or less. A 4.5 GB run took 10 seconds.
- README.md's library example, which prints what it says.

## 2027-01-07, a second review, at 74f9db0
One small bug was found. It refuses a good run, and gives no wrong verdict. The code hasn't changed since the review above, so that one's bug and questions still stand.

### Bug: two different files are refused as one file that's named twice
This happens if both are replaced during a run by writing a new file and renaming it, as a sync tool does, even with the same text. It was seen on ext4.

**Input.** The named pipe only holds the run up between `a` and `b`, as a large file would.

    echo 'clock c 1000' > a; echo 'setup c a z 900 950' > b; mkfifo slow
    { sleep 1; for f in a b; do cp $f new; mv new $f; done; : > slow; } &
    tmp/main a slow b

**The right answer** is `PASS: 0 of 1 check failed`. At no moment do `a` and `b` lead to the same file, and neither changes while it's read. NOTES.md says "A copy is a different file, and so is one that takes over a name between two reads". Its sentence before that, on device and inode, would allow the refusal, so the two disagree here. But the error is untrue either way, and sends the user looking for a link that isn't there.

**What it did.** `slack: b: this file is already named as a`, and no report, in 5 of 5 runs. With a 400 MB file of checks in place of the pipe, and the files replaced 30 ms in, it was 10 of 10.

### For the owner to decide
Each of these was seen. They're numbered on from the list above.

8. **Should the same name, given twice, always be an error?** `slack a slow a`, with `a` replaced by a copy between its two reads, counts its one check twice and passes, even with `checks 2`. NOTES.md allows that, as a different file. A run also passes if a copy of a passing file makes up the count for a lost one, a gap that README.md names.
9. **Does question 2's answer change, now that no one has to put the time back?** A writer that has the file mapped into memory can change it and leave its time alone. The first review's file, which has a failing check at every moment, was overwritten that way and given by name. 12 of 40 runs passed, and none was refused. Plain writes, truncating and renaming gave no PASS in 40 runs each.
10. **Should piped input be ignored in silence when a file is named?** `cat bad | slack good` and `slack good < bad` both pass, and `-` isn't accepted for standard input. Naming `/dev/stdin` works. A `checks` line would catch the slip.
11. **Should README.md warn that `cat` can lose an exception?** If one file ends in `# end` with no LF, and the next begins with `multicycle a z 2`, `cat` makes that part of the comment. `hold c a z 100 30` then passes, even with `checks 1` and `--strict`. Naming the two files is refused, as it should be. README.md advises against pipes only for a cut line.
12. **Is the speed with long names good enough?** README.md gives 2 to 3 seconds for two million checks with 200 patterns, and 14 at worst. With hierarchical names of about 280 bytes, the release took 10 seconds for patterns like `*/u_lsu_fifo/* *`, and 22 for ones like `*lsu*bank*ecc* *_lsu_*`, though few patterns match any one check. Also, every row is padded to the longest name, so one 3,000-byte endpoint among a million that fail made a 2.9 GB report, and took 9 GB of memory.

### What was tried
- The release build, on 2,000 random runs with up to 260 multicycles and names of up to 300 bytes that nearly match. Its exception table, design totals and exit code agreed with a separate model. With those runs damaged at random, it never panicked or printed a report with an error, and it agreed with tmp/main.
- Standard input as a terminal, a socket, a non-blocking pipe, a folder or closed, and a hang-up, a reset or one of eleven signals partway through it. None gave a verdict on part of the input.
- Closed or full standard error, both outputs sent to one file, misspelled options, and limits on open files, stack, file size and memory. Running out of memory exits with 102, so it can't be taken for a verdict.
- Size: two million unused false paths, with and without `--strict`, two million endpoints whose slacks rise and then fall, and names of millions of combining characters, each in about 5 seconds or less.
- The library, on 500,000 paths with known slacks, with refused checks among them and the totals read after each path. Also empty names, a copied ledger, and adding to one that had left a line out. All were right.
