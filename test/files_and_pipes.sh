#!/bin/sh
# Tries the built program, $PROGRAM, on real files, pipes and devices.
. "$(dirname "$0")/helpers.sh"

printf 'clock core 1000\nsetup core a b 1500 950\n' > run
printf 'multicycle a b 2\n' > exceptions

expect_exit 1 "$PROGRAM" run
expect_verdict 'FAIL: 1 of 1 check failed at 1 endpoint, WNS -550 ps, TNS -550 ps'
expect_exit 0 sh -c 'cat run exceptions | "$PROGRAM"'
expect_verdict 'PASS: 0 of 1 check failed'
expect_exit 1 "$PROGRAM" < run
expect_verdict 'FAIL: 1 of 1 check failed at 1 endpoint, WNS -550 ps, TNS -550 ps'

# Of a file that's partly read, the report is of the rest, even if the file no longer has a name.
{ echo 'A title'; cat run; } > titled
for opening in '< titled' '<> titled' '< titled; rm titled'; do
  expect_exit 1 sh -c "exec $opening"'; read -r _; "$PROGRAM"'
  expect_verdict 'FAIL: 1 of 1 check failed at 1 endpoint, WNS -550 ps, TNS -550 ps'
done

# A pipe is written while it's read, and that's no reason to refuse it.
mkfifo pipe
{ cat run; sleep 0.1; cat exceptions; } > pipe &
expect_exit 0 "$PROGRAM" pipe
expect_verdict 'PASS: 0 of 1 check failed'
{ cat run; sleep 0.1; cat exceptions; } > pipe &
expect_exit 0 "$PROGRAM" < pipe
expect_verdict 'PASS: 0 of 1 check failed'

# One file is refused under any two names. A pipe is refused without waiting for a second writer.
ln -s run symlink
ln run hard-link
for name in run "$PWD/run" symlink hard-link /dev/stdin; do
  capture "$PROGRAM" run exceptions "$name" < run
  expect_error "$name: this file is already named as run"
done
cat run > pipe &
expect_exit 2 "$PROGRAM" pipe ./pipe

# Two pipes with the same text each count.
mkfifo other-pipe
cat run > pipe &
cat run > other-pipe &
expect_exit 1 "$PROGRAM" pipe other-pipe
expect_verdict 'FAIL: 2 of 2 checks failed at 1 endpoint, WNS -550 ps, TNS -1100 ps'

expect_exit 2 "$PROGRAM" run missing
expect_exit 2 "$PROGRAM" .

# A passing run whose report is lost doesn't exit with 0.
[ ! -c /dev/full ] || expect_exit 2 sh -c '"$PROGRAM" run exceptions > /dev/full'
