#!/bin/sh
# Tries the built program, $PROGRAM, on real files, pipes and devices.
set -eu

# Runs a command, saves what it prints in the file out, and checks its exit code.
expect_exit() {
  expected=$1
  shift
  code=0
  "$@" > out || code=$?
  [ "$code" = "$expected" ] || { echo "$*: expected exit code $expected, but got $code"; exit 1; }
}

printf 'clock core 1000\nsetup core a b 1500 950\n' > run
printf 'multicycle a b 2\n' > exceptions

expect_exit 1 "$PROGRAM" run
grep -qx 'FAIL: 1 of 1 check failed at 1 endpoint, WNS -550 ps, TNS -550 ps' out
expect_exit 0 sh -c 'cat run exceptions | "$PROGRAM"'
grep -qx 'PASS: 0 of 1 check failed' out
expect_exit 1 "$PROGRAM" < run
grep -qx 'FAIL: 1 of 1 check failed at 1 endpoint, WNS -550 ps, TNS -550 ps' out

# Of a file that's partly read, the report is of the rest, even if the file no longer has a name.
{ echo 'A title'; cat run; } > titled
for opening in '< titled' '<> titled' '< titled; rm titled'; do
  expect_exit 1 sh -c "exec $opening"'; read -r _; "$PROGRAM"'
  grep -qx 'FAIL: 1 of 1 check failed at 1 endpoint, WNS -550 ps, TNS -550 ps' out
done

# A pipe is written while it's read, and that's no reason to refuse it.
mkfifo pipe
{ cat run; sleep 0.1; cat exceptions; } > pipe &
expect_exit 0 "$PROGRAM" pipe
grep -qx 'PASS: 0 of 1 check failed' out
{ cat run; sleep 0.1; cat exceptions; } > pipe &
expect_exit 0 "$PROGRAM" < pipe
grep -qx 'PASS: 0 of 1 check failed' out

# One file is refused under any two names. A pipe is refused without waiting for a second writer.
ln -s run symlink
ln run hard-link
for name in run "$PWD/run" symlink hard-link /dev/stdin; do
  expect_exit 2 "$PROGRAM" run exceptions "$name" < run 2> errors
  [ ! -s out ]
  grep -qxF "slack: $name: this file is already named as run" errors
done
cat run > pipe &
expect_exit 2 "$PROGRAM" pipe ./pipe

# Two pipes with the same text each count.
mkfifo other-pipe
cat run > pipe &
cat run > other-pipe &
expect_exit 1 "$PROGRAM" pipe other-pipe
grep -qx 'FAIL: 2 of 2 checks failed at 1 endpoint, WNS -550 ps, TNS -1100 ps' out

expect_exit 2 "$PROGRAM" run missing
expect_exit 2 "$PROGRAM" .

# A passing run whose report is lost doesn't exit with 0.
[ ! -c /dev/full ] || expect_exit 2 sh -c '"$PROGRAM" run exceptions > /dev/full'
