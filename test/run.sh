#!/bin/sh
# Tries the built program, $PROGRAM, on real files, pipes and devices.
set -eu

# Runs a command, saves what it prints in the file out, and checks its exit code.
expect_exit() {
  expected=$1
  shift
  code=0
  "$@" > out || code=$?
  [ "$code" = "$expected" ] || { echo "$*: expected exit code $expected, but got $code"; exit 1; }
}

printf 'clock core 1000\nsetup core a b 1500 950\n' > run
printf 'multicycle a b 2\n' > exceptions

expect_exit 1 "$PROGRAM" run
grep -qx 'FAIL: 1 of 1 check failed at 1 endpoint, WNS -550 ps, TNS -550 ps' out
expect_exit 0 sh -c 'cat run exceptions | "$PROGRAM"'
grep -qx 'PASS: 0 of 1 check failed' out
expect_exit 1 "$PROGRAM" < run
grep -qx 'FAIL: 1 of 1 check failed at 1 endpoint, WNS -550 ps, TNS -550 ps' out

# A pipe is written while it's read, and that's no reason to refuse it.
mkfifo pipe
{ cat run; sleep 0.1; cat exceptions; } > pipe &
expect_exit 0 "$PROGRAM" pipe
grep -qx 'PASS: 0 of 1 check failed' out

expect_exit 2 "$PROGRAM" run missing
expect_exit 2 "$PROGRAM" .

# A passing run whose report is lost doesn't exit with 0.
[ ! -c /dev/full ] || expect_exit 2 sh -c '"$PROGRAM" run exceptions > /dev/full'
