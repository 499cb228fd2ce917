#!/bin/sh
# Runs $PROGRAM on a file that keeps being overwritten, both by its name and as standard input.
# The file always has a failing check, at its start or at its end, so no run may pass.
. "$(dirname "$0")/helpers.sh"

padding=30000000
{
  echo '# title'
  echo 'setup core a b 100 950'
  printf '#'
  head -c $padding /dev/zero | tr '\0' x
  printf '\nsetup core a b 999 950\nclock core 1000\n'
} > run

# Where the two arrival times are.
first=23
last=$((first + 23 + 1 + padding + 1))

set_arrival() { printf %s "$2" | dd of=run bs=1 seek="$1" conv=notrunc 2> /dev/null; }

# Moves the failure from one check to the other.
move() {
  set_arrival "$2" 999
  set_arrival "$1" 100
  sleep 0.02
}

# Runs a command, which has to find a failing check or say that the file changed.
expect_no_pass() {
  capture "$@"
  case "$code $(cat out errors | tail -n 1)" in
    '1 FAIL: '[12]' of 2 checks failed'* | '2 slack: '*'it has changed since it was read') ;;
    *) fail_expecting 'a failing check, or an error that the file changed' ;;
  esac
}

touch writing
trap 'rm writing; wait' EXIT
while [ -e writing ]; do
  move $last $first
  move $first $last
done &

for _ in $(seq 20); do
  expect_no_pass "$PROGRAM" run
  expect_no_pass "$PROGRAM" < run
  { read -r _; expect_no_pass "$PROGRAM"; } < run
  expect_no_pass "$PROGRAM" <> run
done
