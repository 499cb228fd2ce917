# What every script here begins with. This has no #! line, so that it isn't run as a test itself.
set -eu
export LC_ALL=C

# Runs a command, and keeps its output in the file out, its errors in the file errors, and its exit
# code in $code.
capture() {
  last_run=$*
  code=0
  "$@" > out 2> errors || code=$?
}

# Ends the script, with what was expected and the end of what the last run gave.
fail_expecting() {
  echo "$last_run: expected $1, but it exited with $code after this:"
  tail -n 5 out errors
  exit 1
}

expect_code() { [ "$code" = "$1" ] || fail_expecting "exit code $1"; }

# expect_exit CODE COMMAND...
expect_exit() {
  wanted=$1
  shift
  capture "$@"
  expect_code "$wanted"
}

expect_verdict() { [ "$(tail -n 1 out)" = "$1" ] || fail_expecting "the verdict $1"; }

# The last run has to have given this error and no report.
expect_error() {
  expect_code 2
  [ ! -s out ] && [ "$(cat errors)" = "slack: $1" ] || fail_expecting "just the error $1"
}

# Compares standard input with a file, apart from the padding of its tables.
expect_rows() { tr -s ' ' | diff "$1" - > differences || { head -n 20 differences; exit 1; }; }

# Runs a command with its standard error going through a pipe whose reader is slow to start.
with_slow_reader() {
  rm -f slow_errors
  mkfifo slow_errors
  { sleep 1; cat; } < slow_errors >&2 &
  status=0
  "$@" 2> slow_errors || status=$?
  wait $!
  return $status
}
