#!/bin/sh
# Runs $PROGRAM on a pattern with a million stars in a row, and on one whose stars could each go in
# many places. Neither may stall the run.
. "$(dirname "$0")/helpers.sh"

awk '
function repeated(text, size) {
  while (length(text) < size) text = text text
  return substr(text, 1, size)
}

BEGIN {
  print "clock core 1000"
  print "multicycle", repeated("*", 1000000) "a", "*", 2
  print "falsepath", repeated("*a", 60) "*b*", "*"
  name = repeated("a", 100)
  for (n = 0; n < 200000; n++) print "setup core", name, "q 2000 0"
  print "setup core", name "b", "q 2000 0"
}' > in
expect_exit 0 timeout 60 "$PROGRAM" --strict in
expect_verdict 'PASS: 0 of 200000 checks failed, 1 waived'
