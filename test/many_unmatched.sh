#!/bin/sh
# Runs $PROGRAM with --strict on 100,000 multicycles that match no check. Each has to be named, even
# to a reader that's slow to start.
. "$(dirname "$0")/helpers.sh"

awk 'BEGIN { for (n = 0; n < 100000; n++) print "multicycle a z" n, 2 }' > unmatched
expect_exit 2 with_slow_reader "$PROGRAM" --strict unmatched
[ ! -s out ]
awk '{ print "slack: no check matches the multicycle exception from", $2, "to", $3 }' unmatched |
  sort | cmp - errors
