#!/bin/sh
# Runs $PROGRAM on 100,000 failing endpoints, with and without one whose name is very long. That one
# has to add only its own row to the report.
. "$(dirname "$0")/helpers.sh"

awk 'BEGIN { print "clock c 1000"; for (n = 0; n < 100000; n++) print "setup c a q" n, 990, 950 }' > short
long=$(head -c 3000 /dev/zero | tr '\0' x)
echo "setup c a $long 990 950" > long
expect_exit 1 "$PROGRAM" short
grep '^q' out > expected
expect_exit 1 "$PROGRAM" short long
[ "$(wc -c < out)" -le 10000000 ]
grep '^q' out | cmp - expected
grep -qx "$long  c      setup     -40     -40        1       1" out
