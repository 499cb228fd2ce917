#!/bin/sh
# Runs two million checks through $PROGRAM with --keep-going, when three of them are bad and when
# half are. Each bad line has to be named, and the report has to be that of the other lines.
. "$(dirname "$0")/helpers.sh"

printf 'clock core 1000\nmulticycle top/d1* * 2\nfalsepath * top/q7\n' > design
echo 'checks 2000000' > count

for every in 666666 2; do
  awk -v every=$every '
  BEGIN {
    for (n = 1; n <= 2000000; n++) {
      path = "setup core top/d" n " top/q" n % 1001
      if (n % every) {
        print path, n % 1009, 950
        print path, n % 1009, 950 > "good"
      } else {
        print path, "INF", 950
        print "slack: in:" n ": a time must be a whole number of picoseconds that fits in 64 bits" > "named"
      }
    }
  }' > in

  expect_exit 1 "$PROGRAM" design good
  {
    sed '$d' out
    printf 'Warning: %d lines were left out\n\n' $((2000000 / every))
    tail -n 1 out
  } > expected

  # No message is lost, even to a reader that's slow to start.
  expect_exit 1 with_slow_reader "$PROGRAM" --keep-going --strict count design in
  cmp named errors
  cmp expected out
done
