#!/bin/sh
# Runs a million checks on 200,000 endpoints through $PROGRAM, and compares its verdict with awk's.
set -eu

awk 'BEGIN {
  for (c = 0; c < 8; c++) print "clock clk" c, 500 + 100 * c
  for (n = 0; n < 1000000; n++) {
    end = n % 200000
    period = 500 + 100 * (end % 8)
    cycles = n % 97 == 0 ? 1 + n % 4 : 0
    if (cycles) print "multicycle top/from_" n, "top/to_" end, cycles
    arrival = n * 7919 % 1009
    if (n % 3) {
      print "setup clk" end % 8, "top/from_" n, "top/to_" end, arrival, period - 40
      slack = period - 40 + cycles * period - arrival
    } else {
      print "hold clk" end % 8, "top/from_" n, "top/to_" end, arrival, 30
      slack = arrival - 30 - (cycles ? cycles - 1 : 0) * period
    }
    if (slack < 0) {
      failing++
      total += slack
      if (slack < worst) worst = slack
      if (!seen[end]++) endpoints++
    }
  }
  printf "FAIL: %d of 1000000 checks failed at %d endpoints, WNS %d ps, TNS %d ps\n",
    failing, endpoints, worst, total > "expected"
}' > in

code=0
"$PROGRAM" in > out || code=$?
[ "$code" = 1 ]
tail -n 1 out | diff expected -

# The endpoints are ranked by their worst slack.
awk '/^top/ { print $4 }' out | sort -c -n
