#!/bin/sh
# Runs a million checks on 200,000 endpoints and 200 clocks through $PROGRAM, and compares every
# row of its report with what awk works out.
. "$(dirname "$0")/helpers.sh"

# Writes the input, and the unsorted rows and the verdict that it should give.
awk '
function count(group, slack) {
  checks[group]++
  if (slack >= 0) return
  failing[group]++
  total[group] += slack
  if (slack < worst[group]) worst[group] = slack
}

function numbers(group) {
  return sprintf("%d %d %d %d", worst[group], total[group], failing[group], checks[group])
}

function print_totals(name, file) {
  print name, "setup", numbers(name " setup") > file
  print name, "hold", numbers(name " hold") > file
  print name, "both", numbers(name " both") > file
}

function endpoint_name(end) { return "top/u" int(end / 32) "/q_reg[" end % 32 "]" }

BEGIN {
  print "checks 1000000"
  for (c = 0; c < 200; c++) print "clock clk" c, 500 + 100 * (c % 8)
  for (n = 0; n < 1000000; n++) {
    end = n % 200000
    clock = "clk" end % 200
    period = 500 + 100 * (end % 8)
    route = "top/from_" n " " endpoint_name(end)
    cycles = n % 97 == 0 ? 1 + n % 4 : 0
    if (cycles) print "multicycle", route, cycles
    arrival = n * 7919 % 1009
    if (n % 3) {
      kind = "setup"
      print kind, clock, route, arrival, period - 40
      slack = period - 40 + cycles * period - arrival
    } else {
      kind = "hold"
      print kind, clock, route, arrival, 30
      slack = arrival - 30 - (cycles ? cycles - 1 : 0) * period
    }
    count(end, slack)
    count(clock " " kind, slack)
    count(clock " both", slack)
    count("all clocks " kind, slack)
    count("all clocks both", slack)
    if (slack < 0) fails[end] = fails[end] == "" || fails[end] == kind ? kind : "both"
  }

  for (end in fails) {
    print endpoint_name(end), "clk" end % 200, fails[end], numbers(end) > "endpoints"
    endpoints++
  }
  for (c = 0; c < 200; c++) print_totals("clk" c, "clocks")
  print_totals("all clocks", "design")
  all = "all clocks both"
  printf "FAIL: %d of 1000000 checks failed at %d endpoints, WNS %d ps, TNS %d ps\n",
    failing[all], endpoints, worst[all], total[all] > "verdict"
}' > in

{
  echo 'Endpoint Clock Fails WNS ps TNS ps Failing Checks'
  sort -k4,4n -k5,5n -k1,1 endpoints
  echo
  echo 'Clock Kind WNS ps TNS ps Failing Checks'
  sort -s -k1,1 clocks
  cat design
  echo
  cat verdict
} > expected

expect_exit 1 "$PROGRAM" --strict in
expect_rows expected < out
