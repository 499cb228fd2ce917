#!/bin/sh
# Runs two million checks with 200 patterns through $PROGRAM, and compares its exception table and
# its verdict with what awk works out from the numbers in the names.
. "$(dirname "$0")/helpers.sh"

# Each of 66 blocks has a multicycle, a narrower one for its divider, and a false path.
awk '
BEGIN {
  print "checks 2000000\nclock core 1000\nmulticycle top/* * 1\nfalsepath * *_reg[31]"
  for (b = 0; b < 66; b++) {
    print "multicycle top/*/blk" b "/* * 2"
    print "multicycle top/*/blk" b "/div* *_reg[*] 3"
    print "falsepath */blk" b "/cfg* *"
  }

  split("add div cfg mul ram", units)
  for (n = 0; n < 2000000; n++) {
    block = n % 71
    unit = units[1 + n % 5]
    arrival = n * 7919 % 2003
    print "setup core top/cluster" n % 7 "/blk" block "/" unit "_" n, "top/q" n % 9 "_reg[" n % 32 "]", arrival, 0

    is_config = block < 66 && unit == "cfg"
    if (is_config) reach["falsepath */blk" block "/cfg* * -"]++
    if (n % 32 == 31) reach["falsepath * *_reg[31] -"]++
    if (is_config || n % 32 == 31) { waived++; continue }

    cycles = block >= 66 ? 1 : unit == "div" ? 3 : 2
    if (cycles == 1) reach["multicycle top/* * 1"]++
    if (cycles == 2) reach["multicycle top/*/blk" block "/* * 2"]++
    if (cycles == 3) reach["multicycle top/*/blk" block "/div* *_reg[*] 3"]++
    slack = cycles * 1000 - arrival
    if (slack >= 0) continue
    failing++
    total += slack
    if (slack < worst) worst = slack
    if (!seen[n % 288]++) endpoints++
  }

  for (row in reach) print row, reach[row] > "rows"
  printf "FAIL: %d of %d checks failed at %d endpoints, WNS %d ps, TNS %d ps, %d waived\n",
    failing, 2000000 - waived, endpoints, worst, total, waived > "verdict"
}' > in

{
  echo 'Exception Start End Cycles Checks'
  sort -k1,1r -k2,2 -k3,3 rows
  echo
  cat verdict
} > expected

# The time limit only has to catch a stall.
expect_exit 1 timeout 60 "$PROGRAM" --strict in
sed -n '/^Exception/,$p' out | expect_rows expected
