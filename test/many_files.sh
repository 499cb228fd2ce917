#!/bin/sh
# Runs $PROGRAM on 20,000 files, which is far more than it may have open at once.
. "$(dirname "$0")/helpers.sh"

mkdir many
awk 'BEGIN {
  for (n = 0; n < 20000; n++) { file = "many/" n; print "setup c a q" n, 900, 950 > file; close(file) }
}'
printf 'clock c 1000\nchecks 20000\n' > design
ulimit -n 64
expect_exit 0 "$PROGRAM" design many/*
expect_verdict 'PASS: 0 of 20000 checks failed'
