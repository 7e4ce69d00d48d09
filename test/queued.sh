#!/bin/sh
# 200 tellers queue 500 transactions each, and the first of each deadlocks with a batch job.
set -e
. "$(dirname "$0")/checks.sh"

awk 'BEGIN {
  print "create t rows 201 page 8 value 0"
  print "batch: update t 201 add 1"
  for (round = 1; round <= 500; round++) {
    for (teller = 1; teller <= 200; teller++) {
      print "t" teller ": scan t " teller
      print "t" teller ": scan t 201"
      print "t" teller ": commit"
    }
  }
  print "batch: update t 1..200 add 1"
  print "batch: commit"
}' | "$PROGRAM" run db - > out

# Each deadlock costs one transaction.
expect_line '^transactions: 99801 committed, 200 rolled back$' out
