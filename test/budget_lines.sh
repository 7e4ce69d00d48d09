#!/bin/sh
# Runs `budget` lines at full size. Each run takes a few seconds at most.
set -e
. "$(dirname "$0")/checks.sh"
most=9223372036854775807

# Half a million row locks are folded into one, and then rebuilt for a waiter.
timeout 60 "$PROGRAM" run db - > out <<END
create t rows 1000000 page 64 value 1
budget $most
night: update t by 2 add 1
budget 1000
day: update t 2 add 5
day: commit
budget $most
night: commit
budget 1
check: scan t
END
expect_line '^   4  budget is now 1000 \[1/1000 locks\]$' out
expect_line '^   5  day waits NEEDLESSLY to write t row 2' out
expect_line "^   5  SPLIT .* -> 500,000 row locks \[500000/$most locks\]\$" out
expect_line 'check scanned 1,000,000 rows of t, sum 1500005 \[1/1 locks\]$' out
expect_line "^locks: at most 500001 of $most\$" out

# 1,000 waiters for memory are let in one by one, in the order that they came.
awk 'BEGIN {
  for (n = 1; n <= 1001; n++) print "s" n ": scan t " n
  for (n = 2; n <= 1001; n++) {
    print "budget " n
    print "budget is now " n " [" n - 1 "/" n " locks]\ns" n " resumes" > "expected"
  }
}' | timeout 60 "$PROGRAM" run db - --budget 1 > out
grep -E 'budget|resumes' out | cut -c 7- | diff expected -

# 20,000 writers are in the way of each other's folds.
awk 'BEGIN {
  for (n = 0; n < 40000; n++) print "s" n % 20000 ": update t " n * 25 + 1 " add 1"
  print "budget 39999"
  for (n = 0; n < 20000; n++) print "s" n ": abort"
}' | timeout 60 "$PROGRAM" run db - --budget 40000 > out
expect_line '^40001  budget stays 40000: ' out
expect_line '^trades: 0 folds, 0 splits$' out
