#!/bin/sh
# Retries at full size. Each run takes a few seconds at most.
set -e
. "$(dirname "$0")/checks.sh"

# 20 tellers take turns at 600 transfers among 200 accounts. `expected` gets the rows as they'd be
# if each transfer were saved just once.
awk 'function account() { seed = seed * 16807 % 2147483647; return 1 + seed % 200 }
BEGIN {
  seed = 1
  print "create t rows 200 page 8 value 0"
  for (round = 1; round <= 30; round++) {
    for (sign = -1; sign <= 1; sign += 2) {
      for (teller = 1; teller <= 20; teller++) {
        row = account()
        balance[row] += sign * teller
        print "t" teller ": update t " row " add " sign * teller
      }
    }
    for (teller = 1; teller <= 20; teller++) print "t" teller ": commit"
  }
  for (row = 1; row <= 200; row++) print "t", row, balance[row] + 0 > "expected"
}' > script

for budget in 1000 6; do
  rm -rf db
  "$PROGRAM" run db script --budget "$budget" --retries 1000000 > out
  expect_line '^transactions: 600 committed, 0 rolled back$' out
  expect_line '^retries: [1-9][0-9]*, and 0 gave up$' out
  "$PROGRAM" dump db | diff expected -
done

# Half of 1,000 sessions are victims of one deadlock over memory after another.
awk 'BEGIN {
  print "create u rows 24000 page 8 value 0"
  for (n = 0; n < 3000; n++) print "s" n % 1000 ": update u " n * 8 + 1 " add 1"
  for (n = 0; n < 1000; n++) print "s" n ": commit"
}' | timeout 60 "$PROGRAM" run db - --retries 1000000 > out
expect_line 'will retry after 999 others$' out
expect_line '^transactions: 1000 committed, 0 rolled back$' out

# The victim has written nearly ten million rows, and the retry sees none of that.
"$PROGRAM" run db - --retries 1 > out <<END
create v rows 10000000 page 64 value 1
small: update v 10000000 add 5
big: update v add 1
big: commit
small: scan v 1
small: commit
check: scan v
END
expect_line 'big begins retry 1 of 1$' out
expect_line 'check scanned 10,000,000 rows of v, sum 20000005 ' out
