#!/bin/sh
# Kills a run in the middle of its commits. Only the one in progress may be saved but not reported.
set -e
. "$(dirname "$0")/checks.sh"

echo 'create t rows 1 page 1 value 0' | "$PROGRAM" run db - > out
awk 'BEGIN { for (n = 0; n < 100000; n++) print "a: update t add 1\na: commit" }' > script

start_run db script out
wait_until '[ "$(wc -c < db/log)" -gt 100000 ]'
kill_run

reported=$(grep -c 'a committed$' out || true)
"$PROGRAM" dump db > rows
expect_line "^t 1 ($reported|$((reported + 1)))\$" rows

# A run whose transcript can't be written stops at the first commit.
if [ -c /dev/full ]; then
  saved=$(cut -d ' ' -f 3 rows)
  code=0
  "$PROGRAM" run db script > /dev/full 2> err || code=$?
  echo "exit code $code" >> err
  expect_line '^exit code 1$' err
  "$PROGRAM" dump db > rows
  expect_line "^t 1 $((saved + 1))\$" rows
fi
