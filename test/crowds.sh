#!/bin/sh
# Runs scripts in which many sessions are open at once. Each takes a few seconds at most.
set -e
. "$(dirname "$0")/checks.sh"

# Runs the script that the awk statements $3 print, and expects the line "transactions: $2".
crowd() {
  echo "$1" >&2
  rm -rf db
  awk "function each(count, statement, step, offset) {
    for (n = 1; n <= count; n++) printf \"s%d: \" statement \"\\n\", n, n * step + offset
  }
  BEGIN { print \"create t rows 400000 page 8 value 0\"; $3 }" > script
  timeout 30 "$PROGRAM" run db script --budget "${4:-1000}" > out || echo "exit code $?" >> out
  expect_line "^transactions: $2\$" out
}

crowd 'twice as many sessions as locks' '2000 committed, 0 rolled back' '
  each(2000, "update t %d add 1", 1); each(2000, "commit")'

crowd 'each holder needs a second lock' '999 committed, 1 rolled back' '
  each(1000, "update t %d add 1", 8); each(1000, "update t %d add 1", 8, 8000); each(1000, "commit")'

crowd 'one deadlock over memory after another' '[0-9]+ committed, [0-9]{3} rolled back' '
  for (part = 0; part < 3; part++) each(1000, "update t %d add 1", 8, part * 8000)
  each(1000, "commit")'

crowd 'each session waits for the next' '900 committed, 0 rolled back' '
  each(900, "update t %d add 1", 1); each(900, "update t %d add 1", 1, 1); each(900, "commit")'

crowd 'all wait for one row' '1500 committed, 0 rolled back' '
  each(1500, "update t %d add 1", 0, 1); each(1500, "commit")'

crowd 'a long scan among many open sessions' '20001 committed, 0 rolled back' '
  each(20000, "scan t %d", 1); print "big: scan t\nbig: commit"; each(20000, "commit")' 500000

crowd 'short transactions beside one with many locks' '30001 committed, 0 rolled back' '
  print "big: scan t"; each(30000, "commit"); print "big: commit"' 500000
