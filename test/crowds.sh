#!/bin/sh
# Runs scripts in which many sessions are open at once. Each takes a few seconds at most.
set -e
. "$(dirname "$0")/checks.sh"

# Runs the script that the awk statements $3 print, and expects the line "transactions: $2".
crowd() {
  echo "$1" >&2
  rm -rf db
  awk "function each(count, statement, step, offset) {
    for (n = 1; n <= count; n++) printf \"s%d: \" statement \"\\n\", n, n * step + offset
  }
  BEGIN { print \"create t rows 400000 page 8 value 0\"; $3 }" > script
  timeout 60 "$PROGRAM" run db script --budget "${4:-1000}" > out || echo "exit code $?" >> out
  expect_line "^transactions: $2\$" out
}

crowd 'twice as many sessions as locks' '2000 committed, 0 rolled back' '
  each(2000, "update t %d add 1", 1); each(2000, "commit")'
