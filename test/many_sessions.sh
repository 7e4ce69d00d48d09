#!/bin/sh
# Up to 20,000 sessions are open at once, and compete for rows or for lock memory. Each run takes a
# few seconds.
set -e
. "$(dirname "$0")/checks.sh"

table='create t rows 400000 page 8 value 0'

{
  echo "$table"
  each s 2000 'update t %d add 1'; each s 2000 commit
} | run_briskly 'twice as many sessions as locks' 1000
expect_line '^transactions: 2000 committed, 0 rolled back$' out

{
  echo "$table"
  each s 1000 'update t %d add 1' 8; each s 1000 'update t %d add 1' 8 8000; each s 1000 commit
} | run_briskly 'each holder needs a second lock' 1000
expect_line '^transactions: 999 committed, 1 rolled back$' out

{
  echo "$table"
  for offset in 0 8000 16000; do each s 1000 'update t %d add 1' 8 "$offset"; done
  each s 1000 commit
} | run_briskly 'one deadlock over memory after another' 1000
expect_line '^transactions: [0-9]+ committed, [0-9]{3} rolled back$' out

{
  echo "$table"
  each s 900 'update t %d add 1'; each s 900 'update t %d add 1' 1 1; each s 900 commit
} | run_briskly 'each session waits for the next' 1000
expect_line '^transactions: 900 committed, 0 rolled back$' out

{
  echo "$table"
  each s 1500 'update t 1 add 1'; each s 1500 commit
} | run_briskly 'all wait for one row' 1000
expect_line '^transactions: 1500 committed, 0 rolled back$' out

{
  echo "$table"
  each s 20000 'scan t %d'; printf 'big: scan t\nbig: commit\n'; each s 20000 commit
} | run_briskly 'a long scan among many open sessions' 500000
expect_line '^transactions: 20001 committed, 0 rolled back$' out

{
  echo "$table"
  echo 'big: scan t'; each s 30000 commit; echo 'big: commit'
} | run_briskly 'short transactions beside one with many locks' 500000
expect_line '^transactions: 30001 committed, 0 rolled back$' out

{
  echo 'create t rows 8 page 8 value 0'
  each s 2000 'scan t 1'; each s 2000 'update t 1 add 1'; each s 2000 commit
} | run_briskly 'all read one row, and then all want to write it' 1000
expect_line 'rolled back to end a deadlock$' out

# README.md's limits give these times.
for budget in 1000 1; do
  for step in 0 1; do
    {
      echo 'create t rows 5001 page 8 value 0'
      each s 5000 'update t %d add 1' "$step" 1; each s 5000 abort
    } | run_briskly "5,000 waiters, $step apart, at a budget of $budget" "$budget"
    expect_line '^transactions: 0 committed, 5000 rolled back$' out
  done
done
