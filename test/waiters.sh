#!/bin/sh
# A line mustn't take longer for waiters whom it doesn't help, or for the number in their way.
set -e
. "$(dirname "$0")/checks.sh"

{
  echo 'create t rows 10000000 page 1000 value 0'
  echo 'create u rows 1000 page 10 value 0'
  echo 'big: update t add 1'
  each s 100 'scan t %d' 99991
  seq 50 | sed 's/.*/big: update u & add 1/'
  echo 'big: commit'
  each s 100 commit
} | run_briskly 'readers behind a huge update that goes on in another table' 1000
expect_line '^waits: 100, of which 0 needless$' out
