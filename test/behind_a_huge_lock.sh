#!/bin/sh
# Sessions wait behind one lock that's too large to split. They mustn't slow the lines that don't
# help them.
set -e
. "$(dirname "$0")/checks.sh"

{
  echo 'create t rows 10000000 page 1000 value 0'
  echo 'create u rows 1000 page 10 value 0'
  echo 'big: update t add 1'
  each s 100 'scan t %d' 99991
  seq 50 | sed 's/.*/big: update u & add 1/'
  echo 'big: commit'
  each s 100 commit
} | run_briskly 'readers behind a huge update that goes on in another table' 1000
expect_line '^waits: 100, of which 0 needless$' out

{
  echo 'create t rows 3000000 page 100000 value 0'
  echo 'create u rows 20 page 10 value 0'
  echo 'big: update t add 1'
  each s 20 'scan t %d' 150000
  seq 15 | sed 's/.*/big: update u & add 1/'
  echo 'big: commit'
  each s 20 commit
} | run_briskly 'the same with large pages and a small budget' 20
cksum < out > sum
expect_line '^232648826 6064$' sum

# A table lock is too large to split, whatever happens next while 100 writers wait for it.
meanwhile() {
  case $1 in
    'its owner locks rows of another table') seq 300 | sed 's/.*/big: update u & add 1/' ;;
    'its owner locks rows under it') seq 300 | sed 's/.*/big: update t &000 add 1/' ;;
    'its owner reads on under it') seq 300 | sed 's/.*/big: scan t &000/' ;;
    'memory is freed a lock at a time') each other 300 commit ;;
    'the budget rises a lock at a time') seq 1001 1300 | sed 's/^/budget /' ;;
  esac
}

for event in 'its owner locks rows of another table' 'its owner locks rows under it' \
  'its owner reads on under it' 'memory is freed a lock at a time' \
  'the budget rises a lock at a time'; do
  for page in 1000 100000; do
    {
      echo "create t rows 3000000 page $page value 0"
      echo 'create u rows 1000 page 10 value 0'
      printf 'budget 10\nbig: scan t\nbudget 1000\n'
      each other 300 'scan u %d' 1 500
      each w 100 'update t %d add 1' 29989
      meanwhile "$event"
    } | run_briskly "writers wait in pages of $page, and $event" 1000
    expect_line '^waits: 100, of which 0 needless$' out
    expect_line '^trades: .*, 0 splits$' out
  done
done
