#!/bin/sh
# A line mustn't take longer for waiters whom it doesn't help, or for the number in their way.
set -e
. "$(dirname "$0")/checks.sh"

{
  echo 'create t rows 10000000 page 1000 value 0'
  echo 'create u rows 1000 page 10 value 0'
  echo 'big: update t add 1'
  each s 100 'scan t %d' 99991
  seq 50 | sed 's/.*/big: update u & add 1/'
  echo 'big: commit'
  each s 100 commit
} | run_briskly 'readers behind a huge update that goes on in another table' 1000
expect_line '^waits: 100, of which 0 needless$' out

{
  echo 'create t rows 3000000 page 100000 value 0'
  echo 'create u rows 20 page 10 value 0'
  echo 'big: update t add 1'
  each s 20 'scan t %d' 150000
  seq 15 | sed 's/.*/big: update u & add 1/'
  echo 'big: commit'
  each s 20 commit
} | run_briskly 'the same with large pages and a small budget' 20
cksum < out > sum
expect_line '^232648826 6064$' sum

# A table lock is too large to split, whatever happens next while 100 writers wait for it.
meanwhile() {
  case $1 in
    'its owner locks rows of another table') seq 300 | sed 's/.*/big: update u & add 1/' ;;
    'its owner locks rows under it') seq 300 | sed 's/.*/big: update t &000 add 1/' ;;
    'its owner reads on under it') seq 300 | sed 's/.*/big: scan t &000/' ;;
    'memory is freed a lock at a time') each other 300 commit ;;
    'the budget rises a lock at a time') seq 1001 1300 | sed 's/^/budget /' ;;
  esac
}

for event in 'its owner locks rows of another table' 'its owner locks rows under it' \
  'its owner reads on under it' 'memory is freed a lock at a time' \
  'the budget rises a lock at a time'; do
  for page in 1000 100000; do
    {
      echo "create t rows 3000000 page $page value 0"
      echo 'create u rows 1000 page 10 value 0'
      printf 'budget 10\nbig: scan t\nbudget 1000\n'
      each other 300 'scan u %d' 1 500
      each w 100 'update t %d add 1' 29989
      meanwhile "$event"
    } | run_briskly "writers wait in pages of $page, and $event" 1000
    expect_line '^waits: 100, of which 0 needless$' out
    expect_line '^trades: .*, 0 splits$' out
  done
done

{
  echo 'create t rows 10000 page 8 value 0'
  each r 200 'scan t 1..2000'; each w 200 'update t %d add 1' 8 5000
  each r 200 commit; each w 200 commit
} | run_briskly "writers behind readers' table locks" 1000
expect_line '^transactions: 400 committed, 0 rolled back$' out

{
  echo 'create t rows 8 page 8 value 0'
  each r 900 'scan t 1'; each w 900 'update t 1 add 1'
  each r 900 commit; each w 900 commit
} | run_briskly 'writers behind readers of one row' 1000
expect_line 'w900 updated 1 row of t, sum 900 ' out

# Each of 900 writers has up to 900 readers in its way, whoever came first and whatever they hold.
for locks in 'row:scan t 1:0' 'page:scan t 1..1000:1' 'table:scan t:2'; do
  scan=$(echo "$locks" | cut -d : -f 2)
  for order in 'readers first' 'by turns' 'readers waiting too'; do
    each r 900 "$scan" > readers
    each w 900 'update t %d add 1' "${locks##*:}" 1 > writers
    {
      echo 'create t rows 2000 page 1000 value 0'
      echo 'create u rows 1 page 1 value 0'
      echo 'slow: update u add 1'
      case $order in
        'readers first') cat readers writers ;;
        'by turns') paste -d '\n' readers writers ;;
        'readers waiting too') cat readers; each r 900 'scan u'; cat writers ;;
      esac
      echo 'slow: commit'
      each r 900 abort; each w 900 abort
    } | run_briskly "$order, with ${locks%%:*} locks" 1000
    expect_line '^transactions: 1 committed, 1800 rolled back$' out
  done
done

{
  echo 'create t rows 8 page 8 value 0'
  each s 2000 'scan t 1'; each s 2000 'update t 1 add 1'; each s 2000 commit
} | run_briskly 'all read one row, and then all want to write it' 1000
expect_line 'rolled back to end a deadlock$' out

# README.md's limits give these times.
for budget in 1000 1; do
  for step in 0 1; do
    {
      echo 'create t rows 5001 page 8 value 0'
      each s 5000 'update t %d add 1' "$step" 1; each s 5000 abort
    } | run_briskly "5,000 waiters, $step apart, at a budget of $budget" "$budget"
    expect_line '^transactions: 0 committed, 5000 rolled back$' out
  done
done
