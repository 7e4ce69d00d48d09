#!/bin/sh
# Each of hundreds of writers waits for hundreds of readers. A line mustn't take longer for the
# number in their way.
set -e
. "$(dirname "$0")/checks.sh"

{
  echo 'create t rows 10000 page 8 value 0'
  each r 200 'scan t 1..2000'; each w 200 'update t %d add 1' 8 5000
  each r 200 commit; each w 200 commit
} | run_briskly "writers behind readers' table locks" 1000
expect_line '^transactions: 400 committed, 0 rolled back$' out

{
  echo 'create t rows 8 page 8 value 0'
  each r 900 'scan t 1'; each w 900 'update t 1 add 1'
  each r 900 commit; each w 900 commit
} | run_briskly 'writers behind readers of one row' 1000
expect_line 'w900 updated 1 row of t, sum 900 ' out

# Each of 900 writers has up to 900 readers in its way, whoever came first and whatever they hold.
for locks in 'row:scan t 1:0' 'page:scan t 1..1000:1' 'table:scan t:2'; do
  scan=$(echo "$locks" | cut -d : -f 2)
  for order in 'readers first' 'by turns' 'readers waiting too'; do
    each r 900 "$scan" > readers
    each w 900 'update t %d add 1' "${locks##*:}" 1 > writers
    {
      echo 'create t rows 2000 page 1000 value 0'
      echo 'create u rows 1 page 1 value 0'
      echo 'slow: update u add 1'
      case $order in
        'readers first') cat readers writers ;;
        'by turns') paste -d '\n' readers writers ;;
        'readers waiting too') cat readers; each r 900 'scan u'; cat writers ;;
      esac
      echo 'slow: commit'
      each r 900 abort; each w 900 abort
    } | run_briskly "$order, with ${locks%%:*} locks" 1000
    expect_line '^transactions: 1 committed, 1800 rolled back$' out
  done
done
