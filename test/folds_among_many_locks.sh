#!/bin/sh
# A fold has to cost about the same however many other locks are in memory.
set -e
. "$(dirname "$0")/checks.sh"

run_briskly 'one fold for each row' 50000 <<END
create t rows 500000 page 10 value 0
a: update t by 10 add 1
a: update t 2..500000 by 10 add 1
a: commit
END
expect_line '^trades: 50,000 folds, 0 splits$' out

# Memory fills with locks that the folds have no use for, and then one session needs fold after fold.
fill() {
  case $1 in
    'lone rows') echo 'idle: update u 1..400000 by 4 add 1' ;;
    'rows that others share pages with')
      for first in 1 2; do echo "idle$first: update u $first..200000 by 2 add 1"; done ;;
    'many sessions') each idle 20000 'scan u %d' 4 ;;
    'a waiter') printf 'idle: update u 1..400000 by 4 add 1\nlate: scan u 1\n' ;;
  esac
}

for ballast in 'lone rows:100000' 'rows that others share pages with:200000' \
  'many sessions:20000' 'a waiter:100000'; do
  for page in 2 10 1000; do
    # There's room for one row of each page.
    pages=$((page < 1000 ? 20000 : 2000))
    {
      echo 'create u rows 400000 page 4 value 0'
      echo "create t rows $((pages * page)) page $page value 0"
      fill "${ballast%:*}"
      echo "a: update t by $page add 1"
      echo "a: update t add 1"
      echo 'a: commit'
      [ "$ballast" != 'many sessions:20000' ] || each idle 20000 abort
    } | run_briskly "pages of $page beside ${ballast%:*}" $((${ballast#*:} + pages))
    expect_line '^transactions: 1 committed' out
    expect_line "FOLD .* a's X lock on t page $((pages / 2)) " out
  done
done

# Each row gets a lock of its own before its page is folded.
run_briskly 'a huge update' 30000 <<END
create t rows 30000000 page 1000 value 0
big: update t add 1
big: abort
END
expect_line 'big updated 30,000,000 rows of t, sum 30000000 ' out
