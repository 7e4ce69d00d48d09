#!/bin/sh
# Updates five million rows within 1,000 locks, and then kills a run while it's committing.
set -e
. "$(dirname "$0")/checks.sh"

"$PROGRAM" run db - > out <<END
create t rows 10000000 page 64 value 1
big: update t by 2 add 1
small: update t 2 add 5
small: commit
big: commit
check: scan t
END
expect_line 'small waits NEEDLESSLY to write t row 2' out
expect_line 'check scanned 10,000,000 rows of t, sum 15000005 ' out
expect_line '^locks: at most 1000 of 1000$' out

printf 'big: update t add 1\nbig: commit\n' > update
start_run db update out
wait_until '[ -s db/log ] || grep -q committed out'
kill_run 2> /dev/null || true  # It may have finished.

# The update is there in every row or in none.
echo 'check: scan t' | "$PROGRAM" run db - > out
expect_line 'check scanned 10,000,000 rows of t, sum (15000005|25000005) ' out
