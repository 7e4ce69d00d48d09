#!/bin/sh
# A fold has to cost about the same however many other locks are in memory.
set -e
. "$(dirname "$0")/checks.sh"

run_briskly 'one fold for each row' 50000 <<END
create t rows 500000 page 10 value 0
a: update t by 10 add 1
a: update t 2..500000 by 10 add 1
a: commit
END
expect_line '^trades: 50,000 folds, 0 splits$' out
