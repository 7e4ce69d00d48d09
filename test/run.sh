#!/bin/sh
# Runs the built program, $PROGRAM, on real files. It starts in an empty folder.
set -e
. "$(dirname "$0")/checks.sh"
examples=$(dirname "$0")/../examples

"$PROGRAM" run db "$examples/payday.txt" --budget 6 > out
diff "$examples/payday.transcript" out

"$PROGRAM" dump db > rows
printf 'accounts 1 150\naccounts 2 80\naccounts 3 150\n' > expected
head -n 3 rows | diff expected -

# A file can't be a link that leads out of the folder.
cp -R db linked
mv linked/blocks outside
ln -s ../outside linked/blocks
code=0
"$PROGRAM" dump linked 2> err || code=$?
echo "exit code $code" >> err
expect_line '^exit code 1$' err
expect_line 'access is denied' err

# One changed byte is noticed.
printf x | dd of=db/blocks bs=1 seek=9 conv=notrunc 2> /dev/null
code=0
"$PROGRAM" dump db 2> err || code=$?
echo "exit code $code" >> err
expect_line '^exit code 1$' err
expect_line 'db/blocks.* is damaged' err
