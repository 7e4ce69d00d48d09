#!/bin/sh
# Puts another database in the place of the one that a run is using.
set -e
. "$(dirname "$0")/checks.sh"

# Runs the line $2 in `db` once the command $1 has run. The `locks` lines fill the pipe meanwhile.
run_after() {
  { echo 'create t rows 2 page 2 value 0'; yes locks | head -n 20000; printf "$2"; } > script
  { "$PROGRAM" run db script || echo "exit code $?"; } | { read -r _; eval "$1"; cat > out; }
  expect_line '^trades: 0 folds' out
  if grep 'exit code' out; then exit 1; fi
}

printf 'create %s rows 2 page 2 value %s\n' sales 7 stock 9 staff 11 | "$PROGRAM" run backup - > out

cp -R backup restored
run_after 'mv db aside; mv restored db' 'create u rows 2 page 2 value 5\n'
expect_line 'created u' out
diff -r backup db
"$PROGRAM" dump aside > rows
printf 't 1 0\nt 2 0\nu 1 5\nu 2 5\n' | diff - rows
rm -r db

# This database's last run was killed with a commit in its log.
{ printf 'a: update stock add 1\na: commit\n'; yes locks | head -n 20000; } > script
mkfifo pipe
start_run backup script pipe
{ grep -q committed; kill_run; } < pipe
[ -s backup/log ]

cp -R backup killed
mkdir first
ln -s first db
run_after 'rm db; ln -s killed db' 'a: update t add 3\na: commit\n'
diff -r backup killed
"$PROGRAM" dump killed > rows
expect_line '^stock 2 10$' rows
"$PROGRAM" dump first > rows
expect_line '^t 2 3$' rows
