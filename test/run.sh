#!/bin/sh
# Runs the built program, $PROGRAM, on real files. It starts in an empty folder.
set -e
examples=$(dirname "$0")/../examples

"$PROGRAM" run db "$examples/payday.txt" --budget 6 > out
diff "$examples/payday.transcript" out
