#!/bin/sh
# The engine skips work that it knows to be in vain, and that mustn't show. These random scripts
# have to print just what they would if every fold ranked every lock, and every waiter tried again
# after every line. They're larger than the model's in src/engine.tests, and so are their budgets.
#
# unchanged.sums has each script's seed, and the checksum and size of its transcript.
set -e
here=$(dirname "$0")

for number in $(seq 400); do
  seed=${number}12345
  rm -rf db
  awk -v seed="$seed" -f "$here/random_script.awk" > generated
  tail -n +2 generated | "$PROGRAM" run db - $(head -n 1 generated) > out ||
    { echo "exit code $? for seed $seed" >&2; exit 1; }
  echo "$seed $(cksum < out)"
done > sums

if ! diff "$here/unchanged.sums" sums >&2; then
  echo 'The transcripts for those seeds have changed. To see a script and its options, run' >&2
  echo '  awk -v seed=SEED -f test/random_script.awk' >&2
  exit 1
fi
