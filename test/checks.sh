# Helpers for the scripts in this folder.

# Fails unless a line of the file $2 matches the pattern $1, and then shows how the file ends.
expect_line() {
  if grep -qE "$1" "$2"; then return; fi
  echo "no line of $2 matches: $1" >&2
  tail -n 20 "$2" >&2
  exit 1
}

# Prints a line for each of the sessions $1 numbered 1 to $2. In the statement $3, %d stands for
# the session's number times $4, plus $5.
each() {
  seq "$2" | awk -v name="$1" -v statement="$3" -v step="${4:-1}" -v offset="${5:-0}" \
    '{ printf name $1 ": " statement "\n", $1 * step + offset }'
}

# Runs the script on standard input in a new database, at the budget $2, and leaves its transcript
# in `out`. It fails after 30 s, so it's for scripts that should take a few at most. $1 describes it.
run_briskly() {
  echo "$1" >&2
  rm -rf db
  timeout 30 "$PROGRAM" run db - --budget "$2" > out || { echo "exit code $?" >&2; exit 1; }
}

# Starts a run of the script $2 on the database $1, in the background. Its transcript goes to $3.
start_run() {
  "$PROGRAM" run "$1" "$2" > "$3" &
  run=$!
}

# Kills that run, and waits until it has gone. It fails if the run had ended already.
kill_run() {
  kill -KILL "$run" || return 1
  wait "$run" 2> /dev/null || true
}

# Waits until the command $1 succeeds, or for about 30 s.
wait_until() {
  tries=0
  until eval "$1" || [ "$tries" -ge 3000 ]; do
    sleep 0.01
    tries=$((tries + 1))
  done
}
