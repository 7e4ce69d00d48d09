# Helpers for the scripts in this folder.

# Fails unless a line of the file $2 matches the pattern $1, and then shows how the file ends.
expect_line() {
  if grep -qE "$1" "$2"; then return; fi
  echo "no line of $2 matches: $1" >&2
  tail -n 20 "$2" >&2
  exit 1
}
