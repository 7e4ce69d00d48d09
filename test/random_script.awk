# Prints a run's options on the first line, and then a random script. Give it a seed, as in
# `awk -v seed=712345 -f test/random_script.awk`.
function below(n) { seed = seed * 16807 % 2147483647; return int(seed / 7) % n }
function pick(choices, count) { count = split(choices, choice); return choice[1 + below(count)] }

BEGIN {
  budget = pick("2 3 5 8 12 16 20 33 50 100 300")
  print "--budget", budget, "--retries", pick("0 1 100")
  tables = pick("1 1 2 3"); sessions = pick("1 2 3 5 8 15 30")
  ends = pick("3 10 30"); writes = pick("5 20 50 90"); ranges = pick("5 30 70")
  hot = pick("0 50 90"); budgets = pick("0 3 10")
  for (t = 0; t < tables; t++) {
    rows[t] = pick("12 40 100 300 1200 3000") + 0
    print "create t" t, "rows", rows[t], "page", pick("1 2 3 4 8 10 50 300 700"), "value 1"
  }
  for (line = 0; line < 150; line++) {
    session = "s" below(sessions) ":"
    if (below(100) < budgets + 0) { print "budget", 1 + below(3 * budget); continue }
    if (below(100) < ends + 0) { print session, "abort"; continue }
    t = below(tables)
    last = first = 1 + below(below(100) < hot + 0 ? 10 : rows[t])
    if (below(100) < ranges + 0) last += below(pick("4 20 100 3000"))
    range = "t" t " " first ".." (last < rows[t] ? last : rows[t]) " by " pick("1 1 2 3 10")
    print session, (below(100) < writes + 0 ? "update " range " add 1" : "scan " range)
  }
}
