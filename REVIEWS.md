# Reviews

## 2027-01-06, at d4c83df

Three kinds of script take minutes where seconds would do. I found no wrong answer, panic or broken
locking rule.

### What I tried
- 17,000 random scripts, with up to 12 sessions, three tables, retries, overflows and `budget` lines,
  against a checker of my own. It checked sums and dumps against the order of commits, the budget,
  conflicts, a lock for each row of each finished line, and that no folds could meet a refused budget.
- The edges of N, of values and of page sizes, CR LF, and names such as `budget`, `locks` and `by`.
- Twelve kills, two runs at once, a linked folder, a database inside another, a dump piped into a
  run, and a full output. Each file cut short or removed, and three of them replaced while in use.
- Ten million rows, 3,000 tables, huge pages, and crowds of several shapes.

### Bugs, worst first
Each was timed alone, as `tmp/main run NEW_FOLDER script`, at the default budget unless one is given.
Those that finished exited with 0. The scripts are made with this shell function:

    each() { seq "$2" | awk -v p="$1" -v s="$3" -v k="${4:-1}" -v o="${5:-0}" \
      '{ printf p $1 ": " s "\n", $1 * k + o }'; }

**1. While readers wait behind a huge update, each one-row line of the updater takes seconds.**

    { echo 'create t rows 10000000 page 1000 value 0'
      echo 'create u rows 1000 page 10 value 0'
      echo 'big: update t add 1'
      each s 100 'scan t %d' 99991
      seq 50 | sed 's/.*/big: update u & add 1/'
      echo 'big: commit'
      each s 100 commit; } > script

These 254 lines took **183 s**. They should take about 5: without the 50 updates of `u` they take
4.5 s, and without the readers 1.4 s. Those updates free nothing, and nobody waits for `u`. A huge
update with others waiting behind it is the case that SPEC.md is about.

**2. A few hundred writers waiting behind a few hundred readers take minutes.**

    { echo 'create t rows 10000 page 8 value 0'
      each r 200 'scan t 1..2000'; each w 200 'update t %d add 1' 8 5000
      each r 200 commit; each w 200 commit; } > script

This took **156 s**, and 4.6 s without the 200 one-row writers. It should take seconds, since
README.md's limits say that 2,000 waiters do. It also happens with no folds. This took **109 s**,
and 0.9 s with one reader in place of 900:

    { echo 'create t rows 8 page 8 value 0'
      each r 900 'scan t 1'; each w 900 'update t 1 add 1'
      each r 900 commit; each w 900 commit; } > script

And 2,000 sessions that all scan row 1, then all update it, and then all commit, took 95 s.

**3. A long chain of waiters takes minutes.** Run this with `--budget 10000`:

    { echo 'create t rows 10000 page 8 value 0'
      each s 5000 'update t %d add 1'; each s 5000 'update t %d add 1' 1 1
      each s 5000 commit; } > script

Each session waits for the next, and there's no deadlock. README.md's limits give 10 to 20 s for
5,000 waiters. I stopped it, unfinished, after **300 s**. With 2,000 sessions it took 33 s.

### For the owner to decide
I saw each of these. They follow from what README.md or NOTES.md says, but could hurt a user.
- **A refused `budget` line is forgotten, and the run exits with 0.** After `a: scan t 1`,
  `b: scan t 2`, `budget 1` and both commits, a later scan took 600 locks. The ticket says that the
  budget is N from then on. This is NOTES.md's open question.
- **An out-of-date `catalog` costs the newer tables.** README.md only warns of an old `blocks`. I put
  back a catalog from before `create u`. The dump left `u` out without a warning. The next run cut
  `u`'s rows off `blocks`, even though its script was wrong and it exited with 2. Restoring the
  right catalog then gave `"db/blocks" is damaged`.
- **A lost log isn't reported if `log_length` is damaged too.** After a kill, I emptied `log`, and
  the dump refused. With `log_length` cut to 3 bytes as well, it printed the rows without a warning.
  NOTES.md only says that removing both does that.
- **Transactions that share no row can be rolled back for a deadlock.** With tables of 20,000 rows in
  pages of 8, `a` updates `t 1..10000`, `b` updates `u 1..10000`, and each scans row 20000 of the
  other's table. Then `b` is rolled back, with 2 of 1,000 locks in use, since neither split fits.

A smaller thing: a script that begins with a byte-order mark is refused at line 1, even if that line
is a comment, and the message doesn't say why.
