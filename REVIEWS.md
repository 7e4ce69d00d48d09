# Reviews

## 2027-01-06, at d4c83df

Three kinds of script take minutes where seconds would do. I found no wrong answer, panic or broken
locking rule.

### What I tried
- 17,000 random scripts, with up to 12 sessions, three tables, retries, overflows and `budget` lines,
  against a checker of my own. It checked sums and dumps against the order of commits, the budget,
  conflicts, a lock for each row of each finished line, and that no folds could meet a refused budget.
- The edges of N, of values and of page sizes, CR LF, and names such as `budget`, `locks` and `by`.
- Twelve kills, two runs at once, a linked folder, a database inside another, a dump piped into a
  run, and a full output. Each file cut short or removed, and three of them replaced while in use.
- Ten million rows, 3,000 tables, huge pages, and crowds of several shapes.

### Bugs, worst first
Each was timed alone, as `tmp/main run NEW_FOLDER script`, at the default budget unless one is given.
Those that finished exited with 0. The scripts are made with this shell function:

    each() { seq "$2" | awk -v p="$1" -v s="$3" -v k="${4:-1}" -v o="${5:-0}" \
      '{ printf p $1 ": " s "\n", $1 * k + o }'; }

**1. While readers wait behind a huge update, each one-row line of the updater takes seconds.**

    { echo 'create t rows 10000000 page 1000 value 0'
      echo 'create u rows 1000 page 10 value 0'
      echo 'big: update t add 1'
      each s 100 'scan t %d' 99991
      seq 50 | sed 's/.*/big: update u & add 1/'
      echo 'big: commit'
      each s 100 commit; } > script

These 254 lines took **183 s**. They should take about 5: without the 50 updates of `u` they take
4.5 s, and without the readers 1.4 s. Those updates free nothing, and nobody waits for `u`. A huge
update with others waiting behind it is the case that SPEC.md is about.

**2. A few hundred writers waiting behind a few hundred readers take minutes.**

    { echo 'create t rows 10000 page 8 value 0'
      each r 200 'scan t 1..2000'; each w 200 'update t %d add 1' 8 5000
      each r 200 commit; each w 200 commit; } > script

This took **156 s**, and 4.6 s without the 200 one-row writers. It should take seconds, since
README.md's limits say that 2,000 waiters do. It also happens with no folds. This took **109 s**,
and 0.9 s with one reader in place of 900:

    { echo 'create t rows 8 page 8 value 0'
      each r 900 'scan t 1'; each w 900 'update t 1 add 1'
      each r 900 commit; each w 900 commit; } > script

And 2,000 sessions that all scan row 1, then all update it, and then all commit, took 95 s.

**3. A long chain of waiters takes minutes.** Run this with `--budget 10000`:

    { echo 'create t rows 10000 page 8 value 0'
      each s 5000 'update t %d add 1'; each s 5000 'update t %d add 1' 1 1
      each s 5000 commit; } > script

Each session waits for the next, and there's no deadlock. README.md's limits give 10 to 20 s for
5,000 waiters. I stopped it, unfinished, after **300 s**. With 2,000 sessions it took 33 s.

### For the owner to decide
I saw each of these. They follow from what README.md or NOTES.md says, but could hurt a user.
- **A refused `budget` line is forgotten, and the run exits with 0.** After `a: scan t 1`,
  `b: scan t 2`, `budget 1` and both commits, a later scan took 600 locks. The ticket says that the
  budget is N from then on. This is NOTES.md's open question.
- **An out-of-date `catalog` costs the newer tables.** README.md only warns of an old `blocks`. I put
  back a catalog from before `create u`. The dump left `u` out without a warning. The next run cut
  `u`'s rows off `blocks`, even though its script was wrong and it exited with 2. Restoring the
  right catalog then gave `"db/blocks" is damaged`.
- **A lost log isn't reported if `log_length` is damaged too.** After a kill, I emptied `log`, and
  the dump refused. With `log_length` cut to 3 bytes as well, it printed the rows without a warning.
  NOTES.md only says that removing both does that.
- **Transactions that share no row can be rolled back for a deadlock.** With tables of 20,000 rows in
  pages of 8, `a` updates `t 1..10000`, `b` updates `u 1..10000`, and each scans row 20000 of the
  other's table. Then `b` is rolled back, with 2 of 1,000 locks in use, since neither split fits.

A smaller thing: a script that begins with a byte-order mark is refused at line 1, even if that line
is a comment, and the message doesn't say why.

## 2027-01-07, at 7ed79b3

I looked where the review above didn't, and found two more bugs. One loses data, and the other takes
minutes with nobody waiting. The code hasn't changed since that review, so its bugs are still open.

### What I tried
- Replacing the whole folder, or the link to it, under a run. One that's still waiting for its turn
  does no harm.
- One session alone, at budgets from 1,000 to 20,000,000, with pages of 10 to 1,000 rows.
- A table of 4,294,967,295 rows, with a fold, a split and a commit on its last rows. 20,000 tables
  (65 s), 100,000 transactions left open at the end (23 s), and 20,000 readers of one row (31 s).
- 28,000 random scripts against a checker of my own, with up to 30 sessions, four tables that span
  blocks, budgets up to 5,000 and endless retries. It checked sums, dumps, locks, which waits are
  called needless, and that nobody waits for a free row or a split that would fit. None failed.
- Odd paths, linked files, pipes as scripts, closed standard streams, signals and a limit on file size.

### Bugs, worst first

**1. If the folder is replaced during a run, that run destroys the database that took its place.**
The `locks` lines only keep the run going until the link has been moved, as a long update would.

    printf 'create %s rows 2 page 2 value %s\n' sales 7 stock 9 staff 11 | tmp/main run tuesday -
    mkdir monday; ln -s monday db
    { echo 'create t rows 2 page 2 value 0'; yes locks | head -20000
      echo 'create u rows 2 page 2 value 5'; } > script
    tmp/main run db script | { sleep 1; ln -sfn tuesday db; grep created; }
    tmp/main dump monday; tmp/main dump tuesday

The run should keep to `monday`, or stop with 1. Either way `tuesday` should be left as it was, and a
table that's reported as created should be there, since NOTES.md says that it's saved at once.

It reported both tables and exited with 0, but `monday` has no `u`. **`tuesday` has lost all three of
its tables.** Its dump is `t 1 7`, `t 2 7`, `u 1 9` and `u 2 9`, which are the rows of `sales` and
`stock` under the wrong names, with no warning. Its next run cuts the rows of `staff` off `blocks`.

It needs no link: `mv db db.old; mv tuesday db`, as when a backup is put back, does the same. Nor
does it need a `create`. In another try, `tuesday`'s last run had been killed after a commit, and a
copy of it dumped rightly. I moved the link under a run that only committed an update to `monday`.
That run exited with 0, and `dump tuesday` then said that its log is damaged.

**2. One session, with nobody waiting, takes minutes at a large budget.** Each was timed alone, as
`tmp/main run NEW_FOLDER script --budget N`, and exited with 0. This updates just 100,000 rows:

    create t rows 500000 page 10 value 0
    a: update t by 10 add 1
    a: update t 2..500000 by 10 add 1
    a: commit

At a budget of 50,000 it took **230 s**. It should take about a second, since at 1,000, 49,999 or
100,000 it takes 0.3 s or less. A plain huge update, which is the case that SPEC.md is about, also
gets far slower when it's given more lock memory:

    create t rows 100000000 page 1000 value 0
    big: update t add 1
    big: commit

At a budget of 100,000 this took **282 s**, and at 1,000 it takes 15 s. With ten million rows and a
budget of 10,000 it takes 15 s. README.md's limits warn of none of this, and the ticket's night
batch "gets plenty" of lock memory.

### For the owner to decide
- **A script whose lines end in CR alone is read as one line.** If it begins with a comment, nothing
  runs, and the exit code is 0.

Two smaller things: `db/.` is refused as a folder, with a message about an invalid path, though `.`
and `db/` work. And if `blocks` is a link to a file outside the folder, runs and dumps are refused.
