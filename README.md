# Row Locks on a Budget

This is a small table engine that shows what a database can do when it runs out of memory for locks.
You give it a script in which several sessions scan and update rows, and a *budget*, which is how
many locks fit in memory. It runs the script on tables that it keeps in a folder, and prints a
transcript of who got to do what, and who had to wait.

A transaction normally takes one lock for each row that it touches. When the budget is used up, the
engine *folds* many of one transaction's row locks into a single *broad* lock, on a page of rows or
on the whole table. That saves memory, but a broad lock also covers rows that its owner never
touched. If another transaction has to wait for it, though nobody in its way has touched the row in
a conflicting way, the wait is *needless*. So when a broad lock blocks someone and memory allows,
the engine *splits* it back into narrow locks, from a record of touched rows that it keeps on disk.
Folds and splits are both called *trades*. The transcript shows each trade, and the needless waits
that it caused.

## Running it

These commands build the program, run an example in a new database, and print the rows that it
saved:

    stet build
    rm -rf tmp/db
    tmp/main run tmp/db examples/payday.txt --budget 6
    tmp/main dump tmp/db

The database stays in its folder from one run to the next, and the example creates a table, so a
second run there is refused because the table exists. Removing the folder, as above, starts afresh.

- `run FOLDER SCRIPT` runs a script, and makes the database if it's missing. It reads standard input
  if SCRIPT is `-`.
- `--budget N` sets the budget that the run starts with, which is 1,000 locks by default.
- `--retries N` sets how many times a deadlock's victim may be retried, which is 0 by default.
- `dump FOLDER` prints each committed row as `TABLE ROW VALUE`.

The exit code is 2 for a mistake in the script or the options, and 1 if a file can't be used.

This is the example's script:

    # Run this with --budget 6.
    create accounts rows 16 page 8 value 100
    payday: update accounts 1..8 by 2 add 50
    audit: scan accounts 9..13          # memory fills up, so payday's rows are folded
    teller: update accounts 2 add -20   # payday never touched row 2
    audit: commit                       # now there's memory for a split
    locks
    teller: scan accounts 3             # payday did touch row 3
    payday: commit
    teller: commit

In its transcript, each event begins with the number of the script line that it belongs to. S is a
shared lock, and X an exclusive one. The brackets give the locks in memory and the budget. A split
has the number of the fold that it undoes.

       2  created accounts: 16 rows in 2 pages
       3  payday updated 4 rows of accounts, sum 600 [4/6 locks]
       4  FOLD #1: 4 locks -> payday's X lock on accounts page 1 (rows 1..8) [3/6 locks]
       4  audit scanned 5 rows of accounts, sum 500 [6/6 locks]
       5  teller waits NEEDLESSLY to write accounts row 2: blocked by payday's X lock on accounts page 1 (rows 1..8) from fold #1
       6  audit committed
       5  SPLIT #1: payday's X lock on accounts page 1 (rows 1..8) -> 4 row locks [4/6 locks]
       5  teller resumes
       5  teller updated 1 row of accounts, sum 80 [5/6 locks]
       7  in memory [5/6 locks]
            payday's X lock on accounts row 1
            payday's X lock on accounts row 3
            payday's X lock on accounts row 5
            payday's X lock on accounts row 7
            teller's X lock on accounts row 2
       8  teller waits to read accounts row 3: blocked by payday's X lock on accounts row 3
       9  payday committed
       8  teller resumes
       8  teller scanned 1 row of accounts, sum 150 [2/6 locks]
      10  teller committed

    transactions: 3 committed, 0 rolled back
    locks: at most 6 of 6
    trades: 1 fold, 1 split
    waits: 2, of which 1 needless
      fold #1 caused 1 needless wait

## Scripts

A script has one command on each line, and `#` begins a comment. NAME is a session, which runs one
transaction after another.

| Line | What it does |
|-|-|
| `create TABLE rows N page N value N` | Makes a table, with that many rows, rows to a page, and first value. It's a mistake if the table exists. Rows are numbered from 1, and each holds a 64-bit integer. |
| `NAME: scan TABLE [FIRST..LAST] [by N]` | Reads every Nth row of the range, and prints their sum. The range can be one number, and is the whole table by default. |
| `NAME: update TABLE [FIRST..LAST] [by N] add N` | Adds to those rows, and prints their new sum. `set N` replaces them instead. |
| `NAME: commit`, `NAME: abort` | Ends the session's transaction. Its next line begins another. |
| `locks` | Lists the locks in memory. |
| `budget N` | Makes the budget N for the rest of this run, or until the next such line. N is 1 to 9,223,372,036,854,775,807. |

Locks are taken a row at a time, and held until the transaction ends. While a session waits, its
later lines queue up and the other sessions go on. What a transaction frees is offered to those who
are waiting before any new transaction begins. NOTES.md has the finer rules.

## Changing the budget

A `budget` line belongs to no session, and takes effect when it's read. Then the waiters try again,
longest wait first, so a higher budget may end a wait for memory or let a broad lock be split. The
summary's `locks:` line gives the largest budget that the run had.

If more than N locks are in memory, they're first folded until they fit:

       4  FOLD #1: 3 locks -> night's X lock on t page 1 (rows 1..4) [3/9 locks]
       4  FOLD #2: 2 locks -> night's X lock on t page 2 (rows 5..8) [2/9 locks]
       4  budget is now 2 [2/2 locks]

If no folds could make them fit, as when more than N transactions hold locks, the line is refused.
Nothing is folded or rolled back, and the run goes on with the budget that it had:

       3  budget stays 9: the locks in memory can't fit in 1 [2/9 locks]

## Deadlocks and retries

A deadlock's youngest member is rolled back, and the rest of its lines are skipped. With
`--retries N`, each transaction may be retried N times before it gives up like that. It stands aside
until all those that it was waiting for have ended. Then its lines run again from the first, on the
rows as they now are, and it keeps its age. This is examples/retry.txt:

    # Run this with --retries 3.
    create stock rows 4 page 2 value 100
    ann: update stock 1 add -5
    bob: update stock 2 add -10
    bob: update stock 1 add 10   # bob waits for ann
    bob: commit
    ann: update stock 2 add 5    # and ann for bob, who is younger
    ann: commit

And this is what `tmp/main run tmp/db examples/retry.txt --retries 3` prints:

       2  created stock: 4 rows in 2 pages
       3  ann updated 1 row of stock, sum 95 [1/1000 locks]
       4  bob updated 1 row of stock, sum 90 [2/1000 locks]
       5  bob waits to write stock row 1: blocked by ann's X lock on stock row 1
       7  ann waits to write stock row 2: blocked by bob's X lock on stock row 2
       5  bob rolled back to end a deadlock, and will retry after ann
       7  ann resumes
       7  ann updated 1 row of stock, sum 105 [2/1000 locks]
       8  ann committed
       4  bob begins retry 1 of 3
       4  bob updated 1 row of stock, sum 95 [1/1000 locks]
       5  bob updated 1 row of stock, sum 105 [2/1000 locks]
       6  bob committed

    transactions: 2 committed, 0 rolled back
    retries: 1, and 0 gave up
    locks: at most 2 of 1000
    trades: 0 folds, 0 splits
    waits: 2, of which 0 needless

The summary counts each transaction once, by how it finally ended, and counts the trades and waits
of every try. A transaction that overflows, or whose own locks fill the budget, isn't retried.

## How it trades

**Folding.** When a lock doesn't fit, the engine ranks the folds of every transaction. Those that
would block no waiting transaction come first, then pages before tables, and then those that save
the most. It folds until the lock fits, and goes on with pages until a sixteenth of the budget is
free. If other transactions' locks rule out every fold, the transaction waits for memory.

**Splitting.** A broad lock that blocks someone goes back to one lock for each touched row, if those
fit. Failing that, a table lock goes back to row locks on the contested page and page locks
elsewhere. Otherwise the wait goes on until memory is freed or the holder ends.

**Files.** The folder has a `catalog`, the tables' `blocks`, a redo `log` with its `log_length`, and
`touched`, which holds open transactions' touched rows and uncommitted values. All are checksummed.
While a table is being made there's also a `next_catalog`, which is how the rows of an unfinished
`create` are told from those of a table that an out-of-date catalog leaves out. The empty file
`uses_next_catalog` says that this folder keeps to that.

**Memory.** Besides the locks, memory holds the script and an index entry for each 511-row block
that an open transaction has touched. For a waiter, it holds who is in its way. For a retry, it
holds the transaction's lines and whom it stands aside for, and nothing for each row. Updating ten
million rows within 1,000 locks takes about a second and under 15 MB.

## Limits

### Scripts
- A script that begins with a byte-order mark is refused, even if its first line is a comment.
- A line ends at LF or CR LF, and not at CR alone. So in a script whose lines end in CR, a comment
  swallows all that follows it. If it begins with one, nothing runs, and the exit code is 0.

### Deadlocks
- Two transactions that share no row can deadlock through their broad locks, if there isn't the
  memory to split either. One of them is then rolled back.
- The victim is always the youngest, even if its rollback doesn't end the deadlock. So one tangle
  can roll back two transactions where one would do.

### Files
- A database's file can't be a link that leads out of its folder. Runs and dumps are then refused.
- `dump` refuses a folder that's written as `db/.`, though it takes `db` and `db/`.
- An out-of-date copy of the rows isn't noticed. If `blocks` is replaced by an older copy, or the
  disk loses a write that it said was synced, the old rows are read without a warning.
- A database from an earlier version has no `uses_next_catalog` until a script has run on it. Until
  then, an old catalog isn't noticed if all the rows that it leaves out hold one value, as in a
  table that was never updated. A dump leaves those out, and a run erases them as an unfinished
  `create`. So run an empty script on such a database while its catalog is right.
- Replacing the whole folder, or a link to it, is safe at any instant. Replacing the files inside it
  during a run is noticed before and after each commit and `create`, but not in the instant between
  that check and the rename of a new `catalog` or `log`, which then replaces the one that was put
  there. Copying over the files in place, as `cp backup/* db` does, is only noticed once `catalog`
  has been copied, and a save that's under way by then still writes into them.

### Time and memory
- Thousands of waiters take seconds, since each is looked at after every line. A run with 2,000
  takes a second or two, and one with 5,000 takes 2 to 10. One with 900 writers behind 900 readers
  takes 1 to 5.
- A needless wait is printed again, with all who are still in its way, each time one of them ends.
  With 200 writers behind 200 readers' table locks, that's 185 MB of transcript and 3 seconds. Twice
  as many of each print eight times as much.
- A long chain of sessions, each waiting for the next, makes each search for a deadlock slow. A
  chain of 5,000 takes a few seconds by itself, but there's a search whenever a session that others
  wait for joins it. 500 of those behind a chain of 2,000 take 40 seconds, and a longer chain takes
  minutes.
- At a budget too large for a table lock to be needed, every row gets a lock of its own before its
  page is folded. Updating 100 million rows takes about 16 seconds at 100,000, and 10 at 1,000.
- Folding to fit a lower budget works on a copy of the locks. With ten million row locks in pages of
  64, memory peaks at 220 MB. A lock that's alone on its page takes about 330 bytes. Each table fold
  reads that table's locks, so a line that folds the tables of 20,000 transactions takes about 10
  seconds.

## What's proved, and what's tested

`stet prove` checks the proofs, and `stet test --scripts` runs the tests.

These rules are proved, for all inputs:
- The lock table never holds more locks than its budget, however that's changed.
- A `budget` line either sets the budget, or is refused and changes neither it nor any lock. It's
  never refused if the locks fit already, and a refused one is never reported as set.
- No two transactions hold conflicting locks, of any breadth. So a row that one may write is closed
  to all others.
- A scan or an update only touches a row while its transaction holds a lock that permits that.
- Every row that a transaction has touched stays protected, through every grant, fold, split and
  change of budget, until that transaction ends. Ending one frees only its own locks.
- A split reads back just the rows that were recorded as touched. No two rows share a place on disk.
- A wait is only found needless if nobody in its way has touched the row in a conflicting way.
- A waiter's *rivals* are those with a lock in its way who have locked that very row, or touched it
  in a conflicting way. A try that ends in a wait puts just those on record, and anybody who is
  added between tries is a rival too.
- The deadlock search picks a victim whenever some waiters are stuck, and only picks one who is.
  Waiters are stuck if each needs one of them to end first. In a needless wait, or a wait for
  memory, a waiter is only stuck if every holder of locks is.
- Once a transaction has freed its locks, no new one or retry begins until that search has found no
  deadlock. After a `budget` line the same holds, and the next line waits for that search too.
- A transaction only gives up to end a deadlock if it has no retry left, and only stands aside if it
  has one. It's only rolled back for filling the budget if nobody else holds a lock.
- A victim that's to be retried stands aside until all those that it was waiting for have ended.
  Being rolled back for a retry counts as ending.
- Every try begins with no touch or write on record, and a transaction that has committed is never
  retried or committed again.
- A commit is only reported after the step that saves it has succeeded, and a transaction's locks
  are only freed after its commit or rollback has been reported.
- The line that reports a commit or a new table is written out at once, and not left in a buffer.

This is where the proofs stop:
- Reading the script and the options is only tested, so the same goes for whether the engine uses
  the rows, the budget and the number of retries that you asked for.
- Those about touched rows, needless waits, rivals and what a try begins with assume that the
  `touched` file gives back what was last written to it, or else an error.
- The deadlock search goes by the rivals that are on record. It's only tested that no new rival is
  missed between tries, and that one who ends is taken off. So is that a waiter tries again whenever
  that could help, longest wait first, and so gets the memory that's freed or added.
- One who merely waits behind a deadlock is stuck too. That the victim is in the deadlock itself,
  and is its youngest member, is only tested.
- Those about retries go by the engine's own ids and counts. That just the victim's lines are run
  again, that its retries are counted rightly, and that its retry does come, is only tested.
- They don't cover the rows' values, the redo log or the transcript's words, so that a commit really
  reaches the disk is only tested. Nor do they show that a run never panics, or that it ends.
- They'd all hold if nothing were ever folded or split, and every budget that needs a fold were
  refused. That trades are made is only tested.

These rules are checked as the program runs:
- A retry only begins when it awaits nobody, and a session's lines only run in an open transaction.
- The lock that a split replaces is held, and its pieces fit in the budget.
- All that's read from the database's files matches its checksum. In `touched`, that also catches a
  write that the disk has lost. In the other files it doesn't.
- The log still has every commit that the tables depend on, before any of them is redone. If
  `log_length` is missing or damaged too, commits lost from the log's end aren't noticed.

The rest is only tested:
- Random scripts are compared with a model. They scan, add, set and overflow, on small tables and
  across the blocks of larger ones.
  - Commits give the same answers as if they ran one at a time, and the transcript lists a lock for
    every touched row.
  - Just the needless waits are called so, the right fold is blamed, and the summary's counts agree.
  - Nobody waits for a free row while there's memory, or for a split that would fit. Only a
    deadlock's youngest member is rolled back, and then the next if the rest are still deadlocked.
    Every script ends.
  - Waiters go before new transactions, and held-back sessions in the script's order. Each line is
    run or skipped in order, and once unless its transaction is retried.
  - With retries, a victim stands aside for just the right transactions, keeps its age, and neither
    reads nor saves what an earlier try wrote. It always awaits an older one, which is why a script
    ends however large N is.
  - With `budget` lines, the brackets and the summary show the right budget, and added memory goes
    to the longest wait first. A line is refused just when no folds could make the locks fit, and
    its folds stop as soon as they do.
- The choice of a fold is compared with a ranking of every lock, and a split is only passed over if
  it wouldn't fit.
- The transcripts of 400 larger random scripts are compared with checksums that are on file.
- Through simulated kills, power cuts and failing disks, a reported commit is kept, and no commit or
  new table is half saved. Two runs on one folder take turns.
- Wherever a run was killed, an older catalog is refused, and so is a wrong script, with no file
  changed.
- Whenever its folder is replaced, a run saves all that it reports in the one that it opened.
- Damage to the log, its length or the blocks after a crash is reported, or costs nothing. A full
  disk leaves the tables readable.
- Runs finish in seconds when up to 5,000 sessions wait for rows, splits or lock memory. So do runs
  that fold thousands of times beside up to 200,000 other locks.
- With enough retries, 600 transfers among 20 tellers are each saved once, at budgets of 1,000 and
  6.
- Half a million row locks are folded to fit a lower budget, and split again under a higher one.
