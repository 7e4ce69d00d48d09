# Row Locks on a Budget

A table engine with room for a fixed number of locks. It runs scripted scans and updates over logged
tables. When lock memory fills, it folds somebody's row locks into a page or table lock. When that
lock blocks someone and memory allows, it rebuilds the narrow locks from a disk record of touched
rows. The transcript shows each trade, and the needless waits that it caused.

## Running it

    stet build
    tmp/main run tmp/db examples/payday.txt --budget 6
    tmp/main dump tmp/db

`run FOLDER SCRIPT` makes the database if it's missing, and reads standard input if SCRIPT is `-`.
The budget is 1,000 locks by default. `dump FOLDER` prints each committed row as `TABLE ROW VALUE`.
The exit code is 2 for a mistake in the script or the options, and 1 if a file can't be used.

This is the example's script:

    # Run this with --budget 6.
    create accounts rows 16 page 8 value 100
    payday: update accounts 1..8 by 2 add 50
    audit: scan accounts 9..13          # memory fills up, so payday's rows are folded
    teller: update accounts 2 add -20   # payday never touched row 2
    audit: commit                       # now there's memory for a split
    locks
    teller: scan accounts 3             # payday did touch row 3
    payday: commit
    teller: commit

In its transcript, each event begins with the number of the script line that it belongs to. S is a
shared lock, and X an exclusive one. A split has the number of the fold that it undoes.

       2  created accounts: 16 rows in 2 pages
       3  payday updated 4 rows of accounts, sum 600 [4/6 locks]
       4  FOLD #1: 4 locks -> payday's X lock on accounts page 1 (rows 1..8) [3/6 locks]
       4  audit scanned 5 rows of accounts, sum 500 [6/6 locks]
       5  teller waits NEEDLESSLY to write accounts row 2: blocked by payday's X lock on accounts page 1 (rows 1..8) from fold #1
       6  audit committed
       5  SPLIT #1: payday's X lock on accounts page 1 (rows 1..8) -> 4 row locks [4/6 locks]
       5  teller resumes
       5  teller updated 1 row of accounts, sum 80 [5/6 locks]
       7  in memory [5/6 locks]
            payday's X lock on accounts row 1
            payday's X lock on accounts row 3
            payday's X lock on accounts row 5
            payday's X lock on accounts row 7
            teller's X lock on accounts row 2
       8  teller waits to read accounts row 3: blocked by payday's X lock on accounts row 3
       9  payday committed
       8  teller resumes
       8  teller scanned 1 row of accounts, sum 150 [2/6 locks]
      10  teller committed

    transactions: 3 committed, 0 rolled back
    locks: at most 6 of 6
    trades: 1 fold, 1 split
    waits: 2, of which 1 needless
      fold #1 caused 1 needless wait

## Scripts

| Line | What it does |
|-|-|
| `create TABLE rows N page N value N` | Makes a table, with that many rows, rows to a page, and first value. Rows are numbered from 1, and each holds a 64-bit integer. |
| `NAME: scan TABLE [FIRST..LAST] [by N]` | Reads every Nth row of the range, and prints their sum. The range can be one number, and is the whole table by default. |
| `NAME: update TABLE [FIRST..LAST] [by N] add N` | Adds to those rows, and prints their new sum. `set N` replaces them instead. |
| `NAME: commit`, `NAME: abort` | Ends the session's transaction. Its next line begins another. |
| `locks` | Lists the locks in memory. |

Locks are taken a row at a time, and held until the transaction ends. While a session waits, its
later lines queue up and the other sessions go on. What a transaction frees is offered to those who
are waiting before any new transaction begins. NOTES.md has the finer rules.

## How it trades

**Folding.** When a lock doesn't fit, the engine ranks the folds of every transaction. Those that
would block no waiting transaction come first, then pages before tables, and then those that save
the most. It folds until the lock fits, and goes on with pages until a sixteenth of the budget is
free. If other transactions' locks rule out every fold, the transaction waits for memory.

**Splitting.** A broad lock that blocks someone goes back to one lock for each touched row, if those
fit. Failing that, a table lock goes back to row locks on the contested page and page locks
elsewhere. Otherwise the wait goes on until memory is freed or the holder ends. It's *needless* if
no holder has touched the row in a conflicting way.

**Files.** The folder has a `catalog`, the tables' `blocks`, a redo `log` with its `log_length`, and
`touched`, which holds open transactions' touched rows and uncommitted values. All are checksummed.
Besides the locks, memory holds the script and an index entry for each 511-row block that an open
transaction has touched.
Updating ten million rows within 1,000 locks takes about a second and under 15 MB.

## What's proved, and what's tested

Proved, for all inputs:
- The lock table never holds more locks than its budget.
- No two transactions hold conflicting locks, of any breadth. So a row that one may write is closed
  to all others.
- A scan or an update only touches a row while its transaction holds a lock that permits that.
- Every row that a transaction has touched stays protected, through every grant, fold and split,
  until that transaction ends. Ending one frees only its own locks.
- The touches that a split reads back are just those that were noted, in any block of any table, and
  no two rows share a place on disk.
- A wait is only found needless if nobody in its way has touched the row in a conflicting way.
- The deadlock search only picks a victim from a group of waiters of whom none can go on first, and
  it misses no such group. A needless wait, or a wait for memory, only counts if every other holder
  of locks is in the group.
- Once a transaction has freed its locks, no new one begins until that search has found no deadlock.
- A commit is only reported after the step that saves it has succeeded, and a transaction's locks
  are only freed after its commit or rollback has been reported.
- The line that reports a commit or a new table is written out at once, and not left in a buffer.

Where the proofs stop:
- Those about touched rows and needless waits stop at the `touched` file. They take it as given that
  a record which is read from it without an error holds what was last written there. They do cover
  a read or a write that fails.
- The deadlock search goes by the reason that each waiter was last given. That each has just tried
  again is only tested.
- They don't cover the rows' values, the redo log or the transcript's words, so that a commit really
  reaches the disk is only tested. Nor do they show that a run never panics, or that it ends.
- They'd all hold if nothing were ever folded or split. That trades are made is only tested.

Checked at run time:
- The lock that a split replaces is held, and its pieces fit in the budget.
- All that's read from the database's files matches its checksum. In `touched`, that also catches a
  write that the disk has lost. In the other files it doesn't.
- The log still has every commit that the tables depend on, before any of them is redone.

Only tested:
- Random scripts are compared with a model. They scan, add, set and overflow, on small tables and
  across the blocks of larger ones.
  - Commits give the same answers as if they ran one at a time, and the transcript lists a lock for
    every touched row.
  - Just the needless waits are called so, the right fold is blamed, and the summary's counts agree.
  - Nobody waits for a free row while there's memory, or for a split that would fit. Only a
    deadlock's youngest member is rolled back, and then the next if the rest are still deadlocked.
    Every script ends.
  - Waiters go before new transactions, and held-back sessions in the script's order. Each line is
    run or skipped once, and in order.
- Which fold is chosen.
- Through simulated kills, power cuts and failing disks, a reported commit is kept, and no commit or
  new table is half saved. Two runs on one folder take turns.
- Damage to the log, its length or the blocks after a crash is reported, or costs nothing. A full
  disk leaves the tables readable.
- Scripts with 900 to 2,000 sessions competing for rows or lock memory finish in seconds.
