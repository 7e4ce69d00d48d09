   2  created accounts: 16 rows in 2 pages
   3  payday updated 4 rows of accounts, sum 600 [4/6 locks]
   4  FOLD #1: 4 locks -> payday's X lock on accounts page 1 (rows 1..8) [3/6 locks]
   4  audit scanned 5 rows of accounts, sum 500 [6/6 locks]
   5  teller waits NEEDLESSLY to write accounts row 2: blocked by payday's X lock on accounts page 1 (rows 1..8) from fold #1
   6  audit committed
   5  SPLIT #1: payday's X lock on accounts page 1 (rows 1..8) -> 4 row locks [4/6 locks]
   5  teller resumes
   5  teller updated 1 row of accounts, sum 80 [5/6 locks]
   7  in memory [5/6 locks]
        payday's X lock on accounts row 1
        payday's X lock on accounts row 3
        payday's X lock on accounts row 5
        payday's X lock on accounts row 7
        teller's X lock on accounts row 2
   8  teller waits to read accounts row 3: blocked by payday's X lock on accounts row 3
   9  payday committed
   8  teller resumes
   8  teller scanned 1 row of accounts, sum 150 [2/6 locks]
  10  teller committed

transactions: 3 committed, 0 rolled back
locks: at most 6 of 6
trades: 1 fold, 1 split
waits: 2, of which 1 needless
  fold #1 caused 1 needless wait
