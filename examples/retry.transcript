   2  created stock: 4 rows in 2 pages
   3  ann updated 1 row of stock, sum 95 [1/1000 locks]
   4  bob updated 1 row of stock, sum 90 [2/1000 locks]
   5  bob waits to write stock row 1: blocked by ann's X lock on stock row 1
   7  ann waits to write stock row 2: blocked by bob's X lock on stock row 2
   5  bob rolled back to end a deadlock, and will retry after ann
   7  ann resumes
   7  ann updated 1 row of stock, sum 105 [2/1000 locks]
   8  ann committed
   4  bob begins retry 1 of 3
   4  bob updated 1 row of stock, sum 95 [1/1000 locks]
   5  bob updated 1 row of stock, sum 105 [2/1000 locks]
   6  bob committed

transactions: 2 committed, 0 rolled back
retries: 1, and 0 gave up
locks: at most 2 of 1000
trades: 0 folds, 0 splits
waits: 2, of which 0 needless
