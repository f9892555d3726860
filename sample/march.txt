Calling about it again, as of 2026-04-30 18:00 BST
Period: 2026-03-01 to 2026-03-31

Last contact:   2026-03-30 17:35
Problems:       7 (5 settled, 0 open, 2 dropped)
Promises:       4 (1 kept, 1 late, 2 broken, 0 pending)
First answers:  7 (3 held, 2 came back, 2 dropped, 0 unclear, 0 too early)
Counting any second call as a failure would have failed 2 of those that held.

Topics that bring people back
-----------------------------
topic                            first answers  held  came back  dropped  unclear  too early  % back  repeat calls
Lost or stolen card (CARD_LOST)              1     0          1        0        0          0    100%             1
Disputed payment (DISPUTE)                   2     1          1        0        0          0     50%             2
Can't sign in to the app (APP)               1     1          0        0        0          0      0%             0
Card hasn't arrived (CARD_POST)              1     0          0        1        0          0      0%             0
Mortgage statement (MORTGAGE)                2     1          0        1        0          0      0%             0

First answers by agent
----------------------
agent  first answers  held  came back  dropped  unclear  too early  % back  repeat calls
amy                4     2          1        1        0          0     25%             1
ben                2     1          1        0        0          0     50%             2
chen               1     0          0        1        0          0      0%             0

Scorecard
---------
agent  answers scored  % held  compared  vs others  promises scored  % kept
amy                 4     50%         2       +100                2     50%
ben                 2     50%         1       -100                1      0%
chen                1      0%         1       -100                1      0%

Broken promises
---------------
promise  due               made by  customer  topic     problem  called back
P2       2026-03-06 17:00  ben      C300      DISPUTE   5        2026-03-12 10:15
P3       2026-03-06 17:00  chen     C400      MORTGAGE  6        not yet
