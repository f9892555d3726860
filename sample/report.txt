Calling about it again, as of 2026-03-31 18:00 BST

Last contact:   2026-03-30 17:35
Problems:       7 (4 settled, 2 open, 1 dropped)
Promises:       5 (1 kept, 1 late, 2 broken, 1 pending)
First answers:  7 (3 held, 2 came back, 1 dropped, 0 unclear, 1 too early)
Counting any second call as a failure would have failed 2 of those that held.

Topics that bring people back
-----------------------------
topic                            first answers  held  came back  dropped  unclear  too early  % back  repeat calls
Lost or stolen card (CARD_LOST)              1     0          1        0        0          0    100%             1
Disputed payment (DISPUTE)                   2     1          1        0        0          0     50%             2
Can't sign in to the app (APP)               1     1          0        0        0          0      0%             0
Card hasn't arrived (CARD_POST)              1     0          0        0        0          1      0%             0
Mortgage statement (MORTGAGE)                2     1          0        1        0          0      0%             0

First answers by agent
----------------------
agent  first answers  held  came back  dropped  unclear  too early  % back  repeat calls
amy                4     2          1        0        0          1     25%             1
ben                2     1          1        0        0          0     50%             2
chen               1     0          0        1        0          0      0%             0

Broken promises
---------------
promise  due               made by  customer  topic     problem  called back
P2       2026-03-06 17:00  ben      C300      DISPUTE   5        2026-03-12 10:15
P3       2026-03-06 17:00  chen     C400      MORTGAGE  6        not yet

Each problem's course
---------------------
1. C100, Disputed payment, case CS-501: settled on 2026-03-17 15:30
   2026-03-02 09:10  K01  amy   customer called  DISPUTE  first contact
   2026-03-03 15:30  K04  chen  bank called      DISPUTE  same case
   Promise P1 in K01, due 2026-03-04 17:00: kept, called back 2026-03-03 15:30
   First answer by amy: held

2. C100, Lost or stolen card: settled on 2026-03-16 12:00
   2026-03-02 09:10  K01  amy  customer called  CARD_LOST  first contact
   2026-03-09 12:00  K08  ben  customer called  CARD_POST  related topic
   First answer by amy: came back once

3. C200, Can't sign in to the app: settled on 2026-03-05 11:45
   2026-03-02 11:45  K02  ben  customer called  APP  first contact
   First answer by ben: held

4. C200, Mortgage statement: settled on 2026-03-10 10:05
   2026-03-03 10:05  K03  amy  customer called  MORTGAGE  first contact
   First answer by amy: held

5. C300, Disputed payment, case CS-502: open, quiet period ends 2026-04-10 14:00
   2026-03-04 14:20  K05  ben   customer called  DISPUTE  first contact
   2026-03-10 09:25  K09  amy   customer called  DISPUTE  related topic
   2026-03-12 10:15  K10  amy   bank called      DISPUTE  same case
   2026-03-27 13:00  K11  chen  customer called  DISPUTE  same case
   Promise P2 in K05, due 2026-03-06 17:00: broken, called back 2026-03-12 10:15
   Promise P4 in K09, due 2026-03-11 17:00: late, called back 2026-03-12 10:15
   First answer by ben: came back 2 times

6. C400, Mortgage statement: dropped after a broken promise
   2026-03-05 08:55  K06  chen  customer called         MORTGAGE  first contact
   2026-03-06 16:40  K07  chen  bank called, no answer  MORTGAGE  related topic
   Promise P3 in K06, due 2026-03-06 17:00: broken
   First answer by chen: dropped

7. C500, Card hasn't arrived: open, quiet period ends 2026-04-09 12:00
   2026-03-30 17:35  K12  amy  customer called  CARD_POST  first contact
   Promise P5 in K12, due 2026-04-02 12:00: pending
   First answer by amy: too early
