Calling about it again, as of 2026-03-31 18:00 BST

Each problem's course
---------------------
1. C100, Disputed payment, case CS-501: settled on 2026-03-17 15:30
   2026-03-02 09:10  K01  amy   customer called  DISPUTE  first contact
   2026-03-03 15:30  K04  chen  bank called      DISPUTE  same case
   Promise P1 in K01, due 2026-03-04 17:00: kept, called back 2026-03-03 15:30
   First answer by amy: held

2. C100, Lost or stolen card: settled on 2026-03-16 12:00
   2026-03-02 09:10  K01  amy  customer called  CARD_LOST  first contact
   2026-03-09 12:00  K08  ben  customer called  CARD_POST  related topic
   First answer by amy: came back 1 time

3. C200, Can't sign in to the app: settled on 2026-03-05 11:45
   2026-03-02 11:45  K02  ben  customer called  APP  first contact
   First answer by ben: held

4. C200, Mortgage statement: settled on 2026-03-10 10:05
   2026-03-03 10:05  K03  amy  customer called  MORTGAGE  first contact
   First answer by amy: held

5. C300, Disputed payment, case CS-502: open, quiet period ends 2026-04-10 14:00
   2026-03-04 14:20  K05  ben   customer called  DISPUTE  first contact
   2026-03-10 09:25  K09  amy   customer called  DISPUTE  related topic
   2026-03-12 10:15  K10  amy   bank called      DISPUTE  same case
   2026-03-27 13:00  K11  chen  customer called  DISPUTE  same case
   Promise P2 in K05, due 2026-03-06 17:00: broken, called back 2026-03-12 10:15
   Promise P4 in K09, due 2026-03-11 17:00: late, called back 2026-03-12 10:15
   First answer by ben: came back 2 times

6. C400, Mortgage statement: dropped after a broken promise
   2026-03-05 08:55  K06  chen  customer called         MORTGAGE  first contact
   2026-03-06 16:40  K07  chen  bank called, no answer  MORTGAGE  related topic
   Promise P3 in K06, due 2026-03-06 17:00: broken
   First answer by chen: dropped

7. C500, Card hasn't arrived: open, quiet period ends 2026-04-09 12:00
   2026-03-30 17:35  K12  amy  customer called  CARD_POST  first contact
   Promise P5 in K12, due 2026-04-02 12:00: pending
   First answer by amy: too early
