// The report for a period, with its scorecard.
import server/scenarios
import ./command { expect_report }

test "a month's report sees the returns on either side of it" with scenarios {
  expect_report(
    options: "--as-of '2026-04-30 18:00' --from 2026-03-01 --to 2026-03-31",
    calls: """
      K01,2026-02-10 09:00,C1,dev,inbound,APP,
      K02,2026-02-26 09:00,C2,amy,inbound,LOST,
      K03,2026-03-02 09:00,C2,ben,inbound,POST,
      K04,2026-02-27 10:00,C3,chen,inbound,DISPUTE,CS-1
      K05,2026-03-30 11:00,C4,amy,inbound,DISPUTE,CS-2
      K06,2026-04-07 09:00,C4,ben,inbound,DISPUTE,CS-2
      K07,2026-03-25 12:00,C5,ben,inbound,DISPUTE,CS-3
      K08,2026-03-27 10:00,C5,amy,outbound,DISPUTE,CS-3
      K09,2026-04-02 09:00,C5,dev,inbound,APP,
      K10,2026-03-12 14:00,C6,dev,outbound,APP,
      """,
    promises: """
      P1,K04,DISPUTE,CS-1,2026-03-03 17:00
      P2,K05,DISPUTE,CS-2,2026-04-01 17:00
      P3,K07,DISPUTE,CS-3,2026-03-27 17:00
      """,
    output: """
      Calling about it again, as of 2026-04-30 18:00 UTC
      Period: 2026-03-01 to 2026-03-31

      Last contact:   2026-04-07 09:00
      Problems:       4 (3 settled, 0 open, 1 dropped)
      Promises:       2 (1 kept, 0 late, 1 broken, 0 pending)
      First answers:  2 (1 held, 1 came back, 0 dropped, 0 unclear, 0 too early)
      Counting any second call as a failure would have failed 1 of those that held.

      Topics that bring people back
      -----------------------------
      topic                       first answers  held  came back  dropped  unclear  too early  % back  repeat calls
      Disputed payment (DISPUTE)              2     1          1        0        0          0     50%             1

      First answers by agent
      ----------------------
      agent  first answers  held  came back  dropped  unclear  too early  % back  repeat calls
      amy                1     0          1        0        0          0    100%             1
      ben                1     1          0        0        0          0      0%             0

      Scorecard
      ---------
      agent  answers scored  % held  compared  vs others  promises scored  % kept
      amy                 1      0%         1       -100                0       -
      ben                 1    100%         1       +100                1    100%
      chen                0       -         0          -                1      0%

      Broken promises
      ---------------
      promise  due               made by  customer  topic    problem  called back
      P1       2026-03-03 17:00  chen     C3        DISPUTE  3        not yet

      Each problem's course
      ---------------------
      3. C3, Disputed payment, case CS-1: dropped after a broken promise
         2026-02-27 10:00  K04  chen  customer called  DISPUTE  first contact
         Promise P1 in K04, due 2026-03-03 17:00: broken
         First answer by chen: dropped

      4. C4, Disputed payment, case CS-2: settled on 2026-04-21 09:00
         2026-03-30 11:00  K05  amy  customer called  DISPUTE  first contact
         2026-04-07 09:00  K06  ben  customer called  DISPUTE  same case
         Promise P2 in K05, due 2026-04-01 17:00: broken
         First answer by amy: came back once

      5. C5, Disputed payment, case CS-3: settled on 2026-04-10 10:00
         2026-03-25 12:00  K07  ben  customer called  DISPUTE  first contact
         2026-03-27 10:00  K08  amy  bank called      DISPUTE  same case
         Promise P3 in K07, due 2026-03-27 17:00: kept, called back 2026-03-27 10:00
         First answer by ben: held

      7. C6, Can't sign in: settled on 2026-03-15 14:00
         2026-03-12 14:00  K10  dev  bank called  APP  first contact
         No first answer to judge
      """,
  )
}

test "an agent who takes the hard topics is compared on them" with scenarios {
  expect_report(
    options: "--as-of '2026-04-30 18:00' --from 2026-03-01 --to 2026-03-31 --brief",
    calls: """
      K01,2026-03-01 09:00,C01,amy,inbound,DISPUTE,
      K02,2026-03-02 09:00,C02,amy,inbound,DISPUTE,
      K03,2026-03-03 09:00,C03,amy,inbound,DISPUTE,
      K04,2026-03-04 15:00,C03,dev,inbound,DISPUTE,
      K05,2026-03-04 09:00,C04,amy,inbound,DISPUTE,
      K06,2026-03-05 15:00,C04,dev,inbound,DISPUTE,
      K07,2026-03-05 09:00,C05,amy,inbound,APP,
      K08,2026-03-06 09:00,C06,ben,inbound,DISPUTE,
      K09,2026-03-07 15:00,C06,dev,inbound,DISPUTE,
      K10,2026-03-07 09:00,C07,ben,inbound,APP,
      K11,2026-03-08 09:00,C08,ben,inbound,APP,
      K12,2026-03-09 09:00,C09,ben,inbound,APP,
      K13,2026-03-10 09:00,C10,ben,inbound,APP,
      K14,2026-03-11 15:00,C10,dev,inbound,APP,
      K15,2026-03-11 09:00,C11,ben,inbound,GENERAL,
      K16,2026-03-12 09:00,C12,ben,inbound,GENERAL,
      K17,2026-03-13 09:00,C13,ben,inbound,GENERAL,
      K18,2026-03-14 09:00,C14,chen,inbound,DISPUTE,
      K19,2026-03-15 09:00,C15,chen,inbound,DISPUTE,
      K20,2026-03-16 15:00,C15,dev,inbound,DISPUTE,
      K21,2026-03-16 09:00,C16,chen,inbound,DISPUTE,
      K22,2026-03-17 15:00,C16,dev,inbound,DISPUTE,
      K23,2026-03-17 09:00,C17,chen,inbound,APP,
      K24,2026-03-18 09:00,C18,chen,inbound,APP,
      K25,2026-03-19 09:00,C19,chen,inbound,GENERAL,
      """,
    output: """
      Calling about it again, as of 2026-04-30 18:00 UTC
      Period: 2026-03-01 to 2026-03-31

      Last contact:   2026-03-19 09:00
      Problems:       19 (19 settled, 0 open, 0 dropped)
      Promises:       0 (0 kept, 0 late, 0 broken, 0 pending)
      First answers:  19 (13 held, 6 came back, 0 dropped, 0 unclear, 0 too early)
      Counting any second call as a failure would have failed 0 of those that held.

      Topics that bring people back
      -----------------------------
      topic                       first answers  held  came back  dropped  unclear  too early  % back  repeat calls
      Disputed payment (DISPUTE)              8     3          5        0        0          0     63%             5
      Can't sign in (APP)                     7     6          1        0        0          0     14%             1
      General enquiry (GENERAL)               4     4          0        0        0          0      0%             0

      First answers by agent
      ----------------------
      agent  first answers  held  came back  dropped  unclear  too early  % back  repeat calls
      amy                5     3          2        0        0          0     40%             2
      ben                8     6          2        0        0          0     25%             2
      chen               6     4          2        0        0          0     33%             2

      Scorecard
      ---------
      agent  answers scored  % held  compared  vs others  promises scored  % kept
      amy                 5     60%         5        +23                0       -
      ben                 8     75%         8        -18                0       -
      chen                6     67%         6         +3                0       -

      Broken promises
      ---------------
      None.
      """,
  )
}

test "the morning after a month, some answers and promises aren't scored yet" with scenarios {
  expect_report(
    options: "--as-of '2026-04-01 09:00' --from 2026-03-01 --to 2026-03-31 --brief",
    calls: """
      K01,2026-03-18 09:00,C1,amy,inbound,DISPUTE,CS-1
      K02,2026-03-30 09:00,C1,ben,inbound,DISPUTE,CS-1
      K03,2026-03-18 09:01,C2,amy,inbound,DISPUTE,CS-2
      K04,2026-03-20 09:00,C2,ben,inbound,DISPUTE,CS-2
      K05,2026-03-02 09:00,C3,ben,inbound,DISPUTE,CS-3
      K06,2026-03-24 09:00,C4,chen,inbound,LOST,
      K06,2026-03-24 09:00,C4,chen,inbound,POST,
      K07,2026-03-25 09:00,C4,ben,inbound,LOST,
      K08,2026-03-30 10:00,C5,ben,inbound,APP,
      K09,2026-03-31 12:00,C5,ben,outbound,APP,
      K10,2026-03-30 11:00,C6,ben,inbound,APP,
      K11,2026-03-31 13:00,C6,ben,outbound,APP,
      """,
    promises: """
      P1,K08,APP,,2026-03-31 09:00
      P2,K10,APP,,2026-03-31 17:00
      """,
    output: """
      Calling about it again, as of 2026-04-01 09:00 UTC
      Period: 2026-03-01 to 2026-03-31, provisional

      Last contact:   2026-03-31 13:00
      Problems:       6 (1 settled, 5 open, 0 dropped)
      Promises:       2 (1 kept, 1 late, 0 broken, 0 pending)
      First answers:  6 (1 held, 3 came back, 0 dropped, 0 unclear, 2 too early)
      Counting any second call as a failure would have failed 0 of those that held.

      Topics that bring people back
      -----------------------------
      topic                       first answers  held  came back  dropped  unclear  too early  % back  repeat calls
      Disputed payment (DISPUTE)              3     1          2        0        0          0     67%             2
      Card hasn't arrived (POST)              1     0          1        0        0          0    100%             1
      Lost card (LOST)                        1     0          1        0        0          0    100%             1
      Can't sign in (APP)                     2     0          0        0        0          2      0%             0

      First answers by agent
      ----------------------
      agent  first answers  held  came back  dropped  unclear  too early  % back  repeat calls
      amy                2     0          2        0        0          0    100%             2
      ben                3     1          0        0        0          2      0%             0
      chen               1     0          1        0        0          0    100%             1

      Scorecard
      ---------
      agent  answers scored  % held  compared  vs others  promises scored  % kept
      amy                 1      0%         1       -100                0       -
      ben                 1    100%         1       +100                1      0%
      chen                0       -         0          -                0       -

      Broken promises
      ---------------
      None.
      """,
  )
}

test "a period runs from midnight to midnight in --zone" with scenarios {
  expect_report(
    options: "--as-of '2026-04-01 00:00' --zone Europe/London --from 2026-03-01 --to 2026-03-31 --brief",
    calls: """
      K1,2026-02-28 23:59,C1,amy,inbound,GENERAL,
      K2,2026-03-01 00:00,C2,ben,inbound,GENERAL,
      K3,2026-03-31 23:59:59,C3,chen,inbound,GENERAL,
      K4,2026-03-31 23:00+00:00,C4,dev,inbound,GENERAL,
      K5,2026-04-01 09:00,C5,dev,inbound,APP,
      """,
    output: """
      Calling about it again, as of 2026-04-01 00:00 BST
      Period: 2026-03-01 to 2026-03-31
      Left out as later than that: 1 matter, with 0 promises

      Last contact:   2026-04-01 00:00
      Problems:       2 (2 settled, 0 open, 0 dropped)
      Promises:       0 (0 kept, 0 late, 0 broken, 0 pending)
      First answers:  2 (2 held, 0 came back, 0 dropped, 0 unclear, 0 too early)
      Counting any second call as a failure would have failed 0 of those that held.

      Topics that bring people back
      -----------------------------
      topic                      first answers  held  came back  dropped  unclear  too early  % back  repeat calls
      General enquiry (GENERAL)              2     2          0        0        0          0      0%             0

      First answers by agent
      ----------------------
      agent  first answers  held  came back  dropped  unclear  too early  % back  repeat calls
      ben                1     1          0        0        0          0      0%             0
      chen               1     1          0        0        0          0      0%             0

      Scorecard
      ---------
      agent  answers scored  % held  compared  vs others  promises scored  % kept
      ben                 1    100%         1          0                0       -
      chen                1    100%         1          0                0       -

      Broken promises
      ---------------
      None.
      """,
  )
}

test "answers with several topics, with no benchmark or with no clear verdict" with scenarios {
  expect_report(
    options: "--as-of '2026-04-30 18:00' --from 2026-03-01 --to 2026-03-31 --brief",
    calls: """
      K01,2026-03-01 09:00,C01,amy,inbound,LOST,
      K01,2026-03-01 09:00,C01,amy,inbound,POST,
      K02,2026-03-02 09:00,C02,amy,inbound,LOST,
      K03,2026-03-03 09:00,C03,amy,inbound,LOST,
      K04,2026-03-04 15:00,C03,dev,inbound,LOST,
      K05,2026-03-04 09:00,C04,amy,inbound,LOST,
      K06,2026-03-05 15:00,C04,dev,inbound,LOST,
      K07,2026-03-05 09:00,C05,amy,inbound,APP,
      K08,2026-03-06 09:00,C06,ben,inbound,LOST,
      K09,2026-03-07 09:00,C07,ben,inbound,LOST,
      K10,2026-03-08 15:00,C07,dev,inbound,LOST,
      K11,2026-03-08 09:00,C08,ben,inbound,POST,
      K12,2026-03-09 15:00,C08,dev,inbound,POST,
      K21,2026-03-10 09:00,C20,ben,inbound,DISPUTE,CS-1
      K22,2026-03-11 09:00,C20,chen,inbound,DISPUTE,CS-2
      K23,2026-03-12 09:00,C20,dev,inbound,DISPUTE,
      """,
    output: """
      Calling about it again, as of 2026-04-30 18:00 UTC
      Period: 2026-03-01 to 2026-03-31

      Last contact:   2026-03-12 09:00
      Problems:       10 (10 settled, 0 open, 0 dropped)
      Promises:       0 (0 kept, 0 late, 0 broken, 0 pending)
      First answers:  10 (4 held, 4 came back, 0 dropped, 2 unclear, 0 too early)
      Counting any second call as a failure would have failed 0 of those that held.

      Topics that bring people back
      -----------------------------
      topic                       first answers  held  came back  dropped  unclear  too early  % back  repeat calls
      Lost card (LOST)                        6     3          3        0        0          0     50%             3
      Card hasn't arrived (POST)              2     1          1        0        0          0     50%             1
      Can't sign in (APP)                     1     1          0        0        0          0      0%             0
      Disputed payment (DISPUTE)              2     0          0        0        2          0      0%             0

      First answers by agent
      ----------------------
      agent  first answers  held  came back  dropped  unclear  too early  % back  repeat calls
      amy                5     3          2        0        0          0     40%             2
      ben                4     1          2        0        1          0     50%             2
      chen               1     0          0        0        1          0      0%             0

      Scorecard
      ---------
      agent  answers scored  % held  compared  vs others  promises scored  % kept
      amy                 5     60%         4        +13                0       -
      ben                 3     33%         3        -33                0       -
      chen                0       -         0          -                0       -

      Broken promises
      ---------------
      None.
      """,
  )
}

test "a period with nothing in it" with scenarios {
  expect_report(
    options: "--as-of '2026-03-10 12:00' --from 2026-03-10 --to 2026-03-10",
    calls: """
      K1,2026-03-02 09:00,C1,amy,inbound,APP,
      """,
    output: """
      Calling about it again, as of 2026-03-10 12:00 UTC
      Period: 2026-03-10 to 2026-03-10, provisional

      Last contact:   2026-03-02 09:00
      Problems:       0 (0 settled, 0 open, 0 dropped)
      Promises:       0 (0 kept, 0 late, 0 broken, 0 pending)
      First answers:  0 (0 held, 0 came back, 0 dropped, 0 unclear, 0 too early)
      Counting any second call as a failure would have failed 0 of those that held.

      Topics that bring people back
      -----------------------------
      None.

      First answers by agent
      ----------------------
      None.

      Scorecard
      ---------
      None.

      Broken promises
      ---------------
      None.

      Each problem's course
      ---------------------
      None.
      """,
  )
}

test "an answer counts under its own call's topics in its problem, each once" with scenarios {
  expect_report(
    options: "--as-of '2026-06-01 00:00' --from 2026-03-01 --to 2026-03-31 --brief",
    calls: """
      K01,2026-02-27 10:00,C1,chen,unanswered,POST,
      K02,2026-03-02 10:00,C1,amy,inbound,LOST,
      K03,2026-03-03 10:00,C2,ben,inbound,LOST,A
      K03,2026-03-03 10:00,C2,ben,inbound,LOST,
      K04,2026-03-04 10:00,C3,ben,inbound,LOST,
      K04,2026-03-04 10:00,C3,ben,inbound,DISPUTE,
      K05,2026-03-05 10:00,C3,chen,inbound,POST,
      """,
    output: """
      Calling about it again, as of 2026-06-01 00:00 UTC
      Period: 2026-03-01 to 2026-03-31

      Last contact:   2026-03-05 10:00
      Problems:       4 (4 settled, 0 open, 0 dropped)
      Promises:       0 (0 kept, 0 late, 0 broken, 0 pending)
      First answers:  4 (3 held, 1 came back, 0 dropped, 0 unclear, 0 too early)
      Counting any second call as a failure would have failed 1 of those that held.

      Topics that bring people back
      -----------------------------
      topic                       first answers  held  came back  dropped  unclear  too early  % back  repeat calls
      Lost card (LOST)                        3     2          1        0        0          0     33%             1
      Disputed payment (DISPUTE)              1     1          0        0        0          0      0%             0

      First answers by agent
      ----------------------
      agent  first answers  held  came back  dropped  unclear  too early  % back  repeat calls
      amy                1     1          0        0        0          0      0%             0
      ben                3     2          1        0        0          0     33%             1

      Scorecard
      ---------
      agent  answers scored  % held  compared  vs others  promises scored  % kept
      amy                 1    100%         1        +50                0       -
      ben                 3     67%         2        -50                0       -

      Broken promises
      ---------------
      None.
      """,
  )
}
