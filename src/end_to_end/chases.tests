// Topics whose family is *, which is related to every topic.
import server/scenarios
import ./command { expect_report }

test "a chase is a return up to the end of the quiet period, and then starts a problem"
    with scenarios {
  expect_report(
    options: "--as-of '2026-04-30 18:00'",
    calls: """
      K1,2026-03-02 09:00,C1,amy,inbound,LOST,
      K2,2026-03-09 09:00,C1,ben,inbound,CHASE,
      K3,2026-03-02 09:00,C2,amy,inbound,LOST,
      K4,2026-03-09 09:01,C2,ben,inbound,CHASE,
      """,
    output: """
      Calling about it again, as of 2026-04-30 18:00 UTC

      Last contact:   2026-03-09 09:01
      Problems:       3 (3 settled, 0 open, 0 dropped)
      Promises:       0 (0 kept, 0 late, 0 broken, 0 pending)
      First answers:  3 (2 held, 1 came back, 0 dropped, 0 unclear, 0 too early)
      Counting any second call as a failure would have failed 0 of those that held.

      Topics that bring people back
      -----------------------------
      topic                      first answers  held  came back  dropped  unclear  too early  % back  repeat calls
      Lost card (LOST)                       2     1          1        0        0          0     50%             1
      Chasing an update (CHASE)              1     1          0        0        0          0      0%             0

      First answers by agent
      ----------------------
      agent  first answers  held  came back  dropped  unclear  too early  % back  repeat calls
      amy                2     1          1        0        0          0     50%             1
      ben                1     1          0        0        0          0      0%             0

      Broken promises
      ---------------
      None.

      Each problem's course
      ---------------------
      1. C1, Lost card: settled on 2026-03-12 09:00
         2026-03-02 09:00  K1  amy  customer called  LOST   first contact
         2026-03-09 09:00  K2  ben  customer called  CHASE  related topic
         First answer by amy: came back once

      2. C2, Lost card: settled on 2026-03-09 09:00
         2026-03-02 09:00  K3  amy  customer called  LOST  first contact
         First answer by amy: held

      3. C2, Chasing an update: settled on 2026-03-12 09:01
         2026-03-09 09:01  K4  ben  customer called  CHASE  first contact
         First answer by ben: held
      """,
  )
}

test "a chase ties between two problems, and stays out of one with another case" with scenarios {
  expect_report(
    options: "--as-of '2026-04-30 18:00'",
    calls: """
      K1,2026-03-02 09:00,C1,amy,inbound,LOST,
      K2,2026-03-03 10:00,C1,ben,inbound,DISPUTE,D1
      K3,2026-03-06 11:00,C1,chen,inbound,CHASE,
      K4,2026-03-02 09:30,C2,amy,inbound,DISPUTE,D2
      K5,2026-03-04 11:00,C2,chen,inbound,CHASE,D3
      """,
    output: """
      Calling about it again, as of 2026-04-30 18:00 UTC

      Last contact:   2026-03-06 11:00
      Problems:       4 (4 settled, 0 open, 0 dropped)
      Promises:       0 (0 kept, 0 late, 0 broken, 0 pending)
      First answers:  4 (2 held, 0 came back, 0 dropped, 2 unclear, 0 too early)
      Counting any second call as a failure would have failed 1 of those that held.

      Topics that bring people back
      -----------------------------
      topic                       first answers  held  came back  dropped  unclear  too early  % back  repeat calls
      Chasing an update (CHASE)               1     1          0        0        0          0      0%             0
      Lost card (LOST)                        1     0          0        0        1          0      0%             0
      Disputed payment (DISPUTE)              2     1          0        0        1          0      0%             0

      First answers by agent
      ----------------------
      agent  first answers  held  came back  dropped  unclear  too early  % back  repeat calls
      amy                2     1          0        0        1          0      0%             0
      ben                1     0          0        0        1          0      0%             0
      chen               1     1          0        0        0          0      0%             0

      Broken promises
      ---------------
      None.

      Each problem's course
      ---------------------
      1. C1, Lost card: settled on 2026-03-09 11:00
         2026-03-02 09:00  K1  amy  customer called  LOST  first contact
         First answer by amy: unclear, as the call at 2026-03-06 11:00 may have been about another problem

      2. C1, Disputed payment, case D1: settled on 2026-03-17 10:00
         2026-03-03 10:00  K2  ben   customer called  DISPUTE  first contact
         2026-03-06 11:00  K3  chen  customer called  CHASE    best guess
         First answer by ben: unclear, as the call at 2026-03-06 11:00 may have been about another problem

      3. C2, Disputed payment, case D2: settled on 2026-03-16 09:30
         2026-03-02 09:30  K4  amy  customer called  DISPUTE  first contact
         First answer by amy: held

      4. C2, Chasing an update, case D3: settled on 2026-03-07 11:00
         2026-03-04 11:00  K5  chen  customer called  CHASE  first contact
         First answer by chen: held
      """,
  )
}

test "a chase isn't the very same topic as an earlier chase" with scenarios {
  expect_report(
    options: "--as-of '2026-04-30 18:00'",
    calls: """
      K1,2026-03-02 09:00,C1,amy,inbound,LOST,
      K2,2026-03-03 10:00,C1,ben,inbound,DISPUTE,D1
      K3,2026-03-05 11:00,C1,chen,inbound,CHASE,D1
      K4,2026-03-06 11:00,C1,chen,inbound,CHASE,
      """,
    output: """
      Calling about it again, as of 2026-04-30 18:00 UTC

      Last contact:   2026-03-06 11:00
      Problems:       2 (2 settled, 0 open, 0 dropped)
      Promises:       0 (0 kept, 0 late, 0 broken, 0 pending)
      First answers:  2 (0 held, 1 came back, 0 dropped, 1 unclear, 0 too early)
      Counting any second call as a failure would have failed 0 of those that held.

      Topics that bring people back
      -----------------------------
      topic                       first answers  held  came back  dropped  unclear  too early  % back  repeat calls
      Disputed payment (DISPUTE)              1     0          1        0        0          0    100%             1
      Lost card (LOST)                        1     0          0        0        1          0      0%             0

      First answers by agent
      ----------------------
      agent  first answers  held  came back  dropped  unclear  too early  % back  repeat calls
      amy                1     0          0        0        1          0      0%             0
      ben                1     0          1        0        0          0    100%             1

      Broken promises
      ---------------
      None.

      Each problem's course
      ---------------------
      1. C1, Lost card: settled on 2026-03-09 11:00
         2026-03-02 09:00  K1  amy  customer called  LOST  first contact
         First answer by amy: unclear, as the call at 2026-03-06 11:00 may have been about another problem

      2. C1, Disputed payment, case D1: settled on 2026-03-17 10:00
         2026-03-03 10:00  K2  ben   customer called  DISPUTE  first contact
         2026-03-05 11:00  K3  chen  customer called  CHASE    same case
         2026-03-06 11:00  K4  chen  customer called  CHASE    best guess
         First answer by ben: came back once
      """,
  )
}

test "the bank's update goes to the problem that awaits a callback" with scenarios {
  expect_report(
    options: "--as-of '2026-04-30 18:00'",
    calls: """
      K1,2026-03-02 09:00,C1,amy,inbound,DISPUTE,D1
      K2,2026-03-03 10:00,C1,ben,inbound,LOST,
      K3,2026-03-04 15:00,C1,chen,outbound,UPDATE,
      """,
    promises: "P1,K1,DISPUTE,D1,2026-03-04 17:00",
    output: """
      Calling about it again, as of 2026-04-30 18:00 UTC

      Last contact:   2026-03-04 15:00
      Problems:       2 (2 settled, 0 open, 0 dropped)
      Promises:       1 (1 kept, 0 late, 0 broken, 0 pending)
      First answers:  2 (2 held, 0 came back, 0 dropped, 0 unclear, 0 too early)
      Counting any second call as a failure would have failed 1 of those that held.

      Topics that bring people back
      -----------------------------
      topic                       first answers  held  came back  dropped  unclear  too early  % back  repeat calls
      Disputed payment (DISPUTE)              1     1          0        0        0          0      0%             0
      Lost card (LOST)                        1     1          0        0        0          0      0%             0

      First answers by agent
      ----------------------
      agent  first answers  held  came back  dropped  unclear  too early  % back  repeat calls
      amy                1     1          0        0        0          0      0%             0
      ben                1     1          0        0        0          0      0%             0

      Broken promises
      ---------------
      None.

      Each problem's course
      ---------------------
      1. C1, Disputed payment, case D1: settled on 2026-03-16 09:00
         2026-03-02 09:00  K1  amy   customer called  DISPUTE  first contact
         2026-03-04 15:00  K3  chen  bank called      UPDATE   related topic
         Promise P1 in K1, due 2026-03-04 17:00: kept, called back 2026-03-04 15:00
         First answer by amy: held

      2. C1, Lost card: settled on 2026-03-10 10:00
         2026-03-03 10:00  K2  ben  customer called  LOST  first contact
         First answer by ben: held
      """,
  )
}

test "a chase joins a general enquiry only while a promise holds it open" with scenarios {
  expect_report(
    options: "--as-of '2026-04-30 18:00'",
    calls: """
      K1,2026-03-02 09:00,C1,amy,inbound,GENERAL,
      K2,2026-03-04 10:00,C1,ben,inbound,CHASE,
      K3,2026-03-02 09:30,C2,amy,inbound,GENERAL,
      K4,2026-03-04 10:30,C2,ben,inbound,CHASE,
      """,
    promises: "P1,K1,GENERAL,,2026-03-03 17:00",
    output: """
      Calling about it again, as of 2026-04-30 18:00 UTC

      Last contact:   2026-03-04 10:30
      Problems:       3 (3 settled, 0 open, 0 dropped)
      Promises:       1 (0 kept, 0 late, 1 broken, 0 pending)
      First answers:  3 (2 held, 1 came back, 0 dropped, 0 unclear, 0 too early)
      Counting any second call as a failure would have failed 0 of those that held.

      Topics that bring people back
      -----------------------------
      topic                      first answers  held  came back  dropped  unclear  too early  % back  repeat calls
      General enquiry (GENERAL)              2     1          1        0        0          0     50%             1
      Chasing an update (CHASE)              1     1          0        0        0          0      0%             0

      First answers by agent
      ----------------------
      agent  first answers  held  came back  dropped  unclear  too early  % back  repeat calls
      amy                2     1          1        0        0          0     50%             1
      ben                1     1          0        0        0          0      0%             0

      Broken promises
      ---------------
      promise  due               made by  customer  topic    problem  called back
      P1       2026-03-03 17:00  amy      C1        GENERAL  1        not yet

      Each problem's course
      ---------------------
      1. C1, General enquiry: settled on 2026-03-07 10:00
         2026-03-02 09:00  K1  amy  customer called  GENERAL  first contact
         2026-03-04 10:00  K2  ben  customer called  CHASE    related topic
         Promise P1 in K1, due 2026-03-03 17:00: broken
         First answer by amy: came back once

      2. C2, General enquiry: settled on 2026-03-02 09:30
         2026-03-02 09:30  K3  amy  customer called  GENERAL  first contact
         First answer by amy: held

      3. C2, Chasing an update: settled on 2026-03-07 10:30
         2026-03-04 10:30  K4  ben  customer called  CHASE  first contact
         First answer by ben: held
      """,
  )
}

test "a callback under any topic keeps the promise of a problem that has only chases"
    with scenarios {
  expect_report(
    options: "--as-of '2026-04-30 18:00'",
    calls: """
      K1,2026-03-02 09:00,C1,amy,inbound,CHASE,
      K2,2026-03-03 14:00,C1,amy,outbound,DISPUTE,
      """,
    promises: "P1,K1,CHASE,,2026-03-03 17:00",
    output: """
      Calling about it again, as of 2026-04-30 18:00 UTC

      Last contact:   2026-03-03 14:00
      Problems:       1 (1 settled, 0 open, 0 dropped)
      Promises:       1 (1 kept, 0 late, 0 broken, 0 pending)
      First answers:  1 (1 held, 0 came back, 0 dropped, 0 unclear, 0 too early)
      Counting any second call as a failure would have failed 0 of those that held.

      Topics that bring people back
      -----------------------------
      topic                      first answers  held  came back  dropped  unclear  too early  % back  repeat calls
      Chasing an update (CHASE)              1     1          0        0        0          0      0%             0

      First answers by agent
      ----------------------
      agent  first answers  held  came back  dropped  unclear  too early  % back  repeat calls
      amy                1     1          0        0        0          0      0%             0

      Broken promises
      ---------------
      None.

      Each problem's course
      ---------------------
      1. C1, Chasing an update: settled on 2026-03-17 14:00
         2026-03-02 09:00  K1  amy  customer called  CHASE    first contact
         2026-03-03 14:00  K2  amy  bank called      DISPUTE  related topic
         Promise P1 in K1, due 2026-03-03 17:00: kept, called back 2026-03-03 14:00
         First answer by amy: held
      """,
  )
}

test "chases after a period count against its first answers" with scenarios {
  expect_report(
    options: "--as-of '2026-04-30 18:00' --from 2026-03-01 --to 2026-03-31 --brief",
    calls: """
      K1,2026-03-30 09:00,C1,amy,inbound,LOST,
      K2,2026-04-02 09:00,C1,chen,inbound,CHASE,
      K3,2026-04-03 09:00,C1,chen,inbound,CHASE,
      K4,2026-03-30 10:00,C2,ben,inbound,LOST,
      """,
    output: """
      Calling about it again, as of 2026-04-30 18:00 UTC
      Period: 2026-03-01 to 2026-03-31

      Last contact:   2026-04-03 09:00
      Problems:       2 (2 settled, 0 open, 0 dropped)
      Promises:       0 (0 kept, 0 late, 0 broken, 0 pending)
      First answers:  2 (1 held, 1 came back, 0 dropped, 0 unclear, 0 too early)
      Counting any second call as a failure would have failed 0 of those that held.

      Topics that bring people back
      -----------------------------
      topic             first answers  held  came back  dropped  unclear  too early  % back  repeat calls
      Lost card (LOST)              2     1          1        0        0          0     50%             2

      First answers by agent
      ----------------------
      agent  first answers  held  came back  dropped  unclear  too early  % back  repeat calls
      amy                1     0          1        0        0          0    100%             2
      ben                1     1          0        0        0          0      0%             0

      Scorecard
      ---------
      agent  answers scored  % held  compared  vs others  promises scored  % kept
      amy                 1      0%         1       -100                0       -
      ben                 1    100%         1       +100                0       -

      Broken promises
      ---------------
      None.
      """,
  )
}

test "a chase's promise lets no call about a mortgage into a lost card's problem" with scenarios {
  expect_report(
    options: "--as-of '2026-06-01 00:00'",
    calls: """
      K01,2026-03-01 10:00,C1,amy,inbound,LOST,
      K02,2026-03-02 10:00,C1,amy,unanswered,CHASE,
      K03,2026-03-03 10:00,C1,chen,outbound,MORTGAGE,
      K04,2026-03-01 10:00,C2,amy,inbound,LOST,
      K05,2026-03-02 10:00,C2,amy,outbound,CHASE,
      K06,2026-03-07 10:00,C2,chen,outbound,MORTGAGE,
      K07,2026-03-01 10:00,C3,amy,inbound,LOST,
      K08,2026-03-02 10:00,C3,amy,outbound,CHASE,
      K09,2026-03-03 10:00,C3,chen,unanswered,MORTGAGE,
      K10,2026-03-04 10:00,C3,amy,outbound,LOST,
      K11,2026-03-28 10:00,C3,ben,inbound,LOST,
      K12,2026-03-01 10:00,C4,amy,inbound,CHASE,
      K13,2026-03-02 10:00,C4,amy,outbound,MORTGAGE,
      """,
    promises: """
      P1,K01,LOST,,2026-03-04 17:00
      P2,K02,CHASE,,2026-03-05 17:00
      P3,K05,CHASE,,2026-03-05 17:00
      P4,K08,CHASE,,2026-03-05 17:00
      P5,K12,CHASE,,2026-03-03 17:00
      """,
    output: """
      Calling about it again, as of 2026-06-01 00:00 UTC

      Last contact:   2026-03-28 10:00
      Problems:       8 (6 settled, 0 open, 2 dropped)
      Promises:       5 (2 kept, 0 late, 3 broken, 0 pending)
      First answers:  5 (3 held, 0 came back, 2 dropped, 0 unclear, 0 too early)
      Counting any second call as a failure would have failed 0 of those that held.

      Topics that bring people back
      -----------------------------
      topic                      first answers  held  came back  dropped  unclear  too early  % back  repeat calls
      Chasing an update (CHASE)              1     1          0        0        0          0      0%             0
      Lost card (LOST)                       4     2          0        2        0          0      0%             0

      First answers by agent
      ----------------------
      agent  first answers  held  came back  dropped  unclear  too early  % back  repeat calls
      amy                4     2          0        2        0          0      0%             0
      ben                1     1          0        0        0          0      0%             0

      Broken promises
      ---------------
      promise  due               made by  customer  topic  problem  called back
      P1       2026-03-04 17:00  amy      C1        LOST   1        not yet
      P2       2026-03-05 17:00  amy      C1        CHASE  1        not yet
      P3       2026-03-05 17:00  amy      C2        CHASE  3        not yet

      Each problem's course
      ---------------------
      1. C1, Lost card: dropped after a broken promise
         2026-03-01 10:00  K01  amy  customer called         LOST   first contact
         2026-03-02 10:00  K02  amy  bank called, no answer  CHASE  related topic
         Promise P1 in K01, due 2026-03-04 17:00: broken
         Promise P2 in K02, due 2026-03-05 17:00: broken
         First answer by amy: dropped

      2. C1, Mortgage: settled on 2026-04-02 10:00
         2026-03-03 10:00  K03  chen  bank called  MORTGAGE  first contact
         No first answer to judge

      3. C2, Lost card: dropped after a broken promise
         2026-03-01 10:00  K04  amy  customer called  LOST   first contact
         2026-03-02 10:00  K05  amy  bank called      CHASE  related topic
         Promise P3 in K05, due 2026-03-05 17:00: broken
         First answer by amy: dropped

      4. C2, Mortgage: settled on 2026-04-06 10:00
         2026-03-07 10:00  K06  chen  bank called  MORTGAGE  first contact
         No first answer to judge

      5. C3, Lost card: settled on 2026-03-11 10:00
         2026-03-01 10:00  K07  amy  customer called  LOST   first contact
         2026-03-02 10:00  K08  amy  bank called      CHASE  related topic
         2026-03-04 10:00  K10  amy  bank called      LOST   related topic
         Promise P4 in K08, due 2026-03-05 17:00: kept, called back 2026-03-04 10:00
         First answer by amy: held

      6. C3, Mortgage: settled on 2026-04-02 10:00
         2026-03-03 10:00  K09  chen  bank called, no answer  MORTGAGE  first contact
         No first answer to judge

      7. C3, Lost card: settled on 2026-04-04 10:00
         2026-03-28 10:00  K11  ben  customer called  LOST  first contact
         First answer by ben: held

      8. C4, Chasing an update: settled on 2026-04-01 10:00
         2026-03-01 10:00  K12  amy  customer called  CHASE     first contact
         2026-03-02 10:00  K13  amy  bank called      MORTGAGE  related topic
         Promise P5 in K12, due 2026-03-03 17:00: kept, called back 2026-03-02 10:00
         First answer by amy: held
      """,
  )
}
