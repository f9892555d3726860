// Calls that fit several problems equally well.
import server/scenarios
import ./command { expect_courses, expect_report }

// ## Callbacks

test "an agent's callback goes to the problem in which they promised it" with scenarios {
  expect_courses(
    calls: """
      K1,2026-03-02 09:00,C1,amy,inbound,DISPUTE,CS-1
      K2,2026-03-02 11:00,C1,ben,inbound,DISPUTE,CS-2
      K3,2026-03-03 10:00,C1,amy,outbound,DISPUTE,
      K4,2026-03-09 10:00,C1,ben,outbound,DISPUTE,
      K5,2026-03-02 09:00,C2,amy,inbound,GENERAL,
      K6,2026-03-02 11:00,C2,ben,inbound,GENERAL,
      K7,2026-03-03 09:00,C2,amy,unanswered,GENERAL,
      K8,2026-03-03 10:00,C2,amy,outbound,GENERAL,
      """,
    promises: """
      P1,K1,DISPUTE,CS-1,2026-03-03 17:00
      P2,K2,DISPUTE,CS-2,2026-03-10 17:00
      P3,K5,GENERAL,,2026-03-05 17:00
      P4,K6,GENERAL,,2026-03-04 17:00
      """,
    courses: """
      1. C1, Disputed payment, case CS-1: settled on 2026-03-17 10:00
         2026-03-02 09:00  K1  amy  customer called  DISPUTE  first contact
         2026-03-03 10:00  K3  amy  bank called      DISPUTE  related topic
         Promise P1 in K1, due 2026-03-03 17:00: kept, called back 2026-03-03 10:00
         First answer by amy: held

      2. C1, Disputed payment, case CS-2: settled on 2026-03-23 10:00
         2026-03-02 11:00  K2  ben  customer called  DISPUTE  first contact
         2026-03-09 10:00  K4  ben  bank called      DISPUTE  related topic
         Promise P2 in K2, due 2026-03-10 17:00: kept, called back 2026-03-09 10:00
         First answer by ben: held

      3. C2, General enquiry: settled on 2026-03-03 10:00
         2026-03-02 09:00  K5  amy  customer called         GENERAL  first contact
         2026-03-03 09:00  K7  amy  bank called, no answer  GENERAL  related topic
         2026-03-03 10:00  K8  amy  bank called             GENERAL  related topic
         Promise P3 in K5, due 2026-03-05 17:00: kept, called back 2026-03-03 10:00
         First answer by amy: held

      4. C2, General enquiry: dropped after a broken promise
         2026-03-02 11:00  K6  ben  customer called  GENERAL  first contact
         Promise P4 in K6, due 2026-03-04 17:00: broken
         First answer by ben: dropped
      """,
  )
}

test "callbacks that are guesses keep promises, but credit nobody" with scenarios {
  expect_courses(
    calls: """
      K1,2026-03-02 09:00,C1,amy,inbound,DISPUTE,CS-1
      K2,2026-03-02 11:00,C1,ben,inbound,DISPUTE,CS-2
      K3,2026-03-03 17:00,C1,chen,outbound,DISPUTE,
      K4,2026-03-09 10:00,C1,chen,outbound,DISPUTE,
      """,
    promises: """
      P1,K1,DISPUTE,CS-1,2026-03-03 17:00
      P2,K2,DISPUTE,CS-2,2026-03-10 17:00
      """,
    courses: """
      1. C1, Disputed payment, case CS-1: settled on 2026-03-17 17:00
         2026-03-02 09:00  K1  amy   customer called  DISPUTE  first contact
         2026-03-03 17:00  K3  chen  bank called      DISPUTE  best guess
         Promise P1 in K1, due 2026-03-03 17:00: kept, called back 2026-03-03 17:00
         First answer by amy: unclear, as the call at 2026-03-03 17:00 may have been about another problem

      2. C1, Disputed payment, case CS-2: settled on 2026-03-23 10:00
         2026-03-02 11:00  K2  ben   customer called  DISPUTE  first contact
         2026-03-09 10:00  K4  chen  bank called      DISPUTE  best guess
         Promise P2 in K2, due 2026-03-10 17:00: kept, called back 2026-03-09 10:00
         First answer by ben: unclear, as the call at 2026-03-09 10:00 may have been about another problem
      """,
  )
}

test "a tied callback with no case or promise leaves answers unclear only if it was answered"
    with scenarios {
  expect_courses(
    calls: """
      K1,2026-03-02 09:00,C1,amy,inbound,DISPUTE,CS-1
      K2,2026-03-02 11:00,C1,ben,inbound,DISPUTE,CS-2
      K3,2026-03-09 10:00,C1,chen,outbound,DISPUTE,
      K4,2026-03-02 09:00,C2,amy,inbound,DISPUTE,CS-3
      K5,2026-03-02 11:00,C2,ben,inbound,DISPUTE,CS-4
      K6,2026-03-03 10:00,C2,chen,unanswered,DISPUTE,
      """,
    promises: """
      P1,K1,DISPUTE,CS-1,2026-03-10 17:00
      P2,K2,DISPUTE,CS-2,2026-03-03 17:00
      P3,K4,DISPUTE,CS-3,2026-03-03 17:00
      P4,K5,DISPUTE,CS-4,2026-03-10 17:00
      """,
    courses: """
      1. C1, Disputed payment, case CS-1: settled on 2026-03-23 10:00
         2026-03-02 09:00  K1  amy   customer called  DISPUTE  first contact
         2026-03-09 10:00  K3  chen  bank called      DISPUTE  best guess
         Promise P1 in K1, due 2026-03-10 17:00: kept, called back 2026-03-09 10:00
         First answer by amy: unclear, as the call at 2026-03-09 10:00 may have been about another problem

      2. C1, Disputed payment, case CS-2: dropped after a broken promise
         2026-03-02 11:00  K2  ben  customer called  DISPUTE  first contact
         Promise P2 in K2, due 2026-03-03 17:00: broken
         First answer by ben: unclear, as the call at 2026-03-09 10:00 may have been about another problem

      3. C2, Disputed payment, case CS-3: dropped after a broken promise
         2026-03-02 09:00  K4  amy   customer called         DISPUTE  first contact
         2026-03-03 10:00  K6  chen  bank called, no answer  DISPUTE  best guess
         Promise P3 in K4, due 2026-03-03 17:00: broken
         First answer by amy: dropped

      4. C2, Disputed payment, case CS-4: dropped after a broken promise
         2026-03-02 11:00  K5  ben  customer called  DISPUTE  first contact
         Promise P4 in K5, due 2026-03-10 17:00: broken
         First answer by ben: dropped
      """,
  )
}

// ## What a tie leaves in doubt

test "a tied call that makes a promise leaves the earlier first answers unclear" with scenarios {
  expect_report(
    options: "--as-of '2026-06-01 00:00'",
    calls: """
      K01,2026-03-01 10:00,C1,amy,inbound,LOST,
      K02,2026-03-02 10:00,C1,ben,inbound,DISPUTE,
      K03,2026-03-03 10:00,C1,chen,outbound,CHASE,
      K04,2026-03-01 10:00,C2,amy,inbound,LOST,A
      K05,2026-03-02 10:00,C2,ben,inbound,LOST,B
      K06,2026-03-03 10:00,C2,chen,unanswered,LOST,
      K07,2026-03-04 10:00,C2,chen,outbound,LOST,B
      K08,2026-03-01 10:00,C3,amy,inbound,LOST,A
      K09,2026-03-02 10:00,C3,ben,inbound,DISPUTE,
      K10,2026-03-03 10:00,C3,chen,outbound,CHASE,
      K11,2026-03-04 10:00,C3,dee,inbound,LOST,A
      K12,2026-03-01 10:00,C4,amy,inbound,LOST,
      K13,2026-03-02 10:00,C4,ben,inbound,DISPUTE,
      K14,2026-03-03 10:00,C4,chen,outbound,CHASE,
      """,
    promises: """
      P1,K03,CHASE,,2026-03-05 17:00
      P2,K06,LOST,,2026-03-05 17:00
      P3,K10,CHASE,,2026-03-05 17:00
      """,
    output: """
      Calling about it again, as of 2026-06-01 00:00 UTC

      Last contact:   2026-03-04 10:00
      Problems:       8 (6 settled, 0 open, 2 dropped)
      Promises:       3 (1 kept, 0 late, 2 broken, 0 pending)
      First answers:  8 (2 held, 1 came back, 0 dropped, 5 unclear, 0 too early)
      Counting any second call as a failure would have failed 1 of those that held.

      Topics that bring people back
      -----------------------------
      topic                       first answers  held  came back  dropped  unclear  too early  % back  repeat calls
      Lost card (LOST)                        5     1          1        0        3          0     20%             1
      Disputed payment (DISPUTE)              3     1          0        0        2          0      0%             0

      First answers by agent
      ----------------------
      agent  first answers  held  came back  dropped  unclear  too early  % back  repeat calls
      amy                4     1          1        0        2          0     25%             1
      ben                4     1          0        0        3          0      0%             0

      Broken promises
      ---------------
      promise  due               made by  customer  topic  problem  called back
      P1       2026-03-05 17:00  chen     C1        CHASE  2        not yet
      P3       2026-03-05 17:00  chen     C3        CHASE  6        not yet

      Each problem's course
      ---------------------
      1. C1, Lost card: settled on 2026-03-08 10:00
         2026-03-01 10:00  K01  amy  customer called  LOST  first contact
         First answer by amy: unclear, as the call at 2026-03-03 10:00 may have been about another problem

      2. C1, Disputed payment: dropped after a broken promise
         2026-03-02 10:00  K02  ben   customer called  DISPUTE  first contact
         2026-03-03 10:00  K03  chen  bank called      CHASE    best guess
         Promise P1 in K03, due 2026-03-05 17:00: broken
         First answer by ben: unclear, as the call at 2026-03-03 10:00 may have been about another problem

      3. C2, Lost card, case A: settled on 2026-03-10 10:00
         2026-03-01 10:00  K04  amy  customer called  LOST  first contact
         First answer by amy: unclear, as the call at 2026-03-03 10:00 may have been about another problem

      4. C2, Lost card, case B: settled on 2026-03-11 10:00
         2026-03-02 10:00  K05  ben   customer called         LOST  first contact
         2026-03-03 10:00  K06  chen  bank called, no answer  LOST  best guess
         2026-03-04 10:00  K07  chen  bank called             LOST  same case
         Promise P2 in K06, due 2026-03-05 17:00: kept, called back 2026-03-04 10:00
         First answer by ben: unclear, as the call at 2026-03-03 10:00 may have been about another problem

      5. C3, Lost card, case A: settled on 2026-03-11 10:00
         2026-03-01 10:00  K08  amy  customer called  LOST  first contact
         2026-03-04 10:00  K11  dee  customer called  LOST  same case
         First answer by amy: came back once

      6. C3, Disputed payment: dropped after a broken promise
         2026-03-02 10:00  K09  ben   customer called  DISPUTE  first contact
         2026-03-03 10:00  K10  chen  bank called      CHASE    best guess
         Promise P3 in K10, due 2026-03-05 17:00: broken
         First answer by ben: unclear, as the call at 2026-03-03 10:00 may have been about another problem

      7. C4, Lost card: settled on 2026-03-08 10:00
         2026-03-01 10:00  K12  amy  customer called  LOST  first contact
         First answer by amy: held

      8. C4, Disputed payment: settled on 2026-03-16 10:00
         2026-03-02 10:00  K13  ben   customer called  DISPUTE  first contact
         2026-03-03 10:00  K14  chen  bank called      CHASE    best guess
         First answer by ben: held
      """,
  )
}

test "a call is a guess if only guesses and ties held its problem open" with scenarios {
  expect_report(
    options: "--as-of '2026-06-01 00:00'",
    calls: """
      K01,2026-03-01 10:00,C1,ben,inbound,DISPUTE,
      K02,2026-03-02 10:00,C1,amy,inbound,LOST,A
      K03,2026-03-03 10:00,C1,chen,inbound,CHASE,
      K04,2026-03-04 10:00,C1,amy,unanswered,LOST,A
      K05,2026-03-15 10:00,C1,dee,inbound,LOST,
      K06,2026-03-01 10:00,C2,amy,inbound,LOST,A
      K07,2026-03-02 10:00,C2,ben,inbound,DISPUTE,
      K08,2026-03-07 10:00,C2,chen,inbound,CHASE,
      K09,2026-03-08 10:00,C2,amy,outbound,GENERAL,A
      K10,2026-03-09 10:00,C2,dee,inbound,LOST,
      K11,2026-03-01 10:00,C3,ben,inbound,DISPUTE,
      K12,2026-03-02 10:00,C3,amy,inbound,LOST,A
      K13,2026-03-03 10:00,C3,chen,inbound,CHASE,
      K14,2026-03-04 10:00,C3,amy,unanswered,LOST,A
      K15,2026-03-11 10:00,C3,dee,inbound,LOST,
      """,
    promises: """
      P1,K03,CHASE,,2026-03-13 17:00
      P2,K13,CHASE,,2026-03-13 17:00
      """,
    output: """
      Calling about it again, as of 2026-06-01 00:00 UTC

      Last contact:   2026-03-15 10:00
      Problems:       6 (4 settled, 0 open, 2 dropped)
      Promises:       2 (0 kept, 0 late, 2 broken, 0 pending)
      First answers:  6 (0 held, 1 came back, 0 dropped, 5 unclear, 0 too early)
      Counting any second call as a failure would have failed 0 of those that held.

      Topics that bring people back
      -----------------------------
      topic                       first answers  held  came back  dropped  unclear  too early  % back  repeat calls
      Lost card (LOST)                        3     0          1        0        2          0     33%             1
      Disputed payment (DISPUTE)              3     0          0        0        3          0      0%             0

      First answers by agent
      ----------------------
      agent  first answers  held  came back  dropped  unclear  too early  % back  repeat calls
      amy                3     0          1        0        2          0     33%             1
      ben                3     0          0        0        3          0      0%             0

      Broken promises
      ---------------
      promise  due               made by  customer  topic  problem  called back
      P1       2026-03-13 17:00  chen     C1        CHASE  2        not yet
      P2       2026-03-13 17:00  chen     C3        CHASE  6        not yet

      Each problem's course
      ---------------------
      1. C1, Disputed payment: settled on 2026-03-15 10:00
         2026-03-01 10:00  K01  ben  customer called  DISPUTE  first contact
         First answer by ben: unclear, as the call at 2026-03-03 10:00 may have been about another problem

      2. C1, Lost card, case A: dropped after a broken promise
         2026-03-02 10:00  K02  amy   customer called         LOST   first contact
         2026-03-03 10:00  K03  chen  customer called         CHASE  best guess
         2026-03-04 10:00  K04  amy   bank called, no answer  LOST   same case
         2026-03-15 10:00  K05  dee   customer called         LOST   best guess
         Promise P1 in K03, due 2026-03-13 17:00: broken
         First answer by amy: unclear, as the call at 2026-03-15 10:00 may have been about another problem

      3. C2, Lost card, case A: settled on 2026-03-16 10:00
         2026-03-01 10:00  K06  amy  customer called  LOST     first contact
         2026-03-08 10:00  K09  amy  bank called      GENERAL  same case
         2026-03-09 10:00  K10  dee  customer called  LOST     best guess
         First answer by amy: unclear, as the call at 2026-03-09 10:00 may have been about another problem

      4. C2, Disputed payment: settled on 2026-03-16 10:00
         2026-03-02 10:00  K07  ben   customer called  DISPUTE  first contact
         2026-03-07 10:00  K08  chen  customer called  CHASE    best guess
         First answer by ben: unclear, as the call at 2026-03-07 10:00 may have been about another problem

      5. C3, Disputed payment: settled on 2026-03-15 10:00
         2026-03-01 10:00  K11  ben  customer called  DISPUTE  first contact
         First answer by ben: unclear, as the call at 2026-03-03 10:00 may have been about another problem

      6. C3, Lost card, case A: dropped after a broken promise
         2026-03-02 10:00  K12  amy   customer called         LOST   first contact
         2026-03-03 10:00  K13  chen  customer called         CHASE  best guess
         2026-03-04 10:00  K14  amy   bank called, no answer  LOST   same case
         2026-03-11 10:00  K15  dee   customer called         LOST   related topic
         Promise P2 in K13, due 2026-03-13 17:00: broken
         First answer by amy: came back once
      """,
  )
}

test "a tie is judged by its own matter, and not by the rest of its call" with scenarios {
  expect_report(
    options: "--as-of '2026-06-01 00:00'",
    calls: """
      K01,2026-03-01 10:00,C1,ben,inbound,DISPUTE,
      K02,2026-03-02 10:00,C1,amy,inbound,LOST,A
      K03,2026-03-03 10:00,C1,chen,outbound,LOST,A
      K03,2026-03-03 10:00,C1,chen,outbound,CHASE,
      K04,2026-03-01 10:00,C2,amy,inbound,LOST,A
      K05,2026-03-02 10:00,C2,ben,inbound,LOST,B
      K06,2026-03-03 10:00,C2,chen,outbound,LOST,
      K06,2026-03-03 10:00,C2,chen,outbound,MORTGAGE,
      K07,2026-03-01 10:00,C3,ben,inbound,DISPUTE,
      K08,2026-03-02 10:00,C3,amy,inbound,LOST,A
      K09,2026-03-08 10:00,C3,chen,outbound,GENERAL,A
      K09,2026-03-08 10:00,C3,chen,outbound,CHASE,
      K10,2026-03-10 10:00,C3,dee,inbound,LOST,
      """,
    promises: """
      P1,K03,CHASE,,2026-03-05 17:00
      P2,K06,MORTGAGE,,2026-03-05 17:00
      """,
    output: """
      Calling about it again, as of 2026-06-01 00:00 UTC

      Last contact:   2026-03-10 10:00
      Problems:       7 (5 settled, 0 open, 2 dropped)
      Promises:       2 (0 kept, 0 late, 2 broken, 0 pending)
      First answers:  6 (3 held, 0 came back, 0 dropped, 3 unclear, 0 too early)
      Counting any second call as a failure would have failed 2 of those that held.

      Topics that bring people back
      -----------------------------
      topic                       first answers  held  came back  dropped  unclear  too early  % back  repeat calls
      Disputed payment (DISPUTE)              2     1          0        0        1          0      0%             0
      Lost card (LOST)                        4     2          0        0        2          0      0%             0

      First answers by agent
      ----------------------
      agent  first answers  held  came back  dropped  unclear  too early  % back  repeat calls
      amy                3     1          0        0        2          0      0%             0
      ben                3     2          0        0        1          0      0%             0

      Broken promises
      ---------------
      promise  due               made by  customer  topic     problem  called back
      P1       2026-03-05 17:00  chen     C1        CHASE     2        not yet
      P2       2026-03-05 17:00  chen     C2        MORTGAGE  5        not yet

      Each problem's course
      ---------------------
      1. C1, Disputed payment: settled on 2026-03-15 10:00
         2026-03-01 10:00  K01  ben  customer called  DISPUTE  first contact
         First answer by ben: unclear, as the call at 2026-03-03 10:00 may have been about another problem

      2. C1, Lost card, case A: dropped after a broken promise
         2026-03-02 10:00  K02  amy   customer called  LOST   first contact
         2026-03-03 10:00  K03  chen  bank called      LOST   same case
         2026-03-03 10:00  K03  chen  bank called      CHASE  same call
         Promise P1 in K03, due 2026-03-05 17:00: broken
         First answer by amy: unclear, as the call at 2026-03-03 10:00 may have been about another problem

      3. C2, Lost card, case A: settled on 2026-03-10 10:00
         2026-03-01 10:00  K04  amy  customer called  LOST  first contact
         First answer by amy: held

      4. C2, Lost card, case B: settled on 2026-03-10 10:00
         2026-03-02 10:00  K05  ben   customer called  LOST  first contact
         2026-03-03 10:00  K06  chen  bank called      LOST  best guess
         First answer by ben: held

      5. C2, Mortgage: dropped after a broken promise
         2026-03-03 10:00  K06  chen  bank called  MORTGAGE  first contact
         Promise P2 in K06, due 2026-03-05 17:00: broken
         No first answer to judge

      6. C3, Disputed payment: settled on 2026-03-15 10:00
         2026-03-01 10:00  K07  ben  customer called  DISPUTE  first contact
         First answer by ben: held

      7. C3, Lost card, case A: settled on 2026-03-17 10:00
         2026-03-02 10:00  K08  amy   customer called  LOST     first contact
         2026-03-08 10:00  K09  chen  bank called      GENERAL  same case
         2026-03-08 10:00  K09  chen  bank called      CHASE    same call
         2026-03-10 10:00  K10  dee   customer called  LOST     best guess
         First answer by amy: unclear, as the call at 2026-03-10 10:00 may have been about another problem
      """,
  )
}
