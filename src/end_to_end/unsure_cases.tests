// Cases that may have nothing to do with their problem's first answer.
import server/scenarios
import ./command { again, expect_courses, expect_report, with_log }

test "the bank's call that opens a case by a guess leaves both answers unclear" with scenarios {
  expect_courses(
    calls: """
      K1,2026-03-02 09:00,C1,amy,inbound,LOST,
      K2,2026-03-03 09:00,C1,ben,inbound,DISPUTE,
      K3,2026-03-04 10:00,C1,chen,outbound,LOST,CS-1
      K3,2026-03-04 10:00,C1,chen,outbound,DISPUTE,CS-1
      K4,2026-03-23 10:00,C1,chen,inbound,DISPUTE,CS-1
      """,
    courses: """
      1. C1, Lost card: settled on 2026-03-11 10:00
         2026-03-02 09:00  K1  amy  customer called  LOST  first contact
         First answer by amy: unclear, as the call at 2026-03-04 10:00 may have been about another problem

      2. C1, Disputed payment, case CS-1: settled on 2026-04-06 10:00
         2026-03-03 09:00  K2  ben   customer called  DISPUTE  first contact
         2026-03-04 10:00  K3  chen  bank called      DISPUTE  best guess
         2026-03-04 10:00  K3  chen  bank called      LOST     best guess
         2026-03-23 10:00  K4  chen  customer called  DISPUTE  same case
         First answer by ben: unclear, as the call at 2026-03-04 10:00 may have been about another problem
      """,
  )
}

test "a case from the bank's call doesn't bring a general enquiry back" with scenarios {
  expect_courses(
    calls: """
      K1,2026-03-02 09:00,C1,amy,inbound,GENERAL,
      K2,2026-03-03 10:00,C1,chen,outbound,DISPUTE,CS-1
      K2,2026-03-03 10:00,C1,chen,outbound,GENERAL,CS-1
      K3,2026-03-10 10:00,C1,ben,inbound,DISPUTE,CS-1
      K4,2026-03-02 09:00,C2,amy,inbound,GENERAL,
      K5,2026-03-03 10:00,C2,chen,outbound,GENERAL,CS-2
      K6,2026-03-02 09:00,C3,ben,inbound,DISPUTE,
      K7,2026-03-03 10:00,C3,chen,outbound,DISPUTE,CS-3
      K8,2026-03-25 10:00,C3,amy,inbound,GENERAL,CS-3
      """,
    promises: """
      P1,K1,GENERAL,,2026-03-04 17:00
      P2,K4,GENERAL,,2026-03-04 17:00
      P3,K6,DISPUTE,,2026-03-04 17:00
      """,
    courses: """
      1. C1, General enquiry, case CS-1: settled on 2026-03-24 10:00
         2026-03-02 09:00  K1  amy   customer called  GENERAL  first contact
         2026-03-03 10:00  K2  chen  bank called      GENERAL  related topic
         2026-03-03 10:00  K2  chen  bank called      DISPUTE  same call
         2026-03-10 10:00  K3  ben   customer called  DISPUTE  same case
         Promise P1 in K1, due 2026-03-04 17:00: kept, called back 2026-03-03 10:00
         First answer by amy: unclear, as the call at 2026-03-03 10:00 may have been about another problem

      2. C2, General enquiry, case CS-2: settled on 2026-03-03 10:00
         2026-03-02 09:00  K4  amy   customer called  GENERAL  first contact
         2026-03-03 10:00  K5  chen  bank called      GENERAL  related topic
         Promise P2 in K4, due 2026-03-04 17:00: kept, called back 2026-03-03 10:00
         First answer by amy: held

      3. C3, Disputed payment, case CS-3: settled on 2026-03-25 10:00
         2026-03-02 09:00  K6  ben   customer called  DISPUTE  first contact
         2026-03-03 10:00  K7  chen  bank called      DISPUTE  related topic
         2026-03-25 10:00  K8  amy   customer called  GENERAL  same case
         Promise P3 in K6, due 2026-03-04 17:00: kept, called back 2026-03-03 10:00
         First answer by ben: came back once
      """,
  )
}

test "only a promise from before an unsure case drops a first answer" with scenarios {
  expect_courses(
    calls: """
      K1,2026-03-02 09:00,C1,amy,inbound,GENERAL,
      K2,2026-03-03 10:00,C1,chen,outbound,DISPUTE,CS-1
      K2,2026-03-03 10:00,C1,chen,outbound,GENERAL,CS-1
      K3,2026-03-02 09:00,C2,ben,inbound,GENERAL,
      K4,2026-03-03 10:00,C2,chen,unanswered,GENERAL,CS-2
      """,
    promises: """
      P1,K1,GENERAL,,2026-03-04 17:00
      P2,K2,DISPUTE,CS-1,2026-03-06 17:00
      P3,K3,GENERAL,,2026-03-04 17:00
      """,
    courses: """
      1. C1, General enquiry, case CS-1: dropped after a broken promise
         2026-03-02 09:00  K1  amy   customer called  GENERAL  first contact
         2026-03-03 10:00  K2  chen  bank called      GENERAL  related topic
         2026-03-03 10:00  K2  chen  bank called      DISPUTE  same call
         Promise P1 in K1, due 2026-03-04 17:00: kept, called back 2026-03-03 10:00
         Promise P2 in K2, due 2026-03-06 17:00: broken
         First answer by amy: unclear, as the call at 2026-03-03 10:00 may have been about another problem

      2. C2, General enquiry, case CS-2: dropped after a broken promise
         2026-03-02 09:00  K3  ben   customer called         GENERAL  first contact
         2026-03-03 10:00  K4  chen  bank called, no answer  GENERAL  related topic
         Promise P3 in K3, due 2026-03-04 17:00: broken
         First answer by ben: dropped
      """,
  )
}

test "a sure return before an unsure case still counts, and one after it doesn't" with scenarios {
  expect_courses(
    calls: """
      K1,2026-03-02 09:00,C1,amy,inbound,LOST,
      K2,2026-03-03 09:00,C1,ben,inbound,DISPUTE,
      K3,2026-03-04 09:00,C1,amy,inbound,DISPUTE,
      K4,2026-03-05 10:00,C1,chen,inbound,LOST,CS-1
      K4,2026-03-05 10:00,C1,chen,inbound,DISPUTE,CS-1
      K5,2026-03-12 10:00,C1,chen,inbound,DISPUTE,CS-1
      """,
    courses: """
      1. C1, Lost card: settled on 2026-03-12 10:00
         2026-03-02 09:00  K1  amy  customer called  LOST  first contact
         First answer by amy: unclear, as the call at 2026-03-05 10:00 may have been about another problem

      2. C1, Disputed payment, case CS-1: settled on 2026-03-26 10:00
         2026-03-03 09:00  K2  ben   customer called  DISPUTE  first contact
         2026-03-04 09:00  K3  amy   customer called  DISPUTE  related topic
         2026-03-05 10:00  K4  chen  customer called  DISPUTE  best guess
         2026-03-05 10:00  K4  chen  customer called  LOST     best guess
         2026-03-12 10:00  K5  chen  customer called  DISPUTE  same case
         First answer by ben: came back once
      """,
  )
}

test "an unclear answer names its unsure case's call, unless a later one is in doubt"
    with scenarios {
  (later, expected) =
    each(("", "03-03 10:00"), ("K24,2026-03-06 10:00,C9,ben,inbound,DISPUTE,", "03-06 10:00"))
  calls = """
    K20,2026-03-02 09:00,C9,amy,inbound,GENERAL,
    K21,2026-03-03 10:00,C9,chen,outbound,GENERAL,CS-1
    K22,2026-03-04 10:00,C9,ben,inbound,DISPUTE,CS-1
    K23,2026-03-05 10:00,C9,ben,inbound,DISPUTE,CS-2
    {later}
    """
  with_log(calls, promises: "P1,K20,,,2026-03-04 17:00", () => {
    expect again().stdout.contains("by amy: unclear, as the call at 2026-{expected} may have been")
  })
}

test "a case is unsure if only a chase links it to the rest of its problem" with scenarios {
  expect_report(
    options: "--as-of '2026-06-01 00:00'",
    calls: """
      K01,2026-03-01 10:00,C1,amy,inbound,LOST,
      K02,2026-03-02 10:00,C1,chen,outbound,CHASE,M1
      K03,2026-03-03 10:00,C1,ben,inbound,MORTGAGE,M1
      K04,2026-03-01 10:00,C2,amy,inbound,LOST,
      K05,2026-03-02 10:00,C2,ben,inbound,CHASE,M2
      K05,2026-03-02 10:00,C2,ben,inbound,MORTGAGE,M2
      K06,2026-03-01 10:00,C3,chen,unanswered,CHASE,M3
      K07,2026-03-02 10:00,C3,amy,inbound,LOST,
      K08,2026-03-25 10:00,C3,ben,inbound,MORTGAGE,M3
      K09,2026-03-01 10:00,C4,amy,inbound,LOST,
      K10,2026-03-02 10:00,C4,chen,outbound,CHASE,L4
      K11,2026-03-03 10:00,C4,ben,inbound,LOST,L4
      K12,2026-03-01 10:00,C5,amy,inbound,LOST,
      K13,2026-03-02 10:00,C5,ben,inbound,CHASE,L5
      K14,2026-03-01 10:00,C6,amy,inbound,LOST,
      K15,2026-03-02 10:00,C6,ben,inbound,LOST,
      K16,2026-03-03 10:00,C6,chen,outbound,CHASE,M6
      K17,2026-03-04 10:00,C6,ben,inbound,MORTGAGE,M6
      """,
    output: """
      Calling about it again, as of 2026-06-01 00:00 UTC

      Last contact:   2026-03-25 10:00
      Problems:       6 (6 settled, 0 open, 0 dropped)
      Promises:       0 (0 kept, 0 late, 0 broken, 0 pending)
      First answers:  6 (0 held, 3 came back, 0 dropped, 3 unclear, 0 too early)
      Counting any second call as a failure would have failed 0 of those that held.

      Topics that bring people back
      -----------------------------
      topic             first answers  held  came back  dropped  unclear  too early  % back  repeat calls
      Lost card (LOST)              6     0          3        0        3          0     50%             3

      First answers by agent
      ----------------------
      agent  first answers  held  came back  dropped  unclear  too early  % back  repeat calls
      amy                6     0          3        0        3          0     50%             3

      Broken promises
      ---------------
      None.

      Each problem's course
      ---------------------
      1. C1, Lost card, case M1: settled on 2026-04-02 10:00
         2026-03-01 10:00  K01  amy   customer called  LOST      first contact
         2026-03-02 10:00  K02  chen  bank called      CHASE     related topic
         2026-03-03 10:00  K03  ben   customer called  MORTGAGE  same case
         First answer by amy: unclear, as the call at 2026-03-02 10:00 may have been about another problem

      2. C2, Lost card, case M2: settled on 2026-04-01 10:00
         2026-03-01 10:00  K04  amy  customer called  LOST      first contact
         2026-03-02 10:00  K05  ben  customer called  CHASE     related topic
         2026-03-02 10:00  K05  ben  customer called  MORTGAGE  same call
         First answer by amy: unclear, as the call at 2026-03-02 10:00 may have been about another problem

      3. C3, Chasing an update, case M3: settled on 2026-04-24 10:00
         2026-03-01 10:00  K06  chen  bank called, no answer  CHASE     first contact
         2026-03-02 10:00  K07  amy   customer called         LOST      related topic
         2026-03-25 10:00  K08  ben   customer called         MORTGAGE  same case
         First answer by amy: unclear, as the call at 2026-03-01 10:00 may have been about another problem

      4. C4, Lost card, case L4: settled on 2026-03-10 10:00
         2026-03-01 10:00  K09  amy   customer called  LOST   first contact
         2026-03-02 10:00  K10  chen  bank called      CHASE  related topic
         2026-03-03 10:00  K11  ben   customer called  LOST   same case
         First answer by amy: came back once

      5. C5, Lost card, case L5: settled on 2026-03-08 10:00
         2026-03-01 10:00  K12  amy  customer called  LOST   first contact
         2026-03-02 10:00  K13  ben  customer called  CHASE  related topic
         First answer by amy: came back once

      6. C6, Lost card, case M6: settled on 2026-04-03 10:00
         2026-03-01 10:00  K14  amy   customer called  LOST      first contact
         2026-03-02 10:00  K15  ben   customer called  LOST      related topic
         2026-03-03 10:00  K16  chen  bank called      CHASE     related topic
         2026-03-04 10:00  K17  ben   customer called  MORTGAGE  same case
         First answer by amy: came back once
      """,
  )
}

test "a chase's unsure case lets a promise drop no unrelated answer, and a catch-all is a family"
    with scenarios {
  expect_report(
    options: "--as-of '2026-06-01 00:00'",
    calls: """
      K01,2026-03-01 10:00,C1,amy,outbound,LOST,
      K02,2026-03-02 10:00,C1,chen,unanswered,CHASE,M1
      K03,2026-03-03 10:00,C1,ben,inbound,MORTGAGE,M1
      K04,2026-03-01 10:00,C2,amy,inbound,LOST,
      K05,2026-03-02 10:00,C2,chen,unanswered,CHASE,M2
      K06,2026-03-03 10:00,C2,chen,unanswered,MORTGAGE,M2
      K07,2026-03-01 10:00,C3,amy,inbound,LOST,
      K08,2026-03-02 10:00,C3,ben,inbound,CHASE,L3
      K09,2026-03-03 10:00,C3,chen,outbound,GENERAL,L3
      K10,2026-03-01 10:00,C4,amy,inbound,LOST,
      K11,2026-03-02 10:00,C4,ben,inbound,CHASE,L4
      K12,2026-03-03 10:00,C4,chen,outbound,GENERAL,L4
      K13,2026-03-04 10:00,C4,chen,outbound,POST,L4
      """,
    promises: """
      P1,K01,LOST,,2026-03-05 17:00
      P2,K04,LOST,,2026-03-05 17:00
      """,
    output: """
      Calling about it again, as of 2026-06-01 00:00 UTC

      Last contact:   2026-03-04 10:00
      Problems:       4 (2 settled, 0 open, 2 dropped)
      Promises:       2 (0 kept, 0 late, 2 broken, 0 pending)
      First answers:  4 (0 held, 1 came back, 1 dropped, 2 unclear, 0 too early)
      Counting any second call as a failure would have failed 0 of those that held.

      Topics that bring people back
      -----------------------------
      topic                first answers  held  came back  dropped  unclear  too early  % back  repeat calls
      Lost card (LOST)                 3     0          1        1        1          0     33%             1
      Mortgage (MORTGAGE)              1     0          0        0        1          0      0%             0

      First answers by agent
      ----------------------
      agent  first answers  held  came back  dropped  unclear  too early  % back  repeat calls
      amy                3     0          1        1        1          0     33%             1
      ben                1     0          0        0        1          0      0%             0

      Broken promises
      ---------------
      promise  due               made by  customer  topic  problem  called back
      P1       2026-03-05 17:00  amy      C1        LOST   1        not yet
      P2       2026-03-05 17:00  amy      C2        LOST   2        not yet

      Each problem's course
      ---------------------
      1. C1, Lost card, case M1: dropped after a broken promise
         2026-03-01 10:00  K01  amy   bank called             LOST      first contact
         2026-03-02 10:00  K02  chen  bank called, no answer  CHASE     related topic
         2026-03-03 10:00  K03  ben   customer called         MORTGAGE  same case
         Promise P1 in K01, due 2026-03-05 17:00: broken
         First answer by ben: unclear, as the call at 2026-03-02 10:00 may have been about another problem

      2. C2, Lost card, case M2: dropped after a broken promise
         2026-03-01 10:00  K04  amy   customer called         LOST      first contact
         2026-03-02 10:00  K05  chen  bank called, no answer  CHASE     related topic
         2026-03-03 10:00  K06  chen  bank called, no answer  MORTGAGE  same case
         Promise P2 in K04, due 2026-03-05 17:00: broken
         First answer by amy: dropped

      3. C3, Lost card, case L3: settled on 2026-03-08 10:00
         2026-03-01 10:00  K07  amy   customer called  LOST     first contact
         2026-03-02 10:00  K08  ben   customer called  CHASE    related topic
         2026-03-03 10:00  K09  chen  bank called      GENERAL  same case
         First answer by amy: unclear, as the call at 2026-03-02 10:00 may have been about another problem

      4. C4, Lost card, case L4: settled on 2026-03-14 10:00
         2026-03-01 10:00  K10  amy   customer called  LOST     first contact
         2026-03-02 10:00  K11  ben   customer called  CHASE    related topic
         2026-03-03 10:00  K12  chen  bank called      GENERAL  same case
         2026-03-04 10:00  K13  chen  bank called      POST     same case
         First answer by amy: came back once
      """,
  )
}
