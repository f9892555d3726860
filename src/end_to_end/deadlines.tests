// Calls just before and after a promise is due, or its grace ends.
import server/scenarios
import ./command { expect_report }

test "a grace includes its last instant, and a promise is pending until then" with scenarios {
  expect_report(
    options: "--as-of '2026-03-12 17:00' --grace 48h",
    calls: """
      K01,2026-03-02 10:00,C1,amy,inbound,LOST,
      K02,2026-03-05 17:00,C1,amy,outbound,LOST,
      K03,2026-03-02 10:00,C2,amy,inbound,LOST,
      K04,2026-03-05 17:01,C2,amy,outbound,LOST,
      K05,2026-03-09 10:00,C3,ben,inbound,GENERAL,
      K06,2026-03-09 10:00,C4,ben,inbound,GENERAL,
      K07,2026-03-12 17:01,C4,ben,outbound,GENERAL,
      K08,2026-03-01 10:00,C5,chen,inbound,LOST,
      K09,2026-03-11 10:00,C5,ben,inbound,POST,
      """,
    promises: """
      P1,K01,LOST,,2026-03-03 17:00
      P2,K03,LOST,,2026-03-03 17:00
      P3,K05,GENERAL,,2026-03-10 17:00
      P4,K06,GENERAL,,2026-03-10 17:01
      P5,K07,GENERAL,,2026-03-13 17:00
      P6,K08,LOST,,2026-03-20 17:00
      """,
    output: """
      Calling about it again, as of 2026-03-12 17:00 UTC
      Left out as later than that: 1 matter, with 1 promise

      Last contact:   2026-03-11 10:00
      Problems:       5 (1 settled, 3 open, 1 dropped)
      Promises:       5 (0 kept, 1 late, 2 broken, 2 pending)
      First answers:  5 (1 held, 1 came back, 1 dropped, 0 unclear, 2 too early)
      Counting any second call as a failure would have failed 0 of those that held.

      Topics that bring people back
      -----------------------------
      topic                      first answers  held  came back  dropped  unclear  too early  % back  repeat calls
      Lost card (LOST)                       3     1          1        0        0          1     33%             1
      General enquiry (GENERAL)              2     0          0        1        0          1      0%             0

      First answers by agent
      ----------------------
      agent  first answers  held  came back  dropped  unclear  too early  % back  repeat calls
      amy                2     1          0        0        0          1      0%             0
      ben                2     0          0        1        0          1      0%             0
      chen               1     0          1        0        0          0    100%             1

      Broken promises
      ---------------
      promise  due               made by  customer  topic    problem  called back
      P2       2026-03-03 17:00  amy      C2        LOST     2        2026-03-05 17:01
      P3       2026-03-10 17:00  ben      C3        GENERAL  3        not yet

      Each problem's course
      ---------------------
      1. C1, Lost card: settled on 2026-03-12 17:00
         2026-03-02 10:00  K01  amy  customer called  LOST  first contact
         2026-03-05 17:00  K02  amy  bank called      LOST  related topic
         Promise P1 in K01, due 2026-03-03 17:00: late, called back 2026-03-05 17:00
         First answer by amy: held

      2. C2, Lost card: open, quiet period ends 2026-03-12 17:01
         2026-03-02 10:00  K03  amy  customer called  LOST  first contact
         2026-03-05 17:01  K04  amy  bank called      LOST  related topic
         Promise P2 in K03, due 2026-03-03 17:00: broken, called back 2026-03-05 17:01
         First answer by amy: too early

      3. C3, General enquiry: dropped after a broken promise
         2026-03-09 10:00  K05  ben  customer called  GENERAL  first contact
         Promise P3 in K05, due 2026-03-10 17:00: broken
         First answer by ben: dropped

      4. C4, General enquiry: open, quiet period ends 2026-03-12 17:01
         2026-03-09 10:00  K06  ben  customer called  GENERAL  first contact
         Promise P4 in K06, due 2026-03-10 17:01: pending
         First answer by ben: too early

      5. C5, Lost card: open, quiet period ends 2026-03-27 17:00
         2026-03-01 10:00  K08  chen  customer called  LOST  first contact
         2026-03-11 10:00  K09  ben   customer called  POST  related topic
         Promise P6 in K08, due 2026-03-20 17:00: pending
         First answer by chen: came back once
      """,
  )
}

test "seconds count, although the report doesn't show them" with scenarios {
  expect_report(
    options: "--as-of '2026-06-01 00:00'",
    calls: """
      K01,2026-03-02 10:00,C1,amy,inbound,LOST,
      K02,2026-03-03 17:00:30,C1,amy,outbound,LOST,
      K03,2026-03-02 11:00,C2,amy,inbound,LOST,
      K04,2026-03-02 11:00:40,C2,ben,inbound,LOST,
      K05,2026-03-02 12:00,C3,amy,inbound,LOST,
      K06,2026-03-02 12:00,C3,ben,inbound,LOST,
      """,
    promises: "P1,K01,LOST,,2026-03-03 17:00",
    output: """
      Calling about it again, as of 2026-06-01 00:00 UTC

      Last contact:   2026-03-03 17:00
      Problems:       3 (3 settled, 0 open, 0 dropped)
      Promises:       1 (0 kept, 1 late, 0 broken, 0 pending)
      First answers:  3 (2 held, 1 came back, 0 dropped, 0 unclear, 0 too early)
      Counting any second call as a failure would have failed 0 of those that held.

      Topics that bring people back
      -----------------------------
      topic             first answers  held  came back  dropped  unclear  too early  % back  repeat calls
      Lost card (LOST)              3     2          1        0        0          0     33%             1

      First answers by agent
      ----------------------
      agent  first answers  held  came back  dropped  unclear  too early  % back  repeat calls
      amy                3     2          1        0        0          0     33%             1

      Broken promises
      ---------------
      None.

      Each problem's course
      ---------------------
      1. C1, Lost card: settled on 2026-03-10 17:00
         2026-03-02 10:00  K01  amy  customer called  LOST  first contact
         2026-03-03 17:00  K02  amy  bank called      LOST  related topic
         Promise P1 in K01, due 2026-03-03 17:00: late, called back 2026-03-03 17:00
         First answer by amy: held

      2. C2, Lost card: settled on 2026-03-09 11:00
         2026-03-02 11:00  K03  amy  customer called  LOST  first contact
         2026-03-02 11:00  K04  ben  customer called  LOST  related topic
         First answer by amy: came back once

      3. C3, Lost card: settled on 2026-03-09 12:00
         2026-03-02 12:00  K05  amy  customer called  LOST  first contact
         2026-03-02 12:00  K06  ben  customer called  LOST  related topic
         First answer by amy: held
      """,
  )
}
