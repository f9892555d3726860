// Topics with 0 quiet days, which say nothing about what another call is about.
import server/scenarios
import ./command { expect_courses }

test "a general enquiry doesn't count against the agent who logged a dispute's call as general"
    with scenarios {
  expect_courses(
    calls: """
      K1,2026-03-02 09:00,C1,amy,inbound,DISPUTE,CS-1
      K2,2026-03-03 09:00,C1,amy,outbound,GENERAL,CS-1
      K3,2026-03-12 09:00,C1,ben,inbound,GENERAL,
      """,
    courses: """
      1. C1, Disputed payment, case CS-1: settled on 2026-03-16 09:00
         2026-03-02 09:00  K1  amy  customer called  DISPUTE  first contact
         2026-03-03 09:00  K2  amy  bank called      GENERAL  same case
         First answer by amy: held

      2. C1, General enquiry: settled on 2026-03-12 09:00
         2026-03-12 09:00  K3  ben  customer called  GENERAL  first contact
         First answer by ben: held
      """,
  )
}

test "a general enquiry doesn't make two disputes unclear" with scenarios {
  expect_courses(
    calls: """
      K1,2026-03-02 09:00,C1,amy,inbound,DISPUTE,CS-1
      K1,2026-03-02 09:00,C1,amy,inbound,GENERAL,CS-1
      K2,2026-03-05 09:00,C1,ben,inbound,DISPUTE,CS-2
      K2,2026-03-05 09:00,C1,ben,inbound,GENERAL,CS-2
      K3,2026-03-12 09:00,C1,chen,inbound,GENERAL,
      """,
    courses: """
      1. C1, Disputed payment, case CS-1: settled on 2026-03-16 09:00
         2026-03-02 09:00  K1  amy  customer called  DISPUTE  first contact
         2026-03-02 09:00  K1  amy  customer called  GENERAL  same call
         First answer by amy: held

      2. C1, Disputed payment, case CS-2: settled on 2026-03-19 09:00
         2026-03-05 09:00  K2  ben  customer called  DISPUTE  first contact
         2026-03-05 09:00  K2  ben  customer called  GENERAL  same call
         First answer by ben: held

      3. C1, General enquiry: settled on 2026-03-12 09:00
         2026-03-12 09:00  K3  chen  customer called  GENERAL  first contact
         First answer by chen: held
      """,
  )
}

test "a general enquiry counts against a dispute only if it quotes the case" with scenarios {
  expect_courses(
    calls: """
      K1,2026-03-02 09:00,C1,amy,inbound,DISPUTE,CS-1
      K2,2026-03-04 09:00,C1,ben,inbound,GENERAL,CS-1
      K3,2026-03-12 09:00,C1,chen,inbound,GENERAL,
      """,
    courses: """
      1. C1, Disputed payment, case CS-1: settled on 2026-03-16 09:00
         2026-03-02 09:00  K1  amy  customer called  DISPUTE  first contact
         2026-03-04 09:00  K2  ben  customer called  GENERAL  same case
         First answer by amy: came back once

      2. C1, General enquiry: settled on 2026-03-12 09:00
         2026-03-12 09:00  K3  chen  customer called  GENERAL  first contact
         First answer by chen: held
      """,
  )
}

test "a general enquiry that awaits a callback draws the bank's call, but not a second enquiry"
    with scenarios {
  expect_courses(
    calls: """
      K1,2026-03-02 09:00,C1,amy,inbound,GENERAL,
      K2,2026-03-03 09:00,C1,ben,inbound,GENERAL,
      K3,2026-03-04 16:00,C1,amy,outbound,GENERAL,
      """,
    promises: "P1,K1,GENERAL,,2026-03-04 17:00",
    courses: """
      1. C1, General enquiry: settled on 2026-03-04 16:00
         2026-03-02 09:00  K1  amy  customer called  GENERAL  first contact
         2026-03-04 16:00  K3  amy  bank called      GENERAL  related topic
         Promise P1 in K1, due 2026-03-04 17:00: kept, called back 2026-03-04 16:00
         First answer by amy: held

      2. C1, General enquiry: settled on 2026-03-03 09:00
         2026-03-03 09:00  K2  ben  customer called  GENERAL  first contact
         First answer by ben: held
      """,
  )
}

test "the bank's general call keeps a promise that was made under the catch-all" with scenarios {
  expect_courses(
    calls: """
      K1,2026-03-02 09:00,C1,amy,inbound,DISPUTE,CS-1
      K2,2026-03-03 09:00,C1,amy,outbound,GENERAL,CS-1
      K3,2026-03-06 10:00,C1,amy,outbound,GENERAL,
      """,
    promises: "P1,K2,GENERAL,CS-1,2026-03-06 17:00",
    courses: """
      1. C1, Disputed payment, case CS-1: settled on 2026-03-16 09:00
         2026-03-02 09:00  K1  amy  customer called  DISPUTE  first contact
         2026-03-03 09:00  K2  amy  bank called      GENERAL  same case
         2026-03-06 10:00  K3  amy  bank called      GENERAL  related topic
         Promise P1 in K2, due 2026-03-06 17:00: kept, called back 2026-03-06 10:00
         First answer by amy: held
      """,
  )
}

test "a 0-day topic joins a related topic that has quiet days, or a related matter of its call"
    with scenarios {
  expect_courses(
    calls: """
      K1,2026-03-02 09:00,C1,amy,inbound,LOST,
      K2,2026-03-05 09:00,C1,ben,inbound,LIMIT,
      K3,2026-03-06 09:00,C1,ben,inbound,GENERAL,
      K3,2026-03-06 09:00,C1,ben,inbound,OTHER,
      """,
    courses: """
      1. C1, Lost card: settled on 2026-03-09 09:00
         2026-03-02 09:00  K1  amy  customer called  LOST   first contact
         2026-03-05 09:00  K2  ben  customer called  LIMIT  related topic
         First answer by amy: came back once

      2. C1, General enquiry: settled on 2026-03-06 09:00
         2026-03-06 09:00  K3  ben  customer called  GENERAL  first contact
         2026-03-06 09:00  K3  ben  customer called  OTHER    same call
         First answer by ben: held
      """,
  )
}
