// Files and records that could be misread.
import server/scenarios { CommandResult, write_file }
import ./command { again, expect_report, refusal, with_files, with_log }

test "strangers who are logged as unknown are refused, even after --as-of" with scenarios {
  calls = """
    K1,2026-03-02 09:00,C1,amy,inbound,LOST,
    K2,2026-03-03 09:00,Unknown,amy,inbound,LOST,
    K3,2026-03-04 09:00,Unknown,ben,inbound,LOST,
    """
  with_log(calls, () => {
    for as_of in ["2026-04-30 18:00", "2026-03-02 18:00"] {
      expect again("--as-of '{as_of}'") == refusal(
        1,
        "contacts, line 3: customer \"Unknown\" identifies nobody, so leave this call out",
      )
    }
  })
}

test "a second month's file is refused, and never replaces the first" with scenarios {
  header = "contact,time,customer,agent,kind,topic,case"
  with_log("K01,2026-03-30 10:00,C1,amy,inbound,LOST,", () => {
    write_file("april", "{header}\nK02,2026-04-02 10:00,C1,ben,inbound,LOST,")
    result = again("--contacts april --as-of '2026-06-01 00:00'")
    expect result.exit_code == 2 and result.stdout == ""
    expect result.stderr.contains("--contacts was given twice")
  })
}

test "a callback window is refused, and never read as an offset" with scenarios {
  due = each("2026-03-02 14:00-16:00", "2026-03-02 09:00-11:00")
  calls = """
    K01,2026-03-01 10:00,C1,amy,inbound,LOST,
    K02,2026-03-02 19:30,C1,amy,outbound,LOST,
    """
  with_log(calls, promises: "P1,K01,LOST,,{due}", () => {
    advice = "looks like a window, so give only its end, or add seconds if that's an offset"
    expect again() == refusal(1, "promises, line 2: due \"{due}\" {advice}")
  })
}

test "a negative offset that isn't a callback window is kept" with scenarios {
  expect_report(
    options: "--as-of '2026-06-01 00:00'",
    calls: """
      K01,2026-03-01 03:00-05:00,C1,amy,inbound,LOST,
      K02,2026-03-02 19:30,C1,amy,outbound,LOST,
      K03,2026-03-01 10:00,C2,amy,inbound,LOST,
      K04,2026-03-02 19:45,C2,amy,outbound,LOST,
      K05,2026-03-01 11:00,C3,amy,inbound,LOST,
      K06,2026-03-02 15:00,C3,amy,outbound,LOST,
      """,
    promises: """
      P1,K01,LOST,,2026-03-02 14:00-05:00
      P2,K03,LOST,,2026-03-02 09:00:00-11:00
      P3,K05,LOST,,2026-03-02 08:00-08:00
      """,
    output: """
      Calling about it again, as of 2026-06-01 00:00 UTC

      Last contact:   2026-03-02 19:45
      Problems:       3 (3 settled, 0 open, 0 dropped)
      Promises:       3 (2 kept, 1 late, 0 broken, 0 pending)
      First answers:  3 (3 held, 0 came back, 0 dropped, 0 unclear, 0 too early)
      Counting any second call as a failure would have failed 0 of those that held.

      Topics that bring people back
      -----------------------------
      topic             first answers  held  came back  dropped  unclear  too early  % back  repeat calls
      Lost card (LOST)              3     3          0        0        0          0      0%             0

      First answers by agent
      ----------------------
      agent  first answers  held  came back  dropped  unclear  too early  % back  repeat calls
      amy                3     3          0        0        0          0      0%             0

      Broken promises
      ---------------
      None.

      Each problem's course
      ---------------------
      1. C1, Lost card: settled on 2026-03-09 19:30
         2026-03-01 08:00  K01  amy  customer called  LOST  first contact
         2026-03-02 19:30  K02  amy  bank called      LOST  related topic
         Promise P1 in K01, due 2026-03-02 19:00: late, called back 2026-03-02 19:30
         First answer by amy: held

      2. C2, Lost card: settled on 2026-03-09 19:45
         2026-03-01 10:00  K03  amy  customer called  LOST  first contact
         2026-03-02 19:45  K04  amy  bank called      LOST  related topic
         Promise P2 in K03, due 2026-03-02 20:00: kept, called back 2026-03-02 19:45
         First answer by amy: held

      3. C3, Lost card: settled on 2026-03-09 15:00
         2026-03-01 11:00  K05  amy  customer called  LOST  first contact
         2026-03-02 15:00  K06  amy  bank called      LOST  related topic
         Promise P3 in K05, due 2026-03-02 16:00: kept, called back 2026-03-02 15:00
         First answer by amy: held
      """,
  )
}

// Adds the byte-order mark and the line ends that a spreadsheet writes.
fn as_exported(text: Str) -> Text { "\u{feff}{text}\n".replace("\n", "\r\n") }

test "a spreadsheet's exports are read, with their notes, capitals and placeholders"
    with scenarios {
  topics = """
    Family,Code,QUIET_DAYS,Name
    Cards,LOST,7,"Card lost, or stolen"
    cards, POST ,10,
    disputes,DISPUTE,14,Disputed payment
    """
  contacts = """
    Case,Notes,Contact,Customer,Time,Agent,Kind,Topic
    -,,K06,C3,2026-03-05 10:00,chen,Inbound,POST
     cs-1 ,"rang back, all fine",K03,C1,2026-03-04 10:00,amy,OUTBOUND,DISPUTE
    CS-1,joint holder,K02,C2,2026-03-03 10:00,ben,Inbound,DISPUTE
    CS-1,,K01,C1,2026-03-02 10:00,amy,Inbound,DISPUTE
    n/a,,K04,C3,2026-03-02 10:00,amy,Inbound,DISPUTE
    N/A,,K05,C3,2026-03-03 10:00,ben,Inbound,LOST
    ,,,,,,,
    """
  promises = """
    Due,Promise,Contact
    2026-03-04 17:00,P1,K01
    """
  output = """
    Calling about it again, as of 2026-06-01 00:00 UTC

    Last contact:   2026-03-05 10:00
    Problems:       4 (4 settled, 0 open, 0 dropped)
    Promises:       1 (1 kept, 0 late, 0 broken, 0 pending)
    First answers:  4 (3 held, 1 came back, 0 dropped, 0 unclear, 0 too early)
    Counting any second call as a failure would have failed 1 of those that held.

    Topics that bring people back
    -----------------------------
    topic                        first answers  held  came back  dropped  unclear  too early  % back  repeat calls
    Card lost, or stolen (LOST)              1     0          1        0        0          0    100%             1
    Disputed payment (DISPUTE)               3     3          0        0        0          0      0%             0

    First answers by agent
    ----------------------
    agent  first answers  held  came back  dropped  unclear  too early  % back  repeat calls
    amy                2     2          0        0        0          0      0%             0
    ben                2     1          1        0        0          0     50%             1

    Broken promises
    ---------------
    None.

    Each problem's course
    ---------------------
    1. C1, Disputed payment, case CS-1: settled on 2026-03-18 10:00
       2026-03-02 10:00  K01  amy  customer called  DISPUTE  first contact
       2026-03-04 10:00  K03  amy  bank called      DISPUTE  same case
       Promise P1 in K01, due 2026-03-04 17:00: kept, called back 2026-03-04 10:00
       First answer by amy: held

    2. C2, Disputed payment, case CS-1: settled on 2026-03-17 10:00
       2026-03-03 10:00  K02  ben  customer called  DISPUTE  first contact
       First answer by ben: held

    3. C3, Disputed payment: settled on 2026-03-16 10:00
       2026-03-02 10:00  K04  amy  customer called  DISPUTE  first contact
       First answer by amy: held

    4. C3, Card lost, or stolen: settled on 2026-03-15 10:00
       2026-03-03 10:00  K05  ben   customer called  LOST  first contact
       2026-03-05 10:00  K06  chen  customer called  POST  related topic
       First answer by ben: came back once
    """
  with_files(as_exported(contacts), as_exported(topics), as_exported(promises), () => {
    expect again("--as-of '2026-06-01 00:00'") == CommandResult { stdout: "{output}\n" }
  })
}

test "a local time that happened twice is refused" with scenarios {
  with_log("K01,2026-10-25 01:30,C1,amy,inbound,LOST,", () => {
    advice = "happened twice as the clocks went back, so it needs an offset such as +01:00"
    expect again("--as-of '2026-11-30 18:00' --zone Europe/London")
      == refusal(1, "contacts, line 2: time \"2026-10-25 01:30\" {advice}")
  })
}

test "a promise is refused if it could be on either of its call's matters" with scenarios {
  calls = """
    K01,2026-03-02 10:00,C1,amy,inbound,LOST,
    K01,2026-03-02 10:00,C1,amy,inbound,DISPUTE,
    """
  with_log(calls, promises: "P1,K01,,,2026-03-04 17:00", () => {
    advice = "covered several matters, so give the topic and the case"
    expect again("--as-of '2026-06-01 00:00'")
      == refusal(1, "promises, line 2: contact K01 {advice}")
  })
}
