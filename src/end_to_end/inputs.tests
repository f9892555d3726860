// Files and records that could be misread.
import server/scenarios { write_file }
import ./command { again, expect_report, refusal, with_log }

test "strangers who are logged as unknown are refused, even after --as-of" with scenarios {
  calls = """
    K1,2026-03-02 09:00,C1,amy,inbound,LOST,
    K2,2026-03-03 09:00,Unknown,amy,inbound,LOST,
    K3,2026-03-04 09:00,Unknown,ben,inbound,LOST,
    """
  with_log(calls, () => {
    for as_of in ["2026-04-30 18:00", "2026-03-02 18:00"] {
      expect again("--as-of '{as_of}'") == refusal(
        1,
        "contacts, line 3: customer \"Unknown\" identifies nobody, so leave this call out",
      )
    }
  })
}

test "a second month's file is refused, and never replaces the first" with scenarios {
  header = "contact,time,customer,agent,kind,topic,case"
  with_log("K01,2026-03-30 10:00,C1,amy,inbound,LOST,", () => {
    write_file("april", "{header}\nK02,2026-04-02 10:00,C1,ben,inbound,LOST,")
    result = again("--contacts april --as-of '2026-06-01 00:00'")
    expect result.exit_code == 2 and result.stdout == ""
    expect result.stderr.contains("--contacts was given twice")
  })
}

test "a callback window is refused, and never read as an offset" with scenarios {
  due = each("2026-03-02 14:00-16:00", "2026-03-02 09:00-11:00")
  calls = """
    K01,2026-03-01 10:00,C1,amy,inbound,LOST,
    K02,2026-03-02 19:30,C1,amy,outbound,LOST,
    """
  with_log(calls, promises: "P1,K01,LOST,,{due}", () => {
    advice = "looks like a window, so give only its end, or add seconds if that's an offset"
    expect again() == refusal(1, "promises, line 2: due \"{due}\" {advice}")
  })
}

test "a negative offset that isn't a callback window is kept" with scenarios {
  expect_report(
    options: "--as-of '2026-06-01 00:00'",
    calls: """
      K01,2026-03-01 03:00-05:00,C1,amy,inbound,LOST,
      K02,2026-03-02 19:30,C1,amy,outbound,LOST,
      K03,2026-03-01 10:00,C2,amy,inbound,LOST,
      K04,2026-03-02 19:45,C2,amy,outbound,LOST,
      K05,2026-03-01 11:00,C3,amy,inbound,LOST,
      K06,2026-03-02 15:00,C3,amy,outbound,LOST,
      """,
    promises: """
      P1,K01,LOST,,2026-03-02 14:00-05:00
      P2,K03,LOST,,2026-03-02 09:00:00-11:00
      P3,K05,LOST,,2026-03-02 08:00-08:00
      """,
    output: """
      Calling about it again, as of 2026-06-01 00:00 UTC

      Last contact:   2026-03-02 19:45
      Problems:       3 (3 settled, 0 open, 0 dropped)
      Promises:       3 (2 kept, 1 late, 0 broken, 0 pending)
      First answers:  3 (3 held, 0 came back, 0 dropped, 0 unclear, 0 too early)
      Counting any second call as a failure would have failed 0 of those that held.

      Topics that bring people back
      -----------------------------
      topic             first answers  held  came back  dropped  unclear  too early  % back  repeat calls
      Lost card (LOST)              3     3          0        0        0          0      0%             0

      First answers by agent
      ----------------------
      agent  first answers  held  came back  dropped  unclear  too early  % back  repeat calls
      amy                3     3          0        0        0          0      0%             0

      Broken promises
      ---------------
      None.

      Each problem's course
      ---------------------
      1. C1, Lost card: settled on 2026-03-09 19:30
         2026-03-01 08:00  K01  amy  customer called  LOST  first contact
         2026-03-02 19:30  K02  amy  bank called      LOST  related topic
         Promise P1 in K01, due 2026-03-02 19:00: late, called back 2026-03-02 19:30
         First answer by amy: held

      2. C2, Lost card: settled on 2026-03-09 19:45
         2026-03-01 10:00  K03  amy  customer called  LOST  first contact
         2026-03-02 19:45  K04  amy  bank called      LOST  related topic
         Promise P2 in K03, due 2026-03-02 20:00: kept, called back 2026-03-02 19:45
         First answer by amy: held

      3. C3, Lost card: settled on 2026-03-09 15:00
         2026-03-01 11:00  K05  amy  customer called  LOST  first contact
         2026-03-02 15:00  K06  amy  bank called      LOST  related topic
         Promise P3 in K05, due 2026-03-02 16:00: kept, called back 2026-03-02 15:00
         First answer by amy: held
      """,
  )
}
