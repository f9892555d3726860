import ./samples { hour }
import ./sheet { Invalid }

// Reads these rows after a first one, so they start on line 3.
fn parse_after_first(rows: Str) -> ContactLog {
  topics = topics_file.parse("code,family,quiet_days\nLOST,cards,7\nLOAN,loans,7")
  first = "contact,time,customer,agent,kind,topic,case\nc1,1970-01-01 09:00,cara,amy,Inbound,LOST,"
  parse("{first}\n{rows}", topics, Zone.new_utc())
}

test "rows with one contact id are the matters of one call" {
  log = parse_after_first("""
    c2,1970-01-01 08:00,dev,ben,unanswered,LOAN,
    c1,1970-01-01T10:00+01:00,cara,amy,inbound,LOAN, cs-1
    """)
  expect log.by_contact.get("c1") == [0, 2]
  expect log.matters.map(matter => matter.reference else "") == ["", "", "CS-1"]
  expect log.matters[2].contact.value
    == Contact { id: "c1", at: hour(9), customer: "cara", agent: "amy", kind: :inbound }
}

test "a placeholder isn't a case reference" {
  log = parse_after_first("c2,1970-01-02 09:00,cara,amy,inbound,LOAN,{each("n/a", "NULL", "-")}")
  expect log.matters[1].reference is none
}

test "a wrong row is refused, with its line" {
  (row, message) = each(
    ("c1,1970-01-01 09:00,cara,amy,inbound,LOST,", "contact c1 already has this topic and case"),
    (
      "c1,1970-01-01 09:00,dev,amy,inbound,LOAN,",
      "contact c1 has another time, customer, agent or kind above",
    ),
    ("c2,1970-01-01 09:00,,amy,inbound,LOST,", "customer is blank"),
    (
      "c2,1970-01-01 09:00,cara,amy,chat,LOST,",
      "kind \"chat\" isn't inbound, outbound or unanswered",
    ),
    ("c2,1970-01-01 09:00,cara,amy,inbound,PIN,", "topic PIN isn't in the topics file"),
    (
      "c2,today,cara,amy,inbound,LOST,",
      "time \"today\" isn't a date and time such as 2026-03-02 09:30",
    ),
  )
  expect parse_after_first(row) fails Invalid { line: 3, .. }
  _ = parse_after_first(row) catch e { expect e.message == message }
}

test "a word is refused as a customer just when it's read as a blank case" (capitals: u8) {
  word = each("- -- ? 0 n/a na none null tbc unknown 00 --- nan unknown1 c0".words().list())
  var cell = " "
  for at, byte in word.bytes {
    cell.push_char(Char(if ((capitals >> at) & 1) == 1 { byte.upper_ascii() } else { byte }))
  }

  as_case = parse_after_first("c2,1970-01-02 09:00,dev,amy,inbound,LOAN,{cell}")
  as_customer = "c2,1970-01-02 09:00,{cell},amy,inbound,LOAN,"
  if as_case.matters[1].reference is none {
    expect parse_after_first(as_customer) fails Invalid { line: 3, .. }
  } else {
    expect parse_after_first(as_customer).matters[1].contact.customer == cell.trim()
  }
}
