import ./samples { hour }
import ./sheet { Invalid }
import ./topics_file

fn log_with(rows: Str) -> ContactLog {
  topics = topics_file.parse("code,family,quiet_days\nLOST,cards,7\nLOAN,loans,7")
  contacts = """
    contact,time,customer,agent,kind,topic,case
    one,1970-01-01 01:00,cara,amy,inbound,LOST,A
    many,1970-01-01 02:00,dev,amy,inbound,LOST,B
    many,1970-01-01 02:00,dev,amy,inbound,LOST,
    many,1970-01-01 02:00,dev,amy,inbound,LOAN,C
    """
  var log = contacts_file.parse(contacts, topics, Zone.new_utc())
  attach("promise,due,contact,topic,case\n{rows}", edit log, Zone.new_utc(), grace: 2h)
  log
}

test "a promise goes to the one matter that its row picks out" {
  (cells, position) = each(("one,,", 0), ("many,,b", 1), ("many,LOST,", 2), ("many,LOAN,", 3))
  for at, matter in log_with("p1,1970-01-01 09:00,{cells}").matters {
    expect matter.promises.size == if at == position { 1 } else { 0 }
    expect matter.promises.all(p => p == Promise { id: "p1", due: hour(9), grace_ends: hour(11) })
  }
}

test "a promise that can't be placed is refused, and never left out" {
  (row, message) = each(
    ("p1,1970-01-01 09:00,one,,", "promise p1 is listed twice"),
    ("p2,1970-01-01 00:59,one,,", "promise p2 is due before it was made"),
    ("p2,1970-01-01 09:00,other,,", "contact other isn't in the contacts file"),
    ("p2,1970-01-01 09:00,one,LOAN,", "contact one has no matter with this topic and case"),
    (
      "p2,1970-01-01 09:00,many,,",
      "contact many covered several matters, so give the topic and the case",
    ),
    ("p2,,one,,", "due is blank"),
  )
  rows = "p1,1970-01-01 09:00,one,,\n{row}"
  expect log_with(rows) fails Invalid { line: 3, .. }
  _ = log_with(rows) catch e { expect e.message == message }
}

type MinuteOfDay = Int where 0 <= it < 1440

fn on_clock(minute: MinuteOfDay, colon: Str = ":") -> Text {
  "{(minute / 60).zero_pad(2)}{colon}{(minute % 60).zero_pad(2)}"
}

fn due_of(text: Str) -> Moment { log_with("p1,{text},one,,").matters[0].promises[0].due }

test "a due time keeps its offset unless it could be a window" (
  start: MinuteOfDay,
  other: MinuteOfDay,
) {
  time = "1970-01-03{each(" ", "T")}{on_clock(start)}"
  space = each("", " ")
  (offset, minutes) = each<(Text, Int)>(
    (on_clock(other), other),
    (on_clock(other, colon: ""), other),
    ((other / 60).zero_pad(2), other - other % 60),
    (on_clock(start), start),
  )

  written = hour(48) + start * 1m
  expect due_of("{time}{space}+{offset}") == written - minutes * 1m
  expect due_of("{time}:00{space}-{offset}") == written + minutes * 1m
  if minutes > start {
    expect due_of("{time}{space}-{offset}") fails Invalid { line: 2, .. }
  } else {
    expect due_of("{time}{space}-{offset}") == written + minutes * 1m
  }
}
