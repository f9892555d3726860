import ./sheet { Invalid }

test "a spreadsheet's export is read, whatever its columns' order and spelling" {
  topics = parse(
    "\u{feff}Family, Code ,notes,QUIET_DAYS,name\r\nCards, LOST ,x,7,\"Lost, stolen\"\r\n,,,,\r\n"
  )
  expect topics.keys() == ["LOST"]
  expect topics.get("LOST")?.value
    == Topic { code: "LOST", name: "Lost, stolen", family: "cards", quiet: 168h }
}

test "a topic with no name goes by its code" {
  expect parse("code,family,quiet_days\nLOST,cards,0").get("LOST")?.name == "LOST"
}

test "every topic whose whole family is * is a chase" {
  topics = parse("code,family,quiet_days\nCHASE,*,7\nUPDATE, * ,1\nLOST,cards*,0\n*,**,0")
  expect topics.values().map(topic => topic.is_chase()) == [true, true, false, false]
}

test "a wrong row is refused, with its line" {
  (row, message) = each(
    ("LOST,cards,3", "topic LOST is listed twice"),
    (" ,cards,3", "code is blank"),
    ("PIN,,3", "family is blank"),
    ("PIN,cards,1.5", "quiet_days \"1.5\" isn't a whole number"),
    ("PIN,cards,-1", "quiet_days must be from 0 to 36500"),
    ("PIN,cards,36501", "quiet_days must be from 0 to 36500"),
    ("CHASE, * ,0", "quiet_days can't be 0 if family is *"),
    ("\"PIN,cards,3", "a quote isn't closed"),
  )
  expect parse("code,family,quiet_days\nLOST,cards,7\n{row}\n") fails Invalid { line: 3, .. }
  _ = parse("code,family,quiet_days\nLOST,cards,7\n{row}\n") catch e { expect e.message == message }
}

expect parse("code,family\n") fails Invalid {
  line: 1,
  message: "there's no column named quiet_days",
}

expect parse("") fails Invalid { line: 1, message: "there's no column named code" }
