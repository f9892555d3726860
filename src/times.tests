import time
import tzdata

fn london() -> Zone { tzdata.load("Europe/London") else panic("tzdata has London") }

test "a time is local unless it has an offset" {
  text =
    each("2026-07-01 09:30", "2026-07-01T09:30:00", "2026-07-01T08:30Z", "2026-07-01 10:30+02:00")
  expect parse(text, london()) == time.parse("2026-07-01T08:30:00Z")
  expect show(parse(text, london()), london()) == "2026-07-01 09:30"
}

test "a time that could be misread is refused" {
  text = each("", "2026-07-01", "2026-07-01 +01:00", "01/07/2026 09:30", "2026-02-30 09:30")
  expect parse(text, london()) fails BadTime.malformed
  expect parse("2026-10-25 01:30", london()) fails BadTime.shown_twice
  expect parse("2026-03-29 01:30", london()) fails BadTime.skipped
  expect parse("2026-10-25 01:30+01:00", london()) == time.parse("2026-10-25T00:30:00Z")
}
