import random
import tzdata
import ./logs { busy_rows, end_of, log_of }
import ./review { Review }
import ./samples { Subject, call, hour, promising }

fn dates(from: Str, to: Str, zone_name: Str = "UTC") -> Scope {
  :period(Period {
    from: Date.parse(from) else panic("it's a date"),
    to: Date.parse(to) else panic("it's a date"),
    local: tzdata.load(zone_name) else panic("tzdata has it"),
  })
}

fn utc(text: Str) -> Moment { time.parse("{text}Z") else panic("it's a time") }

test "a period has the whole of its first and last days, in its zone" {
  march = dates("2026-03-01", "2026-03-31", "Europe/London")
  expect not march.has(utc("2026-02-28T23:59:59.999")) and march.has(utc("2026-03-01T00:00:00"))
  expect march.has(utc("2026-03-31T23:00:00") - 1us) and not march.has(utc("2026-03-31T23:00:00"))
}

// At 00:01 on 1 November, these clocks went back to 23:01 on 31 October.
test "a time goes by its date when the clocks go back over midnight" {
  october = dates("2009-10-01", "2009-10-31", "America/St_Johns")
  expect ["02:29", "02:30", "02:31", "03:30"].map(at => october.has(utc("2009-11-01T{at}:00")))
    == [true, false, true, false]
}

test "a problem is covered where it began, had its first answer or has a promise due" {
  log = [
    call(0, :dispute, kind: :unanswered),
    promising(call(48, :dispute), due: 96),
    call(72, :dispute, kind: :outbound),
    call(120, :dispute),
  ]
  [outcome] = Review(log, as_of: hour(500)).outcomes else panic("it's one problem")
  covered = [1, 2, 3, 4, 5, 6].filter(day => {
    dates("1970-01-0{day}", "1970-01-0{day}").has_problem(outcome)
  })

  expect covered == [1, 3, 5]
}

test "periods laid end to end count each first answer and promise once" {
  var rng = random.new(each(0..50)), scopes = List<Scope>(), day = -1
  zone_name = each("UTC", "Pacific/Auckland", "America/St_Johns")
  log = log_of(busy_rows(edit rng, Subject.all))
  as_of = end_of(log, wait: 11)
  while hour(24 * (day - 1)) <= as_of {
    last = day + rng.below(7)
    scopes.push(dates("{time.date(hour(24 * day))}", "{time.date(hour(24 * last))}", zone_name))
    day = last + 1
  }

  for outcome in Review(log, as_of).outcomes {
    expect scopes.filter_map(scope => scope.answer_of(outcome))
      == [outcome].filter_map(each => each.first_answer)
    for marked in outcome.marks { expect scopes.count(scope => scope.has_promise(marked)) == 1 }
  }
}
