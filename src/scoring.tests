import time
import zone { Zone }
import ./matters { Matter }
import ./periods { Period }
import ./samples { call, hour, promising }

fn is_first_day_provisional(log: [Matter], as_of: Moment) -> Bool {
  day = time.date(hour(0))
  is_provisional(Review(log, as_of), :period(Period { from: day, to: day, local: Zone.new_utc() }))
}

fn expect_provisional_until(end: Moment, log: [Matter]) {
  expect is_first_day_provisional(log, end - 1us) and not is_first_day_provisional(log, end)
}

test "a period is provisional while it lasts, even with nothing in it" {
  expect_provisional_until(hour(24), [])
}

test "an answer that came back waits for the longest quiet period of its own call and problem" {
  expect_provisional_until(hour(50), [call(0, :card_delivery), call(1, :lost_card)])
  expect_provisional_until(hour(100), [
    call(0, :card_delivery),
    call(0, :lost_card),
    call(1, :lost_card),
  ])

  outcome = Review([call(0, :dispute), call(0, :mortgage)], hour(10)).outcomes[1]
  expect outcome.first_answer is some(answer) and is_answer_scored(outcome, answer, hour(10))
}

test "an answer that's too early isn't scored, even after its call's quiet period" {
  expect_provisional_until(hour(190), [call(0, :dispute), call(90, :dispute, kind: :outbound)])
}

test "a promise that was kept early waits for its grace" {
  log = [promising(call(0, :general), due: 20), call(1, :general, kind: :outbound)]
  expect_provisional_until(hour(44), log)
}

test "unclear answers, and what's outside the period, don't make it provisional" {
  tie = [call(0, :dispute, "A"), call(1, :dispute, "B"), call(2, :dispute)]
  expect_provisional_until(hour(24), tie)
  expect_provisional_until(hour(24), [call(-1, :dispute), promising(call(1, :dispute), due: 24)])
}
