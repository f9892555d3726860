import ./samples { call, hour, promising }

test "the difference from the others is rounded once, with halves away from zero" {
  (benchmarks, expected) =
    each((9900, 1), (9901, 0), (10_099, 0), (10_100, -1), (7500, 13), (12_500, -13))
  expect Answers { compared: Share { successes: 1, total: 2 }, benchmarks }.versus_others()
    == expected
}

test "a topic that a call logged with and without its case counts once" {
  log = [
    call(0, :dispute),
    call(1, :dispute, customer: "dev", agent: "ben"),
    call(1, :dispute, "A", customer: "dev", agent: "ben"),
    call(2, :dispute, customer: "eve", agent: "ben"),
    call(3, :dispute, customer: "eve", agent: "ben"),
  ]
  expect lines(Review(log, hour(500)), :whole_log)[0].answers.benchmarks == 5000
}

test "a promise is scored by its mark, even if a guess decided that" {
  log = [
    promising(call(0, :dispute, "A"), due: 10),
    promising(call(1, :dispute, "B", agent: "ben"), due: 20),
    call(5, :dispute, kind: :outbound, agent: "chen"),
  ]
  expect lines(Review(log, hour(500)), :whole_log) == [
    Line { agent: "amy", answers: Answers {}, promises: Share { successes: 1, total: 1 } },
    Line { agent: "ben", answers: Answers {}, promises: Share { successes: 0, total: 1 } },
  ]
}
