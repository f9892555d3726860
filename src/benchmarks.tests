fn answers(agent: Str, codes: Str, held: Int, total: Size) -> List<Scored> {
  List.filled_by(total, at => {
    Scored { agent, codes: Set.of(codes.words().map(code => "{code}")), is_held: at < held }
  })
}

fn first_benchmark(scored: [Scored]) -> Int? { Pool(scored).benchmark(scored[0]) }

test "a benchmark is the others' share, to the nearest hundredth of a percent" {
  (held, total, expected) =
    each((0, 1, 0), (1, 3, 3333), (2, 3, 6667), (1, 32, 313), (1, 1, 10_000))
  expect first_benchmark(answers("amy", "A", 1, 2) + answers("ben", "A", held, total)) == expected
}

test "the others' answers are pooled, and not their shares" {
  others = answers("ben", "A", 1, 1) + answers("chen", "A B", 0, 3)
  expect first_benchmark(answers("amy", "A", 1, 1) + others) == 2500
}

test "an answer takes the lowest share among those of its topics that have one" {
  others = answers("ben", "A", 3, 4) + answers("ben", "B", 1, 2)
  expect first_benchmark(answers("amy", "A B C", 1, 1) + others) == 5000
  expect first_benchmark(answers("amy", "C", 1, 2) + others) is none
}

test "an agent's own answers never move their benchmark" (held: u8, total: u8) {
  scored = answers("amy", "A B", 0, 1) + answers("ben", "A", 3, 4)
  expect first_benchmark(scored + answers("amy", each("A", "B", "A B"), held, total)) == 7500
}
