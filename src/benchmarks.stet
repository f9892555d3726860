// Works out how often the other agents' answers held, on the same topics as an answer.

// A benchmark is in hundredths of a percent.
pub const full_share = 10_000

// A scored first answer, with the codes of its topics.
pub data Scored { agent: Text, codes: Set<Text>, is_held: Bool }

pub data Share { successes: Int = 0, total: Int = 0 }

pub fn Share.add(edit self, is_success: Bool) {
  if is_success { @successes += 1 }
  @total += 1
}

// Returns none if there's nothing to divide by.
pub fn Share.out_of(self, whole: Size) -> Int? {
  claim if 0 <= @successes <= @total {
    result == if @total == 0 { none } else { (2 * whole * @successes + @total) / (2 * @total) }
  }

  whole.mul_div(@successes, @total, :half_up)
}

// The answers that held, by topic code, and by agent and topic code.
pub type Pool {
  pub readonly scored: ProofOnly<List<Scored>>,
  everyone: Map<Text, Share>,
  own: Map<(Text, Text), Share>,
}
  claim every code: Text {
    share = @everyone.get(code) else Share {}
    share.total == @scored.count(each => each.codes.has(code))
      and share.successes == @scored.count(each => each.codes.has(code) and each.is_held)
  }
  claim every agent: Text {
    every code: Text {
      share = @own.get((agent, code)) else Share {}
      share.total == @scored.count(each => each.agent == agent and each.codes.has(code))
        and share.successes
          == @scored.count(each => each.agent == agent and each.codes.has(code) and each.is_held)
    }
  }

spec fn has_added(share: Share?, before: Share?, answer: Scored, is_added: Bool) -> Bool {
  (now, was) = (share else Share {}, before else Share {})
  now.total == was.total + (if is_added { 1 } else { 0 })
    and now.successes == was.successes + if is_added and answer.is_held { 1 } else { 0 }
}

fn Pool.add(edit self, answer: Scored) {
  claim identical(@scored, old @scored + [answer])

  for each in answer.codes {
    invariant every code: Text {
      is_done = answer.codes.has(code) and not _rest.has(code)
      has_added(@everyone.get(code), (old @everyone).get(code), answer, is_done)
    }

    invariant every key: (Text, Text) {
      is_done = key.0 == answer.agent and answer.codes.has(key.1) and not _rest.has(key.1)
      has_added(@own.get(key), (old @own).get(key), answer, is_done)
    }

    @everyone.get_or_insert(each, Share {}).add(answer.is_held)
    @own.get_or_insert((answer.agent, each), Share {}).add(answer.is_held)
  }

  @scored = proof_only(@scored + [answer])
}

pub fn Pool.new(scored: [Scored]) -> Pool {
  claim identical(result.scored, scored)

  var pool = Pool { scored: proof_only([]), everyone: Map(), own: Map() }
  for answer in scored { pool.add(answer) }

  pool
}

// The share that held among the other agents' answers under the code, with a half rounded up.
spec fn share_without(scored: [Scored], agent: Text, code: Text) -> Int? {
  total = scored.count(each => each.agent != agent and each.codes.has(code))
  held = scored.count(each => each.agent != agent and each.codes.has(code) and each.is_held)
  if total == 0 { none } else { (20_000 * held + total) / (2 * total) }
}

// Returns none if no other agent has an answer under the code.
fn Pool.share_of_others(self, agent: Text, code: Text) -> Int? {
  claim result == share_without(@scored, agent, code)

  everyone = @everyone.get(code) else Share {}
  own = @own.get((agent, code)) else Share {}
  others = Share {
    successes: everyone.successes - own.successes,
    total: everyone.total - own.total,
  }

  prove others.total == @scored.count(each => each.agent != agent and each.codes.has(code))
  prove others.successes
    == @scored.count(each => each.agent != agent and each.codes.has(code) and each.is_held)

  others.out_of(full_share)
}

pub spec fn benchmark_among(scored: [Scored], answer: Scored) -> Int? {
  answer.codes.keys().filter_map(code => share_without(scored, answer.agent, code)).min()
}

pub fn Pool.benchmark(self, answer: Scored) -> Int? {
  claim result == benchmark_among(@scored, answer)

  answer.codes.keys().filter_map(code => @share_of_others(answer.agent, code)).min()
}

// A benchmark would be the same if its agent had given no answers at all.
pub proof fn ignores_own_answers(scored: [Scored], answer: Scored) {
  claim benchmark_among(scored, answer)
    == benchmark_among(scored.filter(each => each.agent != answer.agent), answer)
}
