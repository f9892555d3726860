// Works out how often the other agents' answers held, on the same topics as an answer.

// A benchmark is in hundredths of a percent.
pub const full_share = 10_000

// A scored first answer. `codes` has the codes of its topics, each once.
pub data Scored { agent: Text, codes: List<Text>, is_held: Bool }

pub data Share { successes: Int = 0, total: Int = 0 }

pub fn Share.add(edit self, is_success: Bool) {
  if is_success { @successes += 1 }
  @total += 1
}

// The answers that held, by topic code, and by agent and topic code.
pub type Pool { everyone: Map<Text, Share> = Map(), own: Map<(Text, Text), Share> = Map() }

pub fn Pool.new(scored: [Scored]) -> Pool {
  var pool = Pool {}
  for answer in scored {
    for code in answer.codes {
      pool.everyone.get_or_insert(code, Share {}).add(answer.is_held)
      pool.own.get_or_insert((answer.agent, code), Share {}).add(answer.is_held)
    }
  }

  pool
}

// Returns none if no other agent has an answer under the code.
fn Pool.share_of_others(self, agent: Text, code: Text) -> Int? {
  everyone = @everyone.get(code) else Share {}
  own = @own.get((agent, code)) else Share {}
  (everyone.successes - own.successes).mul_div(full_share, everyone.total - own.total, :half_up)
}

pub fn Pool.benchmark(self, answer: Scored) -> Int? {
  answer.codes.filter_map(code => @share_of_others(answer.agent, code)).min()
}
