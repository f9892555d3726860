// Adds up each agent's scored first answers and promises.
import ./benchmarks { Pool, Scored, Share, benchmark_among, full_share }
import ./outcomes { Outcome }
import ./periods { Scope }
import ./promises { Marked }
import ./review { Review }
import ./scoring
import ./tallies { by_agent }

// `compared` has the scored answers that have a benchmark, and `benchmarks` is the sum of those.
pub data Answers { scored: Share = Share {}, compared: Share = Share {}, benchmarks: Int = 0 }

pub data Line { agent: Text, answers: Answers, promises: Share }

// Returns the share of the compared answers that held, less their mean benchmark, in percentage
// points.
pub fn Answers.versus_others(self) -> Int? {
  (@compared.successes * full_share - @benchmarks).mul_div(
    100,
    @compared.total * full_share,
    :half_up,
  )
}

spec fn is_by(agent: Text, outcome: Outcome, step: Int) -> Bool {
  outcome.problem.steps.get(step)?.matter.contact.agent == agent
}

// Says that the agent made the promise, and that it's due in the scope.
spec fn owes(agent: Text, marked: Marked, outcome: Outcome, scope: Scope) -> Bool {
  is_by(agent, outcome, marked.step) and scope.has(marked.promise.due)
}

// Says that the agent gave the problem's first answer, or made one of its promises, in the scope.
spec fn took_part(agent: Text, outcome: Outcome, scope: Scope) -> Bool {
  (outcome.first_answer is some(answer)
      and periods.has_answer(scope, outcome)
      and is_by(agent, outcome, answer.step))
    or any marked in outcome.marks { owes(agent, marked, outcome, scope) }
}

// An agent is listed even if nothing of theirs is scored yet.
fn agents_in(judged: [Outcome], scope: Scope) -> Set<Text> {
  claim every agent: Text {
    result.has(agent) == judged.any(outcome => took_part(agent, outcome, scope))
  }

  var agents = Set<Text>()
  for done, outcome in judged {
    invariant every agent: Text {
      agents.has(agent) == judged[..done].any(each => took_part(agent, each, scope))
    }

    if scope.answer_of(outcome) is some(answer) { agents.add(outcome.call_of(answer).agent) }
    spec before = agents
    for at, marked in outcome.marks {
      invariant every agent: Text {
        agents.has(agent)
          == (before.has(agent)
            or any each in outcome.marks[..at] { owes(agent, each, outcome, scope) })
      }

      if scope.has_promise(marked) { agents.add(outcome.matter_of(marked).contact.agent) }
    }
  }

  agents
}

fn scored_answer(outcome: Outcome, scope: Scope, as_of: Moment) -> Scored? {
  claim (result is not none)
    == (periods.has_answer(scope, outcome)
      and outcome.first_answer is some(first)
      and scoring.has_had_its_time(outcome, first, as_of))
  claim if result is some(scored) and outcome.first_answer is some(first) {
    steps = outcome.problem.steps
    is_by(scored.agent, outcome, first.step)
      and scored.is_held == (first.verdict is :held)
      and every code: Text {
        scored.codes.has(code) == any step in steps {
          step.matter.contact.id == steps[first.step].matter.contact.id
            and step.matter.topic.code == code
        }
      }
  }

  answer = try scope.answer_of(outcome)
  if not scoring.is_answer_scored(outcome, answer, as_of) { return none }

  codes = Set.of(outcome.topics_of(answer).map(topic => topic.code))
  Scored { agent: outcome.call_of(answer).agent, codes, is_held: answer.verdict is :held }
}

// Says that these figures add up the agent's answers in `counted`, each compared with `scored`.
spec fn adds_up(answers: Answers, agent: Text, counted: [Scored], scored: [Scored]) -> Bool {
  answers.scored.total == counted.count(each => each.agent == agent)
    and answers.scored.successes == counted.count(each => each.agent == agent and each.is_held)
    and answers.compared.total
      == counted.count(each => each.agent == agent and benchmark_among(scored, each) is not none)
    and answers.compared.successes == counted.count(
      each => each.agent == agent and each.is_held and benchmark_among(scored, each) is not none
    )
    and answers.benchmarks == counted.sum(each => if each.agent == agent {
      benchmark_among(scored, each) else 0
    } else {
      0
    })
}

fn answers_by_agent(scored: [Scored]) -> Map<Text, Answers> {
  claim every agent: Text {
    adds_up(result.get(agent) else Answers {}, agent, scored, scored)
  }

  pool = Pool(scored)
  var by_agent = Map<Text, Answers>()
  for done, answer in scored {
    invariant every agent: Text {
      adds_up(by_agent.get(agent) else Answers {}, agent, scored[..done], scored)
    }

    edit answers = by_agent.get_or_insert(answer.agent, Answers {})
    answers.scored.add(answer.is_held)
    if pool.benchmark(answer) is some(benchmark) {
      answers.compared.add(answer.is_held)
      answers.benchmarks += benchmark
    }
  }

  by_agent
}

spec fn is_scored_on(
  agent: Text,
  marked: Marked,
  outcome: Outcome,
  scope: Scope,
  as_of: Moment,
) -> Bool {
  owes(agent, marked, outcome, scope) and marked.promise.grace_ends <= as_of
}

spec fn is_share_kept(
  share: Share,
  agent: Text,
  judged: [Outcome],
  scope: Scope,
  as_of: Moment,
) -> Bool {
  share.total == judged.sum(outcome => {
    outcome.marks.count(each => is_scored_on(agent, each, outcome, scope, as_of))
  })
    and share.successes == judged.sum(
      outcome => outcome.marks.count(
        each => is_scored_on(agent, each, outcome, scope, as_of) and each.mark is :kept
      )
    )
}

fn promises_by_agent(judged: [Outcome], scope: Scope, as_of: Moment) -> Map<Text, Share> {
  claim every agent: Text {
    is_share_kept(result.get(agent) else Share {}, agent, judged, scope, as_of)
  }

  var by_agent = Map<Text, Share>()
  for done, outcome in judged {
    invariant every agent: Text {
      is_share_kept(by_agent.get(agent) else Share {}, agent, judged[..done], scope, as_of)
    }

    spec before = by_agent
    for at, marked in outcome.marks {
      invariant every agent: Text {
        (now, was) = (by_agent.get(agent) else Share {}, before.get(agent) else Share {})
        added = outcome.marks[..at]
        now.total
            == was.total + added.count(each => is_scored_on(agent, each, outcome, scope, as_of))
          and now.successes
            == was.successes + added.count(
              each => is_scored_on(agent, each, outcome, scope, as_of) and each.mark is :kept
            )
      }

      if scope.has_promise(marked) and scoring.is_promise_scored(marked, as_of) {
        by_agent.get_or_insert(outcome.matter_of(marked).contact.agent, Share {})
          .add(marked.mark is :kept)
      }
    }
  }

  by_agent
}

pub fn lines(review: Review, scope: Scope) -> List<Line> {
  // Every agent who took part has one line, which adds up just what's scored of theirs.
  claim result.all_distinct(line => line.agent)
  claim every agent: Text {
    result.any(line => line.agent == agent)
      == review.outcomes.any(outcome => took_part(agent, outcome, scope))
  }

  claim every line in result {
    scored = review.outcomes.filter_map(each => scored_answer(each, scope, review.as_of))
    adds_up(line.answers, line.agent, scored, scored)
  }

  claim every line in result {
    is_share_kept(line.promises, line.agent, review.outcomes, scope, review.as_of)
  }

  judged = review.outcomes
  answers = answers_by_agent(judged.filter_map(each => scored_answer(each, scope, review.as_of)))
  promised = promises_by_agent(judged, scope, review.as_of)
  agents = agents_in(judged, scope).keys().sorted()
  prove every agent: Text {
    agents.has(agent) == judged.any(outcome => took_part(agent, outcome, scope))
  }

  agents.map(agent => Line {
    agent,
    answers: answers.get(agent) else Answers {},
    promises: promised.get(agent) else Share {},
  })
}
