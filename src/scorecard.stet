// Adds up each agent's scored first answers and promises.
import ./benchmarks { Pool, Scored, Share, full_share }
import ./outcomes { Outcome }
import ./periods { Scope }
import ./review { Review }
import ./scoring

// `compared` has the scored answers that have a benchmark, and `benchmarks` is the sum of those.
pub data Answers { scored: Share = Share {}, compared: Share = Share {}, benchmarks: Int = 0 }

pub data Line { agent: Text, answers: Answers, promises: Share }

// Returns the share of the compared answers that held, less their mean benchmark, in percentage
// points.
pub fn Answers.versus_others(self) -> Int? {
  (@compared.successes * full_share - @benchmarks).mul_div(
    100,
    @compared.total * full_share,
    :half_up,
  )
}

fn agent_at(outcome: Outcome, step: Size) -> Str {
  outcome.problem.steps[step].matter.contact.agent
}

// An agent is listed even if nothing of theirs is scored yet.
fn agents_in(judged: [Outcome], scope: Scope) -> Set<Text> {
  var agents = Set<Text>()
  for outcome in judged {
    if scope.answer_of(outcome) is some(answer) { agents.add(agent_at(outcome, answer.step)) }
    for marked in outcome.marks {
      if scope.has_promise(marked) { agents.add(agent_at(outcome, marked.step)) }
    }
  }

  agents
}

fn scored_answer(outcome: Outcome, scope: Scope, as_of: Moment) -> Scored? {
  answer = try scope.answer_of(outcome)
  if not scoring.is_answer_scored(outcome, answer, as_of) { return none }

  codes = Set.of(scoring.topics_of(outcome, answer).map(topic => topic.code))
  Scored { agent: agent_at(outcome, answer.step), codes, is_held: answer.verdict is :held }
}

fn answers_by_agent(scored: [Scored]) -> Map<Text, Answers> {
  pool = Pool(scored)
  var by_agent = Map<Text, Answers>()
  for answer in scored {
    edit answers = by_agent.get_or_insert(answer.agent, Answers {})
    answers.scored.add(answer.is_held)
    if pool.benchmark(answer) is some(benchmark) {
      answers.compared.add(answer.is_held)
      answers.benchmarks += benchmark
    }
  }

  by_agent
}

fn promises_by_agent(judged: [Outcome], scope: Scope, as_of: Moment) -> Map<Text, Share> {
  var by_agent = Map<Text, Share>()
  for outcome in judged {
    for marked in outcome.marks {
      if scope.has_promise(marked) and scoring.is_promise_scored(marked, as_of) {
        by_agent.get_or_insert(agent_at(outcome, marked.step), Share {}).add(marked.mark is :kept)
      }
    }
  }

  by_agent
}

pub fn lines(review: Review, scope: Scope) -> List<Line> {
  judged = review.outcomes
  answers = answers_by_agent(judged.filter_map(each => scored_answer(each, scope, review.as_of)))
  promises = promises_by_agent(judged, scope, review.as_of)
  agents_in(judged, scope).keys().sorted().map(agent => Line {
    agent,
    answers: answers.get(agent) else Answers {},
    promises: promises.get(agent) else Share {},
  })
}
