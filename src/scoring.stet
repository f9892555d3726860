// Decides which first answers and promises can be scored yet. Failures show sooner than successes,
// so each waits until it has had the time to succeed.
import ./outcomes { FirstAnswer, Outcome }
import ./periods { Scope }
import ./promises { Marked }
import ./review { Review }

// Says that the answer has been decided, and that its own call's quiet periods have all ended.
pub spec fn has_had_its_time(outcome: Outcome, answer: FirstAnswer, as_of: Moment) -> Bool {
  call = outcome.problem.steps.get(answer.step)?.matter.contact else return false
  answer.verdict is not :unclear
    and answer.verdict is not :too_early
    and every step in outcome.problem.steps {
      if step.matter.contact.id == call.id { call.at + step.matter.topic.quiet <= as_of }
    }
}

pub fn is_answer_scored(outcome: Outcome, answer: FirstAnswer, as_of: Moment) -> Bool {
  claim result == has_had_its_time(outcome, answer, as_of)

  answered_at = outcome.call_of(answer).at
  answer.verdict is :held | :came_back | :dropped
    and outcome.topics_of(answer).all(topic => answered_at + topic.quiet <= as_of)
}

pub fn is_promise_scored(marked: Marked, as_of: Moment) -> Bool {
  marked.promise.grace_ends <= as_of
}

// Says that all that the scope has of this problem is scored, apart from an unclear answer.
spec fn is_all_scored(outcome: Outcome, scope: Scope, as_of: Moment) -> Bool {
  every marked in outcome.marks {
    if scope.has(marked.promise.due) { marked.promise.grace_ends <= as_of }
  }
    and if outcome.first_answer is some(answer) and periods.has_answer(scope, outcome) {
      answer.verdict is :unclear or has_had_its_time(outcome, answer, as_of)
    }
}

fn awaits_score(outcome: Outcome, scope: Scope, as_of: Moment) -> Bool {
  claim result == not is_all_scored(outcome, scope, as_of)

  outcome.marks.any(marked => scope.has_promise(marked) and not is_promise_scored(marked, as_of))
    or (scope.answer_of(outcome) is some(answer)
      and answer.verdict is not :unclear
      and not is_answer_scored(outcome, answer, as_of))
}

pub fn is_provisional(review: Review, scope: Scope) -> Bool {
  claim result
    == (scope.has(review.as_of)
      or any outcome in review.outcomes { not is_all_scored(outcome, scope, review.as_of) })

  scope.has(review.as_of)
    or review.outcomes.any(outcome => awaits_score(outcome, scope, review.as_of))
}
