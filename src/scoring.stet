// Decides which first answers and promises can be scored yet. Failures show sooner than successes,
// so each waits until it has had the time to succeed.
import ./matters { Topic }
import ./outcomes { FirstAnswer, Outcome }
import ./periods { Scope }
import ./promises { Marked }
import ./review { Review }

// Returns the topics that the answer's call covered in this problem.
pub fn topics_of(outcome: Outcome, answer: FirstAnswer) -> List<Frozen<Topic>> {
  steps = outcome.problem.steps
  call = steps[answer.step].matter.contact
  steps.filter_map(step => if step.matter.contact.id == call.id { step.matter.topic } else { none })
}

pub fn is_answer_scored(outcome: Outcome, answer: FirstAnswer, as_of: Moment) -> Bool {
  answered_at = outcome.problem.steps[answer.step].matter.contact.at
  answer.verdict is :held | :came_back | :dropped
    and topics_of(outcome, answer).all(topic => answered_at + topic.quiet <= as_of)
}

pub fn is_promise_scored(marked: Marked, as_of: Moment) -> Bool {
  marked.promise.grace_ends <= as_of
}

fn awaits_score(outcome: Outcome, scope: Scope, as_of: Moment) -> Bool {
  outcome.marks.any(marked => scope.has_promise(marked) and not is_promise_scored(marked, as_of))
    or (scope.answer_of(outcome) is some(answer)
      and answer.verdict is not :unclear
      and not is_answer_scored(outcome, answer, as_of))
}

pub fn is_provisional(review: Review, scope: Scope) -> Bool {
  scope.has(review.as_of)
    or review.outcomes.any(outcome => awaits_score(outcome, scope, review.as_of))
}
