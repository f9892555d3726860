// Decides what a report covers. The whole log has been judged by then, so no verdict depends on it.
import time { Date }
import zone { Zone }
import ./outcomes { FirstAnswer, Outcome }
import ./promises { Marked }

// The times whose date in `local` is from `from` to `to`, inclusive.
pub data Period { from: Date, to: Date, local: Zone }

pub type Scope = whole_log | period(Period)

// This compares dates, since a day isn't one stretch of time where the clocks go back over
// midnight.
pub fn Period.has(self, at: Moment) -> Bool { @from <= @local.to_local(at).date <= @to }

pub fn Scope.has(self, at: Moment) -> Bool {
  match self {
    :whole_log => true
    :period(period) => period.has(at)
  }
}

pub spec fn has_answer(scope: Scope, outcome: Outcome) -> Bool {
  answer = outcome.first_answer else return false
  outcome.problem.steps.get(answer.step) is some(step) and scope.has(step.matter.contact.at)
}

// Returns the problem's first answer, if its call is covered.
pub fn Scope.answer_of(self, outcome: Outcome) -> FirstAnswer? {
  claim result == if has_answer(self, outcome) { outcome.first_answer } else { none }

  answer = try outcome.first_answer
  if @has(outcome.call_of(answer).at) { answer } else { none }
}

pub fn Scope.has_promise(self, marked: Marked) -> Bool { @has(marked.promise.due) }

pub fn Scope.has_problem(self, outcome: Outcome) -> Bool {
  @has(outcome.problem.first().contact.at)
    or @answer_of(outcome) is not none
    or outcome.marks.any(marked => @has_promise(marked))
}

// Two periods that are laid end to end count each first answer and promise once if the span of the
// two has it, and otherwise not at all.
pub proof fn count_each_once(earlier: Period, later: Period, outcome: Outcome, marked: Marked) {
  require identical(earlier.local, later.local)
  require earlier.from <= earlier.to and later.from <= later.to
  require earlier.to.plus_days(1) == later.from

  spec (first, second) = (Scope.period(earlier), Scope.period(later))
  spec both = Scope.period(Period { ..earlier, to: later.to })
  claim has_answer(both, outcome) == (has_answer(first, outcome) or has_answer(second, outcome))
  claim not (has_answer(first, outcome) and has_answer(second, outcome))
  claim both.has_promise(marked) == (first.has_promise(marked) or second.has_promise(marked))
  claim not (first.has_promise(marked) and second.has_promise(marked))
}
