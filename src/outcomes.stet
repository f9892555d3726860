// Decides where each problem stands, and whether its first answer settled it.
import ./courses { Step, is_later_call, leads_sure_call }
import ./fairness
import ./matters { Contact, Matter, Promise, Topic }
import ./problems { Problem, times_promised }
import ./promises { Marked, is_any_dropped }
import ./unsure_cases { find_unsure_case }

// A dropped problem has gone quiet, but nobody has spoken with the customer since a broken promise
// was due.
pub type Status = settled | open | dropped

pub table Verdict | description: Str {
  held            | "held"
  came_back       | "came back"
  dropped         | "dropped"
  unclear         | "unclear"
  too_early       | "too early"
}

// `step` is the customer's first call, and `returns` counts their later calls.
// `doubted_at` is the time of the latest call that left the answer in doubt.
pub data FirstAnswer { step: Size, returns: Size, verdict: Verdict, doubted_at: Moment? }

// There's no first answer if only the bank has called.
pub data Outcome {
  problem: Problem,
  marks: List<Marked>,
  status: Status,
  first_answer: FirstAnswer?,
}

// Returns the call in which the first answer was given.
pub fn Outcome.call_of(self, answer: FirstAnswer) -> read Contact {
  @problem.steps[answer.step].matter.contact.value
}

// Returns the topics that the first answer's call covered in this problem. One that it logged both
// with and without the case is listed twice.
pub fn Outcome.topics_of(self, answer: FirstAnswer) -> List<Frozen<Topic>> {
  call = @call_of(answer)
  @problem.steps.filter_map(step => {
    if step.matter.contact.id == call.id { step.matter.topic } else { none }
  })
}

// Returns the matter on which the promise was made.
pub fn Outcome.matter_of(self, marked: Marked) -> read Matter { @problem.steps[marked.step].matter }

// ## Judging a problem

// `as_of` is the time up to which every contact is known.
pub fn judge(take problem: Problem, as_of: Moment) -> Outcome {
  claim identical(result.problem, old problem)
  claim fairness.blames_fairly(result)
  claim fairness.fails_only_on_topic(result)
  claim fairness.credits_fairly(result)
  claim fairness.rests_on_no_guess(result)
  claim fairness.ignores_unsure_case(result)
  claim fairness.counts_quoted_case(result.problem.steps, result.first_answer)
  claim fairness.waits_out_quiet(result, as_of)
  claim fairness.leaves_nobody_waiting(result)
  claim fairness.drops_fairly(result)
  claim every marked in result.marks {
    promises.is_marked_rightly(marked, result.problem.steps, as_of)
  }

  claim every promise: Promise {
    result.marks.count(marked => marked.promise == promise)
      == times_promised(result.problem, promise)
  }

  marks = promises.mark_all(problem, as_of)
  status = status_of(problem, marks, as_of)
  first_answer = first_answer_of(problem, marks, status)
  proof problems.keeps_unrelated_apart(problem)
  outcome = Outcome { problem, marks, status, first_answer }
  proof fairness.chase_fails_nothing_unrelated(outcome)
  outcome
}

fn status_of(problem: Problem, marks: [Marked], as_of: Moment) -> Status {
  if as_of < problem.quiet_ends() or marks.any(marked => marked.mark is :pending) { return :open }
  if is_any_dropped(problem, marks, before: problem.steps.size) { :dropped } else { :settled }
}

// ## Judging its first answer

// This is README.md's table of verdicts.
table verdict_for(has_returned: Bool, is_in_doubt: Bool, status: Status) -> Verdict {
  true  | _     | _        => :came_back
  false | true  | _        => :unclear
  false | false | :open    => :too_early
  false | false | :dropped => :dropped
  false | false | :settled => :held
}

fn first_answer_of(problem: Problem, marks: [Marked], status: Status) -> FirstAnswer? {
  claim if result is some(answer) and answer.verdict is :held {
    answer.step < problem.steps.size and every step in problem.steps {
      not is_later_call(step.matter, problem.steps[answer.step].matter)
    }
  }

  claim if result is some(answer) {
    answer.step < problem.steps.size
      and answer.returns <= problem.steps.count(step => {
        is_later_call(step.matter, problem.steps[answer.step].matter) and leads_sure_call(step.link)
      })
  }

  claim fairness.counts_quoted_case(problem.steps, result)
  claim fairness.ignores_unsure_case(Outcome { problem, marks, status, first_answer: result })
  claim fairness.drops_only_on_subject(problem.steps, result)

  steps = problem.steps
  first = try steps.find_where(can_be_first_answer)
  answered_at = steps[first].matter.contact.at
  unsure = find_unsure_case(steps, first)
  returns = count_returns(steps, steps[first].matter, before: unsure?.step else steps.size)
  doubted_at = later_of(
    problem.doubt.last_after(answered_at),
    unsure?.doubted_at(problem, marks, is_dropped: status is :dropped),
  )

  verdict = verdict_for(returns > 0, doubted_at is not none, status)
  FirstAnswer { step: first, returns, verdict, doubted_at }
}

// A guess that opened the problem's case is surely about that case. If it couldn't be the first
// answer, the customer's next call that quotes the case would be taken for their first.
fn can_be_first_answer(step: Step) -> Bool {
  step.leads_sure_inbound_call()
    or (step.matter.contact.kind is :inbound and step.matter.reference is not none)
}

// Counts the customer's sure calls after the first answer, and before this step.
fn count_returns(steps: [Step], first: Matter, before: Size) -> Size {
  claim result == steps[..before].count(
    step => is_later_call(step.matter, first) and leads_sure_call(step.link)
  )
  claim result
    <= steps.count(step => is_later_call(step.matter, first) and leads_sure_call(step.link))
  claim (result == 0) == every at in 0..before { not steps[at].is_return(first.contact.at) }

  steps[..before].count(step => step.is_return(first.contact.at))
}

fn later_of(one: Moment?, other: Moment?) -> Moment? {
  at = one else return other
  max(at, other else at)
}
