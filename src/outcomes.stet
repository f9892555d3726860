// Decides where each problem stands, and whether its first answer settled it.
import ./courses { Step, has_spoken_since, is_later_call, leads_sure_call }
import ./fairness { brings_unsure_case, only_chase_links_case }
import ./matters { Promise }
import ./problems { Problem, times_promised }
import ./promises { Marked }

// A dropped problem has gone quiet, but nobody has spoken with the customer since a broken promise
// was due.
pub type Status = settled | open | dropped

pub table Verdict | description: Str {
  held            | "held"
  came_back       | "came back"
  dropped         | "dropped"
  unclear         | "unclear"
  too_early       | "too early"
}

// `step` is the customer's first call, and `returns` counts their later calls.
// `doubted_at` is the time of the latest call that left the answer in doubt.
pub data FirstAnswer { step: Size, returns: Size, verdict: Verdict, doubted_at: Moment? }

// There's no first answer if only the bank has called.
pub data Outcome {
  problem: Problem,
  marks: List<Marked>,
  status: Status,
  first_answer: FirstAnswer?,
}

// Returns true for the first matter of a conversation that's known to be about its problem, so that
// a call that covered several of the problem's matters counts once.
fn leads_sure_conversation(step: Step) -> Bool {
  step.matter.contact.kind is not :unanswered and step.link is :first | :same_case | :related_topic
}

fn leads_sure_inbound_call(step: Step) -> Bool {
  step.matter.contact.kind is :inbound and leads_sure_conversation(step)
}

// A guess that opened the problem's case is surely about that case. If it couldn't be the first
// answer, the customer's next call that quotes the case would be taken for their first.
fn can_be_first_answer(step: Step) -> Bool {
  leads_sure_inbound_call(step)
    or (step.matter.contact.kind is :inbound and step.matter.reference is not none)
}

// Returns true if the customer had to call again at this step, after a first answer at this time.
pub fn is_return(step: Step, answered_at: Moment) -> Bool {
  leads_sure_inbound_call(step) and step.matter.contact.at > answered_at
}

// Returns true if a promise that was made before this step was broken, and never followed up.
fn is_dropped(problem: Problem, marks: [Marked], before: Size) -> Bool {
  claim result == any marked in marks {
    marked.step < before
      and marked.mark is :broken
      and not has_spoken_since(problem.steps, marked.promise.due)
  }

  last = problem.steps.last_where(leads_sure_conversation)
  marks.any(marked => {
    was_followed = last is some(step) and step.matter.contact.at > marked.promise.due
    marked.step < before and marked.mark is :broken and not was_followed
  })
}

fn status_of(problem: Problem, marks: [Marked], as_of: Moment) -> Status {
  if as_of < problem.quiet_ends() or marks.any(marked => marked.mark is :pending) { return :open }
  if is_dropped(problem, marks, before: problem.steps.size) { :dropped } else { :settled }
}

// Returns true if, leaving out chases, the case is quoted under some of the course's families and
// not under others.
fn is_linked_only_by_chase(steps: [Step]) -> Bool {
  claim result == only_chase_links_case(steps)

  quoted = Set.of(steps.filter_map(step => {
    topic = step.matter.topic
    if step.matter.reference is none or topic.is_chase() { none } else { topic.family }
  }))

  quoted.size > 0
    and steps.any(
      step => not step.matter.topic.is_chase() and not quoted.has(step.matter.topic.family)
    )
}

// Returns the step that gave the problem its case, if that may have nothing to do with the first
// answer.
fn find_unsure_case(steps: [Step], first: Size) -> Size? {
  claim every at in 0..steps.size { brings_unsure_case(steps, at, first) == (result == at) }
  claim if result is some(at) { at < steps.size }

  at = try steps.find_where(step => step.matter.reference is not none)
  is_by_catch_all = steps[at].matter.contact.kind is not :inbound
    and steps[..at].all(step => step.matter.topic.quiet == 0s)
  came_unsurely = at > first and (steps[at].link is :guess or is_by_catch_all)
  if came_unsurely or is_linked_only_by_chase(steps) { at } else { none }
}

// Returns true if this step isn't about its problem's first real topic, so that it took a case to
// put it there.
fn has_changed_subject(steps: [Step], at: Size) -> Bool {
  topic = steps[at].matter.topic
  original = steps.first_where(step => not step.matter.topic.is_chase())
  not topic.is_chase() and original?.matter.topic.family != topic.family
}

fn first_answer_of(problem: Problem, marks: [Marked], status: Status) -> FirstAnswer? {
  claim if result is some(answer) and answer.verdict is :held {
    answer.step < problem.steps.size and every step in problem.steps {
      not is_later_call(step.matter, problem.steps[answer.step].matter)
    }
  }

  claim if result is some(answer) {
    answer.step < problem.steps.size
      and answer.returns <= problem.steps.count(step => {
        is_later_call(step.matter, problem.steps[answer.step].matter) and leads_sure_call(step.link)
      })
  }

  claim fairness.counts_quoted_case(problem.steps, result)
  claim fairness.ignores_unsure_case(Outcome { problem, marks, status, first_answer: result })
  claim fairness.drops_only_on_subject(problem.steps, result)

  steps = problem.steps
  first = try steps.find_where(can_be_first_answer)
  answered_at = steps[first].matter.contact.at
  unsure = find_unsure_case(steps, first)
  returns = steps[..unsure else steps.size].count(step => is_return(step, answered_at))
  prove steps[..unsure else steps.size].count(step => is_return(step, answered_at))
    <= steps.count(step => is_return(step, answered_at))
  prove steps.count(step => is_return(step, answered_at)) == steps.count(
    step => is_later_call(step.matter, steps[first].matter) and leads_sure_call(step.link)
  )

  var doubted_at: Moment? = none
  if problem.doubt.last_decisive_at is some(at) and at > answered_at { doubted_at = at }

  // An unsure case only leaves doubt where it would have failed the answer. An earlier promise can
  // still drop it, unless only that case brought the two together.
  if unsure is some(at) {
    is_surely_dropped =
      is_dropped(problem, marks, before: at) and not has_changed_subject(steps, first)
    if steps[at..].any(step => is_return(step, answered_at))
        or (status is :dropped and not is_surely_dropped) {
      brought_at = steps[at].matter.contact.at
      doubted_at = max(doubted_at else brought_at, brought_at)
    }
  }

  verdict: Verdict = if returns > 0 {
    :came_back
  } else if doubted_at is not none {
    :unclear
  } else {
    match status {
      :settled => :held
      :open => :too_early
      :dropped => :dropped
    }
  }

  prove if verdict is not :came_back and (unsure is none or verdict is not :unclear) {
    every step in steps { not is_return(step, answered_at) }
  }

  prove if unsure is some(at) { brings_unsure_case(steps, at, first) }

  FirstAnswer { step: first, returns, verdict, doubted_at }
}

// `as_of` is the time up to which every contact is known.
pub fn judge(take problem: Problem, as_of: Moment) -> Outcome {
  claim result.problem == old problem
  claim fairness.blames_fairly(result)
  claim fairness.fails_only_on_topic(result)
  claim fairness.credits_fairly(result)
  claim fairness.rests_on_no_guess(result)
  claim fairness.ignores_unsure_case(result)
  claim fairness.counts_quoted_case(result.problem.steps, result.first_answer)
  claim fairness.waits_out_quiet(result, as_of)
  claim fairness.leaves_nobody_waiting(result)
  claim fairness.drops_fairly(result)
  claim every marked in result.marks {
    promises.is_marked_rightly(marked, result.problem.steps, as_of)
  }

  claim every promise: Promise {
    result.marks.count(marked => marked.promise == promise)
      == times_promised(result.problem, promise)
  }

  marks = promises.mark_all(problem, as_of)
  status = status_of(problem, marks, as_of)
  first_answer = first_answer_of(problem, marks, status)
  proof problems.keeps_unrelated_apart(problem)
  outcome = Outcome { problem, marks, status, first_answer }
  proof fairness.chase_fails_nothing_unrelated(outcome)
  outcome
}
