// Decides where each problem stands, and whether its first answer settled it.
import ./courses { Link, Step, has_no_callback, quotes_again, quotes_case }
import ./doubts { could_decide }
import ./matters { Matter, Promise }
import ./problems { Problem, times_promised }
import ./promises { Marked }
import ./quiet_periods { is_in_quiet_period, is_surely_open, quiet_end_of }
import ./subjects { are_related, belong_together, is_under_case }

// A dropped problem has gone quiet, but nobody has spoken with the customer since a broken promise
// was due.
pub type Status = settled | open | dropped

pub table Verdict | description: Str {
  held            | "held"
  came_back       | "came back"
  dropped         | "dropped"
  unclear         | "unclear"
  too_early       | "too early"
}

// `step` is the customer's first call, and `returns` counts their later calls.
// `doubted_at` is the time of the latest call that left the answer in doubt.
pub data FirstAnswer { step: Size, returns: Size, verdict: Verdict, doubted_at: Moment? }

// There's no first answer if only the bank has called.
pub data Outcome {
  problem: Problem,
  marks: List<Marked>,
  status: Status,
  first_answer: FirstAnswer?,
}

// Returns true for the first matter of a conversation that's known to be about its problem, so that
// a call that covered several of the problem's matters counts once.
fn leads_sure_conversation(step: Step) -> Bool {
  step.matter.contact.kind is not :unanswered and step.link is :first | :same_case | :related_topic
}

fn leads_sure_inbound_call(step: Step) -> Bool {
  step.matter.contact.kind is :inbound and leads_sure_conversation(step)
}

// A guess that opened the problem's case is surely about that case. If it couldn't be the first
// answer, the customer's next call that quotes the case would be taken for their first.
fn can_be_first_answer(step: Step) -> Bool {
  leads_sure_inbound_call(step)
    or (step.matter.contact.kind is :inbound and step.matter.reference is not none)
}

// Returns true if the customer had to call again at this step, after a first answer at this time.
pub fn is_return(step: Step, answered_at: Moment) -> Bool {
  leads_sure_inbound_call(step) and step.matter.contact.at > answered_at
}

// Returns true if a promise that was made before this step was broken, and never followed up.
fn is_dropped(problem: Problem, marks: [Marked], before: Size) -> Bool {
  claim result == any marked in marks {
    marked.step < before
      and marked.mark is :broken
      and not has_spoken_since(problem.steps, marked.promise.due)
  }

  last = problem.steps.last_where(leads_sure_conversation)
  marks.any(marked => {
    was_followed = last is some(step) and step.matter.contact.at > marked.promise.due
    marked.step < before and marked.mark is :broken and not was_followed
  })
}

fn status_of(problem: Problem, marks: [Marked], as_of: Moment) -> Status {
  if as_of < problem.quiet_ends() or marks.any(marked => marked.mark is :pending) { return :open }
  if is_dropped(problem, marks, before: problem.steps.size) { :dropped } else { :settled }
}

// Returns true if, leaving out chases, the case is quoted under some of the course's families and
// not under others.
fn is_linked_only_by_chase(steps: [Step]) -> Bool {
  claim result == only_chase_links_case(steps)

  quoted = Set.of(steps.filter_map(step => {
    topic = step.matter.topic
    if step.matter.reference is none or topic.is_chase() { none } else { topic.family }
  }))

  quoted.size > 0
    and steps.any(
      step => not step.matter.topic.is_chase() and not quoted.has(step.matter.topic.family)
    )
}

// Returns the step that gave the problem its case, if that may have nothing to do with the first
// answer.
fn find_unsure_case(steps: [Step], first: Size) -> Size? {
  claim every at in 0..steps.size { brings_unsure_case(steps, at, first) == (result == at) }
  claim if result is some(at) { at < steps.size }

  at = try steps.find_where(step => step.matter.reference is not none)
  is_by_catch_all = steps[at].matter.contact.kind is not :inbound
    and steps[..at].all(step => step.matter.topic.quiet == 0s)
  came_unsurely = at > first and (steps[at].link is :guess or is_by_catch_all)
  if came_unsurely or is_linked_only_by_chase(steps) { at } else { none }
}

// Returns true if this step isn't about its problem's first real topic, so that it took a case to
// put it there.
fn has_changed_subject(steps: [Step], at: Size) -> Bool {
  topic = steps[at].matter.topic
  original = steps.first_where(step => not step.matter.topic.is_chase())
  not topic.is_chase() and original?.matter.topic.family != topic.family
}

fn first_answer_of(problem: Problem, marks: [Marked], status: Status) -> FirstAnswer? {
  claim if result is some(answer) and answer.verdict is :held {
    answer.step < problem.steps.size and every step in problem.steps {
      not is_later_call(step.matter, problem.steps[answer.step].matter)
    }
  }

  claim if result is some(answer) {
    answer.step < problem.steps.size
      and answer.returns <= problem.steps.count(step => {
        is_later_call(step.matter, problem.steps[answer.step].matter) and leads_sure_call(step.link)
      })
  }

  claim counts_quoted_case(problem.steps, result)
  claim ignores_unsure_case(Outcome { problem, marks, status, first_answer: result })

  claim if result is some(answer)
      and answer.verdict is :dropped
      and only_chase_links_case(problem.steps) {
    not has_changed_subject(problem.steps, answer.step)
  }

  steps = problem.steps
  first = try steps.find_where(can_be_first_answer)
  answered_at = steps[first].matter.contact.at
  unsure = find_unsure_case(steps, first)
  returns = steps[..unsure else steps.size].count(step => is_return(step, answered_at))
  prove steps[..unsure else steps.size].count(step => is_return(step, answered_at))
    <= steps.count(step => is_return(step, answered_at))
  prove steps.count(step => is_return(step, answered_at)) == steps.count(
    step => is_later_call(step.matter, steps[first].matter) and leads_sure_call(step.link)
  )

  var doubted_at: Moment? = none
  if problem.doubt.last_decisive_at is some(at) and at > answered_at { doubted_at = at }

  // An unsure case only leaves doubt where it would have failed the answer. An earlier promise can
  // still drop it, unless only that case brought the two together.
  if unsure is some(at) {
    is_surely_dropped =
      is_dropped(problem, marks, before: at) and not has_changed_subject(steps, first)
    if steps[at..].any(step => is_return(step, answered_at))
        or (status is :dropped and not is_surely_dropped) {
      brought_at = steps[at].matter.contact.at
      doubted_at = max(doubted_at else brought_at, brought_at)
    }
  }

  verdict: Verdict = if returns > 0 {
    :came_back
  } else if doubted_at is not none {
    :unclear
  } else {
    match status {
      :settled => :held
      :open => :too_early
      :dropped => :dropped
    }
  }

  prove if verdict is not :came_back and (unsure is none or verdict is not :unclear) {
    every step in steps { not is_return(step, answered_at) }
  }

  prove if unsure is some(at) { brings_unsure_case(steps, at, first) }

  FirstAnswer { step: first, returns, verdict, doubted_at }
}

// Says that this step is about the same thing as the first answer, by its topic or by the
// problem's one case. It also has to be the same customer's, and to quote the case or come before
// the problem had gone quiet. To be sure, it can't need a guess or a tie for that.
spec fn continues_problem(problem: Problem, later: Int, first: Matter) -> Bool {
  steps = problem.steps
  matter = steps.get(later)?.matter else return false
  matter.contact.customer == first.contact.customer
    and belong_together(steps, first.topic.family, matter.topic.family)
    and (quotes_case(matter, steps[..later])
      or (is_in_quiet_period(matter.contact.at, steps[..later], problem.tied_elsewhere)
        and if leads_sure_call(steps[later].link) {
          is_surely_open(matter.contact.at, steps[..later])
        }))
}

// Says that a step is its call's first in the problem, and isn't a guess.
spec fn leads_sure_call(link: Link) -> Bool { link is not :guess and link is not :same_call }

spec fn is_later_call(matter: Matter, first: Matter) -> Bool {
  matter.contact.kind is :inbound and matter.contact.at > first.contact.at
}

// Says that only the customer's later calls are held against a first answer, that none of those is
// a guess, and that they all continue its problem. Nothing else in its course is unrelated either.
pub spec fn blames_fairly(outcome: Outcome) -> Bool {
  answer = outcome.first_answer else return true
  steps = outcome.problem.steps
  first = steps.get(answer.step)?.matter else return false
  first.contact.kind is :inbound
    and (answer.verdict is :came_back) == (answer.returns > 0)
    and answer.returns
      <= steps.count(step => is_later_call(step.matter, first) and leads_sure_call(step.link))
    and every later, step in steps {
      if is_later_call(step.matter, first) { continues_problem(outcome.problem, later, first) }
    }
    and every step in steps {
      belong_together(steps, first.topic.family, step.matter.topic.family)
    }
}

// Says that two matters' topics are related, or that agents logged both of their families under the
// case. Here a chase that was logged under it stands in for neither.
spec fn are_linked(steps: [Step], one: Matter, other: Matter) -> Bool {
  are_related(one.topic.family, other.topic.family)
    or (is_under_case(steps, one.topic.family) and is_under_case(steps, other.topic.family))
}

// Says that it takes a call that's linked to a first answer, or the promise of such a call, to fail
// it.
pub spec fn fails_only_on_topic(outcome: Outcome) -> Bool {
  answer = outcome.first_answer else return true
  steps = outcome.problem.steps
  first = steps.get(answer.step)?.matter else return false
  match answer.verdict {
    :came_back => any step in steps {
      is_later_call(step.matter, first)
        and leads_sure_call(step.link)
        and are_linked(steps, first, step.matter)
    }
    :dropped => any marked in outcome.marks {
      marked.mark is :broken
        and not has_spoken_since(steps, marked.promise.due)
        and steps.get(marked.step) is some(made)
        and are_linked(steps, first, made.matter)
    }
    else => true
  }
}

// If only a chase links the case, what fails an answer is from before it, where all the topics are
// related. Otherwise all of the course's topics are linked.
proof fn chase_fails_nothing_unrelated(outcome: Outcome) {
  require blames_fairly(outcome) and drops_fairly(outcome) and ignores_unsure_case(outcome)
  require every marked in outcome.marks { marked.step < outcome.problem.steps.size }
  require if outcome.first_answer is some(answer)
      and answer.verdict is :dropped
      and only_chase_links_case(outcome.problem.steps) {
    not has_changed_subject(outcome.problem.steps, answer.step)
  }

  claim fails_only_on_topic(outcome)

  problems.keeps_unrelated_apart(outcome.problem)
  answer = outcome.first_answer else return
  steps = outcome.problem.steps
  first = steps[answer.step].matter
  if only_chase_links_case(steps)
      and steps.find_where(step => step.matter.reference is not none) is some(at) {
    prove brings_unsure_case(steps, at, answer.step)
    prove if answer.verdict is :came_back {
      any later in 0..at {
        is_later_call(steps[later].matter, first) and leads_sure_call(steps[later].link)
      }
    }

    prove every later in 0..=answer.step { steps[later].matter.contact.at <= first.contact.at }
    prove if answer.verdict is :came_back { answer.step < at }
    prove if answer.verdict is :came_back | :dropped {
      every earlier in 0..at { are_linked(steps, first, steps[earlier].matter) }
    }
  } else {
    prove every step in steps { are_linked(steps, first, step.matter) }
  }
}

// Says that a first answer only holds if the customer made no later call that may have been about
// its problem.
pub spec fn credits_fairly(outcome: Outcome) -> Bool {
  answer = outcome.first_answer else return true
  problem = outcome.problem
  first = problem.steps.get(answer.step)?.matter else return false
  if answer.verdict is :held {
    outcome.status is :settled
      and every step in problem.steps { not is_later_call(step.matter, first) }
      and every matter in problem.tied_elsewhere { not is_later_call(matter, first) }
  }
}

// Says that a first answer is unclear if a later guess or tie could have decided it, unless the
// customer surely came back.
pub spec fn rests_on_no_guess(outcome: Outcome) -> Bool {
  answer = outcome.first_answer else return true
  steps = outcome.problem.steps
  answered_at = steps.get(answer.step)?.matter.contact.at else return false
  if answer.verdict is not :came_back and answer.verdict is not :unclear {
    every step in steps {
      if (step.link is :guess and could_decide(step.matter, steps))
          or (step.is_tied and step.matter.promises.size > 0) {
        step.matter.contact.at <= answered_at
      }
    }
      and every matter in outcome.problem.tied_elsewhere {
        if could_decide(matter, steps) { matter.contact.at <= answered_at }
      }
  }
}

// Says that, leaving out chases, the course has some matter that quotes the case, and some family
// under which it's never quoted.
spec fn only_chase_links_case(steps: [Step]) -> Bool {
  any step in steps {
    step.matter.topic.family != "*" and step.matter.reference is not none
  }
    and any step in steps {
      step.matter.topic.family != "*" and not is_under_case(steps, step.matter.topic.family)
    }
}

// Says that the problem got its case at this step, and that only a chase links it to the rest. Or
// else it came after the first answer, from a guess or from the bank's call while none of the
// problem's topics had quiet days.
spec fn brings_unsure_case(steps: [Step], at: Int, first: Int) -> Bool {
  step = steps.get(at) else return false
  is_by_catch_all = step.matter.contact.kind is not :inbound
    and every earlier in steps[..at] { earlier.matter.topic.quiet == 0s }
  step.matter.reference is not none
    and every earlier in steps[..at] { earlier.matter.reference is none }
    and (only_chase_links_case(steps) or (first < at and (step.link is :guess or is_by_catch_all)))
}

// Says that a first answer's repeat calls are just those from before an unsure case, and that only
// a promise from before then can drop it.
pub spec fn ignores_unsure_case(outcome: Outcome) -> Bool {
  answer = outcome.first_answer else return true
  steps = outcome.problem.steps
  first = steps.get(answer.step)?.matter else return false
  every at in 0..steps.size {
    if brings_unsure_case(steps, at, answer.step) {
      answer.returns == steps[..at].count(
        step => is_later_call(step.matter, first) and leads_sure_call(step.link)
      )
        and if answer.verdict is :dropped {
          any marked in outcome.marks {
            marked.step < at
              and marked.mark is :broken
              and not has_spoken_since(steps, marked.promise.due)
          }
        }
    }
  }
}

// Says that a customer came back if they quoted the problem's case, either for the second time or
// after their first answer. If the case is unsure, the answer may be unclear instead.
pub spec fn counts_quoted_case(steps: [Step], answer: FirstAnswer?) -> Bool {
  every earlier in steps {
    every later in steps {
      if later.matter.contact.kind is :inbound and quotes_again(later.matter, earlier.matter) {
        answer is some(first)
          and first.step < steps.size
          and if earlier.matter.contact.kind is :inbound
              or is_later_call(later.matter, steps[first.step].matter) {
                first.verdict is :came_back
                  or (first.verdict is :unclear
                    and any at in 0..steps.size { brings_unsure_case(steps, at, first.step) })
              }
      }
    }
  }
}

// Says that a problem is only settled or dropped once each contact's quiet period has passed, and
// that of each promise that has had no callback.
pub spec fn waits_out_quiet(outcome: Outcome, as_of: Moment) -> Bool {
  steps = outcome.problem.steps
  if outcome.status is not :open or outcome.first_answer?.verdict is some(:held | :dropped) {
    every step in steps {
      step.matter.contact.at + step.matter.topic.quiet <= as_of
        and if has_no_callback(step.matter, steps) {
          every promise in step.matter.promises { quiet_end_of(promise, step.matter) <= as_of }
        }
    }
      and every matter in outcome.problem.tied_elsewhere {
        matter.contact.at + matter.topic.quiet <= as_of
      }
  }
}

spec fn has_spoken_since(steps: [Step], since: Moment) -> Bool {
  any step in steps {
    step.matter.contact.kind is not :unanswered
      and leads_sure_call(step.link)
      and step.matter.contact.at > since
  }
}

// Says that a settled problem has no pending promise, and that someone has spoken with the customer
// since each broken one was due, in a call that isn't a guess.
pub spec fn leaves_nobody_waiting(outcome: Outcome) -> Bool {
  if outcome.status is :settled or outcome.first_answer?.verdict == :held {
    every marked in outcome.marks {
      marked.mark is not :pending
        and if marked.mark is :broken {
          has_spoken_since(outcome.problem.steps, marked.promise.due)
        }
    }
  }
}

// Says that needing a callback isn't a failure. A problem is only dropped if a promise was broken,
// and nobody is known to have spoken with the customer about it since that was due.
pub spec fn drops_fairly(outcome: Outcome) -> Bool {
  if outcome.status is :dropped or outcome.first_answer?.verdict == :dropped {
    any marked in outcome.marks {
      marked.mark is :broken and not has_spoken_since(outcome.problem.steps, marked.promise.due)
    }
  }
}

// `as_of` is the time up to which every contact is known.
pub fn judge(take problem: Problem, as_of: Moment) -> Outcome {
  claim result.problem == old problem
  claim blames_fairly(result)
  claim fails_only_on_topic(result)
  claim credits_fairly(result)
  claim rests_on_no_guess(result)
  claim ignores_unsure_case(result)
  claim counts_quoted_case(result.problem.steps, result.first_answer)
  claim waits_out_quiet(result, as_of)
  claim leaves_nobody_waiting(result)
  claim drops_fairly(result)
  claim every marked in result.marks {
    promises.is_marked_rightly(marked, result.problem.steps, as_of)
  }

  claim every promise: Promise {
    result.marks.count(marked => marked.promise == promise)
      == times_promised(result.problem, promise)
  }

  marks = promises.mark_all(problem, as_of)
  status = status_of(problem, marks, as_of)
  first_answer = first_answer_of(problem, marks, status)
  proof problems.keeps_unrelated_apart(problem)
  outcome = Outcome { problem, marks, status, first_answer }
  proof chase_fails_nothing_unrelated(outcome)
  outcome
}
