// Says what it takes for a problem's outcome to be fair. Only claims use this module.
import ./courses {
  Step, has_no_callback, has_spoken_since, is_later_call, leads_sure_call, quotes_again,
  quotes_case,
}
import ./doubts { could_decide }
import ./matters { Matter }
import ./outcomes { FirstAnswer, Outcome }
import ./problems { Problem }
import ./quiet_periods { is_in_quiet_period, is_surely_open, quiet_end_of }
import ./subjects { are_related, belong_together, is_under_case }

// ## Unrelated calls

// Says that this step is about the same thing as the first answer, by its topic or by the
// problem's one case. It also has to be the same customer's, and to quote the case or come before
// the problem had gone quiet. To be sure, it can't need a guess or a tie for that.
spec fn continues_problem(problem: Problem, later: Int, first: Matter) -> Bool {
  steps = problem.steps
  matter = steps.get(later)?.matter else return false
  matter.contact.customer == first.contact.customer
    and belong_together(steps, first.topic.family, matter.topic.family)
    and (quotes_case(matter, steps[..later])
      or (is_in_quiet_period(matter.contact.at, steps[..later], problem.tied_elsewhere)
        and if leads_sure_call(steps[later].link) {
          is_surely_open(matter.contact.at, steps[..later])
        }))
}

// Says that only the customer's later calls are held against a first answer, that none of those is
// a guess, and that they all continue its problem. Nothing else in its course is unrelated either.
pub spec fn blames_fairly(outcome: Outcome) -> Bool {
  answer = outcome.first_answer else return true
  steps = outcome.problem.steps
  first = steps.get(answer.step)?.matter else return false
  first.contact.kind is :inbound
    and (answer.verdict is :came_back) == (answer.returns > 0)
    and answer.returns
      <= steps.count(step => is_later_call(step.matter, first) and leads_sure_call(step.link))
    and every later, step in steps {
      if is_later_call(step.matter, first) { continues_problem(outcome.problem, later, first) }
    }
    and every step in steps {
      belong_together(steps, first.topic.family, step.matter.topic.family)
    }
}

// Says that two matters' topics are related, or that agents logged both of their families under the
// case. Here a chase that was logged under it stands in for neither.
spec fn are_linked(steps: [Step], one: Matter, other: Matter) -> Bool {
  are_related(one.topic.family, other.topic.family)
    or (is_under_case(steps, one.topic.family) and is_under_case(steps, other.topic.family))
}

// Says that it takes a call that's linked to a first answer, or the promise of such a call, to fail
// it.
pub spec fn fails_only_on_topic(outcome: Outcome) -> Bool {
  answer = outcome.first_answer else return true
  steps = outcome.problem.steps
  first = steps.get(answer.step)?.matter else return false
  match answer.verdict {
    :came_back => any step in steps {
      is_later_call(step.matter, first)
        and leads_sure_call(step.link)
        and are_linked(steps, first, step.matter)
    }
    :dropped => any marked in outcome.marks {
      marked.mark is :broken
        and not has_spoken_since(steps, marked.promise.due)
        and steps.get(marked.step) is some(made)
        and are_linked(steps, first, made.matter)
    }
    else => true
  }
}

// If only a chase links the case, what fails an answer is from before it, where all the topics are
// related. Otherwise all of the course's topics are linked.
pub proof fn chase_fails_nothing_unrelated(outcome: Outcome) {
  require blames_fairly(outcome) and drops_fairly(outcome) and ignores_unsure_case(outcome)
  require every marked in outcome.marks { marked.step < outcome.problem.steps.size }
  require drops_only_on_subject(outcome.problem.steps, outcome.first_answer)

  claim fails_only_on_topic(outcome)

  problems.keeps_unrelated_apart(outcome.problem)
  answer = outcome.first_answer else return
  steps = outcome.problem.steps
  first = steps[answer.step].matter
  if only_chase_links_case(steps)
      and steps.find_where(step => step.matter.reference is not none) is some(at) {
    prove brings_unsure_case(steps, at, answer.step)
    prove if answer.verdict is :came_back {
      any later in 0..at {
        is_later_call(steps[later].matter, first) and leads_sure_call(steps[later].link)
      }
    }

    prove every later in 0..=answer.step { steps[later].matter.contact.at <= first.contact.at }
    prove if answer.verdict is :came_back { answer.step < at }
    prove if answer.verdict is :came_back | :dropped {
      every earlier in 0..at { are_linked(steps, first, steps[earlier].matter) }
    }
  } else {
    prove every step in steps { are_linked(steps, first, step.matter) }
  }
}

// ## Guesses and ties

// Says that a first answer only holds if the customer made no later call that may have been about
// its problem.
pub spec fn credits_fairly(outcome: Outcome) -> Bool {
  answer = outcome.first_answer else return true
  problem = outcome.problem
  first = problem.steps.get(answer.step)?.matter else return false
  if answer.verdict is :held {
    outcome.status is :settled
      and every step in problem.steps { not is_later_call(step.matter, first) }
      and every matter in problem.tied_elsewhere { not is_later_call(matter, first) }
  }
}

// Says that a first answer is unclear if a later guess or tie could have decided it, unless the
// customer surely came back.
pub spec fn rests_on_no_guess(outcome: Outcome) -> Bool {
  answer = outcome.first_answer else return true
  steps = outcome.problem.steps
  answered_at = steps.get(answer.step)?.matter.contact.at else return false
  if answer.verdict is not :came_back and answer.verdict is not :unclear {
    every step in steps {
      if (step.link is :guess and could_decide(step.matter, steps))
          or (step.is_tied and step.matter.promises.size > 0) {
        step.matter.contact.at <= answered_at
      }
    }
      and every matter in outcome.problem.tied_elsewhere {
        if could_decide(matter, steps) { matter.contact.at <= answered_at }
      }
  }
}

// ## Cases

// Says that, leaving out chases, the course has some matter that quotes the case, and some family
// under which it's never quoted.
pub spec fn only_chase_links_case(steps: [Step]) -> Bool {
  any step in steps {
    step.matter.topic.family != "*" and step.matter.reference is not none
  }
    and any step in steps {
      step.matter.topic.family != "*" and not is_under_case(steps, step.matter.topic.family)
    }
}

// Says that the problem got its case at this step, and that only a chase links it to the rest. Or
// else it came after the first answer, from a guess or from the bank's call while none of the
// problem's topics had quiet days.
pub spec fn brings_unsure_case(steps: [Step], at: Int, first: Int) -> Bool {
  opaque
  step = steps.get(at) else return false
  is_by_catch_all = step.matter.contact.kind is not :inbound
    and every earlier in steps[..at] { earlier.matter.topic.quiet == 0s }
  step.matter.reference is not none
    and every earlier in steps[..at] { earlier.matter.reference is none }
    and (only_chase_links_case(steps) or (first < at and (step.link is :guess or is_by_catch_all)))
}

// Says that a first answer's repeat calls are just those from before an unsure case, and that only
// a promise from before then can drop it.
pub spec fn ignores_unsure_case(outcome: Outcome) -> Bool {
  answer = outcome.first_answer else return true
  steps = outcome.problem.steps
  first = steps.get(answer.step)?.matter else return false
  every at in 0..steps.size {
    if brings_unsure_case(steps, at, answer.step) {
      answer.returns == steps[..at].count(
        step => is_later_call(step.matter, first) and leads_sure_call(step.link)
      )
        and if answer.verdict is :dropped {
          any marked in outcome.marks {
            marked.step < at
              and marked.mark is :broken
              and not has_spoken_since(steps, marked.promise.due)
          }
        }
    }
  }
}

// Says that this step is a chase, or is in the family of the course's first other topic.
pub spec fn has_first_subject(steps: [Step], at: Int) -> Bool {
  family = steps.get(at)?.matter.topic.family else return false
  original = steps.first_where(step => step.matter.topic.family != "*")
  family == "*" or original?.matter.topic.family == family
}

// Says that an answer isn't dropped if only a chase's case links it to the problem's promises.
pub spec fn drops_only_on_subject(steps: [Step], answer: FirstAnswer?) -> Bool {
  if answer is some(first) and first.verdict is :dropped and only_chase_links_case(steps) {
    has_first_subject(steps, first.step)
  }
}

// Says that a customer came back if they quoted the problem's case, either for the second time or
// after their first answer. If the case is unsure, the answer may be unclear instead.
pub spec fn counts_quoted_case(steps: [Step], answer: FirstAnswer?) -> Bool {
  every earlier in steps {
    every later in steps {
      if later.matter.contact.kind is :inbound and quotes_again(later.matter, earlier.matter) {
        answer is some(first)
          and first.step < steps.size
          and if earlier.matter.contact.kind is :inbound
              or is_later_call(later.matter, steps[first.step].matter) {
                first.verdict is :came_back
                  or (first.verdict is :unclear
                    and any at in 0..steps.size { brings_unsure_case(steps, at, first.step) })
              }
      }
    }
  }
}

// ## Settling

// Says that a problem is only settled or dropped once each contact's quiet period has passed, and
// that of each promise that has had no callback.
pub spec fn waits_out_quiet(outcome: Outcome, as_of: Moment) -> Bool {
  steps = outcome.problem.steps
  if outcome.status is not :open or outcome.first_answer?.verdict is some(:held | :dropped) {
    every step in steps {
      step.matter.contact.at + step.matter.topic.quiet <= as_of
        and if has_no_callback(step.matter, steps) {
          every promise in step.matter.promises { quiet_end_of(promise, step.matter) <= as_of }
        }
    }
      and every matter in outcome.problem.tied_elsewhere {
        matter.contact.at + matter.topic.quiet <= as_of
      }
  }
}

// Says that a settled problem has no pending promise, and that someone has spoken with the customer
// since each broken one was due, in a call that isn't a guess.
pub spec fn leaves_nobody_waiting(outcome: Outcome) -> Bool {
  if outcome.status is :settled or outcome.first_answer?.verdict == :held {
    every marked in outcome.marks {
      marked.mark is not :pending
        and if marked.mark is :broken {
          has_spoken_since(outcome.problem.steps, marked.promise.due)
        }
    }
  }
}

// Says that needing a callback isn't a failure. A problem is only dropped if a promise was broken,
// and nobody is known to have spoken with the customer about it since that was due.
pub spec fn drops_fairly(outcome: Outcome) -> Bool {
  if outcome.status is :dropped or outcome.first_answer?.verdict == :dropped {
    any marked in outcome.marks {
      marked.mark is :broken and not has_spoken_since(outcome.problem.steps, marked.promise.due)
    }
  }
}
