// Finds a case that may have nothing to do with its problem's first answer, and says whether it
// leaves that answer in doubt.
import ./courses { Step }
import ./fairness { brings_unsure_case, has_first_subject, only_chase_links_case }
import ./problems { Problem }
import ./promises { Marked, is_any_dropped }

// `step` is the one that gave the problem its case. `is_answers_only_link` says that the first
// answer is only in the problem because of that case.
pub type UnsureCase { pub readonly step: Size, answered_at: Moment, is_answers_only_link: Bool }

// `first` is the first answer's step. Returns none if the problem has no case, or a sure one.
pub fn find_unsure_case(steps: [Step], first: Size) -> UnsureCase? {
  claim every at in 0..steps.size { brings_unsure_case(steps, at, first) == (result?.step == at) }
  claim if result is some(case) {
    case.step < steps.size
      and brings_unsure_case(steps, case.step, first)
      and case.answered_at == steps[first].matter.contact.at
      and case.is_answers_only_link == not has_first_subject(steps, first)
  }

  at = try steps.find_where(step => step.matter.reference is not none)
  came_unsurely =
    at > first and (steps[at].link is :guess or is_bank_call_after_catch_alls(steps, at))
  if not came_unsurely and not is_linked_only_by_chase(steps) { return none }

  UnsureCase {
    step: at,
    answered_at: steps[first].matter.contact.at,
    is_answers_only_link: needed_case_to_join(steps, first),
  }
}

// Returns true if this step is the bank's call, in a problem whose topics all had 0 quiet days.
fn is_bank_call_after_catch_alls(steps: [Step], at: Size) -> Bool {
  steps[at].matter.contact.kind is not :inbound
    and steps[..at].all(step => step.matter.topic.quiet == 0s)
}

// Returns true if, leaving out chases, the case is quoted under some of the course's families and
// not under others.
fn is_linked_only_by_chase(steps: [Step]) -> Bool {
  claim result == only_chase_links_case(steps)

  quoted = Set.of(steps.filter_map(step => {
    topic = step.matter.topic
    if step.matter.reference is none or topic.is_chase() { none } else { topic.family }
  }))

  quoted.size > 0
    and steps.any(
      step => not step.matter.topic.is_chase() and not quoted.has(step.matter.topic.family)
    )
}

// Returns true if this step is unrelated to its problem's first real topic.
fn needed_case_to_join(steps: [Step], at: Size) -> Bool {
  topic = steps[at].matter.topic
  original = steps.first_where(step => not step.matter.topic.is_chase())
  not topic.is_chase() and original?.matter.topic.family != topic.family
}

// Returns when the case came, if the first answer would have failed through it. Otherwise it leaves
// no doubt. `is_dropped` says that the problem was dropped.
pub fn UnsureCase.doubted_at(self, problem: Problem, marks: [Marked], is_dropped: Bool) -> Moment? {
  claim if result is none {
    every at in @step..problem.steps.size { not problem.steps[at].is_return(@answered_at) }
  }

  claim if result is none and is_dropped {
    not @is_answers_only_link and is_any_dropped(problem, marks, before: @step)
  }

  brought_return = problem.steps[@step..].any(step => step.is_return(@answered_at))

  // An earlier promise drops the answer by itself, unless only the case links the two.
  brought_drop =
    is_dropped and (@is_answers_only_link or not is_any_dropped(problem, marks, before: @step))
  if brought_return or brought_drop { problem.steps[@step].matter.contact.at } else { none }
}
