// Says which topics may share a problem. Only claims use this module.
import ./courses { Step, quotes_case }
import ./matters { Matter }

pub spec fn are_related(one: Str, other: Str) -> Bool { one == other or one == "*" or other == "*" }

spec fn are_all_chases(steps: [Step]) -> Bool {
  every step in steps { step.matter.topic.family == "*" }
}

pub spec fn is_related(matter: Matter, steps: [Step]) -> Bool {
  matter.topic.family == "*"
    or are_all_chases(steps)
    or any step in steps { step.matter.topic.family == matter.topic.family }
}

// ## Unrelated topics

// Says that an agent has logged a topic of this family with a case reference.
pub spec fn is_under_case(steps: [Step], family: Str) -> Bool {
  any step in steps {
    step.matter.reference is not none and step.matter.topic.family == family
  }
}

// Says that two families are related, or were both logged under the case. A chase that was logged
// under it can stand in for one of them, but never for both.
pub spec fn belong_together(steps: [Step], one: Str, other: Str) -> Bool {
  are_related(one, other)
    or (is_under_case(steps, one) and is_under_case(steps, other))
    or (is_under_case(steps, "*") and (is_under_case(steps, one) or is_under_case(steps, other)))
}

// Says that the steps' topics belong together. Only a chase can bring a case that leaves one of
// their families out, and those before the case are all related.
pub spec fn has_one_subject(steps: [Step]) -> Bool {
  opaque
  every one in steps {
    every other in steps {
      belong_together(steps, one.matter.topic.family, other.matter.topic.family)
    }
  }
    and is_related_before_case(steps)
    and every step in steps {
      if step.matter.reference is not none and not is_under_case(steps, "*") {
        every each in steps {
          each.matter.topic.family == "*" or is_under_case(steps, each.matter.topic.family)
        }
      }
    }
}

pub spec fn is_related_before_case(steps: [Step]) -> Bool {
  every later in 0..steps.size {
    every earlier in 0..later {
      are_related(steps[earlier].matter.topic.family, steps[later].matter.topic.family)
        or any at in 0..later { steps[at].matter.reference is not none }
    }
  }
}

spec fn is_on_subject(matter: Matter, steps: [Step]) -> Bool {
  quotes_case(matter, steps)
    or ((matter.reference is none or every step in steps { step.matter.reference is none })
      and is_related(matter, steps))
}

// A step keeps a problem to one subject if it quotes the case or is related to the earlier steps.
pub proof fn keeps_one_subject(steps: [Step], step: Step) {
  require has_one_subject(steps) and is_on_subject(step.matter, steps)

  claim has_one_subject(steps + [step])
}

// ## Catch-all topics

// Says that a matter is part of the same call as an earlier one, or quotes its case, or chases it,
// or is related to it by a topic that has quiet days.
pub spec fn follows_from(matter: Matter, earlier: Matter) -> Bool {
  matter.contact.id == earlier.contact.id
    or (matter.reference is not none and matter.reference == earlier.reference)
    or matter.topic.family == "*"
    or (matter.topic.family == earlier.topic.family and earlier.topic.quiet > 0s)
}

// Says that the earlier steps are all chases, or that the matter has quiet days and its own family
// has been chased.
pub spec fn follows_chase(matter: Matter, earlier: [Step]) -> Bool {
  are_all_chases(earlier)
    or (matter.topic.quiet > 0s
      and any step in earlier { step.matter.topic.family == "*" }
      and any step in earlier { step.matter.topic.family == matter.topic.family })
}

// Says that it took more than a shared catch-all topic to put each of the customer's calls here.
pub spec fn shares_more_than_catch_alls(steps: [Step]) -> Bool {
  every later in 1..steps.size {
    if steps[later].matter.contact.kind is :inbound {
      any earlier in 0..later { follows_from(steps[later].matter, steps[earlier].matter) }
        or follows_chase(steps[later].matter, steps[..later])
    }
  }
}
