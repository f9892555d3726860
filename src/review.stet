// Applies all of the rules to a log, as it stood at one time.
import ./fairness
import ./matters { Matter, Promise }
import ./outcomes { Outcome }
import ./problems { times_covered, times_made }
import ./promises
import ./threading

// The `later_` fields count what was left out because it happened after `as_of`.
pub data Review { as_of: Moment, outcomes: List<Outcome>, later_matters: Int, later_promises: Int }

pub fn Review.new(take matters: List<Matter>, as_of: Moment) -> Review {
  // A call about an unrelated matter never counts against the earlier agent.
  claim every outcome in result.outcomes { fairness.blames_fairly(outcome) }

  // Nor does a chase's case or promise let an unrelated topic fail a first answer.
  claim every outcome in result.outcomes { fairness.fails_only_on_topic(outcome) }

  // No agent is credited if the customer may have called about it again.
  claim every outcome in result.outcomes { fairness.credits_fairly(outcome) }

  // A guess about which problem a callback answered never credits or fails an earlier first answer.
  // Nor does a guess about which one a promise was made in.
  claim every outcome in result.outcomes { fairness.rests_on_no_guess(outcome) }

  // A first answer is never "came back" or "dropped" only because of an unsure case.
  claim every outcome in result.outcomes { fairness.ignores_unsure_case(outcome) }

  // A problem isn't called settled until its whole quiet period has been observed.
  claim every outcome in result.outcomes { fairness.waits_out_quiet(outcome, as_of) }

  // Those claims count the quiet periods of ties that went to another problem, which are real.
  claim every outcome in result.outcomes {
    every matter in outcome.problem.tied_elsewhere { (old matters).has(matter) }
  }

  // Every promise that had been made is marked exactly once, and rightly.
  claim every promise: Promise {
    result.outcomes.sum(outcome => outcome.marks.count(marked => marked.promise == promise))
      == (old matters)
        .filter(matter => matter.contact.at <= as_of)
        .sum(matter => times_made(matter, promise))
  }

  claim every outcome in result.outcomes {
    every marked in outcome.marks {
      promises.is_marked_rightly(marked, outcome.problem.steps, as_of)
    }
  }

  // Every matter that had happened is in exactly one problem.
  claim every matter: Matter {
    result.outcomes.sum(outcome => times_covered(outcome.problem, matter))
      == if matter.contact.at <= as_of { (old matters).count(each => each == matter) } else { 0 }
  }

  // A customer who was left waiting for a callback is never counted as settled.
  claim every outcome in result.outcomes { fairness.leaves_nobody_waiting(outcome) }

  // A first answer that merely needed a callback isn't a failure.
  claim every outcome in result.outcomes { fairness.drops_fairly(outcome) }

  // A customer who calls again and quotes the case counts as coming back, unless the case is
  // unsure. Both calls are in one problem, since no case is split.
  claim every outcome in result.outcomes {
    fairness.counts_quoted_case(outcome.problem.steps, outcome.first_answer)
  }

  claim threading.splits_no_case(result.outcomes.map(outcome => outcome.problem))

  later = matters.filter(matter => matter.contact.at > as_of)
  matters.retain(matter => matter.contact.at <= as_of)

  var judged = List<Outcome>()
  for problem in take threading.thread(matters) { judged.push(outcomes.judge(problem, as_of)) }

  Review {
    as_of,
    outcomes: judged,
    later_matters: later.size,
    later_promises: later.sum(matter => matter.promises.size),
  }
}
