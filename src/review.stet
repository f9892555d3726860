// Applies all of the rules to a log, as it stood at one time.
import ./matters { Matter }
import ./outcomes { Outcome }
import ./threading

// The `later_` fields count what was left out because it happened after `as_of`.
pub data Review { as_of: Moment, outcomes: List<Outcome>, later_matters: Int, later_promises: Int }

pub fn Review.new(take matters: List<Matter>, as_of: Moment) -> Review {
  // A call about an unrelated matter never counts against the earlier agent.
  claim every outcome in result.outcomes { outcomes.blames_fairly(outcome) }

  // A problem isn't called settled until its whole quiet period has been observed.
  claim every outcome in result.outcomes { outcomes.waits_out_quiet(outcome, as_of) }

  later = matters.filter(matter => matter.contact.at > as_of)
  matters.retain(matter => matter.contact.at <= as_of)

  var judged = List<Outcome>()
  for problem in take threading.thread(matters) { judged.push(outcomes.judge(problem, as_of)) }

  Review {
    as_of,
    outcomes: judged,
    later_matters: later.size,
    later_promises: later.sum(matter => matter.promises.size),
  }
}
