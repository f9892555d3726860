// Adds up the verdicts on first answers: in all, by topic and by agent.
import ./matters { Topic }
import ./outcomes { FirstAnswer, Outcome, Verdict }
import ./periods { Scope }

pub type Tally {
  pub readonly answers: Int = 0,
  pub readonly returns: Int = 0,
  by_verdict: Map<Verdict, Int> = Map(),
}
  claim every verdict: Verdict { (@by_verdict.get(verdict) else 0) <= @answers }

pub data Entry { label: Text, tally: Tally }

type Grouping = agent | topic

pub fn Tally.with_verdict(self, verdict: Verdict) -> Int { @by_verdict.get(verdict) else 0 }

spec fn has_added(tally: Tally, before: Tally, answer: FirstAnswer) -> Bool {
  tally.answers == before.answers + 1
    and tally.returns == before.returns + answer.returns
    and every verdict: Verdict {
      tally.with_verdict(verdict)
        == before.with_verdict(verdict) + if verdict == answer.verdict { 1 } else { 0 }
    }
}

fn Tally.add(edit self, answer: FirstAnswer) {
  claim has_added(self, old self, answer)

  @answers += 1
  @returns += answer.returns
  @by_verdict.increment(answer.verdict)
}

spec fn is_tally_of(tally: Tally, judged: [Outcome]) -> Bool {
  tally.answers == judged.count(outcome => outcome.first_answer is not none)
    and tally.returns == judged.sum(outcome => outcome.first_answer?.returns else 0)
    and every verdict: Verdict {
      tally.with_verdict(verdict)
        == judged.count(outcome => outcome.first_answer?.verdict == verdict)
    }
}

pub fn total(judged: [Outcome], scope: Scope) -> Tally {
  claim is_tally_of(result, judged.filter(outcome => periods.has_answer(scope, outcome)))

  var tally = Tally {}
  for done, outcome in judged {
    invariant is_tally_of(tally, judged[..done].filter(each => periods.has_answer(scope, each)))

    prove identical(
      judged[..done + 1].filter(each => periods.has_answer(scope, each)),
      judged[..done].filter(each => periods.has_answer(scope, each))
        + if periods.has_answer(scope, outcome) { [outcome] } else { [] },
    )

    tally.add(scope.answer_of(outcome) else continue)
  }

  tally
}

fn label_of(topic: Topic) -> Text { "{topic.name} ({topic.code})" }

// Says that the problem's first answer was given by this agent, or that its call covered this
// topic.
spec fn has_label(outcome: Outcome, grouping: Grouping, label: Text) -> Bool {
  answer = outcome.first_answer else return false
  first = outcome.problem.steps.get(answer.step)?.matter.contact else return false
  match grouping {
    :agent => first.agent == label
    :topic => any step in outcome.problem.steps {
      step.matter.contact.id == first.id and label_of(step.matter.topic.value) == label
    }
  }
}

spec fn is_under(outcome: Outcome, scope: Scope, grouping: Grouping, label: Text) -> Bool {
  periods.has_answer(scope, outcome) and has_label(outcome, grouping, label)
}

// Says that each line of a table adds up the first answers under its label, and that every label
// that has any has one line.
spec fn is_table_of(entries: [Entry], judged: [Outcome], scope: Scope, grouping: Grouping) -> Bool {
  every entry in entries {
    is_tally_of(
      entry.tally,
      judged.filter(outcome => is_under(outcome, scope, grouping, entry.label)),
    )
  }
    and entries.all_distinct(entry => entry.label)
    and every label: Text {
      entries.any(entry => entry.label == label)
        == judged.any(outcome => is_under(outcome, scope, grouping, label))
    }
}

fn labels_of(outcome: Outcome, answer: FirstAnswer, grouping: Grouping) -> Set<Text> {
  proved require outcome.first_answer == answer

  claim every label: Text { result.has(label) == has_label(outcome, grouping, label) }

  match grouping {
    :agent => Set.of([outcome.call_of(answer).agent])
    :topic => Set.of(outcome.topics_of(answer).map(topic => label_of(topic.value)))
  }
}

spec fn tally_under(tallies: Map<Text, Tally>, label: Text) -> Tally {
  tallies.get(label) else Tally {}
}

fn add_under(edit tallies: Map<Text, Tally>, labels: Set<Text>, answer: FirstAnswer) {
  claim every label: Text {
    if labels.has(label) {
      tallies.has(label) and has_added(tallies[label], tally_under(old tallies, label), answer)
    } else {
      identical(tallies.get(label), (old tallies).get(label))
    }
  }

  for each in labels {
    invariant every label: Text {
      if labels.has(label) and not _rest.has(label) {
        tallies.has(label) and has_added(tallies[label], tally_under(old tallies, label), answer)
      } else {
        identical(tallies.get(label), (old tallies).get(label))
      }
    }

    tallies.get_or_insert(each, Tally {}).add(answer)
  }
}

// Counts each first answer under every label that it has.
fn tally_by(judged: [Outcome], scope: Scope, grouping: Grouping) -> List<Entry> {
  claim is_table_of(result, judged, scope, grouping)

  var tallies = Map<Text, Tally>()
  for done, outcome in judged {
    invariant every label: Text {
      tallies.has(label) == judged[..done].any(each => is_under(each, scope, grouping, label))
    }

    invariant every label: Text {
      is_tally_of(
        tally_under(tallies, label),
        judged[..done].filter(each => is_under(each, scope, grouping, label)),
      )
    }

    prove every label: Text {
      identical(
        judged[..done + 1].filter(each => is_under(each, scope, grouping, label)),
        judged[..done].filter(each => is_under(each, scope, grouping, label))
          + if is_under(outcome, scope, grouping, label) { [outcome] } else { [] },
      )
    }

    answer = scope.answer_of(outcome) else continue
    add_under(edit tallies, labels_of(outcome, answer, grouping), answer)
  }

  tallies.map((label, tally) => Entry { label, tally })
}

// The topic that brought people back most often is first. A tie goes to the higher share.
pub fn by_topic(judged: [Outcome], scope: Scope) -> List<Entry> {
  claim is_table_of(result, judged, scope, :topic)
  claim every lower in 1..result.size {
    result[lower - 1].tally.with_verdict(:came_back) >= result[lower].tally.with_verdict(:came_back)
  }

  tally_by(judged, scope, :topic).sorted_by(
    entry => (
      -entry.tally.with_verdict(:came_back),
      entry.tally.answers,
      -entry.tally.returns,
      entry.label[..],
    )
  )
}

pub fn by_agent(judged: [Outcome], scope: Scope) -> List<Entry> {
  claim is_table_of(result, judged, scope, :agent)

  tally_by(judged, scope, :agent).sorted_by(entry => entry.label[..])
}

// Counts the first answers that held although the customer called during the quiet period, about
// something else. A count of second calls would have failed them. The other call needn't be in
// scope.
pub fn held_despite_other_calls(judged: [Outcome], scope: Scope) -> Int {
  var calls = Map<Text, List<Moment>>()
  for outcome in judged {
    for step in outcome.problem.steps {
      contact = step.matter.contact
      if contact.kind is :inbound { calls.get_or_insert(contact.customer, []).push(contact.at) }
    }
  }

  for _, edit moments in calls { moments.sort() }

  judged.count(outcome => {
    answer = scope.answer_of(outcome) else return false
    first = outcome.call_of(answer)
    moments = calls.get(first.customer) else panic("a first answer is a call")
    next = moments.get(moments.partition_point(at => at <= first.at))
    answer.verdict is :held and next is some(at) and at <= outcome.problem.quiet_ends()
  })
}
