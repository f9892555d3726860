// Adds up the verdicts on first answers: in all, by topic and by agent.
import ./outcomes { FirstAnswer, Outcome, Verdict }

pub type Tally {
  pub readonly answers: Int = 0,
  pub readonly returns: Int = 0,
  by_verdict: Map<Verdict, Int> = Map(),
}

pub data Entry { label: Text, tally: Tally }

pub fn Tally.with_verdict(self, verdict: Verdict) -> Int { @by_verdict.get(verdict) else 0 }

fn Tally.add(edit self, answer: FirstAnswer) {
  @answers += 1
  @returns += answer.returns
  @by_verdict.increment(answer.verdict)
}

pub fn total(judged: [Outcome]) -> Tally {
  var tally = Tally {}
  for outcome in judged { tally.add(outcome.first_answer else continue) }
  tally
}

// Counts each first answer under every label that `labels_of` gives it.
fn tally_by(judged: [Outcome], labels_of: fn(Outcome, FirstAnswer) -> Set<Text>) -> List<Entry> {
  var tallies = Map<Text, Tally>()
  for outcome in judged {
    answer = outcome.first_answer else continue
    for label in labels_of(outcome, answer) { tallies.get_or_insert(label, Tally {}).add(answer) }
  }

  tallies.map((label, tally) => Entry { label, tally })
}

// Returns the topics that the problem's first call covered.
fn first_topics(outcome: Outcome, answer: FirstAnswer) -> Set<Text> {
  steps = outcome.problem.steps
  first_call = steps.filter(step => step.matter.contact.id == steps[answer.step].matter.contact.id)
  Set.of(first_call.map(step => "{step.matter.topic.name} ({step.matter.topic.code})"))
}

// The topic that brought people back most often is first. A tie goes to the higher share.
pub fn by_topic(judged: [Outcome]) -> List<Entry> {
  tally_by(judged, first_topics).sorted_by(
    entry => (
      -entry.tally.with_verdict(:came_back),
      entry.tally.answers,
      -entry.tally.returns,
      entry.label[..],
    )
  )
}

pub fn by_agent(judged: [Outcome]) -> List<Entry> {
  tally_by(judged, (outcome, answer) => {
    Set.of([outcome.problem.steps[answer.step].matter.contact.agent])
  }).sorted_by(entry => entry.label[..])
}

// Counts the first answers that held although the customer called during the quiet period, about
// something else. A count of second calls would have failed them.
pub fn held_despite_other_calls(judged: [Outcome]) -> Int {
  var calls = Map<Text, List<Moment>>()
  for outcome in judged {
    for step in outcome.problem.steps {
      contact = step.matter.contact
      if contact.kind is :inbound { calls.get_or_insert(contact.customer, []).push(contact.at) }
    }
  }

  for _, edit moments in calls { moments.sort() }

  judged.count(outcome => {
    answer = outcome.first_answer else return false
    first = outcome.problem.steps[answer.step].matter.contact
    moments = calls.get(first.customer) else panic("a first answer is a call")
    next = moments.get(moments.partition_point(at => at <= first.at))
    answer.verdict is :held and next is some(at) and at <= outcome.problem.quiet_ends()
  })
}
