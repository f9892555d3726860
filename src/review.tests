// Tries the rules on generated logs.
import random
import zone { Zone }
import ./logs { Gap, Row, busy_rows, end_of, log_of }
import ./model { Thread }
import ./report
import ./samples { Subject, call, hour, promising, recoded }

// ## Against the slow model

fn name_of(matter: Matter) -> Text {
  "{matter.contact.id}/{matter.topic.code}/{matter.reference else ""}"
}

fn describe_thread(thread: Thread, as_of: Moment) -> Text {
  names = thread.matters.map(name_of)
  marks = thread.marks(as_of).map(mark => "{mark.promise.id} {mark.name}").join(" ")
  answer = thread.answer(as_of).map(each => {
    "{each.first.contact.id} {each.verdict} {each.returns} {each.doubted_at else hour(-1)}"
  })

  "{names} {marks} {thread.status(as_of)} {thread.quiet_ends()} {answer else ""}"
}

fn describe(outcome: Outcome) -> Text {
  steps = outcome.problem.steps
  names = steps.map(step => name_of(step.matter))
  marks = outcome.marks.map(marked => "{marked.promise.id} {marked.mark}").join(" ")
  answer = outcome.first_answer.map(first => {
    "{steps[first.step].matter.contact.id} {first.verdict} {first.returns} {first.doubted_at else hour(-1)}"
  })

  "{names} {marks} {outcome.status} {outcome.problem.quiet_ends()} {answer else ""}"
}

fn expect_model_agrees(log: [Matter], as_of: Moment) {
  expect Review(log, as_of).outcomes.map(describe).sorted()
    == model.threads_of(log).map(thread => describe_thread(thread, as_of)).sorted()
}

test "the review agrees with a slow model" (rows: List<Row>, wait: Gap) {
  log = log_of(rows)
  expect_model_agrees(log, end_of(log, wait))
}

test "the review agrees with the model on long, busy logs" {
  subjects = each(
    Subject.all.filter(subject => subject.quiet_hours > 0),
    Subject.all.filter(subject => subject.family == "cards"),
    Subject.all.filter(subject => subject.family != "loans"),
  )
  var rng = random.new(each(0..200))
  log = log_of(busy_rows(edit rng, subjects.filter(subject => subject.family != "*")))
  expect_model_agrees(log, end_of(log, wait: rng.below(12)))
}

test "the review agrees with the model on busy logs with chases" {
  subjects = each(
    Subject.all.filter(subject => subject.quiet_hours > 0),
    Subject.all.filter(subject => subject.quiet_hours < 100),
    Subject.all.filter(subject => subject.family != "cards"),
  )
  var rng = random.new(each(0..200))
  log = log_of(busy_rows(edit rng, subjects))
  expect_model_agrees(log, end_of(log, wait: rng.below(12)))
}

// ## Harms

test "the order of the rows doesn't change the report" (rows: List<Row>, wait: Gap, seed: u32) {
  log = log_of(rows)
  var shuffled = copy log, rng = random.new(seed)
  rng.shuffle(edit shuffled)
  for edit matter in shuffled { rng.shuffle(edit matter.promises) }

  as_of = end_of(log, wait)
  expect report.write(Review(shuffled, as_of), Zone.new_utc(), is_brief: false)
    == report.write(Review(log, as_of), Zone.new_utc(), is_brief: false)
}

// A chase is related to every topic, so it could be about the added call.
test "with no chases, an unrelated call changes no other problem" (rows: List<Row>, at: u8) {
  log = log_of(rows.filter(row => row.subject is not :mortgage and row.subject.family != "*"))
  as_of = end_of(log, wait: 11)
  others = Review(log + [call(at, :mortgage)], as_of).outcomes
    .filter(outcome => outcome.problem.first().topic.code != "mortgage")
  expect others.map(describe) == Review(log, as_of).outcomes.map(describe)
}

// An enquiry can join a problem that has only chases, so these logs have none.
test "with no chases, a general enquiry with no case changes no other problem" {
  var rng = random.new(each(0..200))
  log = log_of(busy_rows(edit rng, Subject.all.filter(subject => subject.family != "*")))
  as_of = end_of(log, wait: 11)
  enquiry = call(10 * rng.below(50), :general, id: "enquiry")
  others = Review(log + [enquiry], as_of).outcomes
    .filter(outcome => outcome.problem.steps.any(step => step.matter != enquiry))
  expect others.map(describe) == Review(log, as_of).outcomes.map(describe)
}

test "calling again and quoting the case is a return under any topic, unless the case is unsure" {
  var rng = random.new(each(0..200))
  log = log_of(busy_rows(edit rng, Subject.all))
  for outcome in Review(log, as_of: end_of(log, wait: 11)).outcomes {
    answer = outcome.first_answer else continue
    steps = outcome.problem.steps
    first = steps[answer.step].matter.contact
    opened = steps.find_where(step => step.matter.reference is not none) else continue
    quoted = steps[opened]
    again = log.filter(matter => {
      matter.contact.kind is :inbound
        and matter.contact.customer == first.customer
        and matter.reference == quoted.matter.reference
        and matter.contact.at > max(first.at, quoted.matter.contact.at)
    })

    is_by_catch_all = quoted.matter.contact.kind is not :inbound
      and steps[..opened].all(step => step.matter.topic.quiet == 0s)
    real = steps.map(step => step.matter).filter(matter => matter.topic.family != "*")
    quoting = real.filter(matter => matter.reference is not none).map(matter => matter.topic.family)
    is_by_chase = quoting.size > 0 and real.any(matter => not quoting.has(matter.topic.family))
    if is_by_chase or (opened > answer.step and (quoted.link is :guess or is_by_catch_all)) {
      if not again.is_empty() {
        expect answer.verdict == if answer.returns > 0 { :came_back } else { :unclear }
      }

      continue
    }

    expect answer.returns >= Set.of(again.map(matter => matter.contact.id)).size
    if not again.is_empty() { expect answer.verdict is :came_back }
  }
}

test "a later report changes only the marks that were pending" (rows: List<Row>, early: u8) {
  log = log_of(rows)
  later = Review(log, as_of: hour(1_000_000)).outcomes
  expect later.sum(outcome => outcome.marks.size) == log.sum(matter => matter.promises.size)

  for outcome in Review(log, as_of: hour(early)).outcomes {
    same = later.first_where(other => other.problem.first() == outcome.problem.first())
      else panic("a problem keeps its first matter")
    for at, marked in outcome.marks {
      expect same.marks[at].promise == marked.promise and same.marks[at].mark is not :pending
      expect marked.mark is :pending or marked.mark == same.marks[at].mark
    }
  }
}

// Each agent opens a dispute and promises a callback. Then each rings in time, and quotes no case.
test "callbacks that are all made in time keep every promise" {
  var rng = random.new(each(0..200)), log = List<Matter>()
  is_delegated = each(false, true)
  var dues = List.filled_by(2 + rng.below(5), at => 20 + 10 * at)
  rng.shuffle(edit dues)
  for at, due in dues {
    log.push(promising(call(at, :dispute, "case {at}", agent: "agent {at}"), due))

    // Somebody who rings for the others takes the promises in the order that they're due.
    (time, agent) = if is_delegated {
      (due - rng.below(10), "chen")
    } else {
      (10 + rng.below(due - 9), "agent {at}")
    }

    log.push(call(time, :dispute, kind: :outbound, agent: agent, id: "callback {at}"))
  }

  for outcome in Review(log, as_of: hour(500)).outcomes {
    expect outcome.marks[0].mark is :kept
    if not is_delegated { expect outcome.first_answer?.verdict == :held }
  }
}

// ## Calls that cover several matters

// A log whose calls have one matter each, and then a call that has several.
data Ending { earlier: List<Matter>, last_call: List<Matter> }

fn Ending.new(edit rng: random.Rng) -> Ending {
  var rows = busy_rows(edit rng, Subject.all)
  rows.truncate(5 + rng.below(6))
  start = rows.size - 2 - rng.below(3)
  kind = if rng.below(2) == 0 { matters.Kind.inbound } else { rows[start].kind }
  for at, edit row in rows {
    row = Row { ..row, gap: if at > start { 0 } else { 1 }, is_dev: false, is_transfer: false }
    if at >= start { row.kind = kind }
    if at < start and row.case is :c { row.case = :no_case }
  }

  // The last call opens no case but c. If it opened two that fitted a problem equally well, their
  // spelling would have to decide, as README.md says.
  known = rows[..start].map(row => row.case)
  for edit row in rows[start..] {
    is_new = row.case is not :no_case and not known.has(row.case)
    if is_new or rng.below(4) == 0 { row.case = :c }
  }

  log = log_of(rows)
  Ending { earlier: log[..start], last_call: log[start..] }
}

// Returns the outcomes of the earlier problems, long after these matters.
fn Ending.outcomes_after(self, matters: [Matter]) -> List<Outcome> {
  Review(@earlier + matters, as_of: hour(1_000_000)).outcomes
    .filter(outcome => @earlier.has(outcome.problem.first()))
}

// Says of each earlier problem whether the last call was surely about it, whether its first answer
// came back, and whether that's unclear.
fn Ending.effects(self) -> List<(Bool, Bool, Bool)> {
  @outcomes_after(@last_call).map(outcome => {
    is_sure =
      outcome.problem.steps.any(step => @last_call.has(step.matter) and step.link is not :guess)
    verdict = outcome.first_answer?.verdict
    (is_sure, verdict == :came_back, verdict == :unclear)
  })
}

test "how codes and cases are spelled doesn't change which problems a call counts for" {
  var rng = random.new(each(0..1000))
  ending = Ending(edit rng)

  // The same name always gets the same prefix, which puts the names in another order.
  var prefixes = Map<Text, Int>()
  log = (ending.earlier + ending.last_call).map(matter => {
    code = matter.topic.code
    var respelled = recoded(matter, "{prefixes.get_or_insert(code, rng.below(10))}{code}")
    if matter.reference is some(case) {
      respelled.reference = "{prefixes.get_or_insert(case, rng.below(10))}{case}"
    }

    respelled
  })

  other = Ending { earlier: log[..ending.earlier.size], last_call: log[ending.earlier.size..] }
  expect other.effects() == ending.effects()
}

test "logging more matters under a call's case never makes an earlier answer hold" {
  var rng = random.new(each(0..1000))
  ending = Ending(edit rng)
  for matter in ending.last_call.filter(each => each.reference is not none) {
    if matter.contact.kind is not :inbound { continue }
    whole_case = ending.last_call.filter(other => other.reference == matter.reference)
    together = ending.outcomes_after(whole_case)
    for at, alone in ending.outcomes_after([matter]) {
      if alone.first_answer?.verdict is some(:came_back | :unclear) {
        expect together[at].first_answer?.verdict is some(:came_back | :unclear)
      }
    }
  }
}

test "a new case never goes to a general enquiry, if another of its matters fits a problem" {
  var rng = random.new(each(0..200))
  var subjects: List<Subject> = [:lost_card, :dispute, :mortgage]
  rng.shuffle(edit subjects)
  subjects = subjects[..1 + rng.below(3)] + [:general]
  rng.shuffle(edit subjects)

  var log = List<Matter>()
  for at, subject in subjects {
    is_promised = subject is :general or rng.below(2) == 0
    log.push(
      if is_promised { promising(call(at, subject), 5 + rng.below(5)) } else { call(at, subject) }
    )
    log.push(call(5, subject, "A", kind: :outbound))
  }

  for outcome in Review(log, as_of: hour(500)).outcomes {
    if outcome.problem.first().topic.quiet == 0s { expect outcome.problem.reference is none }
  }
}

// ## Chases

// Returns the outcome of each of the log's problems, without the later calls and then with them.
fn before_and_after(log: [Matter], later: [Matter]) -> List<(Outcome, Outcome)> {
  after = Review(log + later, as_of: hour(1_000_000)).outcomes
  Review(log, as_of: hour(1_000_000)).outcomes.map(before => {
    same = after.first_where(other => other.problem.first() == before.problem.first())
      else panic("a problem keeps its first matter")
    (before, same)
  })
}

// Returns a log with nothing about a mortgage, and the hour in which it ends.
fn log_with_no_mortgage(edit rng: random.Rng) -> (List<Matter>, Int) {
  var rows = busy_rows(edit rng, Subject.all.filter(subject => subject is not :mortgage))
  rows.truncate(1 + rng.below(12))
  (log_of(rows), rows.sum(row => row.gap * 10))
}

test "a customer's chase credits no problem that it fits, and fails none if it fits several" {
  var rng = random.new(each(0..1000))
  (log, end) = log_with_no_mortgage(edit rng)
  var chase = call(end + 1, :chase, if rng.below(3) == 0 { "new" } else { none })
  if rng.below(2) == 0 { chase = promising(chase, due: end + 10) }

  fitted = before_and_after(log, [chase]).filter(((before, _)) => {
    before.problem.first().contact.customer == "cara"
      and chase.contact.at <= before.problem.quiet_ends()
      and (chase.reference is none or before.problem.reference is none)
  })

  for (before, after) in fitted {
    answer = before.first_answer else continue
    expect after.first_answer?.verdict is some(:came_back | :unclear)
    if fitted.size > 1 { expect after.first_answer?.returns == answer.returns }
  }
}

test "after chases, calls about a new matter change nothing in a problem that has a real topic" {
  var rng = random.new(each(0..1000))
  (log, end) = log_with_no_mortgage(edit rng)
  later = List.filled_by(3, nth => {
    case = if rng.below(3) == 0 { some("new") } else { none }
    matter = call(end + 1 + nth, :mortgage, case, matters.Kind.all[rng.below(3)])
    if rng.below(3) == 0 { promising(matter, due: end + 10) } else { matter }
  })

  for (before, after) in before_and_after(log, later) {
    if before.problem.steps.all(step => step.matter.topic.family == "*") { continue }
    expect describe(after) == describe(before)
  }
}

test "calls about a new matter, under a case that a chase brought, fail no answer on a real topic" {
  var rng = random.new(each(0..1000))
  (log, end) = log_with_no_mortgage(edit rng)
  later = List.filled_by(3, nth => {
    subject: Subject = if nth == 0 { :chase } else { :mortgage }
    matter = call(end + 1 + nth, subject, "new", matters.Kind.all[rng.below(3)])
    if rng.below(3) == 0 { promising(matter, due: end + 10) } else { matter }
  })

  for (before, after) in before_and_after(log, later) {
    answer = before.first_answer else continue
    if before.problem.steps.all(step => step.matter.topic.family == "*") { continue }
    expect after.first_answer?.returns == answer.returns
    if answer.verdict is not :dropped { expect after.first_answer?.verdict != :dropped }
  }
}

// ## Ties

test "a tied call that makes a promise leaves no earlier answer held or dropped" {
  var rng = random.new(each(0..500))
  subjects: List<Subject> = [:lost_card, :card_delivery, :dispute]
  cases = List.filled_by(2 + rng.below(3), at => "case {at}")
  var log = List.filled_by(cases.size, at => call(at, subjects[rng.below(3)], cases[at]))

  // The tied call may surely be about one of the problems too, and may be followed by a callback.
  kind: matters.Kind = each(:outbound, :unanswered)
  log.push(promising(call(5, :update, kind: kind), due: 20))
  if rng.below(2) == 0 {
    log.push(call(5, :general, cases[rng.below(cases.size)], kind))
  }

  if rng.below(2) == 0 {
    log.push(call(6 + rng.below(50), :general, cases[rng.below(cases.size)], :outbound))
  }

  judged = Review(log, as_of: hour(500)).outcomes
  expect judged.count(outcome => outcome.first_answer?.verdict == :unclear) == cases.size
}

test "a tie never makes a return of a call that wouldn't be one without it" {
  var rng = random.new(each(0..1000))
  kind = matters.Kind.all[rng.below(3)]
  var tie = call(10, :chase, kind: kind)
  if rng.below(2) == 0 { tie = promising(tie, due: 10 + rng.below(50)) }

  // The bank quotes the card's case in the tied call or after it, and then the customer rings.
  quoting = if kind is not :inbound and rng.below(2) == 0 {
    call(10, :general, "A", kind)
  } else {
    call(11 + rng.below(30), :general, "A", matters.Kind.all[rng.below(2)])
  }

  again = call(41 + rng.below(80), :lost_card)
  log = [call(2 * rng.below(2), :card_delivery, "A"), call(1, :dispute), quoting]
  for (before, after) in before_and_after(log, [tie, again]) {
    is_return = before.problem.reference == "A" and again.contact.at <= before.problem.quiet_ends()
    expect after.first_answer?.returns == if is_return { 1 } else { 0 }
  }
}
