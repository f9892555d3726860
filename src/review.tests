// Tries the rules on generated logs.
import random
import zone { Zone }
import ./logs { Gap, Row, busy_rows, end_of, log_of }
import ./model { Thread }
import ./report
import ./samples { Subject, call, hour }

// ## Against the slow model

fn name_of(matter: Matter) -> Text {
  "{matter.contact.id}/{matter.topic.code}/{matter.reference else ""}"
}

fn describe_thread(thread: Thread, as_of: Moment) -> Text {
  names = thread.matters.map(name_of)
  marks = thread.marks(as_of).map(mark => "{mark.promise.id} {mark.name}").join(" ")
  answer =
    thread.answer(as_of).map(each => { "{each.first.contact.agent} {each.verdict} {each.returns}" })

  "{names} {marks} {thread.status(as_of)} {thread.quiet_ends()} {answer else ""}"
}

fn describe(outcome: Outcome) -> Text {
  steps = outcome.problem.steps
  names = steps.map(step => name_of(step.matter))
  marks = outcome.marks.map(marked => "{marked.promise.id} {marked.mark}").join(" ")
  answer = outcome.first_answer.map(first => {
    "{steps[first.step].matter.contact.agent} {first.verdict} {first.returns}"
  })

  "{names} {marks} {outcome.status} {outcome.problem.quiet_ends()} {answer else ""}"
}

fn expect_model_agrees(log: [Matter], as_of: Moment) {
  expect Review(log, as_of).outcomes.map(describe).sorted()
    == model.threads_of(log).map(thread => describe_thread(thread, as_of)).sorted()
}

test "the review agrees with a slow model" (rows: List<Row>, wait: Gap) {
  log = log_of(rows)
  expect_model_agrees(log, end_of(log, wait))
}

test "the review agrees with the model on long, busy logs" {
  subjects = each(
    Subject.all.filter(subject => subject.quiet_hours > 0),
    Subject.all.filter(subject => subject.family == "cards"),
    Subject.all.filter(subject => subject.family != "loans"),
  )
  var rng = random.new(each(0..200))
  log = log_of(busy_rows(edit rng, subjects))
  expect_model_agrees(log, end_of(log, wait: rng.below(12)))
}

// ## Harms

test "the order of the rows doesn't change the report" (rows: List<Row>, wait: Gap, seed: u32) {
  log = log_of(rows)
  var shuffled = copy log, rng = random.new(seed)
  rng.shuffle(edit shuffled)
  for edit matter in shuffled { rng.shuffle(edit matter.promises) }

  as_of = end_of(log, wait)
  expect report.write(Review(shuffled, as_of), Zone.new_utc(), is_brief: false)
    == report.write(Review(log, as_of), Zone.new_utc(), is_brief: false)
}

test "adding a call about something else changes no other problem" (rows: List<Row>, at: u8) {
  log = log_of(rows.filter(row => row.subject is not :mortgage))
  as_of = end_of(log, wait: 11)
  others = Review(log + [call(at, :mortgage)], as_of).outcomes
    .filter(outcome => outcome.problem.first().topic.code != "mortgage")
  expect others.map(describe) == Review(log, as_of).outcomes.map(describe)
}

test "adding a general enquiry with no case changes no other problem" {
  var rng = random.new(each(0..200))
  log = log_of(busy_rows(edit rng, Subject.all))
  as_of = end_of(log, wait: 11)
  enquiry = call(10 * rng.below(50), :general, id: "enquiry")
  others = Review(log + [enquiry], as_of).outcomes
    .filter(outcome => outcome.problem.steps.any(step => step.matter != enquiry))
  expect others.map(describe) == Review(log, as_of).outcomes.map(describe)
}

test "calling again and quoting the case is a return, under any topic" {
  var rng = random.new(each(0..200))
  log = log_of(busy_rows(edit rng, Subject.all))
  for outcome in Review(log, as_of: end_of(log, wait: 11)).outcomes {
    answer = outcome.first_answer else continue
    steps = outcome.problem.steps
    first = steps[answer.step].matter.contact
    quoted = steps.first_where(step => step.matter.reference is not none) else continue
    again = log.filter(matter => {
      matter.contact.kind is :inbound
        and matter.contact.customer == first.customer
        and matter.reference == quoted.matter.reference
        and matter.contact.at > max(first.at, quoted.matter.contact.at)
    })

    expect answer.returns >= Set.of(again.map(matter => matter.contact.id)).size
    if not again.is_empty() { expect answer.verdict is :came_back }
  }
}

test "a later report changes only the marks that were pending" (rows: List<Row>, early: u8) {
  log = log_of(rows)
  later = Review(log, as_of: hour(1_000_000)).outcomes
  expect later.sum(outcome => outcome.marks.size) == log.sum(matter => matter.promises.size)

  for outcome in Review(log, as_of: hour(early)).outcomes {
    same = later.first_where(other => other.problem.first() == outcome.problem.first())
      else panic("a problem keeps its first matter")
    for at, marked in outcome.marks {
      expect same.marks[at].promise == marked.promise and same.marks[at].mark is not :pending
      expect marked.mark is :pending or marked.mark == same.marks[at].mark
    }
  }
}
