// Tries the rules on generated logs.
import random
import zone { Zone }
import ./logs { Gap, Row, busy_rows, end_of, log_of }
import ./matters { Promise }
import ./report
import ./samples { Subject, call, hour }

// ## A slow model, which works everything out again from a problem's matters each time

// `sure` matters are known to be about this problem. `possible` ones may be, and were placed here
// or in a rival. `is_in_doubt` says that there's been one of those since the case was last quoted.
// `unguessed` has every matter here that isn't a guess.
data Thread {
  matters: List<Matter> = [],
  sure: List<Matter> = [],
  possible: List<Matter> = [],
  unguessed: List<Matter> = [],
  is_in_doubt: Bool = false,
}

fn Thread.case(self) -> Text? { try @matters.filter_map(matter => matter.reference).first() }

fn Thread.is_called_back(self, made: Matter, by: Moment) -> Bool {
  @matters.any(
    other => other.contact.kind is :outbound and made.contact.at < other.contact.at <= by
  )
}

fn Thread.waiting(self) -> List<Matter> {
  @matters.filter(made => made.promises.size > 0 and not @is_called_back(made, hour(1_000_000)))
}

fn Thread.quiet_ends(self) -> Moment {
  var ends = (@matters + @possible).map(matter => matter.contact.at + matter.topic.quiet)
  for made in @waiting() {
    for promise in made.promises {
      ends.append([promise.due + made.topic.quiet, promise.grace_ends])
    }
  }

  ends.max() else panic("a thread has a matter")
}

// Returns how well the matter fits, where 0 is not at all.
fn Thread.fit(self, matter: Matter) -> Int {
  if @matters[0].contact.customer != matter.contact.customer { return 0 }
  if matter.reference is not none and @case() is not none {
    return if matter.reference == @case() { 9 } else { 0 }
  }

  if matter.contact.at > @quiet_ends() { return 0 }

  // A matter with 0 quiet days says nothing about another of the customer's calls.
  ignored = @matters.filter(other => {
    other.topic.quiet == 0s
      and matter.contact.kind is :inbound
      and other.contact.id != matter.contact.id
  })

  if @matters.all(other => ignored.has(other) or other.topic.family != matter.topic.family) {
    return 0
  }

  is_same_topic = @unguessed.any(other => other.topic == matter.topic and not ignored.has(other))
  is_awaited = matter.contact.kind is not :inbound and @waiting().size > 0
  match (is_same_topic, is_awaited) {
    (true, true) => 4
    (true, false) => 3
    (false, true) => 2
    (false, false) => 1
  }
}

fn model_threads(log: [Matter]) -> List<Thread> {
  in_order = log.sorted_by(m => {
    (m.contact.at, Int(m.contact.kind), m.reference is none, m.topic.code[..], m.reference else "")
  })

  var threads = List<Thread>()  // The one that was last added to is last.
  for matter in in_order {
    fits = threads.map(thread => thread.fit(matter))
    best = max(fits.max() else 0, 1)
    chosen = fits.find_last_where(fit => fit == best)
    var thread = if chosen is some(at) { threads[at] } else { Thread {} }
    for at, fit in fits {
      if fit == best and at != chosen {
        threads[at].possible.push(matter)
        threads[at].is_in_doubt = true
      }
    }

    if best == 9 { thread.is_in_doubt = false }
    is_same_call = thread.matters.any(other => other.contact.id == matter.contact.id)
    if not is_same_call and (thread.is_in_doubt or fits.count(fit => fit == best) > 1) {
      thread.possible.push(matter)
      thread.is_in_doubt = true
    } else {
      thread.unguessed.push(matter)
      if not is_same_call { thread.sure.push(matter) }
    }

    thread.matters.push(matter)
    if chosen is some(at) { _ = threads.remove(at) }
    threads.push(thread)
  }

  threads
}

fn Thread.mark(self, made: Matter, promise: Promise, as_of: Moment) -> Str {
  if @is_called_back(made, by: promise.due) { return "kept" }
  if @is_called_back(made, by: promise.grace_ends) { return "late" }
  if as_of >= promise.grace_ends { "broken" } else { "pending" }
}

fn name_of(matter: Matter) -> Text {
  "{matter.contact.id}/{matter.topic.code}/{matter.reference else ""}"
}

fn Thread.describe(self, as_of: Moment) -> Text {
  var marks = List<Text>(), status = "settled"
  for made in @matters {
    for promise in made.promises.sorted_by(each => (each.due, each.id[..])) {
      mark = @mark(made, promise, as_of)
      marks.push("{promise.id} {mark}")
      spoke = @sure.any(m => m.contact.kind is not :unanswered and m.contact.at > promise.due)
      if mark == "broken" and not spoke { status = "dropped" }
    }
  }

  if as_of < @quiet_ends() { status = "open" }

  var answer = ""
  known = @matters.filter(m => @sure.has(m) or m.reference is not none)
  if known.filter(m => m.contact.kind is :inbound) is [first, ..] {
    returns = @sure.count(m => m.contact.kind is :inbound and m.contact.at > first.contact.at)
    may_be_back = @possible.any(m => m.contact.kind is :inbound and m.contact.at > first.contact.at)
    verdict = match (returns > 0, may_be_back, status[..]) {
      (true, _, _) => "came_back"
      (_, true, _) => "unclear"
      (_, _, "open") => "too_early"
      (_, _, "dropped") => "dropped"
      else => "held"
    }

    answer = "{first.contact.agent} {verdict} {returns}"
  }

  "{@matters.map(name_of)} {marks.join(" ")} {status} {@quiet_ends()} {answer}"
}

fn describe(outcome: Outcome) -> Text {
  steps = outcome.problem.steps
  names = steps.map(step => name_of(step.matter))
  marks = outcome.marks.map(marked => "{marked.promise.id} {marked.mark}").join(" ")
  answer = outcome.first_answer.map(first => {
    "{steps[first.step].matter.contact.agent} {first.verdict} {first.returns}"
  })

  "{names} {marks} {outcome.status} {outcome.problem.quiet_ends()} {answer else ""}"
}

fn expect_model_agrees(log: [Matter], as_of: Moment) {
  expect Review(log, as_of).outcomes.map(describe).sorted()
    == model_threads(log).map(thread => thread.describe(as_of)).sorted()
}

test "the review agrees with a slow model" (rows: List<Row>, wait: Gap) {
  log = log_of(rows)
  expect_model_agrees(log, end_of(log, wait))
}

test "the review agrees with the model on long, busy logs" {
  subjects = each(
    Subject.all.filter(subject => subject.quiet_hours > 0),
    Subject.all.filter(subject => subject.family == "cards"),
    Subject.all.filter(subject => subject.family != "loans"),
  )
  var rng = random.new(each(0..200))
  log = log_of(busy_rows(edit rng, subjects))
  expect_model_agrees(log, end_of(log, wait: rng.below(12)))
}

// ## Harms

test "the order of the rows doesn't change the report" (rows: List<Row>, wait: Gap, seed: u32) {
  log = log_of(rows)
  var shuffled = copy log, rng = random.new(seed)
  rng.shuffle(edit shuffled)
  for edit matter in shuffled { rng.shuffle(edit matter.promises) }

  as_of = end_of(log, wait)
  expect report.write(Review(shuffled, as_of), Zone.new_utc(), is_brief: false)
    == report.write(Review(log, as_of), Zone.new_utc(), is_brief: false)
}

test "adding a call about something else changes no other problem" (rows: List<Row>, at: u8) {
  log = log_of(rows.filter(row => row.subject is not :mortgage))
  as_of = end_of(log, wait: 11)
  others = Review(log + [call(at, :mortgage)], as_of).outcomes
    .filter(outcome => outcome.problem.first().topic.code != "mortgage")
  expect others.map(describe) == Review(log, as_of).outcomes.map(describe)
}

test "adding a general enquiry with no case changes no other problem" {
  var rng = random.new(each(0..200))
  log = log_of(busy_rows(edit rng, Subject.all))
  as_of = end_of(log, wait: 11)
  enquiry = call(10 * rng.below(50), :general, id: "enquiry")
  others = Review(log + [enquiry], as_of).outcomes
    .filter(outcome => outcome.problem.steps.any(step => step.matter != enquiry))
  expect others.map(describe) == Review(log, as_of).outcomes.map(describe)
}

test "calling again and quoting the case is a return, under any topic" {
  var rng = random.new(each(0..200))
  log = log_of(busy_rows(edit rng, Subject.all))
  for outcome in Review(log, as_of: end_of(log, wait: 11)).outcomes {
    answer = outcome.first_answer else continue
    steps = outcome.problem.steps
    first = steps[answer.step].matter.contact
    quoted = steps.first_where(step => step.matter.reference is not none) else continue
    again = log.filter(matter => {
      matter.contact.kind is :inbound
        and matter.contact.customer == first.customer
        and matter.reference == quoted.matter.reference
        and matter.contact.at > max(first.at, quoted.matter.contact.at)
    })

    expect answer.returns >= Set.of(again.map(matter => matter.contact.id)).size
    if not again.is_empty() { expect answer.verdict is :came_back }
  }
}

test "a later report changes only the marks that were pending" (rows: List<Row>, early: u8) {
  log = log_of(rows)
  later = Review(log, as_of: hour(1_000_000)).outcomes
  expect later.sum(outcome => outcome.marks.size) == log.sum(matter => matter.promises.size)

  for outcome in Review(log, as_of: hour(early)).outcomes {
    same = later.first_where(other => other.problem.first() == outcome.problem.first())
      else panic("a problem keeps its first matter")
    for at, marked in outcome.marks {
      expect same.marks[at].promise == marked.promise and same.marks[at].mark is not :pending
      expect marked.mark is :pending or marked.mark == same.marks[at].mark
    }
  }
}
