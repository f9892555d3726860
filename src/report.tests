// Works out the summary and the tables from the slow model, and compares them with the report's
// text.
import random
import time
import ./logs { Gap, Row, agent_names, busy_rows, end_of, log_of }
import ./matters { Matter }
import ./model { Answer, Thread }
import ./periods { Period }
import ./samples { Subject, hour }

// A period in UTC, as days from the start of 1970.
data Days { first: Int, last: Int }

// The model's problems are in the order of the report, and `log` stops at `as_of`.
data Expected { log: List<Matter>, threads: List<Thread>, as_of: Moment, days: Days? }

fn Expected.new(whole_log: [Matter], as_of: Moment, days: Days?) -> Expected {
  log = whole_log.filter(matter => matter.contact.at <= as_of)
  threads = model.threads_of(log).sorted_by(thread => {
    m = thread.matters[0]
    (
      m.contact.customer[..],
      m.contact.at,
      Int(m.contact.kind),
      m.contact.id[..],
      m.reference is none,
      m.topic.code[..],
      m.reference else "",
    )
  })

  Expected { log, threads, as_of, days }
}

fn Expected.covers(self, at: Moment) -> Bool {
  days = @days else return true
  hour(24 * days.first) <= at < hour(24 * (days.last + 1))
}

fn Expected.answer(self, thread: Thread) -> Answer? {
  answer = try thread.answer(@as_of)
  if @covers(answer.first.contact.at) { answer } else { none }
}

fn Expected.marks(self, thread: Thread) -> List<model.Mark> {
  thread.marks(@as_of).filter(mark => @covers(mark.promise.due))
}

fn shown(at: Moment) -> Text { "{at}".first_bytes(16).replace("T", " ") }

fn counted(names: [Text], kinds: Str) -> Text {
  parts = kinds.words().map(kind => "{names.count(name => name == kind)} {kind.replace("_", " ")}")
  "{names.size} ({parts.join(", ")})"
}

fn Expected.is_spared(self, thread: Thread) -> Bool {
  answer = @answer(thread) else return false
  answer.verdict == "held" and @log.any(other => {
    other.contact.kind is :inbound
      and other.contact.customer == answer.first.contact.customer
      and answer.first.contact.at < other.contact.at <= thread.quiet_ends()
  })
}

fn Expected.summary(self) -> List<Text> {
  covered = @threads.filter(thread => {
    @answer(thread) is not none or @marks(thread).size > 0 or @covers(thread.matters[0].contact.at)
  })

  statuses = covered.map(thread => thread.status(@as_of))
  marks = @threads.flat_map(thread => @marks(thread)).map(mark => mark.name)
  verdicts = @threads.filter_map(thread => @answer(thread)).map(answer => answer.verdict)
  spared = @threads.count(thread => @is_spared(thread))

  var lines = List<Text>()
  if @log.last() is some(last) { lines.push("Last contact: {shown(last.contact.at)}") }
  lines + [
    "Problems: {counted(statuses, "settled open dropped")}",
    "Promises: {counted(marks, "kept late broken pending")}",
    "First answers: {counted(verdicts, "held came_back dropped unclear too_early")}",
    "Counting any second call as a failure would have failed {spared} of those that held.",
  ]
}

// One line of the table of topics or of agents.
data Line { label: Text, answers: List<Answer> }

fn Line.with_verdict(self, verdict: Str) -> Int {
  @answers.count(answer => answer.verdict == verdict)
}

fn Line.returns(self) -> Int { @answers.sum(answer => answer.returns) }

fn Line.text(self) -> Text {
  counts = "held came_back dropped unclear too_early".words().map(each => "{@with_verdict(each)}")
  percent = (200 * @with_verdict("came_back") + @answers.size) / (2 * @answers.size)
  "{@label} {@answers.size} {counts.join(" ")} {percent}% {@returns()}"
}

fn table_of(title: Str, header: Str, rows: [Text]) -> List<Text> {
  var lines: List<Text> = [title, "-".repeat(title.size)]
  lines.push(if rows.is_empty() { "None." } else { header })
  lines + rows
}

const tally_columns = "first answers held came back dropped unclear too early % back repeat calls"

fn Expected.topics(self) -> List<Text> {
  lines = Subject.all.map(subject => Line {
    label: "{subject} ({subject})",
    answers: @threads.filter_map(thread => {
      answer = try @answer(thread)
      is_covered =
        thread.matters.any(m => m.contact == answer.first.contact and m.topic.code == subject.name)
      if is_covered { answer } else { none }
    }),
  })

  ranked = lines
    .filter(line => line.answers.size > 0)
    .sorted_by(
      line => (-line.with_verdict("came_back"), line.answers.size, -line.returns(), line.label[..])
    )
  table_of(
    "Topics that bring people back",
    "topic {tally_columns}",
    ranked.map(line => line.text()),
  )
}

fn Expected.agents(self) -> List<Text> {
  answers = @threads.filter_map(thread => @answer(thread))
  rows = agent_names
    .map(label => Line {
      label,
      answers: answers.filter(each => each.first.contact.agent == label),
    })
    .filter(line => line.answers.size > 0)
    .map(line => line.text())
  table_of("First answers by agent", "agent {tally_columns}", rows)
}

// One of the period's first answers, with the codes of its call's topics in its problem.
data Given { agent: Text, codes: List<Text>, verdict: Text, is_scored: Bool }

fn Expected.given(self) -> List<Given> {
  @threads.filter_map(thread => {
    Answer { first, verdict, .. } = try @answer(thread)
    topics = thread.matters.filter(m => m.contact == first.contact).map(m => m.topic)
    longest = topics.map(topic => topic.quiet).max() else panic("a call has a topic")
    is_decided = verdict == "held" or verdict == "came_back" or verdict == "dropped"
    Given {
      agent: first.contact.agent,
      codes: topics.map(topic => topic.code),
      verdict,
      is_scored: is_decided and @as_of - first.contact.at >= longest,
    }
  })
}

fn Expected.is_provisional(self) -> Bool {
  @covers(@as_of)
    or @given().any(answer => not answer.is_scored and answer.verdict != "unclear")
    or @threads.flat_map(thread => @marks(thread)).any(mark => mark.promise.grace_ends > @as_of)
}

fn rounded(part: Int, whole: Int) -> Int { part.sign() * ((2 * part.abs() + whole) / (2 * whole)) }

fn benchmark_of(answer: Given, scored: [Given]) -> Int? {
  shares = answer.codes.filter_map(code => {
    others = scored.filter(other => other.agent != answer.agent and other.codes.has(code))
    if others.is_empty() { return none }
    rounded(10_000 * others.count(other => other.verdict == "held"), others.size)
  })

  shares.min()
}

// Returns how many results there are, and the share of them that are `good`.
fn rate(results: [Text], good: Str) -> Text {
  if results.is_empty() { return "0 -" }
  "{results.size} {rounded(100 * results.count(each => each == good), results.size)}%"
}

fn comparison(own: [Given], scored: [Given]) -> Text {
  gains = own.filter_map(answer => {
    benchmark = try benchmark_of(answer, scored)
    if answer.verdict == "held" { 10_000 - benchmark } else { -benchmark }
  })

  if gains.is_empty() { return "0 -" }
  points = rounded(gains.sum(), 100 * gains.size)
  "{gains.size} {["-", "", "+"][points.sign() + 1]}{points.abs()}"
}

fn Expected.scorecard(self) -> List<Text> {
  if @days is none { return [] }

  given = @given()
  scored = given.filter(answer => answer.is_scored)
  marks = @threads.flat_map(thread => @marks(thread))
  rows = agent_names.filter_map(agent => {
    made = marks.filter(mark => mark.made.contact.agent == agent)
    if made.is_empty() and given.all(answer => answer.agent != agent) { return none }

    own = scored.filter(answer => answer.agent == agent)
    held = rate(own.map(answer => answer.verdict), "held")
    ended = made.filter(mark => mark.promise.grace_ends <= @as_of)
    "{agent} {held} {comparison(own, scored)} {rate(ended.map(mark => mark.name), "kept")}"
  })

  header = "agent answers scored % held compared vs others promises scored % kept"
  table_of("Scorecard", header, rows)
}

fn Expected.broken_promises(self) -> List<Text> {
  var rows = List<(Moment, Text)>()
  for at, thread in @threads {
    for mark in @marks(thread).filter(each => each.name == "broken") {
      (contact, due) = (mark.made.contact, mark.promise.due)
      callback = thread.matters
        .first_where(m => m.contact.kind is :outbound and m.contact.at > contact.at)
        .map(m => shown(m.contact.at))
      who = "{contact.agent} {contact.customer} {mark.made.topic.code}"
      rows.push((due, "{mark.promise.id} {shown(due)} {who} {at + 1} {callback else "not yet"}"))
    }
  }

  header = "promise due made by customer topic problem called back"
  table_of("Broken promises", header, rows.sorted_by(row => row.0).map(row => row.1))
}

fn date_of(day: Int) -> time.Date { time.date(hour(24 * day)) }

fn scope_of(days: Days?) -> Scope {
  Days { first, last } = days else return :whole_log
  :period(Period { from: date_of(first), to: date_of(last), local: Zone.new_utc() })
}

fn expect_brief_report(rows: [Row], as_of: Moment, days: Days? = none) {
  log = log_of(rows)
  expected = Expected(log, as_of, days)
  var top: List<Text> = ["Calling about it again, as of {shown(as_of)} UTC"]
  if days is some(Days { first, last }) {
    ending = if expected.is_provisional() { ", provisional" } else { "" }
    top.push("Period: {date_of(first)} to {date_of(last)}{ending}")
  }

  later = log.filter(matter => matter.contact.at > as_of)
  if later.size > 0 {
    promised = later.flat_map(matter => matter.promises).size.with_noun("promise", "promises")
    top.push(
      "Left out as later than that: {later.size.with_noun("matter", "matters")}, with {promised}"
    )
  }

  text = write(Review(log, as_of), Zone.new_utc(), is_brief: true, scope: scope_of(days))
  expect text.lines().filter(line => not line.is_blank()).map(line => line.words().list().join(" "))
    == top
      + expected.summary()
      + expected.topics()
      + expected.agents()
      + expected.scorecard()
      + expected.broken_promises()
}

test "the summary and the tables agree with the slow model" (rows: List<Row>, wait: Gap) {
  expect_brief_report(rows, end_of(log_of(rows), wait))
}

test "they agree on long, busy logs, also from partway through" {
  var rng = random.new(each(0..300))
  rows = busy_rows(edit rng, Subject.all)
  expect_brief_report(rows, as_of: hour(10 * rng.below(100)))
}

test "they agree for a period" (rows: List<Row>, wait: Gap, first: Gap, length: Gap) {
  expect_brief_report(rows, end_of(log_of(rows), wait), Days { first, last: first + length })
}

test "they agree for a period of a long, busy log, from during it to long after it" {
  var rng = random.new(each(0..500))
  rows = busy_rows(edit rng, Subject.all)
  first = rng.below(15)
  days = Days { first, last: first + rng.below(15) }
  expect_brief_report(rows, hour(10 * ((24 * first).ceil_div(10) + rng.below(70))), days)
}
