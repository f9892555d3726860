// Writes the report.
import printf
import unicode
import zone { Zone }
import ./benchmarks { Share }
import ./broken
import ./courses { Link }
import ./matters { Promise }
import ./outcomes { Outcome, Status, Verdict }
import ./periods { Period, Scope }
import ./promises { Mark, Marked }
import ./review { Review }
import ./scorecard
import ./scoring
import ./tallies { Entry }
import ./times

type Page { local: Zone, scope: Scope, text: Text = "" }

// The files' cells could hold anything, so control characters are replaced.
fn Page.line(edit self, line: Str = "") { @text.add("{printf.replace_control_chars(line)}\n") }

fn Page.heading(edit self, title: Str) {
  @line()
  @line(title)
  @line("-".repeat(title.size))
}

fn Page.columns(edit self, rows: [List<Text>], alignments: [unicode.Align] = [], indent: Str = "") {
  for line in unicode.format_table(rows, alignments).lines() { @text.add("{indent}{line}\n") }
}

// Each row is a label and then its figures.
fn Page.figures(edit self, rows: [List<Text>]) {
  @columns(rows, List.filled_by(rows[0].size, at => if at == 0 { :left } else { :right }))
}

fn Page.time(self, at: Moment) -> Text { times.show(at, @local) }

table describe_link(link: Link) -> Str {
  :first         => "first contact"
  :same_call     => "same call"
  :same_case     => "same case"
  :related_topic => "related topic"
  :guess         => "best guess"
}

fn Page.describe_status(self, outcome: Outcome) -> Text {
  quiet_ends = @time(outcome.problem.quiet_ends())
  match outcome.status {
    :settled => "settled on {quiet_ends}"
    :open => "open, quiet period ends {quiet_ends}"
    :dropped => "dropped after a broken promise"
  }
}

fn Page.describe_first_answer(self, outcome: Outcome) -> Text {
  answer = outcome.first_answer else return "No first answer to judge"
  detail = match answer.verdict {
    :came_back => if answer.returns == 1 { " once" } else { " {answer.returns} times" }
    :unclear => {
      at = answer.doubted_at else panic("a call made the verdict unclear")
      ", as the call at {@time(at)} may have been about another problem"
    }
    :held | :dropped | :too_early => ""
  }

  agent = outcome.call_of(answer).agent
  "First answer by {agent}: {answer.verdict.description}{detail}"
}

fn Page.describe_promise(self, marked: Marked, outcome: Outcome) -> Text {
  contact = outcome.matter_of(marked).contact.id
  callback = if marked.callback is some(at) { ", called back {@time(at)}" } else { "" }
  due = @time(marked.promise.due)
  "Promise {marked.promise.id} in {contact}, due {due}: {marked.mark}{callback}"
}

fn Page.course(edit self, number: Int, outcome: Outcome) {
  first = outcome.problem.first()
  case = if outcome.problem.reference is some(reference) { ", case {reference}" } else { "" }
  @line("{number}. {first.contact.customer}, {first.topic.name}{case}: {@describe_status(outcome)}")

  rows = outcome.problem.steps.map(step => {
    contact = step.matter.contact
    row: List<Text> = [
      @time(contact.at),
      contact.id,
      contact.agent,
      contact.kind.description,
      step.matter.topic.code,
      describe_link(step.link),
    ]
    row
  })

  @columns(rows, indent: "   ")

  for marked in outcome.marks { @line("   {@describe_promise(marked, outcome)}") }
  @line("   {@describe_first_answer(outcome)}")
}

fn Page.courses(edit self, review: Review) {
  @heading("Each problem's course")
  var is_empty = true
  for at, outcome in review.outcomes {
    if not @scope.has_problem(outcome) { continue }
    if not is_empty { @line() }
    @course(at + 1, outcome)
    is_empty = false
  }

  if is_empty { @line("None.") }
}

fn Page.title(edit self, review: Review) {
  @line("Calling about it again, as of {@local.format("%F %H:%M %Z", review.as_of)}")
  if @scope is :period(period) {
    caveat = if scoring.is_provisional(review, @scope) { ", provisional" } else { "" }
    @line("Period: {period.from} to {period.to}{caveat}")
  }

  if review.later_matters > 0 {
    matters = review.later_matters.with_noun("matter", "matters")
    promised = review.later_promises.with_noun("promise", "promises")
    @line("Left out as later than that: {matters}, with {promised}")
  }
}

// Returns a total and its parts, as in "3 (2 kept, 1 late)".
fn breakdown(parts: [(Int, Str)]) -> Text {
  shown = parts.map(((count, name)) => "{count} {name}")
  "{parts.sum(((count, _)) => count)} ({shown.join(", ")})"
}

fn Page.summary(edit self, review: Review) {
  judged = review.outcomes
  total = tallies.total(judged, @scope)
  statuses = Status.all.map(status => {
    (judged.count(each => each.status == status and @scope.has_problem(each)), status.name)
  })

  verdicts = Verdict.all.map(verdict => (total.with_verdict(verdict), verdict.description))
  marks = Mark.all.map(mark => {
    count = judged.sum(outcome => {
      outcome.marks.count(marked => marked.mark == mark and @scope.has_promise(marked))
    })

    (count, mark.name)
  })

  @line()

  // This shows up a log that stops well short of the time that it's said to cover.
  if judged.map(outcome => outcome.problem.latest().contact.at).max() is some(last) {
    @line("Last contact:   {@time(last)}")
  }

  @line("Problems:       {breakdown(statuses)}")
  @line("Promises:       {breakdown(marks)}")
  @line("First answers:  {breakdown(verdicts)}")
  spared = tallies.held_despite_other_calls(judged, @scope)
  @line("Counting any second call as a failure would have failed {spared} of those that held.")
}

fn Page.tallies(edit self, title: Str, subject: Str, entries: [Entry]) {
  @heading(title)
  if entries.is_empty() { return @line("None.") }

  var header: List<Text> = [subject, "first answers"]
  for verdict in Verdict.all { header.push(verdict.description) }
  header.append(["% back", "repeat calls"])

  var rows: List<List<Text>> = [header]
  for entry in entries {
    tally = entry.tally
    percent = tally.with_verdict(:came_back).mul_div(100, tally.answers, :half_up)
      else panic("an entry has an answer")
    var row: List<Text> = [entry.label, "{tally.answers}"]
    for verdict in Verdict.all { row.push("{tally.with_verdict(verdict)}") }
    rows.push(row + ["{percent}%", "{tally.returns}"])
  }

  @figures(rows)
}

fn show_percent(share: Share) -> Text {
  percent = share.out_of(100) else return "-"
  "{percent}%"
}

fn show_difference(difference: Int?) -> Text {
  points = difference else return "-"
  if points > 0 { "+{points}" } else { "{points}" }
}

fn Page.scorecard(edit self, lines: [scorecard.Line]) {
  @heading("Scorecard")
  if lines.is_empty() { return @line("None.") }

  var rows: List<List<Text>> = [
    ["agent", "answers scored", "% held", "compared", "vs others", "promises scored", "% kept"],
  ]
  for line in lines {
    rows.push([
      line.agent,
      "{line.answers.scored.total}",
      show_percent(line.answers.scored),
      "{line.answers.compared.total}",
      show_difference(line.answers.versus_others()),
      "{line.promises.total}",
      show_percent(line.promises),
    ])
  }

  @figures(rows)
}

// Each names the agent who made it, and its problem's number in the report.
fn Page.broken_promises(edit self, review: Review) {
  entries = broken.list(review.outcomes, @scope)
  @heading("Broken promises")
  if entries.is_empty() { return @line("None.") }

  header: List<Text> = ["promise", "due", "made by", "customer", "topic", "problem", "called back"]
  var rows: List<List<Text>> = [header]
  for entry in entries {
    rows.push([
      entry.marked.promise.id,
      @time(entry.marked.promise.due),
      entry.made_in.agent,
      entry.made_in.customer,
      entry.topic.code,
      "{entry.problem + 1}",
      if entry.marked.callback is some(at) { @time(at) } else { "not yet" },
    ])
  }

  @columns(rows)
}

pub fn write(review: Review, local: Zone, is_brief: Bool, scope: Scope = :whole_log) -> Text {
  var page = Page { local, scope }
  page.title(review)
  page.summary(review)
  page.tallies("Topics that bring people back", "topic", tallies.by_topic(review.outcomes, scope))
  page.tallies("First answers by agent", "agent", tallies.by_agent(review.outcomes, scope))
  if scope is :period(_) { page.scorecard(scorecard.lines(review, scope)) }
  page.broken_promises(review)
  if not is_brief { page.courses(review) }
  page.text
}
