// Writes the report.
import printf
import unicode
import zone { Zone }
import ./outcomes { Outcome }
import ./problems { Link }
import ./promises { Marked }
import ./review { Review }
import ./times

type Page { local: Zone, text: Text = "" }

// The files' cells could hold anything, so control characters are replaced.
fn Page.line(edit self, line: Str = "") { @text.add("{printf.replace_control_chars(line)}\n") }

fn Page.heading(edit self, title: Str) {
  @line()
  @line(title)
  @line("-".repeat(title.size))
}

fn Page.columns(edit self, rows: [List<Text>], alignments: [unicode.Align] = [], indent: Str = "") {
  for line in unicode.format_table(rows, alignments).lines() { @text.add("{indent}{line}\n") }
}

fn Page.time(self, at: Moment) -> Text { times.show(at, @local) }

table describe_link(link: Link) -> Str {
  :first         => "first contact"
  :same_call     => "same call"
  :same_case     => "same case"
  :related_topic => "related topic"
  :guess         => "best guess"
}

fn Page.describe_status(self, outcome: Outcome) -> Text {
  quiet_ends = @time(outcome.problem.quiet_ends())
  match outcome.status {
    :settled => "settled on {quiet_ends}"
    :open => "open, quiet period ends {quiet_ends}"
    :dropped => "dropped after a broken promise"
  }
}

fn Page.describe_first_answer(self, outcome: Outcome) -> Text {
  answer = outcome.first_answer else return "No first answer to judge"
  detail = match answer.verdict {
    :came_back => " {answer.returns.with_noun("time", "times")}"
    :unclear => {
      at = outcome.problem.last_possible_call else panic("a call made the verdict unclear")
      ", as the call at {@time(at)} may have been about another problem"
    }
    :held | :dropped | :too_early => ""
  }

  agent = outcome.problem.steps[answer.step].matter.contact.agent
  "First answer by {agent}: {answer.verdict.description}{detail}"
}

fn Page.describe_promise(self, marked: Marked, outcome: Outcome) -> Text {
  contact = outcome.problem.steps[marked.step].matter.contact.id
  callback = if marked.callback is some(at) { ", called back {@time(at)}" } else { "" }
  due = @time(marked.promise.due)
  "Promise {marked.promise.id} in {contact}, due {due}: {marked.mark}{callback}"
}

fn Page.course(edit self, number: Int, outcome: Outcome) {
  first = outcome.problem.first()
  case = if outcome.problem.reference is some(reference) { ", case {reference}" } else { "" }
  @line("{number}. {first.contact.customer}, {first.topic.name}{case}: {@describe_status(outcome)}")

  rows = outcome.problem.steps.map(step => {
    contact = step.matter.contact
    row: List<Text> = [
      @time(contact.at),
      contact.id,
      contact.agent,
      contact.kind.description,
      step.matter.topic.code,
      describe_link(step.link),
    ]
    row
  })

  @columns(rows, indent: "   ")

  for marked in outcome.marks { @line("   {@describe_promise(marked, outcome)}") }
  @line("   {@describe_first_answer(outcome)}")
}

fn Page.courses(edit self, review: Review) {
  @heading("Each problem's course")
  if review.outcomes.is_empty() { @line("None.") }
  for at, outcome in review.outcomes {
    if at > 0 { @line() }
    @course(at + 1, outcome)
  }
}

fn Page.title(edit self, review: Review) {
  @line("Calling about it again, as of {@local.format("%F %H:%M %Z", review.as_of)}")
  if review.later_matters > 0 {
    matters = review.later_matters.with_noun("matter", "matters")
    promised = review.later_promises.with_noun("promise", "promises")
    @line("Left out as later than that: {matters}, with {promised}")
  }
}

pub fn write(review: Review, local: Zone) -> Text {
  var page = Page { local }
  page.title(review)
  page.courses(review)
  page.text
}
