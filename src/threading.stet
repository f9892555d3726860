// Sorts matters into problems.
import ./matters { Matter }
import ./problems { Problem }

// Where to look for the current customer's problems, as positions in the list of all problems.
// `open` has those whose quiet period may still be running, with the latest to be added to last.
type Lookup { customer: Text = "", by_case: Map<Text, Size> = Map(), open: List<Size> = [] }

// Forgets the problems that neither this matter nor a later one can join by topic.
fn Lookup.advance_to(edit self, matter: Matter, problems: [Problem]) {
  if matter.contact.customer != @customer { self = Lookup { customer: matter.contact.customer } }
  @open.retain(at => matter.contact.at <= problems[at].quiet_ends)
}

// Returns the problem that the matter belongs to, or none if it starts a new one.
fn Lookup.find(self, matter: Matter, problems: [Problem]) -> Size? {
  if matter.reference is some(reference)
      and @by_case.get(reference) is some(at)
      and problems[at].shares_case(matter) {
    return at
  }

  try @open.last_where(at => problems[at].fits_by_topic(matter))
}

fn Lookup.record(edit self, at: Size, problem: Problem) {
  if problem.reference is some(reference) { @by_case[reference] = at }
  @open.retain(other => other != at)
  @open.push(at)
}

// Returns the problems by customer, and then in the order that they began.
pub fn thread(take matters: List<Matter>) -> List<Problem> {
  // The key leaves no ties, so the order of the input can't matter. Within a call, matters with a
  // reference go first, since they're the ones that can be placed for sure.
  matters.sort_by(
    matter => (
      matter.contact.customer[..],
      matter.contact.at,
      Int(matter.contact.kind),
      matter.contact.id[..],
      matter.reference is none,
      matter.topic.code[..],
      matter.reference else "",
    )
  )

  var problems = List<Problem>(), lookup = Lookup {}
  for matter in take matters {
    lookup.advance_to(matter, problems)
    if lookup.find(matter, problems) is some(at) {
      problems[at].add(matter)
      lookup.record(at, problems[at])
    } else {
      at = problems.size
      problems.push(Problem.new(matter))
      lookup.record(at, problems[at])
    }
  }

  problems
}
