// An index of the current customer's problems. It finds them, and decides nothing.
import ./matters { Matter }
import ./problems { Problem }

// Problems are given as positions in the list of all problems. `open` has those whose quiet period
// may still be running, with the latest to be added to last.
pub type Lookup {
  pub readonly customer: Text = "",
  pub readonly open: List<Size> = [],
  by_case: Map<Text, Size> = Map(),
}

pub fn Lookup.new() -> Lookup { Lookup {} }

// Forgets the problems that neither this matter nor a later one can join by topic.
pub fn Lookup.advance_to(edit self, matter: Matter, problems: [Problem]) {
  if matter.contact.customer != @customer { self = Lookup { customer: matter.contact.customer } }
  @open.retain(at => matter.contact.at <= problems[at].quiet_ends())
}

// Records a problem that has just been started or added to.
pub fn Lookup.record(edit self, at: Size, problem: Problem) {
  if problem.reference is some(reference) { @by_case[reference] = at }
  @open.retain(other => other != at)
  @open.push(at)
}

// Returns the problem whose case the matter quotes.
pub fn Lookup.find_case(self, matter: Matter, problems: [Problem]) -> Size? {
  at = try @by_case.get(try matter.reference)
  if problems[at].shares_case(matter) { at } else { none }
}

// Returns the problems that the matter may join without quoting their case, in the order of `open`.
pub fn Lookup.find_by_topic(self, matter: Matter, problems: [Problem]) -> List<Size> {
  @open.filter(at => problems[at].fits_by_topic(matter))
}

// Counts the open problems that have been added to since this one was.
pub fn Lookup.count_newer(self, at: Size) -> Size {
  position = @open.find(at) else panic("only an open problem fits by topic")
  @open.size - 1 - position
}

// Says that the lookup has reached every problem's customer, and has all the current one's cases.
pub spec fn Lookup.covers(self, problems: [Problem]) -> Bool {
  every at, problem in problems {
    problem.first().contact.customer <= @customer
      and if problem.first().contact.customer == @customer and problem.reference is some(case) {
        @by_case.get(case) == at
      }
  }
}
