// Chooses between the problems that a call fits equally well, by the promises that they await.
import ./matters { Contact }
import ./problems { Problem }

// `among` has their positions in the list of all problems. Of those that await a callback, the
// bank's call prefers any in which its own agent promised one, and then those whose promise is due
// next.
pub type Tie { pub readonly among: List<Size>, is_owed: Bool = false, due: Moment? = none }

pub fn Tie.new(take among: List<Size>, call: Contact, problems: [Problem]) -> Tie {
  claim if call.kind is :inbound {
    result.among == old among and not result.is_owed and result.due is none
  }

  if call.kind is :inbound { return Tie { among } }

  is_owed = among.any(at => problems[at].waiting.is_owed_by(call))
  dues = among.filter_map(at => {
    waiting = problems[at].waiting
    if is_owed and not waiting.is_owed_by(call) { none } else { waiting.next_due(call) }
  })

  Tie { among, is_owed, due: dues.min() }
}

// Returns true if the problem awaits only other agents, and one in the tie awaits the caller.
pub fn Tie.passes_over(self, problem: Problem, call: Contact) -> Bool {
  @is_owed and problem.awaits_callback() and not problem.waiting.is_owed_by(call)
}

// Returns true if no other problem's waiting promise goes before this one's.
pub fn Tie.prefers(self, problem: Problem, call: Contact) -> Bool {
  is_due_later =
    @due is not none and problem.awaits_callback() and problem.waiting.next_due(call) != @due
  not is_due_later and not @passes_over(problem, call)
}
