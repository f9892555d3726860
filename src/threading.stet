// Sorts matters into problems.
import ./matters { Matter, Promise }
import ./problems { Problem, may_follow, times_covered, times_made, times_promised }

// Where to look for the current customer's problems, as positions in the list of all problems.
// `open` has those whose quiet period may still be running, with the latest to be added to last.
type Lookup { customer: Text = "", by_case: Map<Text, Size> = Map(), open: List<Size> = [] }

// Says that the lookup has reached every problem's customer, and has all the current one's cases.
spec fn Lookup.covers(self, problems: [Problem]) -> Bool {
  every at, problem in problems {
    problem.first().contact.customer <= @customer
      and if problem.first().contact.customer == @customer and problem.reference is some(case) {
        @by_case.get(case) == at
      }
  }
}

// Says that no two of a customer's problems have the same case.
pub spec fn splits_no_case(problems: [Problem]) -> Bool {
  every at, one in problems {
    every other_at, other in problems {
      if one.first().contact.customer == other.first().contact.customer
          and one.reference is not none
          and one.reference == other.reference {
        at == other_at
      }
    }
  }
}

// Forgets the problems that neither this matter nor a later one can join by topic.
fn Lookup.advance_to(edit self, matter: Matter, problems: [Problem]) {
  if matter.contact.customer != @customer { self = Lookup { customer: matter.contact.customer } }
  @open.retain(at => matter.contact.at <= problems[at].quiet_ends())
}

// Says how strongly a matter points to a problem that it fits by topic.
fn closeness(problem: Problem, matter: Matter) -> Int {
  is_awaited = matter.contact.kind is not :inbound and problem.awaits_callback()
  (if problem.shares_topic(matter) { 2 } else { 0 }) + (if is_awaited { 1 } else { 0 })
}

// Returns the problems that the matter fits best, with the latest to be added to last.
fn Lookup.best_fits(self, matter: Matter, problems: [Problem]) -> List<Size> {
  if matter.reference is some(reference)
      and @by_case.get(reference) is some(at)
      and problems[at].shares_case(matter) {
    return [at]
  }

  fits = @open.filter(at => problems[at].fits_by_topic(matter))
  best = fits.map(at => closeness(problems[at], matter)).max()
  fits.filter(at => closeness(problems[at], matter) == best)
}

fn Lookup.record(edit self, at: Size, problem: Problem) {
  if problem.reference is some(reference) { @by_case[reference] = at }
  @open.retain(other => other != at)
  @open.push(at)
}

// Says that a problem is as it was, except that it may have noted the matter as possibly its own.
spec fn has_only_noted(problem: Problem, before: Problem, matter: Matter) -> Bool {
  problem.steps == before.steps
    and problem.reference == before.reference
    and if before.fits_by_topic(matter) { problem.fits_by_topic(matter) }
    and every other in problem.placed_elsewhere {
      other == matter or before.placed_elsewhere.has(other)
    }
}

fn note_rivals(edit problems: List<Problem>, rivals: [Size], matter: Matter) {
  proved require every at in rivals { at < problems.size and problems[at].fits_by_topic(matter) }
  proved require every problem in problems { problem.is_ready_for(matter) }

  claim problems.size == old problems.size
  claim every at, problem in problems { has_only_noted(problem, (old problems)[at], matter) }

  for rival in rivals {
    invariant every at, problem in problems { has_only_noted(problem, (old problems)[at], matter) }

    problems[rival].note_possible(matter)
  }
}

// Adds the matter to the problem that it fits best, or starts a problem with it.
fn Lookup.place(edit self, matter: Matter, edit problems: List<Problem>) {
  proved require every problem in problems { problem.is_ready_for(matter) }
  proved require @customer <= matter.contact.customer and @covers(problems)
  proved require splits_no_case(problems)

  claim @customer == matter.contact.customer and @covers(problems)
  claim splits_no_case(problems)
  claim every wanted: Matter {
    problems.sum(problem => times_covered(problem, wanted))
      == (old problems).sum(problem => times_covered(problem, wanted))
        + if wanted == matter { 1 } else { 0 }
  }

  claim every promise: Promise {
    problems.sum(problem => times_promised(problem, promise))
      == (old problems).sum(problem => times_promised(problem, promise))
        + times_made(matter, promise)
  }

  claim every problem in problems {
    every other in problem.placed_elsewhere {
      other == matter or any before in old problems { before.placed_elsewhere.has(other) }
    }
  }

  claim every next: Matter {
    if may_follow(next, matter) and every problem in old problems { problem.is_ready_for(next) } {
      every problem in problems { problem.is_ready_for(next) }
    }
  }

  @advance_to(matter, problems)
  var fits = @best_fits(matter, problems)
  if fits.pop() is some(at) {
    note_rivals(edit problems, fits, matter)
    problems[at].add(matter, fits_others: not fits.is_empty())
    @record(at, problems[at])
  } else {
    at = problems.size
    problems.push(Problem.new(matter))
    @record(at, problems[at])
  }
}

// The key leaves no ties, so the order of the input can't matter. Within a call, matters with a
// reference go first, since they're the ones that can be placed for sure.
fn in_order(take matters: List<Matter>) -> List<Matter> {
  claim is_permutation(result, old matters)
  claim every later in 0..result.size {
    every earlier in 0..later { may_follow(result[later], result[earlier]) }
  }

  matters.sorted_by(
    matter => (
      matter.contact.customer[..],
      matter.contact.at,
      Int(matter.contact.kind),
      matter.contact.id[..],
      matter.reference is none,
      matter.topic.code[..],
      matter.reference else "",
    )
  )
}

// Any order of the rows is threaded in the same order. This relies on the contacts file, which
// refuses a second row with the same contact, topic and case.
pub proof fn order_of_rows_is_ignored(rows: List<Matter>, shuffled: List<Matter>) {
  require is_permutation(rows, shuffled)
  require every one in rows {
    every other in rows {
      if one.contact.id == other.contact.id
          and one.topic.code == other.topic.code
          and one.reference == other.reference {
        one == other
      }
    }
  }

  claim in_order(rows) == in_order(shuffled)
}

// Returns the problems by customer, and then in the order that they began.
pub fn thread(take matters: List<Matter>) -> List<Problem> {
  // No matter or promise is lost, repeated or made up.
  claim every matter: Matter {
    result.sum(problem => times_covered(problem, matter))
      == (old matters).count(each => each == matter)
  }

  claim every promise: Promise {
    result.sum(problem => times_promised(problem, promise))
      == (old matters).sum(matter => times_made(matter, promise))
  }

  claim every problem in result {
    every matter in problem.placed_elsewhere { (old matters).has(matter) }
  }

  claim splits_no_case(result)

  matters = in_order(matters)

  var problems = List<Problem>(), lookup = Lookup {}
  for done, matter in matters {
    invariant every wanted: Matter {
      problems.sum(problem => times_covered(problem, wanted))
        == matters[..done].count(each => each == wanted)
    }

    invariant every promise: Promise {
      problems.sum(problem => times_promised(problem, promise))
        == matters[..done].sum(each => times_made(each, promise))
    }

    invariant every later in done..matters.size {
      every problem in problems { problem.is_ready_for(matters[later]) }
    }

    // A customer's matters are together, so the lookup can forget the cases of those before.
    invariant lookup.covers(problems) and splits_no_case(problems)

    lookup.place(matter, edit problems)
  }

  problems
}
