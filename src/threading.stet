// Sorts matters into problems.
import ./matters { Matter, Promise }
import ./problems { Problem, may_follow, times_covered, times_made, times_promised }

// Where to look for the current customer's problems, as positions in the list of all problems.
// `open` has those whose quiet period may still be running, with the latest to be added to last.
type Lookup { customer: Text = "", by_case: Map<Text, Size> = Map(), open: List<Size> = [] }

// Says that the lookup has reached every problem's customer, and has all the current one's cases.
spec fn Lookup.covers(self, problems: [Problem]) -> Bool {
  every at, problem in problems {
    problem.first().contact.customer <= @customer
      and if problem.first().contact.customer == @customer and problem.reference is some(case) {
        @by_case.get(case) == at
      }
  }
}

// Says that no two of a customer's problems have the same case.
pub spec fn splits_no_case(problems: [Problem]) -> Bool {
  every at, one in problems {
    every other_at, other in problems {
      if one.first().contact.customer == other.first().contact.customer
          and one.reference is not none
          and one.reference == other.reference {
        at == other_at
      }
    }
  }
}

// Forgets the problems that neither this matter nor a later one can join by topic.
fn Lookup.advance_to(edit self, matter: Matter, problems: [Problem]) {
  if matter.contact.customer != @customer { self = Lookup { customer: matter.contact.customer } }
  @open.retain(at => matter.contact.at <= problems[at].quiet_ends())
}

// Says how strongly a matter points to a problem that it fits by topic.
fn closeness(problem: Problem, matter: Matter) -> Int {
  is_awaited = matter.contact.kind is not :inbound and problem.awaits_callback()
  (if problem.shares_topic(matter) { 2 } else { 0 }) + (if is_awaited { 1 } else { 0 })
}

// The one that was last added to is last.
fn Lookup.closest_by_topic(self, matter: Matter, problems: [Problem]) -> List<Size> {
  claim every at in result { at < problems.size and problems[at].fits_by_topic(matter) }

  fits = @open.filter(at => problems[at].fits_by_topic(matter))
  best = fits.map(at => closeness(problems[at], matter)).max()
  fits.filter(at => closeness(problems[at], matter) == best)
}

// A case belongs to one problem, so a new case's matters share their ties. Returns the problems
// that they fit best. If one points only to problems that share more than a catch-all topic with
// it, those that share no more give way.
fn Lookup.closest_to_case(
  self,
  matter: Matter,
  batch: [Matter],
  problems: [Problem],
) -> List<Size> {
  var closest = List<Size>(), is_firm = false
  for other in batch {
    if other.reference != matter.reference { continue }
    fits = @closest_by_topic(other, problems)
    if fits.size > 0 and not fits.any(at => problems[at].has_only_catch_alls()) { is_firm = true }
    closest.extend(fits)
  }

  if is_firm { closest.retain(at => not problems[at].has_only_catch_alls()) }
  closest
}

// How a matter would be placed, in the order that a batch is taken. One that's giving way leaves it
// to another of its case's matters to say where the case goes.
type Placing = by_case | by_topic | by_guess | giving_way | as_new

// `at` is the problem that a matter would join, and `rivals` are the others that it fits as well.
data Choice { at: Size, rivals: List<Size>, placing: Placing }

// Returns none if the matter fits no problem.
fn Lookup.choose(self, matter: Matter, batch: [Matter], problems: [Problem]) -> Choice? {
  claim if result is some(choice) {
    choice.at < problems.size
      and (problems[choice.at].shares_case(matter) or problems[choice.at].fits_by_topic(matter))
      and every at in choice.rivals { at < problems.size and problems[at].fits_by_topic(matter) }
  }

  if matter.reference is some(reference)
      and @by_case.get(reference) is some(at)
      and problems[at].shares_case(matter) {
    // A case that this very call opened by a guess doesn't rule the other problems out.
    rivals = if problems[at].has_guessed_call(matter) {
      @closest_by_topic(matter, problems)
    } else {
      []
    }

    return Choice { at, rivals, placing: :by_case }
  }

  fits = @closest_by_topic(matter, problems)
  last = try fits.last()
  tied = if matter.reference is none {
    copy fits
  } else {
    @closest_to_case(matter, batch, problems)
  }

  likeliest = fits.last_where(at => tied.has(at))
  at = likeliest else last
  placing: Placing = if likeliest is none {
    :giving_way
  } else if tied.all(other => other == at) {
    :by_topic
  } else {
    :by_guess
  }

  Choice { at, rivals: fits.filter(other => other != at), placing }
}

// The first of a call's matters to be placed decides where a new case goes, and whether the call is
// a guess. So the one that says most about an earlier problem has to go first.
fn Lookup.surest_first(self, batch: [Matter], problems: [Problem]) -> List<Matter> {
  claim is_permutation(result, batch)

  batch.sorted_by(matter => @rank(matter, batch, problems))
}

// The lowest rank has the surest placing, then the closest problem, and for a guess then the
// problem that was last added to.
fn Lookup.rank(self, matter: Matter, batch: [Matter], problems: [Problem]) -> (Int, Int, Int) {
  choice = @choose(matter, batch, problems) else return (Int(Placing.as_new), 0, 0)
  if choice.placing is :by_case { return (Int(choice.placing), 0, 0) }

  distance = -closeness(problems[choice.at], matter)
  if choice.placing is :by_topic { return (Int(choice.placing), distance, 0) }

  recency = @open.find(choice.at) else panic("only an open problem fits by topic")
  (Int(choice.placing), distance, -recency)
}

fn Lookup.record(edit self, at: Size, problem: Problem) {
  if problem.reference is some(reference) { @by_case[reference] = at }
  @open.retain(other => other != at)
  @open.push(at)
}

// Says that a problem is as it was, except that it may have noted the matter as possibly its own.
spec fn has_only_noted(problem: Problem, before: Problem, matter: Matter) -> Bool {
  problem.steps == before.steps
    and problem.reference == before.reference
    and if before.fits_by_topic(matter) { problem.fits_by_topic(matter) }
    and every other in problem.placed_elsewhere {
      other == matter or before.placed_elsewhere.has(other)
    }
}

fn note_rivals(edit problems: List<Problem>, rivals: [Size], matter: Matter) {
  proved require every at in rivals { at < problems.size and problems[at].fits_by_topic(matter) }
  proved require every problem in problems { problem.is_ready_for(matter) }

  claim problems.size == old problems.size
  claim every at, problem in problems { has_only_noted(problem, (old problems)[at], matter) }

  for rival in rivals {
    invariant every at, problem in problems { has_only_noted(problem, (old problems)[at], matter) }

    problems[rival].note_possible(matter)
  }
}

// Says that the problems have gained just these matters, and are ready for any that may follow
// them.
spec fn has_added(problems: [Problem], before: [Problem], added: [Matter]) -> Bool {
  every matter: Matter {
    problems.sum(problem => times_covered(problem, matter))
      == before.sum(problem => times_covered(problem, matter)) + added.count(each => each == matter)
  }
    and every promise: Promise {
      problems.sum(problem => times_promised(problem, promise))
        == before.sum(problem => times_promised(problem, promise))
          + added.sum(matter => times_made(matter, promise))
    }
    and every problem in problems {
      every matter in problem.placed_elsewhere {
        added.has(matter) or any earlier in before { earlier.placed_elsewhere.has(matter) }
      }
    }
    and every next: Matter {
      if every matter in added { may_follow(next, matter) }
          and every problem in before { problem.is_ready_for(next) } {
        every problem in problems { problem.is_ready_for(next) }
      }
    }
}

// Adds the matter to the problem that it fits best, or starts a problem with it.
fn Lookup.place(edit self, matter: Matter, batch: [Matter], edit problems: List<Problem>) {
  proved require every problem in problems { problem.is_ready_for(matter) }
  proved require @customer <= matter.contact.customer and @covers(problems)
  proved require splits_no_case(problems)

  claim @customer == matter.contact.customer and @covers(problems)
  claim splits_no_case(problems)
  claim has_added(problems, old problems, [matter])

  @advance_to(matter, problems)
  if @choose(matter, batch, problems) is some(Choice { at, rivals, placing }) {
    note_rivals(edit problems, rivals, matter)
    problems[at].add(matter, fits_others: placing is :by_guess | :giving_way)
    @record(at, problems[at])
  } else {
    at = problems.size
    problems.push(Problem.new(matter))
    @record(at, problems[at])
  }
}

fn Lookup.place_batch(edit self, batch: [Matter], edit problems: List<Problem>) {
  proved require every one in batch {
    every other in batch { is_same_batch(one, other) }
  }

  proved require every matter in batch {
    @customer <= matter.contact.customer
      and every problem in problems { problem.is_ready_for(matter) }
  }

  proved require @covers(problems) and splits_no_case(problems)

  claim every matter in batch { @customer == matter.contact.customer }
  claim @covers(problems) and splits_no_case(problems)
  claim has_added(problems, old problems, batch)

  in_turn = @surest_first(batch, problems)
  for done, matter in in_turn {
    invariant @covers(problems) and splits_no_case(problems)
    invariant has_added(problems, old problems, in_turn[..done])

    @place(matter, batch, edit problems)
  }
}

// A call's matters are placed in two batches: those that have a case, and then those that don't.
fn is_same_batch(one: Matter, other: Matter) -> Bool {
  one.contact == other.contact and (one.reference is none) == (other.reference is none)
}

fn first_batch(matters: [Matter]) -> [Matter] {
  end = matters.find_where(matter => not is_same_batch(matter, matters[0])) else matters.size
  matters[..end]
}

// The key leaves no ties, so the order of the input can't matter. Within a call, matters with a
// reference go first, since they're the ones that can be placed for sure.
fn in_order(take matters: List<Matter>) -> List<Matter> {
  claim is_permutation(result, old matters)
  claim every later in 0..result.size {
    every earlier in 0..later { may_follow(result[later], result[earlier]) }
  }

  matters.sorted_by(
    matter => (
      matter.contact.customer[..],
      matter.contact.at,
      Int(matter.contact.kind),
      matter.contact.id[..],
      matter.reference is none,
      matter.topic.code[..],
      matter.reference else "",
    )
  )
}

// Any order of the rows gives the same problems. This relies on the contacts file, which
// refuses a second row with the same contact, topic and case.
pub proof fn order_of_rows_is_ignored(rows: List<Matter>, shuffled: List<Matter>) {
  require is_permutation(rows, shuffled)
  require every one in rows {
    every other in rows {
      if one.contact.id == other.contact.id
          and one.topic.code == other.topic.code
          and one.reference == other.reference {
        one == other
      }
    }
  }

  claim in_order(rows) == in_order(shuffled)
  claim identical(thread(rows), thread(shuffled))
}

// Returns the problems by customer, and then in the order that they began.
pub fn thread(take matters: List<Matter>) -> List<Problem> {
  // No matter or promise is lost, repeated or made up.
  claim every matter: Matter {
    result.sum(problem => times_covered(problem, matter))
      == (old matters).count(each => each == matter)
  }

  claim every promise: Promise {
    result.sum(problem => times_promised(problem, promise))
      == (old matters).sum(matter => times_made(matter, promise))
  }

  claim every problem in result {
    every matter in problem.placed_elsewhere { (old matters).has(matter) }
  }

  claim splits_no_case(result)

  thread_sorted(in_order(matters))
}

fn thread_sorted(matters: [Matter]) -> List<Problem> {
  proved require every later in 0..matters.size {
    every earlier in 0..later { may_follow(matters[later], matters[earlier]) }
  }

  claim has_added(result, [], matters) and splits_no_case(result)

  var problems = List<Problem>(), lookup = Lookup {}, done = 0
  while done < matters.size {
    invariant every wanted: Matter {
      problems.sum(problem => times_covered(problem, wanted))
        == matters[..done].count(each => each == wanted)
    }

    invariant every promise: Promise {
      problems.sum(problem => times_promised(problem, promise))
        == matters[..done].sum(each => times_made(each, promise))
    }

    // Only a batch is reordered, so every matter after it can still be added.
    invariant every later in done..matters.size {
      every problem in problems { problem.is_ready_for(matters[later]) }
    }

    // A customer's matters are together, so the lookup can forget the cases of those before.
    invariant lookup.covers(problems) and splits_no_case(problems)

    batch = first_batch(matters[done..])
    lookup.place_batch(batch, edit problems)
    done += batch.size
  }

  problems
}
