// Sorts matters into problems.
import ./matters { Matter, Promise }
import ./problems { Problem, may_follow, times_covered, times_made, times_promised }
import ./tallies { by_topic }
import ./ties { Tie }

// Where to look for the current customer's problems, as positions in the list of all problems.
// `open` has those whose quiet period may still be running, with the latest to be added to last.
type Lookup { customer: Text = "", by_case: Map<Text, Size> = Map(), open: List<Size> = [] }

// Says that the lookup has reached every problem's customer, and has all the current one's cases.
spec fn Lookup.covers(self, problems: [Problem]) -> Bool {
  every at, problem in problems {
    problem.first().contact.customer <= @customer
      and if problem.first().contact.customer == @customer and problem.reference is some(case) {
        @by_case.get(case) == at
      }
  }
}

// Says that no two of a customer's problems have the same case.
pub spec fn splits_no_case(problems: [Problem]) -> Bool {
  every at, one in problems {
    every other_at, other in problems {
      if one.first().contact.customer == other.first().contact.customer
          and one.reference is not none
          and one.reference == other.reference {
        at == other_at
      }
    }
  }
}

// Forgets the problems that neither this matter nor a later one can join by topic.
fn Lookup.advance_to(edit self, matter: Matter, problems: [Problem]) {
  if matter.contact.customer != @customer { self = Lookup { customer: matter.contact.customer } }
  @open.retain(at => matter.contact.at <= problems[at].quiet_ends())
}

// Returns the problem whose case the matter quotes.
fn Lookup.find_case(self, matter: Matter, problems: [Problem]) -> Size? {
  at = try @by_case.get(try matter.reference)
  if problems[at].shares_case(matter) { at } else { none }
}

// Says how strongly a matter points to a problem that it fits by topic.
fn closeness(problem: Problem, matter: Matter) -> Int {
  is_awaited = matter.contact.kind is not :inbound and problem.awaits_callback()
  (if problem.shares_topic(matter) { 2 } else { 0 }) + (if is_awaited { 1 } else { 0 })
}

// The one that was last added to is last.
fn Lookup.closest_by_topic(self, matter: Matter, problems: [Problem]) -> List<Size> {
  claim every at in result { at < problems.size and problems[at].fits_by_topic(matter) }
  claim if matter.contact.kind is :inbound and matter.topic.family == "*" {
    every at in @open {
      if at < problems.size and problems[at].fits_by_topic(matter) { result.has(at) }
    }
  }

  fits = @open.filter(at => problems[at].fits_by_topic(matter))
  best = fits.map(at => closeness(problems[at], matter)).max()
  fits.filter(at => closeness(problems[at], matter) == best)
}

// A case belongs to one problem, so a new case's matters share their ties. Returns the problems
// that they fit best. If one points only to problems that share more than a catch-all topic with
// it, those that share no more give way.
fn Lookup.closest_to_case(
  self,
  matter: Matter,
  batch: [Matter],
  problems: [Problem],
) -> List<Size> {
  var closest = Set<Size>(), is_firm = false
  for other in batch {
    if other.reference != matter.reference { continue }
    fits = @closest_by_topic(other, problems)
    if fits.size > 0 and not fits.any(at => problems[at].has_only_catch_alls()) { is_firm = true }
    closest.extend(fits)
  }

  if is_firm { closest.retain(at => not problems[at].has_only_catch_alls()) }
  closest.keys()
}

// How a matter would be placed, in the order that a batch is taken. One that's giving way leaves it
// to another of its case's matters to say where the case goes.
type Placing = by_case | by_topic | tied | giving_way | as_new

// `at` is the problem that a matter would join, and `rivals` are the others that it fits as well.
data Choice { at: Size, rivals: List<Size>, placing: Placing }

// Returns none if the matter fits no problem. `ties` keeps each new case's tie, as the first of its
// matters found it.
fn Lookup.choose(
  self,
  matter: Matter,
  batch: [Matter],
  edit ties: Map<Text, Tie>,
  problems: [Problem],
) -> Choice? {
  claim if result is some(choice) {
    choice.at < problems.size
      and (problems[choice.at].shares_case(matter) or problems[choice.at].fits_by_topic(matter))
      and every at in choice.rivals { at < problems.size and problems[at].fits_by_topic(matter) }
  }

  // A customer's chase with no case is a guess if it fits two open problems, and leaves out none.
  claim if matter.contact.kind is :inbound
      and matter.topic.family == "*"
      and matter.reference is none {
    every at in @open {
      if at < problems.size and problems[at].fits_by_topic(matter) {
        result is some(choice)
          and (choice.at == at or (choice.placing is :tied and choice.rivals.has(at)))
      }
    }
  }

  // A case that this very call opened by a guess doesn't rule the other problems out.
  quoted = @find_case(matter, problems)
  if quoted is some(at) and not problems[at].has_guessed_call(matter) {
    return Choice { at, rivals: [], placing: :by_case }
  }

  fits = @closest_by_topic(matter, problems)
  last = try (quoted else fits.last())
  call = matter.contact.value
  tie = if matter.reference is some(case) {
    copy ties.get_or_insert_by(
      case,
      () => Tie(@closest_to_case(matter, batch, problems), call, problems),
    )
  } else {
    Tie(fits, call, problems)
  }

  preferred =
    quoted else fits.last_where(at => tie.prefers(problems[at], call) and tie.among.has(at))
  at = preferred else last
  placing: Placing = if quoted is not none {
    :by_case
  } else if preferred is none {
    :giving_way
  } else if tie.among.all(other => other == at or tie.passes_over(problems[other], call)) {
    :by_topic
  } else {
    :tied
  }

  rivals = fits.filter(other => other != at and not tie.passes_over(problems[other], call))
  Choice { at, rivals, placing }
}

// The first of a call's matters to be placed decides where a new case goes, and whether the call is
// a guess. So the one that says most about an earlier problem has to go first.
fn Lookup.surest_first(self, batch: [Matter], problems: [Problem]) -> List<Matter> {
  claim is_permutation(result, batch)

  var ties = Map<Text, Tie>()
  batch.sorted_by(matter => @rank(matter, @choose(matter, batch, edit ties, problems), problems))
}

// The lowest rank has the surest placing, then the closest problem, and for a guess then the
// problem that was last added to.
fn Lookup.rank(self, matter: Matter, chosen: Choice?, problems: [Problem]) -> (Int, Int, Int) {
  choice = chosen else return (Int(Placing.as_new), 0, 0)
  if choice.placing is :by_case { return (Int(choice.placing), 0, 0) }

  distance = -closeness(problems[choice.at], matter)
  if choice.placing is :by_topic { return (Int(choice.placing), distance, 0) }

  recency = @open.find(choice.at) else panic("only an open problem fits by topic")
  (Int(choice.placing), distance, -recency)
}

fn Lookup.record(edit self, at: Size, problem: Problem) {
  if problem.reference is some(reference) { @by_case[reference] = at }
  @open.retain(other => other != at)
  @open.push(at)
}

// Says that a problem is as it was, except that it may have noted the matter as a tie.
spec fn has_only_noted(problem: Problem, before: Problem, matter: Matter) -> Bool {
  problem.steps == before.steps
    and problem.reference == before.reference
    and if before.fits_by_topic(matter) { problem.fits_by_topic(matter) }
    and every other in problem.tied_elsewhere {
      other == matter or before.tied_elsewhere.has(other)
    }
}

fn note_ties(edit problems: List<Problem>, rivals: [Size], matter: Matter) {
  proved require every at in rivals { at < problems.size and problems[at].fits_by_topic(matter) }
  proved require every problem in problems { problem.is_ready_for(matter) }

  claim problems.size == old problems.size
  claim every at, problem in problems { has_only_noted(problem, (old problems)[at], matter) }

  for rival in rivals {
    invariant every at, problem in problems { has_only_noted(problem, (old problems)[at], matter) }

    problems[rival].note_tie(matter)
  }
}

// Says that the problems have gained just these matters, and are ready for any that may follow
// them.
spec fn has_added(problems: [Problem], before: [Problem], added: [Matter]) -> Bool {
  every matter: Matter {
    problems.sum(problem => times_covered(problem, matter))
      == before.sum(problem => times_covered(problem, matter)) + added.count(each => each == matter)
  }
    and every promise: Promise {
      problems.sum(problem => times_promised(problem, promise))
        == before.sum(problem => times_promised(problem, promise))
          + added.sum(matter => times_made(matter, promise))
    }
    and every problem in problems {
      every matter in problem.tied_elsewhere {
        added.has(matter) or any earlier in before { earlier.tied_elsewhere.has(matter) }
      }
    }
    and every next: Matter {
      if every matter in added { may_follow(next, matter) }
          and every problem in before { problem.is_ready_for(next) } {
        every problem in problems { problem.is_ready_for(next) }
      }
    }
}

// Adds the matter to the problem that it fits best, or starts a problem with it.
fn Lookup.place(
  edit self,
  matter: Matter,
  batch: [Matter],
  edit ties: Map<Text, Tie>,
  edit problems: List<Problem>,
) {
  proved require every problem in problems { problem.is_ready_for(matter) }
  proved require @customer <= matter.contact.customer and @covers(problems)
  proved require splits_no_case(problems)

  claim @customer == matter.contact.customer and @covers(problems)
  claim splits_no_case(problems)
  claim has_added(problems, old problems, [matter])

  @advance_to(matter, problems)
  if @choose(matter, batch, edit ties, problems) is some(Choice { at, rivals, placing }) {
    note_ties(edit problems, rivals, matter)
    problems[at].add(matter, is_tied: placing is :tied | :giving_way)
    @record(at, problems[at])

    // The other problems keep their courses and cases, since a rival only notes the matter.
    prove every other, problem in problems {
      problem.first() == (old problems)[other].first()
        and if other != at { has_only_noted(problem, (old problems)[other], matter) }
    }
  } else {
    at = problems.size
    problems.push(Problem.new(matter))
    @record(at, problems[at])
  }
}

fn Lookup.place_batch(edit self, batch: [Matter], edit problems: List<Problem>) {
  proved require every one in batch {
    every other in batch { is_same_batch(one, other) }
  }

  proved require every matter in batch {
    @customer <= matter.contact.customer
      and every problem in problems { problem.is_ready_for(matter) }
  }

  proved require @covers(problems) and splits_no_case(problems)

  claim every matter in batch { @customer == matter.contact.customer }
  claim @covers(problems) and splits_no_case(problems)
  claim has_added(problems, old problems, batch)

  in_turn = @surest_first(batch, problems)
  var ties = Map<Text, Tie>()
  for done, matter in in_turn {
    // The lookup knows each case as soon as it's placed, so the batch's next matter can't split it.
    invariant @covers(problems) and splits_no_case(problems)
    invariant has_added(problems, old problems, in_turn[..done])

    @place(matter, batch, edit ties, edit problems)
  }
}

// A call's matters are placed in two batches: those that have a case, and then those that don't.
fn is_same_batch(one: Matter, other: Matter) -> Bool {
  one.contact == other.contact and (one.reference is none) == (other.reference is none)
}

fn first_batch(matters: [Matter]) -> [Matter] {
  end = matters.find_where(matter => not is_same_batch(matter, matters[0])) else matters.size
  matters[..end]
}

// The key leaves no ties, so the order of the input can't matter. Within a call, matters with a
// reference go first, since they're the ones that can be placed for sure.
fn in_order(take matters: List<Matter>) -> List<Matter> {
  claim is_permutation(result, old matters)
  claim every later in 0..result.size {
    every earlier in 0..later { may_follow(result[later], result[earlier]) }
  }

  matters.sorted_by(
    matter => (
      matter.contact.customer[..],
      matter.contact.at,
      Int(matter.contact.kind),
      matter.contact.id[..],
      matter.reference is none,
      matter.topic.code[..],
      matter.reference else "",
    )
  )
}

// Any order of the rows gives the same problems. This relies on the contacts file, which
// refuses a second row with the same contact, topic and case.
pub proof fn order_of_rows_is_ignored(rows: List<Matter>, shuffled: List<Matter>) {
  require is_permutation(rows, shuffled)
  require every one in rows {
    every other in rows {
      if one.contact.id == other.contact.id
          and one.topic.code == other.topic.code
          and one.reference == other.reference {
        one == other
      }
    }
  }

  claim in_order(rows) == in_order(shuffled)
  claim identical(thread(rows), thread(shuffled))
}

// Returns the problems by customer, and then in the order that they began.
pub fn thread(take matters: List<Matter>) -> List<Problem> {
  // No matter or promise is lost, repeated or made up.
  claim every matter: Matter {
    result.sum(problem => times_covered(problem, matter))
      == (old matters).count(each => each == matter)
  }

  claim every promise: Promise {
    result.sum(problem => times_promised(problem, promise))
      == (old matters).sum(matter => times_made(matter, promise))
  }

  claim every problem in result {
    every matter in problem.tied_elsewhere { (old matters).has(matter) }
  }

  claim splits_no_case(result)

  thread_sorted(in_order(matters))
}

fn thread_sorted(matters: [Matter]) -> List<Problem> {
  proved require every later in 0..matters.size {
    every earlier in 0..later { may_follow(matters[later], matters[earlier]) }
  }

  claim has_added(result, [], matters) and splits_no_case(result)

  var problems = List<Problem>(), lookup = Lookup {}, done = 0
  while done < matters.size {
    // The problems have just the matters that are done.
    invariant every wanted: Matter {
      problems.sum(problem => times_covered(problem, wanted))
        == matters[..done].count(each => each == wanted)
    }

    // The same goes for their promises.
    invariant every promise: Promise {
      problems.sum(problem => times_promised(problem, promise))
        == matters[..done].sum(each => times_made(each, promise))
    }

    // Every tie that a problem has noted is one of the log's matters.
    invariant every problem in problems {
      every matter in problem.tied_elsewhere { matters.has(matter) }
    }

    // Only a batch is reordered, so every matter after it can still be added.
    invariant every later in done..matters.size {
      every problem in problems { problem.is_ready_for(matters[later]) }
    }

    // A customer's matters are together, so the lookup can forget the cases of those before.
    invariant lookup.covers(problems) and splits_no_case(problems)

    batch = first_batch(matters[done..])
    lookup.place_batch(batch, edit problems)
    done += batch.size
  }

  problems
}
