// Sorts matters into problems.
import ./choices { Batch, Choice }
import ./lookups { Lookup }
import ./matters { Matter, Promise }
import ./problems { Problem, may_follow, times_covered, times_made, times_promised }

// Says that no two of a customer's problems have the same case.
pub spec fn splits_no_case(problems: [Problem]) -> Bool {
  every at, one in problems {
    every other_at, other in problems {
      if one.first().contact.customer == other.first().contact.customer
          and one.reference is not none
          and one.reference == other.reference {
        at == other_at
      }
    }
  }
}

// Says that a problem is as it was, except that it may have noted the matter as a tie.
spec fn has_only_noted(problem: Problem, before: Problem, matter: Matter) -> Bool {
  problem.steps == before.steps
    and problem.reference == before.reference
    and if before.fits_by_topic(matter) { problem.fits_by_topic(matter) }
    and every other in problem.tied_elsewhere {
      other == matter or before.tied_elsewhere.has(other)
    }
}

fn note_ties(edit problems: List<Problem>, rivals: [Size], matter: Matter) {
  proved require every at in rivals { at < problems.size and problems[at].fits_by_topic(matter) }
  proved require every problem in problems { problem.is_ready_for(matter) }

  claim problems.size == old problems.size
  claim every at, problem in problems { has_only_noted(problem, (old problems)[at], matter) }

  for rival in rivals {
    invariant every at, problem in problems { has_only_noted(problem, (old problems)[at], matter) }

    problems[rival].note_tie(matter)
  }
}

// Says that the problems have gained just these matters, and are ready for any that may follow
// them.
spec fn has_added(problems: [Problem], before: [Problem], added: [Matter]) -> Bool {
  every matter: Matter {
    problems.sum(problem => times_covered(problem, matter))
      == before.sum(problem => times_covered(problem, matter)) + added.count(each => each == matter)
  }
    and every promise: Promise {
      problems.sum(problem => times_promised(problem, promise))
        == before.sum(problem => times_promised(problem, promise))
          + added.sum(matter => times_made(matter, promise))
    }
    and every problem in problems {
      every matter in problem.tied_elsewhere {
        added.has(matter) or any earlier in before { earlier.tied_elsewhere.has(matter) }
      }
    }
    and every next: Matter {
      if every matter in added { may_follow(next, matter) }
          and every problem in before { problem.is_ready_for(next) } {
        every problem in problems { problem.is_ready_for(next) }
      }
    }
}

// Adds the matter to the problem that it fits best, or starts a problem with it.
fn place(matter: Matter, edit batch: Batch, edit lookup: Lookup, edit problems: List<Problem>) {
  proved require every problem in problems { problem.is_ready_for(matter) }
  proved require lookup.customer <= matter.contact.customer and lookup.covers(problems)
  proved require splits_no_case(problems)

  claim lookup.customer == matter.contact.customer and lookup.covers(problems)
  claim splits_no_case(problems)
  claim has_added(problems, old problems, [matter])

  lookup.advance_to(matter, problems)
  chosen = choices.choose(matter, edit batch, lookup, problems)
  if chosen is some(Choice { at, placing, rivals }) {
    note_ties(edit problems, rivals, matter)
    problems[at].add(matter, placing.is_tied)
    lookup.record(at, problems[at])

    // The other problems keep their courses and cases, since a rival only notes the matter.
    prove every other, problem in problems {
      problem.first() == (old problems)[other].first()
        and if other != at { has_only_noted(problem, (old problems)[other], matter) }
    }
  } else {
    at = problems.size
    problems.push(Problem.new(matter))
    lookup.record(at, problems[at])
  }
}

fn place_batch(matters: [Matter], edit lookup: Lookup, edit problems: List<Problem>) {
  proved require every one in matters {
    every other in matters { is_same_batch(one, other) }
  }

  proved require every matter in matters {
    lookup.customer <= matter.contact.customer
      and every problem in problems { problem.is_ready_for(matter) }
  }

  proved require lookup.covers(problems) and splits_no_case(problems)

  claim every matter in matters { lookup.customer == matter.contact.customer }
  claim lookup.covers(problems) and splits_no_case(problems)
  claim has_added(problems, old problems, matters)

  in_turn = choices.surest_first(matters, lookup, problems)
  var batch = Batch(matters)
  for done, matter in in_turn {
    // The lookup knows each case as soon as it's placed, so the batch's next matter can't split it.
    invariant lookup.covers(problems) and splits_no_case(problems)
    invariant has_added(problems, old problems, in_turn[..done])

    place(matter, edit batch, edit lookup, edit problems)
  }
}

// A call's matters are placed in two batches: those that have a case, and then those that don't.
fn is_same_batch(one: Matter, other: Matter) -> Bool {
  one.contact == other.contact and (one.reference is none) == (other.reference is none)
}

fn first_batch(matters: [Matter]) -> [Matter] {
  end = matters.find_where(matter => not is_same_batch(matter, matters[0])) else matters.size
  matters[..end]
}

// No two matters have the same key, so the order of the input can't matter. Within a call, matters
// with a reference go first, since they're the ones that can be placed for sure.
fn in_order(take matters: List<Matter>) -> List<Matter> {
  claim is_permutation(result, old matters)
  claim every later in 0..result.size {
    every earlier in 0..later { may_follow(result[later], result[earlier]) }
  }

  matters.sorted_by(
    matter => (
      matter.contact.customer[..],
      matter.contact.at,
      Int(matter.contact.kind),
      matter.contact.id[..],
      matter.reference is none,
      matter.topic.code[..],
      matter.reference else "",
    )
  )
}

// Any order of the rows gives the same problems. This relies on the contacts file, which
// refuses a second row with the same contact, topic and case.
pub proof fn order_of_rows_is_ignored(rows: List<Matter>, shuffled: List<Matter>) {
  require is_permutation(rows, shuffled)
  require every one in rows {
    every other in rows {
      if one.contact.id == other.contact.id
          and one.topic.code == other.topic.code
          and one.reference == other.reference {
        one == other
      }
    }
  }

  claim in_order(rows) == in_order(shuffled)
  claim identical(thread(rows), thread(shuffled))
}

// Returns the problems by customer, and then in the order that they began.
pub fn thread(take matters: List<Matter>) -> List<Problem> {
  // No matter or promise is lost, repeated or made up.
  claim every matter: Matter {
    result.sum(problem => times_covered(problem, matter))
      == (old matters).count(each => each == matter)
  }

  claim every promise: Promise {
    result.sum(problem => times_promised(problem, promise))
      == (old matters).sum(matter => times_made(matter, promise))
  }

  claim every problem in result {
    every matter in problem.tied_elsewhere { (old matters).has(matter) }
  }

  claim splits_no_case(result)

  thread_sorted(in_order(matters))
}

fn thread_sorted(matters: [Matter]) -> List<Problem> {
  proved require every later in 0..matters.size {
    every earlier in 0..later { may_follow(matters[later], matters[earlier]) }
  }

  claim has_added(result, [], matters) and splits_no_case(result)

  var problems = List<Problem>(), lookup = Lookup(), done = 0
  while done < matters.size {
    // The problems have just the matters that are done.
    invariant every wanted: Matter {
      problems.sum(problem => times_covered(problem, wanted))
        == matters[..done].count(each => each == wanted)
    }

    // The same goes for their promises.
    invariant every promise: Promise {
      problems.sum(problem => times_promised(problem, promise))
        == matters[..done].sum(each => times_made(each, promise))
    }

    // Every tie that a problem has noted is one of the log's matters.
    invariant every problem in problems {
      every matter in problem.tied_elsewhere { matters.has(matter) }
    }

    // Only a batch is reordered, so every matter after it can still be added.
    invariant every later in done..matters.size {
      every problem in problems { problem.is_ready_for(matters[later]) }
    }

    // A customer's matters are together, so the lookup can forget the cases of those before.
    invariant lookup.covers(problems) and splits_no_case(problems)

    batch = first_batch(matters[done..])
    place_batch(batch, edit lookup, edit problems)
    done += batch.size
  }

  problems
}
