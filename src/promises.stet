// Marks each callback promise.
import ./courses { Step, has_no_callback, has_spoken_since }
import ./matters { Matter, Promise }
import ./problems { Problem, times_made, times_promised }

pub type Mark = kept | late | broken | pending

// `step` is where in its problem's course the promise was made. `callback` is when the bank next
// reached the customer about that problem, even if that was too late to count.
pub data Marked { promise: Promise, step: Size, callback: Moment?, mark: Mark }

fn mark_for(promise: Promise, callback: Moment?, as_of: Moment) -> Mark {
  if callback is some(at) {
    if at <= promise.due { return :kept }
    if at <= promise.grace_ends { return :late }
  }

  if as_of < promise.grace_ends { :pending } else { :broken }
}

fn is_callback(step: Step, promised_at: Moment) -> Bool {
  step.matter.contact.kind is :outbound and step.matter.contact.at > promised_at
}

spec fn was_called_back(steps: [Step], promised_at: Moment, limit: Moment) -> Bool {
  any step in steps {
    step.matter.contact.kind == :outbound and promised_at < step.matter.contact.at <= limit
  }
}

spec fn is_first_callback(callback: Moment?, steps: [Step], made_in: Matter) -> Bool {
  at = callback else return has_no_callback(made_in, steps)
  at > made_in.contact.at
    and every step in steps {
      not (step.matter.contact.kind is :outbound
        and made_in.contact.at < step.matter.contact.at < at)
    }
    and any step in steps {
      step.matter.contact.kind is :outbound and step.matter.contact.at == at
    }
}

pub spec fn is_marked_rightly(marked: Marked, steps: [Step], as_of: Moment) -> Bool {
  made = steps.get(marked.step) else return false
  in_time = was_called_back(steps, made.matter.contact.at, marked.promise.due)
  in_grace = was_called_back(steps, made.matter.contact.at, marked.promise.grace_ends)
  made.matter.promises.has(marked.promise)
    and is_first_callback(marked.callback, steps, made.matter)
    and match marked.mark {
      :kept => in_time
      :late => in_grace and not in_time
      :broken => not in_grace and marked.promise.grace_ends <= as_of
      :pending => not in_grace and as_of < marked.promise.grace_ends
    }
}

// Returns the problem's promises in the order that they were made. Those on one matter are in the
// order that they're due, and then by id, so that the order of their rows can't matter.
pub fn mark_all(problem: Problem, as_of: Moment) -> List<Marked> {
  claim every promise: Promise {
    result.count(marked => marked.promise == promise) == times_promised(problem, promise)
  }

  claim every marked in result { is_marked_rightly(marked, problem.steps, as_of) }

  steps = problem.steps

  // A later promise never has an earlier callback, so one search serves them all.
  var marks = List<Marked>(), next = 0
  for at, step in steps {
    invariant every promise: Promise {
      marks.count(marked => marked.promise == promise)
        == steps[..at].sum(each => times_made(each.matter, promise))
    }

    invariant every marked in marks { is_marked_rightly(marked, steps, as_of) }

    // The search hasn't passed this step's callback.
    invariant if at < steps.size {
      every passed in 0..next { not is_callback(steps[passed], steps[at].matter.contact.at) }
    }

    while next < steps.size and not is_callback(steps[next], step.matter.contact.at) { next += 1 }

    callback = steps.get(next)?.matter.contact.at
    prove is_first_callback(callback, steps, step.matter)
    made = step.matter.promises.sorted_by(promise => (promise.due, promise.id[..]))
    marks.append(made.map(promise => Marked {
      promise,
      step: at,
      callback,
      mark: mark_for(promise, callback, as_of),
    }))
  }

  marks
}

// Returns true if a promise that was made before this step was broken, and never followed up.
pub fn is_any_dropped(problem: Problem, marks: [Marked], before: Size) -> Bool {
  claim result == any marked in marks {
    marked.step < before
      and marked.mark is :broken
      and not has_spoken_since(problem.steps, marked.promise.due)
  }

  last = problem.steps.last_where(step => step.leads_sure_conversation())
  marks.any(marked => {
    was_followed = last is some(step) and step.matter.contact.at > marked.promise.due
    marked.step < before and marked.mark is :broken and not was_followed
  })
}
