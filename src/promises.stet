// Marks each callback promise.
import ./matters { Promise }
import ./problems { Problem, Step }

pub type Mark = kept | late | broken | pending

// `step` is where in its problem's course the promise was made. `callback` is when the bank next
// reached the customer about that problem, even if that was too late to count.
pub data Marked { promise: Promise, step: Size, callback: Moment?, mark: Mark }

fn mark_for(promise: Promise, callback: Moment?, as_of: Moment) -> Mark {
  if callback is some(at) {
    if at <= promise.due { return :kept }
    if at <= promise.grace_ends { return :late }
  }

  if as_of < promise.grace_ends { :pending } else { :broken }
}

fn is_callback(step: Step, promised_at: Moment) -> Bool {
  step.matter.contact.kind is :outbound and step.matter.contact.at > promised_at
}

// Returns the problem's promises in the order that they were made.
pub fn mark_all(problem: Problem, as_of: Moment) -> List<Marked> {
  steps = problem.steps

  // A later promise never has an earlier callback, so one search serves them all.
  var marks = List<Marked>(), next = 0
  for at, step in steps {
    while next < steps.size and not is_callback(steps[next], step.matter.contact.at) { next += 1 }
    callback = steps.get(next)?.matter.contact.at
    marks.append(step.matter.promises.map(promise => Marked {
      promise,
      step: at,
      callback,
      mark: mark_for(promise, callback, as_of),
    }))
  }

  marks
}
