// How long a problem's contacts and promises hold it open.
import ./courses { Step, has_no_callback, is_sure_matter }
import ./matters { Matter, Promise }

// `contacts_end` is when the last of the contacts' quiet periods ends. `promises_end` is the same
// for the promises that have had no callback, if there are any.
pub type QuietPeriod { contacts_end: Moment, promises_end: Moment? }

pub fn QuietPeriod.new(matter: Matter) -> QuietPeriod {
  QuietPeriod {
    contacts_end: matter.contact.at + matter.topic.quiet,
    promises_end: with_promises(none, matter),
  }
}

pub fn QuietPeriod.end(self) -> Moment { max(@contacts_end, @promises_end else @contacts_end) }

// Extends the period for the matter's contact, but not for its promises.
pub fn QuietPeriod.add_contact(edit self, matter: Matter) {
  @contacts_end = max(@contacts_end, matter.contact.at + matter.topic.quiet)
}

pub fn QuietPeriod.add(edit self, matter: Matter) {
  @add_contact(matter)
  @promises_end = with_promises(@promises_end, matter)
}

// Promises stop holding a problem open once they've had a callback.
pub fn QuietPeriod.release_promises(edit self) { @promises_end = none }

// A promise's quiet period starts when it's due, and lasts at least as long as its grace.
fn with_promises(quiet_end: Moment?, matter: Matter) -> Moment? {
  claim if quiet_end is some(before) { result is some(end) and before <= end }
  claim every promise in matter.promises {
    result is some(end) and quiet_end_of(promise, matter) <= end
  }

  claim result == quiet_end
    or any promise in matter.promises { result == quiet_end_of(promise, matter) }

  var latest = quiet_end
  for promise in matter.promises {
    end = max(promise.due + matter.topic.quiet, promise.grace_ends)
    latest = max(latest else end, end)
  }

  latest
}

// ## For claims

pub spec fn QuietPeriod.has_promises(self) -> Bool { @promises_end is not none }

pub spec fn quiet_end_of(promise: Promise, made_in: Matter) -> Moment {
  max(promise.due + made_in.topic.quiet, promise.grace_ends)
}

// Says that the period lasts as long as that of each contact, waiting promise and tie.
pub spec fn QuietPeriod.covers(self, steps: [Step], tied_elsewhere: [Matter]) -> Bool {
  every step in steps {
    step.matter.contact.at + step.matter.topic.quiet <= @contacts_end
  }
    and every step in steps {
      if has_no_callback(step.matter, steps) {
        every promise in step.matter.promises {
          @promises_end is some(end) and quiet_end_of(promise, step.matter) <= end
        }
      }
    }
    and every matter in tied_elsewhere { matter.contact.at + matter.topic.quiet <= @contacts_end }
}

// Says that nothing but a contact, a waiting promise or a tie has extended the period.
pub spec fn QuietPeriod.comes_from(self, steps: [Step], tied_elsewhere: [Matter]) -> Bool {
  (any step in steps {
    step.matter.contact.at + step.matter.topic.quiet == @contacts_end
  } or any matter in tied_elsewhere { matter.contact.at + matter.topic.quiet == @contacts_end })
    and if @promises_end is some(end) {
      any step in steps {
        has_no_callback(step.matter, steps)
          and any promise in step.matter.promises { quiet_end_of(promise, step.matter) == end }
      }
    }
}

// Says that nothing but a sure matter or its waiting promise has extended the period.
pub spec fn QuietPeriod.comes_from_sure_matters(self, steps: [Step]) -> Bool {
  any step in steps {
    is_sure_matter(step) and step.matter.contact.at + step.matter.topic.quiet == @contacts_end
  }
    and if @promises_end is some(end) {
      any step in steps {
        is_sure_matter(step)
          and has_no_callback(step.matter, steps)
          and any promise in step.matter.promises { quiet_end_of(promise, step.matter) == end }
      }
    }
}

// That still holds after a step that's no new callback for the period's promises.
pub proof fn stays_sure(period: QuietPeriod, steps: [Step], step: Step) {
  require period.comes_from_sure_matters(steps)
  require if period.has_promises() and step.matter.contact.kind is :outbound {
    any other in steps {
      other.matter.contact.kind is :outbound and other.matter.contact.at == step.matter.contact.at
    }
  }

  claim period.comes_from_sure_matters(steps + [step])
}

// Says that a time is in the quiet period of an earlier step, of a promise that still awaits its
// callback, or of a matter that could as well have been one of those steps.
pub spec fn is_in_quiet_period(at: Moment, earlier: [Step], tied_elsewhere: [Matter]) -> Bool {
  any step in earlier { at <= step.matter.contact.at + step.matter.topic.quiet }
    or any step in earlier {
      has_no_callback(step.matter, earlier)
        and any promise in step.matter.promises { at <= quiet_end_of(promise, step.matter) }
    }
    or any matter in tied_elsewhere {
      matter.contact.at <= at <= matter.contact.at + matter.topic.quiet
    }
}

// Says that a time is in the quiet period of a step that's neither a guess nor a tie, or of such a
// step's promise that still awaits its callback.
pub spec fn is_surely_open(at: Moment, earlier: [Step]) -> Bool {
  any step in earlier {
    is_sure_matter(step)
      and (at <= step.matter.contact.at + step.matter.topic.quiet
        or (has_no_callback(step.matter, earlier)
          and any promise in step.matter.promises { at <= quiet_end_of(promise, step.matter) }))
  }
}
