// The doubt that guesses and ties leave in a problem.
import ./courses { Step }
import ./matters { Matter }

pub type Doubt {
  // When the last guess or tie came that could decide an earlier first answer's verdict.
  pub readonly last_decisive_at: Moment? = none,
  // There's been a guess or a tie since the case was last quoted, so a matter that joins by topic
  // is a guess too.
  pub readonly is_unresolved: Bool = false,
}

pub fn Doubt.new() -> Doubt { Doubt {} }

// Returns when the last guess or tie came that could decide a first answer that was given at this
// time.
pub fn Doubt.last_after(self, answered_at: Moment) -> Moment? {
  if @last_decisive_at is some(at) and at > answered_at { at } else { none }
}

// Returns true if a guess or a tie about the matter leaves an earlier first answer unclear. A
// matter with a case is only either of those if its call opens that case.
fn is_decisive(matter: Matter, is_callback: Bool) -> Bool {
  matter.contact.kind is :inbound
    or matter.reference is not none
    or matter.promises.size > 0
    or is_callback
}

fn leaves_doubt(step: Step, is_callback: Bool) -> Bool {
  if step.link is :guess { return is_decisive(step.matter, is_callback) }

  // The call is surely about this problem, so it counts here whatever its tied matter was about.
  // But that matter's promise may be another problem's, and could still drop this one's answer.
  step.is_tied and step.matter.promises.size > 0
}

// Notes a tied matter that went to another problem. `is_callback` says that it would have been the
// callback that this one awaits.
pub fn Doubt.note_tie(edit self, matter: Matter, is_callback: Bool) {
  if is_decisive(matter, is_callback) { @last_decisive_at = matter.contact.at }
  @is_unresolved = true
}

// Notes the problem's next step. `is_callback` says that it's the callback that the problem awaits.
pub fn Doubt.note_step(edit self, step: Step, is_callback: Bool) {
  if leaves_doubt(step, is_callback) { @last_decisive_at = step.matter.contact.at }
  if step.link is not :same_call { @is_unresolved = step.link is :guess }
}

// ## For claims

// Says that the bank reached the customer while a promise in these steps awaited its callback, and
// that no call surely answered it at that instant.
pub spec fn may_be_callback(matter: Matter, steps: [Step]) -> Bool {
  matter.contact.kind is :outbound and any made in steps {
    made.matter.promises.size > 0
      and made.matter.contact.at < matter.contact.at
      and every step in steps {
        if step.matter.contact.kind is :outbound
            and made.matter.contact.at < step.matter.contact.at <= matter.contact.at {
          step.matter.contact.at == matter.contact.at and step.link is :guess
        }
      }
  }
}

// Says that an earlier first answer's verdict could turn on whether the matter was about this
// problem.
pub spec fn could_decide(matter: Matter, steps: [Step]) -> Bool {
  matter.contact.kind is :inbound
    or matter.reference is not none
    or matter.promises.size > 0
    or may_be_callback(matter, steps)
}

pub spec fn Doubt.reaches(self, matter: Matter) -> Bool {
  @last_decisive_at is some(at) and matter.contact.at <= at
}

// Says that no guess or tie that could decide a verdict has been forgotten.
pub spec fn Doubt.covers(self, steps: [Step], tied_elsewhere: [Matter]) -> Bool {
  every step in steps {
    if step.link is :guess and could_decide(step.matter, steps) { @reaches(step.matter) }
  }
    and every step in steps {
      if step.is_tied and step.matter.promises.size > 0 { @reaches(step.matter) }
    }
    and every matter in tied_elsewhere {
      if could_decide(matter, steps) { @reaches(matter) }
    }
}

// A new step can't make an earlier guess or tie matter more.
pub proof fn decides_nothing_earlier(steps: [Step], step: Step) {
  claim every matter: Matter {
    if matter.contact.at <= step.matter.contact.at and could_decide(matter, steps + [step]) {
      could_decide(matter, steps)
    }
  }
}
