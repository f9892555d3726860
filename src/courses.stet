// The steps of a problem's course, and the words that claims use about them.
import ./matters { Matter }

// Why a matter is in its problem. A guess could as well have been about another problem.
pub type Link = first | same_call | same_case | related_topic | guess

// A tied matter fitted another problem as well as this one. It's a guess, unless its call is surely
// about this one.
pub data Step { matter: Matter, link: Link, is_tied: Bool = false }

// Returns true for the first matter of a conversation that's known to be about its problem, so that
// a call that covered several of the problem's matters counts once.
pub fn Step.leads_sure_conversation(self) -> Bool {
  @matter.contact.kind is not :unanswered and @link is :first | :same_case | :related_topic
}

pub fn Step.leads_sure_inbound_call(self) -> Bool {
  @matter.contact.kind is :inbound and @leads_sure_conversation()
}

// Returns true if the customer had to call again at this step, after a first answer at this time.
pub fn Step.is_return(self, answered_at: Moment) -> Bool {
  @leads_sure_inbound_call() and @matter.contact.at > answered_at
}

// ## For claims

pub spec fn is_in_time_order(steps: [Step]) -> Bool {
  every later in 0..steps.size {
    every earlier in 0..later {
      steps[earlier].matter.contact.at <= steps[later].matter.contact.at
    }
  }
}

// Says that the steps quote this case and no other, or none at all if it's none.
pub spec fn has_only_case(steps: [Step], reference: Text?) -> Bool {
  every step in steps {
    step.matter.reference is none or step.matter.reference == reference
  }
    and if reference is not none {
      any step in steps { step.matter.reference == reference }
    }
}

// Says that the bank hasn't reached the customer in these steps since the matter.
pub spec fn has_no_callback(matter: Matter, steps: [Step]) -> Bool {
  every step in steps {
    step.matter.contact.kind is not :outbound or step.matter.contact.at <= matter.contact.at
  }
}

// Says that the same customer quoted the same case at a later time.
pub spec fn quotes_again(matter: Matter, earlier: Matter) -> Bool {
  matter.contact.customer == earlier.contact.customer
    and matter.contact.at > earlier.contact.at
    and matter.reference is not none
    and matter.reference == earlier.reference
}

pub spec fn quotes_case(matter: Matter, earlier: [Step]) -> Bool {
  matter.reference is not none and any step in earlier { step.matter.reference == matter.reference }
}

// This holds for each of a call's matters that's neither a guess nor a tie, and not just its first.
pub spec fn is_sure_matter(step: Step) -> Bool { step.link is not :guess and not step.is_tied }

// Says that a step is its call's first in the problem, and isn't a guess.
pub spec fn leads_sure_call(link: Link) -> Bool { link is not :guess and link is not :same_call }

pub spec fn is_later_call(matter: Matter, first: Matter) -> Bool {
  matter.contact.kind is :inbound and matter.contact.at > first.contact.at
}

pub spec fn has_spoken_since(steps: [Step], since: Moment) -> Bool {
  any step in steps {
    step.matter.contact.kind is not :unanswered
      and leads_sure_call(step.link)
      and step.matter.contact.at > since
  }
}

// Says that no later step is linked as the first, and that one that's linked by its case quotes it.
pub spec fn has_true_links(steps: [Step]) -> Bool {
  every later in 1..steps.size {
    steps[later].link is not :first
      and if steps[later].link is :same_case { quotes_case(steps[later].matter, steps[..later]) }
  }
}

// Says that each call has a step that says why it's here.
pub spec fn explains_each_call(steps: [Step]) -> Bool {
  every step in steps {
    any lead in steps {
      lead.matter.contact == step.matter.contact and lead.link is not :same_call
    }
  }
}

// Says that a call that quotes a case that the problem already had is never a guess.
pub spec fn trusts_quoted_case(steps: [Step]) -> Bool {
  every step in steps {
    if any earlier in steps { quotes_again(step.matter, earlier.matter) } {
      any lead in steps {
        lead.matter.contact == step.matter.contact and lead.link is :same_case
      }
    }
  }
}

// Says that whatever follows a guess is a guess too, until another call quotes the case.
pub spec fn guesses_until_quoted(steps: [Step]) -> Bool {
  every later in 1..steps.size {
    if steps[later - 1].link is :guess and steps[later].link is not :guess {
      steps[later].matter.contact != steps[later - 1].matter.contact
        and quotes_case(steps[later].matter, steps[..later])
    }
  }
}
