// The topics that a problem has been logged under, and which matters they draw to it.
import ./courses { Step }
import ./matters { Contact, Matter, Topic }

// A topic in a problem, and the last contact to be logged under it. Guesses are listed separately.
data Mention { topic: Frozen<Topic>, contact: Frozen<Contact>, is_guess: Bool }

// Returns true if this mention says anything about the matter. A topic with 0 quiet days says
// nothing about another of the customer's calls.
fn Mention.bears_on(self, matter: Matter) -> Bool {
  @topic.quiet > 0s or matter.contact.kind is not :inbound or matter.contact.id == @contact.id
}

pub type Mentions { latest: List<Mention>, has_chase: Bool }

pub fn Mentions.new(first: Matter) -> Mentions {
  Mentions {
    latest: [Mention { topic: first.topic, contact: first.contact, is_guess: false }],
    has_chase: first.topic.is_chase(),
  }
}

pub fn Mentions.add(edit self, step: Step) {
  claim every steps: List<Step> {
    if (old self).sums_up(steps) { @sums_up(steps + [step]) }
  }

  matter = step.matter
  is_guess = step.link is :guess
  @latest.retain(each => each.topic != matter.topic or each.is_guess != is_guess)
  @latest.push(Mention { topic: matter.topic, contact: matter.contact, is_guess })
  if matter.topic.is_chase() { @has_chase = true }
}

// A chase is taken to be about its problem's other topics, if there are any, so that it can't bring
// in an unrelated matter, or one that shares only a catch-all.
fn Mentions.is_chase_about(self, topic: Topic) -> Bool {
  @latest.all(each => each.topic.is_chase())
    or (topic.quiet > 0s and @latest.any(each => each.topic.family == topic.family))
}

// Returns true if the matter's topic lets it join these.
pub inline fn Mentions.is_related_to(self, matter: Matter) -> Bool {
  @latest.any(each => each.topic.family == matter.topic.family and each.bears_on(matter))
    or matter.topic.is_chase()
    or (@has_chase and @is_chase_about(matter.topic.value))
}

// Returns true if the matter's very own topic is here. Neither a guess nor a chase counts.
pub fn Mentions.shares_topic(self, matter: Matter) -> Bool {
  not matter.topic.is_chase() and @latest.any(each => {
    each.topic.code == matter.topic.code and not each.is_guess and each.bears_on(matter)
  })
}

// Returns true if none of the topics has quiet days.
pub fn Mentions.has_only_catch_alls(self) -> Bool { @latest.all(each => each.topic.quiet == 0s) }

// Says that these are the topics of just these steps.
pub spec fn Mentions.sums_up(self, steps: [Step]) -> Bool {
  opaque
  (@has_chase == any step in steps { step.matter.topic.family == "*" })
    and every mention in @latest {
      any step in steps {
        step.matter.topic == mention.topic
          and step.matter.contact == mention.contact
          and (step.link is :guess) == mention.is_guess
      }
    }
    and every step in steps {
      any mention in @latest { mention.topic == step.matter.topic }
    }
}
