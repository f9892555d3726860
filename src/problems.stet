// A problem, and the rules for which matters may be part of it.
import ./matters { Contact, Matter, Promise, Topic }

// Why a matter is in its problem. A guess could as well have been about another problem.
pub type Link = first | same_call | same_case | related_topic | guess

// A tied matter fitted another problem as well as this one. It's a guess, unless its call is surely
// about this one.
pub data Step { matter: Matter, link: Link, is_tied: Bool = false }

// A topic in a problem, and the last contact to be logged under it. Guesses are listed separately.
data Mention { topic: Frozen<Topic>, contact: Frozen<Contact>, is_guess: Bool }

// Returns true if this mention says anything about the matter. A topic with 0 quiet days says
// nothing about another of the customer's calls.
fn Mention.bears_on(self, matter: Matter) -> Bool {
  @topic.quiet > 0s or matter.contact.kind is not :inbound or matter.contact.id == @contact.id
}

// `steps` is the problem's course, in the order of time. The other fields sum it up, so that a long
// course isn't read again for each new matter.
pub type Problem {
  pub readonly steps: List<Step>,
  pub readonly reference: Text?,
  // The last call that may or may not have been about this problem, and could decide a verdict.
  pub readonly last_possible_call: Moment? = none,
  // The matters that fitted this problem as well as the one that they went to.
  pub readonly tied_elsewhere: ProofOnly<List<Matter>> = proof_only([]),
  mentions: List<Mention>,
  has_chase: Bool,
  // When the last of the contacts' quiet periods ends.
  contacts_quiet_end: Moment,
  // The same for the promises that have had no callback, if there are any.
  promises_quiet_end: Moment?,
  // Those two again, leaving out guesses and ties.
  sure_contacts_end: Moment,
  sure_promises_end: Moment?,
  // There's been a guess or a tie since the case was last quoted, so a matter that joins by topic
  // is a guess too.
  is_in_doubt: Bool = false,
} where steps.size > 0
  claim every later in 0..@steps.size {
    every earlier in 0..later {
      @steps[earlier].matter.contact.at <= @steps[later].matter.contact.at
    }
  }
  // A problem has one customer, and at most one case.
  claim every step in @steps {
    step.matter.contact.customer == @steps[0].matter.contact.customer
  }
  claim every step in @steps {
    step.matter.reference is none or step.matter.reference == @reference
  }
  claim if @reference is not none {
    any step in @steps { step.matter.reference == @reference }
  }
  // Only a case can bring different families of topics together.
  claim has_one_subject(@steps)
  claim @has_chase == any step in @steps { step.matter.topic.family == "*" }
  claim every mention in @mentions {
    any step in @steps {
      step.matter.topic == mention.topic
        and step.matter.contact == mention.contact
        and (step.link is :guess) == mention.is_guess
    }
  }
  claim every step in @steps {
    any mention in @mentions { mention.topic == step.matter.topic }
  }
  // Each contact holds the problem open, as does each unanswered promise and each tie.
  claim every step in @steps {
    step.matter.contact.at + step.matter.topic.quiet <= @contacts_quiet_end
  }
  claim every step in @steps {
    if has_no_callback(step.matter, @steps) {
      every promise in step.matter.promises {
        @promises_quiet_end is some(end) and quiet_end_of(promise, step.matter) <= end
      }
    }
  }
  claim every matter in @tied_elsewhere {
    matter.contact.customer == @steps[0].matter.contact.customer
      and matter.contact.at + matter.topic.quiet <= @contacts_quiet_end
  }
  // Nothing else holds a problem open.
  claim any step in @steps {
    step.matter.contact.at + step.matter.topic.quiet == @contacts_quiet_end
  }
    or any matter in @tied_elsewhere {
      matter.contact.at + matter.topic.quiet == @contacts_quiet_end
    }
  claim if @promises_quiet_end is some(end) {
    any step in @steps {
      has_no_callback(step.matter, @steps)
        and any promise in step.matter.promises { quiet_end_of(promise, step.matter) == end }
    }
  }
  claim any step in @steps {
    is_sure_matter(step) and step.matter.contact.at + step.matter.topic.quiet == @sure_contacts_end
  }
  claim if @sure_promises_end is some(end) {
    any step in @steps {
      is_sure_matter(step)
        and has_no_callback(step.matter, @steps)
        and any promise in step.matter.promises { quiet_end_of(promise, step.matter) == end }
    }
  }
  // Only quoting the case can put a matter in a problem that has gone quiet.
  claim every later in 1..@steps.size {
    quotes_case(@steps[later].matter, @steps[..later])
      or is_in_quiet_period(@steps[later].matter.contact.at, @steps[..later], @tied_elsewhere)
  }
  // A matter only joins surely by topic if more than guesses and ties were holding the problem
  // open.
  claim every later in 1..@steps.size {
    @steps[later].link is not :first
      and if @steps[later].link is :related_topic {
        is_surely_open(@steps[later].matter.contact.at, @steps[..later])
      }
  }
  claim every later in 1..@steps.size {
    if @steps[later].link is :same_case { quotes_case(@steps[later].matter, @steps[..later]) }
  }
  // Each call has a step that says why it's here, and no guess that could decide a verdict is
  // forgotten.
  claim every step in @steps {
    any lead in @steps {
      lead.matter.contact == step.matter.contact and lead.link is not :same_call
    }
  }
  claim every step in @steps {
    if step.link is :guess { is_noted(step.matter, @steps, @last_possible_call) }
  }
  claim every step in @steps {
    if step.is_tied and step.matter.promises.size > 0 {
      @last_possible_call is some(at) and step.matter.contact.at <= at
    }
  }
  claim every matter in @tied_elsewhere { is_noted(matter, @steps, @last_possible_call) }
  // Whatever follows a guess is a guess too, until another call quotes the case.
  claim if @steps[@steps.size - 1].link is :guess { @is_in_doubt }
  claim every later in 1..@steps.size {
    if @steps[later - 1].link is :guess and @steps[later].link is not :guess {
      @steps[later].matter.contact != @steps[later - 1].matter.contact
        and quotes_case(@steps[later].matter, @steps[..later])
    }
  }
  // A call that quotes a case that the problem already had is never a guess.
  claim every step in @steps {
    if any earlier in @steps { quotes_again(step.matter, earlier.matter) } {
      any lead in @steps {
        lead.matter.contact == step.matter.contact and lead.link is :same_case
      }
    }
  }
  // Sharing a catch-all topic is never enough to put a customer's call in an earlier problem.
  claim every later in 1..@steps.size {
    if @steps[later].matter.contact.kind is :inbound {
      any earlier in 0..later { follows_from(@steps[later].matter, @steps[earlier].matter) }
        or follows_chase(@steps[later].matter, @steps[..later])
    }
  }

// Says that two matters are in the order that threading needs: by customer and then by time, with
// the bank's calls first in an instant, and the matters that have a case first in a call.
pub spec fn may_follow(matter: Matter, earlier: Matter) -> Bool {
  if earlier.contact.customer != matter.contact.customer {
    return earlier.contact.customer < matter.contact.customer
  }

  if earlier.contact.at != matter.contact.at { return earlier.contact.at < matter.contact.at }
  (matter.contact.kind is not :outbound or earlier.contact.kind is :outbound)
    and (earlier.contact != matter.contact
      or matter.reference is none
      or earlier.reference is not none)
}

pub spec fn Problem.is_ready_for(self, matter: Matter) -> Bool {
  may_follow(matter, @latest()) and every earlier in @tied_elsewhere { may_follow(matter, earlier) }
}

// Says that a matter is part of the same call as an earlier one, or quotes its case, or chases it,
// or is related to it by a topic that has quiet days.
spec fn follows_from(matter: Matter, earlier: Matter) -> Bool {
  matter.contact.id == earlier.contact.id
    or (matter.reference is not none and matter.reference == earlier.reference)
    or matter.topic.family == "*"
    or (matter.topic.family == earlier.topic.family and earlier.topic.quiet > 0s)
}

spec fn are_all_chases(steps: [Step]) -> Bool {
  every step in steps { step.matter.topic.family == "*" }
}

// Says that the earlier steps are all chases, or that the matter has quiet days and its own family
// has been chased.
spec fn follows_chase(matter: Matter, earlier: [Step]) -> Bool {
  are_all_chases(earlier)
    or (matter.topic.quiet > 0s
      and any step in earlier { step.matter.topic.family == "*" }
      and any step in earlier { step.matter.topic.family == matter.topic.family })
}

// Says that the bank hasn't reached the customer in these steps since the matter.
pub spec fn has_no_callback(matter: Matter, steps: [Step]) -> Bool {
  every step in steps {
    step.matter.contact.kind is not :outbound or step.matter.contact.at <= matter.contact.at
  }
}

pub spec fn quiet_end_of(promise: Promise, made_in: Matter) -> Moment {
  max(promise.due + made_in.topic.quiet, promise.grace_ends)
}

// Says that the same customer quoted the same case at a later time.
pub spec fn quotes_again(matter: Matter, earlier: Matter) -> Bool {
  matter.contact.customer == earlier.contact.customer
    and matter.contact.at > earlier.contact.at
    and matter.reference is not none
    and matter.reference == earlier.reference
}

pub spec fn quotes_case(matter: Matter, earlier: [Step]) -> Bool {
  matter.reference is not none and any step in earlier { step.matter.reference == matter.reference }
}

// Says that a time is in the quiet period of an earlier step, of a promise that still awaits its
// callback, or of a matter that could as well have been one of those steps.
pub spec fn is_in_quiet_period(at: Moment, earlier: [Step], tied_elsewhere: [Matter]) -> Bool {
  any step in earlier { at <= step.matter.contact.at + step.matter.topic.quiet }
    or any step in earlier {
      has_no_callback(step.matter, earlier)
        and any promise in step.matter.promises { at <= quiet_end_of(promise, step.matter) }
    }
    or any matter in tied_elsewhere {
      matter.contact.at <= at <= matter.contact.at + matter.topic.quiet
    }
}

// This holds for each of a call's matters that's neither a guess nor a tie, and not just its first.
spec fn is_sure_matter(step: Step) -> Bool { step.link is not :guess and not step.is_tied }

// Says that a time is in the quiet period of a step that's neither a guess nor a tie, or of such a
// step's promise that still awaits its callback.
pub spec fn is_surely_open(at: Moment, earlier: [Step]) -> Bool {
  any step in earlier {
    is_sure_matter(step)
      and (at <= step.matter.contact.at + step.matter.topic.quiet
        or (has_no_callback(step.matter, earlier)
          and any promise in step.matter.promises { at <= quiet_end_of(promise, step.matter) }))
  }
}

// Says that the bank reached the customer while a promise in these steps awaited its callback, and
// that no call surely answered it at that instant.
spec fn may_be_callback(matter: Matter, steps: [Step]) -> Bool {
  matter.contact.kind is :outbound and any made in steps {
    made.matter.promises.size > 0
      and made.matter.contact.at < matter.contact.at
      and every step in steps {
        if step.matter.contact.kind is :outbound
            and made.matter.contact.at < step.matter.contact.at <= matter.contact.at {
          step.matter.contact.at == matter.contact.at and step.link is :guess
        }
      }
  }
}

// Says that an earlier first answer's verdict could turn on whether the matter was about this
// problem.
pub spec fn could_decide(matter: Matter, steps: [Step]) -> Bool {
  matter.contact.kind is :inbound
    or matter.reference is not none
    or matter.promises.size > 0
    or may_be_callback(matter, steps)
}

spec fn is_noted(matter: Matter, steps: [Step], last_possible_call: Moment?) -> Bool {
  if could_decide(matter, steps) { last_possible_call is some(at) and matter.contact.at <= at }
}

// Says that an agent has logged a topic of this family with a case reference.
pub spec fn is_under_case(steps: [Step], family: Str) -> Bool {
  any step in steps {
    step.matter.reference is not none and step.matter.topic.family == family
  }
}

pub spec fn are_related(one: Str, other: Str) -> Bool { one == other or one == "*" or other == "*" }

// Says that two families are related, or were both logged under the case. A chase that was logged
// under it can stand in for one of them, but never for both.
pub spec fn belong_together(steps: [Step], one: Str, other: Str) -> Bool {
  are_related(one, other)
    or (is_under_case(steps, one) and is_under_case(steps, other))
    or (is_under_case(steps, "*") and (is_under_case(steps, one) or is_under_case(steps, other)))
}

// Says that the steps' topics belong together. Only a chase can bring a case that leaves one of
// their families out, and those before the case are all related.
spec fn has_one_subject(steps: [Step]) -> Bool {
  opaque
  every one in steps {
    every other in steps {
      belong_together(steps, one.matter.topic.family, other.matter.topic.family)
    }
  }
    and is_related_before_case(steps)
    and every step in steps {
      if step.matter.reference is not none and not is_under_case(steps, "*") {
        every each in steps {
          each.matter.topic.family == "*" or is_under_case(steps, each.matter.topic.family)
        }
      }
    }
}

pub spec fn is_related_before_case(steps: [Step]) -> Bool {
  every later in 0..steps.size {
    every earlier in 0..later {
      are_related(steps[earlier].matter.topic.family, steps[later].matter.topic.family)
        or any at in 0..later { steps[at].matter.reference is not none }
    }
  }
}

// A step keeps a problem to one subject if it quotes the case or is related to the earlier steps.
proof fn keeps_one_subject(steps: [Step], step: Step) {
  require has_one_subject(steps) and is_on_subject(step.matter, steps)

  claim has_one_subject(steps + [step])
}

spec fn is_on_subject(matter: Matter, steps: [Step]) -> Bool {
  quotes_case(matter, steps)
    or ((matter.reference is none or every step in steps { step.matter.reference is none })
      and is_related(matter, steps))
}

spec fn is_related(matter: Matter, steps: [Step]) -> Bool {
  matter.topic.family == "*"
    or are_all_chases(steps)
    or any step in steps { step.matter.topic.family == matter.topic.family }
}

// A problem has no unrelated matters, whoever rang, and however many chases come between them.
pub proof fn keeps_unrelated_apart(problem: Problem) {
  claim every one in problem.steps {
    every other in problem.steps {
      belong_together(problem.steps, one.matter.topic.family, other.matter.topic.family)
    }
  }

  claim is_related_before_case(problem.steps)
}

// A promise's quiet period starts when it's due, and lasts at least as long as its grace.
fn with_promises(quiet_end: Moment?, matter: Matter) -> Moment? {
  claim if quiet_end is some(before) { result is some(end) and before <= end }
  claim every promise in matter.promises {
    result is some(end) and quiet_end_of(promise, matter) <= end
  }

  claim result == quiet_end
    or any promise in matter.promises { result == quiet_end_of(promise, matter) }

  var latest = quiet_end
  for promise in matter.promises {
    end = max(promise.due + matter.topic.quiet, promise.grace_ends)
    latest = max(latest else end, end)
  }

  latest
}

pub fn Problem.new(take matter: Matter) -> Problem {
  contacts_quiet_end = matter.contact.at + matter.topic.quiet
  promises_quiet_end = with_promises(none, matter)
  Problem {
    reference: matter.reference,
    contacts_quiet_end,
    promises_quiet_end,
    sure_contacts_end: contacts_quiet_end,
    sure_promises_end: promises_quiet_end,
    mentions: [Mention { topic: matter.topic, contact: matter.contact, is_guess: false }],
    has_chase: matter.topic.is_chase(),
    steps: [Step { matter, link: :first }],
  }
}

pub fn Problem.first(self) -> read Matter { @steps[0].matter }

pub fn Problem.latest(self) -> read Matter { @steps[@steps.size - 1].matter }

pub fn Problem.quiet_ends(self) -> Moment {
  max(@contacts_quiet_end, @promises_quiet_end else @contacts_quiet_end)
}

pub fn Problem.awaits_callback(self) -> Bool { @promises_quiet_end is not none }

// Returns true if the matter would be the callback that this problem awaits.
pub fn Problem.is_answered_by(self, matter: Matter) -> Bool {
  @awaits_callback()
    and matter.contact.kind is :outbound
    and matter.contact.at > @latest().contact.at
}

// Returns true if the matter quotes this problem's case, however long ago that was last heard of.
pub fn Problem.shares_case(self, matter: Matter) -> Bool {
  matter.contact.customer == @first().contact.customer
    and matter.reference is not none
    and matter.reference == @reference
}

// A chase is taken to be about its problem's other topics, if there are any, so that it can't bring
// in an unrelated matter, or one that shares only a catch-all.
fn Problem.is_chase_about(self, topic: Topic) -> Bool {
  @mentions.all(each => each.topic.is_chase())
    or (topic.quiet > 0s and @mentions.any(each => each.topic.family == topic.family))
}

inline fn Problem.is_related_to(self, matter: Matter) -> Bool {
  claim if result { is_related(matter, @steps) }
  claim if result and matter.contact.kind is :inbound {
    any step in @steps { follows_from(matter, step.matter) } or follows_chase(matter, @steps)
  }

  @mentions.any(each => each.topic.family == matter.topic.family and each.bears_on(matter))
    or matter.topic.is_chase()
    or (@has_chase and @is_chase_about(matter.topic.value))
}

// Returns true if the matter may join this problem without quoting its case. It's inline, with its
// helper, since it runs for every open problem of the matter's customer.
pub inline fn Problem.fits_by_topic(self, matter: Matter) -> Bool {
  // A chase fits any of its customer's problems that's still in its quiet period.
  claim if matter.topic.family == "*" and (matter.reference is none or @reference is none) {
    result
      == (matter.contact.customer == @first().contact.customer
        and matter.contact.at <= @quiet_ends())
  }

  (matter.reference is none or @reference is none)
    and matter.contact.at <= @quiet_ends()
    and @is_related_to(matter)
    and matter.contact.customer == @first().contact.customer
}

// Returns true if none of this problem's topics has quiet days.
pub fn Problem.has_only_catch_alls(self) -> Bool { @mentions.all(each => each.topic.quiet == 0s) }

// Returns true if the matter's very own topic points to this problem.
pub fn Problem.shares_topic(self, matter: Matter) -> Bool {
  // A guess can't break a later tie.
  claim if result {
    any step in @steps {
      step.matter.topic.code == matter.topic.code and step.link is not :guess
    }
  }

  // Nor can a chase, even after an earlier one.
  claim if matter.topic.family == "*" { not result }

  not matter.topic.is_chase() and @mentions.any(each => {
    each.topic.code == matter.topic.code and not each.is_guess and each.bears_on(matter)
  })
}

// Returns true if a guess or a tie about the matter leaves an earlier first answer unclear. A
// matter with a case is only either of those if its call opens that case.
fn Problem.is_decisive(self, matter: Matter) -> Bool {
  matter.contact.kind is :inbound
    or matter.reference is not none
    or matter.promises.size > 0
    or @is_answered_by(matter)
}

// Records a matter that fits this problem as well as the one that it goes to. It isn't safe to call
// either of them settled, so both start a new quiet period.
pub fn Problem.note_tie(edit self, matter: Matter) {
  proved require @fits_by_topic(matter)
  proved require @is_ready_for(matter)

  claim @steps == old @steps and @reference == old @reference
  claim @tied_elsewhere == old @tied_elsewhere + [matter]
  claim @fits_by_topic(matter)

  if @is_decisive(matter) { @last_possible_call = matter.contact.at }
  @tied_elsewhere = proof_only(@tied_elsewhere + [matter])
  @is_in_doubt = true
  @contacts_quiet_end = max(@contacts_quiet_end, matter.contact.at + matter.topic.quiet)
}

// Returns true if the matter's call has just been put in this problem by a guess.
pub fn Problem.has_guessed_call(self, matter: Matter) -> Bool {
  @steps[@steps.size - 1].link is :guess and matter.contact == @latest().contact
}

fn Problem.link_for(self, matter: Matter, is_tied: Bool) -> Link {
  if @has_guessed_call(matter) { return :guess }
  if matter.contact == @latest().contact { return :same_call }
  if @shares_case(matter) { return :same_case }

  sure_end = max(@sure_contacts_end, @sure_promises_end else @sure_contacts_end)
  if is_tied or @is_in_doubt or matter.contact.at > sure_end { :guess } else { :related_topic }
}

pub fn Problem.add(edit self, take matter: Matter, is_tied: Bool) {
  proved require @shares_case(matter) or @fits_by_topic(matter)
  proved require @is_ready_for(matter)

  claim @steps.size == old @steps.size + 1 and @steps[..old @steps.size] == old @steps
  claim @reference == ((old matter).reference else old @reference)
  claim @latest() == old matter and @tied_elsewhere == old @tied_elsewhere
  claim every wanted: Matter {
    times_covered(self, wanted)
      == times_covered(old self, wanted) + if wanted == old matter { 1 } else { 0 }
  }

  claim every promise: Promise {
    times_promised(self, promise)
      == times_promised(old self, promise) + times_made(old matter, promise)
  }

  link = @link_for(matter, is_tied)
  is_guess = link is :guess
  is_callback = @is_answered_by(matter)
  proof keeps_one_subject(@steps, Step { matter, link, is_tied })

  // A later step can't make an earlier guess matter more.
  spec after = @steps + [Step { matter, link, is_tied }]
  prove every step in @steps {
    if could_decide(step.matter, after) { could_decide(step.matter, @steps) }
  }

  prove if could_decide(matter, after) { could_decide(matter, @steps) }
  prove if not @is_decisive(matter) { is_noted(matter, @steps, @last_possible_call) }

  if (is_guess and @is_decisive(matter)) or (is_tied and matter.promises.size > 0) {
    @last_possible_call = matter.contact.at
  }

  if link is not :same_call { @is_in_doubt = is_guess }
  if is_callback {
    @promises_quiet_end = none
    @sure_promises_end = none
  }

  if not is_guess and not is_tied {
    @sure_promises_end = with_promises(@sure_promises_end, matter)
    @sure_contacts_end = max(@sure_contacts_end, matter.contact.at + matter.topic.quiet)
  }

  @mentions.retain(each => each.topic != matter.topic or each.is_guess != is_guess)
  @mentions.push(Mention { topic: matter.topic, contact: matter.contact, is_guess })
  if matter.topic.is_chase() { @has_chase = true }
  if matter.reference is not none { @reference = matter.reference }
  @promises_quiet_end = with_promises(@promises_quiet_end, matter)
  @contacts_quiet_end = max(@contacts_quiet_end, matter.contact.at + matter.topic.quiet)
  @steps.push(Step { matter, link, is_tied })
}

// These count how often a matter or a promise appears, for the claims that none is lost or
// repeated.
pub spec fn times_covered(problem: Problem, matter: Matter) -> Int {
  problem.steps.count(step => step.matter == matter)
}

pub spec fn times_promised(problem: Problem, promise: Promise) -> Int {
  problem.steps.sum(step => times_made(step.matter, promise))
}

pub spec fn times_made(matter: Matter, promise: Promise) -> Int {
  matter.promises.count(each => each == promise)
}
