// A problem, and the rules for which matters may be part of it.
import ./courses {
  Link, Step, explains_each_call, guesses_until_quoted, has_only_case, has_true_links,
  is_in_time_order, quotes_case, trusts_quoted_case,
}
import ./doubts { Doubt, decides_nothing_earlier, may_be_callback }
import ./matters { Matter, Promise }
import ./mentions { Mentions }
import ./quiet_periods { QuietPeriod, is_in_quiet_period, is_surely_open, stays_sure }
import ./subjects {
  belong_together, follows_chase, follows_from, has_one_subject, is_related, is_related_before_case,
  keeps_one_subject, shares_more_than_catch_alls,
}
import ./waiting { Waiting }

// `steps` is the problem's course, in the order of time. The other fields sum it up, so that a long
// course isn't read again for each new matter.
pub type Problem {
  pub readonly steps: List<Step>,
  pub readonly reference: Text?,
  // The matters that fitted this problem as well as the one that they went to.
  pub readonly tied_elsewhere: ProofOnly<List<Matter>> = proof_only([]),
  pub readonly doubt: Doubt = Doubt(),
  pub readonly waiting: Waiting,
  mentions: Mentions,
  quiet: QuietPeriod,
  // The quiet period that there would be without the guesses and the ties.
  sure_quiet: QuietPeriod,
} where steps.size > 0
  // A problem has one customer, and at most one case.
  claim every step in @steps {
    step.matter.contact.customer == @steps[0].matter.contact.customer
  }
  claim every matter in @tied_elsewhere {
    matter.contact.customer == @steps[0].matter.contact.customer
  }
  claim has_only_case(@steps, @reference)

  // Its course is in order, and its links say truly why each matter is there.
  claim is_in_time_order(@steps)
  claim has_true_links(@steps)
  claim explains_each_call(@steps)
  claim trusts_quoted_case(@steps)
  claim guesses_until_quoted(@steps)

  // Only a case brings different families of topics together, and a catch-all brings nobody back.
  claim has_one_subject(@steps)
  claim shares_more_than_catch_alls(@steps)

  // The mentions have just the course's topics.
  claim @mentions.sums_up(@steps)

  // Its contacts, waiting promises and ties hold it open, and nothing else does.
  claim @quiet.covers(@steps, @tied_elsewhere)
  claim @quiet.comes_from(@steps, @tied_elsewhere)
  claim @sure_quiet.comes_from_sure_matters(@steps)

  // Promises only hold it open while it awaits a callback.
  claim @quiet.has_promises() == (@waiting is not :nothing)
  claim if @sure_quiet.has_promises() { @quiet.has_promises() }

  // Only quoting the case can put a matter in a problem that has gone quiet.
  claim every later in 1..@steps.size {
    quotes_case(@steps[later].matter, @steps[..later])
      or is_in_quiet_period(@steps[later].matter.contact.at, @steps[..later], @tied_elsewhere)
  }

  // A matter only joins surely by topic if more than guesses and ties were holding the problem
  // open.
  claim every later in 1..@steps.size {
    if @steps[later].link is :related_topic {
      is_surely_open(@steps[later].matter.contact.at, @steps[..later])
    }
  }

  // Its guesses and ties are remembered.
  claim @doubt.covers(@steps, @tied_elsewhere)
  claim if @steps[@steps.size - 1].link is :guess { @doubt.is_unresolved }

pub fn Problem.new(take matter: Matter) -> Problem {
  quiet = QuietPeriod(matter)
  Problem {
    reference: matter.reference,
    quiet,
    sure_quiet: quiet,
    waiting: Waiting(matter),
    mentions: Mentions(matter),
    steps: [Step { matter, link: :first }],
  }
}

pub fn Problem.first(self) -> read Matter { @steps[0].matter }

pub fn Problem.latest(self) -> read Matter { @steps[@steps.size - 1].matter }

pub fn Problem.quiet_ends(self) -> Moment { @quiet.end() }

pub fn Problem.awaits_callback(self) -> Bool { @waiting is not :nothing }

// Returns true if the matter would be the callback that this problem awaits.
pub fn Problem.is_answered_by(self, matter: Matter) -> Bool {
  // It only misses one if a guess answered the problem at that instant, and has left it in doubt.
  claim if matter.contact.customer == @first().contact.customer and @is_ready_for(matter) {
    if may_be_callback(matter, @steps) { result or @doubt.reaches(matter) }
  }

  @awaits_callback()
    and matter.contact.kind is :outbound
    and matter.contact.at > @latest().contact.at
}

// ## Which matters may join

// Returns true if the matter quotes this problem's case, however long ago that was last heard of.
pub fn Problem.shares_case(self, matter: Matter) -> Bool {
  matter.contact.customer == @first().contact.customer
    and matter.reference is not none
    and matter.reference == @reference
}

inline fn Problem.is_related_to(self, matter: Matter) -> Bool {
  claim if result { is_related(matter, @steps) }
  claim if result and matter.contact.kind is :inbound {
    any step in @steps { follows_from(matter, step.matter) } or follows_chase(matter, @steps)
  }

  @mentions.is_related_to(matter)
}

// Returns true if the matter may join this problem without quoting its case. It's inline, with its
// helper, since it runs for every open problem of the matter's customer.
pub inline fn Problem.fits_by_topic(self, matter: Matter) -> Bool {
  // A chase fits any of its customer's problems that's still in its quiet period.
  claim if matter.topic.family == "*" and (matter.reference is none or @reference is none) {
    result
      == (matter.contact.customer == @first().contact.customer
        and matter.contact.at <= @quiet_ends())
  }

  (matter.reference is none or @reference is none)
    and matter.contact.at <= @quiet_ends()
    and @is_related_to(matter)
    and matter.contact.customer == @first().contact.customer
}

pub fn Problem.has_only_catch_alls(self) -> Bool { @mentions.has_only_catch_alls() }

// Returns true if the matter's very own topic points to this problem.
pub fn Problem.shares_topic(self, matter: Matter) -> Bool {
  // A guess can't break a later tie.
  claim if result {
    any step in @steps {
      step.matter.topic.code == matter.topic.code and step.link is not :guess
    }
  }

  // Nor can a chase, even after an earlier one.
  claim if matter.topic.family == "*" { not result }

  @mentions.shares_topic(matter)
}

// ## Adding a matter or a tie

// Records a matter that fits this problem as well as the one that it goes to. It isn't safe to call
// either of them settled, so both start a new quiet period.
pub fn Problem.note_tie(edit self, matter: Matter) {
  proved require @fits_by_topic(matter)
  proved require @is_ready_for(matter)

  claim @steps == old @steps and @reference == old @reference
  claim @tied_elsewhere == old @tied_elsewhere + [matter]
  claim @fits_by_topic(matter)

  @doubt.note_tie(matter, is_callback: @is_answered_by(matter))
  @quiet.add_contact(matter)
  @tied_elsewhere = proof_only(@tied_elsewhere + [matter])
}

// Returns true if the matter's call has just been put in this problem by a guess.
pub fn Problem.has_guessed_call(self, matter: Matter) -> Bool {
  @steps[@steps.size - 1].link is :guess and matter.contact == @latest().contact
}

fn Problem.link_for(self, matter: Matter, is_tied: Bool) -> Link {
  if @has_guessed_call(matter) { return :guess }
  if matter.contact == @latest().contact { return :same_call }
  if @shares_case(matter) { return :same_case }

  is_guess = is_tied or @doubt.is_unresolved or matter.contact.at > @sure_quiet.end()
  if is_guess { :guess } else { :related_topic }
}

// `is_tied` says that the matter fits another problem as well as this one.
pub fn Problem.add(edit self, take matter: Matter, is_tied: Bool) {
  proved require @shares_case(matter) or @fits_by_topic(matter)
  proved require @is_ready_for(matter)

  claim @steps.size == old @steps.size + 1 and @steps[..old @steps.size] == old @steps
  claim @reference == ((old matter).reference else old @reference)
  claim @latest() == old matter and @tied_elsewhere == old @tied_elsewhere
  claim every wanted: Matter {
    times_covered(self, wanted)
      == times_covered(old self, wanted) + if wanted == old matter { 1 } else { 0 }
  }

  claim every promise: Promise {
    times_promised(self, promise)
      == times_promised(old self, promise) + times_made(old matter, promise)
  }

  link = @link_for(matter, is_tied)
  step = Step { matter, link, is_tied }
  proof keeps_one_subject(@steps, step)
  proof decides_nothing_earlier(@steps, step)

  is_callback = @is_answered_by(step.matter)
  if is_callback {
    @waiting = :nothing
    @quiet.release_promises()
    @sure_quiet.release_promises()
  }

  proof stays_sure(@sure_quiet, @steps, step)

  @waiting.add(step.matter)
  @quiet.add(step.matter)
  if link is not :guess and not is_tied { @sure_quiet.add(step.matter) }
  @doubt.note_step(step, is_callback)
  @mentions.add(step)
  if step.matter.reference is not none { @reference = step.matter.reference }
  @steps.push(step)
}

// ## For claims

// Says that two matters are in the order that threading needs: by customer and then by time, with
// the bank's calls first in an instant, and the matters that have a case first in a call.
pub spec fn may_follow(matter: Matter, earlier: Matter) -> Bool {
  if earlier.contact.customer != matter.contact.customer {
    return earlier.contact.customer < matter.contact.customer
  }

  if earlier.contact.at != matter.contact.at { return earlier.contact.at < matter.contact.at }
  (matter.contact.kind is not :outbound or earlier.contact.kind is :outbound)
    and (earlier.contact != matter.contact
      or matter.reference is none
      or earlier.reference is not none)
}

pub spec fn Problem.is_ready_for(self, matter: Matter) -> Bool {
  may_follow(matter, @latest()) and every earlier in @tied_elsewhere { may_follow(matter, earlier) }
}

// A problem has no unrelated matters, whoever rang, and however many chases come between them.
pub proof fn keeps_unrelated_apart(problem: Problem) {
  claim every one in problem.steps {
    every other in problem.steps {
      belong_together(problem.steps, one.matter.topic.family, other.matter.topic.family)
    }
  }

  claim is_related_before_case(problem.steps)
}

// These count how often a matter or a promise appears, for the claims that none is lost or
// repeated.
pub spec fn times_covered(problem: Problem, matter: Matter) -> Int {
  problem.steps.count(step => step.matter == matter)
}

pub spec fn times_promised(problem: Problem, promise: Promise) -> Int {
  problem.steps.sum(step => times_made(step.matter, promise))
}

pub spec fn times_made(matter: Matter, promise: Promise) -> Int {
  matter.promises.count(each => each == promise)
}
