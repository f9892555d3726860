// A problem, and the rules for which matters may be part of it.
import ./matters { Matter, Topic }

// Why a matter is in its problem. A guess could as well have been about another problem.
pub type Link = first | same_call | same_case | related_topic | guess

pub data Step { matter: Matter, link: Link }

// `steps` is the problem's course, in the order of time. The other fields sum it up, so that a long
// course isn't read again for each new matter.
pub type Problem {
  pub readonly steps: List<Step>,
  pub readonly reference: Text?,
  pub readonly quiet_ends: Moment,
  // The customer's last call that may or may not have been about this problem.
  pub readonly last_possible_call: Moment? = none,
  topics: List<Frozen<Topic>>,
  // The problem may only be open because of a guess, so a matter that joins by topic is a guess
  // too.
  is_in_doubt: Bool = false,
} where steps.size > 0

pub fn Problem.new(take matter: Matter) -> Problem {
  Problem {
    reference: matter.reference,
    quiet_ends: matter.contact.at + matter.topic.quiet,
    topics: [matter.topic],
    steps: [Step { matter, link: :first }],
  }
}

pub fn Problem.first(self) -> read Matter { @steps[0].matter }

pub fn Problem.latest(self) -> read Matter { @steps[@steps.size - 1].matter }

// Returns true if the matter quotes this problem's case, however long ago that was last heard of.
pub fn Problem.shares_case(self, matter: Matter) -> Bool {
  matter.contact.customer == @first().contact.customer
    and matter.reference is not none
    and matter.reference == @reference
}

// Returns true if the matter may join this problem without quoting its case.
pub fn Problem.fits_by_topic(self, matter: Matter) -> Bool {
  (matter.reference is none or @reference is none)
    and matter.contact.at <= @quiet_ends
    and @topics.any(topic => topic.family == matter.topic.family)
    and matter.contact.customer == @first().contact.customer
}

pub fn Problem.has_topic(self, wanted: Topic) -> Bool {
  @topics.any(topic => topic.code == wanted.code)
}

// Records a matter that fits this problem and another equally well. It isn't safe to call either
// of them settled, so both start a new quiet period.
pub fn Problem.note_possible(edit self, matter: Matter) {
  @is_in_doubt = true
  @quiet_ends = max(@quiet_ends, matter.contact.at + matter.topic.quiet)
  if matter.contact.kind is :inbound { @last_possible_call = matter.contact.at }
}

fn Problem.link_for(self, matter: Matter, fits_others: Bool) -> Link {
  if matter.contact.id == @latest().contact.id { return :same_call }
  if @shares_case(matter) { return :same_case }
  if fits_others or @is_in_doubt { :guess } else { :related_topic }
}

pub fn Problem.add(edit self, take matter: Matter, fits_others: Bool) {
  proved require @shares_case(matter) or @fits_by_topic(matter)

  link = @link_for(matter, fits_others)
  if link is :guess {
    @note_possible(matter)
  } else if not @has_topic(matter.topic) {
    @topics.push(matter.topic)
  }

  if @shares_case(matter) { @is_in_doubt = false }
  if matter.reference is not none { @reference = matter.reference }
  @quiet_ends = max(@quiet_ends, matter.contact.at + matter.topic.quiet)
  @steps.push(Step { matter, link })
}
