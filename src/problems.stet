// A problem, and the rules for which matters may be part of it.
import ./matters { Matter, Topic }

// Why a matter is in its problem.
pub type Link = first | same_call | same_case | related_topic

pub data Step { matter: Matter, link: Link }

// `steps` is the problem's course, in the order of time. The other fields sum it up, so that a long
// course isn't read again for each new matter.
pub type Problem {
  pub readonly steps: List<Step>,
  pub readonly reference: Text?,
  pub readonly quiet_ends: Moment,
  topics: List<Frozen<Topic>>,
} where steps.size > 0

pub fn Problem.new(take matter: Matter) -> Problem {
  Problem {
    reference: matter.reference,
    quiet_ends: matter.contact.at + matter.topic.quiet,
    topics: [matter.topic],
    steps: [Step { matter, link: :first }],
  }
}

pub fn Problem.first(self) -> read Matter { @steps[0].matter }

pub fn Problem.latest(self) -> read Matter { @steps[@steps.size - 1].matter }

// Returns true if the matter quotes this problem's case, however long ago that was last heard of.
pub fn Problem.shares_case(self, matter: Matter) -> Bool {
  matter.contact.customer == @first().contact.customer
    and matter.reference is not none
    and matter.reference == @reference
}

// Returns true if the matter may join this problem without quoting its case.
pub fn Problem.fits_by_topic(self, matter: Matter) -> Bool {
  (matter.reference is none or @reference is none)
    and matter.contact.at <= @quiet_ends
    and @topics.any(topic => topic.family == matter.topic.family)
    and matter.contact.customer == @first().contact.customer
}

pub fn Problem.has_topic(self, wanted: Topic) -> Bool {
  @topics.any(topic => topic.code == wanted.code)
}

pub fn Problem.add(edit self, take matter: Matter) {
  proved require @shares_case(matter) or @fits_by_topic(matter)

  link: Link = if matter.contact.id == @latest().contact.id {
    :same_call
  } else if @shares_case(matter) {
    :same_case
  } else {
    :related_topic
  }

  if matter.reference is not none { @reference = matter.reference }
  if not @has_topic(matter.topic) { @topics.push(matter.topic) }
  @quiet_ends = max(@quiet_ends, matter.contact.at + matter.topic.quiet)
  @steps.push(Step { matter, link })
}
