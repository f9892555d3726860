// Decides which problem a matter joins, and in what order a call's matters are placed.
import ./lookups { Lookup }
import ./matters { Contact, Matter }
import ./problems { Problem }
import ./tallies { by_topic }
import ./ties { Tie }

// How a matter would be placed, in the order that a batch is taken. One that's giving way leaves it
// to another of its case's matters to say where the case goes.
pub table Placing | is_tied: Bool {
  by_case         | false
  by_topic        | false
  in_tie          | true
  giving_way      | true
  as_new          | false
}

// `at` is the problem that a matter would join, and `rivals` are the others that it fits as well.
pub data Choice { at: Size, placing: Placing, rivals: List<Size> }

// The matters of one call that have a case, or those that don't. `ties` keeps each new case's tie
// as the first of its matters found it, since placing that one changes what the others fit.
pub type Batch { matters: [Matter], ties: Map<Text, Tie> = Map() }

pub fn Batch.new(matters: [Matter]) -> Batch { Batch { matters } }

// ## Choosing a problem

// Returns none if the matter fits no problem.
pub fn choose(matter: Matter, edit batch: Batch, lookup: Lookup, problems: [Problem]) -> Choice? {
  claim if result is some(choice) {
    choice.at < problems.size
      and (problems[choice.at].shares_case(matter) or problems[choice.at].fits_by_topic(matter))
      and every at in choice.rivals { at < problems.size and problems[at].fits_by_topic(matter) }
  }

  // A customer's chase with no case is a tie if it fits two open problems, and leaves out none.
  claim if matter.contact.kind is :inbound
      and matter.topic.family == "*"
      and matter.reference is none {
    every at in lookup.open {
      if at < problems.size and problems[at].fits_by_topic(matter) {
        result is some(choice)
          and (choice.at == at or (choice.placing is :in_tie and choice.rivals.has(at)))
      }
    }
  }

  // A case that this very call opened by a guess doesn't rule the other problems out.
  quoted = lookup.find_case(matter, problems)
  if quoted is some(at) and not problems[at].has_guessed_call(matter) {
    return Choice { at, placing: :by_case, rivals: [] }
  }

  closest = closest_by_topic(matter, lookup, problems)
  if quoted is none and closest.is_empty() { return none }

  call = matter.contact.value
  tie = batch.tie_for(matter, closest, lookup, problems)
  (at, placing) = match quoted {
    some(at) => (at, Placing.by_case)
    none => pick(closest, tie, call, problems)
  }

  rivals = closest.filter(other => other != at and not tie.passes_over(problems[other], call))
  Choice { at, placing, rivals }
}

// Picks one of a matter's closest problems: the latest that the tie prefers, or else the latest.
fn pick(closest: [Size], tie: Tie, call: Contact, problems: [Problem]) -> (Size, Placing) {
  require closest.size > 0

  at = closest.last_where(each => tie.prefers(problems[each], call) and tie.among.has(each))
    else return (closest[closest.size - 1], :giving_way)
  is_alone = tie.among.all(other => other == at or tie.passes_over(problems[other], call))
  (at, if is_alone { :by_topic } else { :in_tie })
}

// A case belongs to one problem, so a new case's matters share one tie.
fn Batch.tie_for(
  edit self,
  matter: Matter,
  closest: [Size],
  lookup: Lookup,
  problems: [Problem],
) -> Tie {
  call = matter.contact.value
  case = matter.reference else return Tie(closest, call, problems)
  matters = @matters
  copy @ties.get_or_insert_by(
    case,
    () => Tie(closest_to_case(case, matters, lookup, problems), call, problems),
  )
}

// ## The closest problems

// How strongly a matter points to a problem that it fits by topic, closest first. The bank's call
// is awaited if the problem awaits a callback.
type Closeness = same_topic_and_awaited | same_topic | related_and_awaited | related

fn closeness_of(problem: Problem, matter: Matter) -> Closeness {
  is_awaited = matter.contact.kind is not :inbound and problem.awaits_callback()
  match (problem.shares_topic(matter), is_awaited) {
    (true, true) => :same_topic_and_awaited
    (true, false) => :same_topic
    (false, true) => :related_and_awaited
    (false, false) => :related
  }
}

// The one that was last added to is last.
fn closest_by_topic(matter: Matter, lookup: Lookup, problems: [Problem]) -> List<Size> {
  claim every at in result { at < problems.size and problems[at].fits_by_topic(matter) }
  claim if matter.contact.kind is :inbound and matter.topic.family == "*" {
    every at in lookup.open {
      if at < problems.size and problems[at].fits_by_topic(matter) { result.has(at) }
    }
  }

  fits = lookup.find_by_topic(matter, problems)
  closeness = fits.map(at => closeness_of(problems[at], matter))
  best = closeness.min_by(each => Int(each)) else return []

  // A customer's chase is no closer to one problem than to another.
  prove if matter.contact.kind is :inbound and matter.topic.family == "*" {
    every each in closeness { each == best }
  }

  var closest = List<Size>()
  for nth, at in fits {
    // If they're all as close, none is left out.
    invariant if every each in closeness { each == best } { closest == fits[..nth] }

    if closeness[nth] == best { closest.push(at) }
  }

  closest
}

// Returns the problems that a new case's matters fit best. If one points only to problems that
// share more than a catch-all topic with it, those that share no more give way.
fn closest_to_case(
  case: Str,
  matters: [Matter],
  lookup: Lookup,
  problems: [Problem],
) -> List<Size> {
  var closest = Set<Size>(), is_firm = false
  for matter in matters {
    if matter.reference != case { continue }
    fits = closest_by_topic(matter, lookup, problems)
    if fits.size > 0 and not fits.any(at => problems[at].has_only_catch_alls()) { is_firm = true }
    closest.extend(fits)
  }

  if is_firm { closest.retain(at => not problems[at].has_only_catch_alls()) }
  closest.keys()
}

// ## The order of a batch

// The first of a call's matters to be placed decides where a new case goes, and whether the call is
// a guess. So the one that says most about an earlier problem has to go first.
pub fn surest_first(matters: [Matter], lookup: Lookup, problems: [Problem]) -> List<Matter> {
  claim is_permutation(result, matters)

  var batch = Batch(matters)
  matters.sorted_by(matter => {
    rank_of(matter, choose(matter, edit batch, lookup, problems), lookup, problems)
  })
}

// The lowest rank has the surest placing, then the closest problem, and in a tie then the problem
// that was last added to. `placing` and `closeness` are positions in their types.
data Rank { placing: Int, closeness: Int = 0, newer_problems: Size = 0 }

Rank is Ordered

fn rank_of(matter: Matter, chosen: Choice?, lookup: Lookup, problems: [Problem]) -> Rank {
  Choice { at, placing, .. } = chosen else return Rank { placing: Int(Placing.as_new) }
  if placing is :by_case { return Rank { placing: Int(placing) } }

  Rank {
    placing: Int(placing),
    closeness: Int(closeness_of(problems[at], matter)),
    newer_problems: if placing.is_tied { lookup.count_newer(at) } else { 0 },
  }
}
