// A slow model of the rules, which works everything out again from a problem's matters each time.
import ./matters { Matter, Promise }
import ./samples { hour }

// `sure` matters are known to be about this problem. `possible` ones may be, and were placed here
// or in a rival. `is_in_doubt` says that there's been one of those since the case was last quoted.
// `unguessed` has every matter here that isn't a guess, and `doubts` has the times of the possible
// ones that leave an earlier first answer unclear. `untied` has the unguessed that aren't ties.
pub data Thread {
  matters: List<Matter> = [],
  sure: List<Matter> = [],
  possible: List<Matter> = [],
  unguessed: List<Matter> = [],
  untied: List<Matter> = [],
  doubts: List<Moment> = [],
  is_in_doubt: Bool = false,
}

pub data Mark { made: Matter, promise: Promise, name: Text }
pub data Answer { first: Matter, returns: Int, verdict: Text, doubted_at: Moment? }

fn Thread.case(self) -> Text? { try @matters.filter_map(matter => matter.reference).first() }

fn Thread.is_called_back(self, made: Matter, by: Moment) -> Bool {
  @matters.any(
    other => other.contact.kind is :outbound and made.contact.at < other.contact.at <= by
  )
}

fn Thread.waiting(self) -> List<Matter> {
  @matters.filter(made => made.promises.size > 0 and not @is_called_back(made, hour(1_000_000)))
}

pub fn Thread.quiet_ends(self) -> Moment { @held_open_by(@matters + @possible) }

// Returns when the quiet periods of these matters end, with those of their waiting promises.
fn Thread.held_open_by(self, holding: [Matter]) -> Moment {
  var ends = holding.map(matter => matter.contact.at + matter.topic.quiet)
  for made in @waiting().filter(matter => holding.has(matter)) {
    for promise in made.promises {
      ends.append([promise.due + made.topic.quiet, promise.grace_ends])
    }
  }

  ends.max() else panic("a thread has a matter")
}

fn is_chase(matter: Matter) -> Bool { matter.topic.family == "*" }

fn are_related(one: Matter, other: Matter) -> Bool {
  is_chase(one) or is_chase(other) or one.topic.family == other.topic.family
}

// A matter with 0 quiet days says nothing about another of the customer's calls, except a chase.
fn is_ignored(earlier: Matter, matter: Matter) -> Bool {
  earlier.topic.quiet == 0s
    and matter.contact.kind is :inbound
    and earlier.contact.id != matter.contact.id
    and not is_chase(matter)
}

// Returns true if the thread's real topics are all unrelated to the matter's, or share only a
// catch-all with it.
fn Thread.is_about_something_else(self, matter: Matter) -> Bool {
  real = @matters.filter(other => not is_chase(other))
  real.size > 0 and real.all(other => {
    not are_related(other, matter) or (is_ignored(other, matter) and matter.topic.quiet == 0s)
  })
}

// Returns how well the matter fits, where 0 is not at all.
fn Thread.fit(self, matter: Matter) -> Int {
  if @matters[0].contact.customer != matter.contact.customer { return 0 }
  if matter.reference is not none and @case() is not none {
    return if matter.reference == @case() { 9 } else { 0 }
  }

  if matter.contact.at > @quiet_ends() { return 0 }

  if @matters.all(other => is_ignored(other, matter) or not are_related(other, matter)) { return 0 }
  if @is_about_something_else(matter) { return 0 }

  is_same_topic = not is_chase(matter) and @unguessed.any(other => {
    other.topic == matter.topic and not is_ignored(other, matter)
  })

  is_awaited = matter.contact.kind is not :inbound and @waiting().size > 0
  match (is_same_topic, is_awaited) {
    (true, true) => 4
    (true, false) => 3
    (false, true) => 2
    (false, false) => 1
  }
}

// Returns the positions of the threads that the matter fits best.
fn best_of(threads: [Thread], matter: Matter) -> List<Int> {
  best = max(threads.map(thread => thread.fit(matter)).max() else 0, 1)
  List.filled_by(threads.size, at => Int(at)).filter(at => threads[at].fit(matter) == best)
}

fn Thread.has_quiet_days_for(self, matter: Matter) -> Bool {
  @matters.any(other => are_related(other, matter) and other.topic.quiet > 0s)
}

// The matters that one call logs under one case go together, so they share their ties.
fn tied_for(threads: [Thread], matter: Matter, batch: [Matter]) -> Set<Int> {
  together = batch.filter(other => {
    other == matter or (matter.reference is not none and other.reference == matter.reference)
  })

  // If a matter points only to threads with quiet days, those that share only a catch-all give way.
  is_firm = together.any(other => {
    fits = best_of(threads, other)
    fits.size > 0 and fits.all(at => threads[at].has_quiet_days_for(other))
  })

  Set.of(together.flat_map(other => {
    best_of(threads, other).filter(at => not is_firm or threads[at].has_quiet_days_for(other))
  }))
}

// Returns the matters whose promises the bank's call comes after, and which are still waiting.
fn Thread.waiting_for(self, matter: Matter) -> List<Matter> {
  @waiting()
    .filter(made => matter.contact.kind is not :inbound and made.contact.at < matter.contact.at)
}

fn Thread.awaits_caller(self, matter: Matter) -> Bool {
  @waiting_for(matter).any(made => made.contact.agent == matter.contact.agent)
}

fn Thread.next_due(self, matter: Matter) -> Moment? {
  dues = @waiting_for(matter).flat_map(made => made.promises.map(promise => promise.due))
  dues.filter(due => due >= matter.contact.at).min()
}

// Returns true if the thread awaits only other agents, and one that it ties with awaits the caller.
fn Thread.is_passed_over(self, tied: [Thread], matter: Matter) -> Bool {
  @waiting().size > 0
    and not @awaits_caller(matter)
    and tied.any(other => other.awaits_caller(matter))
}

fn Thread.is_due_after(self, other: Thread, matter: Matter) -> Bool {
  theirs = other.next_due(matter) else return false
  @waiting().size > 0 and (@next_due(matter) else hour(1_000_000)) > theirs
}

// `at` is the thread that a matter would join, and `tied` has all that its call may be about.
data Pick { at: Int, tied: List<Int>, is_giving_way: Bool }

fn pick(threads: [Thread], matter: Matter, batch: [Matter]) -> Pick? {
  own = best_of(threads, matter)
  all = tied_for(threads, matter, batch).keys()
  tied = all.filter(at => not threads[at].is_passed_over(all.map(other => threads[other]), matter))
  likeliest = own.last_where(at => {
    tied.has(at) and not tied.any(other => threads[at].is_due_after(threads[other], matter))
  })

  Pick { at: likeliest else try own.last(), tied, is_giving_way: likeliest is none }
}

// Known cases go first, then the sure matters, then the ties, then those that give way to another
// of their case, and last those that fit nothing.
fn turn_of(threads: [Thread], matter: Matter, batch: [Matter]) -> (Int, Int, Int) {
  Pick { at, tied, is_giving_way } = pick(threads, matter, batch) else return (3, 0, 0)
  fit = threads[at].fit(matter)
  if is_giving_way { return (2, -fit, -at) }
  if tied.size > 1 { (1, -fit, -at) } else { (0, -fit, 0) }
}

fn Thread.add_possible(edit self, matter: Matter) {
  @possible.push(matter)
  @is_in_doubt = true
  is_callback = matter.contact.kind is :outbound and @waiting_for(matter).size > 0
  opens_case = matter.reference is not none
  if matter.contact.kind is :inbound or is_callback or opens_case or matter.promises.size > 0 {
    @doubts.push(matter.contact.at)
  }
}

// `before` has the threads as they were when the first matter with this one's case was placed.
fn place(edit threads: List<Thread>, matter: Matter, batch: [Matter], before: [Thread]) {
  picked = pick(threads, matter, batch)
  chosen = picked?.at
  is_tied = picked is some(Pick { at, tied, .. }) and tied.any(other => other != at)
  contenders = tied_for(before, matter, batch).map(at => before[at])
  var thread = if chosen is some(at) { threads.remove(at) } else { Thread {} }
  var best = if chosen is none { 1 } else { thread.fit(matter) }

  is_same_call = thread.matters.any(other => other.contact.id == matter.contact.id)
  is_call_sure = thread.sure.any(other => other.contact.id == matter.contact.id)
  if best == 9 and not is_same_call { thread.is_in_doubt = false }

  // If this call only guessed where its case belongs, the best of the rest are rivals.
  if best == 9 and is_same_call and not is_call_sure {
    best = max(threads.map(rival => rival.fit(matter)).max() else 0, 1)
  }

  for edit rival in threads {
    if rival.fit(matter) == best and not rival.is_passed_over(contenders, matter) {
      rival.add_possible(matter)
    }
  }

  is_held_by_guess =
    chosen is not none and best != 9 and matter.contact.at > thread.held_open_by(thread.untied)
  if not is_call_sure and (thread.is_in_doubt or is_tied or is_held_by_guess) {
    thread.add_possible(matter)
  } else {
    thread.unguessed.push(matter)
    if not is_tied { thread.untied.push(matter) }
    if not is_same_call { thread.sure.push(matter) }
    if is_tied and matter.promises.size > 0 { thread.doubts.push(matter.contact.at) }
  }

  thread.matters.push(matter)
  threads.push(thread)
}

pub fn threads_of(log: [Matter]) -> List<Thread> {
  in_order = log.sorted_by(m => {
    (
      m.contact.at,
      Int(m.contact.kind),
      m.contact.id[..],
      m.reference is none,
      m.topic.code[..],
      m.reference else "",
    )
  })

  var threads = List<Thread>()  // The one that was last added to is last.
  for batch in in_order.chunks_by(m => (m.contact.id[..], m.reference is none)) {
    var by_case = Map<Text, List<Thread>>()
    for matter in batch.sorted_by(m => turn_of(threads, m, batch)) {
      before = if matter.reference is some(case) {
        copy by_case.get_or_insert(case, threads)
      } else {
        copy threads
      }

      place(edit threads, matter, batch, before)
    }
  }

  threads
}

fn Thread.mark(self, made: Matter, promise: Promise, as_of: Moment) -> Str {
  if @is_called_back(made, by: promise.due) { return "kept" }
  if @is_called_back(made, by: promise.grace_ends) { return "late" }
  if as_of >= promise.grace_ends { "broken" } else { "pending" }
}

pub fn Thread.marks(self, as_of: Moment) -> List<Mark> {
  @matters.flat_map(made => {
    made.promises
      .sorted_by(promise => (promise.due, promise.id[..]))
      .map(promise => Mark { made, promise, name: @mark(made, promise, as_of) })
  })
}

// Returns the matters whose broken promises nobody has followed up.
fn Thread.left_waiting(self, as_of: Moment) -> List<Matter> {
  @marks(as_of).filter_map(mark => {
    spoke = @sure.any(m => m.contact.kind is not :unanswered and m.contact.at > mark.promise.due)
    if mark.name == "broken" and not spoke { mark.made } else { none }
  })
}

pub fn Thread.status(self, as_of: Moment) -> Text {
  if as_of < @quiet_ends() { return "open" }
  if @left_waiting(as_of).is_empty() { "settled" } else { "dropped" }
}

// Returns the matters from the one that brought an unsure case onward, if there's such a case.
fn Thread.unsure(self, first: Matter) -> [Matter] {
  at = @matters.find_where(m => m.reference is not none) else return []
  (before, opening) = (@matters[..at], @matters[at])
  is_catch_all = opening.contact.kind is not :inbound and before.all(m => m.topic.quiet == 0s)
  real = @matters.filter(m => not is_chase(m))
  quoting = real.filter(m => m.reference is not none)
  is_by_chase = quoting.size > 0 and real.any(m => quoting.all(other => not are_related(m, other)))
  if is_by_chase or (before.has(first) and (is_catch_all or not @unguessed.has(opening))) {
    @matters[at..]
  } else {
    []
  }
}

pub fn Thread.answer(self, as_of: Moment) -> Answer? {
  known = @matters.filter(m => @sure.has(m) or m.reference is not none)
  first = try known.first_where(m => m.contact.kind is :inbound)
  calls = @sure.filter(m => m.contact.kind is :inbound and m.contact.at > first.contact.at)
  status = @status(as_of)

  unsure = @unsure(first)
  returns = calls.count(m => not unsure.has(m))
  var doubts = @doubts.filter(at => at > first.contact.at)
  is_off_subject = unsure.has(first)
    and @matters.first_where(m => not is_chase(m)) is some(original)
    and not are_related(original, first)
  if calls.any(m => unsure.has(m))
      or (status == "dropped"
        and (is_off_subject or @left_waiting(as_of).all(m => unsure.has(m)))) {
    doubts.push(unsure[0].contact.at)
  }

  verdict = match (returns > 0, doubts.size > 0, status[..]) {
    (true, _, _) => "came_back"
    (_, true, _) => "unclear"
    (_, _, "open") => "too_early"
    (_, _, "dropped") => "dropped"
    else => "held"
  }

  Answer { first, returns, verdict, doubted_at: doubts.max() }
}
