import ./matters { Matter }
import ./samples { call, hour, promising }
import ./threading

fn marks(matters: [Matter], as_of: Int) -> Text {
  threading.thread(matters)
    .flat_map(problem => mark_all(problem, hour(as_of)))
    .map(marked => marked.mark.name)
    .join(" ")
}

// The callback is due at 10, and its grace ends at 34.
fn promised() -> Matter { promising(call(0, :dispute), due: 10) }

test "a callback is kept up to the promised time, and late until the grace ends" {
  (at, expected) = each((1, "kept"), (10, "kept"), (11, "late"), (34, "late"), (35, "broken"))
  expect marks([promised(), call(at, :dispute, kind: :outbound)], as_of: 40) == expected
}

test "with no callback, a promise is pending until the grace ends" {
  (as_of, expected) = each((0, "pending"), (11, "pending"), (33, "pending"), (34, "broken"))
  expect marks([promised()], as_of) == expected
}

test "only reaching that customer about that problem, afterward, is a callback" {
  other = each(
    call(5, :dispute),
    call(5, :dispute, kind: :unanswered),
    call(5, :mortgage, kind: :outbound),
    call(5, :dispute, kind: :outbound, customer: "dev"),
    call(-1, :dispute, kind: :outbound),
    call(0, :dispute, kind: :outbound, id: "same instant"),
  )
  expect marks([promised(), other], as_of: 40) == "broken"
}

test "one callback answers every earlier promise, but not its own" {
  expect marks(
    [
      promised(),
      promising(call(5, :dispute), due: 20),
      promising(call(15, :dispute, kind: :outbound), due: 50),
    ],
    as_of: 40,
  ) == "late kept pending"
}

test "a promise holds its problem open for the callback" {
  // The quiet period is only 10 hours, which is less than the grace.
  first = promising(call(0, :mortgage), due: 100)
  expect marks([first, call(124, :mortgage, kind: :outbound)], as_of: 200) == "late"
  expect threading.thread([first])[0].quiet_ends() == hour(124)
  expect threading.thread([promised()])[0].quiet_ends() == hour(110)
}

test "an early callback releases the hold, unless it makes a promise itself" {
  first = promising(call(0, :lost_card), due: 500)
  callback = call(2, :lost_card, kind: :outbound)
  expect threading.thread([first, callback])[0].quiet_ends() == hour(102)

  renewed = promising(call(2, :card_delivery, kind: :outbound), due: 300)
  expect threading.thread([first, renewed, callback])[0].quiet_ends() == hour(350)
}

test "a callback with no reference goes to the problem that's waiting for one" {
  expect marks(
    [
      promising(call(0, :dispute, "A"), due: 10),
      call(1, :dispute, "B"),
      call(2, :dispute, kind: :outbound),
    ],
    as_of: 40,
  ) == "kept"
}

// ## Callbacks that fit several waiting problems

fn promised_by(agent: Str, at: Int, due: Int) -> Matter {
  promising(call(at, :dispute, "case {at}", agent: agent), due)
}

// Says how the last matter of each problem is linked to it, which is `first` if it got no call.
fn last_links(matters: [Matter]) -> Text {
  threading.thread(matters)
    .map(problem => problem.steps[problem.steps.size - 1].link.name)
    .join(" ")
}

test "the bank's call prefers its own agent's promise, whenever that's due" {
  waiting = [promised_by("amy", 0, due: each(2, 50)), promised_by("ben", 1, due: 10)]
  ring = call(5, :dispute, kind: each(:outbound, :unanswered))
  expect last_links(waiting + [ring]) == "related_topic first"
  expect threading.thread(waiting + [ring])[1].quiet_ends() == hour(110)
}

test "the very same topic still beats the agent's own promise" {
  amys = promising(call(0, :lost_card, "A"), due: 10)
  bens = promising(call(1, :card_delivery, "B", agent: "ben"), due: 10)
  expect last_links([amys, bens, call(5, :card_delivery, kind: :outbound)]) == "first related_topic"
}

test "another agent's call goes to the promise that's due next, and then to the latest problem" {
  (amys, bens, expected) = each(
    (10, 11, "guess first"),
    (5, 6, "guess first"),
    (50, 4, "guess first"),
    (11, 10, "first guess"),
    (10, 10, "first guess"),
    (4, 3, "first guess"),
    (3, 4, "first guess"),
  )
  ring = call(5, :dispute, kind: each(:outbound, :unanswered), agent: "chen")
  expect last_links([promised_by("amy", 0, amys), promised_by("ben", 1, bens), ring]) == expected
}

test "an overdue promise doesn't hide its problem's next one" {
  twice = promising(promising(promised_by("amy", 0, due: 3), due: 30), due: 9)
  ring = call(5, :dispute, kind: :outbound, agent: "chen")
  expect last_links([twice, promised_by("ben", 1, due: 10), ring]) == "guess first"
}

test "an agent with promises in two problems ties between just those" {
  problems = threading.thread([
    promised_by("amy", 0, due: 20),
    promised_by("amy", 1, due: 30),
    promised_by("ben", 2, due: 10),
    call(5, :dispute, kind: :outbound),
  ])
  expect problems[0].steps[1].link is :guess
  expect problems[2].doubt.last_decisive_at is none and problems[2].quiet_ends() == hour(110)
}

test "a promise that was answered, or is made in this very call, doesn't draw it" {
  earlier = [promised_by("amy", 0, due: 10), promised_by("ben", 1, due: 20)]
  answered = promising(call(2, :dispute, "case 0", :outbound, agent: "chen"), due: 30)
  expect last_links(earlier + [answered, call(5, :dispute, kind: :outbound)]) == "same_case guess"

  renewed = promising(call(5, :dispute, "case 0", :outbound), due: 10)
  expect last_links(earlier + [renewed, call(5, :dispute, kind: :outbound)]) == "same_case guess"
}

test "a callback that opens one case for two waiting problems is placed the same way" {
  (agent, expected) = each(("amy", "broken kept"), ("ben", "kept broken"), ("chen", "kept broken"))
  matters = [
    promising(call(0, :lost_card, agent: "ben"), due: 10),
    promising(call(1, :dispute), due: 20),
    call(5, each(:lost_card, :card_delivery), "A", :outbound, agent: agent),
    call(5, :dispute, "A", :outbound, agent: agent),
  ]
  expect marks(matters, as_of: 500) == expected
  expect last_links(matters).contains("guess") == (agent == "chen")
}

test "an agent's own promise doesn't settle a tie with a problem that awaits nothing" {
  matters = [
    promising(call(0, :lost_card), due: 10),
    call(1, :dispute, agent: "ben"),
    call(5, :lost_card, "A", :outbound),
    call(5, :dispute, "A", :outbound),
  ]
  expect last_links(matters) == "guess first"
}
