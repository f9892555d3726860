import ./samples { call, hour, promising }

// Returns each problem's contacts, and why they're in it.
fn courses(matters: [Matter]) -> Text {
  thread(matters)
    .map(problem => problem.steps.map(step => "{step.matter.contact.id} {step.link}").join(", "))
    .join(" | ")
}

expect courses([]) == ""

test "a related topic joins a problem up to the end of its quiet period" {
  expect courses([call(0, :lost_card), call(100, :card_delivery)]) == "0 first, 100 related_topic"
  expect courses([call(0, :lost_card), call(101, :card_delivery)]) == "0 first | 101 first"
}

test "each contact starts a quiet period, and none shortens an earlier one" {
  expect courses([call(0, :mortgage), call(10, :mortgage), call(20, :mortgage)])
    == "0 first, 10 related_topic, 20 related_topic"
  expect courses([call(0, :lost_card), call(1, :card_delivery), call(99, :lost_card)])
    == "0 first, 1 related_topic, 99 related_topic"
}

test "an unrelated topic, another case or another customer is another problem" {
  expect courses([call(0, :lost_card), call(1, :mortgage)]) == "0 first | 1 first"
  expect courses([call(0, :dispute, "A"), call(1, :dispute, "B")]) == "0 first | 1 first"
  expect courses([call(0, :dispute, "A"), call(1, :dispute, "A", customer: "dev")])
    == "0 first | 1 first"
}

test "a case reference joins any topic, at any time, and opens the problem again" {
  expect courses([call(0, :lost_card, "A"), call(900, :dispute, "A"), call(901, :dispute)])
    == "0 first, 900 same_case, 901 related_topic"
}

test "a problem takes the first case that's opened for it, and no other" {
  expect courses([
    call(0, :dispute),
    call(1, :dispute, "A"),
    call(2, :dispute, "B"),
    call(500, :dispute, "A"),
  ]) == "0 first, 1 related_topic, 500 same_case | 2 first"
}

test "one call can be part of several problems" {
  expect courses([call(0, :lost_card), call(5, :mortgage), call(5, :lost_card), call(9, :mortgage)])
    == "0 first, 5 related_topic | 5 first, 9 related_topic"
}

test "related matters in one call are one problem" {
  expect courses([call(0, :lost_card), call(0, :card_delivery)]) == "0 first, 0 same_call"
}

test "the input needn't be in the order of time" {
  expect courses([call(9, :dispute), call(0, :dispute)]) == "0 first, 9 related_topic"
}

test "a problem with the very same topic beats a later one that's only related" {
  expect courses([call(0, :lost_card, "A"), call(1, :card_delivery, "B"), call(2, :lost_card)])
    == "0 first, 2 related_topic | 1 first"
}

test "a call that fits two problems is a guess, and starts a quiet period for both" {
  matters = [call(0, :dispute, "A"), call(1, :dispute, "B"), call(90, :dispute)]
  expect courses(matters) == "0 first | 1 first, 90 guess"
  for problem in thread(matters) {
    expect problem.quiet_ends() == hour(190) and problem.doubt.last_decisive_at == hour(90)
  }
}

test "what follows a guess is a guess too, until the case is quoted" {
  expect courses([
    call(0, :lost_card, "A"),
    call(1, :lost_card, "B"),
    call(1, :dispute, "B"),
    call(90, :lost_card),
    call(150, :dispute),  // Only the guess has kept B open until now.
    call(151, :dispute, "B"),
    call(152, :dispute),
  ]) == "0 first | 1 first, 1 same_call, 90 guess, 150 guess, 151 same_case, 152 related_topic"
}

test "a guess that went to another problem holds this one open, and no longer than its own period" {
  earlier = [
    call(0, :lost_card, "A"),
    call(1, :lost_card, "B"),
    call(90, :lost_card),
    call(91, :mortgage, "A"),
  ]
  expect courses(earlier + [call(190, :mortgage)])
    == "0 first, 91 same_case, 190 guess | 1 first, 90 guess"
  expect courses(earlier + [call(191, :mortgage)])
    == "0 first, 91 same_case | 1 first, 90 guess | 191 first"
}

test "a promise that's in no guess or tie surely holds its problem open, until it's had a callback" {
  earlier = [
    call(0, :lost_card, "A"),
    call(1, :lost_card, "B"),
    call(90, :lost_card),
    promising(call(91, :mortgage, "A"), due: 120),
  ]
  start = "0 first, 91 same_case"
  expect courses(earlier + [call(144, :mortgage)])
    == "{start}, 144 related_topic | 1 first, 90 guess"
  expect courses(earlier + [call(145, :mortgage)]) == "{start}, 145 guess | 1 first, 90 guess"
  expect courses(earlier + [call(92, :mortgage, "A", :outbound), call(144, :mortgage)])
    == "{start}, 92 same_case, 144 guess | 1 first, 90 guess"
}

test "a topic with 0 quiet days doesn't break a tie for another of the customer's calls" {
  earlier = [call(0, :lost_card, "A"), call(1, :card_limit, "A"), call(2, :lost_card, "B")]
  expect courses(earlier + [call(3, :card_limit)]) == "0 first, 1 same_case | 2 first, 3 guess"
  expect courses(earlier + [call(3, :card_limit, kind: :outbound)])
    == "0 first, 1 same_case, 3 related_topic | 2 first"
}

test "a topic with 0 quiet days draws its own call's related matters, but not another enquiry" {
  earlier = [call(0, :dispute, "A"), call(1, :general, "A")]
  expect courses(earlier + [call(2, :general, "A"), call(2, :other)])
    == "0 first, 1 same_case, 2 same_case, 2 same_call"
  expect courses(earlier + [call(2, :dispute, "A"), call(2, :general)])
    == "0 first, 1 same_case, 2 same_case | 2 first"
  expect courses(earlier + [call(1, :general, id: "transfer")])
    == "0 first, 1 same_case | transfer first"
}

test "with no chase, a topic with 0 quiet days doesn't draw a customer's call on one that has some" {
  expect courses([call(0, :dispute, "A"), call(1, :card_limit, "A"), call(2, :lost_card)])
    == "0 first, 1 same_case | 2 first"
}

test "a promise under a catch-all holds its problem open for the problem's other topics" {
  earlier = [call(0, :dispute, "A"), promising(call(1, :general, "A"), due: 300)]
  expect courses(earlier + [call(200, :general), call(201, :dispute)])
    == "0 first, 1 same_case, 201 related_topic | 200 first"
}

test "a guess under a topic with quiet days draws a later call, as another guess" {
  expect courses([
    call(0, :dispute, "A"),
    call(1, :card_limit, "A"),
    call(2, :dispute, "B"),
    call(3, :card_limit, "B"),
    call(4, :lost_card, kind: :outbound),
    call(5, :lost_card),
  ]) == "0 first, 1 same_case | 2 first, 3 same_case, 4 guess, 5 guess"
}

// ## Chases

test "a chase starts a quiet period of its own length, for all of its problem's topics" {
  earlier = [call(0, :mortgage), call(10, :update)]
  expect courses(earlier + [call(40, :mortgage)]) == "0 first, 10 related_topic, 40 related_topic"
  expect courses(earlier + [call(41, :mortgage)]) == "0 first, 10 related_topic | 41 first"
}

test "a chase doesn't let an unrelated matter with no case into its problem" {
  chase = call(1, :chase, each(none, some("A")), kind: each(:inbound, :outbound))
  other = call(2, each(:dispute, :general), kind: each(:inbound, :outbound))
  expect courses([call(0, :lost_card), chase, other]) == "0 first, 1 related_topic | 2 first"
}

test "a call can chase one problem and start another" {
  expect courses([call(0, :lost_card), call(1, :chase), call(1, :dispute)])
    == "0 first, 1 related_topic | 1 first"
}

test "a problem that has only chases is about the first other topic to join it" {
  expect courses([
    call(0, :chase),
    call(1, :update),
    call(2, each(:dispute, :general)),
    call(3, :lost_card),
  ]) == "0 first, 1 related_topic, 2 related_topic | 3 first"
}

test "a chased catch-all draws a topic of its family only if that has quiet days" {
  earlier = [promising(call(0, :card_limit), due: 10), call(1, :update, kind: :outbound)]
  expect courses(earlier + [call(2, :lost_card)]) == "0 first, 1 related_topic, 2 related_topic"
  expect courses(earlier + [call(2, :card_limit)]) == "0 first, 1 related_topic | 2 first"
}
