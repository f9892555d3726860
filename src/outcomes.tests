import ./matters { Kind, Matter }
import ./samples { Subject, call, hour, promising, recoded }
import ./threading

// Returns each problem's status, and the verdict on its first answer.
fn judged(matters: [Matter], as_of: Int) -> Text {
  threading.thread(matters)
    .map(problem => {
      outcome = judge(problem, hour(as_of))
      answer = outcome.first_answer else return "{outcome.status}"
      "{outcome.status} {problem.steps[answer.step].matter.contact.agent} {answer.verdict}"
    })
    .join(" | ")
}

test "a problem is settled only once its whole quiet period has been observed" {
  expect judged([call(0, :dispute)], as_of: 99) == "open amy too_early"
  expect judged([call(0, :dispute)], as_of: 100) == "settled amy held"
}

test "calling again counts against the first agent, and restarts the quiet period" {
  matters = [call(0, :lost_card), call(60, :card_delivery, agent: "ben")]
  expect judged(matters, as_of: 109) == "open amy came_back"
  expect judged(matters, as_of: 110) == "settled amy came_back"
}

test "a call about an unrelated matter doesn't count against the earlier agent" {
  expect judged([call(0, :lost_card), call(1, :dispute, agent: "ben")], as_of: 500)
    == "settled amy held | settled ben held"
}

test "each matter in a call is judged by itself" {
  expect judged([call(0, :lost_card), call(0, :dispute), call(1, :dispute)], as_of: 500)
    == "settled amy came_back | settled amy held"
}

test "a second record of the same call or instant isn't a return" {
  second = each(call(0, :card_delivery), call(0, :lost_card, agent: "ben", id: "transfer"))
  expect judged([call(0, :lost_card), second], as_of: 500) == "settled amy held"
}

test "a return that covers two matters of a problem counts once" {
  problems = threading.thread([call(0, :lost_card), call(1, :lost_card), call(1, :card_delivery)])
  expect judge(problems[0], hour(500)).first_answer?.returns == 1
}

test "the bank's own calls are neither first answers nor returns" {
  bank = call(1, :dispute, kind: each(:outbound, :unanswered), agent: "ben")
  expect judged([bank], as_of: 500) == "settled"
  expect judged([call(0, :dispute), bank], as_of: 500) == "settled amy held"
  expect judged([bank, call(2, :dispute)], as_of: 500) == "settled amy held"
}

test "a call that fits two problems is held against neither agent" {
  matters = [call(0, :dispute, "A"), call(1, :dispute, "B", agent: "ben"), call(90, :dispute)]
  expect judged(matters, as_of: 189) == "open amy unclear | open ben unclear"
  expect judged(matters, as_of: 190) == "settled amy unclear | settled ben unclear"
}

test "a guess that opens a case can be its first answer, so that quoting the case is a return" {
  // The last of these fits both problems, which leaves them in doubt.
  earlier = [
    call(0, :dispute, "A"),
    call(1, :lost_card, kind: :outbound),
    call(2, :lost_card, "A", kind: :outbound),
    call(3, :lost_card, kind: :outbound),
  ]
  opening = call(4, :lost_card, "B", agent: "ben")
  again = call(5, :lost_card, "B", agent: "chen")
  expect judged(earlier + [opening], as_of: 500) == "settled amy held | settled ben held"
  expect judged(earlier + [opening, again], 500) == "settled amy held | settled ben came_back"
  expect judged(earlier + [call(4, :lost_card)], as_of: 500) == "settled amy unclear | settled"
}

test "silence after a broken promise isn't a settlement" {
  promised = promising(call(0, :dispute), due: 10)
  expect judged([promised], as_of: 109) == "open amy too_early"
  expect judged([promised], as_of: 110) == "dropped amy dropped"
  expect judged([promised, call(20, :dispute, kind: :unanswered)], 500) == "dropped amy dropped"
  expect judged([promised, call(10, :dispute)], as_of: 500) == "dropped amy came_back"
  expect judged([promised, call(11, :dispute)], as_of: 500) == "settled amy came_back"
  expect judged([promised, call(50, :dispute, kind: :outbound)], as_of: 500) == "settled amy held"
}

test "a third agent's callback for two waiting problems answers only one, and fails neither answer" {
  matters = [
    promising(call(0, :dispute, "A"), due: 10),
    promising(call(1, :dispute, "B", agent: "ben"), due: 10),
    call(2, :dispute, kind: :outbound, agent: "chen"),
  ]
  expect judged(matters, as_of: 500) == "dropped amy unclear | settled ben unclear"
}

test "a guess doesn't count as speaking with a customer who was left waiting" {
  matters = [
    call(0, :dispute, "A"),
    promising(call(1, :dispute, "B", agent: "ben"), due: 10),
    call(50, :dispute),
  ]
  expect judged(matters, as_of: 500) == "settled amy unclear | dropped ben unclear"
}

test "a promise for the far future keeps its problem open" {
  expect judged([promising(call(0, :dispute), due: 9_000_000)], 500) == "open amy too_early"
}

test "no topic of a guessed call breaks a later tie" {
  matters = [
    call(0, :lost_card, "A"),
    call(1, :lost_card, "B", agent: "ben"),
    call(2, :card_delivery, kind: :outbound),  // This call fits both problems.
    recoded(call(2, :card_delivery, kind: :outbound), "new_pin"),
    call(3, :lost_card, "B", kind: :outbound),
    recoded(call(4, :card_delivery), each("card_delivery", "new_pin")),
  ]
  expect judged(matters, as_of: 500) == "settled amy unclear | settled ben unclear"
}

test "a guess that opens a case leaves its problem in doubt, however many rows it has" {
  earlier = [
    promising(call(0, :card_limit), due: 10),
    promising(call(1, :card_limit, agent: "ben"), due: 10),
  ]
  guess = [
    call(2, :card_delivery, "A", kind: :outbound, agent: "chen"),
    call(2, :lost_card, "A", kind: :outbound, agent: "chen"),
  ]
  expect judged(earlier + guess[..each(1, 2)] + [call(3, :card_delivery)], as_of: 500)
    == "dropped amy unclear | settled ben unclear"
}

// ## Calls that cover several matters

// Gives the matter a code that sorts before the others, and then one that sorts after them.
fn spelled_either_way(matter: Matter) -> Matter { recoded(matter, each("a", "z")) }

test "coming back counts when the call opens a case that has another matter too" {
  again = [
    call(1, :lost_card, "A", agent: "ben"),
    spelled_either_way(call(1, :dispute, "A", agent: "ben")),
  ]
  expect judged([call(0, :lost_card)] + again, as_of: 500) == "settled amy came_back"
}

test "a callback counts when it opens a case that has another matter too" {
  callback = [
    call(1, :lost_card, "A", kind: :outbound),
    spelled_either_way(call(1, :general, "A", kind: :outbound)),
  ]
  expect judged([promising(call(0, :lost_card), due: 10)] + callback, 500) == "settled amy held"
}

test "a call that's surely about a problem counts, even if its other matter is a tie" {
  matters = [
    call(0, :lost_card, "A"),
    call(1, :card_delivery, "B", agent: "ben"),
    call(2, :lost_card),
    spelled_either_way(call(2, :card_limit)),
  ]
  expect judged(matters, as_of: 500) == "settled amy came_back | settled ben unclear"
}

test "of two cases that one call opens, a problem takes the one with its very own topic" {
  matters = [
    call(0, :lost_card),
    call(1, :lost_card, "A", kind: :outbound),
    spelled_either_way(call(1, :card_delivery, "B", kind: :outbound)),
    call(2, :card_delivery, "B", agent: "ben"),
  ]
  expect judged(matters, as_of: 500) == "settled amy held | settled ben held"
}

test "a call that opens one case for two problems is held against neither agent" {
  matters = [
    call(0, :lost_card),
    call(1, :dispute, agent: "ben"),
    recoded(call(2, :lost_card, "A"), "m"),
    spelled_either_way(call(2, :dispute, "A")),
  ]
  expect judged(matters, as_of: 101) == "open amy unclear | open ben unclear"
}

test "a catch-all doesn't draw a new case away from the problem that has its other topic" {
  matters = [
    call(0, :dispute),
    promising(call(1, :general, agent: "ben"), due: 10),
    call(2, :general, "A", kind: :outbound),
    spelled_either_way(call(2, :dispute, "A", kind: :outbound)),
    call(3, :general, kind: :outbound),
    call(4, :dispute, each(none, some("A"))),
  ]
  expect judged(matters, as_of: 500) == "settled amy came_back | settled ben held"
}

test "a catch-all doesn't take a new case that two other problems tie for" {
  problems = threading.thread([
    call(0, :lost_card),
    call(1, :dispute),
    promising(call(2, :general), due: 10),
    call(3, :lost_card, "A", kind: :outbound),
    call(3, :dispute, "A", kind: :outbound),
    call(3, :general, "A", kind: :outbound),
  ])
  expect problems.map(problem => problem.reference else "") == ["", "A", ""]
}

// ## Guesses about the bank's calls

test "a guessed callback with no case or promise leaves unclear only problems that awaited one" {
  ring = call(5, :dispute, kind: :outbound, agent: "chen")
  (amys, bens) = (call(0, :dispute, "A"), call(1, :dispute, "B", agent: "ben"))
  expect judged([amys, bens, ring], as_of: 500) == "settled amy held | settled ben held"

  // The unanswered call is a tie, so the callback that follows it is a guess.
  missed = call(2, :dispute, kind: :unanswered, agent: "chen")
  expect judged([amys, promising(bens, due: 10), ring], 500)
    == "settled amy held | settled ben held"
  expect judged(
    [promising(amys, 10), promising(bens, 20), missed, call(5, :dispute, kind: :outbound)],
    500,
  ) == "settled amy unclear | dropped ben dropped"
}

test "a callback that's a guess hides no return, and is unclear before it's too early" {
  matters = [
    promising(call(0, :dispute, "A"), due: 10),
    promising(call(1, :dispute, "B", agent: "ben"), due: 20),
    call(5, :dispute, kind: :outbound, agent: "chen"),
    call(each(4, 6), :dispute, "A"),
  ]
  expect judged(matters, as_of: 7) == "open amy came_back | open ben unclear"
}

test "a callback that's a guess doesn't touch a later first answer" {
  matters = [
    promising(call(0, :dispute, "A", :outbound), due: 10),
    promising(call(1, :dispute, "B", :outbound), due: 20),
    call(5, :dispute, kind: :outbound, agent: "chen"),
    call(each(5, 6), :dispute, "A", id: "first"),
  ]
  expect judged(matters, as_of: 500) == "settled amy held | dropped"
}

test "a call that surely answers a problem leaves it clear, if its tied matter makes no promise" {
  matters = [
    promising(call(0, :dispute, "A"), due: 10),
    promising(call(1, :dispute, "B", agent: "ben"), due: 20),
    promising(call(5, :dispute, "A", :outbound, agent: "chen"), due: 30),
    call(5, :dispute, kind: :outbound, agent: "chen"),
    call(25, :dispute, "A", :outbound),
  ]
  expect judged(matters, as_of: 500) == "settled amy held | settled ben unclear"
}

// ## Unsure cases

// Amy's general enquiry awaits a callback, and gets a case from the bank's call at 5.
fn enquiry_with_case(kind: Kind) -> List<Matter> {
  [
    promising(call(0, :general), due: 10),
    call(5, :general, "A", kind, agent: "chen"),
    call(5, :dispute, "A", kind, agent: "chen"),
  ]
}

test "after an unsure case, the customer's calls leave the answer unclear, quoted or not" {
  again = call(each(5, 6), :dispute, each(none, some("A")), id: "again")
  matters = enquiry_with_case(each(:outbound, :unanswered)) + [again]
  answer = judge(threading.thread(matters)[0], hour(each(7, 500))).first_answer
  expect answer?.verdict == :unclear and answer?.returns == 0
}

test "a promise after an unsure case leaves the answer unclear only where it would have dropped it" {
  promised = enquiry_with_case(:outbound) + [promising(call(6, :dispute, "A", :outbound), due: 20)]
  expect judged(promised, as_of: 119) == "open amy too_early"
  expect judged(promised, as_of: 120) == "dropped amy unclear"
  expect judged(promised + [call(50, :dispute, "A", :outbound)], 500) == "settled amy held"
}

test "an answer's own promise from before an unsure case drops it, whatever later promises do" {
  later = promising(call(6, :dispute, "A", :unanswered), due: 20)
  expect judged(enquiry_with_case(:unanswered) + [later], as_of: 500) == "dropped amy dropped"
}

test "a case from the bank's catch-all call is sure if it came before the first answer" {
  opening = [
    promising(call(0, :general, kind: :outbound), due: 10),
    call(1, :general, "A", :outbound),
  ]
  expect judged(opening + [call(2, :general, "A"), call(3, :general, "A")], as_of: 500)
    == "settled amy came_back"
}

test "a case from the bank's 0-day call is sure if the problem has a related topic with quiet days" {
  first = [promising(call(0, :card_limit), due: 10), call(0, :lost_card)]
  expect judged(first + [call(5, :card_limit, "A", :outbound), call(6, :general, "A")], 500)
    == "settled amy came_back"
}

test "the bank's call that opens a case by a guess needn't be answered to leave doubt" {
  kind: Kind = each(:outbound, :unanswered)
  matters = [
    call(0, :lost_card),
    call(1, :dispute, agent: "ben"),
    call(2, :lost_card, "A", kind),
    call(2, :dispute, "A", kind),
  ]
  expect judged(matters, as_of: 500) == "settled amy unclear | settled ben unclear"
}

test "a case that a transfer brings by a guess is unsure, though no time has passed" {
  matters = [
    call(0, :lost_card),
    call(0, :dispute),
    call(0, :lost_card, "A", id: "transfer"),
    call(0, :dispute, "A", id: "transfer"),
    call(5, :general, "A"),
  ]
  expect judged(matters, as_of: 500) == "settled amy held | settled amy unclear"
}

// ## Limits that README.md and NOTES.md give

test "of two new cases that fit equally well, a problem takes the first by topic and then by case" {
  (other, expected) = each((call(1, :card_delivery, "A"), "A"), (call(1, :card_limit, "A"), "B"))
  problems = threading.thread([call(0, :lost_card), call(1, :card_delivery, "B"), other])
  expect problems[0].reference == expected
}

test "a callback's second matter can answer a second waiting problem" {
  matters = [
    promising(call(0, :lost_card, "A"), due: 10),
    promising(call(1, :lost_card, "B", agent: "ben"), due: 10),
    call(5, :card_delivery, kind: :outbound),
    call(5, :card_limit, kind: :outbound),
  ]
  expect judged(matters, as_of: 500) == "settled amy held | settled ben held"
}

test "an unsure case keeps out a callback that opens another" {
  callback = call(6, :general, "B", :outbound)
  expect judged(enquiry_with_case(:unanswered) + [callback], 500) == "dropped amy dropped | settled"
}

test "an unrelated callback that quotes a chase's unsure case still keeps a promise" {
  later = [call(1, :update, "A", :unanswered), call(2, :mortgage, "A", :outbound)]
  expect judged([promising(call(0, :lost_card), due: 10)] + later, 500) == "settled amy held"
}

// ## Chases

// Amy answers a call about a card, and then Ben rings with an update and promises another.
fn card_with_promised_update() -> List<Matter> {
  [call(0, :lost_card), promising(call(1, :update, kind: :outbound, agent: "ben"), due: 10)]
}

test "a callback under a related topic can keep a promise that was made in a chase" {
  subject: Subject = each(:card_delivery, :card_limit, :chase)
  calls = [call(2, subject, kind: :unanswered), call(3, subject, kind: :outbound)]
  expect judged(card_with_promised_update() + calls, as_of: 500) == "settled amy held"
}

test "a callback under a new family keeps a chase's promise if the problem has only chases" {
  (subject, others) = each((Subject.dispute, "settled"), (Subject.general, "settled | settled"))
  calls = [call(2, subject, kind: :unanswered), call(3, subject, kind: :outbound)]
  expect judged(card_with_promised_update() + calls, as_of: 500) == "dropped amy dropped | {others}"
  expect judged([promising(call(0, :chase), due: 10)] + calls, as_of: 500) == "settled amy held"
}

test "an unrelated call after a chase's promise starts a problem, which draws later calls" {
  earlier = card_with_promised_update() + [call(2, :dispute, kind: :outbound)]
  expect judged(earlier + [call(3, :dispute, agent: "chen")], as_of: 500)
    == "dropped amy dropped | settled chen held"
  expect judged(earlier + [call(3, :dispute, kind: :outbound)], as_of: 500)
    == "dropped amy dropped | settled"
}

test "a callback's new case or promise doesn't change whether it keeps a chase's promise" {
  callback =
    each(call(2, :dispute, "A", :outbound), promising(call(2, :dispute, kind: :outbound), 9))
  later = [callback, call(3, :dispute, "A", :outbound)]
  expect judged(card_with_promised_update() + later, as_of: 500) == "dropped amy dropped | settled"
  expect judged([promising(call(0, :chase), due: 10)] + later, as_of: 500) == "settled amy held"
}

test "a chase doesn't let an unrelated call with no case keep a promise made under a real topic" {
  matters = [
    promising(call(0, :lost_card), due: 10),
    call(1, :chase),
    call(2, :dispute, kind: :outbound),
  ]
  expect judged(matters, as_of: 500) == "dropped amy came_back | settled"
}

test "a case that a chase brings is unsure while only another family quotes it" {
  later = [call(1, :update, "A", :outbound), call(2, :dispute, "A")]
  expect judged([call(0, :lost_card)] + later, as_of: 500) == "settled amy unclear"
  expect judged([promising(call(0, :general), due: 10)] + later, 500) == "settled amy unclear"

  linking = call(3, :card_delivery, "A", :outbound)
  expect judged([call(0, :lost_card), linking] + later, as_of: 500) == "settled amy came_back"
}

test "only a promise from before a chase's unsure case drops the answer" {
  later = [call(1, :update, "A", :unanswered), promising(call(2, :dispute, "A", :unanswered), 10)]
  expect judged([call(0, :lost_card)] + later, as_of: 500) == "dropped amy unclear"
  expect judged([promising(call(0, :lost_card), due: 10)] + later, 500) == "dropped amy dropped"
}

test "a chase's unsure case that would have failed nothing leaves no doubt" {
  later = [call(1, :update, "A", :outbound), call(2, :dispute, "A", :outbound)]
  expect judged([call(0, :lost_card)] + later, as_of: 500) == "settled amy held"
}

test "a promise from before a chase's case can't drop an answer that only the case links to it" {
  (answer, verdict) = each((call(3, :dispute, "A"), "unclear"), (call(3, :lost_card), "dropped"))
  matters = [
    promising(call(0, :lost_card, kind: :outbound), due: 10),
    call(1, :update, "A", :unanswered),
    call(2, :dispute, "A", :unanswered),
    answer,
  ]
  expect judged(matters, as_of: 500) == "dropped amy {verdict}"
}

// ## Promises in ties

test "a promise on a tied call's other matter leaves no doubt" {
  matters = [
    call(0, :lost_card, "A"),
    call(1, :lost_card, "B", agent: "ben"),
    call(2, :lost_card, kind: :outbound),
    promising(call(2, :mortgage, kind: :outbound), due: 10),
  ]
  expect judged(matters, as_of: 500) == "settled amy held | settled ben held | dropped"
}

test "a tie's promise leaves only an earlier first answer unclear, even while it's pending" {
  matters = [
    call(0, :lost_card, "A"),
    call(1, :lost_card, "B", :outbound),
    promising(call(2, :lost_card, kind: :unanswered), due: 10),
    call(3, :lost_card, "B", agent: "ben"),
  ]
  expect judged(matters, as_of: 4) == "open amy unclear | open ben too_early"
}
