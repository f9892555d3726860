import ./matters { Matter }
import ./review { Review }
import ./samples { call, hour }

fn judge(matters: [Matter]) -> List<Outcome> { Review(matters, as_of: hour(1000)).outcomes }

fn shown(entries: [Entry]) -> List<Text> {
  entries.map(entry => "{entry.label} {entry.tally.with_verdict(:came_back)}/{entry.tally.answers}")
}

test "topics are ranked by how many came back, and then by the share" {
  judged = judge([
    call(0, :mortgage),
    call(1, :mortgage),
    call(100, :mortgage),
    call(101, :mortgage),
    call(200, :mortgage),
    call(2, :dispute),
    call(3, :dispute),
    call(4, :dispute),
    call(500, :dispute),
    call(5, :lost_card),
    call(6, :card_delivery),
  ])
  expect shown(by_topic(judged, :whole_log))
    == ["mortgage (mortgage) 2/3", "lost_card (lost_card) 1/1", "dispute (dispute) 1/2"]
  expect total(judged, :whole_log).answers == 6 and total(judged, :whole_log).returns == 5
}

test "a first call with two topics of one problem counts under both, but once for its agent" {
  judged = judge([call(0, :lost_card), call(0, :card_delivery), call(1, :lost_card, agent: "ben")])
  expect shown(by_topic(judged, :whole_log))
    == ["card_delivery (card_delivery) 1/1", "lost_card (lost_card) 1/1"]
  expect shown(by_agent(judged, :whole_log)) == ["amy 1/1"]
}

test "only the same customer's other call, in the quiet period, would have failed a held answer" {
  (other, expected) = each(
    (call(10, :dispute), 1),
    (call(11, :dispute), 0),
    (call(0, :dispute), 0),
    (call(5, :mortgage), 0),
    (call(5, :dispute, kind: :outbound), 0),
    (call(5, :dispute, customer: "dev"), 0),
  )
  expect held_despite_other_calls(judge([call(0, :mortgage), other]), :whole_log) == expected
}
