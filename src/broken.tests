import ./review { Review }
import ./samples { call, hour, promising }

test "only broken promises are listed, oldest first, each under the agent who made it" {
  log = [
    call(0, :dispute),
    promising(call(1, :dispute, agent: "ben"), due: 30),
    promising(call(2, :mortgage, agent: "chen"), due: 20),
    promising(call(3, :lost_card), due: 10),
    call(11, :lost_card, kind: :outbound),
    promising(call(90, :general), due: 95),
  ]
  entries = list(Review(log, as_of: hour(100)).outcomes, :whole_log)
  expect entries.map(entry => "{entry.made_in.agent} {entry.topic.code} {entry.problem}")
    == ["chen mortgage 1", "ben dispute 0"]
}
