import ./samples { call, hour, promising }

type Hours = Int where 0 <= it <= 3
type Agent = amy | ben
data Made { agent: Agent, at: Hours, due_in: Hours }

test "a call sees just the earlier promises, however many there are" (
  made: List<Made>,
  now: Hours,
) {
  ring = call(now, :dispute, kind: :outbound, agent: "amy")
  var waiting = Waiting.nothing, earlier = List<Made>()
  for each in made.sorted_by(each => each.at) {
    waiting.add(promising(call(each.at, :dispute, agent: each.agent.name), each.at + each.due_in))
    if each.at < now { earlier.push(each) }

    dues = earlier.map(promise => hour(promise.at + promise.due_in))
    expect waiting.next_due(ring.contact.value) == dues.filter(due => due >= hour(now)).min()
    expect waiting.is_owed_by(ring.contact.value) == earlier.any(promise => promise.agent is :amy)
  }
}
