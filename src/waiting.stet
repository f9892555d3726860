// The promises in one problem that have had no callback.
import sorted { SortedMap }
import ./matters { Contact, Matter }
import ./tallies { by_agent }

// Each value is when the first such promise was made, since a contact can't be the callback for a
// promise that's made at the same instant.
pub type Waiting {
  by_agent: Map<Text, Moment> = Map(),
  by_due: SortedMap<Moment, Moment> = SortedMap.new(),
}

pub fn Waiting.new() -> Waiting { Waiting {} }

// Matters have to be added in the order of time.
pub fn Waiting.add(edit self, matter: Matter) {
  for promise in matter.promises {
    _ = @by_agent.get_or_insert(matter.contact.agent, matter.contact.at)
    _ = @by_due.get_or_insert(promise.due, matter.contact.at)
  }
}

// Returns true if this call's agent made one of the promises.
pub fn Waiting.is_owed_by(self, call: Contact) -> Bool {
  @by_agent.get(call.agent) is some(made_at) and made_at < call.at
}

// Returns when the next promise is due, at or after this call.
pub fn Waiting.next_due(self, call: Contact) -> Moment? {
  for entry in @by_due.iter().at_least(call.at) {
    if entry.value < call.at { return entry.key }
  }

  none
}
