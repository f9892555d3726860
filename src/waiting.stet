// The promises in one problem that have had no callback. A call can only answer those that were
// made before it, so the methods here leave out any from its own instant.
import sorted { SortedMap }
import ./matters { Contact, Matter }
import ./tallies { by_agent }

// A promise, with the call in which it was made.
pub data Owed { made_in: Frozen<Contact>, due: Moment }

// Each value is when the first such promise was made.
pub type Index {
  by_agent: Map<Text, Moment> = Map(),
  by_due: SortedMap<Moment, Moment> = SortedMap.new(),
}

fn Index.add(edit self, owed: Owed) {
  _ = @by_agent.get_or_insert(owed.made_in.agent, owed.made_in.at)
  _ = @by_due.get_or_insert(owed.due, owed.made_in.at)
}

// Most problems have at most one, and an index for each would take much of a large log's memory.
pub type Waiting = nothing | one(Owed) | several(Box<Index>)

pub fn Waiting.new(first: Matter) -> Waiting {
  var waiting = Waiting.nothing
  waiting.add(first)
  waiting
}

// Matters have to be added in the order of time.
pub fn Waiting.add(edit self, matter: Matter) {
  claim (self is :nothing) == ((old self) is :nothing and matter.promises.size == 0)

  for promise in matter.promises {
    @add_owed(Owed { made_in: matter.contact, due: promise.due })
  }
}

fn Waiting.add_owed(edit self, take owed: Owed) {
  match edit self {
    :nothing => self = :one(owed)
    :one(first) => {
      var index = Index {}
      index.add(first)
      index.add(owed)
      self = :several(Box.of(index))
    }
    :several(index) => index.add(owed)
  }
}

// Returns true if this call's agent made one of the promises.
pub fn Waiting.is_owed_by(self, call: Contact) -> Bool {
  match self {
    :nothing => false
    :one(owed) => owed.made_in.agent == call.agent and owed.made_in.at < call.at
    :several(index) => index.by_agent.get(call.agent) is some(made_at) and made_at < call.at
  }
}

// Returns when the next promise is due, at or after this call.
pub fn Waiting.next_due(self, call: Contact) -> Moment? {
  match self {
    :nothing => none
    :one(owed) => if owed.made_in.at < call.at <= owed.due { owed.due } else { none }
    :several(index) => {
      index.by_due.iter().at_least(call.at).first_where(entry => entry.value < call.at)?.key
    }
  }
}
