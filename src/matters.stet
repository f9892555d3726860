// What the bank's records say, once they've been read and checked.

// Topics in one family are related. `quiet` is how long a customer has to stay away after a contact
// on this topic before the matter can be called settled.
pub data Topic { code: Text, name: Text, family: Text, quiet: Duration }

// A topic in this family is related to every topic, and a matter under one is a chase.
pub const chase_family = "*"

pub fn Topic.is_chase(self) -> Bool { @family == chase_family }

// Contacts at the same instant are taken in this order, so that the bank's call comes before a
// promise that it's too early to keep.
pub table Kind | description: Str {
  outbound     | "bank called"
  unanswered   | "bank called, no answer"
  inbound      | "customer called"
}

pub data Contact { id: Text, at: Moment, customer: Text, agent: Text, kind: Kind }

// A callback after `due` is late, and one after `grace_ends` no longer counts.
pub data Promise { id: Text, due: Moment, grace_ends: Moment } where due <= grace_ends

// One of the things that a contact was about. `reference` is its case reference.
pub data Matter {
  contact: Frozen<Contact>,
  topic: Frozen<Topic>,
  reference: Text?,
  promises: List<Promise> = [],
}
