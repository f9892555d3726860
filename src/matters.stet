// What the bank's records say, once they've been read and checked.

// Topics in one family are related. `quiet` is how long a customer has to stay away after a contact
// on this topic before the matter can be called settled.
pub data Topic { code: Text, name: Text, family: Text, quiet: Duration }

// Contacts at the same instant are taken in this order.
pub table Kind | description: Str {
  outbound     | "bank called"
  unanswered   | "bank called, no answer"
  inbound      | "customer called"
}

pub data Contact { id: Text, at: Moment, customer: Text, agent: Text, kind: Kind }

// One of the things that a contact was about. `reference` is its case reference.
pub data Matter { contact: Frozen<Contact>, topic: Frozen<Topic>, reference: Text? }
