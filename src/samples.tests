// Short ways to write records in tests. Times are in hours from the start of 1970.
import ./matters { Contact, Kind, Matter, Promise, Topic }

pub table Subject | family: Str | quiet_hours: Int {
  lost_card       | "cards"     | 100
  card_delivery   | "cards"     | 50
  dispute         | "payments"  | 100
  mortgage        | "loans"     | 10
  card_limit      | "cards"     | 0
  general         | "general"   | 0
  other           | "general"   | 0
  chase           | "*"         | 70
  update          | "*"         | 30
}

pub fn hour(n: Int) -> Moment { Moment.epoch() + n * 1h }

// Unless `id` is given, a contact is named after its hour, so matters in one hour share a call.
pub fn call(
  at: Int,
  subject: Subject,
  reference: Str? = none,
  kind: Kind = :inbound,
  customer: Str = "cara",
  agent: Str = "amy",
  id: Str? = none,
) -> Matter {
  contact = Contact { id: id else "{at}", at: hour(at), customer, agent, kind }
  topic = Topic {
    code: subject.name,
    name: subject.name,
    family: subject.family,
    quiet: subject.quiet_hours * 1h,
  }

  Matter { contact: Frozen.of(contact), topic: Frozen.of(topic), reference }
}

// Adds a promise that has 24 hours of grace.
pub fn promising(take matter: Matter, due: Int, id: Str? = none) -> Matter {
  name = id else "{matter.contact.id}/{matter.topic.code}/{due}"
  matter.promises.push(Promise { id: name, due: hour(due), grace_ends: hour(due + 24) })
  matter
}

// Logs the matter under another code, with the same family and quiet period.
pub fn recoded(take matter: Matter, code: Str) -> Matter {
  matter.topic.edit_value(topic => { topic.code = code })
  matter
}
