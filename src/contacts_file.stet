// Reads the log of contacts, which has a row for each matter that a contact covered.
import zone { Zone }
import ./matters { Contact, Kind, Matter }
import ./sheet { Row }
import ./topics_file { Topics }

// `by_contact` has the positions in `matters` of each contact's rows.
pub data ContactLog { matters: List<Matter> = [], by_contact: Map<Text, List<Size>> = Map() }

// If these were taken as references or customers, they'd tie unrelated matters together.
const placeholders: List<Text> = [
  "-", "--", "?", "0", "N/A", "NA", "NONE", "NULL", "TBC", "UNKNOWN",
]

fn is_placeholder(cell: Str) -> Bool { placeholders.any(word => word.equals_no_case_ascii(cell)) }

// References are typed by hand, so they're compared in capitals.
pub fn read_reference(row: Row) -> Text? {
  reference = try row.optional("case")
  if is_placeholder(reference) { none } else { reference.upper_ascii() }
}

fn read_contact(row: Row, local: Zone) -> Contact {
  id = row.required("contact")
  at = row.time("time", local)
  customer = row.required("customer")
  if is_placeholder(customer) {
    fail row.invalid("customer \"{customer}\" identifies nobody, so leave this call out")
  }

  agent = row.required("agent")
  word = row.required("kind")
  kind = Kind.from_name(word.lower_ascii())
    else fail row.invalid("kind \"{word}\" isn't inbound, outbound or unanswered")

  Contact { id, at, customer, agent, kind }
}

fn ContactLog.add(edit self, row: Row, topics: Topics, local: Zone) {
  contact = read_contact(row, local)
  code = row.required("topic")
  topic = topics.get(code) else fail row.invalid("topic {code} isn't in the topics file")
  reference = read_reference(row)

  edit positions = @by_contact.get_or_insert(contact.id, [])
  for at in positions {
    earlier = @matters[at]
    if earlier.contact.value != contact {
      fail row.invalid("contact {contact.id} has another time, customer, agent or kind above")
    }

    if earlier.topic.code == code and earlier.reference == reference {
      fail row.invalid("contact {contact.id} already has this topic and case")
    }
  }

  positions.push(@matters.size)
  @matters.push(Matter { contact: Frozen.of(contact), topic, reference })
}

pub fn parse(text: Str, topics: Topics, local: Zone) -> ContactLog {
  var log = ContactLog {}
  columns = ["contact", "time", "customer", "agent", "kind", "topic", "case"]
  sheet.each_row(text, columns, row => log.add(row, topics, local))
  log
}
