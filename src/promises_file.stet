// Reads the callback promises, and attaches each to the matter that it was made about.
import zone { Zone }
import ./contacts_file { ContactLog }
import ./matters { Promise }
import ./sheet { Row }
import ./times

// The row needs only as much of the topic and the case as it takes to pick out one matter.
fn find_matter(row: Row, log: ContactLog) -> Size {
  contact = row.required("contact")
  positions = log.by_contact.get(contact)
    else fail row.invalid("contact {contact} isn't in the contacts file")
  topic = row.optional("topic")
  reference = contacts_file.read_reference(row)

  fits = positions.filter(at => {
    matter = log.matters[at]
    (topic is none or topic == matter.topic.code)
      and (reference is none or reference == matter.reference)
  })

  if fits.is_empty() {
    fail row.invalid("contact {contact} has no matter with this topic and case")
  }

  if fits is [only] { return only }

  // A matter with no case can only be named by leaving the case blank.
  fits.first_where(at => topic is not none and log.matters[at].reference is none)
    else fail row.invalid(
      "contact {contact} covered several matters, so give the topic and the case"
    )
}

fn read_due(row: Row, local: Zone) -> Moment {
  text = row.required("due")
  if times.looks_like_window(text) {
    fail row.invalid(
      "due \"{text}\" looks like a window, so give only its end, or add seconds if that's an offset"
    )
  }

  row.time("due", local)
}

pub fn attach(text: Str, edit log: ContactLog, local: Zone, grace: Duration) {
  require grace >= 0s

  var ids = Set<Text>()
  sheet.each_row(text, ["promise", "contact", "due"], row => {
    id = row.required("promise")
    if ids.has(id) { fail row.invalid("promise {id} is listed twice") }
    ids.add(id)

    due = read_due(row, local)
    at = find_matter(row, log)
    edit matter = log.matters[at]
    if due < matter.contact.at { fail row.invalid("promise {id} is due before it was made") }
    matter.promises.push(Promise { id, due, grace_ends: due + grace })
  })
}
