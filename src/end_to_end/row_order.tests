// The order of the files' rows and columns, which never changes the report.
import random
import zone { Zone }
import server/scenarios { CommandResult }
import ../logs { busy_rows, end_of, log_of }
import ../matters { Matter }
import ../report
import ../review { Review }
import ../samples { Subject }
import ./command { again, with_files, with_log }

test "a matter's promises are listed by when they're due, and then by id" with scenarios {
  rows = ["B,K1,,,2026-03-04 12:00", "A,K1,,,2026-03-04 12:00", "C,K1,,,2026-03-03 12:00"]
  listed = each(rows.join("\n"), rows.reversed().join("\n"))
  with_log("K1,2026-03-02 11:45,C1,ben,inbound,APP,", promises: listed, () => {
    lines = again().stdout.lines()
    in_course = lines.filter_map(line => (try line.strip_prefix("   Promise ")).words().first())
    broken =
      lines.filter(line => line.ends_with("not yet")).filter_map(line => line.words().first())
    expect in_course.join(" ") == "C A B" and broken.join(" ") == "C A B"
  })
}

// Returns a CSV file with its rows and its columns in a random order.
fn shuffled(header: [Str], take rows: List<List<Text>>, edit rng: random.Rng) -> Text {
  var columns = List.filled_by(header.size, at => at)
  rng.shuffle(edit columns)
  rng.shuffle(edit rows)

  var text = columns.map(at => header[at]).join(",")
  for row in rows { text.add("\n{columns.map(at => row[at]).join(",")}") }
  text
}

fn with_shuffled_files(log: [Matter], edit rng: random.Rng, scene: fn()) {
  var subjects = List<List<Text>>(), calls = List<List<Text>>(), callbacks = List<List<Text>>()
  for matter in log {
    (contact, topic, case) = (matter.contact, matter.topic, matter.reference else "")
    subjects.push_unique([topic.code, topic.family, "{topic.quiet.seconds() / 86_400}"])
    calls.push([
      contact.id,
      "{contact.at}",
      contact.customer,
      contact.agent,
      "{contact.kind}",
      topic.code,
      case,
    ])
    for promise in matter.promises {
      callbacks.push([promise.id, contact.id, "{promise.due}", topic.code, case])
    }
  }

  columns = ["contact", "time", "customer", "agent", "kind", "topic", "case"]
  topic_file = shuffled(["code", "family", "quiet_days"], subjects, edit rng)
  contact_file = shuffled(columns, calls, edit rng)
  promise_file = shuffled(["promise", "contact", "due", "topic", "case"], callbacks, edit rng)
  with_files(contact_file, topic_file, promise_file, scene)
}

// Returns the matter as the files give it, with whole quiet days and its case in capitals.
fn as_filed(take matter: Matter) -> Matter {
  matter.topic.edit_value(topic => { topic.quiet = topic.quiet.seconds().ceil_div(86_400) * 24h })
  matter.reference = matter.reference.map(case => case.upper_ascii())
  matter
}

test "files with their rows and columns in any order give their log's report" with scenarios {
  var rng = random.new(each(0..40))
  log = log_of(busy_rows(edit rng, Subject.all)).map(matter => as_filed(matter))
  as_of = end_of(log, wait: rng.below(12))
  expected = report.write(Review(log, as_of), Zone.new_utc(), is_brief: false)
  for _ in 0..2 {
    with_shuffled_files(log, edit rng, () => {
      expect again("--as-of {as_of}") == CommandResult { stdout: expected }
    })
  }
}
