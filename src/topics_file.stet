// Reads the table of topic codes.
import ./matters { Topic }
import ./sheet { Row }

// A century is longer than any log, and keeps the arithmetic on times in range.
type QuietDays = Int where 0 <= it <= 36_500

pub type Topics = Map<Text, Frozen<Topic>>

fn read_topic(row: Row) -> Topic {
  code = row.required("code")
  days = row.required("quiet_days")
  number = days.to_int() else fail row.invalid("quiet_days \"{days}\" isn't a whole number")
  quiet_days = QuietDays.of(number) else fail row.invalid("quiet_days must be from 0 to 36500")

  topic = Topic {
    code,
    name: row.optional("name") else code,
    family: row.required("family").lower_ascii(),
    quiet: quiet_days * 24h,
  }

  if topic.is_chase() and quiet_days == 0 {
    fail row.invalid("quiet_days can't be 0 if family is *")
  }

  topic
}

pub fn parse(text: Str) -> Topics {
  var topics: Topics = Map()
  sheet.each_row(text, ["code", "family", "quiet_days"], row => {
    topic = read_topic(row)
    if topics.has(topic.code) { fail row.invalid("topic {topic.code} is listed twice") }
    topics[topic.code] = Frozen.of(topic)
  })

  topics
}
