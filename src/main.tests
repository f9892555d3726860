// These tests run the real main on a simulated machine.
import random
import server/scenarios { CommandResult, read_file, run_command, write_file }
import ./command { again, expect_courses, expect_report, refusal, with_files, with_log }
import ./logs { busy_rows, end_of, log_of }
import ./matters { Matter }
import ./samples { Subject }

const contacts: [u8] = embed "../sample/contacts.csv"
const topics: [u8] = embed "../sample/topics.csv"
const promised: [u8] = embed "../sample/promises.csv"
const sample_report: [u8] = embed "../sample/report.txt"

fn with_sample(scene: fn()) { with_files(contacts, topics, promised, scene) }

fn add_row(path: Str, row: Str) {
  text = read_file(path) else panic("the sample has that file")
  write_file(path, "{text}{row}\n")
}

test "the sample's report" with scenarios {
  with_sample(() => {
    expect again() == CommandResult { stdout: sample_report.utf8_lossy() }
  })
}

test "--brief stops before the courses" with scenarios {
  with_sample(() => {
    (summary, _) = sample_report.utf8_lossy().cut_text("\nEach problem's course")
    expect again("--as-of '2026-03-31 18:00' --zone Europe/London --brief").stdout == summary
  })
}

test "files with only their headers make an empty report" with scenarios {
  with_sample(() => {
    write_file("contacts", contacts.cut('\n').0)
    write_file("promises", promised.cut('\n').0)
    text = again().stdout
    expect text.contains("0 (0 settled, 0 open, 0 dropped)") and text.count("\nNone.\n") == 4
  })
}

test "an unclear first answer names the call that's in doubt" with scenarios {
  with_sample(() => {
    add_row("contacts", "K20,2026-03-04 10:00,C100,ben,inbound,DISPUTE,CS-600")
    add_row("contacts", "K21,2026-03-05 10:00,C100,ben,inbound,DISPUTE,")
    text = again().stdout
    expect text.contains("K21  ben  customer called  DISPUTE  best guess\n")
    expect text.count("unclear, as the call at 2026-03-05 10:00 may have been about another") == 2
  })
}

test "what happened after --as-of is left out, and counted" with scenarios {
  with_sample(() => {
    text = again("--as-of '2026-03-02 09:10'").stdout
    expect text.contains("Left out as later than that: 11 matters, with 4 promises\n")
    expect text.contains("Promise P1 in K01, due 2026-03-04 17:00: pending\n")
    expect not text.contains("K02")
  })
}

test "--grace sets when late becomes broken" with scenarios {
  with_sample(() => {
    expect again("--as-of '2026-03-31 18:00' --grace 0s").stdout.contains("03-11 17:00: broken,")
    expect again("--as-of '2026-03-31 18:00' --grace 6d").stdout.contains("03-06 17:00: late,")
  })
}

test "the grace is 24 hours by default" with scenarios {
  (time, mark) = each(("17:00:00", "late"), ("17:00:01", "broken"))
  with_sample(() => {
    add_row("contacts", "K20,2026-03-07 {time},C400,chen,outbound,MORTGAGE,")
    expect again().stdout.contains("Promise P3 in K06, due 2026-03-06 17:00: {mark},")
  })
}

test "a wrong record stops the report" with scenarios {
  with_sample(() => {
    add_row("promises", "P6,K99,,,2026-04-02 12:00")
    expect again() == refusal(1, "promises, line 7: contact K99 isn't in the contacts file")
  })
}

test "wrong options and missing files" with scenarios {
  with_sample(() => {
    expect again("--as-of '2062-03-31 18:00'")
      == refusal(2, "--as-of is in the future, which no log can have observed")
    expect again("--as-of 2026-03-31")
      == refusal(2, "--as-of isn't a date and time such as 2026-03-02 09:30")
    expect again("--as-of '2026-03-31 18:00' --zone Mars")
      == refusal(2, "--zone isn't a name such as Europe/London")
    expect again("--as-of '2026-03-31 18:00' --grace=-1h").exit_code == 2
    expect again("").exit_code == 2
    expect run_command("--contacts x --topics topics --promises promises --as-of 2026-03-31T18:00")
      == refusal(2, "\"x\": no such file or folder")
  })
}

test "a cell can't control the terminal or forge a line" with scenarios {
  period = each("", "--from 2026-03-01 --to 2026-03-31")
  with_sample(() => {
    add_row("contacts", "K99,2026-03-02 09:10,\"C\nforged\",\u{1b}[2J,inbound,APP,")
    result = again("--as-of '2026-03-31 18:00' --zone Europe/London {period}")
    expect result.exit_code == 0
    expect not result.stdout.contains("\u{1b}") and not result.stdout.contains("\nforged")
  })
}

type FileNumber = Int where 0 <= it < 3

test "a damaged file gets a report or a message" (file: FileNumber, position: u16, new_byte: u8?)
    with scenarios {
  (path, original) = [("contacts", contacts), ("topics", topics), ("promises", promised)][file]
  var damaged = copy original
  index = Int(position) % damaged.size
  if new_byte is some(byte) { damaged[index] = byte } else { damaged.truncate(index) }

  with_sample(() => {
    write_file(path, damaged)
    result = again()
    if damaged.utf8() is none {
      expect result.exit_code == 2
    } else if result.exit_code == 1 {
      expect result.stdout == "" and result.stderr.contains(", line ")
    } else {
      expect result.exit_code == 0 and result.stderr == ""
    }
  })
}

// ## The order of the rows

test "a matter's promises are listed by when they're due, and then by id" with scenarios {
  rows = ["B,K02,2026-03-04 12:00", "A,K02,2026-03-04 12:00", "C,K02,2026-03-03 12:00"]
  listed = each(rows.join("\n"), rows.reversed().join("\n"))
  with_sample(() => {
    write_file("promises", "promise,contact,due\n{listed}")
    lines = again().stdout.lines()
    in_course = lines.filter_map(line => (try line.strip_prefix("   Promise ")).words().first())
    broken =
      lines.filter(line => line.ends_with("not yet")).filter_map(line => line.words().first())
    expect in_course.join(" ") == "C A B" and broken.join(" ") == "C A B"
  })
}

// Returns a CSV file with its rows and its columns in a random order.
fn shuffled(header: [Str], take rows: List<List<Text>>, edit rng: random.Rng) -> Text {
  var columns = List.filled_by(header.size, at => at)
  rng.shuffle(edit columns)
  rng.shuffle(edit rows)

  var text = columns.map(at => header[at]).join(",")
  for row in rows { text.add("\n{columns.map(at => row[at]).join(",")}") }
  text
}

fn with_shuffled_files(log: [Matter], edit rng: random.Rng, scene: fn()) {
  var subjects = List<List<Text>>(), calls = List<List<Text>>(), callbacks = List<List<Text>>()
  for matter in log {
    (contact, topic, case) = (matter.contact, matter.topic, matter.reference else "")
    subjects.push_unique([topic.code, topic.family, "{topic.quiet.seconds() / 86_400}"])
    calls.push([
      contact.id,
      "{contact.at}",
      contact.customer,
      contact.agent,
      "{contact.kind}",
      topic.code,
      case,
    ])
    for promise in matter.promises {
      callbacks.push([promise.id, contact.id, "{promise.due}", topic.code, case])
    }
  }

  columns = ["contact", "time", "customer", "agent", "kind", "topic", "case"]
  topic_file = shuffled(["code", "family", "quiet_days"], subjects, edit rng)
  contact_file = shuffled(columns, calls, edit rng)
  promise_file = shuffled(["promise", "contact", "due", "topic", "case"], callbacks, edit rng)
  with_files(contact_file, topic_file, promise_file, scene)
}

// Returns the matter as the files give it, with whole quiet days and its case in capitals.
fn as_filed(take matter: Matter) -> Matter {
  matter.topic.edit_value(topic => { topic.quiet = topic.quiet.seconds().ceil_div(86_400) * 24h })
  matter.reference = matter.reference.map(case => case.upper_ascii())
  matter
}

test "files with their rows and columns in any order give their log's report" with scenarios {
  var rng = random.new(each(0..40))
  log = log_of(busy_rows(edit rng, Subject.all)).map(matter => as_filed(matter))
  as_of = end_of(log, wait: rng.below(12))
  expected = report.write(Review(log, as_of), Zone.new_utc(), is_brief: false)
  for _ in 0..2 {
    with_shuffled_files(log, edit rng, () => {
      expect again("--as-of {as_of}") == CommandResult { stdout: expected }
    })
  }
}

// ## Topics with 0 quiet days

test "a general enquiry doesn't count against the agent who logged a dispute's call as general"
    with scenarios {
  expect_courses(
    calls: """
      K1,2026-03-02 09:00,C1,amy,inbound,DISPUTE,CS-1
      K2,2026-03-03 09:00,C1,amy,outbound,GENERAL,CS-1
      K3,2026-03-12 09:00,C1,ben,inbound,GENERAL,
      """,
    courses: """
      1. C1, Disputed payment, case CS-1: settled on 2026-03-16 09:00
         2026-03-02 09:00  K1  amy  customer called  DISPUTE  first contact
         2026-03-03 09:00  K2  amy  bank called      GENERAL  same case
         First answer by amy: held

      2. C1, General enquiry: settled on 2026-03-12 09:00
         2026-03-12 09:00  K3  ben  customer called  GENERAL  first contact
         First answer by ben: held
      """,
  )
}

test "a general enquiry doesn't make two disputes unclear" with scenarios {
  expect_courses(
    calls: """
      K1,2026-03-02 09:00,C1,amy,inbound,DISPUTE,CS-1
      K1,2026-03-02 09:00,C1,amy,inbound,GENERAL,CS-1
      K2,2026-03-05 09:00,C1,ben,inbound,DISPUTE,CS-2
      K2,2026-03-05 09:00,C1,ben,inbound,GENERAL,CS-2
      K3,2026-03-12 09:00,C1,chen,inbound,GENERAL,
      """,
    courses: """
      1. C1, Disputed payment, case CS-1: settled on 2026-03-16 09:00
         2026-03-02 09:00  K1  amy  customer called  DISPUTE  first contact
         2026-03-02 09:00  K1  amy  customer called  GENERAL  same call
         First answer by amy: held

      2. C1, Disputed payment, case CS-2: settled on 2026-03-19 09:00
         2026-03-05 09:00  K2  ben  customer called  DISPUTE  first contact
         2026-03-05 09:00  K2  ben  customer called  GENERAL  same call
         First answer by ben: held

      3. C1, General enquiry: settled on 2026-03-12 09:00
         2026-03-12 09:00  K3  chen  customer called  GENERAL  first contact
         First answer by chen: held
      """,
  )
}

test "a general enquiry counts only if it quotes the case" with scenarios {
  expect_courses(
    calls: """
      K1,2026-03-02 09:00,C1,amy,inbound,DISPUTE,CS-1
      K2,2026-03-04 09:00,C1,ben,inbound,GENERAL,CS-1
      K3,2026-03-12 09:00,C1,chen,inbound,GENERAL,
      """,
    courses: """
      1. C1, Disputed payment, case CS-1: settled on 2026-03-16 09:00
         2026-03-02 09:00  K1  amy  customer called  DISPUTE  first contact
         2026-03-04 09:00  K2  ben  customer called  GENERAL  same case
         First answer by amy: came back once

      2. C1, General enquiry: settled on 2026-03-12 09:00
         2026-03-12 09:00  K3  chen  customer called  GENERAL  first contact
         First answer by chen: held
      """,
  )
}

test "a general enquiry stays out of a problem that awaits a callback, and the callback joins it"
    with scenarios {
  expect_courses(
    calls: """
      K1,2026-03-02 09:00,C1,amy,inbound,GENERAL,
      K2,2026-03-03 09:00,C1,ben,inbound,GENERAL,
      K3,2026-03-04 16:00,C1,amy,outbound,GENERAL,
      """,
    promises: "P1,K1,GENERAL,,2026-03-04 17:00",
    courses: """
      1. C1, General enquiry: settled on 2026-03-04 16:00
         2026-03-02 09:00  K1  amy  customer called  GENERAL  first contact
         2026-03-04 16:00  K3  amy  bank called      GENERAL  related topic
         Promise P1 in K1, due 2026-03-04 17:00: kept, called back 2026-03-04 16:00
         First answer by amy: held

      2. C1, General enquiry: settled on 2026-03-03 09:00
         2026-03-03 09:00  K2  ben  customer called  GENERAL  first contact
         First answer by ben: held
      """,
  )
}

test "the bank's general call keeps a promise that was made under the catch-all" with scenarios {
  expect_courses(
    calls: """
      K1,2026-03-02 09:00,C1,amy,inbound,DISPUTE,CS-1
      K2,2026-03-03 09:00,C1,amy,outbound,GENERAL,CS-1
      K3,2026-03-06 10:00,C1,amy,outbound,GENERAL,
      """,
    promises: "P1,K2,GENERAL,CS-1,2026-03-06 17:00",
    courses: """
      1. C1, Disputed payment, case CS-1: settled on 2026-03-16 09:00
         2026-03-02 09:00  K1  amy  customer called  DISPUTE  first contact
         2026-03-03 09:00  K2  amy  bank called      GENERAL  same case
         2026-03-06 10:00  K3  amy  bank called      GENERAL  related topic
         Promise P1 in K2, due 2026-03-06 17:00: kept, called back 2026-03-06 10:00
         First answer by amy: held
      """,
  )
}

test "a 0-day topic joins a related topic that has quiet days, or a related matter of its call"
    with scenarios {
  expect_courses(
    calls: """
      K1,2026-03-02 09:00,C1,amy,inbound,LOST,
      K2,2026-03-05 09:00,C1,ben,inbound,LIMIT,
      K3,2026-03-06 09:00,C1,ben,inbound,GENERAL,
      K3,2026-03-06 09:00,C1,ben,inbound,OTHER,
      """,
    courses: """
      1. C1, Lost card: settled on 2026-03-09 09:00
         2026-03-02 09:00  K1  amy  customer called  LOST   first contact
         2026-03-05 09:00  K2  ben  customer called  LIMIT  related topic
         First answer by amy: came back once

      2. C1, General enquiry: settled on 2026-03-06 09:00
         2026-03-06 09:00  K3  ben  customer called  GENERAL  first contact
         2026-03-06 09:00  K3  ben  customer called  OTHER    same call
         First answer by ben: held
      """,
  )
}

// ## Callbacks that fit several problems

test "an agent's callback goes to the problem in which they promised it" with scenarios {
  expect_courses(
    calls: """
      K1,2026-03-02 09:00,C1,amy,inbound,DISPUTE,CS-1
      K2,2026-03-02 11:00,C1,ben,inbound,DISPUTE,CS-2
      K3,2026-03-03 10:00,C1,amy,outbound,DISPUTE,
      K4,2026-03-09 10:00,C1,ben,outbound,DISPUTE,
      K5,2026-03-02 09:00,C2,amy,inbound,GENERAL,
      K6,2026-03-02 11:00,C2,ben,inbound,GENERAL,
      K7,2026-03-03 09:00,C2,amy,unanswered,GENERAL,
      K8,2026-03-03 10:00,C2,amy,outbound,GENERAL,
      """,
    promises: """
      P1,K1,DISPUTE,CS-1,2026-03-03 17:00
      P2,K2,DISPUTE,CS-2,2026-03-10 17:00
      P3,K5,GENERAL,,2026-03-05 17:00
      P4,K6,GENERAL,,2026-03-04 17:00
      """,
    courses: """
      1. C1, Disputed payment, case CS-1: settled on 2026-03-17 10:00
         2026-03-02 09:00  K1  amy  customer called  DISPUTE  first contact
         2026-03-03 10:00  K3  amy  bank called      DISPUTE  related topic
         Promise P1 in K1, due 2026-03-03 17:00: kept, called back 2026-03-03 10:00
         First answer by amy: held

      2. C1, Disputed payment, case CS-2: settled on 2026-03-23 10:00
         2026-03-02 11:00  K2  ben  customer called  DISPUTE  first contact
         2026-03-09 10:00  K4  ben  bank called      DISPUTE  related topic
         Promise P2 in K2, due 2026-03-10 17:00: kept, called back 2026-03-09 10:00
         First answer by ben: held

      3. C2, General enquiry: settled on 2026-03-03 10:00
         2026-03-02 09:00  K5  amy  customer called         GENERAL  first contact
         2026-03-03 09:00  K7  amy  bank called, no answer  GENERAL  related topic
         2026-03-03 10:00  K8  amy  bank called             GENERAL  related topic
         Promise P3 in K5, due 2026-03-05 17:00: kept, called back 2026-03-03 10:00
         First answer by amy: held

      4. C2, General enquiry: dropped after a broken promise
         2026-03-02 11:00  K6  ben  customer called  GENERAL  first contact
         Promise P4 in K6, due 2026-03-04 17:00: broken
         First answer by ben: dropped
      """,
  )
}

test "callbacks that are guesses keep promises, but credit nobody" with scenarios {
  expect_courses(
    calls: """
      K1,2026-03-02 09:00,C1,amy,inbound,DISPUTE,CS-1
      K2,2026-03-02 11:00,C1,ben,inbound,DISPUTE,CS-2
      K3,2026-03-03 17:00,C1,chen,outbound,DISPUTE,
      K4,2026-03-09 10:00,C1,chen,outbound,DISPUTE,
      """,
    promises: """
      P1,K1,DISPUTE,CS-1,2026-03-03 17:00
      P2,K2,DISPUTE,CS-2,2026-03-10 17:00
      """,
    courses: """
      1. C1, Disputed payment, case CS-1: settled on 2026-03-17 17:00
         2026-03-02 09:00  K1  amy   customer called  DISPUTE  first contact
         2026-03-03 17:00  K3  chen  bank called      DISPUTE  best guess
         Promise P1 in K1, due 2026-03-03 17:00: kept, called back 2026-03-03 17:00
         First answer by amy: unclear, as the call at 2026-03-03 17:00 may have been about another problem

      2. C1, Disputed payment, case CS-2: settled on 2026-03-23 10:00
         2026-03-02 11:00  K2  ben   customer called  DISPUTE  first contact
         2026-03-09 10:00  K4  chen  bank called      DISPUTE  best guess
         Promise P2 in K2, due 2026-03-10 17:00: kept, called back 2026-03-09 10:00
         First answer by ben: unclear, as the call at 2026-03-09 10:00 may have been about another problem
      """,
  )
}

test "a tied call leaves first answers unclear only if it was answered" with scenarios {
  expect_courses(
    calls: """
      K1,2026-03-02 09:00,C1,amy,inbound,DISPUTE,CS-1
      K2,2026-03-02 11:00,C1,ben,inbound,DISPUTE,CS-2
      K3,2026-03-09 10:00,C1,chen,outbound,DISPUTE,
      K4,2026-03-02 09:00,C2,amy,inbound,DISPUTE,CS-3
      K5,2026-03-02 11:00,C2,ben,inbound,DISPUTE,CS-4
      K6,2026-03-03 10:00,C2,chen,unanswered,DISPUTE,
      """,
    promises: """
      P1,K1,DISPUTE,CS-1,2026-03-10 17:00
      P2,K2,DISPUTE,CS-2,2026-03-03 17:00
      P3,K4,DISPUTE,CS-3,2026-03-03 17:00
      P4,K5,DISPUTE,CS-4,2026-03-10 17:00
      """,
    courses: """
      1. C1, Disputed payment, case CS-1: settled on 2026-03-23 10:00
         2026-03-02 09:00  K1  amy   customer called  DISPUTE  first contact
         2026-03-09 10:00  K3  chen  bank called      DISPUTE  best guess
         Promise P1 in K1, due 2026-03-10 17:00: kept, called back 2026-03-09 10:00
         First answer by amy: unclear, as the call at 2026-03-09 10:00 may have been about another problem

      2. C1, Disputed payment, case CS-2: dropped after a broken promise
         2026-03-02 11:00  K2  ben  customer called  DISPUTE  first contact
         Promise P2 in K2, due 2026-03-03 17:00: broken
         First answer by ben: unclear, as the call at 2026-03-09 10:00 may have been about another problem

      3. C2, Disputed payment, case CS-3: dropped after a broken promise
         2026-03-02 09:00  K4  amy   customer called         DISPUTE  first contact
         2026-03-03 10:00  K6  chen  bank called, no answer  DISPUTE  best guess
         Promise P3 in K4, due 2026-03-03 17:00: broken
         First answer by amy: dropped

      4. C2, Disputed payment, case CS-4: dropped after a broken promise
         2026-03-02 11:00  K5  ben  customer called  DISPUTE  first contact
         Promise P4 in K5, due 2026-03-10 17:00: broken
         First answer by ben: dropped
      """,
  )
}

// ## Unsure cases

test "the bank's call that opens a case by a guess leaves both answers unclear" with scenarios {
  expect_courses(
    calls: """
      K1,2026-03-02 09:00,C1,amy,inbound,LOST,
      K2,2026-03-03 09:00,C1,ben,inbound,DISPUTE,
      K3,2026-03-04 10:00,C1,chen,outbound,LOST,CS-1
      K3,2026-03-04 10:00,C1,chen,outbound,DISPUTE,CS-1
      K4,2026-03-23 10:00,C1,chen,inbound,DISPUTE,CS-1
      """,
    courses: """
      1. C1, Lost card: settled on 2026-03-11 10:00
         2026-03-02 09:00  K1  amy  customer called  LOST  first contact
         First answer by amy: unclear, as the call at 2026-03-04 10:00 may have been about another problem

      2. C1, Disputed payment, case CS-1: settled on 2026-04-06 10:00
         2026-03-03 09:00  K2  ben   customer called  DISPUTE  first contact
         2026-03-04 10:00  K3  chen  bank called      DISPUTE  best guess
         2026-03-04 10:00  K3  chen  bank called      LOST     best guess
         2026-03-23 10:00  K4  chen  customer called  DISPUTE  same case
         First answer by ben: unclear, as the call at 2026-03-04 10:00 may have been about another problem
      """,
  )
}

test "a case from the bank's call doesn't bring a general enquiry back" with scenarios {
  expect_courses(
    calls: """
      K1,2026-03-02 09:00,C1,amy,inbound,GENERAL,
      K2,2026-03-03 10:00,C1,chen,outbound,DISPUTE,CS-1
      K2,2026-03-03 10:00,C1,chen,outbound,GENERAL,CS-1
      K3,2026-03-10 10:00,C1,ben,inbound,DISPUTE,CS-1
      K4,2026-03-02 09:00,C2,amy,inbound,GENERAL,
      K5,2026-03-03 10:00,C2,chen,outbound,GENERAL,CS-2
      K6,2026-03-02 09:00,C3,ben,inbound,DISPUTE,
      K7,2026-03-03 10:00,C3,chen,outbound,DISPUTE,CS-3
      K8,2026-03-25 10:00,C3,amy,inbound,GENERAL,CS-3
      """,
    promises: """
      P1,K1,GENERAL,,2026-03-04 17:00
      P2,K4,GENERAL,,2026-03-04 17:00
      P3,K6,DISPUTE,,2026-03-04 17:00
      """,
    courses: """
      1. C1, General enquiry, case CS-1: settled on 2026-03-24 10:00
         2026-03-02 09:00  K1  amy   customer called  GENERAL  first contact
         2026-03-03 10:00  K2  chen  bank called      GENERAL  related topic
         2026-03-03 10:00  K2  chen  bank called      DISPUTE  same call
         2026-03-10 10:00  K3  ben   customer called  DISPUTE  same case
         Promise P1 in K1, due 2026-03-04 17:00: kept, called back 2026-03-03 10:00
         First answer by amy: unclear, as the call at 2026-03-03 10:00 may have been about another problem

      2. C2, General enquiry, case CS-2: settled on 2026-03-03 10:00
         2026-03-02 09:00  K4  amy   customer called  GENERAL  first contact
         2026-03-03 10:00  K5  chen  bank called      GENERAL  related topic
         Promise P2 in K4, due 2026-03-04 17:00: kept, called back 2026-03-03 10:00
         First answer by amy: held

      3. C3, Disputed payment, case CS-3: settled on 2026-03-25 10:00
         2026-03-02 09:00  K6  ben   customer called  DISPUTE  first contact
         2026-03-03 10:00  K7  chen  bank called      DISPUTE  related topic
         2026-03-25 10:00  K8  amy   customer called  GENERAL  same case
         Promise P3 in K6, due 2026-03-04 17:00: kept, called back 2026-03-03 10:00
         First answer by ben: came back once
      """,
  )
}

test "only a promise from before an unsure case drops a first answer" with scenarios {
  expect_courses(
    calls: """
      K1,2026-03-02 09:00,C1,amy,inbound,GENERAL,
      K2,2026-03-03 10:00,C1,chen,outbound,DISPUTE,CS-1
      K2,2026-03-03 10:00,C1,chen,outbound,GENERAL,CS-1
      K3,2026-03-02 09:00,C2,ben,inbound,GENERAL,
      K4,2026-03-03 10:00,C2,chen,unanswered,GENERAL,CS-2
      """,
    promises: """
      P1,K1,GENERAL,,2026-03-04 17:00
      P2,K2,DISPUTE,CS-1,2026-03-06 17:00
      P3,K3,GENERAL,,2026-03-04 17:00
      """,
    courses: """
      1. C1, General enquiry, case CS-1: dropped after a broken promise
         2026-03-02 09:00  K1  amy   customer called  GENERAL  first contact
         2026-03-03 10:00  K2  chen  bank called      GENERAL  related topic
         2026-03-03 10:00  K2  chen  bank called      DISPUTE  same call
         Promise P1 in K1, due 2026-03-04 17:00: kept, called back 2026-03-03 10:00
         Promise P2 in K2, due 2026-03-06 17:00: broken
         First answer by amy: unclear, as the call at 2026-03-03 10:00 may have been about another problem

      2. C2, General enquiry, case CS-2: dropped after a broken promise
         2026-03-02 09:00  K3  ben   customer called         GENERAL  first contact
         2026-03-03 10:00  K4  chen  bank called, no answer  GENERAL  related topic
         Promise P3 in K3, due 2026-03-04 17:00: broken
         First answer by ben: dropped
      """,
  )
}

test "a sure return before an unsure case still counts, and one after it doesn't" with scenarios {
  expect_courses(
    calls: """
      K1,2026-03-02 09:00,C1,amy,inbound,LOST,
      K2,2026-03-03 09:00,C1,ben,inbound,DISPUTE,
      K3,2026-03-04 09:00,C1,amy,inbound,DISPUTE,
      K4,2026-03-05 10:00,C1,chen,inbound,LOST,CS-1
      K4,2026-03-05 10:00,C1,chen,inbound,DISPUTE,CS-1
      K5,2026-03-12 10:00,C1,chen,inbound,DISPUTE,CS-1
      """,
    courses: """
      1. C1, Lost card: settled on 2026-03-12 10:00
         2026-03-02 09:00  K1  amy  customer called  LOST  first contact
         First answer by amy: unclear, as the call at 2026-03-05 10:00 may have been about another problem

      2. C1, Disputed payment, case CS-1: settled on 2026-03-26 10:00
         2026-03-03 09:00  K2  ben   customer called  DISPUTE  first contact
         2026-03-04 09:00  K3  amy   customer called  DISPUTE  related topic
         2026-03-05 10:00  K4  chen  customer called  DISPUTE  best guess
         2026-03-05 10:00  K4  chen  customer called  LOST     best guess
         2026-03-12 10:00  K5  chen  customer called  DISPUTE  same case
         First answer by ben: came back once
      """,
  )
}

test "an unclear answer names its unsure case's call, unless a later one is in doubt"
    with scenarios {
  (later, expected) =
    each(("", "03-03 10:00"), ("K24,2026-03-06 10:00,C9,ben,inbound,DISPUTE,", "03-06 10:00"))
  calls = """
    K20,2026-03-02 09:00,C9,amy,inbound,GENERAL,
    K21,2026-03-03 10:00,C9,chen,outbound,GENERAL,CS-1
    K22,2026-03-04 10:00,C9,ben,inbound,DISPUTE,CS-1
    K23,2026-03-05 10:00,C9,ben,inbound,DISPUTE,CS-2
    {later}
    """
  with_log(calls, promises: "P1,K20,,,2026-03-04 17:00", () => {
    expect again().stdout.contains("by amy: unclear, as the call at 2026-{expected} may have been")
  })
}

// ## Callers who weren't identified

test "strangers who are logged as unknown are refused, even after --as-of" with scenarios {
  calls = """
    K1,2026-03-02 09:00,C1,amy,inbound,LOST,
    K2,2026-03-03 09:00,Unknown,amy,inbound,LOST,
    K3,2026-03-04 09:00,Unknown,ben,inbound,LOST,
    """
  with_log(calls, () => {
    for as_of in ["2026-04-30 18:00", "2026-03-02 18:00"] {
      expect again("--as-of '{as_of}'") == refusal(
        1,
        "contacts, line 3: customer \"Unknown\" identifies nobody, so leave this call out",
      )
    }
  })
}

// ## Periods

test "a wrong period is refused, naming the option" with scenarios {
  (period, message) = each(
    ("--from 2026-03-01", "--from needs --to"),
    ("--to 2026-03-31", "--to needs --from"),
    ("--from 2026-03-02 --to 2026-03-01", "--from is after --to"),
    ("--from 2026-03-11 --to 2026-03-31", "--from is after --as-of's date"),
  )
  with_sample(() => {
    expect again("--as-of '2026-03-10 12:00' {period}") == refusal(2, message)
  })
}

test "a period's ends have to be real dates, in one form" with scenarios {
  date = each("", "2026-02-29", "2026-3-1", "20260301", "01/03/2026", "2026-03-01 00:00")
  (option, other) = each(("--from", "--to 2026-03-31"), ("--to", "--from 2026-01-01"))
  with_sample(() => {
    expect again("--as-of '2026-03-10 12:00' {option} '{date}' {other}")
      == refusal(2, "{option} isn't a real date such as 2026-03-01")
  })
}

test "--from is compared with --as-of's date in --zone" with scenarios {
  options = "--as-of 2026-03-31T23:00Z --from 2026-04-01 --to 2026-04-01"
  with_sample(() => {
    expect again(options) == refusal(2, "--from is after --as-of's date")
    expect again("{options} --zone Europe/London").exit_code == 0
  })
}

test "a period's problems keep their numbers and their whole courses" with scenarios {
  (_, some(courses)) = sample_report.utf8_lossy().cut_text("course\n---------------------\n")
    else panic("the sample has courses")
  all = courses.split_text("\n\n").list()
  with_sample(() => {
    // Two promises are due that day, and no problem begins.
    result =
      again("--as-of '2026-03-31 18:00' --zone Europe/London --from 2026-03-06 --to 2026-03-06")
    expect result.stdout.ends_with("course\n---------------------\n{all[4]}\n\n{all[5]}\n")
  })
}

test "a month's report sees the returns on either side of it" with scenarios {
  expect_report(
    options: "--as-of '2026-04-30 18:00' --from 2026-03-01 --to 2026-03-31",
    calls: """
      K01,2026-02-10 09:00,C1,dev,inbound,APP,
      K02,2026-02-26 09:00,C2,amy,inbound,LOST,
      K03,2026-03-02 09:00,C2,ben,inbound,POST,
      K04,2026-02-27 10:00,C3,chen,inbound,DISPUTE,CS-1
      K05,2026-03-30 11:00,C4,amy,inbound,DISPUTE,CS-2
      K06,2026-04-07 09:00,C4,ben,inbound,DISPUTE,CS-2
      K07,2026-03-25 12:00,C5,ben,inbound,DISPUTE,CS-3
      K08,2026-03-27 10:00,C5,amy,outbound,DISPUTE,CS-3
      K09,2026-04-02 09:00,C5,dev,inbound,APP,
      K10,2026-03-12 14:00,C6,dev,outbound,APP,
      """,
    promises: """
      P1,K04,DISPUTE,CS-1,2026-03-03 17:00
      P2,K05,DISPUTE,CS-2,2026-04-01 17:00
      P3,K07,DISPUTE,CS-3,2026-03-27 17:00
      """,
    output: """
      Calling about it again, as of 2026-04-30 18:00 UTC
      Period: 2026-03-01 to 2026-03-31

      Last contact:   2026-04-07 09:00
      Problems:       4 (3 settled, 0 open, 1 dropped)
      Promises:       2 (1 kept, 0 late, 1 broken, 0 pending)
      First answers:  2 (1 held, 1 came back, 0 dropped, 0 unclear, 0 too early)
      Counting any second call as a failure would have failed 1 of those that held.

      Topics that bring people back
      -----------------------------
      topic                       first answers  held  came back  dropped  unclear  too early  % back  repeat calls
      Disputed payment (DISPUTE)              2     1          1        0        0          0     50%             1

      First answers by agent
      ----------------------
      agent  first answers  held  came back  dropped  unclear  too early  % back  repeat calls
      amy                1     0          1        0        0          0    100%             1
      ben                1     1          0        0        0          0      0%             0

      Scorecard
      ---------
      agent  answers scored  % held  compared  vs others  promises scored  % kept
      amy                 1      0%         1       -100                0       -
      ben                 1    100%         1       +100                1    100%
      chen                0       -         0          -                1      0%

      Broken promises
      ---------------
      promise  due               made by  customer  topic    problem  called back
      P1       2026-03-03 17:00  chen     C3        DISPUTE  3        not yet

      Each problem's course
      ---------------------
      3. C3, Disputed payment, case CS-1: dropped after a broken promise
         2026-02-27 10:00  K04  chen  customer called  DISPUTE  first contact
         Promise P1 in K04, due 2026-03-03 17:00: broken
         First answer by chen: dropped

      4. C4, Disputed payment, case CS-2: settled on 2026-04-21 09:00
         2026-03-30 11:00  K05  amy  customer called  DISPUTE  first contact
         2026-04-07 09:00  K06  ben  customer called  DISPUTE  same case
         Promise P2 in K05, due 2026-04-01 17:00: broken
         First answer by amy: came back once

      5. C5, Disputed payment, case CS-3: settled on 2026-04-10 10:00
         2026-03-25 12:00  K07  ben  customer called  DISPUTE  first contact
         2026-03-27 10:00  K08  amy  bank called      DISPUTE  same case
         Promise P3 in K07, due 2026-03-27 17:00: kept, called back 2026-03-27 10:00
         First answer by ben: held

      7. C6, Can't sign in: settled on 2026-03-15 14:00
         2026-03-12 14:00  K10  dev  bank called  APP  first contact
         No first answer to judge
      """,
  )
}

test "an agent who takes the hard topics is compared on them" with scenarios {
  expect_report(
    options: "--as-of '2026-04-30 18:00' --from 2026-03-01 --to 2026-03-31 --brief",
    calls: """
      K01,2026-03-01 09:00,C01,amy,inbound,DISPUTE,
      K02,2026-03-02 09:00,C02,amy,inbound,DISPUTE,
      K03,2026-03-03 09:00,C03,amy,inbound,DISPUTE,
      K04,2026-03-04 15:00,C03,dev,inbound,DISPUTE,
      K05,2026-03-04 09:00,C04,amy,inbound,DISPUTE,
      K06,2026-03-05 15:00,C04,dev,inbound,DISPUTE,
      K07,2026-03-05 09:00,C05,amy,inbound,APP,
      K08,2026-03-06 09:00,C06,ben,inbound,DISPUTE,
      K09,2026-03-07 15:00,C06,dev,inbound,DISPUTE,
      K10,2026-03-07 09:00,C07,ben,inbound,APP,
      K11,2026-03-08 09:00,C08,ben,inbound,APP,
      K12,2026-03-09 09:00,C09,ben,inbound,APP,
      K13,2026-03-10 09:00,C10,ben,inbound,APP,
      K14,2026-03-11 15:00,C10,dev,inbound,APP,
      K15,2026-03-11 09:00,C11,ben,inbound,GENERAL,
      K16,2026-03-12 09:00,C12,ben,inbound,GENERAL,
      K17,2026-03-13 09:00,C13,ben,inbound,GENERAL,
      K18,2026-03-14 09:00,C14,chen,inbound,DISPUTE,
      K19,2026-03-15 09:00,C15,chen,inbound,DISPUTE,
      K20,2026-03-16 15:00,C15,dev,inbound,DISPUTE,
      K21,2026-03-16 09:00,C16,chen,inbound,DISPUTE,
      K22,2026-03-17 15:00,C16,dev,inbound,DISPUTE,
      K23,2026-03-17 09:00,C17,chen,inbound,APP,
      K24,2026-03-18 09:00,C18,chen,inbound,APP,
      K25,2026-03-19 09:00,C19,chen,inbound,GENERAL,
      """,
    output: """
      Calling about it again, as of 2026-04-30 18:00 UTC
      Period: 2026-03-01 to 2026-03-31

      Last contact:   2026-03-19 09:00
      Problems:       19 (19 settled, 0 open, 0 dropped)
      Promises:       0 (0 kept, 0 late, 0 broken, 0 pending)
      First answers:  19 (13 held, 6 came back, 0 dropped, 0 unclear, 0 too early)
      Counting any second call as a failure would have failed 0 of those that held.

      Topics that bring people back
      -----------------------------
      topic                       first answers  held  came back  dropped  unclear  too early  % back  repeat calls
      Disputed payment (DISPUTE)              8     3          5        0        0          0     63%             5
      Can't sign in (APP)                     7     6          1        0        0          0     14%             1
      General enquiry (GENERAL)               4     4          0        0        0          0      0%             0

      First answers by agent
      ----------------------
      agent  first answers  held  came back  dropped  unclear  too early  % back  repeat calls
      amy                5     3          2        0        0          0     40%             2
      ben                8     6          2        0        0          0     25%             2
      chen               6     4          2        0        0          0     33%             2

      Scorecard
      ---------
      agent  answers scored  % held  compared  vs others  promises scored  % kept
      amy                 5     60%         5        +23                0       -
      ben                 8     75%         8        -18                0       -
      chen                6     67%         6         +3                0       -

      Broken promises
      ---------------
      None.
      """,
  )
}

test "the morning after a month, some answers and promises aren't scored yet" with scenarios {
  expect_report(
    options: "--as-of '2026-04-01 09:00' --from 2026-03-01 --to 2026-03-31 --brief",
    calls: """
      K01,2026-03-18 09:00,C1,amy,inbound,DISPUTE,CS-1
      K02,2026-03-30 09:00,C1,ben,inbound,DISPUTE,CS-1
      K03,2026-03-18 09:01,C2,amy,inbound,DISPUTE,CS-2
      K04,2026-03-20 09:00,C2,ben,inbound,DISPUTE,CS-2
      K05,2026-03-02 09:00,C3,ben,inbound,DISPUTE,CS-3
      K06,2026-03-24 09:00,C4,chen,inbound,LOST,
      K06,2026-03-24 09:00,C4,chen,inbound,POST,
      K07,2026-03-25 09:00,C4,ben,inbound,LOST,
      K08,2026-03-30 10:00,C5,ben,inbound,APP,
      K09,2026-03-31 12:00,C5,ben,outbound,APP,
      K10,2026-03-30 11:00,C6,ben,inbound,APP,
      K11,2026-03-31 13:00,C6,ben,outbound,APP,
      """,
    promises: """
      P1,K08,APP,,2026-03-31 09:00
      P2,K10,APP,,2026-03-31 17:00
      """,
    output: """
      Calling about it again, as of 2026-04-01 09:00 UTC
      Period: 2026-03-01 to 2026-03-31, provisional

      Last contact:   2026-03-31 13:00
      Problems:       6 (1 settled, 5 open, 0 dropped)
      Promises:       2 (1 kept, 1 late, 0 broken, 0 pending)
      First answers:  6 (1 held, 3 came back, 0 dropped, 0 unclear, 2 too early)
      Counting any second call as a failure would have failed 0 of those that held.

      Topics that bring people back
      -----------------------------
      topic                       first answers  held  came back  dropped  unclear  too early  % back  repeat calls
      Disputed payment (DISPUTE)              3     1          2        0        0          0     67%             2
      Card hasn't arrived (POST)              1     0          1        0        0          0    100%             1
      Lost card (LOST)                        1     0          1        0        0          0    100%             1
      Can't sign in (APP)                     2     0          0        0        0          2      0%             0

      First answers by agent
      ----------------------
      agent  first answers  held  came back  dropped  unclear  too early  % back  repeat calls
      amy                2     0          2        0        0          0    100%             2
      ben                3     1          0        0        0          2      0%             0
      chen               1     0          1        0        0          0    100%             1

      Scorecard
      ---------
      agent  answers scored  % held  compared  vs others  promises scored  % kept
      amy                 1      0%         1       -100                0       -
      ben                 1    100%         1       +100                1      0%
      chen                0       -         0          -                0       -

      Broken promises
      ---------------
      None.
      """,
  )
}

test "a period runs from midnight to midnight in --zone" with scenarios {
  expect_report(
    options: "--as-of '2026-04-01 00:00' --zone Europe/London --from 2026-03-01 --to 2026-03-31 --brief",
    calls: """
      K1,2026-02-28 23:59,C1,amy,inbound,GENERAL,
      K2,2026-03-01 00:00,C2,ben,inbound,GENERAL,
      K3,2026-03-31 23:59:59,C3,chen,inbound,GENERAL,
      K4,2026-03-31 23:00+00:00,C4,dev,inbound,GENERAL,
      K5,2026-04-01 09:00,C5,dev,inbound,APP,
      """,
    output: """
      Calling about it again, as of 2026-04-01 00:00 BST
      Period: 2026-03-01 to 2026-03-31
      Left out as later than that: 1 matter, with 0 promises

      Last contact:   2026-04-01 00:00
      Problems:       2 (2 settled, 0 open, 0 dropped)
      Promises:       0 (0 kept, 0 late, 0 broken, 0 pending)
      First answers:  2 (2 held, 0 came back, 0 dropped, 0 unclear, 0 too early)
      Counting any second call as a failure would have failed 0 of those that held.

      Topics that bring people back
      -----------------------------
      topic                      first answers  held  came back  dropped  unclear  too early  % back  repeat calls
      General enquiry (GENERAL)              2     2          0        0        0          0      0%             0

      First answers by agent
      ----------------------
      agent  first answers  held  came back  dropped  unclear  too early  % back  repeat calls
      ben                1     1          0        0        0          0      0%             0
      chen               1     1          0        0        0          0      0%             0

      Scorecard
      ---------
      agent  answers scored  % held  compared  vs others  promises scored  % kept
      ben                 1    100%         1          0                0       -
      chen                1    100%         1          0                0       -

      Broken promises
      ---------------
      None.
      """,
  )
}

test "answers with several topics, with no benchmark or with no clear verdict" with scenarios {
  expect_report(
    options: "--as-of '2026-04-30 18:00' --from 2026-03-01 --to 2026-03-31 --brief",
    calls: """
      K01,2026-03-01 09:00,C01,amy,inbound,LOST,
      K01,2026-03-01 09:00,C01,amy,inbound,POST,
      K02,2026-03-02 09:00,C02,amy,inbound,LOST,
      K03,2026-03-03 09:00,C03,amy,inbound,LOST,
      K04,2026-03-04 15:00,C03,dev,inbound,LOST,
      K05,2026-03-04 09:00,C04,amy,inbound,LOST,
      K06,2026-03-05 15:00,C04,dev,inbound,LOST,
      K07,2026-03-05 09:00,C05,amy,inbound,APP,
      K08,2026-03-06 09:00,C06,ben,inbound,LOST,
      K09,2026-03-07 09:00,C07,ben,inbound,LOST,
      K10,2026-03-08 15:00,C07,dev,inbound,LOST,
      K11,2026-03-08 09:00,C08,ben,inbound,POST,
      K12,2026-03-09 15:00,C08,dev,inbound,POST,
      K21,2026-03-10 09:00,C20,ben,inbound,DISPUTE,CS-1
      K22,2026-03-11 09:00,C20,chen,inbound,DISPUTE,CS-2
      K23,2026-03-12 09:00,C20,dev,inbound,DISPUTE,
      """,
    output: """
      Calling about it again, as of 2026-04-30 18:00 UTC
      Period: 2026-03-01 to 2026-03-31

      Last contact:   2026-03-12 09:00
      Problems:       10 (10 settled, 0 open, 0 dropped)
      Promises:       0 (0 kept, 0 late, 0 broken, 0 pending)
      First answers:  10 (4 held, 4 came back, 0 dropped, 2 unclear, 0 too early)
      Counting any second call as a failure would have failed 0 of those that held.

      Topics that bring people back
      -----------------------------
      topic                       first answers  held  came back  dropped  unclear  too early  % back  repeat calls
      Lost card (LOST)                        6     3          3        0        0          0     50%             3
      Card hasn't arrived (POST)              2     1          1        0        0          0     50%             1
      Can't sign in (APP)                     1     1          0        0        0          0      0%             0
      Disputed payment (DISPUTE)              2     0          0        0        2          0      0%             0

      First answers by agent
      ----------------------
      agent  first answers  held  came back  dropped  unclear  too early  % back  repeat calls
      amy                5     3          2        0        0          0     40%             2
      ben                4     1          2        0        1          0     50%             2
      chen               1     0          0        0        1          0      0%             0

      Scorecard
      ---------
      agent  answers scored  % held  compared  vs others  promises scored  % kept
      amy                 5     60%         4        +13                0       -
      ben                 3     33%         3        -33                0       -
      chen                0       -         0          -                0       -

      Broken promises
      ---------------
      None.
      """,
  )
}

test "a period with nothing in it" with scenarios {
  expect_report(
    options: "--as-of '2026-03-10 12:00' --from 2026-03-10 --to 2026-03-10",
    calls: """
      K1,2026-03-02 09:00,C1,amy,inbound,APP,
      """,
    output: """
      Calling about it again, as of 2026-03-10 12:00 UTC
      Period: 2026-03-10 to 2026-03-10, provisional

      Last contact:   2026-03-02 09:00
      Problems:       0 (0 settled, 0 open, 0 dropped)
      Promises:       0 (0 kept, 0 late, 0 broken, 0 pending)
      First answers:  0 (0 held, 0 came back, 0 dropped, 0 unclear, 0 too early)
      Counting any second call as a failure would have failed 0 of those that held.

      Topics that bring people back
      -----------------------------
      None.

      First answers by agent
      ----------------------
      None.

      Scorecard
      ---------
      None.

      Broken promises
      ---------------
      None.

      Each problem's course
      ---------------------
      None.
      """,
  )
}

// ## Chases

test "a chase topic with 0 quiet days is refused, even if no call uses it" with scenarios {
  with_sample(() => {
    add_row("topics", "CHASE,Chasing an update,*,0")
    expect again() == refusal(1, "topics, line 7: quiet_days can't be 0 if family is *")
  })
}

test "a chase is a return up to the end of the quiet period, and then starts a problem"
    with scenarios {
  expect_report(
    options: "--as-of '2026-04-30 18:00'",
    calls: """
      K1,2026-03-02 09:00,C1,amy,inbound,LOST,
      K2,2026-03-09 09:00,C1,ben,inbound,CHASE,
      K3,2026-03-02 09:00,C2,amy,inbound,LOST,
      K4,2026-03-09 09:01,C2,ben,inbound,CHASE,
      """,
    output: """
      Calling about it again, as of 2026-04-30 18:00 UTC

      Last contact:   2026-03-09 09:01
      Problems:       3 (3 settled, 0 open, 0 dropped)
      Promises:       0 (0 kept, 0 late, 0 broken, 0 pending)
      First answers:  3 (2 held, 1 came back, 0 dropped, 0 unclear, 0 too early)
      Counting any second call as a failure would have failed 0 of those that held.

      Topics that bring people back
      -----------------------------
      topic                      first answers  held  came back  dropped  unclear  too early  % back  repeat calls
      Lost card (LOST)                       2     1          1        0        0          0     50%             1
      Chasing an update (CHASE)              1     1          0        0        0          0      0%             0

      First answers by agent
      ----------------------
      agent  first answers  held  came back  dropped  unclear  too early  % back  repeat calls
      amy                2     1          1        0        0          0     50%             1
      ben                1     1          0        0        0          0      0%             0

      Broken promises
      ---------------
      None.

      Each problem's course
      ---------------------
      1. C1, Lost card: settled on 2026-03-12 09:00
         2026-03-02 09:00  K1  amy  customer called  LOST   first contact
         2026-03-09 09:00  K2  ben  customer called  CHASE  related topic
         First answer by amy: came back once

      2. C2, Lost card: settled on 2026-03-09 09:00
         2026-03-02 09:00  K3  amy  customer called  LOST  first contact
         First answer by amy: held

      3. C2, Chasing an update: settled on 2026-03-12 09:01
         2026-03-09 09:01  K4  ben  customer called  CHASE  first contact
         First answer by ben: held
      """,
  )
}

test "a chase ties between two problems, and stays out of one with another case" with scenarios {
  expect_report(
    options: "--as-of '2026-04-30 18:00'",
    calls: """
      K1,2026-03-02 09:00,C1,amy,inbound,LOST,
      K2,2026-03-03 10:00,C1,ben,inbound,DISPUTE,D1
      K3,2026-03-06 11:00,C1,chen,inbound,CHASE,
      K4,2026-03-02 09:30,C2,amy,inbound,DISPUTE,D2
      K5,2026-03-04 11:00,C2,chen,inbound,CHASE,D3
      """,
    output: """
      Calling about it again, as of 2026-04-30 18:00 UTC

      Last contact:   2026-03-06 11:00
      Problems:       4 (4 settled, 0 open, 0 dropped)
      Promises:       0 (0 kept, 0 late, 0 broken, 0 pending)
      First answers:  4 (2 held, 0 came back, 0 dropped, 2 unclear, 0 too early)
      Counting any second call as a failure would have failed 1 of those that held.

      Topics that bring people back
      -----------------------------
      topic                       first answers  held  came back  dropped  unclear  too early  % back  repeat calls
      Chasing an update (CHASE)               1     1          0        0        0          0      0%             0
      Lost card (LOST)                        1     0          0        0        1          0      0%             0
      Disputed payment (DISPUTE)              2     1          0        0        1          0      0%             0

      First answers by agent
      ----------------------
      agent  first answers  held  came back  dropped  unclear  too early  % back  repeat calls
      amy                2     1          0        0        1          0      0%             0
      ben                1     0          0        0        1          0      0%             0
      chen               1     1          0        0        0          0      0%             0

      Broken promises
      ---------------
      None.

      Each problem's course
      ---------------------
      1. C1, Lost card: settled on 2026-03-09 11:00
         2026-03-02 09:00  K1  amy  customer called  LOST  first contact
         First answer by amy: unclear, as the call at 2026-03-06 11:00 may have been about another problem

      2. C1, Disputed payment, case D1: settled on 2026-03-17 10:00
         2026-03-03 10:00  K2  ben   customer called  DISPUTE  first contact
         2026-03-06 11:00  K3  chen  customer called  CHASE    best guess
         First answer by ben: unclear, as the call at 2026-03-06 11:00 may have been about another problem

      3. C2, Disputed payment, case D2: settled on 2026-03-16 09:30
         2026-03-02 09:30  K4  amy  customer called  DISPUTE  first contact
         First answer by amy: held

      4. C2, Chasing an update, case D3: settled on 2026-03-07 11:00
         2026-03-04 11:00  K5  chen  customer called  CHASE  first contact
         First answer by chen: held
      """,
  )
}

test "a chase isn't the very same topic as an earlier chase" with scenarios {
  expect_report(
    options: "--as-of '2026-04-30 18:00'",
    calls: """
      K1,2026-03-02 09:00,C1,amy,inbound,LOST,
      K2,2026-03-03 10:00,C1,ben,inbound,DISPUTE,D1
      K3,2026-03-05 11:00,C1,chen,inbound,CHASE,D1
      K4,2026-03-06 11:00,C1,chen,inbound,CHASE,
      """,
    output: """
      Calling about it again, as of 2026-04-30 18:00 UTC

      Last contact:   2026-03-06 11:00
      Problems:       2 (2 settled, 0 open, 0 dropped)
      Promises:       0 (0 kept, 0 late, 0 broken, 0 pending)
      First answers:  2 (0 held, 1 came back, 0 dropped, 1 unclear, 0 too early)
      Counting any second call as a failure would have failed 0 of those that held.

      Topics that bring people back
      -----------------------------
      topic                       first answers  held  came back  dropped  unclear  too early  % back  repeat calls
      Disputed payment (DISPUTE)              1     0          1        0        0          0    100%             1
      Lost card (LOST)                        1     0          0        0        1          0      0%             0

      First answers by agent
      ----------------------
      agent  first answers  held  came back  dropped  unclear  too early  % back  repeat calls
      amy                1     0          0        0        1          0      0%             0
      ben                1     0          1        0        0          0    100%             1

      Broken promises
      ---------------
      None.

      Each problem's course
      ---------------------
      1. C1, Lost card: settled on 2026-03-09 11:00
         2026-03-02 09:00  K1  amy  customer called  LOST  first contact
         First answer by amy: unclear, as the call at 2026-03-06 11:00 may have been about another problem

      2. C1, Disputed payment, case D1: settled on 2026-03-17 10:00
         2026-03-03 10:00  K2  ben   customer called  DISPUTE  first contact
         2026-03-05 11:00  K3  chen  customer called  CHASE    same case
         2026-03-06 11:00  K4  chen  customer called  CHASE    best guess
         First answer by ben: came back once
      """,
  )
}

test "the bank's update goes to the problem that awaits a callback" with scenarios {
  expect_report(
    options: "--as-of '2026-04-30 18:00'",
    calls: """
      K1,2026-03-02 09:00,C1,amy,inbound,DISPUTE,D1
      K2,2026-03-03 10:00,C1,ben,inbound,LOST,
      K3,2026-03-04 15:00,C1,chen,outbound,UPDATE,
      """,
    promises: "P1,K1,DISPUTE,D1,2026-03-04 17:00",
    output: """
      Calling about it again, as of 2026-04-30 18:00 UTC

      Last contact:   2026-03-04 15:00
      Problems:       2 (2 settled, 0 open, 0 dropped)
      Promises:       1 (1 kept, 0 late, 0 broken, 0 pending)
      First answers:  2 (2 held, 0 came back, 0 dropped, 0 unclear, 0 too early)
      Counting any second call as a failure would have failed 1 of those that held.

      Topics that bring people back
      -----------------------------
      topic                       first answers  held  came back  dropped  unclear  too early  % back  repeat calls
      Disputed payment (DISPUTE)              1     1          0        0        0          0      0%             0
      Lost card (LOST)                        1     1          0        0        0          0      0%             0

      First answers by agent
      ----------------------
      agent  first answers  held  came back  dropped  unclear  too early  % back  repeat calls
      amy                1     1          0        0        0          0      0%             0
      ben                1     1          0        0        0          0      0%             0

      Broken promises
      ---------------
      None.

      Each problem's course
      ---------------------
      1. C1, Disputed payment, case D1: settled on 2026-03-16 09:00
         2026-03-02 09:00  K1  amy   customer called  DISPUTE  first contact
         2026-03-04 15:00  K3  chen  bank called      UPDATE   related topic
         Promise P1 in K1, due 2026-03-04 17:00: kept, called back 2026-03-04 15:00
         First answer by amy: held

      2. C1, Lost card: settled on 2026-03-10 10:00
         2026-03-03 10:00  K2  ben  customer called  LOST  first contact
         First answer by ben: held
      """,
  )
}

test "a chase joins a general enquiry only while a promise holds it open" with scenarios {
  expect_report(
    options: "--as-of '2026-04-30 18:00'",
    calls: """
      K1,2026-03-02 09:00,C1,amy,inbound,GENERAL,
      K2,2026-03-04 10:00,C1,ben,inbound,CHASE,
      K3,2026-03-02 09:30,C2,amy,inbound,GENERAL,
      K4,2026-03-04 10:30,C2,ben,inbound,CHASE,
      """,
    promises: "P1,K1,GENERAL,,2026-03-03 17:00",
    output: """
      Calling about it again, as of 2026-04-30 18:00 UTC

      Last contact:   2026-03-04 10:30
      Problems:       3 (3 settled, 0 open, 0 dropped)
      Promises:       1 (0 kept, 0 late, 1 broken, 0 pending)
      First answers:  3 (2 held, 1 came back, 0 dropped, 0 unclear, 0 too early)
      Counting any second call as a failure would have failed 0 of those that held.

      Topics that bring people back
      -----------------------------
      topic                      first answers  held  came back  dropped  unclear  too early  % back  repeat calls
      General enquiry (GENERAL)              2     1          1        0        0          0     50%             1
      Chasing an update (CHASE)              1     1          0        0        0          0      0%             0

      First answers by agent
      ----------------------
      agent  first answers  held  came back  dropped  unclear  too early  % back  repeat calls
      amy                2     1          1        0        0          0     50%             1
      ben                1     1          0        0        0          0      0%             0

      Broken promises
      ---------------
      promise  due               made by  customer  topic    problem  called back
      P1       2026-03-03 17:00  amy      C1        GENERAL  1        not yet

      Each problem's course
      ---------------------
      1. C1, General enquiry: settled on 2026-03-07 10:00
         2026-03-02 09:00  K1  amy  customer called  GENERAL  first contact
         2026-03-04 10:00  K2  ben  customer called  CHASE    related topic
         Promise P1 in K1, due 2026-03-03 17:00: broken
         First answer by amy: came back once

      2. C2, General enquiry: settled on 2026-03-02 09:30
         2026-03-02 09:30  K3  amy  customer called  GENERAL  first contact
         First answer by amy: held

      3. C2, Chasing an update: settled on 2026-03-07 10:30
         2026-03-04 10:30  K4  ben  customer called  CHASE  first contact
         First answer by ben: held
      """,
  )
}

test "a callback under its real topic keeps a promise that was made in a chase" with scenarios {
  expect_report(
    options: "--as-of '2026-04-30 18:00'",
    calls: """
      K1,2026-03-02 09:00,C1,amy,inbound,CHASE,
      K2,2026-03-03 14:00,C1,amy,outbound,DISPUTE,
      """,
    promises: "P1,K1,CHASE,,2026-03-03 17:00",
    output: """
      Calling about it again, as of 2026-04-30 18:00 UTC

      Last contact:   2026-03-03 14:00
      Problems:       1 (1 settled, 0 open, 0 dropped)
      Promises:       1 (1 kept, 0 late, 0 broken, 0 pending)
      First answers:  1 (1 held, 0 came back, 0 dropped, 0 unclear, 0 too early)
      Counting any second call as a failure would have failed 0 of those that held.

      Topics that bring people back
      -----------------------------
      topic                      first answers  held  came back  dropped  unclear  too early  % back  repeat calls
      Chasing an update (CHASE)              1     1          0        0        0          0      0%             0

      First answers by agent
      ----------------------
      agent  first answers  held  came back  dropped  unclear  too early  % back  repeat calls
      amy                1     1          0        0        0          0      0%             0

      Broken promises
      ---------------
      None.

      Each problem's course
      ---------------------
      1. C1, Chasing an update: settled on 2026-03-17 14:00
         2026-03-02 09:00  K1  amy  customer called  CHASE    first contact
         2026-03-03 14:00  K2  amy  bank called      DISPUTE  related topic
         Promise P1 in K1, due 2026-03-03 17:00: kept, called back 2026-03-03 14:00
         First answer by amy: held
      """,
  )
}

test "chases after a period count against its first answers" with scenarios {
  expect_report(
    options: "--as-of '2026-04-30 18:00' --from 2026-03-01 --to 2026-03-31 --brief",
    calls: """
      K1,2026-03-30 09:00,C1,amy,inbound,LOST,
      K2,2026-04-02 09:00,C1,chen,inbound,CHASE,
      K3,2026-04-03 09:00,C1,chen,inbound,CHASE,
      K4,2026-03-30 10:00,C2,ben,inbound,LOST,
      """,
    output: """
      Calling about it again, as of 2026-04-30 18:00 UTC
      Period: 2026-03-01 to 2026-03-31

      Last contact:   2026-04-03 09:00
      Problems:       2 (2 settled, 0 open, 0 dropped)
      Promises:       0 (0 kept, 0 late, 0 broken, 0 pending)
      First answers:  2 (1 held, 1 came back, 0 dropped, 0 unclear, 0 too early)
      Counting any second call as a failure would have failed 0 of those that held.

      Topics that bring people back
      -----------------------------
      topic             first answers  held  came back  dropped  unclear  too early  % back  repeat calls
      Lost card (LOST)              2     1          1        0        0          0     50%             2

      First answers by agent
      ----------------------
      agent  first answers  held  came back  dropped  unclear  too early  % back  repeat calls
      amy                1     0          1        0        0          0    100%             2
      ben                1     1          0        0        0          0      0%             0

      Scorecard
      ---------
      agent  answers scored  % held  compared  vs others  promises scored  % kept
      amy                 1      0%         1       -100                0       -
      ben                 1    100%         1       +100                0       -

      Broken promises
      ---------------
      None.
      """,
  )
}

// ## Unrelated calls and ties

test "a chase's promise lets no call about a mortgage into a lost card's problem" with scenarios {
  expect_report(
    options: "--as-of '2026-06-01 00:00'",
    calls: """
      K01,2026-03-01 10:00,C1,amy,inbound,LOST,
      K02,2026-03-02 10:00,C1,amy,unanswered,CHASE,
      K03,2026-03-03 10:00,C1,chen,outbound,MORTGAGE,
      K04,2026-03-01 10:00,C2,amy,inbound,LOST,
      K05,2026-03-02 10:00,C2,amy,outbound,CHASE,
      K06,2026-03-07 10:00,C2,chen,outbound,MORTGAGE,
      K07,2026-03-01 10:00,C3,amy,inbound,LOST,
      K08,2026-03-02 10:00,C3,amy,outbound,CHASE,
      K09,2026-03-03 10:00,C3,chen,unanswered,MORTGAGE,
      K10,2026-03-04 10:00,C3,amy,outbound,LOST,
      K11,2026-03-28 10:00,C3,ben,inbound,LOST,
      K12,2026-03-01 10:00,C4,amy,inbound,CHASE,
      K13,2026-03-02 10:00,C4,amy,outbound,MORTGAGE,
      """,
    promises: """
      P1,K01,LOST,,2026-03-04 17:00
      P2,K02,CHASE,,2026-03-05 17:00
      P3,K05,CHASE,,2026-03-05 17:00
      P4,K08,CHASE,,2026-03-05 17:00
      P5,K12,CHASE,,2026-03-03 17:00
      """,
    output: """
      Calling about it again, as of 2026-06-01 00:00 UTC

      Last contact:   2026-03-28 10:00
      Problems:       8 (6 settled, 0 open, 2 dropped)
      Promises:       5 (2 kept, 0 late, 3 broken, 0 pending)
      First answers:  5 (3 held, 0 came back, 2 dropped, 0 unclear, 0 too early)
      Counting any second call as a failure would have failed 0 of those that held.

      Topics that bring people back
      -----------------------------
      topic                      first answers  held  came back  dropped  unclear  too early  % back  repeat calls
      Chasing an update (CHASE)              1     1          0        0        0          0      0%             0
      Lost card (LOST)                       4     2          0        2        0          0      0%             0

      First answers by agent
      ----------------------
      agent  first answers  held  came back  dropped  unclear  too early  % back  repeat calls
      amy                4     2          0        2        0          0      0%             0
      ben                1     1          0        0        0          0      0%             0

      Broken promises
      ---------------
      promise  due               made by  customer  topic  problem  called back
      P1       2026-03-04 17:00  amy      C1        LOST   1        not yet
      P2       2026-03-05 17:00  amy      C1        CHASE  1        not yet
      P3       2026-03-05 17:00  amy      C2        CHASE  3        not yet

      Each problem's course
      ---------------------
      1. C1, Lost card: dropped after a broken promise
         2026-03-01 10:00  K01  amy  customer called         LOST   first contact
         2026-03-02 10:00  K02  amy  bank called, no answer  CHASE  related topic
         Promise P1 in K01, due 2026-03-04 17:00: broken
         Promise P2 in K02, due 2026-03-05 17:00: broken
         First answer by amy: dropped

      2. C1, Mortgage: settled on 2026-04-02 10:00
         2026-03-03 10:00  K03  chen  bank called  MORTGAGE  first contact
         No first answer to judge

      3. C2, Lost card: dropped after a broken promise
         2026-03-01 10:00  K04  amy  customer called  LOST   first contact
         2026-03-02 10:00  K05  amy  bank called      CHASE  related topic
         Promise P3 in K05, due 2026-03-05 17:00: broken
         First answer by amy: dropped

      4. C2, Mortgage: settled on 2026-04-06 10:00
         2026-03-07 10:00  K06  chen  bank called  MORTGAGE  first contact
         No first answer to judge

      5. C3, Lost card: settled on 2026-03-11 10:00
         2026-03-01 10:00  K07  amy  customer called  LOST   first contact
         2026-03-02 10:00  K08  amy  bank called      CHASE  related topic
         2026-03-04 10:00  K10  amy  bank called      LOST   related topic
         Promise P4 in K08, due 2026-03-05 17:00: kept, called back 2026-03-04 10:00
         First answer by amy: held

      6. C3, Mortgage: settled on 2026-04-02 10:00
         2026-03-03 10:00  K09  chen  bank called, no answer  MORTGAGE  first contact
         No first answer to judge

      7. C3, Lost card: settled on 2026-04-04 10:00
         2026-03-28 10:00  K11  ben  customer called  LOST  first contact
         First answer by ben: held

      8. C4, Chasing an update: settled on 2026-04-01 10:00
         2026-03-01 10:00  K12  amy  customer called  CHASE     first contact
         2026-03-02 10:00  K13  amy  bank called      MORTGAGE  related topic
         Promise P5 in K12, due 2026-03-03 17:00: kept, called back 2026-03-02 10:00
         First answer by amy: held
      """,
  )
}

test "a case is unsure if only a chase links it to the rest of its problem" with scenarios {
  expect_report(
    options: "--as-of '2026-06-01 00:00'",
    calls: """
      K01,2026-03-01 10:00,C1,amy,inbound,LOST,
      K02,2026-03-02 10:00,C1,chen,outbound,CHASE,M1
      K03,2026-03-03 10:00,C1,ben,inbound,MORTGAGE,M1
      K04,2026-03-01 10:00,C2,amy,inbound,LOST,
      K05,2026-03-02 10:00,C2,ben,inbound,CHASE,M2
      K05,2026-03-02 10:00,C2,ben,inbound,MORTGAGE,M2
      K06,2026-03-01 10:00,C3,chen,unanswered,CHASE,M3
      K07,2026-03-02 10:00,C3,amy,inbound,LOST,
      K08,2026-03-25 10:00,C3,ben,inbound,MORTGAGE,M3
      K09,2026-03-01 10:00,C4,amy,inbound,LOST,
      K10,2026-03-02 10:00,C4,chen,outbound,CHASE,L4
      K11,2026-03-03 10:00,C4,ben,inbound,LOST,L4
      K12,2026-03-01 10:00,C5,amy,inbound,LOST,
      K13,2026-03-02 10:00,C5,ben,inbound,CHASE,L5
      K14,2026-03-01 10:00,C6,amy,inbound,LOST,
      K15,2026-03-02 10:00,C6,ben,inbound,LOST,
      K16,2026-03-03 10:00,C6,chen,outbound,CHASE,M6
      K17,2026-03-04 10:00,C6,ben,inbound,MORTGAGE,M6
      """,
    output: """
      Calling about it again, as of 2026-06-01 00:00 UTC

      Last contact:   2026-03-25 10:00
      Problems:       6 (6 settled, 0 open, 0 dropped)
      Promises:       0 (0 kept, 0 late, 0 broken, 0 pending)
      First answers:  6 (0 held, 3 came back, 0 dropped, 3 unclear, 0 too early)
      Counting any second call as a failure would have failed 0 of those that held.

      Topics that bring people back
      -----------------------------
      topic             first answers  held  came back  dropped  unclear  too early  % back  repeat calls
      Lost card (LOST)              6     0          3        0        3          0     50%             3

      First answers by agent
      ----------------------
      agent  first answers  held  came back  dropped  unclear  too early  % back  repeat calls
      amy                6     0          3        0        3          0     50%             3

      Broken promises
      ---------------
      None.

      Each problem's course
      ---------------------
      1. C1, Lost card, case M1: settled on 2026-04-02 10:00
         2026-03-01 10:00  K01  amy   customer called  LOST      first contact
         2026-03-02 10:00  K02  chen  bank called      CHASE     related topic
         2026-03-03 10:00  K03  ben   customer called  MORTGAGE  same case
         First answer by amy: unclear, as the call at 2026-03-02 10:00 may have been about another problem

      2. C2, Lost card, case M2: settled on 2026-04-01 10:00
         2026-03-01 10:00  K04  amy  customer called  LOST      first contact
         2026-03-02 10:00  K05  ben  customer called  CHASE     related topic
         2026-03-02 10:00  K05  ben  customer called  MORTGAGE  same call
         First answer by amy: unclear, as the call at 2026-03-02 10:00 may have been about another problem

      3. C3, Chasing an update, case M3: settled on 2026-04-24 10:00
         2026-03-01 10:00  K06  chen  bank called, no answer  CHASE     first contact
         2026-03-02 10:00  K07  amy   customer called         LOST      related topic
         2026-03-25 10:00  K08  ben   customer called         MORTGAGE  same case
         First answer by amy: unclear, as the call at 2026-03-01 10:00 may have been about another problem

      4. C4, Lost card, case L4: settled on 2026-03-10 10:00
         2026-03-01 10:00  K09  amy   customer called  LOST   first contact
         2026-03-02 10:00  K10  chen  bank called      CHASE  related topic
         2026-03-03 10:00  K11  ben   customer called  LOST   same case
         First answer by amy: came back once

      5. C5, Lost card, case L5: settled on 2026-03-08 10:00
         2026-03-01 10:00  K12  amy  customer called  LOST   first contact
         2026-03-02 10:00  K13  ben  customer called  CHASE  related topic
         First answer by amy: came back once

      6. C6, Lost card, case M6: settled on 2026-04-03 10:00
         2026-03-01 10:00  K14  amy   customer called  LOST      first contact
         2026-03-02 10:00  K15  ben   customer called  LOST      related topic
         2026-03-03 10:00  K16  chen  bank called      CHASE     related topic
         2026-03-04 10:00  K17  ben   customer called  MORTGAGE  same case
         First answer by amy: came back once
      """,
  )
}

test "a tied call that makes a promise leaves the earlier first answers unclear" with scenarios {
  expect_report(
    options: "--as-of '2026-06-01 00:00'",
    calls: """
      K01,2026-03-01 10:00,C1,amy,inbound,LOST,
      K02,2026-03-02 10:00,C1,ben,inbound,DISPUTE,
      K03,2026-03-03 10:00,C1,chen,outbound,CHASE,
      K04,2026-03-01 10:00,C2,amy,inbound,LOST,A
      K05,2026-03-02 10:00,C2,ben,inbound,LOST,B
      K06,2026-03-03 10:00,C2,chen,unanswered,LOST,
      K07,2026-03-04 10:00,C2,chen,outbound,LOST,B
      K08,2026-03-01 10:00,C3,amy,inbound,LOST,A
      K09,2026-03-02 10:00,C3,ben,inbound,DISPUTE,
      K10,2026-03-03 10:00,C3,chen,outbound,CHASE,
      K11,2026-03-04 10:00,C3,dee,inbound,LOST,A
      K12,2026-03-01 10:00,C4,amy,inbound,LOST,
      K13,2026-03-02 10:00,C4,ben,inbound,DISPUTE,
      K14,2026-03-03 10:00,C4,chen,outbound,CHASE,
      """,
    promises: """
      P1,K03,CHASE,,2026-03-05 17:00
      P2,K06,LOST,,2026-03-05 17:00
      P3,K10,CHASE,,2026-03-05 17:00
      """,
    output: """
      Calling about it again, as of 2026-06-01 00:00 UTC

      Last contact:   2026-03-04 10:00
      Problems:       8 (6 settled, 0 open, 2 dropped)
      Promises:       3 (1 kept, 0 late, 2 broken, 0 pending)
      First answers:  8 (2 held, 1 came back, 0 dropped, 5 unclear, 0 too early)
      Counting any second call as a failure would have failed 1 of those that held.

      Topics that bring people back
      -----------------------------
      topic                       first answers  held  came back  dropped  unclear  too early  % back  repeat calls
      Lost card (LOST)                        5     1          1        0        3          0     20%             1
      Disputed payment (DISPUTE)              3     1          0        0        2          0      0%             0

      First answers by agent
      ----------------------
      agent  first answers  held  came back  dropped  unclear  too early  % back  repeat calls
      amy                4     1          1        0        2          0     25%             1
      ben                4     1          0        0        3          0      0%             0

      Broken promises
      ---------------
      promise  due               made by  customer  topic  problem  called back
      P1       2026-03-05 17:00  chen     C1        CHASE  2        not yet
      P3       2026-03-05 17:00  chen     C3        CHASE  6        not yet

      Each problem's course
      ---------------------
      1. C1, Lost card: settled on 2026-03-08 10:00
         2026-03-01 10:00  K01  amy  customer called  LOST  first contact
         First answer by amy: unclear, as the call at 2026-03-03 10:00 may have been about another problem

      2. C1, Disputed payment: dropped after a broken promise
         2026-03-02 10:00  K02  ben   customer called  DISPUTE  first contact
         2026-03-03 10:00  K03  chen  bank called      CHASE    best guess
         Promise P1 in K03, due 2026-03-05 17:00: broken
         First answer by ben: unclear, as the call at 2026-03-03 10:00 may have been about another problem

      3. C2, Lost card, case A: settled on 2026-03-10 10:00
         2026-03-01 10:00  K04  amy  customer called  LOST  first contact
         First answer by amy: unclear, as the call at 2026-03-03 10:00 may have been about another problem

      4. C2, Lost card, case B: settled on 2026-03-11 10:00
         2026-03-02 10:00  K05  ben   customer called         LOST  first contact
         2026-03-03 10:00  K06  chen  bank called, no answer  LOST  best guess
         2026-03-04 10:00  K07  chen  bank called             LOST  same case
         Promise P2 in K06, due 2026-03-05 17:00: kept, called back 2026-03-04 10:00
         First answer by ben: unclear, as the call at 2026-03-03 10:00 may have been about another problem

      5. C3, Lost card, case A: settled on 2026-03-11 10:00
         2026-03-01 10:00  K08  amy  customer called  LOST  first contact
         2026-03-04 10:00  K11  dee  customer called  LOST  same case
         First answer by amy: came back once

      6. C3, Disputed payment: dropped after a broken promise
         2026-03-02 10:00  K09  ben   customer called  DISPUTE  first contact
         2026-03-03 10:00  K10  chen  bank called      CHASE    best guess
         Promise P3 in K10, due 2026-03-05 17:00: broken
         First answer by ben: unclear, as the call at 2026-03-03 10:00 may have been about another problem

      7. C4, Lost card: settled on 2026-03-08 10:00
         2026-03-01 10:00  K12  amy  customer called  LOST  first contact
         First answer by amy: held

      8. C4, Disputed payment: settled on 2026-03-16 10:00
         2026-03-02 10:00  K13  ben   customer called  DISPUTE  first contact
         2026-03-03 10:00  K14  chen  bank called      CHASE    best guess
         First answer by ben: held
      """,
  )
}

test "a call is a guess if only guesses and ties held its problem open" with scenarios {
  expect_report(
    options: "--as-of '2026-06-01 00:00'",
    calls: """
      K01,2026-03-01 10:00,C1,ben,inbound,DISPUTE,
      K02,2026-03-02 10:00,C1,amy,inbound,LOST,A
      K03,2026-03-03 10:00,C1,chen,inbound,CHASE,
      K04,2026-03-04 10:00,C1,amy,unanswered,LOST,A
      K05,2026-03-15 10:00,C1,dee,inbound,LOST,
      K06,2026-03-01 10:00,C2,amy,inbound,LOST,A
      K07,2026-03-02 10:00,C2,ben,inbound,DISPUTE,
      K08,2026-03-07 10:00,C2,chen,inbound,CHASE,
      K09,2026-03-08 10:00,C2,amy,outbound,GENERAL,A
      K10,2026-03-09 10:00,C2,dee,inbound,LOST,
      K11,2026-03-01 10:00,C3,ben,inbound,DISPUTE,
      K12,2026-03-02 10:00,C3,amy,inbound,LOST,A
      K13,2026-03-03 10:00,C3,chen,inbound,CHASE,
      K14,2026-03-04 10:00,C3,amy,unanswered,LOST,A
      K15,2026-03-11 10:00,C3,dee,inbound,LOST,
      """,
    promises: """
      P1,K03,CHASE,,2026-03-13 17:00
      P2,K13,CHASE,,2026-03-13 17:00
      """,
    output: """
      Calling about it again, as of 2026-06-01 00:00 UTC

      Last contact:   2026-03-15 10:00
      Problems:       6 (4 settled, 0 open, 2 dropped)
      Promises:       2 (0 kept, 0 late, 2 broken, 0 pending)
      First answers:  6 (0 held, 1 came back, 0 dropped, 5 unclear, 0 too early)
      Counting any second call as a failure would have failed 0 of those that held.

      Topics that bring people back
      -----------------------------
      topic                       first answers  held  came back  dropped  unclear  too early  % back  repeat calls
      Lost card (LOST)                        3     0          1        0        2          0     33%             1
      Disputed payment (DISPUTE)              3     0          0        0        3          0      0%             0

      First answers by agent
      ----------------------
      agent  first answers  held  came back  dropped  unclear  too early  % back  repeat calls
      amy                3     0          1        0        2          0     33%             1
      ben                3     0          0        0        3          0      0%             0

      Broken promises
      ---------------
      promise  due               made by  customer  topic  problem  called back
      P1       2026-03-13 17:00  chen     C1        CHASE  2        not yet
      P2       2026-03-13 17:00  chen     C3        CHASE  6        not yet

      Each problem's course
      ---------------------
      1. C1, Disputed payment: settled on 2026-03-15 10:00
         2026-03-01 10:00  K01  ben  customer called  DISPUTE  first contact
         First answer by ben: unclear, as the call at 2026-03-03 10:00 may have been about another problem

      2. C1, Lost card, case A: dropped after a broken promise
         2026-03-02 10:00  K02  amy   customer called         LOST   first contact
         2026-03-03 10:00  K03  chen  customer called         CHASE  best guess
         2026-03-04 10:00  K04  amy   bank called, no answer  LOST   same case
         2026-03-15 10:00  K05  dee   customer called         LOST   best guess
         Promise P1 in K03, due 2026-03-13 17:00: broken
         First answer by amy: unclear, as the call at 2026-03-15 10:00 may have been about another problem

      3. C2, Lost card, case A: settled on 2026-03-16 10:00
         2026-03-01 10:00  K06  amy  customer called  LOST     first contact
         2026-03-08 10:00  K09  amy  bank called      GENERAL  same case
         2026-03-09 10:00  K10  dee  customer called  LOST     best guess
         First answer by amy: unclear, as the call at 2026-03-09 10:00 may have been about another problem

      4. C2, Disputed payment: settled on 2026-03-16 10:00
         2026-03-02 10:00  K07  ben   customer called  DISPUTE  first contact
         2026-03-07 10:00  K08  chen  customer called  CHASE    best guess
         First answer by ben: unclear, as the call at 2026-03-07 10:00 may have been about another problem

      5. C3, Disputed payment: settled on 2026-03-15 10:00
         2026-03-01 10:00  K11  ben  customer called  DISPUTE  first contact
         First answer by ben: unclear, as the call at 2026-03-03 10:00 may have been about another problem

      6. C3, Lost card, case A: dropped after a broken promise
         2026-03-02 10:00  K12  amy   customer called         LOST   first contact
         2026-03-03 10:00  K13  chen  customer called         CHASE  best guess
         2026-03-04 10:00  K14  amy   bank called, no answer  LOST   same case
         2026-03-11 10:00  K15  dee   customer called         LOST   related topic
         Promise P2 in K13, due 2026-03-13 17:00: broken
         First answer by amy: came back once
      """,
  )
}

// ## Input that could be misread

test "a second month's file is refused, and never replaces the first" with scenarios {
  header = "contact,time,customer,agent,kind,topic,case"
  with_log("K01,2026-03-30 10:00,C1,amy,inbound,LOST,", () => {
    write_file("april", "{header}\nK02,2026-04-02 10:00,C1,ben,inbound,LOST,")
    result = again("--contacts april --as-of '2026-06-01 00:00'")
    expect result.exit_code == 2 and result.stdout == ""
    expect result.stderr.contains("--contacts was given twice")
  })
}

test "any option that takes a value is refused if it's given twice" with scenarios {
  options = "--as-of 2026-04-30T18:00 --from 2026-03-01 --to 2026-03-31 --zone UTC --grace 1h"
  (name, value) = each(
    ("--contacts", "contacts"),
    ("--topics", "topics"),
    ("--promises", "promises"),
    ("--as-of", "2026-04-29T18:00"),
    ("--from", "2026-03-02"),
    ("--to", "2026-03-31"),
    ("--zone", "Europe/London"),
    ("--grace", "24h"),
  )
  separator = each(" ", "=")
  with_sample(() => {
    result = again("{options} {name}{separator}{value}")
    expect result.exit_code == 2 and result.stdout == ""
    expect result.stderr.contains("{name} was given twice")
  })
}

test "--brief may be given twice, since it takes no value" with scenarios {
  with_sample(() => {
    once = again("--as-of 2026-04-30T18:00 --brief")
    expect once.exit_code == 0 and again("--as-of 2026-04-30T18:00 --brief --brief") == once
  })
}

test "a callback window is refused, and never read as an offset" with scenarios {
  due = each("2026-03-02 14:00-16:00", "2026-03-02 09:00-11:00")
  calls = """
    K01,2026-03-01 10:00,C1,amy,inbound,LOST,
    K02,2026-03-02 19:30,C1,amy,outbound,LOST,
    """
  with_log(calls, promises: "P1,K01,LOST,,{due}", () => {
    advice = "looks like a window, so give only its end, or add seconds if that's an offset"
    expect again() == refusal(1, "promises, line 2: due \"{due}\" {advice}")
  })
}

test "a negative offset that isn't a callback window is kept" with scenarios {
  expect_report(
    options: "--as-of '2026-06-01 00:00'",
    calls: """
      K01,2026-03-01 03:00-05:00,C1,amy,inbound,LOST,
      K02,2026-03-02 19:30,C1,amy,outbound,LOST,
      K03,2026-03-01 10:00,C2,amy,inbound,LOST,
      K04,2026-03-02 19:45,C2,amy,outbound,LOST,
      K05,2026-03-01 11:00,C3,amy,inbound,LOST,
      K06,2026-03-02 15:00,C3,amy,outbound,LOST,
      """,
    promises: """
      P1,K01,LOST,,2026-03-02 14:00-05:00
      P2,K03,LOST,,2026-03-02 09:00:00-11:00
      P3,K05,LOST,,2026-03-02 08:00-08:00
      """,
    output: """
      Calling about it again, as of 2026-06-01 00:00 UTC

      Last contact:   2026-03-02 19:45
      Problems:       3 (3 settled, 0 open, 0 dropped)
      Promises:       3 (2 kept, 1 late, 0 broken, 0 pending)
      First answers:  3 (3 held, 0 came back, 0 dropped, 0 unclear, 0 too early)
      Counting any second call as a failure would have failed 0 of those that held.

      Topics that bring people back
      -----------------------------
      topic             first answers  held  came back  dropped  unclear  too early  % back  repeat calls
      Lost card (LOST)              3     3          0        0        0          0      0%             0

      First answers by agent
      ----------------------
      agent  first answers  held  came back  dropped  unclear  too early  % back  repeat calls
      amy                3     3          0        0        0          0      0%             0

      Broken promises
      ---------------
      None.

      Each problem's course
      ---------------------
      1. C1, Lost card: settled on 2026-03-09 19:30
         2026-03-01 08:00  K01  amy  customer called  LOST  first contact
         2026-03-02 19:30  K02  amy  bank called      LOST  related topic
         Promise P1 in K01, due 2026-03-02 19:00: late, called back 2026-03-02 19:30
         First answer by amy: held

      2. C2, Lost card: settled on 2026-03-09 19:45
         2026-03-01 10:00  K03  amy  customer called  LOST  first contact
         2026-03-02 19:45  K04  amy  bank called      LOST  related topic
         Promise P2 in K03, due 2026-03-02 20:00: kept, called back 2026-03-02 19:45
         First answer by amy: held

      3. C3, Lost card: settled on 2026-03-09 15:00
         2026-03-01 11:00  K05  amy  customer called  LOST  first contact
         2026-03-02 15:00  K06  amy  bank called      LOST  related topic
         Promise P3 in K05, due 2026-03-02 16:00: kept, called back 2026-03-02 15:00
         First answer by amy: held
      """,
  )
}
