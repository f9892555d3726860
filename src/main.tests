// These tests run the real main on a simulated machine.
import random
import tasks
import server/scenarios { CommandResult, read_file, run_command, write_file }
import ./logs { busy_rows, end_of, log_of }
import ./matters { Matter }
import ./samples { Subject }

const contacts: [u8] = embed "../sample/contacts.csv"
const topics: [u8] = embed "../sample/topics.csv"
const promised: [u8] = embed "../sample/promises.csv"
const sample_report: [u8] = embed "../sample/report.txt"

fn with_sample(scene: fn()) {
  files = [("contacts", contacts), ("topics", topics), ("promises", promised)]
  scenarios.run(main, autostart: false, files: files, () => {
    // The sample has to be in the simulated machine's past.
    _ = tasks.sleep(times.parse("2026-06-01 00:00", Zone.new_utc()) - Clock.now())
    scene()
  })
}

fn again(options: Str = "--as-of '2026-03-31 18:00' --zone Europe/London") -> CommandResult {
  run_command("--contacts contacts --topics topics --promises promises {options}")
}

fn add_row(path: Str, row: Str) {
  text = read_file(path) else panic("the sample has that file")
  write_file(path, "{text}{row}\n")
}

fn refusal(exit_code: u8, message: Str) -> CommandResult {
  CommandResult { exit_code, stderr: "again: {message}\n" }
}

test "the sample's report" with scenarios {
  with_sample(() => {
    expect again() == CommandResult { stdout: sample_report.utf8_lossy() }
  })
}

test "--brief stops before the courses" with scenarios {
  with_sample(() => {
    (summary, _) = sample_report.utf8_lossy().cut_text("\nEach problem's course")
    expect again("--as-of '2026-03-31 18:00' --zone Europe/London --brief").stdout == summary
  })
}

test "files with only their headers make an empty report" with scenarios {
  with_sample(() => {
    write_file("contacts", contacts.cut('\n').0)
    write_file("promises", promised.cut('\n').0)
    text = again().stdout
    expect text.contains("0 (0 settled, 0 open, 0 dropped)") and text.count("\nNone.\n") == 4
  })
}

test "an unclear first answer names the call that's in doubt" with scenarios {
  with_sample(() => {
    add_row("contacts", "K20,2026-03-04 10:00,C100,ben,inbound,DISPUTE,CS-600")
    add_row("contacts", "K21,2026-03-05 10:00,C100,ben,inbound,DISPUTE,")
    text = again().stdout
    expect text.contains("K21  ben  customer called  DISPUTE  best guess\n")
    expect text.count("unclear, as the call at 2026-03-05 10:00 may have been about another") == 2
  })
}

test "what happened after --as-of is left out, and counted" with scenarios {
  with_sample(() => {
    text = again("--as-of '2026-03-02 09:10'").stdout
    expect text.contains("Left out as later than that: 11 matters, with 4 promises\n")
    expect text.contains("Promise P1 in K01, due 2026-03-04 17:00: pending\n")
    expect not text.contains("K02")
  })
}

test "--grace sets when late becomes broken" with scenarios {
  with_sample(() => {
    expect again("--as-of '2026-03-31 18:00' --grace 0s").stdout.contains("03-11 17:00: broken,")
    expect again("--as-of '2026-03-31 18:00' --grace 6d").stdout.contains("03-06 17:00: late,")
  })
}

test "the grace is 24 hours by default" with scenarios {
  (time, mark) = each(("17:00:00", "late"), ("17:00:01", "broken"))
  with_sample(() => {
    add_row("contacts", "K20,2026-03-07 {time},C400,chen,outbound,MORTGAGE,")
    expect again().stdout.contains("Promise P3 in K06, due 2026-03-06 17:00: {mark},")
  })
}

test "a wrong record stops the report" with scenarios {
  with_sample(() => {
    add_row("promises", "P6,K99,,,2026-04-02 12:00")
    expect again() == refusal(1, "promises, line 7: contact K99 isn't in the contacts file")
  })
}

test "wrong options and missing files" with scenarios {
  with_sample(() => {
    expect again("--as-of '2062-03-31 18:00'")
      == refusal(2, "--as-of is in the future, which no log can have observed")
    expect again("--as-of 2026-03-31")
      == refusal(2, "--as-of isn't a date and time such as 2026-03-02 09:30")
    expect again("--as-of '2026-03-31 18:00' --zone Mars")
      == refusal(2, "--zone isn't a name such as Europe/London")
    expect again("--as-of '2026-03-31 18:00' --grace=-1h").exit_code == 2
    expect again("").exit_code == 2
    expect run_command("--contacts x --topics topics --promises promises --as-of 2026-03-31T18:00")
      == refusal(2, "\"x\": no such file or folder")
  })
}

test "a cell can't control the terminal or forge a line" with scenarios {
  period = each("", "--from 2026-03-01 --to 2026-03-31")
  with_sample(() => {
    add_row("contacts", "K99,2026-03-02 09:10,\"C\nforged\",\u{1b}[2J,inbound,APP,")
    result = again("--as-of '2026-03-31 18:00' --zone Europe/London {period}")
    expect result.exit_code == 0
    expect not result.stdout.contains("\u{1b}") and not result.stdout.contains("\nforged")
  })
}

type FileNumber = Int where 0 <= it < 3

test "a damaged file gets a report or a message" (file: FileNumber, position: u16, new_byte: u8?)
    with scenarios {
  (path, original) = [("contacts", contacts), ("topics", topics), ("promises", promised)][file]
  var damaged = copy original
  index = Int(position) % damaged.size
  if new_byte is some(byte) { damaged[index] = byte } else { damaged.truncate(index) }

  with_sample(() => {
    write_file(path, damaged)
    result = again()
    if damaged.utf8() is none {
      expect result.exit_code == 2
    } else if result.exit_code == 1 {
      expect result.stdout == "" and result.stderr.contains(", line ")
    } else {
      expect result.exit_code == 0 and result.stderr == ""
    }
  })
}

// ## The order of the rows

test "a matter's promises are listed by when they're due, and then by id" with scenarios {
  rows = ["B,K02,2026-03-04 12:00", "A,K02,2026-03-04 12:00", "C,K02,2026-03-03 12:00"]
  listed = each(rows.join("\n"), rows.reversed().join("\n"))
  with_sample(() => {
    write_file("promises", "promise,contact,due\n{listed}")
    lines = again().stdout.lines()
    in_course = lines.filter_map(line => (try line.strip_prefix("   Promise ")).words().first())
    broken =
      lines.filter(line => line.ends_with("not yet")).filter_map(line => line.words().first())
    expect in_course.join(" ") == "C A B" and broken.join(" ") == "C A B"
  })
}

// Writes a CSV file with its rows and its columns in a random order.
fn write_shuffled(path: Str, header: [Str], take rows: List<List<Text>>, edit rng: random.Rng) {
  var columns = List.filled_by(header.size, at => at)
  rng.shuffle(edit columns)
  rng.shuffle(edit rows)

  var text = columns.map(at => header[at]).join(",")
  for row in rows { text.add("\n{columns.map(at => row[at]).join(",")}") }
  write_file(path, text)
}

fn write_log(log: [Matter], edit rng: random.Rng) {
  var subjects = List<List<Text>>(), calls = List<List<Text>>(), callbacks = List<List<Text>>()
  for matter in log {
    (contact, topic, case) = (matter.contact, matter.topic, matter.reference else "")
    subjects.push_unique([topic.code, topic.family, "{topic.quiet.seconds() / 86_400}"])
    calls.push([
      contact.id,
      "{contact.at}",
      contact.customer,
      contact.agent,
      "{contact.kind}",
      topic.code,
      case,
    ])
    for promise in matter.promises {
      callbacks.push([promise.id, contact.id, "{promise.due}", topic.code, case])
    }
  }

  columns = ["contact", "time", "customer", "agent", "kind", "topic", "case"]
  write_shuffled("topics", ["code", "family", "quiet_days"], subjects, edit rng)
  write_shuffled("contacts", columns, calls, edit rng)
  write_shuffled("promises", ["promise", "contact", "due", "topic", "case"], callbacks, edit rng)
}

// Returns the matter as the files give it, with whole quiet days and its case in capitals.
fn as_filed(take matter: Matter) -> Matter {
  matter.topic.edit_value(topic => { topic.quiet = topic.quiet.seconds().ceil_div(86_400) * 24h })
  matter.reference = matter.reference.map(case => case.upper_ascii())
  matter
}

test "files with their rows and columns in any order give their log's report" with scenarios {
  var rng = random.new(each(0..40))
  log = log_of(busy_rows(edit rng, Subject.all)).map(matter => as_filed(matter))
  as_of = end_of(log, wait: rng.below(12))
  expected = report.write(Review(log, as_of), Zone.new_utc(), is_brief: false)
  with_sample(() => {
    for _ in 0..2 {
      write_log(log, edit rng)
      expect again("--as-of {as_of}") == CommandResult { stdout: expected }
    }
  })
}

// ## Topics with 0 quiet days

const catch_all_topics = """
  code,name,family,quiet_days
  DISPUTE,Disputed payment,disputes,14
  CARD_LOST,Lost card,cards,10
  LOST,Lost card,cards,10
  CARD_LIMIT,Card limit,cards,0
  GENERAL,General enquiry,general,0
  OTHER,Other,general,0
  """

// Runs the command on these rows, and checks the last part of its report.
fn expect_courses(calls: Str, courses: Str, promise: Str = "") {
  with_sample(() => {
    write_file("topics", catch_all_topics)
    write_file("contacts", "contact,time,customer,agent,kind,topic,case\n{calls}")
    write_file("promises", "promise,contact,topic,case,due\n{promise}")
    result = again("--as-of '2026-04-30 18:00'")
    expect result.exit_code == 0
    expect result.stdout.cut_text("course\n---------------------\n").1 == "{courses}\n"
  })
}

test "a general enquiry doesn't count against the agent who logged a dispute's call as general"
    with scenarios {
  expect_courses(
    calls: """
      K1,2026-03-02 09:00,C1,amy,inbound,DISPUTE,CS-1
      K2,2026-03-03 09:00,C1,amy,outbound,GENERAL,CS-1
      K3,2026-03-12 09:00,C1,ben,inbound,GENERAL,
      """,
    courses: """
      1. C1, Disputed payment, case CS-1: settled on 2026-03-16 09:00
         2026-03-02 09:00  K1  amy  customer called  DISPUTE  first contact
         2026-03-03 09:00  K2  amy  bank called      GENERAL  same case
         First answer by amy: held

      2. C1, General enquiry: settled on 2026-03-12 09:00
         2026-03-12 09:00  K3  ben  customer called  GENERAL  first contact
         First answer by ben: held
      """,
  )
}

test "a general enquiry doesn't make two disputes unclear" with scenarios {
  expect_courses(
    calls: """
      K1,2026-03-02 09:00,C1,amy,inbound,DISPUTE,CS-1
      K1,2026-03-02 09:00,C1,amy,inbound,GENERAL,CS-1
      K2,2026-03-05 09:00,C1,ben,inbound,DISPUTE,CS-2
      K2,2026-03-05 09:00,C1,ben,inbound,GENERAL,CS-2
      K3,2026-03-12 09:00,C1,chen,inbound,GENERAL,
      """,
    courses: """
      1. C1, Disputed payment, case CS-1: settled on 2026-03-16 09:00
         2026-03-02 09:00  K1  amy  customer called  DISPUTE  first contact
         2026-03-02 09:00  K1  amy  customer called  GENERAL  same call
         First answer by amy: held

      2. C1, Disputed payment, case CS-2: settled on 2026-03-19 09:00
         2026-03-05 09:00  K2  ben  customer called  DISPUTE  first contact
         2026-03-05 09:00  K2  ben  customer called  GENERAL  same call
         First answer by ben: held

      3. C1, General enquiry: settled on 2026-03-12 09:00
         2026-03-12 09:00  K3  chen  customer called  GENERAL  first contact
         First answer by chen: held
      """,
  )
}

test "a general enquiry counts only if it quotes the case" with scenarios {
  expect_courses(
    calls: """
      K1,2026-03-02 09:00,C1,amy,inbound,DISPUTE,CS-1
      K2,2026-03-04 09:00,C1,ben,inbound,GENERAL,CS-1
      K3,2026-03-12 09:00,C1,chen,inbound,GENERAL,
      """,
    courses: """
      1. C1, Disputed payment, case CS-1: settled on 2026-03-16 09:00
         2026-03-02 09:00  K1  amy  customer called  DISPUTE  first contact
         2026-03-04 09:00  K2  ben  customer called  GENERAL  same case
         First answer by amy: came back once

      2. C1, General enquiry: settled on 2026-03-12 09:00
         2026-03-12 09:00  K3  chen  customer called  GENERAL  first contact
         First answer by chen: held
      """,
  )
}

test "a general enquiry stays out of a problem that awaits a callback, and the callback joins it"
    with scenarios {
  expect_courses(
    calls: """
      K1,2026-03-02 09:00,C1,amy,inbound,GENERAL,
      K2,2026-03-03 09:00,C1,ben,inbound,GENERAL,
      K3,2026-03-04 16:00,C1,amy,outbound,GENERAL,
      """,
    courses: """
      1. C1, General enquiry: settled on 2026-03-04 16:00
         2026-03-02 09:00  K1  amy  customer called  GENERAL  first contact
         2026-03-04 16:00  K3  amy  bank called      GENERAL  related topic
         Promise P1 in K1, due 2026-03-04 17:00: kept, called back 2026-03-04 16:00
         First answer by amy: held

      2. C1, General enquiry: settled on 2026-03-03 09:00
         2026-03-03 09:00  K2  ben  customer called  GENERAL  first contact
         First answer by ben: held
      """,
    promise: "P1,K1,GENERAL,,2026-03-04 17:00",
  )
}

test "the bank's general call keeps a promise that was made under the catch-all" with scenarios {
  expect_courses(
    calls: """
      K1,2026-03-02 09:00,C1,amy,inbound,DISPUTE,CS-1
      K2,2026-03-03 09:00,C1,amy,outbound,GENERAL,CS-1
      K3,2026-03-06 10:00,C1,amy,outbound,GENERAL,
      """,
    courses: """
      1. C1, Disputed payment, case CS-1: settled on 2026-03-16 09:00
         2026-03-02 09:00  K1  amy  customer called  DISPUTE  first contact
         2026-03-03 09:00  K2  amy  bank called      GENERAL  same case
         2026-03-06 10:00  K3  amy  bank called      GENERAL  related topic
         Promise P1 in K2, due 2026-03-06 17:00: kept, called back 2026-03-06 10:00
         First answer by amy: held
      """,
    promise: "P1,K2,GENERAL,CS-1,2026-03-06 17:00",
  )
}

test "a 0-day topic joins a related topic that has quiet days, or a related matter of its call"
    with scenarios {
  expect_courses(
    calls: """
      K1,2026-03-02 09:00,C1,amy,inbound,CARD_LOST,
      K2,2026-03-05 09:00,C1,ben,inbound,CARD_LIMIT,
      K3,2026-03-06 09:00,C1,ben,inbound,GENERAL,
      K3,2026-03-06 09:00,C1,ben,inbound,OTHER,
      """,
    courses: """
      1. C1, Lost card: settled on 2026-03-12 09:00
         2026-03-02 09:00  K1  amy  customer called  CARD_LOST   first contact
         2026-03-05 09:00  K2  ben  customer called  CARD_LIMIT  related topic
         First answer by amy: came back once

      2. C1, General enquiry: settled on 2026-03-06 09:00
         2026-03-06 09:00  K3  ben  customer called  GENERAL  first contact
         2026-03-06 09:00  K3  ben  customer called  OTHER    same call
         First answer by ben: held
      """,
  )
}

// ## Callbacks that fit several problems

test "an agent's callback goes to the problem in which they promised it" with scenarios {
  expect_courses(
    calls: """
      K1,2026-03-02 09:00,C1,amy,inbound,DISPUTE,CS-1
      K2,2026-03-02 11:00,C1,ben,inbound,DISPUTE,CS-2
      K3,2026-03-03 10:00,C1,amy,outbound,DISPUTE,
      K4,2026-03-09 10:00,C1,ben,outbound,DISPUTE,
      K5,2026-03-02 09:00,C2,amy,inbound,GENERAL,
      K6,2026-03-02 11:00,C2,ben,inbound,GENERAL,
      K7,2026-03-03 09:00,C2,amy,unanswered,GENERAL,
      K8,2026-03-03 10:00,C2,amy,outbound,GENERAL,
      """,
    courses: """
      1. C1, Disputed payment, case CS-1: settled on 2026-03-17 10:00
         2026-03-02 09:00  K1  amy  customer called  DISPUTE  first contact
         2026-03-03 10:00  K3  amy  bank called      DISPUTE  related topic
         Promise P1 in K1, due 2026-03-03 17:00: kept, called back 2026-03-03 10:00
         First answer by amy: held

      2. C1, Disputed payment, case CS-2: settled on 2026-03-23 10:00
         2026-03-02 11:00  K2  ben  customer called  DISPUTE  first contact
         2026-03-09 10:00  K4  ben  bank called      DISPUTE  related topic
         Promise P2 in K2, due 2026-03-10 17:00: kept, called back 2026-03-09 10:00
         First answer by ben: held

      3. C2, General enquiry: settled on 2026-03-03 10:00
         2026-03-02 09:00  K5  amy  customer called         GENERAL  first contact
         2026-03-03 09:00  K7  amy  bank called, no answer  GENERAL  related topic
         2026-03-03 10:00  K8  amy  bank called             GENERAL  related topic
         Promise P3 in K5, due 2026-03-05 17:00: kept, called back 2026-03-03 10:00
         First answer by amy: held

      4. C2, General enquiry: dropped after a broken promise
         2026-03-02 11:00  K6  ben  customer called  GENERAL  first contact
         Promise P4 in K6, due 2026-03-04 17:00: broken
         First answer by ben: dropped
      """,
    promise: """
      P1,K1,DISPUTE,CS-1,2026-03-03 17:00
      P2,K2,DISPUTE,CS-2,2026-03-10 17:00
      P3,K5,GENERAL,,2026-03-05 17:00
      P4,K6,GENERAL,,2026-03-04 17:00
      """,
  )
}

test "callbacks that are guesses keep promises, but credit nobody" with scenarios {
  expect_courses(
    calls: """
      K1,2026-03-02 09:00,C1,amy,inbound,DISPUTE,CS-1
      K2,2026-03-02 11:00,C1,ben,inbound,DISPUTE,CS-2
      K3,2026-03-03 17:00,C1,chen,outbound,DISPUTE,
      K4,2026-03-09 10:00,C1,chen,outbound,DISPUTE,
      """,
    courses: """
      1. C1, Disputed payment, case CS-1: settled on 2026-03-17 17:00
         2026-03-02 09:00  K1  amy   customer called  DISPUTE  first contact
         2026-03-03 17:00  K3  chen  bank called      DISPUTE  best guess
         Promise P1 in K1, due 2026-03-03 17:00: kept, called back 2026-03-03 17:00
         First answer by amy: unclear, as the call at 2026-03-03 17:00 may have been about another problem

      2. C1, Disputed payment, case CS-2: settled on 2026-03-23 10:00
         2026-03-02 11:00  K2  ben   customer called  DISPUTE  first contact
         2026-03-09 10:00  K4  chen  bank called      DISPUTE  best guess
         Promise P2 in K2, due 2026-03-10 17:00: kept, called back 2026-03-09 10:00
         First answer by ben: unclear, as the call at 2026-03-09 10:00 may have been about another problem
      """,
    promise: """
      P1,K1,DISPUTE,CS-1,2026-03-03 17:00
      P2,K2,DISPUTE,CS-2,2026-03-10 17:00
      """,
  )
}

test "a tied call leaves first answers unclear only if it was answered" with scenarios {
  expect_courses(
    calls: """
      K1,2026-03-02 09:00,C1,amy,inbound,DISPUTE,CS-1
      K2,2026-03-02 11:00,C1,ben,inbound,DISPUTE,CS-2
      K3,2026-03-09 10:00,C1,chen,outbound,DISPUTE,
      K4,2026-03-02 09:00,C2,amy,inbound,DISPUTE,CS-3
      K5,2026-03-02 11:00,C2,ben,inbound,DISPUTE,CS-4
      K6,2026-03-03 10:00,C2,chen,unanswered,DISPUTE,
      """,
    courses: """
      1. C1, Disputed payment, case CS-1: settled on 2026-03-23 10:00
         2026-03-02 09:00  K1  amy   customer called  DISPUTE  first contact
         2026-03-09 10:00  K3  chen  bank called      DISPUTE  best guess
         Promise P1 in K1, due 2026-03-10 17:00: kept, called back 2026-03-09 10:00
         First answer by amy: unclear, as the call at 2026-03-09 10:00 may have been about another problem

      2. C1, Disputed payment, case CS-2: dropped after a broken promise
         2026-03-02 11:00  K2  ben  customer called  DISPUTE  first contact
         Promise P2 in K2, due 2026-03-03 17:00: broken
         First answer by ben: unclear, as the call at 2026-03-09 10:00 may have been about another problem

      3. C2, Disputed payment, case CS-3: dropped after a broken promise
         2026-03-02 09:00  K4  amy   customer called         DISPUTE  first contact
         2026-03-03 10:00  K6  chen  bank called, no answer  DISPUTE  best guess
         Promise P3 in K4, due 2026-03-03 17:00: broken
         First answer by amy: dropped

      4. C2, Disputed payment, case CS-4: dropped after a broken promise
         2026-03-02 11:00  K5  ben  customer called  DISPUTE  first contact
         Promise P4 in K5, due 2026-03-10 17:00: broken
         First answer by ben: dropped
      """,
    promise: """
      P1,K1,DISPUTE,CS-1,2026-03-10 17:00
      P2,K2,DISPUTE,CS-2,2026-03-03 17:00
      P3,K4,DISPUTE,CS-3,2026-03-03 17:00
      P4,K5,DISPUTE,CS-4,2026-03-10 17:00
      """,
  )
}

// ## Unsure cases

test "the bank's call that opens a case by a guess leaves both answers unclear" with scenarios {
  expect_courses(
    calls: """
      K1,2026-03-02 09:00,C1,amy,inbound,LOST,
      K2,2026-03-03 09:00,C1,ben,inbound,DISPUTE,
      K3,2026-03-04 10:00,C1,chen,outbound,LOST,CS-1
      K3,2026-03-04 10:00,C1,chen,outbound,DISPUTE,CS-1
      K4,2026-03-23 10:00,C1,chen,inbound,DISPUTE,CS-1
      """,
    courses: """
      1. C1, Lost card: settled on 2026-03-14 10:00
         2026-03-02 09:00  K1  amy  customer called  LOST  first contact
         First answer by amy: unclear, as the call at 2026-03-04 10:00 may have been about another problem

      2. C1, Disputed payment, case CS-1: settled on 2026-04-06 10:00
         2026-03-03 09:00  K2  ben   customer called  DISPUTE  first contact
         2026-03-04 10:00  K3  chen  bank called      DISPUTE  best guess
         2026-03-04 10:00  K3  chen  bank called      LOST     best guess
         2026-03-23 10:00  K4  chen  customer called  DISPUTE  same case
         First answer by ben: unclear, as the call at 2026-03-04 10:00 may have been about another problem
      """,
  )
}

test "a case from the bank's call doesn't bring a general enquiry back" with scenarios {
  expect_courses(
    calls: """
      K1,2026-03-02 09:00,C1,amy,inbound,GENERAL,
      K2,2026-03-03 10:00,C1,chen,outbound,DISPUTE,CS-1
      K2,2026-03-03 10:00,C1,chen,outbound,GENERAL,CS-1
      K3,2026-03-10 10:00,C1,ben,inbound,DISPUTE,CS-1
      K4,2026-03-02 09:00,C2,amy,inbound,GENERAL,
      K5,2026-03-03 10:00,C2,chen,outbound,GENERAL,CS-2
      K6,2026-03-02 09:00,C3,ben,inbound,DISPUTE,
      K7,2026-03-03 10:00,C3,chen,outbound,DISPUTE,CS-3
      K8,2026-03-25 10:00,C3,amy,inbound,GENERAL,CS-3
      """,
    courses: """
      1. C1, General enquiry, case CS-1: settled on 2026-03-24 10:00
         2026-03-02 09:00  K1  amy   customer called  GENERAL  first contact
         2026-03-03 10:00  K2  chen  bank called      GENERAL  related topic
         2026-03-03 10:00  K2  chen  bank called      DISPUTE  same call
         2026-03-10 10:00  K3  ben   customer called  DISPUTE  same case
         Promise P1 in K1, due 2026-03-04 17:00: kept, called back 2026-03-03 10:00
         First answer by amy: unclear, as the call at 2026-03-03 10:00 may have been about another problem

      2. C2, General enquiry, case CS-2: settled on 2026-03-03 10:00
         2026-03-02 09:00  K4  amy   customer called  GENERAL  first contact
         2026-03-03 10:00  K5  chen  bank called      GENERAL  related topic
         Promise P2 in K4, due 2026-03-04 17:00: kept, called back 2026-03-03 10:00
         First answer by amy: held

      3. C3, Disputed payment, case CS-3: settled on 2026-03-25 10:00
         2026-03-02 09:00  K6  ben   customer called  DISPUTE  first contact
         2026-03-03 10:00  K7  chen  bank called      DISPUTE  related topic
         2026-03-25 10:00  K8  amy   customer called  GENERAL  same case
         Promise P3 in K6, due 2026-03-04 17:00: kept, called back 2026-03-03 10:00
         First answer by ben: came back once
      """,
    promise: """
      P1,K1,GENERAL,,2026-03-04 17:00
      P2,K4,GENERAL,,2026-03-04 17:00
      P3,K6,DISPUTE,,2026-03-04 17:00
      """,
  )
}

test "only a promise from before an unsure case drops a first answer" with scenarios {
  expect_courses(
    calls: """
      K1,2026-03-02 09:00,C1,amy,inbound,GENERAL,
      K2,2026-03-03 10:00,C1,chen,outbound,DISPUTE,CS-1
      K2,2026-03-03 10:00,C1,chen,outbound,GENERAL,CS-1
      K3,2026-03-02 09:00,C2,ben,inbound,GENERAL,
      K4,2026-03-03 10:00,C2,chen,unanswered,GENERAL,CS-2
      """,
    courses: """
      1. C1, General enquiry, case CS-1: dropped after a broken promise
         2026-03-02 09:00  K1  amy   customer called  GENERAL  first contact
         2026-03-03 10:00  K2  chen  bank called      GENERAL  related topic
         2026-03-03 10:00  K2  chen  bank called      DISPUTE  same call
         Promise P1 in K1, due 2026-03-04 17:00: kept, called back 2026-03-03 10:00
         Promise P2 in K2, due 2026-03-06 17:00: broken
         First answer by amy: unclear, as the call at 2026-03-03 10:00 may have been about another problem

      2. C2, General enquiry, case CS-2: dropped after a broken promise
         2026-03-02 09:00  K3  ben   customer called         GENERAL  first contact
         2026-03-03 10:00  K4  chen  bank called, no answer  GENERAL  related topic
         Promise P3 in K3, due 2026-03-04 17:00: broken
         First answer by ben: dropped
      """,
    promise: """
      P1,K1,GENERAL,,2026-03-04 17:00
      P2,K2,DISPUTE,CS-1,2026-03-06 17:00
      P3,K3,GENERAL,,2026-03-04 17:00
      """,
  )
}

test "a sure return before an unsure case still counts, and one after it doesn't" with scenarios {
  expect_courses(
    calls: """
      K1,2026-03-02 09:00,C1,amy,inbound,LOST,
      K2,2026-03-03 09:00,C1,ben,inbound,DISPUTE,
      K3,2026-03-04 09:00,C1,amy,inbound,DISPUTE,
      K4,2026-03-05 10:00,C1,chen,inbound,LOST,CS-1
      K4,2026-03-05 10:00,C1,chen,inbound,DISPUTE,CS-1
      K5,2026-03-12 10:00,C1,chen,inbound,DISPUTE,CS-1
      """,
    courses: """
      1. C1, Lost card: settled on 2026-03-15 10:00
         2026-03-02 09:00  K1  amy  customer called  LOST  first contact
         First answer by amy: unclear, as the call at 2026-03-05 10:00 may have been about another problem

      2. C1, Disputed payment, case CS-1: settled on 2026-03-26 10:00
         2026-03-03 09:00  K2  ben   customer called  DISPUTE  first contact
         2026-03-04 09:00  K3  amy   customer called  DISPUTE  related topic
         2026-03-05 10:00  K4  chen  customer called  DISPUTE  best guess
         2026-03-05 10:00  K4  chen  customer called  LOST     best guess
         2026-03-12 10:00  K5  chen  customer called  DISPUTE  same case
         First answer by ben: came back once
      """,
  )
}

test "an unclear answer names its unsure case's call, unless a later one is in doubt"
    with scenarios {
  (later, expected) =
    each(("", "03-03 10:00"), ("K24,2026-03-06 10:00,C9,ben,inbound,DISPUTE,", "03-06 10:00"))
  with_sample(() => {
    write_file("topics", catch_all_topics)
    write_file("promises", "promise,contact,due\nP1,K20,2026-03-04 17:00")
    write_file(
      "contacts",
      """
        contact,time,customer,agent,kind,topic,case
        K20,2026-03-02 09:00,C9,amy,inbound,GENERAL,
        K21,2026-03-03 10:00,C9,chen,outbound,GENERAL,CS-1
        K22,2026-03-04 10:00,C9,ben,inbound,DISPUTE,CS-1
        K23,2026-03-05 10:00,C9,ben,inbound,DISPUTE,CS-2
        {later}
        """,
    )
    expect again().stdout.contains("by amy: unclear, as the call at 2026-{expected} may have been")
  })
}

// ## Callers who weren't identified

test "strangers who are logged as unknown are refused, even after --as-of" with scenarios {
  with_sample(() => {
    write_file("topics", catch_all_topics)
    write_file("promises", "promise,contact,topic,case,due")
    write_file(
      "contacts",
      """
        contact,time,customer,agent,kind,topic,case
        K1,2026-03-02 09:00,C1,amy,inbound,LOST,
        K2,2026-03-03 09:00,Unknown,amy,inbound,LOST,
        K3,2026-03-04 09:00,Unknown,ben,inbound,LOST,
        """,
    )
    for as_of in ["2026-04-30 18:00", "2026-03-02 18:00"] {
      expect again("--as-of '{as_of}'") == refusal(
        1,
        "contacts, line 3: customer \"Unknown\" identifies nobody, so leave this call out",
      )
    }
  })
}

// ## Periods

test "a wrong period is refused, naming the option" with scenarios {
  (period, message) = each(
    ("--from 2026-03-01", "--from needs --to"),
    ("--to 2026-03-31", "--to needs --from"),
    ("--from 2026-03-02 --to 2026-03-01", "--from is after --to"),
    ("--from 2026-03-11 --to 2026-03-31", "--from is after --as-of's date"),
  )
  with_sample(() => {
    expect again("--as-of '2026-03-10 12:00' {period}") == refusal(2, message)
  })
}

test "a period's ends have to be real dates, in one form" with scenarios {
  date = each("", "2026-02-29", "2026-3-1", "20260301", "01/03/2026", "2026-03-01 00:00")
  (option, other) = each(("--from", "--to 2026-03-31"), ("--to", "--from 2026-01-01"))
  with_sample(() => {
    expect again("--as-of '2026-03-10 12:00' {option} '{date}' {other}")
      == refusal(2, "{option} isn't a real date such as 2026-03-01")
  })
}

test "--from is compared with --as-of's date in --zone" with scenarios {
  options = "--as-of 2026-03-31T23:00Z --from 2026-04-01 --to 2026-04-01"
  with_sample(() => {
    expect again(options) == refusal(2, "--from is after --as-of's date")
    expect again("{options} --zone Europe/London").exit_code == 0
  })
}

test "a period's problems keep their numbers and their whole courses" with scenarios {
  (_, some(courses)) = sample_report.utf8_lossy().cut_text("course\n---------------------\n")
    else panic("the sample has courses")
  all = courses.split_text("\n\n").list()
  with_sample(() => {
    // Two promises are due that day, and no problem begins.
    result =
      again("--as-of '2026-03-31 18:00' --zone Europe/London --from 2026-03-06 --to 2026-03-06")
    expect result.stdout.ends_with("course\n---------------------\n{all[4]}\n\n{all[5]}\n")
  })
}
