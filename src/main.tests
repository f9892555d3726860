// Runs the command on the sample. The tests that have logs of their own are in end_to_end/.
import server/scenarios { CommandResult, read_file, run_command, write_file }
import ./end_to_end/command { again, refusal, with_files }

const contacts: [u8] = embed "../sample/contacts.csv"
const topics: [u8] = embed "../sample/topics.csv"
const promised: [u8] = embed "../sample/promises.csv"
const sample_report: [u8] = embed "../sample/report.txt"

fn with_sample(scene: fn()) { with_files(contacts, topics, promised, scene) }

fn add_row(path: Str, row: Str) {
  text = read_file(path) else panic("the sample has that file")
  write_file(path, "{text}{row}\n")
}

test "the sample's report" with scenarios {
  with_sample(() => {
    expect again() == CommandResult { stdout: sample_report.utf8_lossy() }
  })
}

test "files with only their headers make an empty report" with scenarios {
  with_sample(() => {
    write_file("contacts", contacts.cut('\n').0)
    write_file("promises", promised.cut('\n').0)
    text = again().stdout
    expect text.contains("0 (0 settled, 0 open, 0 dropped)") and text.count("\nNone.\n") == 4
  })
}

test "an unclear first answer names the call that's in doubt" with scenarios {
  with_sample(() => {
    add_row("contacts", "K20,2026-03-04 10:00,C100,ben,inbound,DISPUTE,CS-600")
    add_row("contacts", "K21,2026-03-05 10:00,C100,ben,inbound,DISPUTE,")
    text = again().stdout
    expect text.contains("K21  ben  customer called  DISPUTE  best guess\n")
    expect text.count("unclear, as the call at 2026-03-05 10:00 may have been about another") == 2
  })
}

// ## Options

test "--brief stops before the courses" with scenarios {
  with_sample(() => {
    (summary, _) = sample_report.utf8_lossy().cut_text("\nEach problem's course")
    expect again("--as-of '2026-03-31 18:00' --zone Europe/London --brief").stdout == summary
  })
}

test "what happened after --as-of is left out, and counted" with scenarios {
  with_sample(() => {
    text = again("--as-of '2026-03-02 09:10'").stdout
    expect text.contains("Left out as later than that: 11 matters, with 4 promises\n")
    expect text.contains("Promise P1 in K01, due 2026-03-04 17:00: pending\n")
    expect not text.contains("K02")
  })
}

test "--grace sets when late becomes broken" with scenarios {
  with_sample(() => {
    expect again("--as-of '2026-03-31 18:00' --grace 0s").stdout.contains("03-11 17:00: broken,")
    expect again("--as-of '2026-03-31 18:00' --grace 6d").stdout.contains("03-06 17:00: late,")
  })
}

test "the grace is 24 hours by default" with scenarios {
  (time, mark) = each(("17:00:00", "late"), ("17:00:01", "broken"))
  with_sample(() => {
    add_row("contacts", "K20,2026-03-07 {time},C400,chen,outbound,MORTGAGE,")
    expect again().stdout.contains("Promise P3 in K06, due 2026-03-06 17:00: {mark},")
  })
}

test "wrong options and missing files" with scenarios {
  with_sample(() => {
    expect again("--as-of '2062-03-31 18:00'")
      == refusal(2, "--as-of is in the future, which no log can have observed")
    expect again("--as-of 2026-03-31")
      == refusal(2, "--as-of isn't a date and time such as 2026-03-02 09:30")
    expect again("--as-of '2026-03-31 18:00' --zone Mars")
      == refusal(2, "--zone isn't a name such as Europe/London")
    expect again("--as-of '2026-03-31 18:00' --grace=-1h").exit_code == 2
    expect again("").exit_code == 2
    expect run_command("--contacts x --topics topics --promises promises --as-of 2026-03-31T18:00")
      == refusal(2, "\"x\": no such file or folder")
  })
}

test "any option that takes a value is refused if it's given twice" with scenarios {
  options = "--as-of 2026-04-30T18:00 --from 2026-03-01 --to 2026-03-31 --zone UTC --grace 1h"
  (name, value) = each(
    ("--contacts", "contacts"),
    ("--topics", "topics"),
    ("--promises", "promises"),
    ("--as-of", "2026-04-29T18:00"),
    ("--from", "2026-03-02"),
    ("--to", "2026-03-31"),
    ("--zone", "Europe/London"),
    ("--grace", "24h"),
  )
  separator = each(" ", "=")
  with_sample(() => {
    result = again("{options} {name}{separator}{value}")
    expect result.exit_code == 2 and result.stdout == ""
    expect result.stderr.contains("{name} was given twice")
  })
}

test "--brief may be given twice, since it takes no value" with scenarios {
  with_sample(() => {
    once = again("--as-of 2026-04-30T18:00 --brief")
    expect once.exit_code == 0 and again("--as-of 2026-04-30T18:00 --brief --brief") == once
  })
}

test "a wrong period is refused, naming the option" with scenarios {
  (period, message) = each(
    ("--from 2026-03-01", "--from needs --to"),
    ("--to 2026-03-31", "--to needs --from"),
    ("--from 2026-03-02 --to 2026-03-01", "--from is after --to"),
    ("--from 2026-03-11 --to 2026-03-31", "--from is after --as-of's date"),
  )
  with_sample(() => {
    expect again("--as-of '2026-03-10 12:00' {period}") == refusal(2, message)
  })
}

test "a period's ends have to be real dates, in one form" with scenarios {
  date = each("", "2026-02-29", "2026-3-1", "20260301", "01/03/2026", "2026-03-01 00:00")
  (option, other) = each(("--from", "--to 2026-03-31"), ("--to", "--from 2026-01-01"))
  with_sample(() => {
    expect again("--as-of '2026-03-10 12:00' {option} '{date}' {other}")
      == refusal(2, "{option} isn't a real date such as 2026-03-01")
  })
}

test "--from is compared with --as-of's date in --zone" with scenarios {
  options = "--as-of 2026-03-31T23:00Z --from 2026-04-01 --to 2026-04-01"
  with_sample(() => {
    expect again(options) == refusal(2, "--from is after --as-of's date")
    expect again("{options} --zone Europe/London").exit_code == 0
  })
}

test "a period's problems keep their numbers and their whole courses" with scenarios {
  (_, some(courses)) = sample_report.utf8_lossy().cut_text("course\n---------------------\n")
    else panic("the sample has courses")
  all = courses.split_text("\n\n").list()
  with_sample(() => {
    // Two promises are due that day, and no problem begins.
    result =
      again("--as-of '2026-03-31 18:00' --zone Europe/London --from 2026-03-06 --to 2026-03-06")
    expect result.stdout.ends_with("course\n---------------------\n{all[4]}\n\n{all[5]}\n")
  })
}

// ## Wrong and damaged files

test "a wrong record stops the report" with scenarios {
  with_sample(() => {
    add_row("promises", "P6,K99,,,2026-04-02 12:00")
    expect again() == refusal(1, "promises, line 7: contact K99 isn't in the contacts file")
  })
}

test "a chase topic with 0 quiet days is refused, even if no call uses it" with scenarios {
  with_sample(() => {
    add_row("topics", "CHASE,Chasing an update,*,0")
    expect again() == refusal(1, "topics, line 7: quiet_days can't be 0 if family is *")
  })
}

test "a cell can't control the terminal or forge a line" with scenarios {
  period = each("", "--from 2026-03-01 --to 2026-03-31")
  with_sample(() => {
    add_row("contacts", "K99,2026-03-02 09:10,\"C\nforged\",\u{1b}[2J,inbound,APP,")
    result = again("--as-of '2026-03-31 18:00' --zone Europe/London {period}")
    expect result.exit_code == 0
    expect not result.stdout.contains("\u{1b}") and not result.stdout.contains("\nforged")
  })
}

type FileNumber = Int where 0 <= it < 3

test "a damaged file gets a report or a message" (file: FileNumber, position: u16, new_byte: u8?)
    with scenarios {
  (path, original) = [("contacts", contacts), ("topics", topics), ("promises", promised)][file]
  var damaged = copy original
  index = Int(position) % damaged.size
  if new_byte is some(byte) { damaged[index] = byte } else { damaged.truncate(index) }

  with_sample(() => {
    write_file(path, damaged)
    result = again()
    if damaged.utf8() is none {
      expect result.exit_code == 2
    } else if result.exit_code == 1 {
      expect result.stdout == "" and result.stderr.contains(", line ")
    } else {
      expect result.exit_code == 0 and result.stderr == ""
    }
  })
}
