// The command: reads its options and the three files, and prints the report.
import cli
import io
import system
import time { Date }
import tzdata
import zone { Zone }
import ./contacts_file
import ./matters { Matter }
import ./periods { Period, Scope }
import ./promises_file
import ./report
import ./review { Review }
import ./sheet
import ./times
import ./topics_file

type Grace = Duration where it >= 0s, "can't be negative"

// Threads service calls into customer problems, and reports on first answers and promised
// callbacks.
data Options {
  contacts: cli.File,  // CSV with contact, time, customer, agent, kind, topic and case
  topics: cli.File,    // CSV with code, family, quiet_days and perhaps name
  promises: cli.File,  // CSV with promise, contact, due and perhaps topic and case
  as_of: Text,         // the time up to which the log is complete, such as "2026-03-31 18:00"
  from: Text?,         // the first day of a period to report on and score, such as 2026-03-01
  to: Text?,           // the last day of that period
  zone: Text = "UTC",  // the zone of the report, and of times that have no offset
  grace: Grace = 24h,  // how long after it's due a callback is late and not broken
  brief: Bool,         // leave out each problem's course
}

Options is cli.Cli {
  as_of as "--as-of TIME", from as "--from DATE", to as "--to DATE"
}

type Failure = bad_record(Text) | bad_option(Text) | read_failed(Text) | write_failed(Text)

fn load<T: Owned>(file: cli.File, parse: fn(Str) -> T fails sheet.Invalid) -> T {
  text = io.read_text(file.path()) catch e { fail Failure.read_failed("{e}") }
  parse(text) catch e {
    fail Failure.bad_record("{file.text()}, line {e.line}: {e.message}")
  }
}

fn read_as_of(text: Str, local: Zone) -> Moment {
  as_of = times.parse(text, local) catch e { fail Failure.bad_option("--as-of {e.message}") }
  if as_of > Clock.now() {
    fail Failure.bad_option("--as-of is in the future, which no log can have observed")
  }

  as_of
}

fn read_date(option: Str, text: Str) -> Date {
  Date.parse(text) else fail Failure.bad_option("{option} isn't a real date such as 2026-03-01")
}

fn read_scope(options: Options, local: Zone, as_of: Moment) -> Scope {
  if options.from is none and options.to is none { return :whole_log }

  first = options.from else fail Failure.bad_option("--to needs --from")
  last = options.to else fail Failure.bad_option("--from needs --to")
  (from, to) = (read_date("--from", first), read_date("--to", last))
  if from > to { fail Failure.bad_option("--from is after --to") }
  if from > local.to_local(as_of).date { fail Failure.bad_option("--from is after --as-of's date") }

  :period(Period { from, to, local })
}

// The log's index of contacts is freed on return, which leaves its memory for the problems.
fn read_matters(options: Options, local: Zone) -> List<Matter> {
  topics = load(options.topics, topics_file.parse)
  var log = load(options.contacts, text => contacts_file.parse(text, topics, local))
  load(options.promises, text => promises_file.attach(text, edit log, local, options.grace))
  take log.matters
}

fn run(options: Options) {
  local = tzdata.load(options.zone)
    else fail Failure.bad_option("--zone isn't a name such as Europe/London")
  as_of = read_as_of(options.as_of, local)
  scope = read_scope(options, local, as_of)

  review = Review(read_matters(options, local), as_of)
  output = report.write(review, local, options.brief, scope)
  io.with_stdout(add => add(output)) catch e {
    fail Failure.write_failed("the report is incomplete: {e}")
  }
}

fn report_error(exit_code: u8, message: Str) -> u8 {
  io.report(exit_code, "again: {system.unquoted_line(message)}")
}

fn main() -> u8 {
  options = cli.read<Options>("again", reject_repeats: true) catch e { return cli.report(e) }
  run(options) catch failure {
    return match failure {
      :bad_record(message) => report_error(1, message)
      :bad_option(message) | :read_failed(message) => report_error(2, message)
      :write_failed(message) => report_error(3, message)
    }
  }

  0
}
