// Runs the real main on a simulated machine, for the tests of the whole command.
import tasks
import time
import server/scenarios { CommandResult, run_command }
import ../main

// The topics of every log that a test writes out.
const topic_table = """
  code,name,family,quiet_days
  LOST,Lost card,cards,7
  POST,Card hasn't arrived,cards,10
  LIMIT,Card limit,cards,0
  DISPUTE,Disputed payment,disputes,14
  MORTGAGE,Mortgage,mortgages,30
  APP,Can't sign in,access,3
  GENERAL,General enquiry,general,0
  OTHER,Other,general,0
  CHASE,Chasing an update,*,3
  UPDATE,Giving an update,*,3
  """

// Runs the scene on a machine that has just these three files.
pub fn with_files(contacts: [u8], topics: [u8], promises: [u8], scene: fn()) {
  files = [("contacts", contacts), ("topics", topics), ("promises", promises)]
  scenarios.run(main.main, autostart: false, files: files, () => {
    // --as-of has to be in the simulated machine's past.
    today = time.parse("2027-01-01T00:00:00Z") else panic("it's a time")
    _ = tasks.sleep(today - Clock.now())
    scene()
  })
}

// The same for these rows of contacts and of promises, which it gives their headers.
pub fn with_log(calls: Str, promises: Str = "", scene: fn()) {
  with_files(
    contacts: "contact,time,customer,agent,kind,topic,case\n{calls}",
    topics: topic_table,
    promises: "promise,contact,topic,case,due\n{promises}",
    scene: scene,
  )
}

// Runs the command on the machine's three files.
pub fn again(options: Str = "--as-of '2026-03-31 18:00' --zone Europe/London") -> CommandResult {
  run_command("--contacts contacts --topics topics --promises promises {options}")
}

pub fn refusal(exit_code: u8, message: Str) -> CommandResult {
  CommandResult { exit_code, stderr: "again: {message}\n" }
}

// Runs the command on these rows, and checks its whole report.
pub fn expect_report(options: Str, calls: Str, promises: Str = "", output: Str) {
  with_log(calls, promises, () => {
    expect again(options) == CommandResult { stdout: "{output}\n" }
  })
}

// Runs the command long after these rows, and checks the last part of its report.
pub fn expect_courses(calls: Str, promises: Str = "", courses: Str) {
  with_log(calls, promises, () => {
    result = again("--as-of '2026-04-30 18:00'")
    expect result.exit_code == 0
    expect result.stdout.cut_text("course\n---------------------\n").1 == "{courses}\n"
  })
}
