// Lists the broken promises, for somebody to follow up.
import ./matters { Contact, Topic }
import ./outcomes { Outcome }
import ./periods { Scope }
import ./promises { Marked }

// `problem` is a position among the outcomes.
pub data Broken { problem: Size, marked: Marked, made_in: Frozen<Contact>, topic: Frozen<Topic> }

// Says that the entry is one of its problem's marks, and names the call that made the promise.
spec fn is_true_to(entry: Broken, judged: [Outcome]) -> Bool {
  outcome = judged.get(entry.problem) else return false
  made = outcome.problem.steps.get(entry.marked.step) else return false
  outcome.marks.has(entry.marked)
    and entry.made_in == made.matter.contact
    and entry.topic == made.matter.topic
}

// The one that was due first is first. Those that were due together stay in the outcomes' order.
pub fn list(judged: [Outcome], scope: Scope) -> List<Broken> {
  // Every broken promise that's due in the scope is listed once, and no other is.
  claim every marked: Marked {
    result.count(entry => entry.marked == marked)
      == if marked.mark is :broken and scope.has(marked.promise.due) {
        judged.sum(outcome => outcome.marks.count(each => each == marked))
      } else {
        0
      }
  }

  claim every entry in result { is_true_to(entry, judged) }
  claim every later in 1..result.size {
    result[later - 1].marked.promise.due <= result[later].marked.promise.due
  }

  var entries = List<Broken>()
  for problem, outcome in judged {
    // The earlier problems' broken promises are all listed.
    invariant every marked: Marked {
      entries.count(entry => entry.marked == marked)
        == if marked.mark is :broken and scope.has(marked.promise.due) {
          judged[..problem].sum(done => done.marks.count(each => each == marked))
        } else {
          0
        }
    }

    invariant every entry in entries { is_true_to(entry, judged) }

    for at, marked in outcome.marks {
      invariant every wanted: Marked {
        entries.count(entry => entry.marked == wanted)
          == if wanted.mark is :broken and scope.has(wanted.promise.due) {
            judged[..problem].sum(done => done.marks.count(each => each == wanted))
              + outcome.marks[..at].count(each => each == wanted)
          } else {
            0
          }
      }

      if marked.mark is not :broken or not scope.has_promise(marked) { continue }
      matter = outcome.matter_of(marked)
      entries.push(Broken { problem, marked, made_in: matter.contact, topic: matter.topic })
    }
  }

  entries.sorted_by(entry => entry.marked.promise.due)
}
