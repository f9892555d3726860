// Generates logs for tests. They're small and crowded, so that their calls interact.
import random
import ./matters { Kind, Matter }
import ./samples { Subject, call, hour, promising }

pub type Gap = Int where 0 <= it <= 11
pub type Case = no_case | a | b | c
pub type Waits = List<Gap> where it.size <= 3

// `gap` is the time since the row before, and `due_in` the time until each callback that's
// promised, in tens of hours. A transfer is a second contact at the same instant.
pub data Row {
  gap: Gap,
  kind: Kind,
  is_dev: Bool,
  subject: Subject,
  case: Case,
  due_in: Waits,
  is_transfer: Bool = false,
}

pub const agent_names: List<Text> = ["amy", "ben", "chen"]

pub fn log_of(rows: [Row]) -> List<Matter> {
  var log = List<Matter>(), now = 0
  for at, row in rows {
    now += row.gap * 10
    customer = if row.is_dev { "dev" } else { "cara" }
    id = "{now}-{customer}-{row.kind}{if row.is_transfer { "-2" } else { "" }}"
    reference = if row.case is :no_case { none } else { some(row.case.name) }
    agent = agent_names[now % 3]
    var matter = call(now, row.subject, reference, row.kind, customer, agent, id)
    for nth, gap in row.due_in {
      matter = promising(matter, now + gap * 10, id: "P{at}.{nth}")
    }

    // The contacts file refuses a repeated row.
    is_repeat = log.any(other => {
      other.contact.id == id and other.topic == matter.topic and other.reference == reference
    })

    if not is_repeat { log.push(matter) }
  }

  log
}

pub fn end_of(log: [Matter], wait: Gap) -> Moment {
  (log.last()?.contact.at else hour(0)) + wait * 10h
}

// Generated lists are mostly short, and guesses need several problems to be open at once.
pub fn busy_rows(edit rng: random.Rng, subjects: [Subject]) -> List<Row> {
  var rows = List.filled_by(30, _ => Row {
    gap: if rng.below(4) == 0 { rng.below(12) } else { rng.below(2) },
    kind: Kind.all[rng.below(3)],
    is_dev: rng.below(8) == 0,
    subject: subjects[rng.below(subjects.size)],
    case: if rng.below(2) == 0 { :no_case } else { Case.all[rng.below(4)] },
    due_in: if rng.below(4) == 0 { [rng.below(12)] } else { [] },
  })

  // Some matters get two more promises, one of which is due with the first.
  for edit row in rows {
    if row.due_in.first() is some(gap) and rng.below(3) == 0 {
      row.due_in = [gap, rng.below(12), gap]
    }
  }

  for edit row in rows { row.is_transfer = rng.below(6) == 0 }

  rows
}
