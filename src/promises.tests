import ./matters { Matter }
import ./samples { call, hour, promising }
import ./threading

fn marks(matters: [Matter], as_of: Int) -> Text {
  threading.thread(matters)
    .flat_map(problem => mark_all(problem, hour(as_of)))
    .map(marked => marked.mark.name)
    .join(" ")
}

// The callback is due at 10, and its grace ends at 34.
fn promised() -> Matter { promising(call(0, :dispute), due: 10) }

test "a callback is kept up to the promised time, and late until the grace ends" {
  (at, expected) = each((1, "kept"), (10, "kept"), (11, "late"), (34, "late"), (35, "broken"))
  expect marks([promised(), call(at, :dispute, kind: :outbound)], as_of: 40) == expected
}

test "with no callback, a promise is pending until the grace ends" {
  (as_of, expected) = each((0, "pending"), (11, "pending"), (33, "pending"), (34, "broken"))
  expect marks([promised()], as_of) == expected
}

test "only reaching that customer about that problem, afterward, is a callback" {
  other = each(
    call(5, :dispute),
    call(5, :dispute, kind: :unanswered),
    call(5, :mortgage, kind: :outbound),
    call(5, :dispute, kind: :outbound, customer: "dev"),
    call(-1, :dispute, kind: :outbound),
    call(0, :dispute, kind: :outbound, id: "same instant"),
  )
  expect marks([promised(), other], as_of: 40) == "broken"
}

test "one callback answers every earlier promise, but not its own" {
  expect marks(
    [
      promised(),
      promising(call(5, :dispute), due: 20),
      promising(call(15, :dispute, kind: :outbound), due: 50),
    ],
    as_of: 40,
  ) == "late kept pending"
}

test "a promise holds its problem open for the callback" {
  // The quiet period is only 10 hours, which is less than the grace.
  first = promising(call(0, :mortgage), due: 100)
  expect marks([first, call(124, :mortgage, kind: :outbound)], as_of: 200) == "late"
  expect threading.thread([first])[0].quiet_ends() == hour(124)
  expect threading.thread([promised()])[0].quiet_ends() == hour(110)
}

test "an early callback releases the hold, unless it makes a promise itself" {
  first = promising(call(0, :lost_card), due: 500)
  callback = call(2, :lost_card, kind: :outbound)
  expect threading.thread([first, callback])[0].quiet_ends() == hour(102)

  renewed = promising(call(2, :card_delivery, kind: :outbound), due: 300)
  expect threading.thread([first, renewed, callback])[0].quiet_ends() == hour(350)
}

test "a callback with no reference goes to the problem that's waiting for one" {
  expect marks(
    [
      promising(call(0, :dispute, "A"), due: 10),
      call(1, :dispute, "B"),
      call(2, :dispute, kind: :outbound),
    ],
    as_of: 40,
  ) == "kept"
}
