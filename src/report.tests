import ./helpers { assignment, cube, cube_on, dated_history, history_of }
import ./history { Assignment, State }
import ./model { Target }

// Returns what `status` says of the one open failure.
fn failure_in(model: Model, history: History) -> Text {
  status(model, history).split_text("\n\n").list()[1]
}

test "a failure stays listed, with its variations to try, while its equipment is unavailable" {
  expect failure_in(cube("unavailable: a=0, b=0, c=0"), history_of([("000", :failed)]))
    == "Failure #1: a=0, b=0, c=0\n  There are variations still to try."
}

test "a failure whose variations are all done waits for a change, and is then due for a retest" {
  var history = history_of([
    ("000", :failed),
    ("100", :passed),
    ("010", :passed),
    ("001", :failed),
    ("002", :failed),
  ])
  for edit row in history.assignments[1..4] { row.purpose = :variation(1) }
  known = """
    Failure #1: a=0, b=0, c=0
      #2 passed with a=1
      #3 passed with b=1
      #4 failed with c=1
      Suspects: a=0, b=0
      Failed alike: 5
    """

  expect failure_in(cube(), history)
    == "{known}\n  No variations are left. It will be retested after a change."
  history.note_change([Target { factor: "c" }])
  expect failure_in(cube(), history) == "{known}\n  Due for a retest, after a change."
}

test "a variation is still described once its new value, or its factor, is off the list" {
  var history = each(
    history_of([("000", :failed), ("300", :failed)]),
    history_of([("0000", :failed), ("0001", :failed)]),
  )
  history.assignments[1].purpose = :variation(1)
  expect failure_in(cube(), history).lines()[1]
    == "  #2 failed with a value that's no longer listed"
}

test "only the assignments that this plan withdrew are named" {
  history =
    history_of([("000", :withdrawn), ("111", :withdrawn), ("222", :open), ("012", :withdrawn)])
  expect withdrawals([2, 3, 4], history) == "Withdrawn: 2,4.\n\n"
  expect withdrawals([3], history) == ""
}

type MaybeListed = Size where 2 <= it <= 3  // The cube doesn't list 3.

test "no line of the status breaks off, whichever values are no longer listed" (
  rows: List<([MaybeListed; 3], State)>,
) {
  var history = history_of([("222", :failed)])
  for (digits, state) in rows {
    row = assignment(digits.map(digit => "{digit}").join(""), state)
    history.assignments.push(Assignment { ..row, purpose: :variation(1) })
  }

  expect status(cube(), history)
    .lines()
    .all(line => not line.ends_with(" ") and not line.ends_with(" ."))
}

test "the next to expire goes by the covered pairs with lifetimes, and their newest unchanged passes" {
  var history = dated_history([("000", :passed, 5), ("000", :passed, 2), ("111", :passed, 1)])
  model = cube_on(5, "expire: 7 days for a\nforbid: a=1, b=1")
  expect status(model, history).lines()[2] == "Next to expire: 1 pair on 2024-03-08."
  history.assignments[2].date = none
  expect status(model, history).contains("Next to expire: 2 pairs on 2024-03-12.")
  history.assignments[0].changed.add("b")
  expect status(model, history).contains("Next to expire: 1 pair on 2024-03-09.")
  expect not status(cube_on(12, "expire: 7 days for a"), history).contains("Next to expire")
}

test "a pass can expire after the last day that can be entered" {
  var history = history_of([("000", :passed)])
  history.assignments[0].date = Date { year: 9999, month: 12, day: 31 }
  expect status(cube("expire: 60 days"), history).contains("3 pairs on 10000-02-29.")
  expect status(cube("expire: 9999 days"), history).contains("3 pairs on 10027-05-17.")
}
