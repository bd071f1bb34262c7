import ./helpers { assignment, cube, digits_of, history_of, march, sheet_of }
import ./history { Entry }
import ./model { Target }
import ./planner

fn a(value: Size) -> Choice { Choice { factor: 0, value } }
fn b(value: Size) -> Choice { Choice { factor: 1, value } }
fn c(value: Size) -> Choice { Choice { factor: 2, value } }

test "the old assignment is withdrawn as it was, and the new one takes the next number" {
  var history = history_of([("000", :open), ("111", :open), ("222", :blocked)])
  make(cube(), edit history, 1, [c(2), b(0), a(1)])
  var expected =
    history_of([("000", :withdrawn), ("111", :open), ("222", :blocked), ("102", :open)])
  expected.assignments[3].planned_as = 1
  expect history == expected
  expect digits_of(history.assignments[3]) == "102"
}

test "a swap can be swapped back" {
  var history = history_of([("000", :open)])
  make(cube(), edit history, 1, [a(1)])
  make(cube(), edit history, 2, [a(0)])
  var expected = history_of([("000", :withdrawn), ("100", :withdrawn), ("000", :open)])
  for edit row in expected.assignments[1..] { row.planned_as = 1 }
  expect history == expected
}

test "a swap that can't be made changes nothing" {
  (number, given, error) = each<(Int, List<Choice>, SwapError)>(
    (0, [a(2)], :no_such_assignment),
    (5, [a(2)], :no_such_assignment),
    (3, [a(1)], :not_open(:passed)),
    (4, [a(1)], :not_open(:withdrawn)),
    (1, [b(1), a(2), b(2)], :given_twice(1)),
    (1, [b(1), b(1)], :given_twice(1)),
    (1, [a(0), c(0)], :no_difference),
    (1, [c(2)], :flawed(:forbidden)),
    (1, [b(2)], :flawed(:unavailable)),
    (1, [a(1)], :flawed(:repeats(2))),
    (1, [a(2)], :flawed(:adds_no_pair)),
  )

  before = history_of([("000", :open), ("100", :open), ("200", :passed), ("001", :withdrawn)])
  var history = copy before
  make(cube("forbid: a=0, c=2\nunavailable: b=2"), edit history, number, given) catch e {
    expect e == error and history == before
    return
  }

  panic("the swap was made")
}

test "a pair that only the old assignment had is enough for the new one" {
  var history = history_of([("000", :open), ("101", :passed), ("110", :passed)])
  make(cube(), edit history, 1, [a(1)])
  expect sheet_of(history) == ["100"]
}

test "equipment that's gone can be swapped out, one assignment at a time, but can't be kept" {
  model = cube("unavailable: a=0")
  var history = history_of([("000", :open), ("011", :open)])
  expect make(model, edit history, 1, [b(2)]) fails :flawed(:unavailable)
  make(model, edit history, 1, [a(1)])
  expect sheet_of(history) == ["011", "100"]
}

test "the new assignment has just today's factors and values" {
  var history = history_of([(each("00", "009", "0000"), :open)])
  if history.assignments[0].setup.size < 4 {
    expect make(cube(), edit history, 1, [a(1)]) fails :flawed(:out_of_date)
  }

  make(cube(), edit history, 1, [c(2)])
  expect history.assignments[1] == Assignment { ..assignment("002", :open), planned_as: 1 }
}

test "a change counts against the new assignment only if it comes after the swap" {
  var history = history_of([("000", :open)])
  history.note_change([Target { factor: "a" }, Target { factor: "b" }])
  make(cube(), edit history, 1, [a(1)])
  history.note_change([Target { factor: "c" }])
  history.record([Entry { first: 2, last: 2, outcome: :passed }], may_amend: false, march(1))
  expect history.assignments[0].changed == Set.of(["a", "b", "c"])
  expect coverage.measure(cube(), history).covered == Set.of([Pair.of(a(1), b(0))])
}

test "a variation stays one, and a plan keeps it however many values it changes" {
  given = each(c(2), a(1))
  var history = history_of([("000", :failed), ("001", :open)])
  history.assignments[1].purpose = :variation(1)
  expect make(cube(), edit history, 2, [c(0)]) fails :flawed(:not_a_variation(1))
  expect make(cube(), edit history, 2, [a(1), b(1)]) fails :flawed(:not_a_variation(1))
  make(cube(), edit history, 2, [given])
  expect history.assignments[2].purpose == :variation(1)
  planner.plan(cube(), edit history, 1)
  expect history.assignments[2].state is :open
}

// Returns a history in which 000 failed, and its variation 001 was then swapped for 101.
fn swapped_variation() -> History {
  var history = history_of([("000", :failed), ("001", :open)])
  history.assignments[1].purpose = :variation(1)
  make(cube(), edit history, 2, [a(1)])
  history
}

test "a swapped variation is kept, even from an old history, and its original is assigned again" {
  var history = swapped_variation()
  if each(false, true) { history.assignments[2].planned_as = none }
  planner.plan(cube("unavailable: c=2"), edit history, 100)
  expect history.assignments[2].state is :open and sheet_of(history).has("001")
}

test "a swapped variation is still withdrawn for the other reasons" {
  var history = swapped_variation(), model = cube()
  match each(0..5) {
    0 => history.note_change([Target { factor: "b" }])
    1 => history.note_change([Target { factor: "a", values: :only(["0"]) }])
    2 => model = cube("unavailable: a=1")
    3 => history.assignments.push(assignment("000", :passed))
    else => history.assignments[1].state = :passed  // The original was run after all.
  }

  planner.plan(model, edit history, 1)
  expect history.assignments[2].state is :withdrawn
}

test "a swapped variation is withdrawn once it has all of the failure's listed values" {
  var history =
    history_of([("300", :failed), ("300", :failed), ("301", :withdrawn), ("100", :open)])
  for edit row in history.assignments[2..] {
    row.purpose = :variation(1)
    row.planned_as = 3
  }

  planner.plan(cube(), edit history, 100)
  expect history.assignments[3].state is :withdrawn
}

test "once a swapped variation has been run, its original waits for the others" {
  var history = history_of([("000", :failed), ("100", :open)])
  history.assignments[1].purpose = :variation(1)
  make(cube(), edit history, 2, [c(1)])
  history.assignments[2].state = each(State.passed, State.blocked)
  planner.plan(cube("unavailable: b=2"), edit history, 1)
  expect sheet_of(history) == ["010"]
}

test "a setup that was swapped in for a pair that's waiting for a fix is kept" {
  var history = history_of([("000", :failed), ("001", :failed), ("012", :passed), ("102", :passed)])
  history.assignments[1].purpose = :variation(1)
  history.assignments.push(assignment("022", :open))
  make(cube(), edit history, 5, [b(0)])
  is_swapped = each(true, false)
  if not is_swapped { history.assignments[5].planned_as = 6 }
  planner.plan(cube(), edit history, 1)
  expect (history.assignments[5].state is :open) == is_swapped
}

test "a retest can be swapped only in a value that its failure doesn't have" {
  var history = history_of([("00", :failed), ("000", :open)])
  history.assignments[1].purpose = :retest(1)
  expect make(cube(), edit history, 2, [a(1)]) fails :flawed(:not_a_retest(1))
  make(cube(), edit history, 2, [c(1)])
  expect history.assignments[2]
    == Assignment { ..assignment("001", :open), purpose: :retest(1), planned_as: 2 }
}
