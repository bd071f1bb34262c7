import ./factors_file
import ./helpers { cube, history_of }
import ./history { State }
import ./model { Target }

fn counts(model: Model, history: History) -> (Int, Int) {
  coverage = measure(model, history)
  (coverage.covered.size, coverage.missing.size)
}

test "only a pass covers a pair" {
  state = each(State.all)
  expected = if state is :passed { (3, 24) } else { (0, 27) }
  expect counts(cube(), history_of([("000", state)])) == expected
}

test "a pair that passes twice counts once, and a later failure doesn't undo it" {
  history = history_of([("000", :passed), ("001", :passed), ("002", :failed)])
  expect counts(cube(), history) == (5, 22)
}

test "a pair that has since been forbidden is neither covered nor missing" {
  expect counts(cube("forbid: a=0, b=0"), history_of([("000", :passed)])) == (2, 24)
}

test "a pair that waits for equipment is still missing" {
  expect counts(cube("unavailable: a=0"), History {}) == (0, 27)
}

test "passes outlive the reordering, adding and removing of values and factors" {
  edited = factors_file.parse("factor d: 0\nfactor c: 1, 2\nfactor b: 3, 1\nfactor a: 0")
  covered = measure(edited, history_of([("010", :passed)])).covered.keys()
  expect covered is [pair] and pair.first.factor == 2 and pair.first.value == 1
}

test "a change ends only the pairs that have a value it touches, until they pass again" {
  var history = history_of([("000", :passed), ("111", :passed)])
  history.note_change([Target { factor: "a", values: :only(["0"]) }])
  expect counts(cube(), history) == (4, 23)
  history.note_change([Target { factor: "b" }])
  expect counts(cube(), history) == (1, 26)
  history.assignments.push(helpers.assignment("000", :passed))
  expect counts(cube(), history) == (4, 23)
}

test "a pass that's entered after a change doesn't cover what the change touched" {
  var history = history_of([("000", :open)])
  history.note_change([Target { factor: "a" }])
  history.assignments[0].state = :passed
  expect counts(cube(), history) == (1, 26)
}
