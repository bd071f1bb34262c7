import ./factors_file
import ./helpers { cube, cube_on, dated_history, history_of }
import ./history { State }
import ./model { Target }

fn counts(model: Model, history: History) -> (Int, Int) {
  coverage = measure(model, history)
  (coverage.covered.size, coverage.missing.size)
}

test "only a pass covers a pair" {
  state = each(State.all)
  expected = if state is :passed { (3, 24) } else { (0, 27) }
  expect counts(cube(), history_of([("000", state)])) == expected
}

test "a pair that passes twice counts once, and a later failure doesn't undo it" {
  history = history_of([("000", :passed), ("001", :passed), ("002", :failed)])
  expect counts(cube(), history) == (5, 22)
}

test "a pair that has since been forbidden is neither covered nor missing" {
  expect counts(cube("forbid: a=0, b=0"), history_of([("000", :passed)])) == (2, 24)
}

test "a pair that waits for equipment is still missing" {
  expect counts(cube("unavailable: a=0"), History {}) == (0, 27)
}

test "passes outlive the reordering, adding and removing of values and factors" {
  edited = factors_file.parse("factor d: 0\nfactor c: 1, 2\nfactor b: 3, 1\nfactor a: 0")
  covered = measure(edited, history_of([("010", :passed)])).covered.keys()
  expect covered is [pair] and pair.first.factor == 2 and pair.first.value == 1
}

test "a change ends only the pairs that have a value it touches, until they pass again" {
  var history = history_of([("000", :passed), ("111", :passed)])
  history.note_change([Target { factor: "a", values: :only(["0"]) }])
  expect counts(cube(), history) == (4, 23)
  history.note_change([Target { factor: "b" }])
  expect counts(cube(), history) == (1, 26)
  history.assignments.push(helpers.assignment("000", :passed))
  expect counts(cube(), history) == (4, 23)
}

test "a pass that's entered after a change doesn't cover what the change touched" {
  var history = history_of([("000", :open)])
  history.note_change([Target { factor: "a" }])
  history.assignments[0].state = :passed
  expect counts(cube(), history) == (1, 26)
}

test "with 7 days, a pass counts through the 7th day, and on any day before it was run" {
  history = dated_history([("000", :passed, 1)])
  for day in [-9999, 0, 1, 7] {
    expect counts(cube_on(day, "expire: 7 days"), history) == (3, 24)
  }

  expect counts(cube_on(8, "expire: 7 days"), history) == (0, 27)
  expect counts(cube_on(8, "expire: 8 days"), history) == (3, 24)
}

test "each pair of a test expires by the shorter lifetime of its values, if they have any" {
  history = dated_history([("000", :passed, 1)])
  lines = "expire: 2 days for a=0\nexpire: 5 days for b"
  expect [2, 3, 5, 6].map(day => counts(cube_on(day, lines), history).0) == [3, 1, 1, 0]
  expect counts(cube_on(99_999, "expire: 2 days for a=0"), history) == (1, 26)
}

test "an undated pass has expired just where a lifetime applies" {
  expect counts(cube_on(-9999, "expire: 9999 days for a"), history_of([("000", :passed)]))
    == (1, 26)
}

test "a pair needs one pass that's both unexpired and unchanged, whatever its number" {
  var history = dated_history([("000", :passed, 9), ("000", :passed, 1)])
  expect counts(cube_on(9, "expire: 7 days"), history) == (3, 24)
  history.assignments[0].changed.add("a")
  expect counts(cube_on(9, "expire: 7 days"), history) == (1, 26)
}
