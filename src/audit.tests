import ./helpers { cube, history_of }
import ./history { Purpose }

test "a sheet has to be short enough, and each setup whole and allowed" {
  history = history_of([("000", :open), ("111", :open)])
  expect is_sound(cube(), history, 2)
  expect not is_sound(cube(), history, 1)
  expect not is_sound(cube("forbid: a=1, c=1"), history, 2)
  expect not is_sound(cube("unavailable: b=0"), history, 2)
  expect not is_sound(cube("factor d: 0"), history, 2)
}

test "each setup has to add a pair" {
  expect is_sound(cube(), history_of([("000", :blocked), ("000", :open)]), 2)
  expect not is_sound(cube(), history_of([("000", :passed), ("000", :open)]), 2)
  expect not is_sound(cube(), history_of([("000", :open), ("000", :open)]), 2)
}

test "a setup that adds no pair has to be a retest or a variation of a real failure" {
  (digits, purpose, is_fair) = each(
    ("000", Purpose.retest(1), true),
    ("001", Purpose.variation(1), true),
    ("001", Purpose.retest(1), false),
    ("000", Purpose.variation(1), false),
    ("111", Purpose.variation(1), false),
    ("000", Purpose.retest(2), false),
    ("000", Purpose.retest(9), false),
  )

  var history = history_of([("000", :failed), (digits, :passed), (digits, :open)])
  history.assignments[2].purpose = purpose
  expect is_sound(cube(), history, 1) == is_fair
}

test "a new pair doesn't excuse a retest or a variation that isn't one" {
  var history = history_of([("000", :failed), ("111", :open)])
  history.assignments[1].purpose = each(Purpose.retest(1), Purpose.variation(1), Purpose.retest(9))
  expect not is_sound(cube(), history, 1)
}

test "a failure that has none of today's values can't be retested" {
  var history = history_of([("999", :failed), ("111", :open)])
  history.assignments[1].purpose = :retest(1)
  expect not is_sound(cube(), history, 1)
}

test "no setup is on a sheet twice, even to follow up a failure" {
  (digits, purpose) = each(("000", Purpose.retest(1)), ("001", Purpose.variation(1)))
  var history = history_of([("000", :failed), (digits, :open)])
  history.assignments[1].purpose = purpose
  expect is_sound(cube(), history, 2)
  history.assignments.push(history.assignments[1])
  expect not is_sound(cube(), history, 2)
}
