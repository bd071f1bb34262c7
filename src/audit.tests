import ./helpers { assignment, cube, cube_on, dated_history, history_of }
import ./history { Purpose, State }

test "a sheet has to be short enough, and each setup whole and allowed" {
  history = history_of([("000", :open), ("111", :open)])
  expect is_sound(cube(), history, 2)
  expect not is_sound(cube(), history, 1)
  expect not is_sound(cube("forbid: a=1, c=1"), history, 2)
  expect not is_sound(cube("unavailable: b=0"), history, 2)
  expect not is_sound(cube("factor d: 0"), history, 2)
}

test "each setup has to add a pair" {
  expect is_sound(cube(), history_of([("000", :blocked), ("000", :open)]), 2)
  expect not is_sound(cube(), history_of([("000", :passed), ("000", :open)]), 2)
  expect not is_sound(cube(), history_of([("000", :open), ("000", :open)]), 2)
}

test "a setup that adds no pair has to be a retest or a variation of a real failure" {
  (digits, purpose, is_fair) = each(
    ("000", Purpose.retest(1), true),
    ("001", Purpose.variation(1), true),
    ("001", Purpose.retest(1), false),
    ("000", Purpose.variation(1), false),
    ("111", Purpose.variation(1), false),
    ("000", Purpose.retest(2), false),
    ("000", Purpose.retest(9), false),
  )

  var history = history_of([("000", :failed), (digits, :passed), (digits, :open)])
  history.assignments[2].purpose = purpose
  expect is_sound(cube(), history, 1) == is_fair
}

test "a new pair doesn't excuse a retest or a variation that isn't one" {
  var history = history_of([("000", :failed), ("111", :open)])
  history.assignments[1].purpose = each(Purpose.retest(1), Purpose.variation(1), Purpose.retest(9))
  expect not is_sound(cube(), history, 1)
}

test "a failure that has none of today's values can't be retested" {
  var history = history_of([("999", :failed), ("111", :open)])
  history.assignments[1].purpose = :retest(1)
  expect not is_sound(cube(), history, 1)
}

test "no setup is on a sheet twice, even to follow up a failure" {
  (digits, purpose) = each(("000", Purpose.retest(1)), ("001", Purpose.variation(1)))
  var history = history_of([("000", :failed), (digits, :open)])
  history.assignments[1].purpose = purpose
  expect is_sound(cube(), history, 2)
  history.assignments.push(history.assignments[1])
  expect not is_sound(cube(), history, 2)
}

test "one more assignment has to be whole, allowed and not on the sheet already" {
  history = history_of([("111", :withdrawn), ("000", :open)])
  extra = assignment("111", :open)
  expect flaw_in(cube(), history, extra) is none
  expect flaw_in(cube("factor d: 0"), history, extra) == :out_of_date
  expect flaw_in(cube("forbid: a=1, c=1"), history, extra) == :forbidden
  expect flaw_in(cube("unavailable: b=1"), history, extra) == :unavailable
  expect flaw_in(cube(), history, assignment("000", :open)) == :repeats(2)
  expect flaw_in(cube(), history_of([("1110", :open)]), extra) == :repeats(1)  // d was removed.
}

test "one more setup for coverage needs a pair that's neither covered nor on the sheet" {
  state = each(State.all)
  history = history_of([("001", :passed), ("010", :open), ("100", state)])
  expect flaw_in(cube(), history, assignment("000", :open))
    == if state is :passed | :open { some(Flaw.adds_no_pair) } else { none }
}

test "an expired pass doesn't keep a setup off the sheet" {
  history = dated_history([("000", :passed, 1)])
  expect flaw_in(cube_on(7, "expire: 7 days"), history, assignment("000", :open)) == :adds_no_pair
  expect flaw_in(cube_on(8, "expire: 7 days"), history, assignment("000", :open)) is none
}

test "an open assignment that can't be run as planned doesn't speak for its pairs" {
  var history = history_of([("001", :passed), ("010", :passed), ("100", :open)])
  extra = assignment("000", :open)
  expect flaw_in(cube(each("unavailable: a=1", "forbid: a=1, b=0")), history, extra) is none
  history.assignments[2].changed.add("b")
  expect flaw_in(cube(), history, extra) is none
  expect flaw_in(cube(), history, assignment("100", :open)) == :repeats(3)
}

test "one more retest or variation has to be one, whatever pairs it adds" {
  (digits, purpose, flaw) = each<(Str, Purpose, Flaw?)>(
    ("000", :retest(1), none),
    ("001", :retest(1), :not_a_retest(1)),
    ("001", :variation(1), none),
    ("011", :variation(1), none),
    ("000", :variation(1), :not_a_variation(1)),
    ("111", :variation(1), :not_a_variation(1)),
    ("001", :variation(2), :not_a_variation(2)),
  )

  history = history_of([("000", :failed), ("002", :passed)])
  expect flaw_in(cube(), history, Assignment { ..assignment(digits, :open), purpose }) == flaw
}
