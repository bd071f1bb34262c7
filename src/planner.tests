// What a plan puts on the sheet, after a history that's written out or a few days. Tests that go on
// for longer are in simulations/.
import ./coverage
import ./factors_file
import ./helpers {
  assignment, cube, cube_on, dated_history, digits_in, digits_of, history_of, sheet_of,
  shopping_app, variations_in,
}
import ./history { Purpose, State }
import ./model { Target }
import ./team { Team, blocked_if, failed_if }

test "planning again changes nothing" {
  size = Size(each(1, 4, 100))
  var history = History {}
  plan(cube(), edit history, size)
  first = copy history
  plan(cube(), edit history, size)
  expect history == first
}

test "an open assignment is withdrawn when it can't be run, adds nothing or doesn't fit" {
  var history =
    history_of([("000", :open), ("111", :open), ("111", :passed), ("222", :open), ("122", :open)])

  plan(cube("unavailable: a=0"), edit history, 1)
  expect history.assignments.map(assignment => assignment.state)
    == [State.withdrawn, :withdrawn, :passed, :open, :withdrawn]
}

test "a setup that's open twice, for two good reasons, is kept only once" {
  var history = history_of([("000", :failed), ("110", :failed), ("100", :open), ("100", :open)])
  history.assignments[2].purpose = each(Purpose.cover, Purpose.variation(1))
  history.assignments[3].purpose = :variation(2)
  plan(cube(), edit history, 100)
  expect history.assignments[2].state is :open and history.assignments[3].state is :withdrawn
  expect sheet_of(history).count(digits => digits == "100") == 1
}

test "a variation isn't added if its setup is on the sheet already" {
  var history = history_of([("000", :failed), ("100", :open)])
  plan(cube("unavailable: a=2"), edit history, 100)
  expect sheet_of(history).count(digits => digits == "100") == 1
}

test "an open assignment is withdrawn when one of its factors is removed" {
  var history = history_of([("0000", :open)])
  plan(cube(), edit history, 1)
  expect history.assignments[0].state is :withdrawn
}

test "pairs that need unavailable equipment wait for it" {
  var team = Team { model: cube("unavailable: a=0") }
  team.run_day(100, _ => :passed)
  team.model = cube()
  expect coverage.measure(team.model, team.history).missing.size == 6

  team.plan(100)
  expect sheet_of(team.history).size == 3
    and sheet_of(team.history).all(digits => digits.starts_with("0"))
}

test "a failure gets one variation for each factor, in half of the sheet" {
  var team = Team {
    model: cube("forbid: a=2\nunavailable: b=2, c=2"),
    history: history_of([("000", :failed)]),
  }

  team.run_day(2, _ => :passed)
  expect team.history.assignments.size == 3 and variations_in(team.history) == ["100"]
  team.run_day(100, _ => :passed)
  expect variations_in(team.history) == ["100", "010", "001"]
}

test "values that the rules tie together are varied together, once" {
  var history = history_of([("000", :failed)])
  plan(cube("forbid: a=0, b!=0\nforbid: a!=0, b=0\nunavailable: a=2, b=2, c=2"), edit history, 100)
  expect variations_in(history) == ["110", "001"]
}

test "a variation takes a value that has passed with the others, and not one that's untried" {
  var history = history_of([("201", :passed), ("210", :passed), ("000", :failed)])
  plan(cube(), edit history, 2)
  expect variations_in(history) == ["200"]
}

test "of two values that are covered alike, a variation avoids one that failed with the others" {
  (other, expected) = each(("102", "200"), ("202", "100"))
  var history = history_of([("000", :failed), (other, :failed)])
  plan(cube(), edit history, 1)
  expect variations_in(history) == [expected]
}

test "a blocked variation is assigned again, after the others" {
  var team = Team {
    model: cube("unavailable: a=2, b=2, c=2"),
    history: history_of([("000", :failed)]),
  }

  for _ in 0..4 { team.run_day(2, _ => :blocked) }

  expect variations_in(team.history)[..4] == ["100", "010", "001", "100"]
}

test "after a change a failure is retested, and not varied unless it fails again" {
  var team = Team { model: cube(), history: history_of([("000", :failed)]) }
  team.change("a")
  team.run_day(2, setup => failed_if(digits_in(setup) == "000"))
  expect team.history.assignments[1].purpose == :retest(1)
    and variations_in(team.history).is_empty()
  team.plan(100)
  expect variations_in(team.history).size == 3
}

test "a change to a value that was cleared holds back the variations too, until the retest fails" {
  var team = Team { model: cube(), history: history_of([("000", :failed), ("100", :failed)]) }
  team.history.assignments[1].purpose = :variation(1)
  team.change("a")
  team.run_day(6, setup => failed_if(digits_in(setup).ends_with("00")))
  expect team.history.assignments[2].purpose == :retest(1)
    and variations_in(team.history) == ["100"]
  team.plan(6)
  expect variations_in(team.history).size == 3
}

test "a failure that has failed its retest is varied, even if a change comes before each plan" {
  var history = history_of([("000", :failed), ("000", :failed)])
  history.assignments[1].purpose = :retest(1)
  history.note_change([Target { factor: "a" }])
  plan(cube(), edit history, 100)

  // The setups above the retest are for the pairs that went down with the last one.
  added = history.assignments[2..].filter(row => row.purpose is not :cover)
  expect added[0].purpose == :retest(1) and variations_in(history).size == 3
}

test "after a change to the suspects, they get their own setup too, and the same one each time" {
  var history = history_of([("0000", :failed), ("0011", :failed), ("0000", :failed)])
  history.assignments[1].purpose = :variation(1)
  history.assignments[2].purpose = :retest(1)
  history.assignments.append([assignment("0021", :failed), history.assignments[2]])
  history.note_change([Target { factor: "a" }])
  plan(cube("factor d: 0, 1, 2"), edit history, 100)
  suspect = history.assignments[5..].filter(row => digits_of(row).starts_with("00"))
  expect suspect[..2].map(row => (digits_of(row), row.purpose))
    == [("0021", Purpose.cover), ("0000", :retest(1))]
}

test "an expired failure is retested, with the variations that it hasn't had and no others" {
  var history = dated_history([("000", :failed, 1), ("100", :passed, 1)])
  history.assignments[1].purpose = :variation(1)
  plan(cube_on(8, "expire: 7 days\nunavailable: a=2, b=2, c=2"), edit history, 100)
  expect history.assignments.count(row => row.purpose == :retest(1)) == 1
  expect variations_in(history) == ["100", "010", "001"]
}

test "the variations of a failure that's amended to a pass are withdrawn" {
  var history = history_of([("000", :failed)])
  plan(cube(), edit history, 2)
  history.assignments[0].state = :passed
  plan(cube(), edit history, 2)
  expect history.assignments[1].state is :withdrawn
}

test "failures take turns when daily changes call for more retests than there's room for" {
  var team = Team { model: cube(), history: history_of([("000", :failed), ("111", :failed)]) }
  for _ in 0..2 {
    team.change("a")
    team.run_day(2, setup => failed_if(digits_in(setup) is "000" | "111"))
  }

  expect team.history.assignments.any(row => row.purpose == :retest(2))
}

test "a failure is varied even if an older one's variations are always blocked" {
  var team = Team { model: cube(), history: history_of([("000", :failed), ("111", :failed)]) }
  for _ in 0..4 {
    team.run_day(2, setup => blocked_if(digits_in(setup).contains("0")))
  }

  expect team.history.assignments.any(row => row.purpose == :variation(2))
}

test "failures get half of a sheet, and the rest too once there's nothing else to try" {
  // These two failures call for six variations.
  var history = history_of([("000", :failed), ("111", :failed)])
  plan(cube(), edit history, 8)
  expect sheet_of(history).size == 8 and variations_in(history).size == 4

  // These nine setups have every pair.
  var covered = history_of([("001", :failed), ("110", :failed)])
  for digits in ["000", "011", "022", "101", "112", "120", "202", "210", "221"] {
    covered.assignments.push(assignment(digits, :passed))
  }

  plan(cube(), edit covered, 5)
  expect sheet_of(covered).size == 5 and variations_in(covered).size == 5
}

test "pairs that need an often blocked value get a tenth of a sheet" {
  model = cube("factor d: 0, 1, 2, 3, 4, 5, 6, 7, 8, 9\nfactor e: 0, 1, 2, 3, 4")
  var history = history_of([("0000", :blocked), ("0111", :blocked), ("0222", :blocked)])
  plan(model, edit history, 20)
  expect sheet_of(history).size == 20
  expect sheet_of(history).count(digits => digits.starts_with("0")) == 2
}

test "a setup that needs one often blocked value still keeps out another" {
  var history = history_of([("000", :blocked), ("001", :blocked), ("002", :blocked)])
  plan(cube(), edit history, 100)

  // The one exception is for the pair of the two.
  expect sheet_of(history).count(digits => digits.starts_with("00")) == 1
}

test "a value that a variation has cleared isn't varied again" {
  var history = history_of([("000", :failed), ("110", :failed)])
  history.assignments[1].purpose = :variation(1)
  plan(cube("unavailable: c=2"), edit history, 100)
  expect variations_in(history) == ["110", "001"]
}

test "a variation that needs unavailable equipment waits for it" {
  var team = Team {
    model: cube("unavailable: a=1|2, b=2, c=2"),
    history: history_of([("000", :failed)]),
  }

  team.run_day(100, _ => :passed)
  expect variations_in(team.history) == ["010", "001"]
  team.model = cube("unavailable: a=2")
  team.plan(100)
  expect variations_in(team.history) == ["010", "001", "100"]
}

test "a setup that shares no value with any other gets no variation" {
  var history = history_of([("000", :failed)])
  plan(cube("forbid: a=0, b!=0\nforbid: b=0, c!=0\nforbid: c=0, a!=0"), edit history, 100)
  expect variations_in(history).is_empty()
}

test "the example takes few more setups than its two largest factors need" {
  model = factors_file.parse(shopping_app())
  var history = History {}
  plan(model, edit history, 100)
  expect history.assignments.size <= 32  // Five devices in five languages take 25.
}
