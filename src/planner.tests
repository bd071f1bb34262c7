import ./setups { Choice, Setup }
import ./team { Team, blocked_if, example_team, failed_if }
import ./plain { SheetSize }
import ./coverage
import ./factors_file
import ./helpers {
  Digit, assignment, cube, cube_on, dated_history, digits_in, digits_of, history_of, march,
  sheet_of, shopping_app,
}
import ./history { Purpose, State }
import ./model { Target }
import ./blockages

import ./trials { trials_of }

test "successive days cover every pair, in nearly the fewest setups" {
  var team = Team { model: cube("factor d: 0, 1, 2") }
  for _ in 0..5 { team.run_day(4, _ => :passed) }
  expect coverage.measure(team.model, team.history).missing.is_empty()
  expect team.history.assignments.size <= 12  // The fewest is 9, of 81.
}

test "planning again changes nothing" {
  size = Size(each(1, 4, 100))
  var history = History {}
  plan(cube(), edit history, size)
  first = copy history
  plan(cube(), edit history, size)
  expect history == first
}

test "an open assignment is withdrawn when it can't be run, adds nothing or doesn't fit" {
  var history =
    history_of([("000", :open), ("111", :open), ("111", :passed), ("222", :open), ("122", :open)])

  plan(cube("unavailable: a=0"), edit history, 1)
  expect history.assignments.map(assignment => assignment.state)
    == [State.withdrawn, :withdrawn, :passed, :open, :withdrawn]
}

test "a setup that's open twice, for two good reasons, is kept only once" {
  var history = history_of([("000", :failed), ("110", :failed), ("100", :open), ("100", :open)])
  history.assignments[2].purpose = each(Purpose.cover, Purpose.variation(1))
  history.assignments[3].purpose = :variation(2)
  plan(cube(), edit history, 100)
  expect history.assignments[2].state is :open and history.assignments[3].state is :withdrawn
  expect sheet_of(history).count(digits => digits == "100") == 1
}

test "a variation isn't added if its setup is on the sheet already" {
  var history = history_of([("000", :failed), ("100", :open)])
  plan(cube("unavailable: a=2"), edit history, 100)
  expect sheet_of(history).count(digits => digits == "100") == 1
}

test "an open assignment is withdrawn when one of its factors is removed" {
  var history = history_of([("0000", :open)])
  plan(cube(), edit history, 1)
  expect history.assignments[0].state is :withdrawn
}

test "pairs that need unavailable equipment wait for it" {
  var team = Team { model: cube("unavailable: a=0") }
  team.run_day(100, _ => :passed)
  team.model = cube()
  expect coverage.measure(team.model, team.history).missing.size == 6

  team.plan(100)
  expect sheet_of(team.history).size == 3
    and sheet_of(team.history).all(digits => digits.starts_with("0"))
}

fn variations_in(history: History) -> List<Text> {
  history.assignments.filter(row => row.purpose is :variation(_)).map(row => digits_of(row))
}

test "a failure gets one variation for each factor, in half of the sheet" {
  var team = Team {
    model: cube("forbid: a=2\nunavailable: b=2, c=2"),
    history: history_of([("000", :failed)]),
  }

  team.run_day(2, _ => :passed)
  expect team.history.assignments.size == 3 and variations_in(team.history) == ["100"]
  team.run_day(100, _ => :passed)
  expect variations_in(team.history) == ["100", "010", "001"]
}

test "values that the rules tie together are varied together, once" {
  var history = history_of([("000", :failed)])
  plan(cube("forbid: a=0, b!=0\nforbid: a!=0, b=0\nunavailable: a=2, b=2, c=2"), edit history, 100)
  expect variations_in(history) == ["110", "001"]
}

test "a variation takes a value that has passed with the others, and not one that's untried" {
  var history = history_of([("201", :passed), ("210", :passed), ("000", :failed)])
  plan(cube(), edit history, 2)
  expect variations_in(history) == ["200"]
}

test "of two values that are covered alike, a variation avoids one that failed with the others" {
  (other, expected) = each(("102", "200"), ("202", "100"))
  var history = history_of([("000", :failed), (other, :failed)])
  plan(cube(), edit history, 1)
  expect variations_in(history) == [expected]
}

test "a blocked variation is assigned again, after the others" {
  var team = Team {
    model: cube("unavailable: a=2, b=2, c=2"),
    history: history_of([("000", :failed)]),
  }

  for _ in 0..4 { team.run_day(2, _ => :blocked) }

  expect variations_in(team.history)[..4] == ["100", "010", "001", "100"]
}

test "after a change a failure is retested, and not varied unless it fails again" {
  var team = Team { model: cube(), history: history_of([("000", :failed)]) }
  team.change("a")
  team.run_day(2, setup => failed_if(digits_in(setup) == "000"))
  expect team.history.assignments[1].purpose == :retest(1)
    and variations_in(team.history).is_empty()
  team.plan(100)
  expect variations_in(team.history).size == 3
}

test "a change to a value that was cleared holds back the variations too, until the retest fails" {
  var team = Team { model: cube(), history: history_of([("000", :failed), ("100", :failed)]) }
  team.history.assignments[1].purpose = :variation(1)
  team.change("a")
  team.run_day(6, setup => failed_if(digits_in(setup).ends_with("00")))
  expect team.history.assignments[2].purpose == :retest(1)
    and variations_in(team.history) == ["100"]
  team.plan(6)
  expect variations_in(team.history).size == 3
}

test "a failure that has failed its retest is varied, even if a change comes before each plan" {
  var history = history_of([("000", :failed), ("000", :failed)])
  history.assignments[1].purpose = :retest(1)
  history.note_change([Target { factor: "a" }])
  plan(cube(), edit history, 100)

  // The setups above the retest are for the pairs that went down with the last one.
  added = history.assignments[2..].filter(row => row.purpose is not :cover)
  expect added[0].purpose == :retest(1) and variations_in(history).size == 3
}

test "after a change to the suspects, they get their own setup too, and the same one each time" {
  var history = history_of([("0000", :failed), ("0011", :failed), ("0000", :failed)])
  history.assignments[1].purpose = :variation(1)
  history.assignments[2].purpose = :retest(1)
  history.assignments.append([assignment("0021", :failed), history.assignments[2]])
  history.note_change([Target { factor: "a" }])
  plan(cube("factor d: 0, 1, 2"), edit history, 100)
  suspect = history.assignments[5..].filter(row => digits_of(row).starts_with("00"))
  expect suspect[..2].map(row => (digits_of(row), row.purpose))
    == [("0021", Purpose.cover), ("0000", :retest(1))]
}

test "an expired failure is retested, with the variations that it hasn't had and no others" {
  var history = dated_history([("000", :failed, 1), ("100", :passed, 1)])
  history.assignments[1].purpose = :variation(1)
  plan(cube_on(8, "expire: 7 days\nunavailable: a=2, b=2, c=2"), edit history, 100)
  expect history.assignments.count(row => row.purpose == :retest(1)) == 1
  expect variations_in(history) == ["100", "010", "001"]
}

test "the variations of a failure that's amended to a pass are withdrawn" {
  var history = history_of([("000", :failed)])
  plan(cube(), edit history, 2)
  history.assignments[0].state = :passed
  plan(cube(), edit history, 2)
  expect history.assignments[1].state is :withdrawn
}

test "a broken pair is found and left alone, and is covered once it's fixed" {
  var team = Team { model: cube("factor d: 0, 1, 2") }
  for _ in 0..10 {
    team.run_day(6, setup => failed_if(digits_in(setup).starts_with("12")))
  }

  survey = team.survey()
  expect survey.gaps.values() is [gap] and gap.reason is :held
  expect survey.findings is [finding] and finding.suspects == Setup { values: [1, 2, none, none] }
  team.plan(6)
  expect sheet_of(team.history).is_empty()

  team.change("b=2")
  for _ in 0..3 { team.run_day(6, _ => :passed) }
  fixed = team.survey()
  expect fixed.gaps.is_empty() and fixed.findings.is_empty()
}

test "every pair gets its turn, even if everything changes every day" {
  var team = Team { model: cube() }
  for _ in 0..27 {
    team.run_day(1, _ => :passed)
    team.change("a")
    team.change("b")
  }

  expect team.survey().gaps.all((_, gap) => gap.reason is :lapsed)
}

test "a value that's always blocked doesn't hold up the others, and is still tried" {
  size = Size(each(1, 3, 10))
  var team = Team { model: cube("factor d: 0, 1, 2, 3, 4, 5") }
  while team.history.assignments.size < 60 {
    team.run_day(size, setup => blocked_if(digits_in(setup).starts_with("0")))
  }

  expect coverage.measure(team.model, team.history).missing.size == 3 + 3 + 6
  for _ in 0..10 { team.run_day(size, _ => :passed) }
  expect coverage.measure(team.model, team.history).missing.is_empty()
}

test "failures take turns when daily changes call for more retests than there's room for" {
  var team = Team { model: cube(), history: history_of([("000", :failed), ("111", :failed)]) }
  for _ in 0..2 {
    team.change("a")
    team.run_day(2, setup => failed_if(digits_in(setup) is "000" | "111"))
  }

  expect team.history.assignments.any(row => row.purpose == :retest(2))
}

test "a failure is varied even if an older one's variations are always blocked" {
  var team = Team { model: cube(), history: history_of([("000", :failed), ("111", :failed)]) }
  for _ in 0..4 {
    team.run_day(2, setup => blocked_if(digits_in(setup).contains("0")))
  }

  expect team.history.assignments.any(row => row.purpose == :variation(2))
}

test "a variation that's always blocked doesn't keep its pairs from being covered" {
  size = Size(each(1, 2, 20))
  var team = Team { model: cube("forbid: a=2"), history: history_of([("000", :failed)]) }
  while team.history.assignments.size < 100 {
    team.run_day(size, setup => match digits_in(setup) {
      "000" => :failed
      "100" => :blocked
      else => :passed
    })
  }

  // All that's missing is b=0 with c=0, which only those two setups have.
  expect coverage.measure(team.model, team.history).missing.size == 1
}

test "failures get half of a sheet, and the rest too once there's nothing else to try" {
  // These two failures call for six variations.
  var history = history_of([("000", :failed), ("111", :failed)])
  plan(cube(), edit history, 8)
  expect sheet_of(history).size == 8 and variations_in(history).size == 4

  // These nine setups have every pair.
  var covered = history_of([("001", :failed), ("110", :failed)])
  for digits in ["000", "011", "022", "101", "112", "120", "202", "210", "221"] {
    covered.assignments.push(assignment(digits, :passed))
  }

  plan(cube(), edit covered, 5)
  expect sheet_of(covered).size == 5 and variations_in(covered).size == 5
}

test "pairs that need an often blocked value get a tenth of a sheet" {
  model = cube("factor d: 0, 1, 2, 3, 4, 5, 6, 7, 8, 9\nfactor e: 0, 1, 2, 3, 4")
  var history = history_of([("0000", :blocked), ("0111", :blocked), ("0222", :blocked)])
  plan(model, edit history, 20)
  expect sheet_of(history).size == 20
  expect sheet_of(history).count(digits => digits.starts_with("0")) == 2
}

test "a team of five goes back to an often blocked value, even with a change each day" {
  var team = Team {
    model: cube("factor d: 0, 1, 2, 3, 4, 5"),
    history: history_of([("0000", :blocked), ("0111", :blocked), ("0222", :blocked)]),
  }

  for _ in 0..10 {
    team.change("d")
    team.run_day(5, _ => :passed)
  }

  expect team.history.assignments.any(row => row.state is :passed and row.setup["a"] == "0")
}

test "stuck pairs get a tenth of the sheets and no more, while there's other work each day" {
  size = Size(each(1, 5, 20))
  ten = "0, 1, 2, 3, 4, 5, 6, 7, 8, 9"
  var team = Team("factor a: 0, 1, 2\nfactor b: {ten}\nfactor c: {ten}")

  // Each pair with a=0 is blocked three times, beside a=1 passing.
  for digit in 0..30 {
    team.history.assignments.push(assignment("0{digit % 10}{digit % 10}", :blocked))
    team.history.assignments.push(assignment("1{digit % 10}{digit % 10}", :passed))
  }

  while team.history.assignments.size < 160 {
    team.run_day(size, setup => blocked_if(digits_in(setup).starts_with("0")))

    team.change("b")
  }

  expect team.history.assignments[60..].count(row => row.setup["a"] == "0") == 10
}

test "a setup that needs one often blocked value still keeps out another" {
  var history = history_of([("000", :blocked), ("001", :blocked), ("002", :blocked)])
  plan(cube(), edit history, 100)

  // The one exception is for the pair of the two.
  expect sheet_of(history).count(digits => digits.starts_with("00")) == 1
}

test "a value that a variation has cleared isn't varied again" {
  var history = history_of([("000", :failed), ("110", :failed)])
  history.assignments[1].purpose = :variation(1)
  plan(cube("unavailable: c=2"), edit history, 100)
  expect variations_in(history) == ["110", "001"]
}

test "a variation that needs unavailable equipment waits for it" {
  var team = Team {
    model: cube("unavailable: a=1|2, b=2, c=2"),
    history: history_of([("000", :failed)]),
  }

  team.run_day(100, _ => :passed)
  expect variations_in(team.history) == ["010", "001"]
  team.model = cube("unavailable: a=2")
  team.plan(100)
  expect variations_in(team.history) == ["010", "001", "100"]
}

test "a setup that shares no value with any other gets no variation" {
  var history = history_of([("000", :failed)])
  plan(cube("forbid: a=0, b!=0\nforbid: b=0, c!=0\nforbid: c=0, a!=0"), edit history, 100)
  expect variations_in(history).is_empty()
}

test "the example takes few more setups than its two largest factors need" {
  model = factors_file.parse(shopping_app())
  var history = History {}
  plan(model, edit history, 100)
  expect history.assignments.size <= 32  // Five devices in five languages take 25.
}

test "whenever an outage comes and however long it lasts, the example takes few more setups" {
  set_time_limit(120s)
  size = Size(each(2, 5, 20))
  start = each(0, 10, 20)
  length = each(6, 20, 60)
  var team = example_team(), number = 0

  // With no outage it takes from 31 to 33, depending on the sheet's size.
  team.run_until_done(size, limit: 38 + length, _ => {
    number += 1
    blocked_if(start < number <= start + length)
  })
}

test "an odd blocked test adds no more than three setups to the example" {
  set_time_limit(120s)
  odd_one = each(1..=31)
  var team = example_team(), number = 0
  team.run_until_done(20, limit: 31 + 3, _ => {
    number += 1
    blocked_if(number == odd_one)
  })
}

test "with some payments or networks always blocked, the example's other pairs get covered" {
  set_time_limit(120s)
  size = Size(each(5, 20))
  blocked = each("payment=UPI|Cash|Apple Pay", "network=2G|Offline")
  working = example_team("unavailable: {blocked}").model.runnable()
  var team = example_team()
  while not coverage.measure(team.model, team.history).covered
      .has_all(search.possible_pairs(working)) {
    expect team.history.assignments.size < 200
    team.run_day(size, setup => blocked_if(not working.allows(setup)))
  }
}

test "a language that's broken on both iPhones is found, and then left alone" {
  var team = example_team()
  faults = ["13", "15"].map(number => team.values("device=iPhone {number}, language=Telugu"))
  for _ in 0..5 {
    team.run_day(20, setup => failed_if(faults.any(fault => setup.includes(fault))))
  }

  team.plan(20)
  expect sheet_of(team.history).is_empty()
  expect team.suspects().size == 2 and Set.of(team.suspects()) == Set.of(faults)
}

test "a failure that expires before each plan is still varied, and still retested" {
  size = Size(each(1, 2, 3))
  variation_outcome = each(State.passed, State.blocked)
  model = cube("expire: 1 day\nunavailable: a=2, b=2, c=2")
  var team = Team { model, history: dated_history([("000", :failed, 1)]), day: 1 }
  for _ in 2..20 {
    team.run_day(size, setup => match digits_in(setup) {
      "000" => :failed
      "100" | "010" | "001" => variation_outcome
      else => :passed
    })
  }

  expect Set.of(variations_in(team.history)).size == 3
  expect team.history.assignments.count(row => row.purpose == :retest(1)) >= 2
}

test "a retest that fails every day doesn't keep its other pairs from being covered" {
  size = Size(each(1, 2, 5, 20))
  var team = Team {
    model: cube("expire: 1 day"),
    history: dated_history([("000", :failed, 1)]),
    day: 1,
  }

  for _ in 2..80 {
    team.run_day(size, setup => failed_if(digits_in(setup).starts_with("00")))
  }

  lately = team.history.assignments.filter(row => row.date is some(date) and date >= march(50))
  passed = lately.filter(row => row.state is :passed).map(row => digits_of(row))
  expect passed.any(digits => digits is "010" | "020")
    and passed.any(digits => digits is "100" | "200")
  expect lately.any(row => row.purpose == :retest(1))
}

type Setups = List<[Digit; 3]> where 1 <= it.size <= 4

fn failures_of(setups: Setups) -> History {
  History { assignments: setups.map(([a, b, c]) => assignment("{a}{b}{c}", :failed)) }
}

test "each retest and variation gets its turn, however often the others are blocked" (
  failed: Setups,
  is_changed: Bool,
  size: SheetSize,
) {
  var team = Team { model: cube(), history: failures_of(failed) }
  if is_changed { team.change("a") }
  survey = team.survey()
  due = probes.in_turn(survey.findings, survey.trials, cube().possible())

  // Each gets at least one place in two days.
  for _ in 0..2 * due.size { team.run_day(size, _ => :blocked) }
  trials = trials_of(cube(), team.history)
  expect due.all(probe => trials.any(trial => probe.is_met_by(trial.purpose, trial.setup)))
}

test "each failure is varied, however often changes call for retests that fail" (
  failed: Setups,
  size: SheetSize,
) {
  set_time_limit(120s)
  var team = Team { model: cube(), history: failures_of(failed) }
  failing = team.history.assignments.map(row => digits_of(row))
  for _ in 0..150 / size {
    team.change("a")
    team.run_day(size, setup => failed_if(failing.has(digits_in(setup))))
  }

  for finding in team.survey().findings {
    expect probes.probes_for(finding, cube().possible()).all(probe => probe.is_retest())
  }
}

// The team finishes the first `done_count` setups of each sheet, and the others stay open.
test "each kind of work gets its share, whatever the sheet's size and however much is left over" (
  size: SheetSize,
  done_count: SheetSize,
) {
  // There's more of each kind than fits: variations, pairs with a=0, and other pairs.
  ten = "0, 1, 2, 3, 4, 5, 6, 7, 8, 9"
  var team = Team("factor a: {ten}\nfactor b: {ten}\nfactor c: {ten}\nfactor d: {ten}")
  team.history = history_of([("0111", :blocked), ("0222", :blocked), ("0333", :blocked)])
  for digit in 1..10 {
    team.history.assignments.push(assignment("{digit}".repeat(4), :failed))
  }

  earlier_count = team.history.assignments.size
  var risky_count = 0
  while team.history.assignments.size < earlier_count + 40 {
    // Besides a=0, these may have a value that was beside it three times.
    trials = trials_of(team.model, team.history)
    named = blockages.often_blocked(trials)
    expect named.has(Choice { factor: 0, value: 0 })
    team.start_day(size)
    risky_count += team.history.assignments[trials.size..].count(row => {
      row.setup["a"] == "0"
        or (row.purpose is :cover
          and named.any(choice => team.model.setup_of(row.setup).has(choice)))
    })

    team.record_first(done_count, setup => blocked_if(digits_in(setup).starts_with("0")))
  }

  added = team.history.assignments[earlier_count..]
  expect added.count(row => row.purpose is not :cover) - added.size / 2 is 0 | 1
  expect risky_count - added.size / 10 is 0 | 1
}
