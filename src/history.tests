import ./helpers { march }

const today = march(9)

// Each outcome is dated today.
fn history_with_states(states: [State]) -> History {
  History {
    assignments: states.map(state => Assignment {
      setup: Map(),
      state,
      date: if state is :open | :withdrawn { none } else { today },
    }),
  }
}

fn entry(first: Int, last: Int, outcome: Outcome) -> Entry { Entry { first, last, outcome } }

test "outcomes go to the numbers that they name, and can be repeated" {
  var history = history_with_states([:open, :open, :open, :open])
  for _ in 0..2 {
    history.record([entry(1, 2, :passed), entry(4, 4, :blocked)], may_amend: false, today)
    expect history == history_with_states([:passed, :passed, :open, :blocked])
  }
}

test "one bad entry keeps out all of them" {
  var history = history_with_states([:open, :open])
  good = entry(1, 1, :passed)
  expect history.record([good, entry(2, 3, :failed)], false, today) fails :no_such_assignment(3)
  expect history.record([good, entry(0, 0, :failed)], false, today) fails :no_such_assignment(0)
  expect history.record([good, entry(1, 2, :failed)], true, today) fails :two_outcomes(1)
  expect history == history_with_states([:open, :open])
}

test "only an amendment replaces what was settled" {
  state = each(State.failed, State.blocked, State.withdrawn)
  var history = history_with_states([state])
  expect history.record([entry(1, 1, :passed)], may_amend: false, today) fails :already_settled(
    1,
    _,
  )
  history.record([entry(1, 1, :passed)], may_amend: true, today)
  expect history == history_with_states([:passed])
}

test "a new outcome gets the date that's given, or else today's" {
  var history = history_with_states([each(State.open, State.withdrawn), :open])
  (given, expected) = each<(Date?, Date)>((march(2), march(2)), (today, today), (none, today))
  history.record([entry(1, 1, :blocked)], may_amend: true, today, given)
  expect history.assignments.map(row => row.date) == [some(expected), none]
}

test "an outcome keeps its date, or its lack of one, unless it's amended with another" {
  var history = history_with_states([each(State.passed, State.failed, State.blocked), :passed])
  was = each(some(march(1)), none)
  history.assignments[0].date = was
  history.record([entry(1, 1, :passed)], may_amend: true, today)
  history.record([entry(1, 1, :passed)], may_amend: false, today)
  history.record([entry(1, 1, :passed)], may_amend: false, today, march(5))
  expect history.assignments[0].date == was

  history.record([entry(1, 1, each(State.passed, State.failed))], may_amend: true, today, march(5))
  expect history.assignments.map(row => row.date) == [some(march(5)), today]
}
