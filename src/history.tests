fn history_of(states: [State]) -> History {
  History { assignments: states.map(state => Assignment { setup: Map(), state }) }
}

fn entry(first: Int, last: Int, outcome: Outcome) -> Entry { Entry { first, last, outcome } }

test "outcomes go to the numbers that they name, and can be repeated" {
  var history = history_of([:open, :open, :open, :open])
  for _ in 0..2 {
    history.record([entry(1, 2, :passed), entry(4, 4, :blocked)], may_amend: false)
    expect history == history_of([:passed, :passed, :open, :blocked])
  }
}

test "one bad entry keeps out all of them" {
  var history = history_of([:open, :open])
  good = entry(1, 1, :passed)
  expect history.record([good, entry(2, 3, :failed)], false) fails :no_such_assignment(3)
  expect history.record([good, entry(0, 0, :failed)], false) fails :no_such_assignment(0)
  expect history.record([good, entry(1, 2, :failed)], true) fails :two_outcomes(1)
  expect history == history_of([:open, :open])
}

test "only an amendment replaces what was settled" {
  state = each(State.failed, State.blocked, State.withdrawn)
  var history = history_of([state])
  expect history.record([entry(1, 1, :passed)], may_amend: false) fails :already_settled(1, _)
  history.record([entry(1, 1, :passed)], may_amend: true)
  expect history == history_of([:passed])
}
