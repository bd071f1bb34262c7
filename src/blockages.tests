import ./helpers { Digit, assignment, cube, history_of }
import ./history { Assignment, History, State }
import ./trials { trials_of }

fn often_blocked_in(rows: [(Str, State)]) -> List<Choice> {
  often_blocked(trials_of(cube(), history_of(rows)))
}

test "it takes three blocked outcomes in a row, and only a completed test breaks the run" {
  state = each(State.all)
  expect often_blocked_in([("000", :blocked), ("011", state), ("011", :blocked)]).is_empty()
    == (state is not :blocked)
  expect often_blocked_in([("000", :blocked), ("011", state), ("011", :blocked), ("022", :blocked)])
      .is_empty()
    == (state is :passed | :failed)
}

test "the value with the longest run comes first" {
  expect often_blocked_in([
    ("000", :blocked),
    ("001", :blocked),
    ("002", :blocked),
    ("100", :blocked),
  ]) == [Choice { factor: 1, value: 0 }, Choice { factor: 0, value: 0 }]
}

// Whether this blocked outcome is one of six or more in a row, some of which did without the value.
fn is_excused(outcomes: [Assignment], at: Int, factor: Str, value: Str) -> Bool {
  var first = at, end = at
  while first > 0 and outcomes[first - 1].state is :blocked { first -= 1 }
  while end < outcomes.size and outcomes[end].state is :blocked { end += 1 }
  end - first >= 6 and outcomes[first..end].any(row => row.setup[factor] != value)
}

// Works out one value's streak the slow way.
fn streak_of(history: History, choice: Choice) -> Int {
  factor = "abc"[choice.factor..choice.factor + 1]
  value = "{choice.value}"
  outcomes = history.assignments.filter(row => row.state is :passed | :failed | :blocked)
  var streak = 0
  for at, row in reverse outcomes {
    if row.setup[factor] != value { continue }
    if row.state is not :blocked { break }
    if not is_excused(outcomes, at, factor, value) { streak += 1 }
  }

  streak
}

type Setups = List<[Digit; 3]> where it.size <= 8

// Some blocked tests, which may all have the same value of a, and then an assignment in any state.
data Stretch { blocked: Setups, shared_a: Digit?, last: [Digit; 3], last_state: State }

test "in any history, an outage counts against no value that some of its tests did without" (
  stretches: List<Stretch>,
) {
  var history = History {}
  for stretch in stretches {
    for [a, b, c] in stretch.blocked {
      history.assignments.push(assignment("{stretch.shared_a else a}{b}{c}", :blocked))
    }

    digits = stretch.last.map(digit => "{digit}").join("")
    history.assignments.push(assignment(digits, stretch.last_state))
  }

  named = often_blocked(trials_of(cube(), history))
  for choice in cube().possible().choices() {
    expect named.has(choice) == (streak_of(history, choice) >= 3)
  }

  expect named.map(choice => -streak_of(history, choice)).is_sorted()
}

test "a pair is stuck after three blocked outcomes with no pass, whatever comes of other pairs" {
  state = each(State.all)
  pair = Pair { first: Choice { factor: 0, value: 0 }, second: Choice { factor: 1, value: 0 } }
  history = history_of([
    ("000", :blocked),
    ("001", state),
    ("001", :blocked),
    ("010", :passed),
    ("002", :blocked),
  ])
  trials = trials_of(cube(), history)
  expect stuck_pairs(trials, [pair]).get(pair) == match state {
    :blocked => some(4)
    :open | :withdrawn | :failed => some(3)
    :passed => none
  }
}
