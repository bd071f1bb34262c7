import ./failures
import ./helpers { cube, history_of }
import ./history { State }

fn often_blocked_in(rows: [(Str, State)]) -> List<Choice> {
  often_blocked(failures.trials_of(cube(), history_of(rows)))
}

test "it takes three blocked outcomes in a row, and only a completed test breaks the run" {
  state = each(State.all)
  expect often_blocked_in([("000", :blocked), ("011", state), ("011", :blocked)]).is_empty()
    == (state is not :blocked)
  expect often_blocked_in([("000", :blocked), ("011", state), ("011", :blocked), ("022", :blocked)])
      .is_empty()
    == (state is :passed | :failed)
}

test "the value with the longest run comes first" {
  expect often_blocked_in([
    ("000", :blocked),
    ("001", :blocked),
    ("002", :blocked),
    ("100", :blocked),
  ]) == [Choice { factor: 1, value: 0 }, Choice { factor: 0, value: 0 }]
}
