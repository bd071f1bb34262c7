import ./helpers { cube, history_of }
import ./model { Target }
import ./setups { Choice }

// Returns why the pair of these values of a and b is missing.
fn reason_for(survey: Survey, a: Size, b: Size) -> Reason? {
  pair = Pair { first: Choice { factor: 0, value: a }, second: Choice { factor: 1, value: b } }
  survey.gaps.get(pair)?.reason
}

test "each missing pair has a reason" {
  var history = history_of([
    ("000", :passed),
    ("010", :passed),
    ("100", :failed),
    ("110", :blocked),
    ("120", :withdrawn),
  ])

  history.note_change([Target { factor: "b", values: :only(["1"]) }])
  survey = Survey.of(cube("unavailable: c=2\nforbid: a=2, b=2, c!=2"), history)
  expect reason_for(survey, 0, 0) is none
  expect reason_for(survey, 0, 1) == :lapsed
  expect reason_for(survey, 1, 0) == :failed
  expect reason_for(survey, 1, 1) == :blocked
  expect reason_for(survey, 1, 2) == :untried
  expect reason_for(survey, 2, 2) == :no_equipment
}

test "a suspect pair waits until one of its values changes" {
  var history = history_of([("000", :failed), ("001", :failed)])
  history.assignments[1].purpose = :variation(1)
  expect reason_for(Survey.of(cube(), history), 0, 0) == :held
  history.note_change([Target { factor: "c" }])
  expect reason_for(Survey.of(cube(), history), 0, 0) == :held
  history.note_change([Target { factor: "a", values: :only(["0"]) }])
  expect reason_for(Survey.of(cube(), history), 0, 0) == :lapsed
}
