import ./helpers { Digit, assignment, cube, cube_on, dated_history, history_of }
import ./history { Assignment, History, Purpose, State }
import ./model { Model, Target }
import ./trials { trials_of }

fn findings_in(history: History, model: Model = cube()) -> List<Finding> {
  findings(model.possible(), trials_of(model, history))
}

// Returns a history in which 000 failed, and these variations of it followed.
fn varied(rows: [(Str, State)]) -> History {
  var history = history_of([("000", :failed)])
  for (digits, state) in rows {
    history.assignments.push(Assignment { ..assignment(digits, state), purpose: :variation(1) })
  }

  history
}

test "a variation that still fails clears the value that it dropped" {
  history = varied([("100", :passed), ("010", :failed), ("001", :blocked)])
  expect findings_in(history) is [finding] and finding.suspects == Setup { values: [0, none, 0] }
}

test "suspects that have passed together, or that leave nothing, give way to the whole setup" {
  var refuted = varied([("100", :failed), ("010", :failed)])
  refuted.assignments.push(assignment("220", :passed))
  for history in [refuted, varied([("100", :failed), ("010", :failed), ("001", :failed)])] {
    expect findings_in(history) is [finding] and finding.suspects == finding.failure.setup
  }
}

test "failures with the same suspects are one finding, until a change touches those" {
  var history = varied([("100", :failed), ("010", :failed)])
  history.assignments.append([assignment("220", :failed), assignment("222", :failed)])
  expect findings_in(history).map(finding => (finding.failure.number, finding.similar))
    == [(1, [4]), (5, [])]

  history.note_change([Target { factor: "a" }])
  expect findings_in(history) is [first, _] and first.needs_retest() and first.is_standing()

  history.note_change([Target { factor: "c" }])
  expect findings_in(history).map(finding => finding.failure.number) == [1, 4, 5]
}

test "a failed retest confirms a finding, and one that passes closes it" {
  var history = varied([("100", :failed)])
  history.note_change([Target { factor: "b" }])
  history.assignments.push(assignment("000", :failed))
  expect findings_in(history) is [confirmed]
    and confirmed.is_standing()
    and not confirmed.needs_retest()

  // The variation failed too, and hasn't been seen to pass.
  history.assignments.push(assignment("000", :passed))
  expect findings_in(history) is [left] and left.failure.number == 2 and left.needs_retest()
}

test "an earlier pass doesn't close a failure, but forbidding it does" {
  history = history_of([("000", :passed), ("000", :failed)])
  expect findings_in(history).size == 1
  expect findings_in(history, cube("forbid: a=0, b=0")).is_empty()
}

test "a failure from before a factor was added needs a retest, which takes its place" {
  model = cube("factor d: 0, 1")
  var history = history_of([("000", :failed)])
  expect findings_in(history, model) is [early] and early.needs_retest() and not early.is_standing()
  history.assignments.push(assignment("0001", :failed))
  expect findings_in(history, model) is [late] and late.failure.number == 2
}

test "the failure with the fewest suspects accounts for older ones, and the oldest is listed first" {
  var history = history_of([("222", :failed), ("110", :failed), ("000", :failed), ("220", :failed)])
  history.assignments[3].purpose = :variation(3)
  expect findings_in(history).map(finding => (finding.failure.number, finding.similar))
    == [(1, []), (3, [2])]
}

test "the failed variations of a failure that another accounts for aren't lost" {
  // 011 fails alike, for a=0, and so does its variation 021. But 111 has to be another fault.
  var history = varied([("022", :failed)])
  history.assignments.push(assignment("011", :failed))
  for digits in ["021", "111"] {
    history.assignments.push(Assignment { ..assignment(digits, :failed), purpose: :variation(3) })
  }

  expect findings_in(history).map(finding => (finding.failure.number, finding.similar))
    == [(1, [3, 4]), (5, [])]
}

test "a pass from before a change doesn't clear the suspects" {
  var history = varied([("110", :failed)])
  history.assignments.push(assignment("220", :passed))
  history.note_change([Target { factor: "c" }])
  expect findings_in(history) is [finding] and finding.suspects == Setup { values: [none, none, 0] }
}

test "it's the last failed retest that counts" {
  var history = history_of([("000", :failed), ("000", :failed)])
  history.note_change([Target { factor: "a" }])
  history.assignments.push(assignment("000", :failed))
  expect findings_in(history) is [finding]
    and finding.latest.number == 3
    and not finding.needs_retest()
}

test "suspects are avoided only until a change touches them" {
  var history = varied([("110", :failed)])
  expect suspect_rules(findings_in(history)) == [Rule.against([Choice { factor: 2, value: 0 }])]
  history.note_change([Target { factor: "c" }])
  expect suspect_rules(findings_in(history)).is_empty()
}

test "a pair is blamed once it's in three failures whose variations found nothing" {
  // The variations leave just c as the suspect, and each of its values then passes. That the pair
  // passed before them all makes no difference.
  var history = history_of([(each("002", "222"), :passed)])
  for c in ["0", "1", "2"] {
    expect findings_in(history).all(finding => finding.suspects == finding.failure.setup)
    history.assignments.push(assignment("00{c}", :failed))
    purpose = Purpose.variation(history.assignments.size)
    history.assignments.push(Assignment { ..assignment("11{c}", :failed), purpose })
    history.assignments.push(assignment("22{c}", :passed))
  }

  expect findings_in(history)[0].suspects == Setup { values: [0, 0, none] }

  // It isn't if it has passed after one of them, or has changed since.
  if each(true, false) {
    history.assignments[6] = assignment("002", :passed)
    history.assignments.push(assignment("221", :passed))
  } else {
    history.note_change([Target { factor: "a" }])
  }

  expect findings_in(history)[0].suspects == Setup { values: [0, 0, 0] }
}

test "a failure needs a retest once its latest has outlived the shortest lifetime of its values" {
  lines = "expire: 30 days for a\nexpire: 7 days for c=0\nexpire: 1 day for b=1"
  var history = dated_history([("000", :failed, 1)])
  expect findings_in(history, cube_on(7, lines)) is [young] and not young.needs_retest()
  expect findings_in(history, cube_on(8, lines)) is [aged]
    and aged.needs_retest()
    and aged.is_standing()

  history.assignments.append(dated_history([("000", :failed, 8), ("000", :blocked, 9)]).assignments)
  expect findings_in(history, cube_on(14, lines)) is [renewed] and not renewed.needs_retest()
  expect findings_in(history, cube_on(15, lines)) is [again] and again.needs_retest()
}

test "an undated failure needs a retest only if its setup has a lifetime" {
  history = history_of([("000", :failed)])
  expect findings_in(history, cube("expire: 9999 days for a=0"))[0].needs_retest()
  expect not findings_in(history, cube("expire: 1 day for a=1"))[0].needs_retest()
}

test "a pass clears the suspects only until it has expired for those values" {
  var history = dated_history([("000", :failed, 9), ("110", :failed, 9), ("220", :passed, 1)])
  history.assignments[1].purpose = :variation(1)
  expect findings_in(history, cube_on(9, "expire: 7 days for a, b"))[0].is_misled
  expect findings_in(history, cube_on(9, "expire: 7 days for c"))[0].suspects
    == Setup { values: [none, none, 0] }
}

test "a pass keeps a shared pair from blame only until it has expired for that pair" {
  var history = History {}
  for c in ["0", "1", "2"] {
    if c == "2" {
      history.assignments.append(dated_history([("002", :passed, 1)]).assignments)
    }

    history.assignments.push(assignment("00{c}", :failed))
    purpose = Purpose.variation(history.assignments.size)
    history.assignments.push(Assignment { ..assignment("11{c}", :failed), purpose })
    history.assignments.append(dated_history([("22{c}", :passed, 9)]).assignments)
  }

  expect findings_in(history, cube_on(7, "expire: 7 days for a"))[0].suspects
    == Setup { values: [0, 0, 0] }
  expect findings_in(history, cube_on(8, "expire: 7 days for a"))[0].suspects
    == Setup { values: [0, 0, none] }
}

test "a failure stays closed when the pass that closed it has expired" {
  history = dated_history([("000", :failed, 1), ("000", :passed, 2)])
  expect findings_in(history, cube_on(99, "expire: 1 day")).is_empty()
}

// A variation is of one of the assignments before it.
data Row { digits: [Digit; 3], has_passed: Bool, original: u8? }

// Adds the rows to a history that may have earlier assignments.
fn add_rows(edit history: History, rows: [Row]) {
  earlier_count = history.assignments.size
  for index, row in rows {
    digits = row.digits.map(digit => "{digit}").join("")
    var added = assignment(digits, if row.has_passed { :passed } else { :failed })
    if row.original is some(original) and index > 0 {
      added.purpose = :variation(earlier_count + Int(original) % index + 1)
    }

    history.assignments.push(added)
  }
}

test "whatever passed before the failures, they have the same suspects" (
  passed: List<[Digit; 3]>,
  rows: List<Row>,
) {
  var early = History {}, late = History {}
  add_rows(edit early, rows)
  add_rows(edit late, passed.map(digits => Row { digits, has_passed: true, original: none }))
  add_rows(edit late, rows)
  expect findings_in(late).map(finding => finding.suspects)
    == findings_in(early).map(finding => finding.suspects)
}

test "each failure is listed just once, until its setup passes" (rows: List<Row>) {
  var history = History {}
  add_rows(edit history, rows)
  listed = findings_in(history).flat_map(finding => {
    [finding.failure.number] + finding.similar + finding.variations.map(trial => trial.number)
  })

  for index, row in rows {
    if rows[index..].any(later => later.has_passed and later.digits == row.digits) { continue }
    expect listed.count(number => number == index + 1) == 1
  }
}
