// Replaces an open assignment with one that has other values. The old one is withdrawn and not
// rewritten, so a number always stands for the setup that was printed beside it.
import ./audit { Flaw }
import ./coverage
import ./history { Assignment, History, State }
import ./model { Model }
import ./setups { Choice, Pair }

pub type SwapError =
  | no_such_assignment
  | not_open(State)
  | given_twice(factor: Size)
  | no_difference
  | flawed(Flaw)

// Whether the value was given, or is the old assignment's for a factor that wasn't.
spec fn is_asked_for(model: Model, was: Assignment, given: [Choice], choice: Choice) -> Bool {
  given.has(choice)
    or (model.is_named_in(choice, was.setup)
      and every other in given { other.factor != choice.factor })
}

// Withdraws the assignment, and opens one under the next number that has the given values.
pub fn make(model: Model, edit history: History, number: Int, given: [Choice]) {
  claim if fails { identical(history, old history) }
  claim history.open_count() == (old history).open_count()

  // The old one is kept as it was, but withdrawn, and no other is touched.
  claim if succeeds {
    1 <= number <= (old history).assignments.size
      and history.assignments.size == (old history).assignments.size + 1
      and every index, was in (old history).assignments {
        now = history.assignments[index]
        if index == number - 1 {
          was.state is :open and identical(now, Assignment { ..was, state: :withdrawn })
        } else {
          identical(now, was)
        }
      }
  }

  // The new one has the old one's purpose, and its outcome will count for just the values that were
  // asked for.
  claim if succeeds {
    was = (old history).assignments[number - 1]
    now = history.assignments[(old history).assignments.size]
    now.state is :open and now.purpose == was.purpose and every choice: Choice {
      now.counts_for(model, choice) == is_asked_for(model, was, given, choice)
    }
  }

  // No outcome is credited to a value that was swapped out, and the swap itself covers nothing.
  claim if succeeds {
    now = history.assignments[(old history).assignments.size]
    every swapped_in in given {
      every other: Choice {
        other.factor != swapped_in.factor
          or other == swapped_in
          or not model.is_named_in(other, now.setup)
      }
    }
  }

  claim every pair: Pair {
    coverage.has_passed(model, history.assignments, pair)
      == coverage.has_passed(model, (old history).assignments, pair)
  }

  // Nobody is given a setup that can't be run, is on the sheet already or is of no use.
  claim if succeeds {
    count = (old history).assignments.size
    rest = History { assignments: history.assignments[..count] }
    audit.may_join(model, rest, history.assignments[count])
  }

  if not 1 <= number <= history.assignments.size { fail SwapError.no_such_assignment }
  was = history.assignments[number - 1]
  if was.state is not :open { fail SwapError.not_open(was.state) }
  replacement = replacement_for(model, was, Size(number), given)

  var after = copy history
  after.assignments[number - 1].state = :withdrawn
  if audit.flaw_in(model, after, replacement) is some(flaw) { fail SwapError.flawed(flaw) }
  after.assignments.push(replacement)
  history = after
}

// It's planned now, so it has none of the old one's marks of changes.
fn replacement_for(model: Model, was: Assignment, number: Size, given: [Choice]) -> Assignment {
  claim if succeeds {
    identical(result, Assignment {
      setup: result.setup,
      purpose: was.purpose,
      planned_as: result.planned_as,
    })
      and every choice: Choice {
        model.is_named_in(choice, result.setup) == is_asked_for(model, was, given, choice)
      }
  }

  old_setup = model.setup_of(was.setup)
  var setup = copy old_setup
  for at, choice in given {
    invariant every other: Choice {
      setup.has(other) == is_asked_for(model, was, given[..at], other)
    }

    if given[..at].any(other => other.factor == choice.factor) {
      fail SwapError.given_twice(choice.factor)
    }

    setup = setup.with_choice(choice)
  }

  if given.all(choice => old_setup.has(choice)) { fail SwapError.no_difference }
  Assignment {
    setup: model.names_of(setup),
    purpose: was.purpose,
    planned_as: was.planned_as else number,
  }
}
