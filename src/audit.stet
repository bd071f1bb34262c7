// The last check of a day's sheet. It looks only at the history as it will be saved, so it holds
// whatever the planner's heuristics do.
import ./coverage
import ./history { History, Purpose }
import ./model { Model }
import ./setups { Setup }

// Returns whether there are at most `size` open assignments, each of which can be run, and either
// investigates a failure or has a pair that hasn't passed and isn't in an open assignment before
// it.
pub fn is_sound(model: Model, history: History, size: Size) -> Bool {
  space = model.runnable()
  var seen = coverage.passed_pairs(model, history.assignments)
  for assignment in history.assignments {
    if assignment.state is not :open { continue }
    if not assignment.is_up_to_date(model) { return false }
    setup = model.setup_of(assignment.setup)
    pairs = setup.pairs()
    is_useful = investigates(model, history, assignment.purpose, setup)
      or pairs.any(pair => not seen.has(pair))
    if not space.allows(setup) or not is_useful { return false }
    seen.extend(pairs)
  }

  history.assignments.count(assignment => assignment.state is :open) <= size
}

// A retest has all of a failed setup's values, and a variation has some but not all.
fn investigates(model: Model, history: History, purpose: Purpose, setup: Setup) -> Bool {
  match purpose {
    :cover => false
    :retest(number) =>
      failed_setup(model, history, number) is some(failed) and setup.includes(failed)
    :variation(number) => failed_setup(model, history, number) is some(failed)
      and not setup.includes(failed)
      and failed.choices().any(choice => setup.has(choice))
  }
}

fn failed_setup(model: Model, history: History, number: Int) -> Setup? {
  if not 1 <= number <= history.assignments.size { return none }
  assignment = history.assignments[number - 1]
  if assignment.state is :failed { model.setup_of(assignment.setup) } else { none }
}
