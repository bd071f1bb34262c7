// The last check of a day's sheet. It looks only at the history as it will be saved, so it holds
// whatever the planner's heuristics do.
import ./coverage
import ./history { History }
import ./model { Model }

// Returns whether there are at most `size` open assignments, each of which can be run, and has a
// pair that hasn't passed and isn't in an open assignment before it.
pub fn is_sound(model: Model, history: History, size: Size) -> Bool {
  space = model.runnable()
  var seen = coverage.passed_pairs(model, history.assignments)
  for assignment in history.assignments {
    if assignment.state is not :open { continue }
    setup = assignment.unchanged_part(model)
    pairs = setup.pairs()
    if not space.allows(setup) or pairs.all(pair => seen.has(pair)) { return false }
    seen.extend(pairs)
  }

  history.assignments.count(assignment => assignment.state is :open) <= size
}
