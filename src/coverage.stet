// Which pairs are covered. It's worked out from the history each time, so it can't be out of date.
import ./history { Assignment, History }
import ./model { Model }
import ./search
import ./setups { Pair }

pub data Coverage { covered: Set<Pair>, missing: Set<Pair> }

pub fn measure(model: Model, history: History) -> Coverage {
  possible = search.possible_pairs(model.possible())
  passed = passed_pairs(model, history.assignments)
  Coverage { covered: possible.intersection(passed), missing: possible.difference(passed) }
}

// Returns the pairs that have passed together, with neither value touched by a change since.
pub fn passed_pairs(model: Model, assignments: [Assignment]) -> Set<Pair> {
  var passed = Set<Pair>()
  for assignment in assignments {
    if assignment.state is :passed { passed.extend(assignment.unchanged_part(model).pairs()) }
  }

  passed
}
