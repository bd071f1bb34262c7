// The last check of a day's sheet, or of one more assignment for it. It looks only at what will be
// saved, so it holds whatever the planner's heuristics do.
import ./coverage
import ./history { Assignment, History }
import ./model { Model }
import ./setups { Choice, Pair, Rule }

// Whether the names in an assignment meet all of a rule's conditions.
spec fn breaks(model: Model, assignment: Assignment, rule: Rule) -> Bool {
  every condition in rule.conditions {
    any value in condition.values {
      model.is_named_in(Choice { factor: condition.factor, value }, assignment.setup)
    }
  }
}

// Whether it names one of today's values for each factor and nothing else, with no change since.
spec fn is_whole(model: Model, assignment: Assignment) -> Bool {
  assignment.setup.size == model.factors.size and every factor in 0..model.factors.size {
    any value: Size { assignment.counts_for(model, Choice { factor, value }) }
  }
}

spec fn can_be_run(model: Model, assignment: Assignment) -> Bool {
  is_whole(model, assignment)
    and (every rule in model.forbidden { not breaks(model, assignment, rule) })
    and (every rule in model.unavailable { not breaks(model, assignment, rule) })
}

// Whether any of these assignments is open and has both values.
pub spec fn is_planned(model: Model, assignments: [Assignment], pair: Pair) -> Bool {
  any assignment in assignments {
    assignment.state is :open
      and model.is_named_in(pair.first, assignment.setup)
      and model.is_named_in(pair.second, assignment.setup)
  }
}

spec fn shares_a_value(model: Model, assignment: Assignment, failure: Assignment) -> Bool {
  any choice: Choice {
    model.is_named_in(choice, failure.setup) and model.is_named_in(choice, assignment.setup)
  }
}

spec fn drops_a_value(model: Model, assignment: Assignment, failure: Assignment) -> Bool {
  any choice: Choice {
    model.is_named_in(choice, failure.setup) and not model.is_named_in(choice, assignment.setup)
  }
}

// A retest has all of a failure's values that are still listed, and a variation has some but not
// all.
spec fn follows_up(model: Model, history: History, number: Int, assignment: Assignment) -> Bool {
  if not 1 <= number <= history.assignments.size { return false }
  failure = history.assignments[number - 1]
  failure.state is :failed
    and shares_a_value(model, assignment, failure)
    and drops_a_value(model, assignment, failure) == (assignment.purpose is :variation(_))
}

// A setup for coverage needs a pair that hasn't passed, and isn't higher up the sheet.
spec fn serves_purpose(
  model: Model,
  history: History,
  above: [Assignment],
  assignment: Assignment,
) -> Bool {
  match assignment.purpose {
    :cover => any pair: Pair {
      pair.first.factor < pair.second.factor
        and model.is_named_in(pair.first, assignment.setup)
        and model.is_named_in(pair.second, assignment.setup)
        and not coverage.has_passed(model, history.assignments, pair)
        and not is_planned(model, above, pair)
    }
    :retest(number) | :variation(number) => follows_up(model, history, number, assignment)
  }
}

spec fn is_repeat(above: [Assignment], assignment: Assignment) -> Bool {
  any other in above { other.state is :open and other.setup == assignment.setup }
}

spec fn belongs(
  model: Model,
  history: History,
  above: [Assignment],
  assignment: Assignment,
) -> Bool {
  can_be_run(model, assignment)
    and not is_repeat(above, assignment)
    and serves_purpose(model, history, above, assignment)
}

// Whether there are at most `size` open assignments, each of which can be run, isn't a repeat, and
// does what its purpose says.
pub spec fn keeps_the_rules(model: Model, history: History, size: Size) -> Bool {
  history.open_count() <= size and every at, assignment in history.assignments {
    assignment.state is not :open or belongs(model, history, history.assignments[..at], assignment)
  }
}

pub fn is_sound(model: Model, history: History, size: Size) -> Bool {
  claim result == keeps_the_rules(model, history, size)

  var seen = coverage.passed_pairs(model, history.assignments)
  for at, assignment in history.assignments {
    invariant every pair: Pair {
      seen.has(pair)
        == (pair.first.factor < pair.second.factor
          and (coverage.has_passed(model, history.assignments, pair)
            or is_planned(model, history.assignments[..at], pair)))
    }

    invariant every index in 0..at {
      done = history.assignments[index]
      done.state is not :open or belongs(model, history, history.assignments[..index], done)
    }

    if assignment.state is not :open { continue }
    setup = model.setup_of(assignment.setup)
    pairs = setup.pairs()
    is_useful = match assignment.purpose {
      :cover => pairs.any(pair => not seen.has(pair))
      :retest(number) | :variation(number) => investigates(model, history, number, assignment)
    }

    is_new = not history.assignments[..at].any(
      other => other.state is :open and other.setup == assignment.setup
    )
    if not is_runnable(model, assignment) or not is_new or not is_useful { return false }
    seen.extend(pairs)
  }

  history.assignments.count(assignment => assignment.state is :open) <= size
}

// Whether one more assignment can be run, differs from each open one, and does what its purpose
// says.
pub spec fn may_join(model: Model, history: History, assignment: Assignment) -> Bool {
  can_be_run(model, assignment)
    and (every other in history.assignments {
      other.state is not :open or drops_a_value(model, other, assignment)
    })
    and match assignment.purpose {
      :cover => has_new_pair(model, history, assignment)
      :retest(number) | :variation(number) => follows_up(model, history, number, assignment)
    }
}

// The open assignments may have gone out of date since the last plan. Only those that can still be
// run speak for their pairs.
spec fn has_new_pair(model: Model, history: History, assignment: Assignment) -> Bool {
  any pair: Pair {
    pair.first.factor < pair.second.factor
      and model.is_named_in(pair.first, assignment.setup)
      and model.is_named_in(pair.second, assignment.setup)
      and not coverage.has_passed(model, history.assignments, pair)
      and not is_spoken_for(model, history.assignments, pair)
  }
}

spec fn is_spoken_for(model: Model, assignments: [Assignment], pair: Pair) -> Bool {
  any assignment in assignments {
    assignment.state is :open
      and can_be_run(model, assignment)
      and model.is_named_in(pair.first, assignment.setup)
      and model.is_named_in(pair.second, assignment.setup)
  }
}

pub type Flaw =
  | out_of_date
  | forbidden
  | unavailable
  | repeats(number: Int)
  | adds_no_pair
  | not_a_retest(failure: Int)
  | not_a_variation(failure: Int)

// Returns what keeps one more assignment off the sheet, if anything does.
pub fn flaw_in(model: Model, history: History, assignment: Assignment) -> Flaw? {
  claim (result is none) == may_join(model, history, assignment)

  if not assignment.is_up_to_date(model) { return :out_of_date }
  if not model.possible().allows(model.setup_of(assignment.setup)) { return :forbidden }
  if not is_runnable(model, assignment) { return :unavailable }
  twin = history.assignments.find_where(
    other => other.state is :open and has_values_of(model, other, assignment)
  )
  if twin is some(index) { return :repeats(index + 1) }

  match assignment.purpose {
    :cover if not adds_a_pair(model, history, assignment) => :adds_no_pair
    :retest(number) if not investigates(model, history, number, assignment) => :not_a_retest(number)
    :variation(number) if not investigates(model, history, number, assignment) =>
      :not_a_variation(number)
    else => none
  }
}

fn adds_a_pair(model: Model, history: History, assignment: Assignment) -> Bool {
  claim result == has_new_pair(model, history, assignment)

  var seen = coverage.passed_pairs(model, history.assignments)
  for at, other in history.assignments {
    invariant every pair: Pair {
      seen.has(pair)
        == (pair.first.factor < pair.second.factor
          and (coverage.has_passed(model, history.assignments, pair)
            or is_spoken_for(model, history.assignments[..at], pair)))
    }

    if other.state is :open and is_runnable(model, other) {
      seen.extend(model.setup_of(other.setup).pairs())
    }
  }

  model.setup_of(assignment.setup).pairs().any(pair => not seen.has(pair))
}

fn has_values_of(model: Model, other: Assignment, assignment: Assignment) -> Bool {
  claim result == not drops_a_value(model, other, assignment)

  setup = model.setup_of(other.setup)
  model.setup_of(assignment.setup).choices().all(choice => setup.has(choice))
}

fn is_runnable(model: Model, assignment: Assignment) -> Bool {
  claim result == can_be_run(model, assignment)

  assignment.is_up_to_date(model) and model.runnable().allows(model.setup_of(assignment.setup))
}

fn investigates(model: Model, history: History, number: Int, assignment: Assignment) -> Bool {
  claim result == follows_up(model, history, number, assignment)

  if not 1 <= number <= history.assignments.size { return false }
  failure = history.assignments[number - 1]
  failed = model.setup_of(failure.setup).choices()
  setup = model.setup_of(assignment.setup)
  failure.state is :failed
    and failed.any(choice => setup.has(choice))
    and failed.any(choice => not setup.has(choice)) == (assignment.purpose is :variation(_))
}
