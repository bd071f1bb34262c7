// The last check of a day's sheet. It looks only at the history as it will be saved, so it holds
// whatever the planner's heuristics do.
import ./coverage
import ./history { Assignment, History }
import ./model { Model }
import ./setups { Choice, Pair, Rule, Setup }

// Whether the names in an assignment meet all of a rule's conditions.
spec fn breaks(model: Model, assignment: Assignment, rule: Rule) -> Bool {
  every condition in rule.conditions {
    any value in condition.values {
      model.is_named_in(Choice { factor: condition.factor, value }, assignment.setup)
    }
  }
}

pub spec fn can_be_run(model: Model, assignment: Assignment) -> Bool {
  (every rule in model.forbidden { not breaks(model, assignment, rule) })
    and (every rule in model.unavailable { not breaks(model, assignment, rule) })
}

// Whether a pass would cover a new pair, or the assignment follows up a recorded failure.
pub spec fn is_worth_running(model: Model, history: History, assignment: Assignment) -> Bool {
  follows_failure = assignment.purpose is :retest(number) | :variation(number)
    and 1 <= number <= history.assignments.size
    and history.assignments[number - 1].state is :failed
  follows_failure or any pair: Pair {
    pair.first.factor < pair.second.factor
      and assignment.counts_for(model, pair.first)
      and assignment.counts_for(model, pair.second)
      and not coverage.has_passed(model, history.assignments, pair)
  }
}

// Returns whether there are at most `size` open assignments, each of which can be run, isn't a
// repeat, and does what its purpose says.
pub fn is_sound(model: Model, history: History, size: Size) -> Bool {
  claim if result {
    every assignment in history.assignments {
      if assignment.state is :open {
        can_be_run(model, assignment) and is_worth_running(model, history, assignment)
      }
    }
  }

  claim if result {
    history.assignments.count(assignment => assignment.state is :open) <= size
  }

  space = model.runnable()
  var seen = coverage.passed_pairs(model, history.assignments)
  for at, assignment in history.assignments {
    invariant every pair: Pair {
      if pair.first.factor < pair.second.factor
          and coverage.has_passed(model, history.assignments, pair) {
        seen.has(pair)
      }
    }

    invariant every done in history.assignments[..at] {
      if done.state is :open {
        can_be_run(model, done) and is_worth_running(model, history, done)
      }
    }

    if assignment.state is not :open { continue }
    if not assignment.is_up_to_date(model) { return false }
    if history.assignments[..at].any(
      other => other.state is :open and other.setup == assignment.setup
    ) {
      return false
    }

    setup = model.setup_of(assignment.setup)
    pairs = setup.pairs()
    is_useful = match assignment.purpose {
      :cover => pairs.any(pair => not seen.has(pair))
      :retest(number) =>
        related_failure(model, history, number, setup) is some(failed) and setup.includes(failed)
      :variation(number) => related_failure(model, history, number, setup) is some(failed)
        and not setup.includes(failed)
    }

    if not space.allows(setup) or not is_useful { return false }
    prove every choice: Choice { setup.has(choice) == assignment.counts_for(model, choice) }
    seen.extend(pairs)
  }

  history.assignments.count(assignment => assignment.state is :open) <= size
}

// Returns the setup of the assignment with this number, if it failed and shares a value with
// `setup`.
fn related_failure(model: Model, history: History, number: Int, setup: Setup) -> Setup? {
  if not 1 <= number <= history.assignments.size { return none }
  assignment = history.assignments[number - 1]
  if assignment.state is not :failed { return none }
  failed = model.setup_of(assignment.setup)
  if failed.choices().any(choice => setup.has(choice)) { failed } else { none }
}
