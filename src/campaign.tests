// Runs generated campaigns beside the plain model.
import ./history { History }
import ./plain { SheetSize, Step, Value, World, factor_names, pairs_in }
import ./survey { Survey }

type Steps = List<Step> where it.size <= 30

test "a campaign agrees with the plain model at each step" (steps: Steps) {
  set_time_limit(120s)
  var world = World {}, history = History {}
  for step in steps {
    world.apply(edit history, step)
    expect history.assignments.map(row => row.state) == world.runs.map(run => run.state)

    missing = world.missing_pairs()
    survey = Survey.of(world.model(), history)
    expect survey.covered_count == world.possible_pairs().size - missing.size
    expect missing == Set.of(
      survey.gaps.map(
        (pair, _) => (
          "{factor_names[pair.first.factor]}={pair.first.value}",
          "{factor_names[pair.second.factor]}={pair.second.value}",
        )
      )
    )
  }
}

type Fault = List<Value> where 1 <= it.size <= 3

test "with one fault, planning ends when just the pairs that need it are missing" (
  fault: Fault,
  size: SheetSize,
) {
  set_time_limit(120s)
  var world = World {}, history = History {}
  loop {
    world.now += 1
    world.plan(edit history, size)
    if history.open_numbers().is_empty() { break }
    expect history.assignments.size <= 50
    for number in history.open_numbers() {
      fails_here = fault.all(value => world.runs[number - 1].setup.has(value.name()))
      world.record(edit history, number - 1, if fails_here { :failed } else { :passed })
    }
  }

  working = world.allowed_setups().filter(setup => not fault.all(value => setup.has(value.name())))
  expect world.pairs_that(:passed) == Set.of(working.flat_map(setup => pairs_in(setup)))
}
