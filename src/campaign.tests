// Runs generated campaigns beside the plain model.
import ./coverage
import ./factors_file
import ./history { History }
import ./plain { SheetSize, Step, Value, World, factor_names, pairs_in }
import ./planner
import ./search
import ./setups { Condition, Rule, Space }
import ./survey { Survey }

type Steps = List<Step> where it.size <= 30

test "a campaign agrees with the plain model at each step" (steps: Steps) {
  set_time_limit(120s)
  var world = World {}, history = History {}
  for step in steps {
    world.apply(edit history, step)
    expect history.assignments.map(row => row.state) == world.runs.map(run => run.state)

    missing = world.missing_pairs()
    survey = Survey.of(world.model(), history)
    expect survey.covered.size == world.possible_pairs().size - missing.size
    expect missing == Set.of(
      survey.gaps.map(
        (pair, _) => (
          "{factor_names[pair.first.factor]}={pair.first.value}",
          "{factor_names[pair.second.factor]}={pair.second.value}",
        )
      )
    )
  }
}

type Fault = List<Value> where 1 <= it.size <= 3

test "with one fault, planning ends when just the pairs that need it are missing" (
  fault: Fault,
  size: SheetSize,
) {
  set_time_limit(120s)
  var world = World {}, history = History {}
  loop {
    world.now += 1
    world.plan(edit history, size)
    if history.open_numbers().is_empty() { break }
    expect history.assignments.size <= 50
    for number in history.open_numbers() {
      fails_here = fault.all(value => world.runs[number - 1].setup.has(value.name()))
      world.record(edit history, number - 1, if fails_here { :failed } else { :passed })
    }
  }

  working = world.allowed_setups().filter(setup => not fault.all(value => setup.has(value.name())))
  expect world.pairs_that(:passed) == Set.of(working.flat_map(setup => pairs_in(setup)))
}

const shopping_app: [u8] = embed "../example/factors.txt"

// Returns a fault for each way to take the first few values of two factors.
fn wide_faults(space: Space) -> List<Rule> {
  var conditions = List<Condition>()
  for factor, value_count in space.value_counts {
    for count in 1..value_count {
      conditions.push(Condition { factor, values: List.filled_by(count, value => Size(value)) })
    }
  }

  conditions.flat_map(one => {
    conditions
      .filter(other => one.factor < other.factor)
      .map(other => Rule { conditions: [one, other] })
  })
}

test "however many values a fault takes in, planning ends, with the other pairs covered" {
  set_time_limit(120s)
  example = shopping_app.utf8_lossy()
  model = factors_file.parse(example)
  fault = each(wide_faults(model.possible()))
  var history = History {}
  loop {
    planner.plan(model, edit history, 20)
    if history.open_numbers().is_empty() { break }
    expect history.assignments.size <= 772  // A tenth of the setups that can be run.
    for edit row in history.assignments {
      if row.state is not :open { continue }
      row.state = if fault.excludes(model.setup_of(row.setup)) { :failed } else { :passed }
    }
  }

  // A pair may be given up on if it passes only with a value that the rules tie to others.
  untied = factors_file.parse("{example}unavailable: payment=Apple Pay, network=Offline")
  expect coverage.measure(model, history).covered
    .has_all(search.possible_pairs(untied.runnable().with_rules([fault])))
}
