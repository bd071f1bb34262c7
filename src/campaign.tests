// Runs generated campaigns beside the plain model. Those that don't use it are in simulations/.
import ./coverage
import ./helpers { march }
import ./history { History }
import ./plain {
  FactorIndex, Fault, Lifetimes, SheetSize, Step, SwapValues, World, factor_names, pairs_in,
}
import ./survey { Survey }

type Steps = List<Step> where it.size <= 30

test "a campaign agrees with the plain model at each step" (steps: Steps) {
  set_time_limit(120s)
  var world = World {}, history = History {}
  for step in steps {
    world.apply(edit history, step)
    expect history.assignments.map(row => row.state) == world.runs.map(run => run.state)
    expect history.assignments.map(row => row.date)
      == world.runs.map(run => run.day.map(day => march(day)))

    missing = world.missing_pairs()
    survey = Survey.of(world.model(), history)
    expect survey.covered.size == world.possible_pairs().size - missing.size
    expect missing == Set.of(
      survey.gaps.map(
        (pair, _) => (
          "{factor_names[pair.first.factor]}={pair.first.value}",
          "{factor_names[pair.second.factor]}={pair.second.value}",
        )
      )
    )
  }
}

type Days = List<(SheetSize, u64, FactorIndex)> where it.size <= 6

test "days that each end with a change agree with the plain model" (days: Days) {
  set_time_limit(120s)
  var world = World {}, history = History {}
  for (size, outcomes, factor) in days {
    world.apply(edit history, :day(size, outcomes))
    world.apply(edit history, :change_factor(factor))
  }
}

fn has_fault(setup: [Text], fault: Fault) -> Bool { fault.all(value => setup.has(value.name())) }

// Gives each open assignment the outcome that this fault leads to.
fn World.run_sheet(edit self, edit history: History, fault: Fault) {
  for number in history.open_numbers() {
    fails_here = has_fault(@runs[number - 1].setup, fault)
    @record(edit history, number - 1, if fails_here { :failed } else { :passed })
  }
}

// Returns the pairs that can pass despite this fault.
fn World.pairs_without(self, fault: Fault) -> Set<(Text, Text)> {
  working = @allowed_setups().filter(setup => not has_fault(setup, fault))
  Set.of(working.flat_map(setup => pairs_in(setup)))
}

test "with one fault, planning ends when just the pairs that need it are missing" (
  fault: Fault,
  size: SheetSize,
) {
  set_time_limit(120s)
  var world = World {}, history = History {}
  loop {
    world.now += 1
    world.plan(edit history, size)
    if history.open_numbers().is_empty() { break }
    expect history.assignments.size <= 50
    world.run_sheet(edit history, fault)
  }

  expect world.pairs_that(:passed) == world.pairs_without(fault)
}

type Swaps = List<(u8, SwapValues)> where 1 <= it.size <= 4

test "swaps on the first days' sheets don't mislead the hunt for a fault" (
  fault: Fault,
  size: SheetSize,
  swaps: Swaps,
) {
  set_time_limit(120s)
  var world = World {}, history = History {}, tried_count = 0
  loop {
    world.apply(edit history, :plan(size))
    if history.open_numbers().is_empty() { break }
    if tried_count < 25 {
      for (position, given) in swaps { world.apply(edit history, :swap(position, given)) }
    }

    tried_count += history.open_numbers().size
    world.run_sheet(edit history, fault)
    expect tried_count <= 25 + 50  // The test above allows 50 with no swaps.
    expect coverage.measure(world.model(), history).missing.size == world.missing_pairs().size
  }

  expect world.pairs_that(:passed) == world.pairs_without(fault)
}

test "whatever has happened since a plan, just the swaps that keep the rules are made" (
  steps: Steps,
  swaps: Swaps,
) {
  set_time_limit(120s)
  var world = World {}, history = History {}
  for step in [Step.day(4, 1), :plan(8)] + steps {
    world.apply(edit history, step)
    for (position, given) in swaps { world.apply(edit history, :swap(position, given)) }
  }
}

test "after any campaign, planning again withdraws nothing that a plan and its swaps put there" (
  days: Days,
  steps: Steps,
  size: SheetSize,
  swaps: Swaps,
) {
  set_time_limit(120s)
  var world = World {}, history = History {}
  for (day_size, outcomes, _) in days { world.apply(edit history, :day(day_size, outcomes)) }
  for step in steps + [Step.plan(size)] { world.apply(edit history, step) }
  for (position, given) in swaps { world.apply(edit history, :swap(position, given)) }
  open = history.open_numbers()
  world.apply(edit history, :plan(size))
  expect history.open_numbers().first_items(open.size) == open
}

test "a campaign that starts with lifetimes has exact counts on the days before and after it" (
  lifetimes: Lifetimes,
  steps: Steps,
) {
  set_time_limit(120s)
  var world = World { lifetimes }, history = History {}
  world.apply(edit history, :day(4, 0))
  for step in steps { world.apply(edit history, step) }
  for today in world.today - 5..=world.today + 5 {
    then = World { ..world, today }
    measured = coverage.measure(then.model(), history)
    expect measured.missing.size == then.missing_pairs().size
    expect measured.covered.size + measured.missing.size == then.possible_pairs().size
  }
}
