// Runs generated campaigns beside the plain model.
import ./team { Team, blocked_if, example_team, failed_if }
import ./coverage
import ./helpers { cube, march }
import ./history { History, State }
import ./plain {
  FactorIndex, Fault, FewDays, SheetSize, Step, SwapValues, Value, World, factor_names, pairs_in,
}
import ./search
import ./setups { Choice, Condition, Pair, Rule, Setup, Space }
import ./survey { Survey }

type Steps = List<Step> where it.size <= 30

test "a campaign agrees with the plain model at each step" (steps: Steps) {
  set_time_limit(120s)
  var world = World {}, history = History {}
  for step in steps {
    world.apply(edit history, step)
    expect history.assignments.map(row => row.state) == world.runs.map(run => run.state)
    expect history.assignments.map(row => row.date)
      == world.runs.map(run => run.day.map(day => march(day)))

    missing = world.missing_pairs()
    survey = Survey.of(world.model(), history)
    expect survey.covered.size == world.possible_pairs().size - missing.size
    expect missing == Set.of(
      survey.gaps.map(
        (pair, _) => (
          "{factor_names[pair.first.factor]}={pair.first.value}",
          "{factor_names[pair.second.factor]}={pair.second.value}",
        )
      )
    )
  }
}

type Days = List<(SheetSize, u64, FactorIndex)> where it.size <= 6

test "days that each end with a change agree with the plain model" (days: Days) {
  set_time_limit(120s)
  var world = World {}, history = History {}
  for (size, outcomes, factor) in days {
    world.apply(edit history, :day(size, outcomes))
    world.apply(edit history, :change_factor(factor))
  }
}

fn has_fault(setup: [Text], fault: Fault) -> Bool { fault.all(value => setup.has(value.name())) }

// Gives each open assignment the outcome that this fault leads to.
fn World.run_sheet(edit self, edit history: History, fault: Fault) {
  for number in history.open_numbers() {
    fails_here = has_fault(@runs[number - 1].setup, fault)
    @record(edit history, number - 1, if fails_here { :failed } else { :passed })
  }
}

// Returns the pairs that can pass despite this fault.
fn World.pairs_without(self, fault: Fault) -> Set<(Text, Text)> {
  working = @allowed_setups().filter(setup => not has_fault(setup, fault))
  Set.of(working.flat_map(setup => pairs_in(setup)))
}

test "with one fault, planning ends when just the pairs that need it are missing" (
  fault: Fault,
  size: SheetSize,
) {
  set_time_limit(120s)
  var world = World {}, history = History {}
  loop {
    world.now += 1
    world.plan(edit history, size)
    if history.open_numbers().is_empty() { break }
    expect history.assignments.size <= 50
    world.run_sheet(edit history, fault)
  }

  expect world.pairs_that(:passed) == world.pairs_without(fault)
}

type Swaps = List<(u8, SwapValues)> where 1 <= it.size <= 4

test "swaps on the first days' sheets don't mislead the hunt for a fault" (
  fault: Fault,
  size: SheetSize,
  swaps: Swaps,
) {
  set_time_limit(120s)
  var world = World {}, history = History {}, tried_count = 0
  loop {
    world.apply(edit history, :plan(size))
    if history.open_numbers().is_empty() { break }
    if tried_count < 25 {
      for (position, given) in swaps { world.apply(edit history, :swap(position, given)) }
    }

    tried_count += history.open_numbers().size
    world.run_sheet(edit history, fault)
    expect tried_count <= 25 + 50  // The test above allows 50 with no swaps.
    expect coverage.measure(world.model(), history).missing.size == world.missing_pairs().size
  }

  expect world.pairs_that(:passed) == world.pairs_without(fault)
}

test "whatever has happened since a plan, just the swaps that keep the rules are made" (
  steps: Steps,
  swaps: Swaps,
) {
  set_time_limit(120s)
  var world = World {}, history = History {}
  for step in [Step.day(4, 1), :plan(8)] + steps {
    world.apply(edit history, step)
    for (position, given) in swaps { world.apply(edit history, :swap(position, given)) }
  }
}

test "after any campaign, planning again withdraws nothing that a plan and its swaps put there" (
  days: Days,
  steps: Steps,
  size: SheetSize,
  swaps: Swaps,
) {
  set_time_limit(120s)
  var world = World {}, history = History {}
  for (day_size, outcomes, _) in days { world.apply(edit history, :day(day_size, outcomes)) }
  for step in steps + [Step.plan(size)] { world.apply(edit history, step) }
  for (position, given) in swaps { world.apply(edit history, :swap(position, given)) }
  open = history.open_numbers()
  world.apply(edit history, :plan(size))
  expect history.open_numbers().first_items(open.size) == open
}

// Returns a fault for each way to take the first few values of two factors.
fn wide_faults(space: Space) -> List<Rule> {
  var conditions = List<Condition>()
  for factor, value_count in space.value_counts {
    for count in 1..value_count {
      conditions.push(Condition { factor, values: List.filled_by(count, value => Size(value)) })
    }
  }

  conditions.flat_map(one => {
    conditions
      .filter(other => one.factor < other.factor)
      .map(other => Rule { conditions: [one, other] })
  })
}

test "however many values a fault takes in, planning ends, with the other pairs covered" {
  set_time_limit(120s)
  var team = example_team()
  fault = each(wide_faults(team.model.possible()))

  // The limit is a tenth of the setups that can be run.
  team.run_until_done(20, limit: 772, setup => failed_if(fault.excludes(setup)))

  // A pair may be given up on if it passes only with a value that the rules tie to others.
  untied = example_team("unavailable: payment=Apple Pay, network=Offline").model
  expect coverage.measure(team.model, team.history).covered
    .has_all(search.possible_pairs(untied.runnable().with_rules([fault])))
}

// Runs days on which the `working` setups pass and the others are blocked, until each of their
// pairs is covered. That has to be within `limit` more setups.
fn Team.cover_all(edit self, size: Size, working: Space, limit: Int) {
  pairs = search.possible_pairs(working)
  earlier_count = @history.assignments.size
  for _ in 0..limit {
    if @passed_pairs().has_all(pairs) { break }
    if @history.assignments.size >= earlier_count + limit { break }
    @run_day(size, setup => blocked_if(not working.allows(setup)))
  }

  expect pairs.difference(@passed_pairs()).is_empty()
}

type Forbidden = List<(Value, Value)> where it.size <= 4
type Blocked = List<Value> where it.size <= 5

test "whichever values are always blocked, each pair that can do without them gets covered" (
  forbidden: Forbidden,
  blocked: Blocked,
  size: SheetSize,
) {
  set_time_limit(120s)
  var world = World {}, history = History {}
  for (one, other) in forbidden { world.apply(edit history, :forbid(one, other)) }
  working = World { ..world, unavailable: blocked }.model().runnable()
  var team = Team { model: world.model() }
  team.cover_all(size, working, 400)
}

test "a pair that the rules tie to a blocked value doesn't take the turns of the others" {
  // c=0 and d=1 both pass, but together they need b=0.
  rules = """
    factor d: 0, 1, 2
    forbid: b=2, c=0|2
    forbid: b=1, d=1
    forbid: b=1, c=1
    """

  var team = Team { model: cube(rules) }
  working = cube("{rules}\nunavailable: a=0|2, b=0, d=0").runnable()
  team.cover_all(1, working, 400)
}

test "if half of a factor's values break down at any time, the example's other pairs get covered" {
  set_time_limit(120s)
  var team = example_team()
  factors = team.model.factors
  factor = Size(each(0..factors.size))
  size = Size(each(3, 20))
  if each(false, true) {
    // Every value has passed, before a change.
    team.run_day(100, _ => :passed)
    for changed in factors { team.change(changed.name) }
  }

  values = List.filled_by(factors[factor].values.size / 2, value => Size(value))
  broken = Rule { conditions: [Condition { factor, values }] }
  team.cover_all(size, team.model.runnable().with_rules([broken]), 300)
}

test "if it's a combination of values that's blocked, the other pairs get covered too" {
  set_time_limit(120s)
  var team = Team { model: cube("factor d: 0, 1, 2") }
  blocked = each(wide_faults(team.model.possible()))
  team.cover_all(Size(each(1, 4, 20)), team.model.possible().with_rules([blocked]), 400)
}

// Runs days until `count` more setups have been tried or nothing more is coming. Returns the pairs
// that were covered on any of those days.
fn Team.pairs_seen(edit self, size: Size, count: Int, outcome_of: fn(Setup) -> State) -> Set<Pair> {
  var seen = Set<Pair>()
  limit = @history.assignments.size + count
  for _ in 0..count {
    if @history.assignments.size >= limit { break }
    @run_day(size, outcome_of)
    seen.add_all(@passed_pairs())
  }

  seen
}

type Lifetimes = List<(FewDays, Value?)> where 1 <= it.size <= 4

fn rule_against(values: [Value]) -> Rule {
  Rule.against(values.map(value => Choice { factor: value.factor, value: value.digit }))
}

test "a campaign that starts with lifetimes has exact counts on the days before and after it" (
  lifetimes: Lifetimes,
  steps: Steps,
) {
  set_time_limit(120s)
  var world = World { lifetimes }, history = History {}
  world.apply(edit history, :day(4, 0))
  for step in steps { world.apply(edit history, step) }
  for today in world.today - 5..=world.today + 5 {
    then = World { ..world, today }
    measured = coverage.measure(then.model(), history)
    expect measured.missing.size == then.missing_pairs().size
    expect measured.covered.size + measured.missing.size == then.possible_pairs().size
  }
}

test "however short the lifetimes, each pair that can pass keeps being covered, despite a fault" (
  lifetimes: Lifetimes,
  fault: Fault,
  size: SheetSize,
) {
  set_time_limit(120s)
  var team = Team { model: World { lifetimes }.model() }
  broken = rule_against(fault)
  working = search.possible_pairs(team.model.possible().with_rules([broken]))
  for _ in 0..2 {
    seen = team.pairs_seen(size, 100, setup => failed_if(broken.excludes(setup)))
    expect working.difference(seen).is_empty()
  }
}

test "short lifetimes and blocked values together keep no pair that can pass from being covered" (
  lifetimes: Lifetimes,
  blocked: Blocked,
  size: SheetSize,
) {
  set_time_limit(120s)
  var team = Team { model: World { lifetimes }.model() }
  working = World { unavailable: blocked }.model().runnable()
  var unseen = search.possible_pairs(working)
  for _ in 0..100 {
    if unseen.is_empty() { break }
    seen = team.pairs_seen(size, 20, setup => blocked_if(not working.allows(setup)))
    unseen = unseen.difference(seen)
  }

  expect unseen.is_empty()
}

test "with more of the example expiring each day than can be tried, every pair gets its turn" {
  set_time_limit(120s)
  lifetime = each("1 day", "1 day for device, language", "2 days for checkout")
  var team = example_team("expire: {lifetime}")
  size = Size(each(1, 5, 20))
  seen = team.pairs_seen(size, 100, _ => :passed)
  expect seen == search.possible_pairs(team.model.runnable())
}
