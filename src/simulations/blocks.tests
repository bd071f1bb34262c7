// Blocked tests keep no other pair from being covered, and what was blocked is tried again.
import ../coverage
import ../helpers { cube, digits_in, history_of }
import ../history { History }
import ../plain { SheetSize, Value, World }
import ../search
import ../setups { Condition, Rule, Space }
import ../team { Team, blocked_if, example_team }
import ./troubles { Blocked, wide_faults }

test "a value that's always blocked doesn't hold up the others, and is still tried" {
  size = Size(each(1, 3, 10))
  var team = Team { model: cube("factor d: 0, 1, 2, 3, 4, 5") }
  while team.history.assignments.size < 60 {
    team.run_day(size, setup => blocked_if(digits_in(setup).starts_with("0")))
  }

  expect coverage.measure(team.model, team.history).missing.size == 3 + 3 + 6
  for _ in 0..10 { team.run_day(size, _ => :passed) }
  expect coverage.measure(team.model, team.history).missing.is_empty()
}

test "a variation that's always blocked doesn't keep its pairs from being covered" {
  size = Size(each(1, 2, 20))
  var team = Team { model: cube("forbid: a=2"), history: history_of([("000", :failed)]) }
  while team.history.assignments.size < 100 {
    team.run_day(size, setup => match digits_in(setup) {
      "000" => :failed
      "100" => :blocked
      else => :passed
    })
  }

  // All that's missing is b=0 with c=0, which only those two setups have.
  expect coverage.measure(team.model, team.history).missing.size == 1
}

test "with some payments or networks always blocked, the example's other pairs get covered" {
  set_time_limit(120s)
  size = Size(each(5, 20))
  blocked = each("payment=UPI|Cash|Apple Pay", "network=2G|Offline")
  working = example_team("unavailable: {blocked}").model.runnable()
  var team = example_team()
  while not coverage.measure(team.model, team.history).covered
      .has_all(search.possible_pairs(working)) {
    expect team.history.assignments.size < 200
    team.run_day(size, setup => blocked_if(not working.allows(setup)))
  }
}

// Runs days on which the `working` setups pass and the others are blocked, until each of their
// pairs is covered. That has to be within `limit` more setups.
fn Team.cover_all(edit self, size: Size, working: Space, limit: Int) {
  pairs = search.possible_pairs(working)
  earlier_count = @history.assignments.size
  for _ in 0..limit {
    if @passed_pairs().has_all(pairs) { break }
    if @history.assignments.size >= earlier_count + limit { break }
    @run_day(size, setup => blocked_if(not working.allows(setup)))
  }

  expect pairs.difference(@passed_pairs()).is_empty()
}

type Forbidden = List<(Value, Value)> where it.size <= 4

test "whichever values are always blocked, each pair that can do without them gets covered" (
  forbidden: Forbidden,
  blocked: Blocked,
  size: SheetSize,
) {
  set_time_limit(120s)
  var world = World {}, history = History {}
  for (one, other) in forbidden { world.apply(edit history, :forbid(one, other)) }
  working = World { ..world, unavailable: blocked }.model().runnable()
  var team = Team { model: world.model() }
  team.cover_all(size, working, 400)
}

test "a pair that the rules tie to a blocked value doesn't take the turns of the others" {
  // c=0 and d=1 both pass, but together they need b=0.
  rules = """
    factor d: 0, 1, 2
    forbid: b=2, c=0|2
    forbid: b=1, d=1
    forbid: b=1, c=1
    """

  var team = Team { model: cube(rules) }
  working = cube("{rules}\nunavailable: a=0|2, b=0, d=0").runnable()
  team.cover_all(1, working, 400)
}

test "if half of a factor's values break down at any time, the example's other pairs get covered" {
  set_time_limit(120s)
  var team = example_team()
  factors = team.model.factors
  factor = Size(each(0..factors.size))
  size = Size(each(3, 20))
  if each(false, true) {
    // Every value has passed, before a change.
    team.run_day(100, _ => :passed)
    for changed in factors { team.change(changed.name) }
  }

  values = List.filled_by(factors[factor].values.size / 2, value => Size(value))
  broken = Rule { conditions: [Condition { factor, values }] }
  team.cover_all(size, team.model.runnable().with_rules([broken]), 300)
}

test "if it's a combination of values that's blocked, the other pairs get covered too" {
  set_time_limit(120s)
  var team = Team { model: cube("factor d: 0, 1, 2") }
  blocked = each(wide_faults(team.model.possible()))
  team.cover_all(Size(each(1, 4, 20)), team.model.possible().with_rules([blocked]), 400)
}

test "a team of five goes back to an often blocked value, even with a change each day" {
  var team = Team {
    model: cube("factor d: 0, 1, 2, 3, 4, 5"),
    history: history_of([("0000", :blocked), ("0111", :blocked), ("0222", :blocked)]),
  }

  for _ in 0..10 {
    team.change("d")
    team.run_day(5, _ => :passed)
  }

  expect team.history.assignments.any(row => row.state is :passed and row.setup["a"] == "0")
}

test "a value that was blocked is tried again, despite a swap or another plan each day" {
  set_time_limit(120s)
  (size, blocked_days, is_swapping) = each((9, 1, true), (5, 5, false))
  var team = example_team()
  slow = team.values("network=2G")
  for day in 1..=120 {
    team.start_day(Size(size))
    if is_swapping { team.swap_one(6) }
    team.record(setup => blocked_if(day <= blocked_days and setup.includes(slow)))

    if not is_swapping { team.plan(Size(size)) }
    team.change("checkout")
  }

  expect team.longest_wait("network=2G") <= 10
}
