// Follows a team for weeks on end, to see that each kind of work gets done.
import ./team { Team, blocked_if, example_team, failed_if }
import ./blockages
import ./helpers { assignment, history_of }
import ./history { State }
import ./model { Target }
import ./plain { FactorIndex, Fault, FewDays, SheetSize, Value, World, factor_names }
import ./search
import ./setups { Choice, Setup }

import ./trials { trials_of }

test "a fault that creeps into the example on day 5 is pinned down, and then avoided" {
  set_time_limit(120s)
  has_lifetime = each(true, false)
  var team = example_team(if has_lifetime { "expire: 7 days for checkout" } else { "" })
  fault = team.values("device=Redmi 12, theme=Dark")
  for day in 1..=90 {
    team.run_day(20, setup => failed_if(day >= 5 and setup.includes(fault)))
    if not has_lifetime and day % 7 == 0 { team.change("checkout") }
  }

  // From day 1, it takes 355 setups, of which 19 fail.
  expect team.suspects() == [fault]
  expect team.history.assignments.size <= 400 and team.count(:failed) <= 40
}

// Returns the setup with just these values. Of two for one factor, the later counts.
fn part_with(values: [Value]) -> Setup {
  var setup = Setup.blank(4)
  for value in values {
    setup = setup.with_choice(Choice { factor: value.factor, value: value.digit })
  }

  setup
}

type StartDay = Int where 1 <= it <= 15

// What calls for tests again and again.
type Upkeep = lifetime(FewDays, FactorIndex) | change(every_days: FewDays, FactorIndex)

fn Team.keep_up(edit self, upkeep: Upkeep) {
  match upkeep {
    :lifetime(days, factor) =>
      @model.limit_lifetimes([Target { factor: factor_names[factor] }], days)
    :change(days, factor) => if @day % days == 0 { @change(factor_names[factor]) }
  }
}

test "one steady fault is narrowed down to its own values, whenever it begins" (
  values: Fault,
  start: StartDay,
  upkeep: Upkeep,
  size: SheetSize,
) {
  set_time_limit(120s)
  var team = Team(World {}.factors_text())
  fault = part_with(values)
  for day in 1..start + 30 {
    team.run_day(size, setup => failed_if(day >= start and setup.includes(fault)))
    team.keep_up(upkeep)
  }

  // The releases end, and the team catches up.
  team.model.lifetimes.clear()
  limit = team.history.assignments.size + 2000
  team.run_until_done(20, limit, setup => failed_if(setup.includes(fault)))
  expect team.count(:failed) == 0 or team.suspects() == [fault]
}

const two_of_each = """
  factor device: Pixel, Redmi
  factor language: English, Hindi
  factor payment: UPI, Card

  """

test "a retest that fails after each day's change doesn't take good pairs down with it" {
  changed = each("payment", "device", "language=Hindi")
  var team = Team(two_of_each)
  fault = team.values("device=Redmi, language=Hindi")
  for _ in 0..60 {
    team.run_day(20, setup => failed_if(setup.includes(fault)))
    team.change(changed)
  }

  for payment in ["UPI", "Card"] {
    if changed != "language=Hindi" {
      expect team.longest_wait("device=Redmi, payment={payment}") <= 4
    }

    if changed != "device" {
      expect team.longest_wait("language=Hindi, payment={payment}") <= 4
    }
  }
}

type Faults = List<Fault> where 1 <= it.size <= 2
type Blocks = List<(Value, Value)> where it.size <= 2
type Upkeeps = List<Upkeep> where 1 <= it.size <= 2

// The outcome of a setup, where these combinations fail or are blocked.
fn outcome_in(setup: Setup, failing: [Setup], blocked: [Setup]) -> State {
  if blocked.any(part => setup.includes(part)) { return :blocked }
  failed_if(failing.any(part => setup.includes(part)))
}

fn Team.all_setups(self) -> List<Setup> {
  var setups: List<Setup> = [Setup.blank(@model.factors.size)]
  for factor, listed in @model.factors {
    setups = setups.flat_map(start => {
      List.filled_by(listed.values.size, value => start.with_choice(Choice { factor, value }))
    })
  }

  setups
}

// What a team is up against. The blocks begin on day 2.
data Troubles { failing: List<Setup>, blocked: List<Setup>, upkeeps: List<Upkeep> }

// Goes on until each pair that can pass has been covered or has waited for a fix, which has to be
// within `day_limit` days. The first weeks don't count, since a pair may pass once before it gets
// into bad company.
fn Team.outlast(edit self, troubles: Troubles, size: Size, day_limit: Int) {
  Troubles { failing, blocked, upkeeps } = troubles
  working = @all_setups().filter(setup => outcome_in(setup, failing, blocked) is :passed)
  var unseen = Set.of(working.flat_map(setup => setup.pairs()))
  for day in 1..20 + day_limit {
    @start_day(size)
    gaps = @survey().gaps
    @record(setup => outcome_in(setup, failing, if day >= 2 { blocked } else { [] }))
    if day >= 20 {
      passed = @passed_pairs()
      unseen.retain(pair => {
        gaps.get(pair) is some(gap) and gap.reason is not :held and not passed.has(pair)
      })

      if unseen.is_empty() { break }
    }

    for upkeep in upkeeps { @keep_up(upkeep) }
  }

  expect unseen.is_empty()
}

test "whatever comes of other setups, a pair that can pass does, unless it waits for a fix" (
  faults: Faults,
  blocks: Blocks,
  upkeeps: Upkeeps,
  size: SheetSize,
) {
  set_time_limit(120s)
  var team = Team(World {}.factors_text())
  blocked = blocks.map(((one, other)) => part_with([one, other]))

  // Stuck pairs share a tenth of the sheets, by lot, and nearly every draw avoids the suspects. Two
  // faults can mislead those, and then no limit is safe.
  failing = faults.first_items(if blocks.is_empty() { 2 } else { 1 }).map(one => part_with(one))
  setup_limit = if blocks.is_empty() { 600 } else { 2000 }
  team.outlast(Troubles { failing, blocked, upkeeps }, size, setup_limit / size)
}

// Generated runs of the test above found these.
test "neither daily renewals nor likelier pairs keep a pair out of the draws" {
  (fails_with, blocks, expiring, size) = each<(Str, List<Text>, FactorIndex, Size)>(
    ("c=2, d=2", ["a=0, b=2"], 1, 7),
    ("b=0", ["a=0, b=1", "a=1, b=1"], 3, 1),
    ("a=1", ["a=0, b=1", "a=2, b=0"], 2, 1),
    ("a=1", ["a=0, c=1", "b=2"], 1, 1),
  )

  set_time_limit(120s)
  var team = Team(World {}.factors_text())
  failing: List<Setup> = [team.values(fails_with)]
  blocked = blocks.map(text => team.values(text))
  team.outlast(Troubles { failing, blocked, upkeeps: [:lifetime(1, expiring)] }, size, 2000 / size)
}

// With two values for each factor, a blocked variation has no other value to turn to.
test "whichever pair fails and whichever is blocked, the others go on passing" {
  set_time_limit(120s)
  var team = Team("factor a: 0, 1\nfactor b: 0, 1\nfactor c: 0, 1\nfactor d: 0, 1")
  pairs = search.possible_pairs(team.model.possible()).keys()
  parts = pairs.map(pair => Setup.blank(4).with_pair(pair))
  upkeep = each(Upkeep.lifetime(4, 1), Upkeep.change(3, 1))
  troubles = Troubles { failing: [each(parts)], blocked: [each(parts)], upkeeps: [upkeep] }
  team.outlast(troubles, 20, 60)
}

test "a team of two narrows down a fault, although each day's change calls for a retest" {
  set_time_limit(120s)
  var team = example_team()
  fault = team.values("device=Redmi 12, language=Urdu")
  for _ in 0..100 {
    team.run_day(2, setup => failed_if(setup.includes(fault)))
    team.change("checkout")
  }

  expect team.suspects() == [fault]
}

test "a variation that's always blocked doesn't keep its pairs from being renewed" {
  set_time_limit(120s)
  has_lifetime = each(true, false)
  lifetime = if has_lifetime { "expire: 7 days for language=Hindi" } else { "" }
  var team = Team("{two_of_each}factor theme: Light, Dark\n{lifetime}")
  fault = team.values("language=Hindi, theme=Dark")
  blocked: List<Setup> = [team.values("device=Redmi, payment=Card")]
  for day in 1..=365 {
    team.run_day(20, setup => outcome_in(setup, [fault], if day >= 2 { blocked } else { [] }))
    if not has_lifetime and day % 7 == 0 { team.change("language=Hindi") }
  }

  expect team.longest_wait("device=Redmi, language=Hindi") <= 14
  expect team.longest_wait("language=Hindi, payment=Card") <= 14
}

test "a value that was blocked is tried again, despite a swap or another plan each day" {
  set_time_limit(120s)
  (size, blocked_days, is_swapping) = each((9, 1, true), (5, 5, false))
  var team = example_team()
  slow = team.values("network=2G")
  for day in 1..=120 {
    team.start_day(Size(size))
    if is_swapping { team.swap_one(6) }
    team.record(setup => blocked_if(day <= blocked_days and setup.includes(slow)))

    if not is_swapping { team.plan(Size(size)) }
    team.change("checkout")
  }

  expect team.longest_wait("network=2G") <= 10
}

test "a team of one looks into its failures, despite another plan each day" {
  set_time_limit(120s)
  var team = example_team()
  fault = team.values("device=Redmi 12")
  for _ in 0..100 {
    team.plan(1)
    team.change("checkout")
    team.run_day(1, setup => failed_if(setup.includes(fault)))
  }

  // Some of the half goes to the pairs that a retest took down.
  expect team.was_run().count(row => row.purpose is not :cover) >= 20
  expect team.suspects() == [fault]
}

type Habit =
  | swap
  | plan_ahead             // A change then withdraws all of that sheet,
  | plan_ahead_in_part     // or just the setups with some values.
  | cut_down(SheetSize)    // The first plan has this many more places.
  | fall_short(SheetSize)  // So many are left over, until a change withdraws them.

test "each kind of work gets its share of the tests that are run, whatever is withdrawn" (
  habit: Habit,
  size: SheetSize,
) {
  set_time_limit(120s)

  // There's more of each kind than fits: retests, pairs with a=0, and other pairs.
  ten = "0, 1, 2, 3, 4, 5, 6, 7, 8, 9"
  var team = Team("factor a: {ten}\nfactor b: {ten}\nfactor c: {ten}\nfactor d: {ten}")
  team.history = history_of([("0111", :blocked), ("0222", :blocked), ("0333", :blocked)])
  for number in 10..90 {
    team.history.assignments.push(assignment("1{number}1", :failed))
  }

  team.change("a=1")
  blocked = team.values("a=0")

  // The habit can't be known on the first day.
  var earlier_count = 0, risky_count = 0
  while team.day <= 1 or team.was_run().size < earlier_count + 60 {
    if team.day == 1 { earlier_count = team.was_run().size }
    team.start_day(size + (if habit is :cut_down(more) | :fall_short(more) { more } else { 0 }))
    if habit is :swap { team.swap_one(3) }
    if habit is :cut_down(_) { team.plan(size) }

    // Besides a=0, these may have a value that was beside it three times.
    named = blockages.often_blocked(trials_of(team.model, team.history))
    risky_count += team.history.open_numbers().first_items(size).count(number => {
      row = team.history.assignments[number - 1]
      setup = team.model.setup_of(row.setup)
      team.day > 1 and row.purpose is :cover and named.any(choice => setup.has(choice))
    })

    team.record_first(size, setup => blocked_if(setup.includes(blocked)))
    if habit is :plan_ahead | :plan_ahead_in_part { team.plan(size) }
    team.change(if habit is :plan_ahead_in_part { "a=0|1" } else { "d" })
  }

  run = team.was_run()[earlier_count..]
  expect run.count(row => row.purpose is not :cover) - run.size / 2 is 0 | 1
  expect risky_count - run.size / 10 is 0 | 1
}

test "a value that always fails takes no good pair down in the setups that it gets of its own" {
  var team = Team("factor a: 0, 1\nfactor b: 0, 1\nfactor c: 0, 1")
  fault = team.values(each("b=0", "b=1", "c=0", "c=1"))
  team.outlast(Troubles { failing: [fault], blocked: [], upkeeps: [:change(1, 0)] }, 20, 5)
}

test "a pair that two faults have put under suspicion still gets away from each of them" {
  var team = Team("factor a: 0, 1, 2\nfactor b: 0, 1\nfactor c: 0, 1\nfactor d: 0, 1, 2")
  failing: List<Setup> = [team.values("b=1, d=1"), team.values("a=1, d=1")]
  for day in 1..=80 {
    team.run_day(20, setup => outcome_in(setup, failing, []))
    team.change(if day % 7 == 0 { "d" } else { "d=1" })
  }

  expect team.longest_wait("a=0, d=1") <= 20
}

test "a good pair isn't lured back to changed suspects by their missing pair" {
  var team = Team("factor a: 0, 1\nfactor b: 0, 1, 2\nfactor c: 0, 1\nexpire: 2 days for b=1")
  fault = team.values("a=1, c=1")
  for _ in 0..80 {
    team.start_day(20)
    team.plan(3)
    team.record(setup => failed_if(setup.includes(fault)))
    team.change("c=1")
  }

  expect team.longest_wait("b=2, c=1") <= 20
}

test "the suspects' own setup doesn't always take the same pair down, on short days either" {
  var team = Team("factor a: 0, 1\nfactor b: 0, 1, 2\nfactor c: 0, 1")
  fault = team.values("a=0, b=0")
  for day in 1..=200 {
    team.start_day(20)
    team.record_first(3, setup => failed_if(setup.includes(fault)))
    if day % 2 == 0 { team.change("b") }
  }

  expect team.longest_wait("b=0, c=0") <= 40 and team.longest_wait("b=0, c=1") <= 40
}
