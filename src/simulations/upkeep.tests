// While changes and lifetimes call for tests again and again, each pair that can pass goes on
// passing, whatever comes of the other setups.
import ../helpers { cube, dated_history, digits_in, digits_of, march, two_of_each }
import ../history { State }
import ../plain { FactorIndex, Fault, Lifetimes, SheetSize, Value, World }
import ../search
import ../setups { Choice, Pair, Setup }
import ../team { Team, blocked_if, example_team, failed_if }
import ./troubles { Blocked, Upkeep, keep_up, part_with, rule_against }

test "every pair gets its turn, even if everything changes every day" {
  var team = Team { model: cube() }
  for _ in 0..27 {
    team.run_day(1, _ => :passed)
    team.change("a")
    team.change("b")
  }

  expect team.survey().gaps.all((_, gap) => gap.reason is :lapsed)
}

// Runs days until `count` more setups have been tried or nothing more is coming. Returns the pairs
// that were covered on any of those days.
fn Team.pairs_seen(edit self, size: Size, count: Int, outcome_of: fn(Setup) -> State) -> Set<Pair> {
  var seen = Set<Pair>()
  limit = @history.assignments.size + count
  for _ in 0..count {
    if @history.assignments.size >= limit { break }
    @run_day(size, outcome_of)
    seen.add_all(@passed_pairs())
  }

  seen
}

test "with more of the example expiring each day than can be tried, every pair gets its turn" {
  set_time_limit(120s)
  lifetime = each("1 day", "1 day for device, language", "2 days for checkout")
  var team = example_team("expire: {lifetime}")
  size = Size(each(1, 5, 20))
  seen = team.pairs_seen(size, 100, _ => :passed)
  expect seen == search.possible_pairs(team.model.runnable())
}

test "however short the lifetimes, each pair that can pass keeps being covered, despite a fault" (
  lifetimes: Lifetimes,
  fault: Fault,
  size: SheetSize,
) {
  set_time_limit(120s)
  var team = Team { model: World { lifetimes }.model() }
  broken = rule_against(fault)
  working = search.possible_pairs(team.model.possible().with_rules([broken]))
  for _ in 0..2 {
    seen = team.pairs_seen(size, 100, setup => failed_if(broken.excludes(setup)))
    expect working.difference(seen).is_empty()
  }
}

test "short lifetimes and blocked values together keep no pair that can pass from being covered" (
  lifetimes: Lifetimes,
  blocked: Blocked,
  size: SheetSize,
) {
  set_time_limit(120s)
  var team = Team { model: World { lifetimes }.model() }
  working = World { unavailable: blocked }.model().runnable()
  var unseen = search.possible_pairs(working)
  for _ in 0..100 {
    if unseen.is_empty() { break }
    seen = team.pairs_seen(size, 20, setup => blocked_if(not working.allows(setup)))
    unseen = unseen.difference(seen)
  }

  expect unseen.is_empty()
}

test "a retest that fails every day doesn't keep its other pairs from being covered" {
  size = Size(each(1, 2, 5, 20))
  var team = Team {
    model: cube("expire: 1 day"),
    history: dated_history([("000", :failed, 1)]),
    day: 1,
  }

  for _ in 2..80 {
    team.run_day(size, setup => failed_if(digits_in(setup).starts_with("00")))
  }

  lately = team.history.assignments.filter(row => row.date is some(date) and date >= march(50))
  passed = lately.filter(row => row.state is :passed).map(row => digits_of(row))
  expect passed.any(digits => digits is "010" | "020")
    and passed.any(digits => digits is "100" | "200")
  expect lately.any(row => row.purpose == :retest(1))
}

test "a retest that fails after each day's change doesn't take good pairs down with it" {
  changed = each("payment", "device", "language=Hindi")
  var team = Team(two_of_each)
  fault = team.values("device=Redmi, language=Hindi")
  for _ in 0..60 {
    team.run_day(20, setup => failed_if(setup.includes(fault)))
    team.change(changed)
  }

  for payment in ["UPI", "Card"] {
    if changed != "language=Hindi" {
      expect team.longest_wait("device=Redmi, payment={payment}") <= 4
    }

    if changed != "device" {
      expect team.longest_wait("language=Hindi, payment={payment}") <= 4
    }
  }
}

type Faults = List<Fault> where 1 <= it.size <= 2

type Blocks = List<(Value, Value)> where it.size <= 2

type Upkeeps = List<Upkeep> where 1 <= it.size <= 2

// The outcome of a setup, where these combinations fail or are blocked.
fn outcome_in(setup: Setup, failing: [Setup], blocked: [Setup]) -> State {
  if blocked.any(part => setup.includes(part)) { return :blocked }
  failed_if(failing.any(part => setup.includes(part)))
}

fn Team.all_setups(self) -> List<Setup> {
  var setups: List<Setup> = [Setup.blank(@model.factors.size)]
  for factor, listed in @model.factors {
    setups = setups.flat_map(start => {
      List.filled_by(listed.values.size, value => start.with_choice(Choice { factor, value }))
    })
  }

  setups
}

// What a team is up against. The blocks begin on day 2.
data Troubles { failing: List<Setup>, blocked: List<Setup>, upkeeps: List<Upkeep> }

// Goes on until each pair that can pass has been covered or has waited for a fix, which has to be
// within `day_limit` days. The first weeks don't count, since a pair may pass once before it gets
// into bad company.
fn Team.outlast(edit self, troubles: Troubles, size: Size, day_limit: Int) {
  Troubles { failing, blocked, upkeeps } = troubles
  working = @all_setups().filter(setup => outcome_in(setup, failing, blocked) is :passed)
  var unseen = Set.of(working.flat_map(setup => setup.pairs()))
  for day in 1..20 + day_limit {
    @start_day(size)
    gaps = @survey().gaps
    @record(setup => outcome_in(setup, failing, if day >= 2 { blocked } else { [] }))
    if day >= 20 {
      passed = @passed_pairs()
      unseen.retain(pair => {
        gaps.get(pair) is some(gap) and gap.reason is not :held and not passed.has(pair)
      })

      if unseen.is_empty() { break }
    }

    for upkeep in upkeeps { keep_up(edit self, upkeep) }
  }

  expect unseen.is_empty()
}

test "whatever comes of other setups, a pair that can pass does, unless it waits for a fix" (
  faults: Faults,
  blocks: Blocks,
  upkeeps: Upkeeps,
  size: SheetSize,
) {
  set_time_limit(120s)
  var team = Team(World {}.factors_text())
  blocked = blocks.map(((one, other)) => part_with([one, other]))

  // Stuck pairs share a tenth of the sheets, by lot, and nearly every draw avoids the suspects. Two
  // faults can mislead those, and then no limit is safe.
  failing = faults.first_items(if blocks.is_empty() { 2 } else { 1 }).map(one => part_with(one))
  setup_limit = if blocks.is_empty() { 600 } else { 2000 }
  team.outlast(Troubles { failing, blocked, upkeeps }, size, setup_limit / size)
}

// Generated runs of the test above found these.
test "neither daily renewals nor likelier pairs keep a pair out of the draws" {
  (fails_with, blocks, expiring, size) = each<(Str, List<Text>, FactorIndex, Size)>(
    ("c=2, d=2", ["a=0, b=2"], 1, 7),
    ("b=0", ["a=0, b=1", "a=1, b=1"], 3, 1),
    ("a=1", ["a=0, b=1", "a=2, b=0"], 2, 1),
    ("a=1", ["a=0, c=1", "b=2"], 1, 1),
  )

  set_time_limit(120s)
  var team = Team(World {}.factors_text())
  failing: List<Setup> = [team.values(fails_with)]
  blocked = blocks.map(text => team.values(text))
  team.outlast(Troubles { failing, blocked, upkeeps: [:lifetime(1, expiring)] }, size, 2000 / size)
}

// With two values for each factor, a blocked variation has no other value to turn to.
test "whichever pair fails and whichever is blocked, the others go on passing" {
  set_time_limit(120s)
  var team = Team("factor a: 0, 1\nfactor b: 0, 1\nfactor c: 0, 1\nfactor d: 0, 1")
  pairs = search.possible_pairs(team.model.possible()).keys()
  parts = pairs.map(pair => Setup.blank(4).with_pair(pair))
  upkeep = each(Upkeep.lifetime(4, 1), Upkeep.change(3, 1))
  troubles = Troubles { failing: [each(parts)], blocked: [each(parts)], upkeeps: [upkeep] }
  team.outlast(troubles, 20, 60)
}

test "a variation that's always blocked doesn't keep its pairs from being renewed" {
  set_time_limit(120s)
  has_lifetime = each(true, false)
  lifetime = if has_lifetime { "expire: 7 days for language=Hindi" } else { "" }
  var team = Team("{two_of_each}factor theme: Light, Dark\n{lifetime}")
  fault = team.values("language=Hindi, theme=Dark")
  blocked: List<Setup> = [team.values("device=Redmi, payment=Card")]
  for day in 1..=365 {
    team.run_day(20, setup => outcome_in(setup, [fault], if day >= 2 { blocked } else { [] }))
    if not has_lifetime and day % 7 == 0 { team.change("language=Hindi") }
  }

  expect team.longest_wait("device=Redmi, language=Hindi") <= 14
  expect team.longest_wait("language=Hindi, payment=Card") <= 14
}

test "a value that always fails takes no good pair down in the setups that it gets of its own" {
  var team = Team("factor a: 0, 1\nfactor b: 0, 1\nfactor c: 0, 1")
  fault = team.values(each("b=0", "b=1", "c=0", "c=1"))
  team.outlast(Troubles { failing: [fault], blocked: [], upkeeps: [:change(1, 0)] }, 20, 5)
}

test "a pair that two faults have put under suspicion still gets away from each of them" {
  var team = Team("factor a: 0, 1, 2\nfactor b: 0, 1\nfactor c: 0, 1\nfactor d: 0, 1, 2")
  failing: List<Setup> = [team.values("b=1, d=1"), team.values("a=1, d=1")]
  for day in 1..=80 {
    team.run_day(20, setup => outcome_in(setup, failing, []))
    team.change(if day % 7 == 0 { "d" } else { "d=1" })
  }

  expect team.longest_wait("a=0, d=1") <= 20
}

test "a good pair isn't lured back to changed suspects by their missing pair" {
  var team = Team("factor a: 0, 1\nfactor b: 0, 1, 2\nfactor c: 0, 1\nexpire: 2 days for b=1")
  fault = team.values("a=1, c=1")
  for _ in 0..80 {
    team.start_day(20)
    team.plan(3)
    team.record(setup => failed_if(setup.includes(fault)))
    team.change("c=1")
  }

  expect team.longest_wait("b=2, c=1") <= 20
}

test "the suspects' own setup doesn't always take the same pair down, on short days either" {
  var team = Team("factor a: 0, 1\nfactor b: 0, 1, 2\nfactor c: 0, 1")
  fault = team.values("a=0, b=0")
  for day in 1..=200 {
    team.start_day(20)
    team.record_first(3, setup => failed_if(setup.includes(fault)))
    if day % 2 == 0 { team.change("b") }
  }

  expect team.longest_wait("b=0, c=0") <= 40 and team.longest_wait("b=0, c=1") <= 40
}
