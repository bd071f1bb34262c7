// Follows a team for weeks on end, to see that each kind of work gets done.
import ./coverage
import ./factors_file
import ./helpers { march }
import ./history { Assignment, History, State }
import ./model { Model, Target }
import ./plain { FactorIndex, FewDays, SheetSize, Value, World, factor_names }
import ./planner
import ./setups { Choice, Setup }
import ./survey { Survey }

const shopping_app: [u8] = embed "../example/factors.txt"

data Team { model: Model, history: History = History {}, day: Int = 0 }

fn Team.new(factors: Str) -> Team { Team { model: factors_file.parse(factors) } }

fn example_team(more_lines: Str = "") -> Team { Team("{shopping_app.utf8_lossy()}{more_lines}") }

// Reads values such as "device=Redmi, theme=Dark".
fn Team.values(self, text: Str) -> Setup {
  var setup = Setup.blank(@model.factors.size)
  for name in text.split(',') {
    setup = setup.with_choice(factors_file.parse_choice(@model, name))
  }

  setup
}

fn Team.plan(edit self, size: Size) { planner.plan(@model, edit @history, size) }

fn Team.start_day(edit self, size: Size) {
  @day += 1
  @model.today = march(@day)
  @plan(size)
}

fn Team.record(edit self, outcome_of: fn(Setup) -> State) {
  for number in @history.open_numbers() {
    edit row = @history.assignments[number - 1]
    row.state = outcome_of(@model.setup_of(row.setup))
    row.date = @model.today
  }
}

fn Team.change(edit self, name: Str) {
  @history.note_change(factors_file.parse_change(@model, name))
}

fn Team.count(self, state: State) -> Int { @history.assignments.count(row => row.state == state) }

fn Team.suspects(self) -> List<Setup> {
  Survey.of(@model, @history).findings.map(finding => finding.suspects)
}

test "a fault that creeps into the example on day 5 is pinned down, and then avoided" {
  set_time_limit(120s)
  has_lifetime = each(true, false)
  var team = example_team(if has_lifetime { "expire: 7 days for checkout" } else { "" })
  fault = team.values("device=Redmi 12, theme=Dark")
  for day in 1..=90 {
    team.start_day(20)
    team.record(setup => if day >= 5 and setup.includes(fault) { :failed } else { :passed })
    if not has_lifetime and day % 7 == 0 { team.change("checkout") }
  }

  // From day 1, it takes 355 setups, of which 19 fail.
  expect team.suspects() == [fault]
  expect team.history.assignments.size <= 400 and team.count(:failed) <= 40
}

// Returns the setup with just these values. Of two for one factor, the later counts.
fn part_with(values: [Value]) -> Setup {
  var setup = Setup.blank(4)
  for value in values {
    setup = setup.with_choice(Choice { factor: value.factor, value: value.digit })
  }

  setup
}

type Fault = List<Value> where 1 <= it.size <= 3
type StartDay = Int where 1 <= it <= 15

// What calls for tests again and again.
type Upkeep = lifetime(FewDays, FactorIndex) | change(every_days: FewDays, FactorIndex)

fn Team.keep_up(edit self, upkeep: Upkeep) {
  match upkeep {
    :lifetime(days, factor) =>
      @model.limit_lifetimes([Target { factor: factor_names[factor] }], days)
    :change(days, factor) => if @day % days == 0 { @change(factor_names[factor]) }
  }
}

test "one steady fault is narrowed down to its own values, whenever it begins" (
  values: Fault,
  start: StartDay,
  upkeep: Upkeep,
  size: SheetSize,
) {
  set_time_limit(120s)
  var team = Team(World {}.factors_text())
  fault = part_with(values)
  for day in 1..start + 30 {
    team.start_day(size)
    team.record(setup => if day >= start and setup.includes(fault) { :failed } else { :passed })
    team.keep_up(upkeep)
  }

  // The releases end, and the team catches up.
  team.model.lifetimes.clear()
  for _ in 0..100 {
    team.start_day(20)
    if team.history.open_numbers().is_empty() { break }
    team.record(setup => if setup.includes(fault) { :failed } else { :passed })
  }

  expect team.count(:failed) == 0 or team.suspects() == [fault]
}

const two_of_each = """
  factor device: Pixel, Redmi
  factor language: English, Hindi
  factor payment: UPI, Card

  """

// Returns the most days that went by without these values passing together, up to today.
fn Team.longest_wait(self, values: Str) -> Int {
  part = @values(values)
  var longest = 0, last = march(0).day_number()
  for row in @history.assignments {
    if row.state is not :passed or not @model.setup_of(row.setup).includes(part) { continue }
    day = row.date?.day_number() else panic("each outcome is dated")
    longest = max(longest, day - last)
    last = day
  }

  max(longest, @model.today.day_number() - last)
}

test "a retest that fails after each day's change doesn't take good pairs down with it" {
  changed = each("payment", "device", "language=Hindi")
  var team = Team(two_of_each)
  fault = team.values("device=Redmi, language=Hindi")
  for _ in 0..60 {
    team.start_day(20)
    team.record(setup => if setup.includes(fault) { :failed } else { :passed })
    team.change(changed)
  }

  for payment in ["UPI", "Card"] {
    if changed != "language=Hindi" {
      expect team.longest_wait("device=Redmi, payment={payment}") <= 4
    }

    if changed != "device" {
      expect team.longest_wait("language=Hindi, payment={payment}") <= 4
    }
  }
}

type Faults = List<Fault> where 1 <= it.size <= 2
type Upkeeps = List<Upkeep> where 1 <= it.size <= 2

fn all_setups() -> List<Setup> {
  List.filled_by(81, number => Setup { values: [1, 3, 9, 27].map(unit => Size(number / unit % 3)) })
}

test "whatever comes of other setups, a pair that can pass does, unless it waits for a fix" (
  faults: Faults,
  upkeeps: Upkeeps,
  size: SheetSize,
) {
  set_time_limit(120s)
  var team = Team(World {}.factors_text())
  failing = faults.map(values => part_with(values))
  working = all_setups().filter(setup => not failing.any(part => setup.includes(part)))

  // The first weeks don't count, since a pair may pass once before it gets into bad company.
  var unseen = Set.of(working.flat_map(setup => setup.pairs()))
  while team.day < 20 or not unseen.is_empty() {
    expect team.day < 20 + 600 / size
    team.start_day(size)
    gaps = Survey.of(team.model, team.history).gaps
    team.record(setup => if working.has(setup) { :passed } else { :failed })
    if team.day >= 20 {
      passed = coverage.passed_pairs(team.model, team.history.assignments)
      unseen.retain(pair => {
        gaps.get(pair) is some(gap) and gap.reason is not :held and not passed.has(pair)
      })
    }

    for upkeep in upkeeps { team.keep_up(upkeep) }
  }
}

test "a team of two narrows down a fault, although each day's change calls for a retest" {
  set_time_limit(120s)
  var team = example_team()
  fault = team.values("device=Redmi 12, language=Urdu")
  for _ in 0..100 {
    team.start_day(2)
    team.record(setup => if setup.includes(fault) { :failed } else { :passed })
    team.change("checkout")
  }

  expect team.suspects() == [fault]
}

test "a variation that's always blocked doesn't keep its pairs from being renewed" {
  set_time_limit(120s)
  has_lifetime = each(true, false)
  lifetime = if has_lifetime { "expire: 7 days for language=Hindi" } else { "" }
  var team = Team("{two_of_each}factor theme: Light, Dark\n{lifetime}")
  fault = team.values("language=Hindi, theme=Dark")
  block = team.values("device=Redmi, payment=Card")
  for day in 1..=365 {
    team.start_day(20)
    team.record(setup => if day >= 2 and setup.includes(block) {
      :blocked
    } else if setup.includes(fault) {
      :failed
    } else {
      :passed
    })

    if not has_lifetime and day % 7 == 0 { team.change("language=Hindi") }
  }

  expect team.longest_wait("device=Redmi, language=Hindi") <= 14
  expect team.longest_wait("language=Hindi, payment=Card") <= 14
}
