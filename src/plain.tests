// A plain model of the spec, which tries every setup and keeps a set of the pairs that have passed.
// Each step is taken in the program too, but the model's answers use none of the program's code.
import ./factors_file
import ./helpers { Digit, march }
import ./history { Assignment, Entry, History, Purpose, State }
import ./model { Model }
import ./planner
import ./swaps

pub const factor_names: List<Text> = ["a", "b", "c", "d"]

pub type FactorIndex = Size where it < 4
pub type SheetSize = Size where 1 <= it <= 12
pub type FewDays = Int where 1 <= it <= 4
pub type Outcome = passed | failed | blocked

pub data Value { factor: FactorIndex, digit: Digit }

pub fn Value.name(self) -> Text { "{factor_names[@factor]}={@digit}" }

// A setup fails if it has all of these.
pub type Fault = List<Value> where 1 <= it.size <= 3

pub type Lifetimes = List<(FewDays, Value?)> where 1 <= it.size <= 4
pub type SwapValues = List<Value> where 1 <= it.size <= 3

pub type Step =
  | plan(SheetSize)
  | day(SheetSize, outcomes: u64)
  | swap(position: u8, SwapValues)
  | amend(position: u8, Outcome)
  | change_value(Value)
  | change_factor(FactorIndex)
  | forbid(Value, Value)
  | lift_rule
  | toggle_equipment(Value)
  | toggle_last_factor
  | expire(FewDays, Value?)
  | lift_lifetime
  | wait(FewDays)
  | go_back(FewDays)
  | redate(position: u8, days_ago: FewDays)
  | lose_dates

// A setup is a list of names such as "a=0", and a pair is two of those.
pub fn pairs_in(setup: [Text]) -> List<(Text, Text)> {
  setup.flat_map(one => setup.filter(other => one < other).map(other => (one, other)))
}

pub data Run {
  setup: List<Text>,
  planned_at: Int,
  state: State,
  day: Int? = none,
  is_swapped: Bool = false,
}

pub data World {
  factor_count: Size = 4,
  forbidden: List<(Value, Value)> = [],
  unavailable: List<Value> = [],
  lifetimes: List<(FewDays, Value?)> = [],
  runs: List<Run> = [],
  changed_at: Map<Text, Int> = Map(),
  now: Int = 0,
  today: Int = 1,  // A day of March.
}

fn World.rules(self) -> List<(Value, Value)> {
  @forbidden.filter(((one, other)) => max(one.factor, other.factor) < @factor_count)
}

pub fn World.factors_text(self) -> Text {
  var lines: List<Text> = factor_names[..@factor_count].map(name => "factor {name}: 0, 1, 2")
  for (one, other) in @rules() { lines.push("forbid: {one.name()}, {other.name()}") }
  for value in @unavailable {
    if value.factor < @factor_count { lines.push("unavailable: {value.name()}") }
  }

  for (days, reach) in @lifetimes {
    match reach {
      none => lines.push("expire: {days} days")
      some(value) => if value.factor < @factor_count {
        lines.push("expire: {days} days for {value.name()}")
      }
    }
  }

  lines.join("\n")
}

pub fn World.model(self) -> Model {
  Model { ..factors_file.parse(@factors_text()), today: march(@today) }
}

pub fn World.allowed_setups(self) -> List<List<Text>> {
  var setups: List<List<Text>> = [[]]
  for name in factor_names[..@factor_count] {
    setups = setups.flat_map(start => ["0", "1", "2"].map(digit => start + ["{name}={digit}"]))
  }

  rules = @rules()
  setups.filter(
    setup => not rules.any(((one, other)) => setup.has(one.name()) and setup.has(other.name()))
  )
}

fn World.runnable_setups(self) -> List<List<Text>> {
  @allowed_setups().filter(setup => not @unavailable.any(value => setup.has(value.name())))
}

// A run may have a value of a factor that has since been removed.
pub fn World.listed_in(self, run: Run) -> List<Text> { copy run.setup.first_items(@factor_count) }

fn World.unchanged_in(self, run: Run) -> List<Text> {
  @listed_in(run).filter(name => (@changed_at.get(name) else 0) < run.planned_at)
}

// Returns whether the run has outlived the shortest lifetime that reaches any of these values.
fn World.is_too_old(self, run: Run, names: [Text]) -> Bool {
  reaching = @lifetimes.filter(((_, reach)) => reach is not some(value) or names.has(value.name()))
  shortest = reaching.map(((days, _)) => days).min() else return false
  run.day is not some(day) or @today > day + shortest - 1
}

// Only a pass stops counting with age.
pub fn World.pairs_that(self, state: State) -> Set<(Text, Text)> {
  Set.of(@runs.filter(run => run.state == state).flat_map(run => {
    pairs_in(@unchanged_in(run))
      .filter(((one, other)) => state is not :passed or not @is_too_old(run, [one, other]))
  }))
}

pub fn World.possible_pairs(self) -> Set<(Text, Text)> {
  Set.of(@allowed_setups().flat_map(setup => pairs_in(setup)))
}

pub fn World.missing_pairs(self) -> Set<(Text, Text)> {
  @possible_pairs().difference(@pairs_that(:passed))
}

// Returns the line that says when a pair is next lost, by trying each day to come.
pub fn World.next_to_expire(self) -> List<Text> {
  covered = @possible_pairs().intersection(@pairs_that(:passed))
  last_run = @runs.filter_map(run => run.day).max() else return []
  for day in @today..=last_run + 4 {
    lost = covered.difference(World { ..self, today: day }.pairs_that(:passed))
    if not lost.is_empty() {
      return ["Next to expire: {lost.size.with_noun("pair")} on {march(day)}."]
    }
  }

  []
}

// Returns why each missing pair is missing, and the number of its last outcome. The model knows
// nothing of suspects, so a pair that's waiting for a fix has just failed.
pub fn World.gaps(self) -> Map<(Text, Text), (Text, Int?)> {
  runnable = Set.of(@runnable_setups().flat_map(setup => pairs_in(setup)))
  Map.of(@missing_pairs().keys(), pair => {
    last = @runs.find_last_where(run => {
      run.state is :passed | :failed | :blocked and run.setup.has(pair.0) and run.setup.has(pair.1)
    })

    reason: Text = match last {
      _ if not runnable.has(pair) => "waiting for equipment"
      none => "not tried"
      some(at) if @runs[at].state is :blocked => "blocked when last tried"
      some(at) if not pairs_in(@unchanged_in(@runs[at])).has(pair) => "lapsed after a change"
      some(at) if @runs[at].state is :passed => "expired"
      some(_) => "failed when last tried"
    }

    (pair, (reason, last.map(at => at + 1)))
  })
}

pub fn World.plan(edit self, edit history: History, size: Size) {
  model = @model()
  planner.plan(model, edit history, size)
  once = copy history
  planner.plan(model, edit history, size)
  expect history == once

  for index, assignment in history.assignments {
    if index == @runs.size {
      expect assignment.state is :open
      setup: List<Text> = assignment.setup.map((factor, value) => "{factor}={value}")
      @runs.push(Run { setup, planned_at: @now, state: :open })
    } else if @runs[index].state is :open and assignment.state is :withdrawn {
      @runs[index].state = :withdrawn
    }
  }

  @check_sheet(history, size)
}

fn World.check_sheet(self, history: History, size: Size) {
  runnable = @runnable_setups()
  var settled = @pairs_that(:passed), count = 0
  for index, run in @runs {
    if run.state is not :open { continue }
    count += 1
    expect runnable.has(run.setup) and @unchanged_in(run) == run.setup
    expect @runs.count(other => other.state is :open and other.setup == run.setup) == 1
    match history.assignments[index].purpose {
      :cover => expect pairs_in(run.setup).any(pair => not settled.has(pair))
      :variation(number) | :retest(number) => {
        original = @runs[number - 1]
        expect original.state is :failed and run.setup.any(name => original.setup.has(name))
        if history.assignments[index].purpose is :retest(_) {
          @check_retest(original, run)
          if run.planned_at == @now { @check_own_setups(history, run, settled) }
        } else {
          @check_variation(original, run)
        }
      }
    }

    settled.extend(pairs_in(run.setup))
  }

  // A short sheet leaves out only pairs that can't be run, or that have failed.
  expect count <= size
  settled.add_all(@pairs_that(:failed))
  expect count == size or runnable.all(setup => pairs_in(setup).all(pair => settled.has(pair)))
}

// A retest is of the same setup, and only after a change, when a factor has been added, or once
// the setup's last failure has expired.
fn World.check_retest(self, original: Run, retest: Run) {
  expect @listed_in(original).all(name => retest.setup.has(name))
  latest = @runs.last_where(run => run.state is :failed and @listed_in(run) == @listed_in(original))
    else panic("the original has failed")
  expect @unchanged_in(original).size < @factor_count or @is_too_old(latest, retest.setup)
}

// A pair that went down with a retest is higher up the sheet than its next one, if another setup
// can have it. The model knows that a lapsed pair isn't waiting for a fix.
fn World.check_own_setups(self, history: History, retest: Run, settled: Set<(Text, Text)>) {
  for pair, (reason, last) in @gaps() {
    number = last else continue
    if reason != "lapsed after a change"
        or not pairs_in(retest.setup).has(pair)
        or @runs[number - 1].state is not :failed
        or history.assignments[number - 1].purpose is not :retest(_) {
      continue
    }

    failed = @listed_in(@runs[number - 1])
    expect settled.has(pair) or @runnable_setups().all(setup => {
      not pairs_in(setup).has(pair) or failed.all(name => setup.has(name))
    })
  }
}

// A planned variation drops one value, and no allowed setup without that one keeps more of the
// others. A swapped one may drop more.
fn World.check_variation(self, original: Run, variation: Run) {
  failed = @listed_in(original)
  kept = failed.filter(name => variation.setup.has(name))
  expect kept.size < failed.size
  if variation.is_swapped { return }
  closer = @allowed_setups().filter(setup => {
    kept.all(name => setup.has(name)) and failed.count(name => setup.has(name)) > kept.size
  })

  expect failed.any(dropped => not kept.has(dropped) and closer.all(setup => setup.has(dropped)))
}

// Returns the number of one of the open runs, or else of the last run, or else 0.
pub fn World.number_at(self, position: u8) -> Int {
  numbers = List.filled_by(@runs.size, index => index + 1)
  open = numbers.filter(number => @runs[number - 1].state is :open)
  if open.is_empty() { @runs.size } else { open[Int(position) % open.size] }
}

// Returns the setup that the swap gives, or none if it can't be made.
fn World.swapped_setup(self, history: History, number: Int, given: [Value]) -> List<Text>? {
  was = try @runs.get(number - 1)
  if was.state is not :open
      or given.any(value => value.factor >= @factor_count)
      or Set.of(given.map(value => value.factor)).size < given.size
      or given.all(value => was.setup.has(value.name())) {
    return none
  }

  kept = @listed_in(was).filter(name => not given.any(value => value.name()[0] == name[0]))
  setup = (kept + given.map(value => value.name())).sorted()
  var rest = copy self
  rest.runs[number - 1].state = :withdrawn
  if rest.would_take(setup, history.assignments[number - 1].purpose) { setup } else { none }
}

// Returns whether one more setup keeps the rules that must always hold.
fn World.would_take(self, setup: List<Text>, purpose: Purpose) -> Bool {
  runnable = @runnable_setups()
  open = @runs.filter(run => run.state is :open)
  if not runnable.has(setup) or open.any(run => @listed_in(run) == setup) { return false }
  match purpose {
    :cover => {
      var settled = @pairs_that(:passed)
      for run in open {
        if runnable.has(run.setup) and @unchanged_in(run) == run.setup {
          settled.extend(pairs_in(run.setup))
        }
      }

      pairs_in(setup).any(pair => not settled.has(pair))
    }
    :retest(number) | :variation(number) => {
      failed = @listed_in(@runs[number - 1])
      kept_count = failed.count(name => setup.has(name))
      @runs[number - 1].state is :failed
        and if purpose is :retest(_) {
          kept_count == failed.size
        } else {
          0 < kept_count < failed.size
        }
    }
  }
}

fn World.swap(edit self, edit history: History, number: Int, given: [Value]) {
  model = @model()
  var expected = copy history
  allowed = @swapped_setup(history, number, given)
  if allowed is some(setup) {
    @runs[number - 1].state = :withdrawn
    @runs.push(Run { setup, planned_at: @now, state: :open, is_swapped: true })
    expected.assignments[number - 1].state = :withdrawn
    expected.assignments.push(Assignment {
      setup: Map.of(setup, name => (name[..1], name[2..])),
      purpose: history.assignments[number - 1].purpose,
      planned_as: history.assignments[number - 1].planned_as,
    })
  }

  {
    choices = given.map(value => factors_file.parse_choice(model, value.name()))
    swaps.make(model, edit history, number, choices)
  } catch _ {
    expect allowed is none
  }

  expect history == expected
}

pub fn World.record(edit self, edit history: History, index: Int, outcome: Outcome) {
  state = State.from_name(outcome.name) else panic("each outcome is a state")
  entry = Entry { first: index + 1, last: index + 1, outcome: state }
  history.record([entry], may_amend: true, march(@today))
  if @runs[index].state is :open | :withdrawn { @runs[index].day = @today }
  @runs[index].state = state
}

fn World.redate(edit self, edit history: History, index: Int, day: Int) {
  state = @runs[index].state
  if state is :open | :withdrawn { return }
  entry = Entry { first: index + 1, last: index + 1, outcome: state }
  history.record([entry], may_amend: true, march(@today), march(day))
  @runs[index].day = day
}

fn World.change(edit self, edit history: History, name: Str, values: [Text]) {
  history.note_change(factors_file.targets_named(@model(), name))
  for value in values { @changed_at[value] = @now }
}

pub fn World.apply(edit self, edit history: History, step: Step) {
  @now += 1
  match step {
    :plan(size) => @plan(edit history, size)
    :day(size, outcomes) => {
      @plan(edit history, size)
      for at, number in history.open_numbers() {
        outcome = [Outcome.passed, :failed, :blocked, :passed][outcomes >> (2 * at) & 3]
        @record(edit history, number - 1, outcome)
      }
    }
    :swap(position, given) => @swap(edit history, @number_at(position), given)
    :amend(position, outcome) => if not @runs.is_empty() {
      @record(edit history, Int(position) % @runs.size, outcome)
    }
    :change_value(value) => if value.factor < @factor_count {
      @change(edit history, value.name(), [value.name()])
    }
    :change_factor(factor) => if factor < @factor_count {
      name = factor_names[factor]
      @change(edit history, name, ["{name}=0", "{name}=1", "{name}=2"])
    }
    :forbid(one, other) => if one.factor != other.factor { @forbidden.push((one, other)) }
    :lift_rule => _ = @forbidden.pop()
    :toggle_equipment(value) => match @unavailable.find(value) {
      some(at) => _ = @unavailable.remove(at)
      none => @unavailable.push(value)
    }
    :toggle_last_factor => @factor_count = if @factor_count == 4 { 3 } else { 4 }
    :expire(days, reach) => @lifetimes.push((days, reach))
    :lift_lifetime => _ = @lifetimes.pop()
    :wait(days) => @today += days
    :go_back(days) => @today -= days
    :redate(position, days_ago) => if not @runs.is_empty() {
      @redate(edit history, Int(position) % @runs.size, @today - days_ago)
    }
    :lose_dates => {
      for edit run in @runs { run.day = none }
      for edit assignment in history.assignments { assignment.date = none }
    }
  }
}
