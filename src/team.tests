// A team that plans each day and enters its outcomes. Any test that runs a day does it through
// this, unless it runs beside the plain model or through the commands.
import ./coverage
import ./factors_file
import ./helpers { march, shopping_app }
import ./history { Assignment, History, State }
import ./model { Model }
import ./planner
import ./setups { Choice, Pair, Setup }
import ./survey { Survey }
import ./swaps

// `day` is the last day of March that it has started.
pub data Team { model: Model, history: History = History {}, day: Int = 0 }

pub fn Team.new(factors: Str) -> Team { Team { model: factors_file.parse(factors) } }

pub fn example_team(more_lines: Str = "") -> Team { Team(shopping_app(more_lines)) }

// Reads values such as "device=Redmi, theme=Dark".
pub fn Team.values(self, text: Str) -> Setup {
  var setup = Setup.blank(@model.factors.size)
  for name in text.split(',') {
    setup = setup.with_choice(factors_file.parse_choice(@model, name))
  }

  setup
}

pub fn Team.plan(edit self, size: Size) { planner.plan(@model, edit @history, size) }

pub fn Team.start_day(edit self, size: Size) {
  @day += 1
  @model.today = march(@day)
  @plan(size)
}

// Gives outcomes to the first `count` setups of the sheet, and leaves the others open.
pub fn Team.record_first(edit self, count: Size, outcome_of: fn(Setup) -> State) {
  for number in @history.open_numbers().first_items(count) {
    edit row = @history.assignments[number - 1]
    row.state = outcome_of(@model.setup_of(row.setup))
    row.date = @model.today
  }
}

pub fn Team.record(edit self, outcome_of: fn(Setup) -> State) {
  @record_first(@history.assignments.size, outcome_of)
}

pub fn Team.run_day(edit self, size: Size, outcome_of: fn(Setup) -> State) {
  @start_day(size)
  @record(outcome_of)
}

// Runs days until there's nothing to assign, which has to be within `limit` assignments in all.
pub fn Team.run_until_done(edit self, size: Size, limit: Int, outcome_of: fn(Setup) -> State) {
  loop {
    @start_day(size)
    if @history.open_numbers().is_empty() { return }
    expect @history.assignments.size <= limit
    @record(outcome_of)
  }
}

pub fn Team.change(edit self, name: Str) {
  @history.note_change(factors_file.targets_named(@model, name))
}

// Swaps in another value of the factor, for the last open assignment that allows it.
pub fn Team.swap_one(edit self, factor: Size) {
  for number in reverse @history.open_numbers() {
    for value in 0..@model.factors[factor].values.size {
      swaps.make(@model, edit @history, number, [Choice { factor, value }]) catch _ { continue }
      return
    }
  }
}

pub fn Team.count(self, state: State) -> Int {
  @history.assignments.count(row => row.state == state)
}

pub fn Team.was_run(self) -> List<Assignment> {
  @history.assignments.filter(row => row.state.is_outcome())
}

// Returns the pairs whose passes count today.
pub fn Team.passed_pairs(self) -> Set<Pair> { coverage.passed_pairs(@model, @history.assignments) }

pub fn Team.survey(self) -> Survey { Survey.of(@model, @history) }

pub fn Team.suspects(self) -> List<Setup> { @survey().findings.map(finding => finding.suspects) }

// Returns the most days that went by without these values passing together, up to today.
pub fn Team.longest_wait(self, values: Str) -> Int {
  part = @values(values)
  var longest = 0, last = march(0).day_number()
  for row in @history.assignments {
    if row.state is not :passed or not @model.setup_of(row.setup).includes(part) { continue }
    day = row.date?.day_number() else panic("each outcome is dated")
    longest = max(longest, day - last)
    last = day
  }

  max(longest, @model.today.day_number() - last)
}

pub fn failed_if(has_fault: Bool) -> State {
  if has_fault { :failed } else { :passed }
}

pub fn blocked_if(is_blocked: Bool) -> State {
  if is_blocked { :blocked } else { :passed }
}
