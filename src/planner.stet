// Makes a day's sheet. The sheet is the history's open assignments.
import random { Rng }
import ./audit
import ./coverage
import ./greedy
import ./history { Assignment, History }
import ./model { Model }
import ./setups { Pair, Setup, Space }

// Keeps the open assignments that are still worth trying, withdraws the others, and adds new ones
// until there are `size` or nothing is left to try. So a second call changes nothing.
pub fn plan(model: Model, edit history: History, size: Size) {
  var planner = Planner {
    space: model.runnable(),
    size,
    wanted: coverage.measure(model, history).missing,
    rng: random.new(history.assignments.size),
  }

  for edit assignment in history.assignments {
    if assignment.state is :open and not planner.keep(assignment.unchanged_part(model)) {
      assignment.state = :withdrawn
    }
  }

  kept_count = planner.sheet.size
  planner.cover()
  for setup in planner.sheet[kept_count..] {
    history.assignments.push(Assignment { setup: model.names_of(setup) })
  }

  if not audit.is_sound(model, history, size) {
    panic("the planner made a sheet that breaks a rule")
  }
}

type Planner {
  space: Space,
  size: Size,
  wanted: Set<Pair>,  // The missing pairs that aren't on the sheet yet.
  rng: Rng,
  sheet: List<Setup> = [],
}

fn Planner.add(edit self, setup: Setup) {
  for pair in setup.pairs() { @wanted.swap_remove(pair) }
  @sheet.push(setup)
}

// Puts an open assignment on the new sheet, if it still belongs there. It doesn't if a change
// has taken values from its setup, since its outcome would no longer count for them.
fn Planner.keep(edit self, setup: Setup) -> Bool {
  is_useful = setup.pairs().any(pair => @wanted.has(pair))
  if @sheet.size >= @size or not @space.allows(setup) or not is_useful { return false }
  @add(setup)
  true
}

// Builds setups around the wanted pairs, until the sheet is full.
fn Planner.cover(edit self) {
  for seed in @seeds() {
    if @sheet.size >= @size { return }
    if not @wanted.has(seed) { continue }
    start = @space.blank().with_pair(seed)
    if greedy.fill(@space, start, @wanted, edit @rng) is some(setup) { @add(setup) }
  }
}

// Returns the wanted pairs, in the order to build setups around them. Those of the largest factors
// come first, since they take the most setups, and the others can ride along.
fn Planner.seeds(edit self) -> List<Pair> {
  var seeds = @wanted.keys()
  @rng.shuffle(edit seeds)
  counts = @space.value_counts
  seeds.sort_by(pair => -counts[pair.first.factor] * counts[pair.second.factor])
  seeds
}
