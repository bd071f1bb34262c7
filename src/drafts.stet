// A day's sheet while it's being made, and the building of one more setup for it.
import random { Rng }
import ./cautions { Cautions, with_cautions }
import ./greedy
import ./history { Purpose }
import ./model { Model }
import ./probes { Probe }
import ./search
import ./setups { Choice, Pair, Rule, Setup, Space }
import ./survey { Survey }

pub data Task { setup: Setup, purpose: Purpose }

pub type Draft {
  pub readonly size: Size,
  pub readonly tasks: List<Task> = [],
  pub readonly wanted: Set<Pair>,  // The missing pairs that are ready to try, and in no task yet.
  pub readonly space: Space,
  pub readonly cautions: Cautions,
  covered: Set<Pair>,
  pub readonly failing: Set<Pair>,  // The missing pairs that failed when they were last tried.
  rng: Rng,
}
  claim every method { @follows(old self) }

pub spec fn has_pair(tasks: [Task], pair: Pair) -> Bool {
  any task in tasks { task.setup.has_pair(pair) }
}

// Whether all that has happened since `earlier` is that setups were added, and pairs of theirs
// crossed off.
pub spec fn Draft.follows(self, earlier: Draft) -> Bool {
  @space == earlier.space
    and @size == earlier.size
    and earlier.tasks.is_prefix_of(@tasks)
    and (every pair: Pair {
      if @wanted.has(pair) { earlier.wanted.has(pair) }
    })
    and (every pair: Pair {
      if earlier.wanted.has(pair) { @wanted.has(pair) or has_pair(@tasks, pair) }
    })
}

// Whether the pair is still wanted, and a setup could be built around it.
pub spec fn Draft.could_add(self, pair: Pair) -> Bool {
  @wanted.has(pair) and search.is_possible(@space, pair)
}

pub fn Draft.new(model: Model, survey: Survey, size: Size) -> Draft {
  claim result.space == model.runnable() and result.size == size and result.tasks.is_empty()
  claim every pair, gap in survey.gaps {
    gap.reason is :no_equipment | :held or result.wanted.has(pair)
  }

  Draft {
    size,
    wanted: Set.of(survey.ready_pairs()),
    space: model.runnable(),
    cautions: Cautions.of(survey),
    covered: survey.covered,
    failing: Set.of(survey.gaps.filter((_, gap) => gap.reason is :failed | :held).keys()),
    rng: random.new(survey.trials.size),
  }
}

pub fn Draft.is_full(self) -> Bool { @tasks.size >= @size }

pub fn Draft.meets(self, probe: Probe) -> Bool {
  @tasks.any(task => probe.is_met_by(task.purpose, task.setup))
}

pub fn Draft.add(edit self, task: Task) {
  claim @tasks == old @tasks + [task]
  claim every pair: Pair {
    @wanted.has(pair)
      == ((old @wanted).has(pair)
        and not (pair.first.factor < pair.second.factor and task.setup.has_pair(pair)))
  }

  for pair in task.setup.pairs() { @wanted.swap_remove(pair) }
  @tasks.push(task)
}

// Returns true half of the time.
pub fn Draft.toss_coin(edit self) -> Bool { @rng.below(2) == 0 }

// Returns one of the items by lot, or none if there are none.
pub fn Draft.draw<T: Copy>(edit self, items: [T]) -> T? { @rng.choice(items) }

pub fn Draft.shuffle<T>(edit self, edit items: [T]) { @rng.shuffle(edit items) }

// Which pairs to look for in the rest of a setup.
pub type Filling =
  | wanted
  // The covered ones, and where it's all the same, not those that have failed. A variation could
  // otherwise fail in just the same way, and a setup that's likely to fail would take wanted pairs
  // along.
  | known_to_work
  | these(Set<Pair>)

// Asks for a setup that includes `start`.
pub data Recipe {
  start: Setup,
  rules: [Rule] = [],            // What it can't have, besides what can't be run.
  cautions: [Rule]? = none,      // What it avoids if it can, in place of the usual cautions.
  favored: Set<Choice> = Set(),  // The values to take wherever they fit.
  filling: Filling = :wanted,
}

// Returns a setup that can be run and follows the recipe, or none if there isn't one.
pub fn Draft.build(edit self, recipe: Recipe) -> Setup? {
  claim @tasks == old @tasks and @wanted == old @wanted
  claim match result {
    some(setup) => setup.includes(recipe.start)
    none => not recipe.rules.is_empty() or search.is_dead_end(@space, recipe.start)
  }

  space = @space.with_rules(recipe.rules)
  if not search.can_complete(space, recipe.start) { return none }

  cautious = with_cautions(space, recipe.start, recipe.cautions else @cautions.usual())
  sought = match recipe.filling {
    :wanted => @wanted
    :known_to_work => @covered
    :these(pairs) => pairs
  }

  doubted = if recipe.filling is :known_to_work { @failing } else { Set<Pair>() }
  greedy.fill(cautious, recipe.start, sought, recipe.favored, doubted, edit @rng)
    else panic("the cautions leave a way to complete the setup")
}

// Adds a setup that follows the recipe, if there is one.
pub fn Draft.build_and_add(edit self, recipe: Recipe, purpose: Purpose = :cover) {
  claim if recipe.rules.is_empty() {
    search.is_dead_end(@space, recipe.start) or every pair: Pair {
      not (pair.first.factor < pair.second.factor
        and recipe.start.has_pair(pair)
        and @wanted.has(pair))
    }
  }

  if @build(recipe) is some(setup) { @add(Task { setup, purpose }) }
}
