// Finds setups for the missing pairs that keep being blocked. Nobody knows what blocks them, so
// they go back to a setup that has worked, or else get one by lot.
import ./blockages
import ./drafts { Draft, Filling, Recipe, Task }
import ./search
import ./setups { Choice, Pair, Rule, Setup, Space }
import ./survey { Survey }

pub type StuckPairs {
  // How often each has been blocked since it last passed.
  block_counts: Map<Pair, Int>,
  proven: List<(Pair, Setup)>,  // Those that have passed before, with a setup that may still work.
  passes: List<Setup>,          // Every setup that has passed, oldest first.
}

pub fn StuckPairs.of(survey: Survey) -> StuckPairs {
  unpassed =
    survey.ready_pairs().filter(pair => survey.last_trial(pair)?.state is some(:blocked | :failed))
  block_counts = blockages.stuck_pairs(survey.trials, unpassed)
  StuckPairs {
    block_counts,
    proven: block_counts.filter_map(
      (pair, _) => (pair, try blockages.proven_setup(survey.trials, pair))
    ),
    passes: survey.trials.filter(trial => trial.state is :passed).map(trial => trial.setup),
  }
}

pub fn StuckPairs.has(self, pair: Pair) -> Bool { @block_counts.has(pair) }

pub fn StuckPairs.is_any_wanted(self, draft: Draft) -> Bool {
  @block_counts.any((pair, _) => draft.wanted.has(pair))
}

pub fn StuckPairs.is_any_long_stuck(self) -> Bool {
  @block_counts.any((_, count) => count == blockages.long_stuck_count)
}

// Puts stuck pairs back in the setups that they last passed in, until the sheet has `limit` in all.
// That's for those that a variation or a draw could otherwise take along, and block again.
pub fn StuckPairs.cover_in_proven_setups(
  self,
  edit draft: Draft,
  limit: Int,
  is_at_risk: pure fn(Pair) -> Bool,
) {
  claim draft.follows(old draft)

  for (pair, setup) in @proven {
    if draft.tasks.size >= limit { return }
    if is_at_risk(pair)
        and draft.wanted.has(pair)
        and draft.space.allows(setup)
        and not draft.cautions.expects_failure(setup) {
      draft.add(Task { setup, purpose: :cover })
    }
  }
}

// Covers pairs both in proven setups and by lot, until the sheet has `limit` in all. Proven setups
// can be called for every day, and a draw prefers values that have passed lately. So half of the
// time, one place is kept for a pair that's drawn from all of the seeds alike.
pub fn StuckPairs.cover_proven_then_by_lot(self, edit draft: Draft, seeds: [Pair], limit: Int) {
  claim draft.follows(old draft)

  has_open_place = draft.toss_coin()
  @cover_in_proven_setups(edit draft, if has_open_place { limit - 1 } else { limit }, _ => true)
  left = seeds.filter(pair => draft.wanted.has(pair))
  if has_open_place and draft.draw(left) is some(seed) { @cover_by_lot(edit draft, [seed], limit) }
  @cover_by_lot(edit draft, seeds, limit)
}

// How many of the latest passes a draw goes by. A few of them leave out a value that has only just
// broken down, and many leave more room to add pairs.
const pass_counts: List<Size> = [0, 1, 2, 4, 8, 16, 32, 64, 128, 256]

// Builds setups around seeds that are drawn by lot, until the sheet has `limit` in all. It favors
// the values that have passed lately. Any fixed order or greedy choice could put a pair beside a
// blocked value every time.
pub fn StuckPairs.cover_by_lot(self, edit draft: Draft, seeds: [Pair], limit: Int) {
  claim draft.follows(old draft)

  while draft.tasks.size < limit {
    var left = seeds.filter(pair => draft.wanted.has(pair))
    draft.shuffle(edit left)
    pass_count = draft.draw(pass_counts) else panic("there are counts to draw")
    recent = @passes.last_items(pass_count)
    favored = Set.of(recent.flat_map(setup => setup.choices()))
    seed = likeliest(draft.space, left, favored) else return

    // The wanted pairs can lead straight back to what's blocked, and even the cautions can mislead.
    // A draw that does without both, and goes by no passes, gives every setup a chance.
    is_long_stuck = @block_counts.get(seed) == blockages.long_stuck_count
    cautions = if is_long_stuck and pass_count == 0 { [] } else { draft.cautions.usual(favored) }
    filling: Filling = if is_long_stuck {
      :these(Set.of(recent.flat_map(setup => setup.pairs())))
    } else {
      :wanted
    }

    start = draft.space.blank().with_pair(seed)
    setup = draft.build(Recipe { start, cautions, favored, filling })
      else panic("each wanted pair can be run")
    draft.add(Task { setup, purpose: :cover })
  }
}

// Returns the first pair that can be run with favored values alone, or else the first that has one,
// or else the first of all.
fn likeliest(space: Space, pairs: [Pair], favored: Set<Choice>) -> Pair? {
  others = space.choices().filter(choice => not favored.has(choice))
  narrowed = space.with_rules(others.map(choice => Rule.against([choice])))
  pairs.first_where(pair => {
    favored.has(pair.first)
      and favored.has(pair.second)
      and search.can_complete(narrowed, space.blank().with_pair(pair))
  }) else pairs.max_by(pair => favored.has(pair.first) or favored.has(pair.second))
}
