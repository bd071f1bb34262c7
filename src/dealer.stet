// Fills the rest of a sheet, and shares its places out among the kinds of work.
import ./drafts { Draft, Filling, Recipe, Task }
import ./history { History }
import ./probes { Probe }
import ./search
import ./setups { Pair, Rule }
import ./shares { Quotas, Share }
import ./stranded { StrandedPairs }
import ./stuck { StuckPairs }
import ./survey { Gap, Survey }

// The work that there is to choose from.
type Dealer {
  probes: [Probe],
  safe: List<Pair>,   // The wanted pairs, in order, apart from the risky ones.
  risky: List<Pair>,  // Those that are stuck or can't avoid a caution.
  stuck: StuckPairs,
  stranded: StrandedPairs,
}

// Adds setups until the sheet is full, or nothing is left to try. `due` is the probes that the
// survey's findings call for, in turn. Unlike the survey, `history` has this plan's withdrawals.
pub fn fill(edit draft: Draft, survey: Survey, due: [Probe], history: History) {
  claim draft.follows(old draft)
  claim draft.tasks.size >= draft.size or every pair: Pair { not draft.could_add(pair) }

  seeds = seeds_in_order(edit draft, survey.gaps)
  stuck = StuckPairs.of(survey)
  unhindered = search.possible_pairs(draft.space.with_rules(draft.cautions.usual()))
  dealer = Dealer {
    probes: due,
    safe: seeds.filter(pair => unhindered.has(pair) and not stuck.has(pair)),
    risky: seeds.filter(pair => not unhindered.has(pair) or stuck.has(pair)),
    stuck,
    stranded: StrandedPairs.of(survey, due),
  }

  run_count = history.assignments.count(assignment => assignment.state.is_outcome())
  has_withdrawals = shares.has_late_withdrawals(history)
  var quotas = Quotas.of(run_count + draft.tasks.size + 1, run_count + draft.size)

  // A setup higher up the sheet, even a variation, could take a stuck pair along and block it every
  // day. So once one has been stuck for long, the tenth goes first, but not every time if the rest
  // may be withdrawn.
  if dealer.stuck.is_any_long_stuck() and (not has_withdrawals or draft.toss_coin()) {
    dealer.stuck.cover_proven_then_by_lot(edit draft, dealer.risky, draft.tasks.size + quotas.risky)
    quotas.risky = 0
  }

  if has_withdrawals {
    dealer.deal_place_by_place(edit draft, run_count)
  } else {
    dealer.deal_quotas(edit draft, quotas, draft.size)
  }

  dealer.deal_leftovers(edit draft, draft.size)
}

// Gives each kind of work a block of its own places, out of those up to `limit`.
fn Dealer.deal_quotas(self, edit draft: Draft, quotas: Quotas, limit: Int) {
  claim draft.follows(old draft)

  // A probe's setup is mostly fixed, so those go first, and no later setup is spent on their pairs.
  @investigate(edit draft, min(draft.tasks.size + quotas.failures, limit))

  // The safe pairs take all but the risky ones' places. They go ahead of those, so that a setup
  // that's likely to be blocked or to fail has fewer wanted pairs to take along.
  @cover(edit draft, @safe, limit - quotas.risky)
  @cover(edit draft, @risky, min(draft.tasks.size + quotas.risky, limit))
}

// Fills the places up to `limit` that a kind of work had no use for.
fn Dealer.deal_leftovers(self, edit draft: Draft, limit: Int) {
  claim draft.follows(old draft)
  claim draft.tasks.size >= limit
    or ((every seed in @safe { not draft.could_add(seed) })
      and (every seed in @risky { not draft.could_add(seed) }))

  // The safe pairs are the likeliest to pass.
  @cover(edit draft, @safe, limit)

  // Stuck pairs may need many draws. They'd get none if they came after the probes, since a probe
  // that's always blocked is always due.
  if @stuck.is_any_wanted(draft) { @stuck.cover_by_lot(edit draft, @risky, limit) }

  // The probes may yet clear the suspects that make a pair risky, so those pairs come last.
  @investigate(edit draft, limit)
  @cover(edit draft, @risky, limit)
}

// Withdrawals can hit the same block every day, such as the one at the foot of the sheet. So this
// deals the places in order, skipping as many of each share's as the sheet has already. It stops
// once no pair is wanted, since just the probes are left then.
fn Dealer.deal_place_by_place(self, edit draft: Draft, run_count: Size) {
  claim draft.follows(old draft)

  var taken = draft.tasks.map(task => @share_of(task, draft))
  for place in run_count + 1..=run_count + draft.size {
    if draft.is_full() or draft.wanted.is_empty() { return }
    if taken.find(shares.share_at(place)) is some(at) {
      _ = taken.remove(at)
      continue
    }

    limit = draft.tasks.size + 1
    @deal_quotas(edit draft, Quotas.of(place, place), limit)
    @deal_leftovers(edit draft, limit)
  }
}

fn Dealer.share_of(self, task: Task, draft: Draft) -> Share {
  if task.purpose is not :cover { return :failures }
  is_risky = draft.cautions.usual().any(rule => rule.excludes(task.setup))
    or task.setup.pairs().any(pair => @stuck.has(pair))
  if is_risky { :risky } else { :safe }
}

// Adds retests and variations, until the sheet has `limit` in all.
fn Dealer.investigate(self, edit draft: Draft, limit: Int) {
  claim draft.follows(old draft)

  for at, probe in @probes {
    if draft.tasks.size >= limit { return }
    if draft.meets(probe) { continue }
    @stuck.cover_in_proven_setups(edit draft, limit, pair => probe.may_have(pair))

    // The next retest may be this probe, or one that's further down the same sheet.
    if @probes[at..].first_items(draft.size - draft.tasks.size).any(next => next.is_retest()) {
      @stranded.cover_ahead_of(edit draft, probe, limit)
    }

    if draft.tasks.size >= limit { return }
    var rules = draft.tasks.map(task => Rule.against(task.setup.choices()))
    if probe.dropped is some(choice) { rules.push(Rule.against([choice])) }
    filling: Filling = if probe.is_retest() { :wanted } else { :known_to_work }
    draft.build_and_add(Recipe { start: probe.kept, rules, filling }, probe.purpose)
  }
}

// Builds setups around the wanted pairs, until the sheet has `limit` in all.
fn Dealer.cover(self, edit draft: Draft, seeds: [Pair], limit: Int) {
  claim draft.follows(old draft)
  claim draft.tasks.size >= limit or every seed in seeds { not draft.could_add(seed) }

  for seed in seeds {
    if draft.tasks.size >= limit { return }

    // Suspects that have changed could lure a pair straight back to the setup that keeps failing.
    if draft.wanted.has(seed) { @stranded.cover_one(edit draft, seed, limit) }
    if draft.wanted.has(seed) {
      draft.build_and_add(Recipe { start: draft.space.blank().with_pair(seed) })
    }
  }
}

// Returns the wanted pairs, in the order to build setups around them. Those that have waited
// longest come first, so that frequent changes can't keep a pair from ever being tried. Among
// equals, those of the largest factors come first, since they take the most setups and the others
// can ride along.
fn seeds_in_order(edit draft: Draft, gaps: Map<Pair, Gap>) -> List<Pair> {
  claim draft.follows(old draft)
  claim every pair: Pair { result.has(pair) == draft.wanted.has(pair) }

  var seeds = draft.wanted.keys()
  draft.shuffle(edit seeds)
  counts = draft.space.value_counts
  seeds.sort_by_int(pair => -counts[pair.first.factor] * counts[pair.second.factor])
  seeds.sort_by_int(pair => gaps[pair].last_tried else 0)
  seeds
}
