// Finds the missing pairs that a failing setup could take down with it again and again, and gives
// them setups of their own.
import ./cautions { with_cautions }
import ./drafts { Draft, Recipe, Task }
import ./failures { Finding }
import ./probes { Probe }
import ./setups { Choice, Pair, Rule, Setup }
import ./survey { Survey }

// A missing pair that was last tried in a retest that failed, or another setup that keeps failing.
data Stranded {
  pair: Pair,
  failed: Setup,
  awaits_retest: Bool,  // Whether that was a retest, and another with the pair is due.
}

pub type StrandedPairs { by_pair: Map<Pair, Stranded>, findings: List<Finding> }

// `due` is the probes that the findings call for.
pub fn StrandedPairs.of(survey: Survey, due: [Probe]) -> StrandedPairs {
  var failure_counts = Map<Setup, Int>()
  for trial in survey.trials {
    if trial.state is :failed { failure_counts.increment(trial.setup) }
  }

  found = survey.ready_pairs().filter_map(pair => {
    last = try survey.last_trial(pair)
    if last.state is not :failed { return none }
    awaits_retest = last.purpose is :retest(_)
      and due.any(probe => probe.is_retest() and probe.kept.has_pair(pair))
    if not awaits_retest and failure_counts[last.setup] < 2 { return none }
    some(Stranded { pair, failed: last.setup, awaits_retest })
  })

  StrandedPairs { by_pair: Map.of(found, seed => (seed.pair, seed)), findings: survey.findings }
}

// Gives this pair a setup that's clear of all suspects, if it's stranded and there is one.
pub fn StrandedPairs.cover_one(self, edit draft: Draft, pair: Pair, limit: Int) {
  claim draft.follows(old draft)

  if @by_pair.get(pair) is some(seed) { cover_clear_of_suspects(edit draft, [seed], limit) }
}

// A retest that's due again and again would take the same pairs down with it every time. So before
// the probe can take them along, those that the last one did get setups of their own.
pub fn StrandedPairs.cover_ahead_of(self, edit draft: Draft, probe: Probe, limit: Int) {
  claim draft.follows(old draft)

  own = @by_pair.filter((pair, seed) => seed.awaits_retest and probe.may_have(pair)).values()
  cover_clear_of_suspects(edit draft, own, limit)
  var left = own.filter(seed => draft.wanted.has(seed.pair))
  if left.is_empty() { return }

  // Those that are left will probably fail again, and would take other stranded pairs along in
  // their turn. Their order and the last place go by lot, or a pair could be put off for good.
  draft.shuffle(edit left)
  others_get_last_place = draft.toss_coin()
  others_limit = if others_get_last_place { limit } else { limit - 1 }
  cover_clear_of_suspects(edit draft, @by_pair.values(), others_limit)
  @cover_despite_suspects(edit draft, left, limit)
}

// Builds setups around the seeds, until the sheet has `limit` in all. It passes over those that
// need an often blocked value or any suspects, even changed ones.
fn cover_clear_of_suspects(edit draft: Draft, seeds: [Stranded], limit: Int) {
  claim draft.follows(old draft)

  if seeds.is_empty() { return }
  cautions = draft.cautions.strict()
  for seed in seeds {
    if draft.tasks.size >= limit { return }
    if not draft.wanted.has(seed.pair) { continue }
    var rules: List<Rule> = [seed.rule_against_failed()]
    rules.extend(cautions)
    favored = seed.fellow_values(seeds, draft.wanted)
    draft.build_and_add(Recipe { start: draft.space.blank().with_pair(seed.pair), rules, favored })
  }
}

// Finds setups for the seeds, until the sheet has `limit` in all. Each avoids just the suspects and
// often blocked values that it can, so it's likely to fail.
fn StrandedPairs.cover_despite_suspects(self, edit draft: Draft, seeds: [Stranded], limit: Int) {
  claim draft.follows(old draft)

  cautions = draft.cautions.strict()
  for seed in seeds {
    if draft.tasks.size >= limit { return }
    if not draft.wanted.has(seed.pair) { continue }
    start = draft.space.blank().with_pair(seed.pair)
    rules = [seed.rule_against_failed()]

    // A new setup that fails would be one more to retest after each change.
    if seed.spare_setup(@findings) is some(setup) {
      others = cautions.filter(rule => rule != Rule.against(setup.choices()))
      if with_cautions(draft.space.with_rules(rules), start, others).allows(setup) {
        draft.add(Task { setup, purpose: :cover })
        continue
      }
    }

    favored = seed.fellow_values(seeds, draft.wanted)
    draft.build_and_add(Recipe { start, rules, cautions, favored, filling: :known_to_work })
  }
}

fn Stranded.rule_against_failed(self) -> Rule { Rule.against(@failed.choices()) }

// Returns the values of the wanted seeds that went down in the same setup. The fewer setups those
// take, the more of the failures' half is left for the probes.
fn Stranded.fellow_values(self, seeds: [Stranded], wanted: Set<Pair>) -> Set<Choice> {
  fellows = seeds.filter(fellow => fellow.failed == @failed and wanted.has(fellow.pair))
  Set.of(fellows.flat_map(fellow => [fellow.pair.first, fellow.pair.second]))
}

// Returns the setup that the pair most likely got of its own before, if that failed too and is due
// for a retest. Running it again serves both ends. The history doesn't mark such setups, so this
// takes the newest failure with the pair that came after one of the pair's failures was repeated.
fn Stranded.spare_setup(self, findings: [Finding]) -> Setup? {
  repeated = try findings.first_where(finding => {
    finding.confirmed_at is not none and finding.failure.setup.has_pair(@pair)
  })

  repeated_at = try repeated.confirmed_at
  findings.last_where(finding => {
    finding.failure.setup.has_pair(@pair)
      and finding.failure.setup != @failed
      and finding.failure.number > repeated_at
      and finding.needs_retest()
  })?.failure.setup
}
