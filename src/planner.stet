// Makes a day's sheet. The sheet is the history's open assignments.
import ./audit
import ./coverage
import ./drafts { Draft, Filling, Recipe, Task, has_pair }
import ./failures { Trial }
import ./history { Assignment, History }
import ./model { Model }
import ./probes { Probe }
import ./search
import ./setups { Choice, Pair, Rule, Setup, Space }
import ./stranded { StrandedPairs }
import ./stuck { StuckPairs }
import ./survey { Gap, Survey, failed_last }

// Keeps the open assignments that are still worth trying, withdraws the others, and adds new ones
// until there are `size` or nothing is left to try. So a second call changes nothing.
pub fn plan(model: Model, edit history: History, size: Size) {
  claim audit.keeps_the_rules(model, history, size)

  // A sheet is short only if it has every missing pair that isn't waiting for something.
  claim if history.open_count() < size {
    every pair, gap in Survey.of(model, old history).gaps {
      gap.reason is :no_equipment | :held or audit.is_planned(model, history.assignments, pair)
    }
  }

  // Whatever the survey says, it has each pair that can be run, unless that has passed or failed.
  claim if history.open_count() < size {
    every pair: Pair {
      not search.is_possible(model.runnable(), pair)
        or audit.is_planned(model, history.assignments, pair)
        or coverage.has_passed(model, (old history).assignments, pair)
        or failed_last(model, (old history).assignments, pair)
    }
  }

  // Planning neither loses an outcome nor makes one up.
  claim history.assignments.size >= (old history).assignments.size
  claim every index, now in history.assignments {
    match (old history).assignments.get(index) {
      some(was) => identical(now, was)
        or (was.state is :open and identical(now, Assignment { ..was, state: :withdrawn }))
      none => now.state is :open
    }
  }

  survey = Survey.of(model, history)
  prove every pair: Pair {
    if search.is_possible(model.runnable(), pair) { search.is_possible(model.possible(), pair) }
  }

  var planner = Planner.new(model, survey, size)
  spec fresh = planner.draft
  for at, edit assignment in history.assignments {
    invariant planner.draft.follows(fresh)
    invariant planner.draft.tasks.size
      == history.assignments[..at].count(done => done.state is :open)
    invariant every pair: Pair {
      if has_pair(planner.draft.tasks, pair) {
        audit.is_planned(model, history.assignments[..at], pair)
      }
    }

    if assignment.state is not :open { continue }
    task = Task { setup: model.setup_of(assignment.setup), purpose: assignment.purpose }
    if not assignment.is_up_to_date(model) or not planner.keep(task, survey.trials[at]) {
      assignment.state = :withdrawn
    }
  }

  kept_count = planner.draft.tasks.size
  run_count = history.assignments.count(assignment => assignment.state.is_outcome())
  planner.fill_sheet(survey.gaps, run_count, has_late_withdrawals(history))
  for at, task in planner.draft.tasks[kept_count..] {
    invariant history.open_count() == kept_count + at
    invariant every pair: Pair {
      if has_pair(planner.draft.tasks[..kept_count + at], pair) {
        audit.is_planned(model, history.assignments, pair)
      }
    }

    history.assignments.push(Assignment {
      setup: model.names_of(task.setup),
      purpose: task.purpose,
      planned_as: Size(history.assignments.size + 1),
    })
  }

  if not audit.is_sound(model, history, size) {
    panic("the planner made a sheet that breaks a rule")
  }
}

// Returns whether ten tests have been run, which is one round of the shares, and anything has been
// withdrawn since the first of the last ten.
fn has_late_withdrawals(history: History) -> Bool {
  var run_count = 0, has_any = false
  for assignment in reverse history.assignments {
    if assignment.state is :withdrawn { has_any = true }
    if assignment.state.is_outcome() { run_count += 1 }
    if run_count == 10 { return has_any }
  }

  false
}

type Planner { draft: Draft, probes: List<Probe>, stuck: StuckPairs, stranded: StrandedPairs }
  claim every method { @draft.follows(old @draft) }

fn Planner.new(model: Model, survey: Survey, size: Size) -> Planner {
  due = probes.in_turn(survey.findings, survey.trials, model.possible())
  Planner {
    draft: Draft.new(model, survey, size),
    probes: due,
    stuck: StuckPairs.of(survey),
    stranded: StrandedPairs.of(survey, due),
  }
}

fn Planner.needs(self, probe: Probe) -> Bool {
  not @draft.tasks.any(task => probe.is_met_by(task.purpose, task.setup))
}

// Puts an open assignment on the new sheet, if it still belongs there.
fn Planner.keep(edit self, task: Task, trial: Trial) -> Bool {
  claim @draft.tasks == if result { old @draft.tasks + [task] } else { old @draft.tasks }

  if @draft.tasks.size >= @draft.size or not @draft.space.allows(task.setup) { return false }
  if @draft.tasks.any(other => other.setup == task.setup) { return false }
  is_useful = match task.purpose {
    // A swap may be for the sake of a pair that a plan would leave waiting for a fix.
    :cover => task.setup.pairs().any(pair => {
      @draft.wanted.has(pair)
        or (trial.is_swapped
          and @draft.failing.has(pair)
          and not @draft.tasks.any(other => other.setup.has_pair(pair)))
    })
    :variation(_) | :retest(_) => @probes.any(probe => {
      (probe.is_met_by(task.purpose, task.setup) and @needs(probe)) or probe.is_replaced_by(trial)
    })
  }

  if is_useful { @draft.add(task) }
  is_useful
}

// The wanted pairs, in order. The risky ones are stuck or can't avoid a caution.
data Seeds { safe: List<Pair>, risky: List<Pair> }

// Failures get half of the tests, so that a bad day doesn't stop the coverage from growing. A tenth
// is kept for risky pairs, to find out whether their cautions still apply.
type Share = failures | risky | safe

// Returns whose place it is, if it's counted among all of the tests that are run. So a few each day
// still add up to the shares, and what's withdrawn takes no place.
fn share_at(place: Int) -> Share {
  if place % 2 == 1 { :failures } else if place % 10 == 0 { :risky } else { :safe }
}

fn Planner.fill_sheet(edit self, gaps: Map<Pair, Gap>, run_count: Size, has_withdrawals: Bool) {
  claim @draft.tasks.size >= @draft.size or every pair: Pair { not @draft.could_add(pair) }

  all = @seeds(gaps)
  var safe_pairs = search.possible_pairs(@draft.space.with_rules(@draft.cautions.usual()))
  safe_pairs.retain(pair => not @stuck.has(pair))
  seeds = Seeds {
    safe: all.filter(pair => safe_pairs.has(pair)),
    risky: all.filter(pair => not safe_pairs.has(pair)),
  }

  // These count what `share_at` says of the places that are left.
  last_taken = run_count + @draft.tasks.size
  last_place = run_count + @draft.size
  failure_share = last_place.ceil_div(2) - last_taken.ceil_div(2)
  var risky_share = last_place / 10 - last_taken / 10

  // A setup higher up the sheet, even a variation, could take a stuck pair along and block it every
  // day. So once one has been stuck for long, the tenth goes first, but not every time if the rest
  // may be withdrawn.
  if @stuck.is_any_long_stuck() and (not has_withdrawals or @draft.toss_coin()) {
    @stuck.cover_proven_then_by_lot(edit @draft, seeds.risky, @draft.tasks.size + risky_share)
    risky_share = 0
  }

  if has_withdrawals { @deal_singly(seeds, run_count) }
  @deal(seeds, @draft.size, failure_share, risky_share)
}

// Adds setups until the sheet has `limit` in all. Each share can use what the others leave.
fn Planner.deal(edit self, seeds: Seeds, limit: Int, failure_share: Int, risky_share: Int) {
  claim @draft.tasks.size >= limit
    or ((every seed in seeds.safe { not @draft.could_add(seed) })
      and (every seed in seeds.risky { not @draft.could_add(seed) }))

  @investigate(min(@draft.tasks.size + failure_share, limit))
  @cover(seeds.safe, limit - risky_share)
  @cover(seeds.risky, min(@draft.tasks.size + risky_share, limit))
  @cover(seeds.safe, limit)
  if @stuck.is_any_wanted(@draft) { @stuck.cover_by_lot(edit @draft, seeds.risky, limit) }
  @investigate(limit)
  @cover(seeds.risky, limit)
}

// Withdrawals can hit the same share every day, such as the one at the foot of the sheet. So this
// fills the places in order, skipping as many of each share's as the sheet has already.
fn Planner.deal_singly(edit self, seeds: Seeds, run_count: Size) {
  var taken = @draft.tasks.map(task => @share_of(task))
  for place in run_count + 1..=run_count + @draft.size {
    if @draft.tasks.size >= @draft.size or @draft.wanted.is_empty() { return }
    share = share_at(place)
    if taken.find(share) is some(at) {
      _ = taken.remove(at)
      continue
    }

    @deal(seeds, @draft.tasks.size + 1, Int(share is :failures), Int(share is :risky))
  }
}

fn Planner.share_of(self, task: Task) -> Share {
  if task.purpose is not :cover { return :failures }
  is_risky = @draft.cautions.usual().any(rule => rule.excludes(task.setup))
    or task.setup.pairs().any(pair => @stuck.has(pair))
  if is_risky { :risky } else { :safe }
}

// Adds retests and variations, until the sheet has `limit` in all.
fn Planner.investigate(edit self, limit: Int) {
  if @draft.tasks.size >= limit { return }  // This saves the copy.
  for at, probe in copy @probes {
    if @draft.tasks.size >= limit { return }
    if not @needs(probe) { continue }
    @stuck.cover_in_proven_setups(edit @draft, limit, pair => probe.may_have(pair))

    // The next retest may be this probe, or one that's further down the same sheet.
    if @probes[at..].first_items(@draft.size - @draft.tasks.size).any(next => next.is_retest()) {
      @stranded.cover_ahead_of(edit @draft, probe, limit)
    }

    if @draft.tasks.size >= limit { return }
    var rules = @draft.tasks.map(task => Rule.against(task.setup.choices()))
    if probe.dropped is some(choice) { rules.push(Rule.against([choice])) }
    filling: Filling = if probe.is_retest() { :wanted } else { :known_to_work }
    @draft.build_and_add(Recipe { start: probe.kept, rules, filling }, probe.purpose)
  }
}

// Builds setups around the wanted pairs, until the sheet has `limit` in all.
fn Planner.cover(edit self, seeds: [Pair], limit: Int) {
  claim @draft.tasks.size >= limit or every seed in seeds { not @draft.could_add(seed) }

  for seed in seeds {
    if @draft.tasks.size >= limit { return }

    // Suspects that have changed could lure a pair straight back to the setup that keeps failing.
    if @draft.wanted.has(seed) { @stranded.cover_one(edit @draft, seed, limit) }
    if @draft.wanted.has(seed) {
      @draft.build_and_add(Recipe { start: @draft.space.blank().with_pair(seed) })
    }
  }
}

// Returns the wanted pairs, in the order to build setups around them. Those that have waited
// longest come first, so that frequent changes can't keep a pair from ever being tried. Among
// equals, those of the largest factors come first, since they take the most setups and the others
// can ride along.
fn Planner.seeds(edit self, gaps: Map<Pair, Gap>) -> List<Pair> {
  claim every pair: Pair { result.has(pair) == @draft.wanted.has(pair) }

  var seeds = @draft.wanted.keys()
  @draft.shuffle(edit seeds)
  counts = @draft.space.value_counts
  seeds.sort_by_int(pair => -counts[pair.first.factor] * counts[pair.second.factor])
  seeds.sort_by_int(pair => gaps[pair].last_tried else 0)
  seeds
}
