// What's known about the failures that haven't been put right. A failure is narrowed down by
// variations that each drop one of its values: if one still fails, that value wasn't the cause.
import ./search
import ./setups { Choice, Pair, Rule, Setup, Space }
import ./trials { Trial }

pub data Finding {
  failure: Trial,
  latest: Trial,  // The last time that this setup failed, which may be a retest.
  confirmed_at: Int?,  // The number of the first time that it failed again.
  variations: List<Trial>,  // Those that were completed.
  suspects: Setup,  // The values that may be the cause.
  is_misled: Bool,  // Whether the variations cleared a value that must be part of the cause.
  similar: List<Int> = [],  // The other failures that the suspects would account for.
}

// A change to any of the setup's values may have been the fix.
pub fn Finding.has_changed(self) -> Bool { not @latest.unchanged.is_whole() }

// A retest is due after such a change, and also once the latest failure has expired.
pub fn Finding.needs_retest(self) -> Bool { not @latest.fresh.is_whole() }

// Returns whether a setup with the suspects can still be expected to fail.
pub fn Finding.is_standing(self) -> Bool {
  @failure.setup.is_whole() and @latest.unchanged.includes(@suspects)
}

// Returns a finding for each failure that's still open and that no other accounts for, oldest
// first.
pub fn findings(possible: Space, trials: [Trial]) -> List<Finding> {
  open = trials.filter(trial => is_open_failure(trial, possible, trials))
  var found = List<Finding>()

  // Originals are placed before their variations. A failed variation is evidence about its
  // original, and needs a place of its own only if that has no finding.
  open_numbers = numbers_of(open)
  var generation = open.filter(trial => not trial.varies_any(open_numbers))
  while not generation.is_empty() {
    with_findings = Set.of(found.map(finding => finding.failure.number))
    place(edit found, generation.filter(trial => not trial.varies_any(with_findings)), trials)
    originals = numbers_of(generation)
    generation = open.filter(trial => trial.varies_any(originals))
  }

  found.sort_by_int(finding => finding.failure.number)
  found
}

fn numbers_of(trials: [Trial]) -> Set<Int> { Set.of(trials.map(trial => trial.number)) }

// Adds each failure to a finding that accounts for it, or else gives it one of its own.
fn place(edit found: List<Finding>, failures: [Trial], trials: [Trial]) {
  var candidates = failures.map(failure => examine(failure, trials))
  blame_common_pairs(edit candidates, trials)

  // The narrowest go first, since they account for the most.
  candidates.sort_by_int(finding => finding.suspects.choices().size)
  for finding in take candidates {
    if edit found.first_where(other => other.accounts_for(finding.failure)) is some(other) {
      other.similar.push(finding.failure.number)
    } else {
      found.push(finding)
    }
  }
}

// A failure is open until its setup passes or is forbidden. If the factors were edited so that it's
// no longer a whole setup, a later test of what's left of it takes its place, even by failing.
fn is_open_failure(trial: Trial, possible: Space, trials: [Trial]) -> Bool {
  if trial.state is not :failed or trial.setup.choices().is_empty() { return false }
  is_whole = trial.setup.is_whole()
  is_closed = trials[trial.number..].any(later => {
    (later.state is :passed or (later.state is :failed and not is_whole))
      and later.setup.includes(trial.setup)
  })

  not is_closed and search.can_complete(possible, trial.setup)
}

// Returns the number of the last pass that still counts for some values, or 0. Only one that comes
// after a failure can clear its suspects, since the fault may have crept in at any time.
fn last_pass(trials: [Trial], has_values: fn(Setup) -> Bool) -> Int {
  trials.last_where(trial => trial.state is :passed and has_values(trial.fresh))?.number else 0
}

fn examine(failure: Trial, trials: [Trial]) -> Finding {
  later = trials[failure.number..]
  variations = later.filter(
    trial => trial.state.is_completed() and trial.purpose == :variation(failure.number)
  )
  var suspects = copy failure.setup
  for variation in variations {
    if variation.state is :failed { suspects = suspects.shared_with(variation.setup) }
  }

  // A variation can fail for a reason of its own, and so clear a value that's to blame.
  is_misled = suspects.choices().is_empty()
    or last_pass(trials, fresh => fresh.includes(suspects)) > failure.number
  Finding {
    failure,
    latest: later.last_where(trial => trial.repeats(failure)) else failure,
    confirmed_at: later.first_where(trial => trial.repeats(failure))?.number,
    variations,
    suspects: if is_misled { failure.setup } else { suspects },
    is_misled,
  }
}

// With fewer than this, a pair is often blamed for having been in bad company.
const telling_count = 3

// Variations find nothing if it takes two changes to escape a fault, and a pair that can't pass
// would then be tried in one setup after another. So it's blamed once several such failures share
// it, with no pass of it after them.
fn blame_common_pairs(edit found: [Finding], trials: [Trial]) {
  var sharers = Map<Pair, List<Int>>()
  for finding in found {
    if not finding.is_misled { continue }
    for pair in finding.latest.unchanged.pairs() {
      sharers.get_or_insert(pair, []).push(finding.failure.number)
    }
  }

  sharers.retain((_, numbers) => numbers.size >= telling_count)
  for pair, edit numbers in sharers {
    passed = last_pass(trials, fresh => fresh.has_pair(pair))
    numbers.retain(number => number > passed)
  }

  sharers.retain((_, numbers) => numbers.size >= telling_count)
  for edit finding in found {
    common = finding.latest.unchanged.pairs().filter(pair => {
      sharers.get(pair) is some(numbers) and numbers.has(finding.failure.number)
    })

    if common.max_by(pair => sharers[pair].size) is some(pair) {
      finding.suspects = Setup.blank(finding.suspects.values.size).with_pair(pair)
    }
  }
}

fn Finding.accounts_for(self, other: Trial) -> Bool {
  other.setup == @failure.setup or (@is_standing() and other.setup.includes(@suspects))
}

// Returns rules against the combinations that are expected to fail.
pub fn suspect_rules(found: [Finding]) -> List<Rule> {
  found
    .filter(finding => finding.is_standing())
    .map(finding => Rule.against(finding.suspects.choices()))
}
