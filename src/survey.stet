// Where the testing stands: the open failures, and why each missing pair is missing.
import ./coverage
import ./failures { Finding, Trial }
import ./history { History }
import ./model { Model }
import ./search
import ./setups { Pair, Space }

pub table Reason | label: Str                | is_ready: Bool {
  untried        | "not tried"               | true
  lapsed         | "lapsed after a change"   | true
  blocked        | "blocked when last tried" | true
  failed         | "failed when last tried"  | true
  held           | "waiting for a fix"       | false
  no_equipment   | "waiting for equipment"   | false
}

pub data Gap {
  reason: Reason,
  last_tried: Int?,  // The last assignment with this pair that has an outcome.
}

pub data Survey {
  covered_count: Size,
  gaps: Map<Pair, Gap>,
  trials: List<Trial>,
  findings: List<Finding>,
}

pub fn Survey.of(model: Model, history: History) -> Survey {
  claim result.covered_count == coverage.measure(model, history).covered.size
  claim result.gaps.size == coverage.measure(model, history).missing.size
  claim every pair: Pair {
    result.gaps.has(pair) == coverage.measure(model, history).missing.has(pair)
  }

  measured = coverage.measure(model, history)
  trials = failures.trials_of(model, history)
  findings = failures.findings(model.possible(), trials)
  last_tried = last_outcomes(trials, measured.missing)
  runnable = model.runnable()
  runnable_pairs = if model.unavailable.is_empty() {
    copy measured.missing
  } else {
    search.possible_pairs(runnable)
  }

  promising = runnable.with_rules(failures.suspect_rules(findings))

  var gaps = Map<Pair, Gap>()
  missing = measured.missing.keys()
  for at, pair in missing {
    invariant gaps.keys() == missing[..at]

    number = last_tried.get(pair)
    reason = if not runnable_pairs.has(pair) {
      Reason.no_equipment
    } else if number is some(last) {
      reason_after(trials[last - 1], pair, promising)
    } else {
      Reason.untried
    }

    gaps[pair] = Gap { reason, last_tried: number }
  }

  Survey { covered_count: measured.covered.size, gaps, trials, findings }
}

fn last_outcomes(trials: [Trial], pairs: Set<Pair>) -> Map<Pair, Int> {
  var last = Map<Pair, Int>()
  for trial in trials {
    if trial.state is :open | :withdrawn { continue }
    for pair in trial.setup.pairs() {
      if pairs.has(pair) { last[pair] = trial.number }
    }
  }

  last
}

// Suspects can be wrong, so they hold back only a pair that has itself failed since it last
// changed.
fn reason_after(last: Trial, pair: Pair, promising: Space) -> Reason {
  if last.state is :blocked { return :blocked }
  if not last.unchanged.has_pair(pair) { return :lapsed }
  if search.can_complete(promising, promising.blank().with_pair(pair)) { :failed } else { :held }
}
