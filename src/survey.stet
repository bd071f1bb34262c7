// Where the testing stands: the open failures, and why each missing pair is missing.
import ./coverage
import ./failures { Finding }
import ./history { Assignment, History }
import ./model { Model }
import ./search
import ./setups { Pair, Space }
import ./trials { Trial, trials_of }

pub table Reason | label: Str                | is_ready: Bool {
  untried        | "not tried"               | true
  lapsed         | "lapsed after a change"   | true
  expired        | "expired"                 | true
  blocked        | "blocked when last tried" | true
  failed         | "failed when last tried"  | true
  held           | "waiting for a fix"       | false
  no_equipment   | "waiting for equipment"   | false
}

pub data Gap {
  reason: Reason,
  last_tried: Int?,  // The last assignment with this pair that has an outcome.
}

pub data Survey {
  covered: Set<Pair>,
  gaps: Map<Pair, Gap>,
  trials: List<Trial>,
  findings: List<Finding>,
}

// Returns the missing pairs that aren't waiting for anything.
pub fn Survey.ready_pairs(self) -> List<Pair> {
  @gaps.keys().filter(pair => @gaps[pair].reason.is_ready)
}

// Returns the last assignment that has an outcome for this missing pair.
pub fn Survey.last_trial(self, pair: Pair) -> read Trial? {
  @trials[(try @gaps[pair].last_tried) - 1]
}

spec fn has_outcome_for(model: Model, assignment: Assignment, pair: Pair) -> Bool {
  assignment.state is :passed | :failed | :blocked
    and model.is_named_in(pair.first, assignment.setup)
    and model.is_named_in(pair.second, assignment.setup)
}

// Whether this is the number of the last assignment with an outcome for the pair, or none if
// there's no such assignment.
spec fn is_last_try(model: Model, assignments: [Assignment], pair: Pair, number: Int?) -> Bool {
  (number is not some(last)
      or (1 <= last <= assignments.size and has_outcome_for(model, assignments[last - 1], pair)))
    and every index, assignment in assignments {
      index < (number else 0) or not has_outcome_for(model, assignment, pair)
    }
}

// Whether the pair's last outcome was a failure, and neither value has changed since.
pub spec fn failed_last(model: Model, assignments: [Assignment], pair: Pair) -> Bool {
  any index, assignment in assignments {
    is_last_try(model, assignments, pair, index + 1)
      and assignment.state is :failed
      and assignment.counts_for(model, pair.first)
      and assignment.counts_for(model, pair.second)
  }
}

// Whether it was a pass, and neither value has changed since.
spec fn passed_last(model: Model, assignments: [Assignment], pair: Pair) -> Bool {
  any index, assignment in assignments {
    is_last_try(model, assignments, pair, index + 1)
      and assignment.state is :passed
      and assignment.counts_for(model, pair.first)
      and assignment.counts_for(model, pair.second)
  }
}

pub fn Survey.of(model: Model, history: History) -> Survey {
  claim result.covered.size == coverage.measure(model, history).covered.size
  claim result.gaps.size == coverage.measure(model, history).missing.size
  claim every pair: Pair {
    result.gaps.has(pair)
      == (search.is_possible(model.possible(), pair)
        and not coverage.has_passed(model, history.assignments, pair))
  }

  claim every pair, gap in result.gaps {
    is_last_try(model, history.assignments, pair, gap.last_tried)
  }

  // A pair waits for equipment exactly when no setup that can be run today has it.
  claim every pair, gap in result.gaps {
    (gap.reason is :no_equipment) == not search.is_possible(model.runnable(), pair)
  }

  // It waits for a fix exactly when it has failed itself, and all such setups have suspects in
  // them.
  claim every pair, gap in result.gaps {
    (gap.reason is :held)
      == (search.is_possible(model.runnable(), pair)
        and failed_last(model, history.assignments, pair)
        and not search.is_possible(
          model.runnable().with_rules(failures.suspect_rules(result.findings)),
          pair,
        ))
  }

  // It has expired exactly when it can be run, and only age stops its last outcome from covering
  // it.
  claim every pair, gap in result.gaps {
    (gap.reason is :expired)
      == (search.is_possible(model.runnable(), pair)
        and passed_last(model, history.assignments, pair))
  }

  measured = coverage.measure(model, history)
  trials = trials_of(model, history)
  findings = failures.findings(model.possible(), trials)
  last_tried = last_outcomes(trials, measured.missing)
  runnable = model.runnable()
  runnable_pairs = if model.unavailable.is_empty() {
    copy measured.missing
  } else {
    search.possible_pairs(runnable)
  }

  promising = runnable.with_rules(failures.suspect_rules(findings))

  var gaps = Map<Pair, Gap>()
  missing = measured.missing.keys()
  for at, pair in missing {
    invariant gaps.keys() == missing[..at]
    invariant every done, gap in gaps {
      is_last_try(model, history.assignments, done, gap.last_tried)
    }

    invariant every done, gap in gaps {
      (gap.reason is :no_equipment) == not search.is_possible(runnable, done)
    }

    invariant every done, gap in gaps {
      (gap.reason is :held)
        == (search.is_possible(runnable, done)
          and failed_last(model, history.assignments, done)
          and not search.is_possible(promising, done))
    }

    invariant every done, gap in gaps {
      (gap.reason is :expired)
        == (search.is_possible(runnable, done) and passed_last(model, history.assignments, done))
    }

    number = last_tried.get(pair)
    reason = if not runnable_pairs.has(pair) {
      Reason.no_equipment
    } else if number is some(last) {
      reason_after(trials[last - 1], pair, promising)
    } else {
      Reason.untried
    }

    gaps[pair] = Gap { reason, last_tried: number }
  }

  Survey { covered: measured.covered, gaps, trials, findings }
}

spec fn is_last_trial(trials: [Trial], pair: Pair, number: Int?) -> Bool {
  (number is not some(last)
      or (1 <= last <= trials.size
        and trials[last - 1].state is :passed | :failed | :blocked
        and trials[last - 1].setup.has_pair(pair)))
    and every index, trial in trials {
      index < (number else 0)
        or not (trial.state is :passed | :failed | :blocked and trial.setup.has_pair(pair))
    }
}

fn last_outcomes(trials: [Trial], pairs: Set<Pair>) -> Map<Pair, Int> {
  proved require every index, trial in trials { trial.number == index + 1 }
  claim every pair: Pair {
    if pairs.has(pair) and pair.first.factor < pair.second.factor {
      is_last_trial(trials, pair, result.get(pair))
    }
  }

  var last = Map<Pair, Int>()
  for trial in trials {
    if not trial.state.is_outcome() { continue }
    tried = trial.setup.pairs()
    spec before_trial = last
    for done, pair in tried {
      invariant every other: Pair {
        last.get(other)
          == if pairs.has(other) and tried[..done].has(other) {
            some(trial.number)
          } else {
            before_trial.get(other)
          }
      }

      if pairs.has(pair) { last[pair] = trial.number }
    }
  }

  last
}

// Suspects can be wrong, so they hold back only a pair that has itself failed since it last
// changed.
fn reason_after(last: Trial, pair: Pair, promising: Space) -> Reason {
  if last.state is :blocked { return :blocked }
  if not last.unchanged.has_pair(pair) { return :lapsed }
  if last.state is :passed { return :expired }
  if search.can_complete(promising, promising.blank().with_pair(pair)) { :failed } else { :held }
}
