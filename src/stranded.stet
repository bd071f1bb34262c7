// Finds the missing pairs that a failing setup could take down with it again and again.
import ./failures { Finding }
import ./probes { Probe }
import ./setups { Pair, Setup }
import ./survey { Survey }

// A missing pair that was last tried in a retest that failed, or another setup that keeps failing.
pub data Stranded {
  pair: Pair,
  failed: Setup,
  awaits_retest: Bool,  // Whether that was a retest, and another with the pair is due.
}

// Returns those of these pairs that are stranded, given the probes that are due.
pub fn among(pairs: [Pair], survey: Survey, due: [Probe]) -> List<Stranded> {
  var failure_counts = Map<Setup, Int>()
  for trial in survey.trials {
    if trial.state is :failed { failure_counts.increment(trial.setup) }
  }

  pairs.filter_map(pair => {
    last = try survey.last_trial(pair)
    if last.state is not :failed { return none }
    awaits_retest = last.purpose is :retest(_)
      and due.any(probe => probe.is_retest() and probe.kept.has_pair(pair))
    if not awaits_retest and failure_counts[last.setup] < 2 { return none }
    some(Stranded { pair, failed: last.setup, awaits_retest })
  })
}

// Returns another setup with the pair that's due for a retest, and that first failed after a retest
// with the pair had. That's most likely the setup that the pair got of its own then.
pub fn Stranded.spare_setup(self, findings: [Finding]) -> Setup? {
  first = try findings.first_where(finding => {
    finding.confirmed_at is not none and finding.failure.setup.has_pair(@pair)
  })

  findings.last_where(finding => {
    finding.failure.setup.has_pair(@pair)
      and finding.failure.setup != @failed
      and first.confirmed_at is some(number)
      and finding.failure.number > number
      and finding.needs_retest()
  })?.failure.setup
}
