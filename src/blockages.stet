// Notices values and pairs whose tests keep being blocked. Such a value's pairs stay missing, so a
// greedy planner would put it in more and more setups, and block the other pairs along with it.
import ./setups { Choice, Pair, Setup }
import ./trials { Trial }

// With this many blocked outcomes, a value is often blocked and a pair is stuck. Fewer are common
// for one that was only in bad company. A value's count starts again at any completed test, and a
// pair's only at a pass.
const telling_block_count = 3

// This many blocked tests in a row are an outage, which counts only against the values in them all.
const outage_length = 6

// A pair that's been blocked this often since it passed is retried with no eye to other pairs. If
// it took fewer, a few days' outage would be followed by setups that add very little.
pub const long_stuck_count = 12

// Returns the values whose last few outcomes were all blocked, with the longest streak first.
pub fn often_blocked(trials: [Trial]) -> List<Choice> {
  var streaks = Map<Choice, Int>()
  outcomes = trials.filter(trial => trial.state.is_outcome())
  for run in outcomes.chunks_by(trial => trial.state) {
    if run[0].state is :blocked and run.size >= outage_length {
      common = run[0].setup.choices().filter(choice => run.all(trial => trial.setup.has(choice)))
      for choice in common { streaks.get_or_insert(choice, 0) += run.size }
      continue
    }

    for trial in run {
      for choice in trial.setup.choices() {
        if trial.state is :blocked { streaks.increment(choice) } else { streaks[choice] = 0 }
      }
    }
  }

  streaks.keys()
    .filter(choice => streaks[choice] >= telling_block_count)
    .sorted_by(choice => -streaks[choice])
}

// Returns those of these pairs that have been blocked a few times since they last passed, each with
// that count, up to `long_stuck_count`. A failure doesn't end it, since that may be another value's
// fault. An outage counts here, since it looks just like a day on which each setup had a value
// that's always blocked.
pub fn stuck_pairs(trials: [Trial], pairs: [Pair]) -> Map<Pair, Int> {
  counts = Map.of(pairs, pair => (pair, blocks_since_pass(trials, pair)))
  counts.filter((_, count) => count >= telling_block_count)
}

// Returns the setup in which the pair last passed, unless that has been blocked or has failed
// since.
pub fn proven_setup(trials: [Trial], pair: Pair) -> Setup? {
  pass = try trials.last_where(trial => trial.state is :passed and trial.setup.has_pair(pair))
  is_spoiled = trials[pass.number..].any(trial => {
    trial.state is :blocked | :failed and trial.setup == pass.setup
  })

  if is_spoiled { none } else { pass.setup }
}

fn blocks_since_pass(trials: [Trial], pair: Pair) -> Int {
  var count = 0
  for trial in reverse trials {
    if not trial.setup.has_pair(pair) { continue }
    if trial.state is :passed or count == long_stuck_count { break }
    if trial.state is :blocked { count += 1 }
  }

  count
}
