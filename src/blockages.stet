// Notices values and pairs whose tests keep being blocked. Such a value's pairs stay missing, so a
// greedy planner would put it in more and more setups, and block the other pairs along with it.
import ./setups { Choice, Pair, Setup }
import ./trials { Trial }

// Fewer in a row than this often happens to a value that was only in bad company.
const telling_streak = 3

// This many blocked tests in a row are an outage, which counts only against the values in them all.
const outage_length = 6

// A pair that's been blocked this often is retried with no eye to other pairs. If it
// took fewer, a few days' outage would be followed by setups that add very little.
pub const long_streak = 12

// Returns the values whose last few outcomes were all blocked, with the longest streak first.
pub fn often_blocked(trials: [Trial]) -> List<Choice> {
  var streaks = Map<Choice, Int>()
  outcomes = trials.filter(trial => trial.state.is_outcome())
  for run in outcomes.chunks_by(trial => trial.state) {
    if run[0].state is :blocked and run.size >= outage_length {
      common = run[0].setup.choices().filter(choice => run.all(trial => trial.setup.has(choice)))
      for choice in common { streaks.get_or_insert(choice, 0) += run.size }
      continue
    }

    for trial in run {
      for choice in trial.setup.choices() {
        if trial.state is :blocked { streaks.increment(choice) } else { streaks[choice] = 0 }
      }
    }
  }

  streaks.keys()
    .filter(choice => streaks[choice] >= telling_streak)
    .sorted_by(choice => -streaks[choice])
}

// Returns those of these pairs that have been blocked a few times since they last passed, each with
// that streak, up to `long_streak`. A failure doesn't end it, since that may be another value's
// fault. An outage counts here, since it looks just like a day on which each setup had a value
// that's always blocked.
pub fn stuck_pairs(trials: [Trial], pairs: [Pair]) -> Map<Pair, Int> {
  streaks = Map.of(pairs, pair => (pair, pair_streak(trials, pair)))
  streaks.filter((_, streak) => streak >= telling_streak)
}

// Returns the setup in which the pair last passed, unless that has been blocked or has failed
// since.
pub fn proven_setup(trials: [Trial], pair: Pair) -> Setup? {
  pass = try trials.last_where(trial => trial.state is :passed and trial.setup.has_pair(pair))
  is_spoiled = trials[pass.number..].any(trial => {
    trial.state is :blocked | :failed and trial.setup == pass.setup
  })

  if is_spoiled { none } else { pass.setup }
}

fn pair_streak(trials: [Trial], pair: Pair) -> Int {
  var streak = 0
  for trial in reverse trials {
    if not trial.setup.has_pair(pair) { continue }
    if trial.state is :passed or streak == long_streak { break }
    if trial.state is :blocked { streak += 1 }
  }

  streak
}
