// Notices values whose tests keep being blocked. Their pairs stay missing, so a greedy planner
// would put them in more and more setups, and block the other pairs along with them.
import ./failures { Trial }
import ./setups { Choice }

// Fewer in a row than this often happens to a value that was only in bad company.
const telling_streak = 3

// This many blocked tests in a row are an outage, which counts only against the values in them all.
const outage_length = 6

// Returns the values whose last few outcomes were all blocked, with the longest streak first.
pub fn often_blocked(trials: [Trial]) -> List<Choice> {
  var streaks = Map<Choice, Int>()
  outcomes = trials.filter(trial => trial.state is :passed | :failed | :blocked)
  for run in outcomes.chunks_by(trial => trial.state) {
    if run[0].state is :blocked and run.size >= outage_length {
      common = run[0].setup.choices().filter(choice => run.all(trial => trial.setup.has(choice)))
      for choice in common { streaks.get_or_insert(choice, 0) += run.size }
      continue
    }

    for trial in run {
      for choice in trial.setup.choices() {
        if trial.state is :blocked { streaks.increment(choice) } else { streaks[choice] = 0 }
      }
    }
  }

  streaks.keys()
    .filter(choice => streaks[choice] >= telling_streak)
    .sorted_by(choice => -streaks[choice])
}
