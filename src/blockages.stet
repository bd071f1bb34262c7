// Notices values whose tests keep being blocked. Their pairs stay missing, so a greedy planner
// would put them in more and more setups, and block the other pairs along with them.
import ./failures { Trial }
import ./setups { Choice }

// Fewer in a row than this often happens to a value that was only in bad company.
const telling_streak = 3

// Returns the values whose last few outcomes were all blocked, with the longest streak first.
pub fn often_blocked(trials: [Trial]) -> List<Choice> {
  var streaks = Map<Choice, Int>()
  for trial in trials {
    for choice in trial.setup.choices() {
      if trial.state is :blocked { streaks.increment(choice) }
      if trial.state.is_completed() { streaks[choice] = 0 }
    }
  }

  streaks.keys()
    .filter(choice => streaks[choice] >= telling_streak)
    .sorted_by(choice => -streaks[choice])
}
