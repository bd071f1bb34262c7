// How the tests are shared out among the kinds of work. A test's place is its position, from 1,
// among all of the tests that are run. So a few each day still add up to the shares, and what's
// withdrawn takes no place.
import ./history { History }

// Retests and variations, pairs that are likely to be blocked or to fail, and the other pairs.
pub type Share = failures | risky | safe

// The places go round in this order. Failures get half, so that a bad day doesn't stop the coverage
// from growing. A tenth is kept for risky pairs, to find out whether their cautions still apply.
const round: List<Share> = [
  :failures,
  :safe,
  :failures,
  :safe,
  :failures,
  :safe,
  :failures,
  :safe,
  :failures,
  :risky,
]

pub fn share_at(place: Int) -> Share { round[(place - 1) % round.size] }

// How many of some places are set aside. The safe pairs have the rest.
pub data Quotas { failures: Int, risky: Int }

// Returns the quotas for the places from `first` to `last`.
pub fn Quotas.of(first: Int, last: Int) -> Quotas {
  Quotas {
    failures: count_up_to(last, :failures) - count_up_to(first - 1, :failures),
    risky: count_up_to(last, :risky) - count_up_to(first - 1, :risky),
  }
}

// This counts whole rounds at once, since a sheet's size has no limit.
fn count_up_to(place: Int, share: Share) -> Int {
  place / round.size * round.count(other => other == share)
    + round[..place % round.size].count(other => other == share)
}

// Returns whether a whole round of tests has been run, and anything has been withdrawn since the
// first of the last round's worth.
pub fn has_late_withdrawals(history: History) -> Bool {
  var run_count = 0, has_any = false
  for assignment in reverse history.assignments {
    if assignment.state is :withdrawn { has_any = true }
    if assignment.state.is_outcome() { run_count += 1 }
    if run_count == round.size { return has_any }
  }

  false
}
