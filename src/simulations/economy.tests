// Covering every pair takes few setups, even with tests blocked along the way.
import ../coverage
import ../helpers { cube }
import ../team { Team, blocked_if, example_team }

test "successive days cover every pair, in nearly the fewest setups" {
  var team = Team { model: cube("factor d: 0, 1, 2") }
  for _ in 0..5 { team.run_day(4, _ => :passed) }
  expect coverage.measure(team.model, team.history).missing.is_empty()
  expect team.history.assignments.size <= 12  // The fewest is 9, of 81.
}

test "whenever an outage comes and however long it lasts, the example takes few more setups" {
  set_time_limit(120s)
  size = Size(each(2, 5, 20))
  start = each(0, 10, 20)
  length = each(6, 20, 60)
  var team = example_team(), number = 0

  // With no outage it takes from 31 to 33, depending on the sheet's size.
  team.run_until_done(size, limit: 38 + length, _ => {
    number += 1
    blocked_if(start < number <= start + length)
  })
}

test "an odd blocked test adds no more than three setups to the example" {
  set_time_limit(120s)
  odd_one = each(1..=31)
  var team = example_team(), number = 0
  team.run_until_done(20, limit: 31 + 3, _ => {
    number += 1
    blocked_if(number == odd_one)
  })
}
