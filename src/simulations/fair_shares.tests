// Over many sheets, failures get their half of the tests and risky pairs their tenth.
import ../blockages
import ../helpers { assignment, digits_in, history_of }
import ../plain { SheetSize }
import ../setups { Choice }
import ../team { Team, blocked_if }
import ../trials { trials_of }

test "stuck pairs get a tenth of the sheets and no more, while there's other work each day" {
  size = Size(each(1, 5, 20))
  ten = "0, 1, 2, 3, 4, 5, 6, 7, 8, 9"
  var team = Team("factor a: 0, 1, 2\nfactor b: {ten}\nfactor c: {ten}")

  // Each pair with a=0 is blocked three times, beside a=1 passing.
  for digit in 0..30 {
    team.history.assignments.push(assignment("0{digit % 10}{digit % 10}", :blocked))
    team.history.assignments.push(assignment("1{digit % 10}{digit % 10}", :passed))
  }

  while team.history.assignments.size < 160 {
    team.run_day(size, setup => blocked_if(digits_in(setup).starts_with("0")))

    team.change("b")
  }

  expect team.history.assignments[60..].count(row => row.setup["a"] == "0") == 10
}

// The team finishes the first `done_count` setups of each sheet, and the others stay open.
test "each kind of work gets its share, whatever the sheet's size and however much is left over" (
  size: SheetSize,
  done_count: SheetSize,
) {
  // There's more of each kind than fits: variations, pairs with a=0, and other pairs.
  ten = "0, 1, 2, 3, 4, 5, 6, 7, 8, 9"
  var team = Team("factor a: {ten}\nfactor b: {ten}\nfactor c: {ten}\nfactor d: {ten}")
  team.history = history_of([("0111", :blocked), ("0222", :blocked), ("0333", :blocked)])
  for digit in 1..10 {
    team.history.assignments.push(assignment("{digit}".repeat(4), :failed))
  }

  earlier_count = team.history.assignments.size
  var risky_count = 0
  while team.history.assignments.size < earlier_count + 40 {
    // Besides a=0, these may have a value that was beside it three times.
    trials = trials_of(team.model, team.history)
    named = blockages.often_blocked(trials)
    expect named.has(Choice { factor: 0, value: 0 })
    team.start_day(size)
    risky_count += team.history.assignments[trials.size..].count(row => {
      row.setup["a"] == "0"
        or (row.purpose is :cover
          and named.any(choice => team.model.setup_of(row.setup).has(choice)))
    })

    team.record_first(done_count, setup => blocked_if(digits_in(setup).starts_with("0")))
  }

  added = team.history.assignments[earlier_count..]
  expect added.count(row => row.purpose is not :cover) - added.size / 2 is 0 | 1
  expect risky_count - added.size / 10 is 0 | 1
}

type Habit =
  | swap
  | plan_ahead             // A change then withdraws all of that sheet,
  | plan_ahead_in_part     // or just the setups with some values.
  | cut_down(SheetSize)    // The first plan has this many more places.
  | fall_short(SheetSize)  // So many are left over, until a change withdraws them.

test "each kind of work gets its share of the tests that are run, whatever is withdrawn" (
  habit: Habit,
  size: SheetSize,
) {
  set_time_limit(120s)

  // There's more of each kind than fits: retests, pairs with a=0, and other pairs.
  ten = "0, 1, 2, 3, 4, 5, 6, 7, 8, 9"
  var team = Team("factor a: {ten}\nfactor b: {ten}\nfactor c: {ten}\nfactor d: {ten}")
  team.history = history_of([("0111", :blocked), ("0222", :blocked), ("0333", :blocked)])
  for number in 10..90 {
    team.history.assignments.push(assignment("1{number}1", :failed))
  }

  team.change("a=1")
  blocked = team.values("a=0")

  // The habit can't be known on the first day.
  var earlier_count = 0, risky_count = 0
  while team.day <= 1 or team.was_run().size < earlier_count + 60 {
    if team.day == 1 { earlier_count = team.was_run().size }
    team.start_day(size + (if habit is :cut_down(more) | :fall_short(more) { more } else { 0 }))
    if habit is :swap { team.swap_one(3) }
    if habit is :cut_down(_) { team.plan(size) }

    // Besides a=0, these may have a value that was beside it three times.
    named = blockages.often_blocked(trials_of(team.model, team.history))
    risky_count += team.history.open_numbers().first_items(size).count(number => {
      row = team.history.assignments[number - 1]
      setup = team.model.setup_of(row.setup)
      team.day > 1 and row.purpose is :cover and named.any(choice => setup.has(choice))
    })

    team.record_first(size, setup => blocked_if(setup.includes(blocked)))
    if habit is :plan_ahead | :plan_ahead_in_part { team.plan(size) }
    team.change(if habit is :plan_ahead_in_part { "a=0|1" } else { "d" })
  }

  run = team.was_run()[earlier_count..]
  expect run.count(row => row.purpose is not :cover) - run.size / 2 is 0 | 1
  expect risky_count - run.size / 10 is 0 | 1
}
