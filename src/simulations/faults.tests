// Failures get their retests and variations, and faults are narrowed down and then left alone.
import ../coverage
import ../helpers {
  Digit, assignment, cube, dated_history, digits_in, digits_of, sheet_of, variations_in,
}
import ../history { History, State }
import ../plain { Fault, SheetSize, World }
import ../probes
import ../search
import ../setups { Setup }
import ../team { Team, example_team, failed_if }
import ../trials { trials_of }
import ./troubles { Upkeep, keep_up, part_with, wide_faults }

test "a broken pair is found and left alone, and is covered once it's fixed" {
  var team = Team { model: cube("factor d: 0, 1, 2") }
  for _ in 0..10 {
    team.run_day(6, setup => failed_if(digits_in(setup).starts_with("12")))
  }

  survey = team.survey()
  expect survey.gaps.values() is [gap] and gap.reason is :held
  expect survey.findings is [finding] and finding.suspects == Setup { values: [1, 2, none, none] }
  team.plan(6)
  expect sheet_of(team.history).is_empty()

  team.change("b=2")
  for _ in 0..3 { team.run_day(6, _ => :passed) }
  fixed = team.survey()
  expect fixed.gaps.is_empty() and fixed.findings.is_empty()
}

test "a language that's broken on both iPhones is found, and then left alone" {
  var team = example_team()
  faults = ["13", "15"].map(number => team.values("device=iPhone {number}, language=Telugu"))
  for _ in 0..5 {
    team.run_day(20, setup => failed_if(faults.any(fault => setup.includes(fault))))
  }

  team.plan(20)
  expect sheet_of(team.history).is_empty()
  expect team.suspects().size == 2 and Set.of(team.suspects()) == Set.of(faults)
}

test "however many values a fault takes in, planning ends, with the other pairs covered" {
  set_time_limit(120s)
  var team = example_team()
  fault = each(wide_faults(team.model.possible()))

  // The limit is a tenth of the setups that can be run.
  team.run_until_done(20, limit: 772, setup => failed_if(fault.excludes(setup)))

  // A pair may be given up on if it passes only with a value that the rules tie to others.
  untied = example_team("unavailable: payment=Apple Pay, network=Offline").model
  expect coverage.measure(team.model, team.history).covered
    .has_all(search.possible_pairs(untied.runnable().with_rules([fault])))
}

test "a fault that creeps into the example on day 5 is pinned down, and then avoided" {
  set_time_limit(120s)
  has_lifetime = each(true, false)
  var team = example_team(if has_lifetime { "expire: 7 days for checkout" } else { "" })
  fault = team.values("device=Redmi 12, theme=Dark")
  for day in 1..=90 {
    team.run_day(20, setup => failed_if(day >= 5 and setup.includes(fault)))
    if not has_lifetime and day % 7 == 0 { team.change("checkout") }
  }

  // From day 1, it takes 355 setups, of which 19 fail.
  expect team.suspects() == [fault]
  expect team.history.assignments.size <= 400 and team.count(:failed) <= 40
}

type StartDay = Int where 1 <= it <= 15

test "one steady fault is narrowed down to its own values, whenever it begins" (
  values: Fault,
  start: StartDay,
  upkeep: Upkeep,
  size: SheetSize,
) {
  set_time_limit(120s)
  var team = Team(World {}.factors_text())
  fault = part_with(values)
  for day in 1..start + 30 {
    team.run_day(size, setup => failed_if(day >= start and setup.includes(fault)))
    keep_up(edit team, upkeep)
  }

  // The releases end, and the team catches up.
  team.model.lifetimes.clear()
  limit = team.history.assignments.size + 2000
  team.run_until_done(20, limit, setup => failed_if(setup.includes(fault)))
  expect team.count(:failed) == 0 or team.suspects() == [fault]
}

test "a team of two narrows down a fault, although each day's change calls for a retest" {
  set_time_limit(120s)
  var team = example_team()
  fault = team.values("device=Redmi 12, language=Urdu")
  for _ in 0..100 {
    team.run_day(2, setup => failed_if(setup.includes(fault)))
    team.change("checkout")
  }

  expect team.suspects() == [fault]
}

test "a team of one looks into its failures, despite another plan each day" {
  set_time_limit(120s)
  var team = example_team()
  fault = team.values("device=Redmi 12")
  for _ in 0..100 {
    team.plan(1)
    team.change("checkout")
    team.run_day(1, setup => failed_if(setup.includes(fault)))
  }

  // Some of the half goes to the pairs that a retest took down.
  expect team.was_run().count(row => row.purpose is not :cover) >= 20
  expect team.suspects() == [fault]
}

test "a failure that expires before each plan is still varied, and still retested" {
  size = Size(each(1, 2, 3))
  variation_outcome = each(State.passed, State.blocked)
  model = cube("expire: 1 day\nunavailable: a=2, b=2, c=2")
  var team = Team { model, history: dated_history([("000", :failed, 1)]), day: 1 }
  for _ in 2..20 {
    team.run_day(size, setup => match digits_in(setup) {
      "000" => :failed
      "100" | "010" | "001" => variation_outcome
      else => :passed
    })
  }

  expect Set.of(variations_in(team.history)).size == 3
  expect team.history.assignments.count(row => row.purpose == :retest(1)) >= 2
}

type Setups = List<[Digit; 3]> where 1 <= it.size <= 4

fn failures_of(setups: Setups) -> History {
  History { assignments: setups.map(([a, b, c]) => assignment("{a}{b}{c}", :failed)) }
}

test "each retest and variation gets its turn, however often the others are blocked" (
  failed: Setups,
  is_changed: Bool,
  size: SheetSize,
) {
  var team = Team { model: cube(), history: failures_of(failed) }
  if is_changed { team.change("a") }
  survey = team.survey()
  due = probes.in_turn(survey.findings, survey.trials, cube().possible())

  // Each gets at least one place in two days.
  for _ in 0..2 * due.size { team.run_day(size, _ => :blocked) }
  trials = trials_of(cube(), team.history)
  expect due.all(probe => trials.any(trial => probe.is_met_by(trial.purpose, trial.setup)))
}

test "each failure is varied, however often changes call for retests that fail" (
  failed: Setups,
  size: SheetSize,
) {
  set_time_limit(120s)
  var team = Team { model: cube(), history: failures_of(failed) }
  failing = team.history.assignments.map(row => digits_of(row))
  for _ in 0..150 / size {
    team.change("a")
    team.run_day(size, setup => failed_if(failing.has(digits_in(setup))))
  }

  for finding in team.survey().findings {
    expect probes.probes_for(finding, cube().possible()).all(probe => probe.is_retest())
  }
}
