// Runs generated campaigns through the commands, beside the plain model.
import server/scenarios { CommandResult, run_command, write_file }
import ../helpers { march }
import ../history { History }
import ../main { lines_of, output_of, save_history, saved_history, set_clock, with_factors }
import ../plain { Step, Value, World, factor_names, pairs_in }
import ../survey { Reason }

fn pairs(count: Int) -> Text { count.with_noun("pair", "pairs") }

fn expected_headline(world: World) -> Text {
  total = world.possible_pairs().size
  missing = world.missing_pairs().size
  "Covered {total - missing} of {pairs(total)}, with {missing} missing."
}

fn expected_sheet(world: World, history: History) -> List<Text> {
  var missing = world.missing_pairs(), lines = List<Text>()
  for index, run in world.runs {
    if run.state is not :open { continue }
    added_count = pairs_in(run.setup).count(pair => missing.has(pair))
    missing = missing.difference(Set.of(pairs_in(run.setup)))
    why = match history.assignments[index].purpose {
      :cover => "adds {pairs(added_count)}"
      :retest(number) => "retests #{number}"
      :variation(number) => {
        dropped = world.listed_in(world.runs[number - 1]).filter(name => not run.setup.has(name))
        "varies #{number}: {dropped.map(name => name[..1]).join(", ")}"
      }
    }

    lines.push("{index + 1} {run.setup.map(name => name[2..]).join(" ")} {why}")
  }

  if lines.is_empty() and missing.is_empty() {
    return ["Nothing to assign: every pair is covered."] + world.next_to_expire()
  }

  if lines.is_empty() {
    return ["Nothing to assign: {pairs(missing.size)} must wait for equipment or a fix."]
      + world.next_to_expire()
  }

  lines.insert(0, "# {factor_names[..world.factor_count].join(" ")} why")
  lines + ["If these all pass, {pairs(missing.size)} will be missing."]
}

fn check_reports(world: World) {
  gaps = world.gaps()
  rows: List<Text> = gaps.map(((one, other), (reason, last)) => {
    "{one} {other} {reason}{last.map(number => " (#{number})") else ""}"
  })

  listing = output_of("missing")
  expect lines_of(listing.replace("waiting for a fix", "failed when last tried")).sorted()
    == if rows.is_empty() { ["No pairs are missing."] } else { rows.sorted() }

  status = lines_of(output_of("status"))
  expect status[0] == expected_headline(world)
  expect status.filter(line => line.starts_with("Next to expire")) == world.next_to_expire()
  for reason in Reason.all {
    count = listing.count(reason.label)
    expect status.filter(line => line.ends_with(reason.label))
      == if count == 0 { [] } else { ["{count} {reason.label}"] }
  }
}

// Enters each outcome that `now` has and `was` doesn't, in one command.
fn enter_outcomes(was: World, now: World) {
  var options = List<Text>()
  for index, run in now.runs {
    if run.state == was.runs[index].state { continue }
    options.push("--{run.state.name} {index + 1}")
    if was.runs[index].state is not :open { options.push("--amend") }
  }

  if not options.is_empty() { _ = output_of("record {options.join(" ")}") }
}

fn enter_swap(was: World, now: World, number: Int, given: [Value]) {
  result = run_command("swap {number} {given.map(value => value.name()).join(" ")}")
  if now.runs.get(was.runs.size) is some(run) {
    expect result == CommandResult {
      stdout: "Swapped #{number} for #{now.runs.size}: {run.setup.join(", ")}\n",
    }
  } else {
    expect result.exit_code == 1 and result.stdout == "" and result.stderr != ""
  }
}

fn enter_change(was: World, now: World, name: Str) {
  lapsed_count = now.missing_pairs().size - was.missing_pairs().size
  expect output_of("changed {name}")
    == "Evidence lapsed for {pairs(lapsed_count)}. {expected_headline(now)}\n"
}

// Takes the step in the model, and then as the lead would.
fn take_step(edit world: World, edit history: History, step: Step) {
  if step is :day(size, _) { take_step(edit world, edit history, :plan(size)) }
  was = copy world
  world.apply(edit history, step)
  write_file("factors.txt", world.factors_text())
  set_clock(march(world.today))
  match step {
    :plan(size) => expect lines_of(output_of("plan -n {size}"))
        .filter(line => not line.starts_with("Withdrawn: "))
      == expected_sheet(world, history)
    :swap(position, given) => enter_swap(was, world, was.number_at(position), given)
    :day(_, _) | :amend(_, _) => enter_outcomes(was, world)
    :change_value(value) => if value.factor < world.factor_count {
      enter_change(was, world, value.name())
    }
    :change_factor(factor) => if factor < world.factor_count {
      enter_change(was, world, factor_names[factor])
    }
    :redate(_, _) => for index, run in world.runs {
      if run.day is some(day) and run.day != was.runs[index].day {
        _ = output_of("record --amend --{run.state.name} {index + 1} --date {march(day)}")
      }
    }
    :lose_dates => save_history(history)
    :forbid(_, _) | :lift_rule | :toggle_equipment(_) | :toggle_last_factor => {}
    :expire(_, _) | :lift_lifetime | :wait(_) | :go_back(_) => {}
  }
}

type Steps = List<Step> where it.size <= 20

test "what the commands save and print agrees with the plain model at each step" (steps: Steps)
    with scenarios {
  set_time_limit(120s)
  with_factors(World {}.factors_text(), () => {
    var world = World {}, history = History {}
    for step in steps {
      take_step(edit world, edit history, step)
      expect saved_history() == history

      // The commands refuse such a factors.txt, as factors.tests shows.
      if world.allowed_setups().is_empty() { return }
      check_reports(world)
    }
  })
}
