// The text that the commands print.
import time { Date }
import unicode
import ./blockages
import ./coverage
import ./failures { Finding }
import ./history { History }
import ./model { Model }
import ./probes
import ./setups { Choice, Pair, Setup }
import ./survey { Reason, Survey }
import ./trials { Trial }

// Lists the open assignments, each with the reason to try it.
pub fn sheet(model: Model, history: History) -> Text {
  measured = coverage.measure(model, history)
  var missing = copy measured.missing
  var rows: List<List<Text>> = [["#"] + model.factors.map(factor => factor.name) + ["why"]]
  for index, assignment in history.assignments {
    if assignment.state is not :open { continue }
    setup = model.setup_of(assignment.setup)
    missing_before = missing.size
    for pair in setup.pairs() { missing.swap_remove(pair) }
    reason = match assignment.purpose {
      :cover => "adds {pair_count(missing_before - missing.size)}"
      :retest(number) => "retests #{number}"
      :variation(number) => {
        failed = model.setup_of(history.assignments[number - 1].setup)
        dropped = failed.choices().filter(choice => not setup.has(choice))
        "varies #{number}: {dropped.map(choice => model.factors[choice.factor].name).join(", ")}"
      }
    }

    rows.push(["{index + 1}"] + model.names_of(setup).values() + [reason])
  }

  if rows.size == 1 {
    return nothing_to_assign(missing.size) + next_to_expire(model, history, measured.covered)
  }

  unicode.format_table(rows, [:right])
    + "\nIf these all pass, {pair_count(missing.size)} will be missing.\n"
}

fn nothing_to_assign(missing_count: Int) -> Text {
  if missing_count == 0 { return "Nothing to assign: every pair is covered.\n" }
  "Nothing to assign: {pair_count(missing_count)} must wait for equipment or a fix.\n"
}

// Names the assignments that were open before a plan, and that it withdrew.
pub fn withdrawals(open_before: [Int], history: History) -> Text {
  withdrawn = open_before.filter(number => history.assignments[number - 1].state is :withdrawn)
  if withdrawn.is_empty() { "" } else { "Withdrawn: {number_ranges(withdrawn)}.\n\n" }
}

// Names the assignment that was just opened in place of this one.
pub fn swapped(model: Model, history: History, number: Int) -> Text {
  new_number = history.assignments.size
  setup = model.setup_of(history.assignments[new_number - 1].setup)
  "Swapped #{number} for #{new_number}: {describe(model, setup.choices())}\n"
}

pub fn awaited(history: History) -> Text {
  numbers = history.open_numbers()
  if numbers.is_empty() {
    "No outcomes are awaited.\n"
  } else {
    "Awaiting outcomes: {number_ranges(numbers)}.\n"
  }
}

pub fn lapse(covered_before: Int, model: Model, history: History) -> Text {
  measured = coverage.measure(model, history)
  lapsed_count = covered_before - measured.covered.size
  "Evidence lapsed for {pair_count(lapsed_count)}. {headline(measured.covered.size, measured.missing.size)}"
}

pub fn status(model: Model, history: History) -> Text {
  survey = Survey.of(model, history)
  var sections: List<Text> = [
    headline(survey.covered.size, survey.gaps.size)
      + reason_counts(survey)
      + next_to_expire(model, history, survey.covered),
  ]
  for finding in survey.findings { sections.push(failure(model, finding)) }
  often_blocked =
    blockages.often_blocked(survey.trials).filter(choice => is_available(model, choice))
  if not often_blocked.is_empty() {
    sections.push(
      "Blocked again and again: {describe(model, often_blocked)}.\n"
        + "  If that's missing equipment, mark it unavailable in factors.txt.\n"
    )
  }

  sections.push(awaited(history))
  sections.join("\n")
}

fn is_available(model: Model, choice: Choice) -> Bool {
  alone = Setup.blank(model.factors.size).with_choice(choice)
  not model.unavailable.any(rule => rule.excludes(alone))
}

fn headline(covered_count: Int, missing_count: Int) -> Text {
  "Covered {covered_count.with_commas()} of {pair_count(covered_count + missing_count)}, with {missing_count.with_commas()} missing.\n"
}

fn reason_counts(survey: Survey) -> Text {
  var text = ""
  for reason in Reason.all {
    count = survey.gaps.count((_, gap) => gap.reason == reason)
    if count > 0 { text += "  {count.with_commas()} {reason.label}\n" }
  }

  text
}

fn next_to_expire(model: Model, history: History, covered: Set<Pair>) -> Text {
  next = coverage.next_expiry(model, history, covered) else return ""
  "Next to expire: {pair_count(next.pair_count)} on {day_text(next.day_number)}.\n"
}

const days_in_400_years = 146_097

// A Date ends with the year 9999, but the calendar repeats itself every 400 years.
fn day_text(day_number: Int) -> Text {
  if time.DayNumber.of(day_number) is some(number) { return "{Date.from_day_number(number)}" }
  earlier = Date.from_day_number(day_number - days_in_400_years)
  "{earlier.year + 400}-{earlier.month.zero_pad(2)}-{earlier.day.zero_pad(2)}"
}

fn failure(model: Model, finding: Finding) -> Text {
  setup = finding.failure.setup
  var text = "Failure #{finding.failure.number}: {describe(model, setup.choices())}\n"
  for trial in finding.variations {
    differences = trial.setup.choices().filter(choice => not setup.has(choice))
    what = if differences.is_empty() {
      "a value that's no longer listed"
    } else {
      describe(model, differences)
    }

    text += "  #{trial.number} {trial.state.name} with {what}\n"
  }

  if finding.suspects != setup {
    text += "  Suspects: {describe(model, finding.suspects.choices())}\n"
  }

  if not finding.similar.is_empty() {
    text += "  Failed alike: {number_ranges(finding.similar.sorted())}\n"
  }

  if finding.has_changed() {
    text + "  Due for a retest, after a change.\n"
  } else if finding.needs_retest() {
    text + "  Due for a retest, as its result has expired.\n"
  } else if probes.probes_for(finding, model.possible()).is_empty() {
    text + "  No variations are left. It will be retested {retest_time(model, finding.latest)}.\n"
  } else {
    text + "  There are variations still to try.\n"
  }
}

fn retest_time(model: Model, latest: Trial) -> Text {
  if latest.date is some(date) and model.expiry_day(latest.setup.choices(), date) is some(day) {
    return "after a change, or on {day_text(day)}"
  }

  "after a change"
}

// Lists each missing pair, grouped by its two factors.
pub fn missing(model: Model, history: History) -> Text {
  gaps = Survey.of(model, history).gaps
  if gaps.is_empty() { return "No pairs are missing.\n" }
  pairs = gaps.keys().sorted_by(pair => (pair.first.factor, pair.second.factor))
  rows: List<List<Text>> = pairs.map(pair => {
    gap = gaps[pair]
    last = if gap.last_tried is some(number) { " (#{number})" } else { "" }
    [describe(model, [pair.first]), describe(model, [pair.second]), "{gap.reason.label}{last}"]
  })

  unicode.format_table(rows, [])
}

fn describe(model: Model, choices: [Choice]) -> Text {
  choices
    .map(choice => {
      factor = model.factors[choice.factor]
      "{factor.name}={factor.values[choice.value]}"
    })
    .join(", ")
}

fn pair_count(count: Int) -> Text { count.with_noun("pair", "pairs") }

// Writes rising numbers as `record` reads them, as in "1-3,7".
fn number_ranges(numbers: [Int]) -> Text {
  var ranges = List<(Int, Int)>()
  for number in numbers {
    if edit ranges.last() is some(range) and range.1 + 1 == number {
      range.1 = number
    } else {
      ranges.push((number, number))
    }
  }

  ranges.map(((first, last)) => if first == last { "{first}" } else { "{first}-{last}" }).join(",")
}

expect number_ranges([1, 2, 3, 7, 9, 10]) == "1-3,7,9-10"
