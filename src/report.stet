// The text that the commands print.
import unicode
import ./coverage { Coverage }
import ./history { History }
import ./model { Model }

// Lists the open assignments, each with the reason to try it.
pub fn sheet(model: Model, history: History) -> Text {
  var missing = coverage.measure(model, history).missing
  var rows: List<List<Text>> = [["#"] + model.factors.map(factor => factor.name) + ["why"]]
  for index, assignment in history.assignments {
    if assignment.state is not :open { continue }
    setup = model.setup_of(assignment.setup)
    missing_before = missing.size
    for pair in setup.pairs() { missing.swap_remove(pair) }
    reason = match assignment.purpose {
      :cover => "adds {pair_count(missing_before - missing.size)}"
      :retest(number) => "retests #{number}"
      :variation(number) => {
        failed = model.setup_of(history.assignments[number - 1].setup)
        dropped = failed.choices().filter(choice => not setup.has(choice))
        "varies #{number}: {dropped.map(choice => model.factors[choice.factor].name).join(", ")}"
      }
    }

    rows.push(["{index + 1}"] + model.names_of(setup).values() + [reason])
  }

  if rows.size == 1 {
    return "Nothing to assign, with {pair_count(missing.size)} missing.\n"
  }

  unicode.format_table(rows, [:right])
    + "\nIf these all pass, {pair_count(missing.size)} will be missing.\n"
}

// Names the assignments that were open before a plan, and that it withdrew.
pub fn withdrawals(open_before: [Int], history: History) -> Text {
  withdrawn = open_before.filter(number => history.assignments[number - 1].state is :withdrawn)
  if withdrawn.is_empty() { "" } else { "Withdrawn: {number_ranges(withdrawn)}.\n\n" }
}

pub fn awaited(history: History) -> Text {
  numbers = history.open_numbers()
  if numbers.is_empty() {
    "No outcomes are awaited.\n"
  } else {
    "Awaiting outcomes: {number_ranges(numbers)}.\n"
  }
}

pub fn lapse(covered_before: Int, model: Model, history: History) -> Text {
  measured = coverage.measure(model, history)
  "Evidence lapsed for {pair_count(covered_before - measured.covered.size)}. {headline(measured)}"
}

pub fn status(model: Model, history: History) -> Text {
  headline(coverage.measure(model, history)) + awaited(history)
}

fn headline(measured: Coverage) -> Text {
  "Covered {measured.covered.size} of {pair_count(measured.covered.size + measured.missing.size)}.\n"
}

fn pair_count(count: Int) -> Text { count.with_noun("pair", "pairs") }

// Writes rising numbers as `record` reads them, as in "1-3,7".
fn number_ranges(numbers: [Int]) -> Text {
  var ranges = List<(Int, Int)>()
  for number in numbers {
    if edit ranges.last() is some(range) and range.1 + 1 == number {
      range.1 = number
    } else {
      ranges.push((number, number))
    }
  }

  ranges.map(((first, last)) => if first == last { "{first}" } else { "{first}-{last}" }).join(",")
}

expect number_ranges([1, 2, 3, 7, 9, 10]) == "1-3,7,9-10"
