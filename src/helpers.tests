// Small models and histories that several modules' tests use.
import time { Date }
import ./factors_file
import ./history { Assignment, History, State }
import ./model { Model }
import ./setups { Setup }

const example_file: [u8] = embed "../example/factors.txt"

// Returns the example's factors.txt, with any further lines.
pub fn shopping_app(more_lines: Str = "") -> Text { "{example_file.utf8_lossy()}{more_lines}" }

pub const two_of_each = """
  factor device: Pixel, Redmi
  factor language: English, Hindi
  factor payment: UPI, Card

  """

// Returns this day of March 2024, counting on into other months.
pub fn march(day: Int) -> Date {
  Date { year: 2024, month: 3, day: 1 }.plus_days(day - 1) else panic("no such date")
}

// A value of one of the cube's factors.
pub type Digit = Size where it < 3

// Returns a model whose factors a, b and c each have the values 0, 1 and 2, with any further lines.
pub fn cube(more_lines: Str = "") -> Model {
  factors_file.parse(
    "factor a: 0, 1, 2\nfactor b: 0, 1, 2\nfactor c: 0, 1, 2\n{more_lines}"
  ) catch e {
    panic("{e.message}")
  }
}

// Returns the cube as of a day in March.
pub fn cube_on(day: Int, more_lines: Str) -> Model {
  Model { ..cube(more_lines), today: march(day) }
}

// "012" stands for a=0, b=1 and c=2.
pub fn assignment(digits: Str, state: State) -> Assignment {
  var setup = Map<Text, Text>()
  for at, digit in digits.char_list() { setup["abcd"[at..at + 1]] = "{digit}" }
  Assignment { setup, state }
}

pub fn history_of(rows: [(Str, State)]) -> History {
  History { assignments: rows.map(((digits, state)) => assignment(digits, state)) }
}

// Each row ends with the day in March of its outcome.
pub fn dated_history(rows: [(Str, State, Int)]) -> History {
  History {
    assignments: rows.map(((digits, state, day)) => Assignment {
      ..assignment(digits, state),
      date: march(day),
    }),
  }
}

// Returns the setups of the open assignments, written as `assignment` takes them.
pub fn sheet_of(history: History) -> List<Text> {
  history.assignments.filter(row => row.state is :open).map(row => digits_of(row))
}

// Returns a setup of the cube, written in the same way.
pub fn digits_in(setup: Setup) -> Text { setup.choices().map(choice => "{choice.value}").join("") }

pub fn digits_of(row: Assignment) -> Text { row.setup.values().join("") }

// Returns the setups of all the variations so far.
pub fn variations_in(history: History) -> List<Text> {
  history.assignments.filter(row => row.purpose is :variation(_)).map(row => digits_of(row))
}
