// Runs the real main on a simulated machine. The tests in commands/ use these helpers, and the few
// here are of the command line and the files themselves.
import server/scenarios { CommandResult, move_clock, read_file, run_command, write_file }
import ./history { Assignment, Purpose, State }

pub const shop = """
  factor device: Pixel, iPhone
  factor language: Hindi, Telugu
  factor payment: UPI, Apple Pay
  forbid: payment=Apple Pay, device!=iPhone
  feature checkout: payment

  """

pub const past_week: [u8] = embed "../test/past_week.json"

// Runs the scene on a machine that has this factors.txt, and no history yet.
pub fn with_factors(factors: Str, scene: fn()) {
  scenarios.run(main, autostart: false, files: [("factors.txt", factors)], scene)
}

// An assignment whose values have yet to be matched with their factors.
pub data Row { values: List<Text>, rest: Assignment }

// `values` are in the order of factors.txt, as in "Pixel, Hindi, UPI".
pub fn row(
  values: Str,
  state: State,
  date: Str = "",
  purpose: Purpose = :cover,
  changed: [Text] = [],
) -> Row {
  day: Date? = if date.is_empty() { none } else { Date.parse(date) else panic("no such date") }
  Row {
    values: values.split_text(", ").map(value => "{value}"),
    rest: Assignment { setup: Map(), state, date: day, purpose, changed: Set.of(changed) },
  }
}

pub fn write_history(rows: [Row]) {
  factors = factors_file.parse(read_file("factors.txt") else panic("there are no factors")).factors
  var history = History {}
  for past in rows {
    expect past.values.size == factors.size
    setup = Map.of_pairs(List.filled_by(factors.size, at => (factors[at].name, past.values[at])))
    history.assignments.push(Assignment { ..past.rest, setup })
  }

  save_history(history)
}

pub fn save_history(history: History) { write_file("history.json", encode_history(history)) }

// Runs a command that has to succeed, and returns what it printed.
pub fn output_of(arguments: Str) -> Text {
  result = run_command(arguments)
  expect result.stderr == "" and result.exit_code == 0
  result.stdout
}

// Returns the lines that aren't blank, with one space between columns.
pub fn lines_of(output: Str) -> List<Text> {
  output.lines().filter(line => not line.is_blank()).map(line => line.words().list().join(" "))
}

pub fn saved_history() -> History {
  saved = read_file("history.json") else return History {}
  decode_history(saved)
}

pub fn saved_states() -> List<State> {
  saved_history().assignments.map(assignment => assignment.state)
}

pub fn saved_dates() -> List<Date?> {
  saved_history().assignments.map(assignment => assignment.date)
}

// Sets the machine's clock to this hour of the date, in UTC.
pub fn set_clock(date: Date, hour: Int = 12) {
  move_clock(date.start_of_day() + 1h * hour - Clock.now())
}

pub fn refused(message: Str) -> CommandResult {
  CommandResult { exit_code: 1, stderr: "pairplan: {message}\n" }
}

test "a missing factors file, and a wrong command line" with scenarios {
  scenarios.run(main, autostart: false, () => {
    expect run_command("status") == refused("factors.txt: no such file or folder")
    expect run_command("stats").exit_code == 2
    expect output_of("--help").contains("usage")
  })
}

test "a malformed or impossible date is a wrong command line" with scenarios {
  with_factors(shop, () => {
    for command in [
      "plan",
      "swap 1 device=Pixel",
      "record --passed 1",
      "changed device",
      "status",
      "missing",
    ] {
      for date in ["2023-02-29", "2024-13-01", "2024-3-1", "01-03-2024", "2024-03-01T10:00", "''"] {
        expect run_command("{command} --date {date}").exit_code == 2
      }
    }

    expect read_file("history.json") is none
  })
}

test "each state and purpose, a change and a date are read from history.json" with scenarios {
  saved = [
    `{"setup": {"a": "0", "b": "0"}, "state": "failed", "changed": ["b"], "date": "2024-03-01"}`,
    `{"setup": {"a": "0", "b": "0"}, "state": "blocked", "purpose": {"retest": 1}}`,
    `{"setup": {"a": "1", "b": "0"}, "state": "passed", "purpose": {"variation": 1}}`,
    `{"setup": {"a": "0", "b": "1"}, "state": "withdrawn"}`,
    `{"setup": {"a": "1", "b": "1"}, "state": "open"}`,
  ]
  with_factors("factor a: 0, 1\nfactor b: 0, 1", () => {
    write_history([
      row("0, 0", :failed, "2024-03-01", changed: ["b"]),
      row("0, 0", :blocked, purpose: :retest(1)),
      row("1, 0", :passed, purpose: :variation(1)),
      row("0, 1", :withdrawn),
      row("1, 1", :open),
    ])
    expect decode_history("\{\"assignments\": [{saved.join(", ")}]}") == saved_history()
  })
}
