// The command line and the files. The rest of the program uses no ports.
import cli
import io
import json
import system
import time { Date }
import zone
import ./coverage
import ./factors_file
import ./history { Entry, EntryError, History, Outcome }
import ./model { Model }
import ./planner
import ./report
import ./search
import ./swaps { SwapError }

// Plans manual tests that cover every pair of the values in factors.txt.
data CommandLine {
  command: Command,
  date: Date?,  // when the tests were run, or the day to judge their age on (default: today)
}

type Command =
  | plan(PlanOptions)         // make the day's sheet of setups
  | swap(Swap)                // replace an open assignment with one that has these values
  | record(Outcomes)          // enter outcomes, by their numbers on a sheet, as in 1-15,18
  | changed(features: Names)  // let evidence lapse, for each FEATURE, FACTOR or FACTOR=VALUE
  | status                    // sum up the coverage and the open failures
  | missing                   // list each pair that isn't covered, and why

type Names = List<Text> where it.size > 0
type SheetSize = Size where it >= 1

data PlanOptions {
  size: SheetSize = 20,  // how many setups the team can try
}

data Swap { number: Int, values: Names }

data Outcomes {
  passed: List<Text>,   // the tests that ran to the end and passed
  failed: List<Text>,   // those that found a fault
  blocked: List<Text>,  // those that couldn't be finished
  amend: Bool,          // replace an outcome or its date, or give one to a withdrawn assignment
} where passed.size + failed.size + blocked.size > 0, "give --passed, --failed or --blocked"

CommandLine is cli.Cli { command as "COMMAND", date as "--date YYYY-MM-DD" }
PlanOptions is cli.Cli { size as "-n --size N" }
Swap is cli.Cli { number as "NUMBER", values as "FACTOR=VALUE" }

Outcomes is cli.Cli {
  passed as "--passed NUMBERS", failed as "--failed NUMBERS", blocked as "--blocked NUMBERS"
}

// Stops the command with a message for the user.
data Refusal { message: Text }

claim never uses files except [files.read, change_history]

fn local_date() -> Date {
  here = zone.local(system.time_zone()) catch e { fail Refusal { message: "{e}" } }
  here.to_local(Clock.now()).date
}

// `date` is the day to judge on, if it isn't the machine's.
fn load_model(date: Date?) -> Model {
  model = factors_file.parse(io.read_text("factors.txt")) catch factors_file.InvalidFile(e) {
    place = if e.line_number is some(number) { ", line {number}" } else { "" }
    fail Refusal { message: "factors.txt{place}: {e.message}" }
  }

  space = model.possible()
  if not search.can_complete(space, space.blank()) {
    fail Refusal { message: "factors.txt: every setup is forbidden" }
  }

  // With no lifetimes the day makes no difference, so an unknown time zone needn't stop anything.
  if model.lifetimes.is_empty() { model } else { Model { ..model, today: date else local_date() } }
}

// `contents` is none if there's no file yet.
fn decode_history(contents: [u8]?) -> History {
  saved = contents else return History {}
  json.decode_saved<History>(saved) catch e { fail Refusal { message: "history.json: {e}" } }
}

fn encode_history(history: History) -> List<u8> {
  "{json.pretty(json.encode(history))}\n".into_bytes()
}

fn load_history() -> History {
  saved = io.read("history.json") catch io.Error { reason: :missing, .. } { return History {} }
  decode_history(saved)
}

// Every save goes through here. Other runs wait their turn, and if `change` fails nothing is saved.
// Returns what `change` has to say.
fn change_history(change: pure fn(edit History) -> Text fails Refusal) -> Text {
  var output = ""
  io.update("history.json", contents => {
    var history = decode_history(contents)
    output = change(edit history)
    encode_history(history)
  })

  output
}

fn plan(size: Size, date: Date?) -> Text {
  model = load_model(date)
  change_history((edit history) => {
    open_before = history.open_numbers()
    planner.plan(model, edit history, size)
    report.withdrawals(open_before, history) + report.sheet(model, history)
  })
}

fn explain_swap(model: Model, number: Int, error: SwapError) -> Text {
  match error {
    :no_such_assignment => "there's no assignment {number}"
    :not_open(state) => "assignment {number} is marked {state.name}"
    :given_twice(factor) => "{model.factors[factor].name} is given twice"
    :no_difference => "no value would differ from assignment {number}'s"
    :flawed(:out_of_date) => "the new setup would lack a listed value for some factor"
    :flawed(:forbidden) => "the new setup would have a forbidden combination"
    :flawed(:unavailable) => "the new setup would need unavailable equipment"
    :flawed(:repeats(other)) => "the new setup is already on the sheet as #{other}"
    :flawed(:adds_no_pair) => "each pair of the new setup is covered or already on the sheet"
    :flawed(:not_a_retest(failure)) => "the new setup wouldn't be a retest of failure #{failure}"
    :flawed(:not_a_variation(failure)) =>
      "the new setup wouldn't be a variation of failure #{failure}"
  }
}

fn swap_values(number: Int, values: [Text], date: Date?) -> Text {
  model = load_model(date)
  given = values.map(value => factors_file.parse_choice(model, value)) catch e {
    fail Refusal { message: "{e.message}, so nothing was swapped" }
  }

  change_history((edit history) => {
    swaps.make(model, edit history, number, given) catch e {
      fail Refusal { message: "{explain_swap(model, number, e)}, so nothing was swapped" }
    }

    report.swapped(model, history, number)
  })
}

// Reads lists of numbers and ranges, such as "1-15,18".
fn parse_entries(lists: [Text], outcome: Outcome) -> List<Entry> {
  lists.flat_map(list => list.split(',').list().map(range => {
    (low, high) = range.trim().cut('-')
    if low.to_int() is some(first) and (high else low).to_int() is some(last) and first <= last {
      return Entry { first, last, outcome }
    }

    fail Refusal { message: "'{range}' isn't a number, or a range such as 1-15" }
  }))
}

fn explain_record(error: EntryError) -> Text {
  match error {
    :no_such_assignment(number) => "there's no assignment {number}"
    :two_outcomes(number) => "assignment {number} is given two outcomes"
    :already_settled(number, state) =>
      "assignment {number} is marked {state.name} (--amend changes that)"
    :future_date(date) => "{date} is in the future"
  }
}

fn record(outcomes: Outcomes, date: Date?) -> Text {
  entries = parse_entries(outcomes.passed, :passed)
    + parse_entries(outcomes.failed, :failed)
    + parse_entries(outcomes.blocked, :blocked)
  today = local_date()
  change_history((edit history) => {
    history.record(entries, outcomes.amend, today, date) catch e {
      fail Refusal { message: "{explain_record(e)}, so nothing was recorded" }
    }

    "Recorded. {report.awaited(history)}"
  })
}

fn note_change(names: [Text], date: Date?) -> Text {
  // The change is noted for all that the names stand for, and for nothing else.
  claim if succeeds { History.note_change called }
  claim before History.note_change(_, targets) {
    any factors_file.parse_changes(_, asked) returned named { asked == names and targets == named }
  }

  model = load_model(date)
  targets = factors_file.parse_changes(model, names) catch e { fail Refusal { message: e.message } }

  change_history((edit history) => {
    covered_before = coverage.measure(model, history).covered.size
    history.note_change(targets)
    report.lapse(covered_before, model, history)
  })
}

// Carries out a command, and returns what to print.
fn run(command: Command, date: Date?) -> Text {
  // No command loses an assignment or rewrites its setup. Only `record` gives one an outcome, and
  // only with --amend does that replace another.
  claim before encode_history(now) {
    last decode_history returned was and now.extends(was) and match command {
      :record(outcomes) => outcomes.amend or now.has_outcomes_of(was)
      else => now.has_outcomes_of(was) and was.has_outcomes_of(now)
    }
  }

  // No outcome gets younger, or gains a date, unless `record` has both --amend and --date.
  claim before encode_history(now) {
    last decode_history returned was
      and (now.has_dates_of(was)
        or (command is :record(outcomes) and outcomes.amend and date is not none))
  }

  match command {
    :plan(options) => plan(options.size, date)
    :swap(asked) => swap_values(asked.number, asked.values, date)
    :record(outcomes) => record(outcomes, date)
    :changed(names) => note_change(names, date)
    :missing => report.missing(load_model(date), load_history())
    :status => report.status(load_model(date), load_history())
  }
}

fn report_error(message: Str) -> u8 { io.report(1, "pairplan: {system.unquoted_line(message)}") }

fn main() -> u8 {
  line = cli.read<CommandLine>("pairplan") catch e { return cli.report(e) }
  io.write_stdout(run(line.command, line.date)) catch e {
    return match e {
      Refusal(refusal) => report_error(refusal.message)
      io.Error(problem) => report_error(problem.unquoted())
    }
  }

  0
}
