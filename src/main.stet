// The command line and the files. The rest of the program uses no ports.
import cli
import io
import system
import ./factors_file
import ./model { Model }
import ./search

// Plans manual tests that cover every pair of the values in factors.txt.
type Command =
  | status  // sum up the coverage

Command is cli.Cli

// Stops the command with a message for the user.
data Refusal { message: Text }

fn load_model() -> Model {
  model = factors_file.parse(io.read_text("factors.txt")) catch factors_file.InvalidFile(e) {
    place = if e.line_number is some(number) { ", line {number}" } else { "" }
    fail Refusal { message: "factors.txt{place}: {e.message}" }
  }

  space = model.possible()
  if not search.can_complete(space, space.blank()) {
    fail Refusal { message: "factors.txt: every setup is forbidden" }
  }

  model
}

// Carries out a command, and returns what to print.
fn run(command: Command) -> Text {
  match command {
    :status => "{search.possible_pairs(load_model().possible()).size} pairs to cover.\n"
  }
}

fn report_error(message: Str) -> u8 { io.report(1, "pairplan: {system.unquoted_line(message)}") }

fn main() -> u8 {
  command = cli.read<Command>("pairplan") catch e { return cli.report(e) }
  io.write_stdout(run(command)) catch e {
    return match e {
      Refusal(refusal) => report_error(refusal.message)
      io.Error(problem) => report_error(problem.unquoted())
    }
  }

  0
}
