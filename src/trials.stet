// The history's assignments, with their names looked up in today's factors.
import time { Date }
import ./history { History, Purpose, State }
import ./model { Model }
import ./setups { Choice, Setup }

// How an assignment got onto a sheet.
pub type Origin =
  | planned
  // `original` is the setup that a plan gave. It's none if history.json names no such assignment.
  | swapped(original: Setup?)
  | unrecorded  // It was saved before history.json told those two apart.

pub data Trial {
  number: Int,
  setup: Setup,
  unchanged: Setup,  // The values that no change has touched since it was assigned.
  fresh: Setup,      // The unchanged values for which the outcome hasn't expired.
  state: State,
  purpose: Purpose,
  date: Date?,
  origin: Origin,
}

pub fn Trial.varies_any(self, numbers: Set<Int>) -> Bool {
  @purpose is :variation(original) and numbers.has(original)
}

pub fn Trial.repeats(self, failure: Trial) -> Bool { @state is :failed and @setup == failure.setup }

pub fn Trial.is_known_swap(self) -> Bool { @origin is :swapped(_) }

// Returns the setup that a plan asked for, as far as that's known.
pub fn Trial.planned_setup(self) -> read Setup {
  if @origin is :swapped(some(original)) { original } else { @setup }
}

// Returns whether it may have been swapped in for a setup that didn't have this value. Any
// unrecorded one may be a swap, so its own setup has to stand for its original.
pub fn Trial.may_replace_one_without(self, choice: Choice) -> Bool {
  match @origin {
    :planned | :swapped(none) => false
    :swapped(some(original)) => not original.has(choice)
    :unrecorded => not @setup.has(choice)
  }
}

pub fn trials_of(model: Model, history: History) -> List<Trial> {
  claim result.size == history.assignments.size
  claim every index, trial in result {
    assignment = history.assignments[index]
    trial.number == index + 1 and trial.state == assignment.state and every choice: Choice {
      trial.setup.has(choice) == model.is_named_in(choice, assignment.setup)
        and trial.unchanged.has(choice) == assignment.counts_for(model, choice)
        and trial.fresh.has(choice) == assignment.is_fresh_for(model, choice)
    }
  }

  List.filled_by(history.assignments.size, index => {
    assignment = history.assignments[index]
    unchanged = assignment.unchanged_part(model)
    Trial {
      number: index + 1,
      setup: model.setup_of(assignment.setup),
      unchanged,
      fresh: model.unexpired_part(unchanged, assignment.date),
      state: assignment.state,
      purpose: assignment.purpose,
      date: assignment.date,
      origin: origin_of(model, history, index + 1),
    }
  })
}

fn origin_of(model: Model, history: History, number: Int) -> Origin {
  planned_as = history.assignments[number - 1].planned_as else return :unrecorded
  if planned_as == number { return :planned }
  :swapped(history.assignments.get(planned_as - 1).map(original => model.setup_of(original.setup)))
}
