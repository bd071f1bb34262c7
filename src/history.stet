// Every assignment that was ever made, and what came of it. This is what history.json holds. It
// has names and not positions, so that the lead can reorder and extend the factors.
import json { Json }
import ./model { Model, Target }
import ./setups { Setup }

pub type State = open | withdrawn | passed | failed | blocked

// Blocked and withdrawn tests were never run to the end, so they say nothing about their setups.
pub fn State.is_completed(self) -> Bool { self is :passed | :failed }

// Why a setup was assigned. The number is that of the failure which it investigates.
pub type Purpose = cover | variation(Int) | retest(Int)

pub data Assignment {
  setup: Map<Text, Text>,  // The value of each factor.
  purpose: Purpose = :cover,
  state: State = :open,
  changed: Set<Text> = Set(),  // The factors whose value here a change has touched since.
}

// Returns the values for which this assignment's outcome still counts.
pub fn Assignment.unchanged_part(self, model: Model) -> Setup {
  Setup {
    values: model.factors.map(factor => if @changed.has(factor.name) {
      none
    } else {
      factor.position_in(@setup)
    }),
  }
}

// Returns whether it names just today's factors, and nothing that it tests has changed. Otherwise
// its outcome would count for other pairs than a sheet shows.
pub fn Assignment.is_up_to_date(self, model: Model) -> Bool {
  @setup.size == model.factors.size and @unchanged_part(model).is_whole()
}

// An assignment's number is its position, counted from 1.
pub data History { assignments: List<Assignment> = [] }

pub History is Json { is_saved = true }

pub fn History.open_numbers(self) -> List<Int> {
  var numbers = List<Int>()
  for index, assignment in @assignments {
    if assignment.state is :open { numbers.push(index + 1) }
  }

  numbers
}

// Lets the evidence about these values lapse. Open assignments are marked too, since they may have
// been run before the change.
pub fn History.note_change(edit self, targets: [Target]) {
  for edit assignment in @assignments {
    for target in targets {
      if target.touches(assignment.setup) { assignment.changed.add(target.factor) }
    }
  }
}

// The numbers from `first` to `last`, with the outcome to enter for them.
pub data Entry { first: Int, last: Int, outcome: State }

pub type EntryError =
  | no_such_assignment(Int)
  | two_outcomes(Int)
  | already_settled(number: Int, state: State)

// Enters all of the outcomes, or none of them if it fails. Only `may_amend` lets one replace an
// earlier outcome or go to a withdrawn assignment, since that's more often a mistyped number.
pub fn History.record(edit self, entries: [Entry], may_amend: Bool) {
  for entry in entries { @check_entry(entry, entries, may_amend) }
  for index, edit assignment in @assignments {
    if entries.first_where(entry => entry.names(index + 1)) is some(entry) {
      assignment.state = entry.outcome
    }
  }
}

fn Entry.names(self, number: Int) -> Bool { @first <= number <= @last }

fn History.check_entry(self, entry: Entry, entries: [Entry], may_amend: Bool) {
  for number in [entry.first, entry.last] {
    if not 1 <= number <= @assignments.size { fail EntryError.no_such_assignment(number) }
  }

  for index, assignment in @assignments {
    number = index + 1
    if not entry.names(number) { continue }
    if entries.any(other => other.names(number) and other.outcome != entry.outcome) {
      fail EntryError.two_outcomes(number)
    }

    if assignment.state != :open and assignment.state != entry.outcome and not may_amend {
      fail EntryError.already_settled(number, assignment.state)
    }
  }
}
