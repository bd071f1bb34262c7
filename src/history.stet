// Every assignment that was ever made, and what came of it. This is what history.json holds. It
// has names and not positions, so that the lead can reorder and extend the factors.
import json { Json }
import time { Date }
import ./model { Model, Target }
import ./setups { Choice, Setup }

pub type State = open | withdrawn | passed | failed | blocked

// The states that the lead can enter. Only a plan or a swap opens or withdraws an assignment.
pub type Outcome = State where it.is_outcome()

// The claims spell these states out for themselves, so that they'd catch a slip here.
pub fn State.is_outcome(self) -> Bool { self is :passed | :failed | :blocked }

// Blocked and withdrawn tests were never run to the end, so they say nothing about their setups.
pub fn State.is_completed(self) -> Bool { self is :passed | :failed }

// Why a setup was assigned. The number is that of the failure which it investigates.
pub type Purpose = cover | variation(Int) | retest(Int)

pub data Assignment {
  setup: Map<Text, Text>,  // The value of each factor.
  purpose: Purpose = :cover,
  state: State = :open,
  changed: Set<Text> = Set(),  // The factors whose value here a change has touched since.
  date: Date? = none,          // The day of its outcome. Old histories have none.
  // Its own number if a plan made it. A swap passes on that of the assignment that it replaces. Old
  // histories have none.
  planned_as: Size? = none,
}

// Whether the assignment has this value, and no change has touched it since.
pub spec fn Assignment.counts_for(self, model: Model, choice: Choice) -> Bool {
  model.is_named_in(choice, @setup) and not @changed.has(model.factors[choice.factor].name)
}

// Whether it counts for the value, and is younger than any lifetime that the value has. An undated
// outcome is too old for them all, and one from after the model's day for none.
pub spec fn Assignment.is_fresh_for(self, model: Model, choice: Choice) -> Bool {
  @counts_for(model, choice)
    and (model.lifetimes.get(choice) is not some(days)
      or (@date is some(date) and model.today.day_number() - date.day_number() < days))
}

// Returns the values that no change has touched since this was assigned.
pub fn Assignment.unchanged_part(self, model: Model) -> Setup {
  claim every choice: Choice { result.has(choice) == @counts_for(model, choice) }

  Setup {
    values: model.factors.map(factor => if @changed.has(factor.name) {
      none
    } else {
      factor.position_in(@setup)
    }),
  }
}

// Returns the values for which its outcome has neither lapsed nor expired.
pub fn Assignment.fresh_part(self, model: Model) -> Setup {
  claim every choice: Choice { result.has(choice) == @is_fresh_for(model, choice) }

  model.unexpired_part(@unchanged_part(model), @date)
}

// Returns whether it names just today's factors, and nothing that it tests has changed. Otherwise
// its outcome would count for other pairs than a sheet shows.
pub fn Assignment.is_up_to_date(self, model: Model) -> Bool {
  @setup.size == model.factors.size and @unchanged_part(model).is_whole()
}

// An assignment's number is its position, counted from 1.
pub data History { assignments: List<Assignment> = [] }

pub History is Json { is_saved = true }

// Whether each earlier assignment still has its number, setup and purpose, and its marks of
// changes.
pub spec fn History.extends(self, earlier: History) -> Bool {
  @assignments.size >= earlier.assignments.size and every index, was in earlier.assignments {
    now = @assignments[index]
    identical(now.setup, was.setup)
      and now.purpose == was.purpose
      and every factor in was.changed { now.changed.has(factor) }
  }
}

// Whether every outcome in `other` is here too, for the same number.
pub spec fn History.has_outcomes_of(self, other: History) -> Bool {
  every index, assignment in other.assignments {
    assignment.state is :open | :withdrawn
      or (index < @assignments.size and @assignments[index].state == assignment.state)
  }
}

// Whether every outcome in `other` has the same date here, or still has none.
pub spec fn History.has_dates_of(self, other: History) -> Bool {
  every index, assignment in other.assignments {
    assignment.state is :open | :withdrawn
      or (index < @assignments.size and @assignments[index].date == assignment.date)
  }
}

pub spec fn History.open_count(self) -> Int {
  @assignments.count(assignment => assignment.state is :open)
}

pub fn History.open_numbers(self) -> List<Int> {
  var numbers = List<Int>()
  for index, assignment in @assignments {
    if assignment.state is :open { numbers.push(index + 1) }
  }

  numbers
}

// Lets the evidence about these values lapse. Open assignments are marked too, since they may have
// been run before the change.
pub fn History.note_change(edit self, targets: [Target]) {
  // Just the values that a target names are marked, and nothing else changes.
  claim @assignments.size == (old @assignments).size
  claim every index, was in old @assignments {
    now = @assignments[index]
    identical(now, Assignment { ..was, changed: now.changed }) and every factor: Text {
      now.changed.has(factor)
        == (was.changed.has(factor) or any target in targets {
          target.factor == factor and was.setup.get(factor) is some(value) and match target.values {
            :only(named) => named.has(value)
            :all_but(named) => not named.has(value)
          }
        })
    }
  }

  for edit assignment in @assignments {
    for target in targets {
      if target.touches(assignment.setup) { assignment.changed.add(target.factor) }
    }
  }
}

// The numbers from `first` to `last`, with the outcome to enter for them.
pub data Entry { first: Int, last: Int, outcome: Outcome }

pub type EntryError =
  | no_such_assignment(Int)
  | two_outcomes(Int)
  | already_settled(number: Int, state: State)
  | future_date(Date)

// Enters all of the outcomes, or none of them if it fails. Only `may_amend` lets one replace an
// earlier outcome or go to a withdrawn assignment, since that's more often a mistyped number.
// `given` is the date that the lead gave them, if any.
pub fn History.record(
  edit self,
  entries: [Entry],
  may_amend: Bool,
  today: Date,
  given: Date? = none,
) {
  claim if fails { identical(self, old self) }
  claim @assignments.size == (old @assignments).size
  claim every index, was in old @assignments {
    now = @assignments[index]
    identical(now, Assignment { ..was, state: now.state, date: now.date })
      and (identical(now, was) or any entry in entries { entry.first <= index + 1 <= entry.last })
  }

  // Each outcome is entered.
  claim if succeeds {
    every entry in entries { 1 <= entry.first and entry.last <= @assignments.size }
  }

  claim if succeeds {
    every index, now in @assignments {
      every entry in entries {
        if entry.first <= index + 1 <= entry.last { now.state == entry.outcome }
      }
    }
  }

  // A new outcome is dated, and never after today. An earlier one's date changes only on request.
  claim if given is some(date) and date > today { fails }
  claim if succeeds {
    every index, was in old @assignments {
      every entry in entries {
        if entry.first <= index + 1 <= entry.last {
          @assignments[index].date
            == if was.state is :open | :withdrawn {
              some(given else today)
            } else if may_amend and given is not none {
              given
            } else {
              was.date
            }
        }
      }
    }
  }

  // No outcome gets younger by accident.
  claim (may_amend and given is not none) or @has_dates_of(old self)

  // Amendments, and outcomes for open assignments, are never refused if each number has just one,
  // and the date isn't in the future.
  claim if (given else today) <= today and every entry in entries {
    1 <= entry.first <= entry.last <= (old @assignments).size
      and (every index, was in old @assignments {
        may_amend or was.state is :open or not entry.first <= index + 1 <= entry.last
      })
      and (every other in entries {
        other == entry or other.last < entry.first or entry.last < other.first
      })
  } {
    succeeds
  }

  // No earlier outcome is replaced by accident.
  claim every index, was in old @assignments {
    may_amend or was.state is :open or @assignments[index].state == was.state
  }

  date = given else today
  if date > today { fail EntryError.future_date(date) }
  for entry in entries {
    for number in [entry.first, entry.last] {
      if not 1 <= number <= @assignments.size { fail EntryError.no_such_assignment(number) }
    }
  }

  @assignments = List.filled_by(@assignments.size, index => {
    was = @assignments[index]
    is_dated = entries.any(entry => entry.names(index + 1))
      and (not was.state.is_outcome() or (may_amend and given is not none))
    Assignment {
      ..was,
      state: state_after(was.state, index + 1, entries, may_amend),
      date: if is_dated { date } else { was.date },
    }
  })
}

fn Entry.names(self, number: Int) -> Bool { @first <= number <= @last }

fn state_after(state: State, number: Int, entries: [Entry], may_amend: Bool) -> State {
  entry = entries.first_where(entry => entry.names(number)) else return state
  if entries.any(other => other.names(number) and other.outcome != entry.outcome) {
    fail EntryError.two_outcomes(number)
  }

  if state != :open and state != entry.outcome and not may_amend {
    fail EntryError.already_settled(number, state)
  }

  entry.outcome
}
