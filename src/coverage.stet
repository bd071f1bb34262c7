// Which pairs are covered. It's worked out from the history each time, so it can't be out of date.
import time { Date }
import ./history { Assignment, History }
import ./model { Model }
import ./search
import ./setups { Pair }

pub data Coverage { covered: Set<Pair>, missing: Set<Pair> }

// Whether a test with both values has passed, and for neither has that lapsed or expired.
pub spec fn has_passed(model: Model, assignments: [Assignment], pair: Pair) -> Bool {
  any assignment in assignments {
    assignment.state is :passed
      and assignment.is_fresh_for(model, pair.first)
      and assignment.is_fresh_for(model, pair.second)
  }
}

pub fn measure(model: Model, history: History) -> Coverage {
  claim every pair: Pair {
    result.covered.has(pair)
      == (search.is_possible(model.possible(), pair)
        and has_passed(model, history.assignments, pair))
  }

  claim every pair: Pair {
    result.missing.has(pair)
      == (search.is_possible(model.possible(), pair)
        and not has_passed(model, history.assignments, pair))
  }

  // Nobody is told that a pair is covered unless one test of it passed within each of its
  // lifetimes.
  claim every pair in result.covered {
    any assignment in history.assignments {
      assignment.state is :passed and every choice in [pair.first, pair.second] {
        model.is_named_in(choice, assignment.setup)
          and match (model.lifetimes.get(choice), assignment.date) {
            (none, _) => true
            (some(_), none) => false
            (some(days), some(date)) => model.today.day_number() <= date.day_number() + days - 1
          }
      }
    }
  }

  possible = search.possible_pairs(model.possible())
  passed = passed_pairs(model, history.assignments)
  Coverage { covered: possible.intersection(passed), missing: possible.difference(passed) }
}

// Returns the pairs that have passed together, in a test that still counts for both values.
pub fn passed_pairs(model: Model, assignments: [Assignment]) -> Set<Pair> {
  claim every pair: Pair {
    result.has(pair)
      == (pair.first.factor < pair.second.factor and has_passed(model, assignments, pair))
  }

  var passed = Set<Pair>()
  for assignment in assignments {
    if assignment.state is :passed { passed.extend(assignment.fresh_part(model).pairs()) }
  }

  passed
}

pub data Expiry { day_number: Int, pair_count: Int }

// Returns the first day on which any of the covered pairs stops being covered, and how many do.
pub fn next_expiry(model: Model, history: History, covered: Set<Pair>) -> Expiry? {
  if model.lifetimes.is_empty() { return none }
  var newest = Map<Pair, Date>()
  for assignment in history.assignments {
    if assignment.state is not :passed { continue }
    date = assignment.date else continue
    for pair in assignment.fresh_part(model).pairs() {
      edit known = newest.get_or_insert(pair, date)
      if date > known { known = date }
    }
  }

  days = newest.filter_map((pair, date) => if covered.has(pair) {
    model.expiry_day([pair.first, pair.second], date)
  } else {
    none
  })

  first = try days.min()
  Expiry { day_number: first, pair_count: days.count(day => day == first) }
}
