// Finds an allowed setup that has some given values. Rules can combine to exclude a pair that none
// of them names, so only a full search can tell that there's no such setup.
import ./setups { Choice, Pair, Setup, Space, pairs_among }

pub spec fn is_dead_end(space: Space, start: Setup) -> Bool {
  every setup: Setup { not (space.allows(setup) and setup.includes(start)) }
}

pub spec fn is_possible(space: Space, pair: Pair) -> Bool {
  pair.first.factor < pair.second.factor
    and any setup: Setup { space.allows(setup) and setup.has_pair(pair) }
}

// Returns an allowed setup that includes `start`, or none if there isn't one.
pub fn complete(space: Space, start: Setup) -> Setup? {
  require start.values.size == space.value_counts.size
  claim if result is some(found) { space.allows(found) and found.includes(start) }
  claim if result is none { is_dead_end(space, start) }

  var dead_ends = List.filled(start.values.size, 0)
  search(space, start, edit dead_ends)
}

pub fn can_complete(space: Space, start: Setup) -> Bool { complete(space, start) is not none }

// Returns the pairs that some allowed setup has.
pub fn possible_pairs(space: Space) -> Set<Pair> {
  claim every pair: Pair { result.has(pair) == is_possible(space, pair) }

  var pairs = Set<Pair>()
  var example = complete(space, space.blank()) else return pairs
  candidates = pairs_among(space.choices())
  for at, pair in candidates {
    invariant example.values.size == space.value_counts.size
    invariant every found in pairs { is_possible(space, found) }
    invariant every done in 0..at {
      pairs.has(candidates[done]) or not is_possible(space, candidates[done])
    }

    // Most pairs fit into the last setup that was found, which saves a search.
    nearby = example.with_pair(pair)
    example = if space.allows(nearby) {
      nearby
    } else {
      complete(space, space.blank().with_pair(pair)) else continue
    }

    pairs.add(pair)
  }

  pairs
}

// `dead_ends` counts how often each factor has run out of values. It only guides the order.
fn search(space: Space, start: Setup, edit dead_ends: List<Int>) -> Setup? {
  require start.values.size == space.value_counts.size
  claim if result is some(found) { space.allows(found) and found.includes(start) }
  claim if result is none { is_dead_end(space, start) }

  if space.rules.any(rule => rule.excludes(start)) { return none }

  factor = next_factor(space, start, dead_ends) else {
    setup = Setup { values: start.values.map(value => some(value else 0)) }
    return if space.allows(setup) { setup } else { none }
  }

  for value in 0..space.value_counts[factor] {
    invariant every setup: Setup {
      if space.allows(setup) and setup.includes(start) {
        setup.value_of(factor) is some(other) and other >= value
      }
    }

    next = start.with_choice(Choice { factor, value })
    if search(space, next, edit dead_ends) is some(setup) { return setup }
  }

  dead_ends[factor] += 1
  none
}

// Returns an open factor of a rule that could still be broken. It prefers one that has run out of
// values before, and then a rule that's nearly met, so that a conflict among a few factors isn't
// found again for each combination of the others.
fn next_factor(space: Space, start: Setup, dead_ends: [Int]) -> Size? {
  claim if result is some(factor) { start.value_of(factor) is none }
  claim if result is none {
    every rule in space.rules {
      rule.is_escaped_by(start)
        or every condition in rule.conditions { start.value_of(condition.factor) is not none }
    }
  }

  var best: Size? = none, best_rank = (0, 0)
  for rule in space.rules {
    if rule.is_escaped_by(start) { continue }
    open_count = rule.conditions.count(condition => start.value_of(condition.factor) is none)
    for condition in rule.conditions {
      if start.value_of(condition.factor) is not none { continue }
      rank = (-dead_ends[condition.factor], open_count)
      if best is none or rank < best_rank {
        best = condition.factor
        best_rank = rank
      }
    }
  }

  best
}
