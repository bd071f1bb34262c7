// Setups, and the rules that exclude some of them. Factors and values are positions in the lead's
// lists here, and model.stet has their names.

// One value of one factor.
pub data Choice { factor: Size, value: Size }

// Values of two factors, with the earlier factor first.
pub data Pair { first: Choice, second: Choice }

pub fn Pair.of(one: Choice, other: Choice) -> Pair {
  if one.factor < other.factor {
    Pair { first: one, second: other }
  } else {
    Pair { first: other, second: one }
  }
}

// A value for each factor. It's none where the setup is still being built, or says nothing.
pub data Setup { values: List<Size?> }

pub fn Setup.blank(factor_count: Size) -> Setup {
  Setup { values: List<Size?>.filled(factor_count, none) }
}

pub fn Setup.value_of(self, factor: Size) -> Size? {
  if factor < @values.size { @values[factor] } else { none }
}

pub fn Setup.has(self, choice: Choice) -> Bool { @value_of(choice.factor) == choice.value }

pub fn Setup.has_pair(self, pair: Pair) -> Bool { @has(pair.first) and @has(pair.second) }

// Returns whether this setup has every value that `part` has.
pub fn Setup.includes(self, part: Setup) -> Bool {
  every factor, value in part.values { value is none or @value_of(factor) == value }
}

pub fn Setup.is_whole(self) -> Bool { @values.all(value => value is not none) }

// Returns the values that both setups have.
pub fn Setup.shared_with(self, other: Setup) -> Setup {
  Setup {
    values: List.filled_by(@values.size, factor => if other.value_of(factor) == @values[factor] {
      @values[factor]
    } else {
      none
    }),
  }
}

pub fn Setup.with_choice(self, choice: Choice) -> Setup {
  var values = copy @values
  values[choice.factor] = choice.value
  Setup { values }
}

pub fn Setup.without(self, factor: Size) -> Setup {
  var values = copy @values
  values[factor] = none
  Setup { values }
}

pub fn Setup.with_pair(self, pair: Pair) -> Setup {
  @with_choice(pair.first).with_choice(pair.second)
}

pub fn Setup.choices(self) -> List<Choice> {
  claim every choice: Choice { result.has(choice) == @has(choice) }

  var choices = List<Choice>()
  for factor, chosen in @values {
    if chosen is some(value) { choices.push(Choice { factor, value }) }
  }

  choices
}

pub fn Setup.pairs(self) -> List<Pair> { pairs_among(@choices()) }

// Returns each way to take two of these choices from different factors.
pub fn pairs_among(choices: [Choice]) -> List<Pair> {
  claim every pair: Pair {
    result.has(pair)
      == (pair.first.factor < pair.second.factor
        and choices.has(pair.first)
        and choices.has(pair.second))
  }

  var pairs = List<Pair>()
  for first in choices {
    for second in choices {
      if first.factor < second.factor { pairs.push(Pair { first, second }) }
    }
  }

  pairs
}

// Holds for a setup that has any of these values for the factor.
pub data Condition { factor: Size, values: List<Size> }

// Excludes the setups that meet all of its conditions.
pub data Rule { conditions: List<Condition> }

// Returns the rule that excludes any setup with all of these choices.
pub fn Rule.against(choices: [Choice]) -> Rule {
  Rule {
    conditions: choices.map(choice => Condition { factor: choice.factor, values: [choice.value] }),
  }
}

pub fn Rule.excludes(self, setup: Setup) -> Bool {
  @conditions.all(condition => {
    setup.value_of(condition.factor) is some(value) and condition.values.has(value)
  })
}

// Returns true if the values chosen so far already keep the setup clear of this rule.
pub fn Rule.is_escaped_by(self, setup: Setup) -> Bool {
  @conditions.any(condition => {
    setup.value_of(condition.factor) is some(value) and not condition.values.has(value)
  })
}

pub type ValueCount = Size where it >= 1

// All the setups of some factors that no rule excludes.
pub data Space { value_counts: List<ValueCount>, rules: List<Rule> }

pub fn Space.blank(self) -> Setup { Setup.blank(@value_counts.size) }

pub fn Space.with_rules(self, more: [Rule]) -> Space { Space { ..self, rules: @rules + more } }

// Returns every value of every factor, whatever the rules say.
pub fn Space.choices(self) -> List<Choice> {
  claim every choice: Choice {
    result.has(choice)
      == (choice.factor < @value_counts.size and choice.value < @value_counts[choice.factor])
  }

  var choices = List<Choice>()
  for factor, count in @value_counts {
    invariant every choice: Choice {
      choices.has(choice)
        == (choice.factor < factor and choice.value < @value_counts[choice.factor])
    }

    for value in 0..count {
      invariant every choice: Choice {
        choices.has(choice)
          == ((choice.factor < factor and choice.value < @value_counts[choice.factor])
            or (choice.factor == factor and choice.value < value))
      }

      choices.push(Choice { factor, value })
    }
  }

  choices
}

// Returns whether the setup has a value for every factor, and breaks no rule.
pub fn Space.allows(self, setup: Setup) -> Bool {
  setup.values.size == @value_counts.size
    and (every factor, count in @value_counts {
      setup.value_of(factor) is some(value) and value < count
    })
    and not @rules.any(rule => rule.excludes(setup))
}
