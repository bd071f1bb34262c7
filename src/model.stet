// What the lead has listed: the factors, the rules, the features and the lifetimes, with their
// names.
import time { Date }
import ./setups { Choice, Rule, Setup, Space }

pub type Values = List<Text> where it.size >= 1, has_no_repeats(it)

fn has_no_repeats(names: [Text]) -> Bool {
  every later in 0..names.size {
    every earlier in 0..later { names[earlier] != names[later] }
  }
}

pub data Factor { name: Text, values: Values }

pub type Factors = List<Factor> where has_no_repeats(it.map(factor => factor.name))

// Some of a factor's values. `all_but` also takes in those that aren't listed today.
pub type Selection = only(List<Text>) | all_but(List<Text>)

pub fn Selection.has(self, value: Text) -> Bool {
  match self {
    :only(named) => named.has(value)
    :all_but(named) => not named.has(value)
  }
}

// Some values of one factor, by name, as a change, a feature or a lifetime reaches them.
pub data Target { factor: Text, values: Selection = :all_but([]) }

pub fn Target.touches(self, names: Map<Text, Text>) -> Bool {
  names.get(@factor) is some(value) and @values.has(value)
}

pub type Days = Int where 1 <= it <= 9999

pub data Model {
  factors: Factors = [],
  forbidden: List<Rule> = [],
  unavailable: List<Rule> = [],
  features: Map<Text, List<Target>> = Map(),
  lifetimes: Map<Choice, Days> = Map(),  // How long a result counts, for each value with a limit.
  // The day to judge on. Only lifetimes use it.
  today: Date = Date { year: 1970, month: 1, day: 1 },
}

spec fn Model.is_reached(self, choice: Choice, targets: [Target]) -> Bool {
  choice.factor < @factors.size
    and choice.value < @factors[choice.factor].values.size
    and any target in targets {
      factor = @factors[choice.factor]
      target.factor == factor.name and match target.values {
        :only(named) => named.has(factor.values[choice.value])
        :all_but(named) => not named.has(factor.values[choice.value])
      }
    }
}

spec fn is_shorter_of(lifetime: Days?, one: Days?, other: Days) -> Bool {
  if one is some(days) and days < other { lifetime == days } else { lifetime == other }
}

// Limits how long results count for the values that these targets name.
pub fn Model.limit_lifetimes(edit self, targets: [Target], days: Days) {
  // Each of them has the shorter of the two lifetimes, and nothing else changes.
  claim identical(self, Model { ..old self, lifetimes: @lifetimes })
  claim every choice: Choice {
    was = (old @lifetimes).get(choice)
    if @is_reached(choice, targets) {
      is_shorter_of(@lifetimes.get(choice), was, days)
    } else {
      @lifetimes.get(choice) == was
    }
  }

  choices = @possible().choices()
  for at, choice in choices {
    invariant every other: Choice {
      was = (old @lifetimes).get(other)
      if choices[..at].has(other) and (old self).is_reached(other, targets) {
        is_shorter_of(@lifetimes.get(other), was, days)
      } else {
        @lifetimes.get(other) == was
      }
    }

    factor = @factors[choice.factor]
    value = factor.values[choice.value]
    if targets.any(target => target.factor == factor.name and target.values.has(value)) {
      @lifetimes[choice] = min(days, @lifetimes.get(choice) else days)
    }
  }
}

// Returns whether a result of this date no longer counts for the value. Several values have the
// shortest of their lifetimes, so a result has expired for them once it has for any.
fn Model.has_expired(self, choice: Choice, date: Date?) -> Bool {
  days = @lifetimes.get(choice) else return false
  tested = date else return true
  @today.day_number() >= tested.day_number() + days
}

// Returns the values of the setup for which a result of this date still counts.
pub fn Model.unexpired_part(self, setup: Setup, date: Date?) -> Setup {
  if @lifetimes.is_empty() { return setup }
  Setup {
    values: List.filled_by(setup.values.size, factor => {
      value = try setup.values[factor]
      if @has_expired(Choice { factor, value }, date) { none } else { some(value) }
    }),
  }
}

// Returns the number of the first day on which a result of this date no longer counts for these
// values together, or none if they have no lifetime. That day may be too late to be a Date.
pub fn Model.expiry_day(self, choices: [Choice], date: Date) -> Int? {
  shortest = try choices.filter_map(choice => @lifetimes.get(choice)).min()
  date.day_number() + shortest
}

// Whether the setup has one of the listed values for each factor, and nothing else.
spec fn Model.lists(self, setup: Setup) -> Bool {
  setup.values.size == @factors.size and every at, factor in @factors {
    setup.values[at] is some(value) and value < factor.values.size
  }
}

// Whether the setup meets all of the conditions of any of these rules.
pub spec fn breaks_any(setup: Setup, rules: [Rule]) -> Bool {
  any rule in rules {
    every condition in rule.conditions {
      any value in condition.values { setup.has(Choice { factor: condition.factor, value }) }
    }
  }
}

// The setups that aren't forbidden. Their pairs are the ones to cover.
pub fn Model.possible(self) -> Space {
  claim every setup: Setup {
    result.allows(setup) == (@lists(setup) and not breaks_any(setup, @forbidden))
  }

  Space { value_counts: @factors.map(factor => factor.values.size), rules: @forbidden }
}

// The setups that can be tried today.
pub fn Model.runnable(self) -> Space {
  claim every setup: Setup {
    result.allows(setup) == (@possible().allows(setup) and not breaks_any(setup, @unavailable))
  }

  @possible().with_rules(@unavailable)
}

// Whether a saved setup has this value, by the names that the lead gave it.
pub spec fn Model.is_named_in(self, choice: Choice, names: Map<Text, Text>) -> Bool {
  choice.factor < @factors.size
    and choice.value < @factors[choice.factor].values.size
    and names.get(@factors[choice.factor].name) == @factors[choice.factor].values[choice.value]
}

// Looks up a saved setup. It has no value for a factor that was added since, or whose value is no
// longer listed.
pub fn Model.setup_of(self, names: Map<Text, Text>) -> Setup {
  claim every choice: Choice { result.has(choice) == @is_named_in(choice, names) }

  Setup { values: @factors.map(factor => factor.position_in(names)) }
}

pub fn Model.names_of(self, setup: Setup) -> Map<Text, Text> {
  // What's saved reads back as the same setup.
  claim every choice: Choice { @is_named_in(choice, result) == setup.has(choice) }

  var names = Map<Text, Text>()
  for at, chosen in setup.values {
    invariant every choice: Choice {
      @is_named_in(choice, names) == (choice.factor < at and setup.has(choice))
    }

    if chosen is some(value) { names[@factors[at].name] = @factors[at].values[value] }
  }

  names
}

pub fn Factor.position_in(self, names: Map<Text, Text>) -> Size? {
  name = try names.get(@name)
  Size(try @values.find_where(value => value == name))
}
