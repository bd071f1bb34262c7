// What the teams in this folder are up against. Its other files each follow a Team for many days,
// to see that one kind of work gets done.
import ../model { Target }
import ../plain { FactorIndex, FewDays, Value, factor_names }
import ../setups { Choice, Condition, Rule, Setup, Space }
import ../team { Team }

pub type Blocked = List<Value> where it.size <= 5

// Returns the setup with just these values. Of two for one factor, the later counts.
pub fn part_with(values: [Value]) -> Setup {
  var setup = Setup.blank(4)
  for value in values {
    setup = setup.with_choice(Choice { factor: value.factor, value: value.digit })
  }

  setup
}

pub fn rule_against(values: [Value]) -> Rule {
  Rule.against(values.map(value => Choice { factor: value.factor, value: value.digit }))
}

// Returns a fault for each way to take the first few values of two factors.
pub fn wide_faults(space: Space) -> List<Rule> {
  var conditions = List<Condition>()
  for factor, value_count in space.value_counts {
    for count in 1..value_count {
      conditions.push(Condition { factor, values: List.filled_by(count, value => Size(value)) })
    }
  }

  conditions.flat_map(one => {
    conditions
      .filter(other => one.factor < other.factor)
      .map(other => Rule { conditions: [one, other] })
  })
}

// What calls for tests again and again.
pub type Upkeep = lifetime(FewDays, FactorIndex) | change(every_days: FewDays, FactorIndex)

pub fn keep_up(edit team: Team, upkeep: Upkeep) {
  match upkeep {
    :lifetime(days, factor) =>
      team.model.limit_lifetimes([Target { factor: factor_names[factor] }], days)
    :change(days, factor) => if team.day % days == 0 { team.change(factor_names[factor]) }
  }
}
