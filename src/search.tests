import ./setups { Condition, Rule }

type Factor = Size where it < 4
type Value = Size where it < 3

fn rule_of(choices: [(Size, Size)]) -> Rule {
  Rule { conditions: choices.map(((factor, value)) => Condition { factor, values: [value] }) }
}

test "agrees with trying every setup" (
  forbidden: List<(Factor, Value, Factor, List<Value>)>,
  given: [Value?; 4],
) {
  rules = forbidden.map(((one, value, other, values)) => Rule {
    conditions: [
      Condition { factor: one, values: [value] },
      Condition { factor: other, values: values.map(each_value => Size(each_value)) },
    ],
  })

  var answers = List<Setup>()
  for code in 0..81 {
    row = [code % 3, code / 3 % 3, code / 9 % 3, code / 27]
    is_forbidden = forbidden.any(((one, value, other, values)) => {
      row[one] == value and values.any(listed => listed == row[other])
    })

    fits = every at in 0..4 { given[at] is none or given[at] == row[at] }
    if fits and not is_forbidden {
      answers.push(Setup { values: row.map(value => Size.of(value)) })
    }
  }

  start = Setup { values: given.map(value => value.map(known => Size(known))) }
  match complete(Space { value_counts: [3, 3, 3, 3], rules }, start) {
    some(setup) => expect answers.has(setup)
    none => expect answers.is_empty()
  }
}

test "two rules can exclude a pair that neither names" {
  rules = [rule_of([(0, 0), (2, 0)]), rule_of([(1, 0), (2, 1)])]
  space = Space { value_counts: [2, 2, 2], rules }
  expect complete(space, Setup { values: [0, 0, none] }) is none
  expect complete(space, Setup { values: [0, none, none] }) == Setup { values: [0, 1, 1] }
  expect possible_pairs(space).size == 12 - 3
}

test "a conflict among the last factors is found without trying all of the first" {
  var rules = List<Rule>()
  for factor in 0..60 by 2 { rules.push(rule_of([(factor, 0), (factor + 1, 0)])) }

  // Four factors of three values each can't all differ.
  for one in 60..64 {
    for other in 60..one {
      for value in 0..3 { rules.push(rule_of([(one, value), (other, value)])) }
    }
  }

  space = Space { value_counts: List<setups.ValueCount>.filled(64, 3), rules }
  expect not can_complete(space, space.blank())
}
