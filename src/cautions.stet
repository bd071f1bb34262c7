// What to keep out of a setup if it can do without. Unlike a forbid line, a caution gives way when
// the values that a setup is built around need it to.
import ./blockages
import ./failures
import ./search
import ./setups { Choice, Rule, Setup, Space }
import ./survey { Survey }

pub type Cautions {
  suspects: List<Rule>,
  all_suspects: List<Rule>,  // With those that a change may have fixed.
  often_blocked: List<Choice>,
}

pub fn Cautions.of(survey: Survey) -> Cautions {
  Cautions {
    suspects: failures.suspect_rules(survey.findings),
    all_suspects: survey.findings.map(finding => Rule.against(finding.suspects.choices())),
    often_blocked: blockages.often_blocked(survey.trials),
  }
}

// Returns rules against the suspects and the often blocked values, most important first. The
// `excused` values are let off their blocks.
pub fn Cautions.usual(self, excused: Set<Choice> = Set()) -> List<Rule> {
  avoided = @often_blocked.filter(choice => not excused.has(choice))
  @suspects + avoided.map(choice => Rule.against([choice]))
}

// Returns the usual rules, and then those against suspects that have changed since they failed.
pub fn Cautions.strict(self) -> List<Rule> { @usual() + @all_suspects }

pub fn Cautions.expects_failure(self, setup: Setup) -> Bool {
  @suspects.any(rule => rule.excludes(setup))
}

// Narrows the space by each caution that still leaves a setup with `start` in it.
pub fn with_cautions(space: Space, start: Setup, cautions: [Rule]) -> Space {
  narrowest = space.with_rules(cautions)
  if search.can_complete(narrowest, start) { return narrowest }

  var narrowed = copy space
  for caution in cautions {
    if caution.is_escaped_by(start) { continue }
    narrowed.rules.push(caution)
    if not search.can_complete(narrowed, start) { _ = narrowed.rules.pop() }
  }

  narrowed
}
