// The tests that a finding still calls for.
import ./failures { Finding }
import ./history { Purpose }
import ./search
import ./setups { Choice, Pair, Rule, Setup, Space }
import ./trials { Trial }

// Asks for a setup that has all of `kept`, and doesn't have `dropped`.
pub data Probe { purpose: Purpose, failed: Setup, kept: Setup, dropped: Choice? = none }

pub fn Probe.is_retest(self) -> Bool { @purpose is :retest(_) }

pub fn Probe.is_met_by(self, purpose: Purpose, setup: Setup) -> Bool {
  purpose == @purpose
    and setup.includes(@kept)
    and not (@dropped is some(choice) and setup.has(choice))
}

// Returns whether the trial was swapped in for this variation, and still varies the failure.
pub fn Probe.is_replaced_by(self, trial: Trial) -> Bool {
  trial.purpose == @purpose
    and @dropped is some(choice)
    and trial.may_replace_one_without(choice)
    and @failed.choices().any(other => trial.setup.has(other))
    and not trial.setup.includes(@failed)
}

// Returns whether a setup that meets the probe could have this pair.
pub fn Probe.may_have(self, pair: Pair) -> Bool {
  [pair.first, pair.second].all(
    choice => @kept.has(choice) or @kept.value_of(choice.factor) is none
  )
}

// Returns the probes of all these findings, with those that have waited longest first. One goes to
// the back when it's blocked or is run with a swap, and a retest also when its failure fails again,
// so that the others get their turn.
pub fn in_turn(findings: [Finding], trials: [Trial], possible: Space) -> List<Probe> {
  turns = trials.filter(trial => {
    trial.purpose is not :cover
      and (trial.state is :blocked or (trial.is_known_swap() and trial.state.is_completed()))
  })

  var waiting = List<(Int, Probe)>()
  for finding in findings {
    for probe in probes_for(finding, possible) {
      last_turn =
        turns.last_where(trial => { probe.is_met_by(trial.purpose, trial.planned_setup()) })

      due_since = if probe.is_retest() {
        finding.latest.number
      } else {
        finding.confirmed_at else finding.failure.number
      }

      waiting.push((max(due_since, last_turn?.number else 0), probe))
    }
  }

  waiting.sorted_by(((since, _)) => since).map(((_, probe)) => probe)
}

pub fn probes_for(finding: Finding, possible: Space) -> List<Probe> {
  var probes = List<Probe>()
  failure = finding.failure
  retest = Probe { purpose: :retest(failure.number), failed: failure.setup, kept: failure.setup }
  if finding.has_changed() {
    probes.push(retest)

    // What may have been fixed isn't varied until it has failed again. It waits only once, since
    // with a change before each plan it would otherwise never be varied.
    if finding.confirmed_at is none { return probes }
  }

  for dropped in finding.suspects.choices() {
    kept = most_without(possible, failure.setup, dropped) else continue
    probe = Probe { purpose: :variation(failure.number), failed: failure.setup, kept, dropped }
    if not finding.variations.any(trial => probe.is_met_by(trial.purpose, trial.setup)) {
      probes.push(probe)
    }
  }

  // A retest for age alone comes last. It may be due at every plan, and would take all their turns.
  if finding.needs_retest() and not finding.has_changed() { probes.push(retest) }

  probes
}

// Returns as much of the setup as can stay when one value is dropped. That's all of the rest,
// unless the rules tie others to it, as an iPhone is tied to iOS. Returns none if nothing can stay.
fn most_without(possible: Space, setup: Setup, dropped: Choice) -> Setup? {
  space = possible.with_rules([Rule.against([dropped])])
  rest = setup.without(dropped.factor)
  if search.can_complete(space, rest) { return rest }

  var kept = space.blank()
  for choice in rest.choices() {
    more = kept.with_choice(choice)
    if search.can_complete(space, more) { kept = more }
  }

  if kept.choices().is_empty() { none } else { kept }
}
