// Makes a day's sheet. The sheet is the history's open assignments.
import ./audit
import ./coverage
import ./dealer
import ./drafts { Draft, Task, has_pair }
import ./history { Assignment, History }
import ./model { Model }
import ./probes { Probe }
import ./search
import ./setups { Pair }
import ./survey { Survey, failed_last }
import ./trials { Trial }

// Keeps the open assignments that are still worth trying, withdraws the others, and adds new ones
// until there are `size` or nothing is left to try. So a second call changes nothing.
pub fn plan(model: Model, edit history: History, size: Size) {
  claim audit.keeps_the_rules(model, history, size)

  // A sheet is short only if it has every missing pair that isn't waiting for something.
  claim if history.open_count() < size {
    every pair, gap in Survey.of(model, old history).gaps {
      gap.reason is :no_equipment | :held or audit.is_planned(model, history.assignments, pair)
    }
  }

  // Whatever the survey says, it has each pair that can be run, unless that has passed or failed.
  claim if history.open_count() < size {
    every pair: Pair {
      not search.is_possible(model.runnable(), pair)
        or audit.is_planned(model, history.assignments, pair)
        or coverage.has_passed(model, (old history).assignments, pair)
        or failed_last(model, (old history).assignments, pair)
    }
  }

  // Planning neither loses an outcome nor makes one up.
  claim history.assignments.size >= (old history).assignments.size
  claim every index, now in history.assignments {
    match (old history).assignments.get(index) {
      some(was) => identical(now, was)
        or (was.state is :open and identical(now, Assignment { ..was, state: :withdrawn }))
      none => now.state is :open
    }
  }

  survey = Survey.of(model, history)
  prove every pair: Pair {
    if search.is_possible(model.runnable(), pair) { search.is_possible(model.possible(), pair) }
  }

  due = probes.in_turn(survey.findings, survey.trials, model.possible())
  var draft = Draft.new(model, survey, size)
  spec fresh = draft
  for at, edit assignment in history.assignments {
    invariant draft.follows(fresh)
    invariant draft.tasks.size == history.assignments[..at].count(done => done.state is :open)
    invariant every pair: Pair {
      if has_pair(draft.tasks, pair) { audit.is_planned(model, history.assignments[..at], pair) }
    }

    if assignment.state is not :open { continue }
    trial = survey.trials[at]
    if assignment.is_up_to_date(model) and is_worth_keeping(trial, draft, due) {
      draft.add(Task { setup: trial.setup, purpose: trial.purpose })
    } else {
      assignment.state = :withdrawn
    }
  }

  kept_count = draft.tasks.size
  dealer.fill(edit draft, survey, due, history)
  for at, task in draft.tasks[kept_count..] {
    invariant history.open_count() == kept_count + at
    invariant every pair: Pair {
      if has_pair(draft.tasks[..kept_count + at], pair) {
        audit.is_planned(model, history.assignments, pair)
      }
    }

    history.assignments.push(Assignment {
      setup: model.names_of(task.setup),
      purpose: task.purpose,
      planned_as: Size(history.assignments.size + 1),
    })
  }

  if not audit.is_sound(model, history, size) {
    panic("the planner made a sheet that breaks a rule")
  }
}

// Returns whether an open assignment still belongs on the sheet, below those that were kept.
fn is_worth_keeping(trial: Trial, draft: Draft, due: [Probe]) -> Bool {
  if draft.is_full() or not draft.space.allows(trial.setup) { return false }
  if draft.tasks.any(task => task.setup == trial.setup) { return false }
  match trial.purpose {
    // A swap may be for the sake of a pair that a plan would leave waiting for a fix.
    :cover => trial.setup.pairs().any(pair => {
      draft.wanted.has(pair)
        or (trial.is_known_swap()
          and draft.failing.has(pair)
          and not draft.tasks.any(task => task.setup.has_pair(pair)))
    })
    :variation(_) | :retest(_) => due.any(probe => {
      (probe.is_met_by(trial.purpose, trial.setup) and not draft.meets(probe))
        or probe.is_replaced_by(trial)
    })
  }
}
