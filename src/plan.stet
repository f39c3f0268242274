// Tells each run whether to go on and how far, and the leads what only they can do.
import json { Json }
import ./access { Viewer }
import ./needs { Need, needs_in }
import ./quantity_report { QuantityReport }
import ./report { Report, lists_only_runs_that_count }
import ./state { State }
import ./timeline { Step }

pub type Action = stop | wait | go_on
pub Action is Json { go_on as "continue" }

pub data RunPlan is Json { run: Text, action: Action, needs: List<Need>, until_step: Step? }

pub data ForQuantity { quantity: Text }
pub data ForRun { run: Text }

pub type Task = set_target | add_runs(ForQuantity) | exclude_copy(ForRun) | raise_budget(ForRun)
pub Task is Json { tag = :member("task") }

pub data Plan is Json { settled: Bool, max_step: Step?, runs: List<RunPlan>, tasks: List<Task> }

// ## What a plan has to say

// Under a budget, a run that continues is always told where to end, and never past it.
spec fn RunPlan.keeps_to(self, max_step: Step?) -> Bool {
  limit = max_step else return true
  if @until_step is some(step) { step <= limit } else { @action is not :go_on }
}

spec fn Plan.keeps_to_budget(self) -> Bool {
  every entry in @runs { entry.keeps_to(@max_step) }
}

spec fn Plan.has_work(self) -> Bool {
  not @tasks.is_empty() or any entry in @runs { entry.action is :go_on }
}

spec fn Plan.has_task_about(self, run: Text) -> Bool {
  @tasks.has(:exclude_copy(ForRun { run })) or @tasks.has(:raise_budget(ForRun { run }))
}

// While a quantity is short of runs, a run only waits if it has posted that, or a lead is told why.
spec fn Plan.starves_no_quantity(self, report: Report) -> Bool {
  every part in report.quantities {
    every entry in @runs {
      if part.obstacles.has(:too_few_runs) and entry.action is :wait {
        @has_task_about(entry.run) or any listed in part.runs { listed.run == entry.run }
      }
    }
  }
}

// The report is settled if its targets are met, and otherwise shows why. Each of its runs is one of
// these, and isn't excluded.
spec fn can_be_planned(report: Report, names: [Text]) -> Bool {
  (report.settled
      or (every part in report.quantities { part.target is none })
      or any part in report.quantities { part.target is not none and not part.settled })
    and every part in report.quantities {
      part.shows_cause() and every listed in part.runs {
        names.has(listed.run) and not report.excluded_runs.has(listed.run)
      }
    }
}

// The quantity misses its target, though it has enough runs.
spec fn is_held_up_by_runs(part: QuantityReport) -> Bool {
  part.target is not none and not part.settled and not part.obstacles.has(:too_few_runs)
}

// ## Making one

pub fn Plan.for_project(state: State, viewer: Viewer) -> Plan {
  claim if succeeds {
    result.max_step == viewer.sees(state.budgets.row(viewer.project())) and result.keeps_to_budget()
  }

  claim if succeeds {
    every run: Text {
      (state.runs.row((viewer.project(), run)) is not none)
        == any entry in result.runs { entry.run == run }
    }
  }

  claim if succeeds {
    every entry in result.runs {
      is_excluded = viewer.sees(state.exclusions.row((viewer.project(), entry.run))) is not none
      (entry.action is :stop) == (result.settled or is_excluded)
    }
  }

  claim if succeeds {
    any report: Report {
      report.covers_targets(state, viewer)
        and result.settled == report.settled
        and result.starves_no_quantity(report)
    }
  }

  // The project is never left with nobody to act.
  claim if succeeds { result.settled or result.has_work() }

  // A reference has no say in a plan, and costs it no time.
  claim Viewer.reference never called

  names = state.runs.all().under(viewer.project()).keys().map(key => key.1)
  report = Report.on_targets(state, viewer)
  prove every run: Text {
    (state.runs.row((viewer.project(), run)) is not none) == names.has(run)
  }

  proof lists_only_runs_that_count(report, state, viewer)
  Plan.of(report, names, viewer.budget(state))
}

// `names` are all of the project's runs, in order.
fn Plan.of(report: Report, names: [Text], max_step: Step?) -> Plan {
  claim result.settled == report.settled
    and result.max_step == max_step
    and result.keeps_to_budget()
  claim result.runs.map(entry => entry.run) == names
  claim every entry in result.runs {
    (entry.action is :stop) == (report.settled or report.excluded_runs.has(entry.run))
  }

  claim if can_be_planned(report, names) { result.settled or result.has_work() }
  claim result.starves_no_quantity(report)

  decisions = decisions_on(report, names, max_step)
  Plan {
    settled: report.settled,
    max_step,
    runs: decisions.map(decision => RunPlan.of(decision, max_step)),
    tasks: tasks_about_project(report) + tasks_about_runs(decisions),
  }
}

// ## Each run's action

// These are the rows of README.md's table of actions, in order.
table Reason  | action: Action {
  finished    | :stop
  copied      | :wait
  over_budget | :wait
  has_need    | :go_on
  unjudged    | :go_on
  awaited     | :go_on
  spare       | :wait
}

data Decision { run: Text, reason: Reason, needs: List<Need> }

fn decisions_on(report: Report, names: [Text], max_step: Step?) -> List<Decision> {
  claim if can_be_planned(report, names)
      and not report.settled
      and any part in report.quantities { is_held_up_by_runs(part) } {
    any it in result { it.reason is :copied | :over_budget | :has_need }
  }

  standings = report.quantities.flat_map(part => standings_in(part))
  by_run = standings.group_by(it => it.run)
  decisions = names.map(run => Decision.of(report, run, by_run.get(run) else [], max_step))

  // Grouping loses no standing, so a run that's a copy or has a need is never left idle.
  prove every it in standings {
    every i, run in names {
      if it.run == run and it.is_pressing() {
        decisions[i].reason is :finished | :copied | :over_budget | :has_need
      }
    }
  }

  decisions
}

// The run has a standing for each quantity with a target that it counts for.
fn Decision.of(report: Report, run: Str, standings: [Standing], max_step: Step?) -> Decision {
  reason = reason_for(report, run, standings, max_step)
  Decision { run, reason, needs: standings.filter_map(it => it.need) }
}

fn reason_for(report: Report, run: Str, standings: [Standing], max_step: Step?) -> Reason {
  claim if any it in standings { it.is_pressing() } {
    result is :finished | :copied | :over_budget | :has_need
  }

  has_need = standings.any(it => it.need is not none)
  has_room = standings.any(it => it.need is some(need) and not is_past(need.next_step, max_step))

  if report.settled or report.excluded_runs.has(run) { return :finished }
  if standings.any(it => it.is_copy) { return :copied }
  if has_need and not has_room { return :over_budget }
  if has_need { return :has_need }
  if standings.is_empty() { return :unjudged }
  if is_awaited(report, run) { return :awaited }
  :spare
}

// Returns whether a quantity that the run hasn't posted has too few runs.
fn is_awaited(report: Report, run: Str) -> Bool {
  report.quantities.any(
    part => part.obstacles.has(:too_few_runs) and not part.runs.any(it => it.run == run)
  )
}

fn is_past(step: Int?, max_step: Step?) -> Bool {
  step is some(next) and max_step is some(limit) and next > limit
}

fn RunPlan.of(decision: Decision, max_step: Step?) -> RunPlan {
  Decision { run, reason, needs } = decision
  action = reason.action
  furthest = needs.filter_map(need => need.step).max()
  until_step = if is_past(furthest, max_step) { max_step } else { furthest else max_step }
  RunPlan { run, action, needs, until_step: if action is :go_on { until_step } else { none } }
}

// What a quantity with a target says about one of the runs that count for it.
data Standing { run: Text, is_copy: Bool, need: Need? }

spec fn Standing.is_pressing(self) -> Bool { @is_copy or @need is not none }

fn standings_in(part: QuantityReport) -> List<Standing> {
  claim if is_held_up_by_runs(part) and part.shows_cause() {
    any it in result { it.is_pressing() }
  }

  claim every it in result {
    any listed in part.runs { listed.run == it.run }
  }

  needs = needs_in(part, part.target else return [])
  List.filled_by(part.runs.size, i => {
    Standing { run: part.runs[i].run, is_copy: part.runs[i].copy_of is not none, need: needs[i] }
  })
}

// ## The leads' tasks

fn tasks_about_project(report: Report) -> List<Task> {
  if report.quantities.all(part => part.target is none) { return [:set_target] }
  report.quantities
    .filter(part => part.obstacles.has(:too_few_runs))
    .map(part => Task.add_runs(ForQuantity { quantity: part.quantity }))
}

fn tasks_about_runs(decisions: [Decision]) -> List<Task> {
  copied = decisions.filter(it => it.reason is :copied)
  over_budget = decisions.filter(it => it.reason is :over_budget)
  copied.map(it => Task.exclude_copy(ForRun { run: it.run }))
    + over_budget.map(it => Task.raise_budget(ForRun { run: it.run }))
}
