// Tells each run whether to go on and how far, and the leads what only they can do.
import json { Json }
import ./access { Viewer }
import ./needs { Need, needs_in }
import ./quantity_report { QuantityReport }
import ./report { Report, lists_only_runs_that_count }
import ./state { State }
import ./timeline { Step }

pub type Action = stop | wait | go_on
pub Action is Json { go_on as "continue" }

pub data RunPlan is Json { run: Text, action: Action, needs: List<Need>, until_step: Step? }

pub data ForQuantity { quantity: Text }
pub data ForRun { run: Text }

pub type Task = set_target | add_runs(ForQuantity) | exclude_copy(ForRun) | raise_budget(ForRun)
pub Task is Json { tag = :member("task") }

pub data Plan is Json { settled: Bool, max_step: Step?, runs: List<RunPlan>, tasks: List<Task> }

// What a quantity with a target says about one of the runs that count for it.
data Standing { run: Text, is_copy: Bool, need: Need? }

spec fn Standing.is_pressing(self) -> Bool { @is_copy or @need is not none }

table Reason  | action: Action {
  finished    | :stop
  copied      | :wait
  over_budget | :wait
  needed      | :go_on
  spare       | :wait
}

// Under a budget, a run that continues is always told where to end, and never past it.
spec fn RunPlan.keeps_to(self, max_step: Step?) -> Bool {
  limit = max_step else return true
  if @until_step is some(step) { step <= limit } else { @action is not :go_on }
}

spec fn Plan.keeps_to_budget(self) -> Bool {
  every entry in @runs { entry.keeps_to(@max_step) }
}

spec fn Plan.has_work(self) -> Bool {
  not @tasks.is_empty() or any entry in @runs { entry.action is :go_on }
}

spec fn Plan.has_task_about(self, run: Text) -> Bool {
  @tasks.has(:exclude_copy(ForRun { run })) or @tasks.has(:raise_budget(ForRun { run }))
}

// While a quantity is short of runs, a run only waits if it has posted that, or a lead is told why.
spec fn Plan.starves_no_quantity(self, report: Report) -> Bool {
  every part in report.quantities {
    every entry in @runs {
      if part.obstacles.has(:too_few_runs) and entry.action is :wait {
        @has_task_about(entry.run) or any listed in part.runs { listed.run == entry.run }
      }
    }
  }
}

// The report is settled if its targets are met, and otherwise shows why. Each of its runs is one of
// these, and isn't excluded.
spec fn can_be_planned(report: Report, names: [Text]) -> Bool {
  (report.settled
      or (every part in report.quantities { part.target is none })
      or any part in report.quantities { part.target is not none and not part.settled })
    and every part in report.quantities {
      part.shows_cause() and every listed in part.runs {
        names.has(listed.run) and not report.excluded_runs.has(listed.run)
      }
    }
}

pub fn Plan.for_project(state: State, viewer: Viewer) -> Plan {
  claim if succeeds {
    result.max_step == viewer.sees(state.budgets.row(viewer.project())) and result.keeps_to_budget()
  }

  claim if succeeds {
    every run: Text {
      (state.runs.row((viewer.project(), run)) is not none)
        == any entry in result.runs { entry.run == run }
    }
  }

  claim if succeeds {
    every entry in result.runs {
      is_excluded = viewer.sees(state.exclusions.row((viewer.project(), entry.run))) is not none
      (entry.action is :stop) == (result.settled or is_excluded)
    }
  }

  claim if succeeds {
    any report: Report {
      report.covers_targets(state, viewer)
        and result.settled == report.settled
        and result.starves_no_quantity(report)
    }
  }

  // The project is never left with nobody to act.
  claim if succeeds { result.settled or result.has_work() }

  // A reference has no say in a plan, and costs it no time.
  claim Viewer.reference never called

  names = state.runs.all().under(viewer.project()).keys().map(key => key.1)
  report = Report.on_targets(state, viewer)
  prove every run: Text {
    (state.runs.row((viewer.project(), run)) is not none) == names.has(run)
  }

  proof lists_only_runs_that_count(report, state, viewer)
  Plan.of(report, names, viewer.budget(state))
}

// `names` are all of the project's runs, in order.
fn Plan.of(report: Report, names: [Text], max_step: Step?) -> Plan {
  claim result.settled == report.settled
    and result.max_step == max_step
    and result.keeps_to_budget()
  claim result.runs.map(entry => entry.run) == names
  claim every entry in result.runs {
    (entry.action is :stop) == (report.settled or report.excluded_runs.has(entry.run))
  }

  claim if can_be_planned(report, names) { result.settled or result.has_work() }
  claim result.starves_no_quantity(report)

  all_standings = report.quantities.flat_map(part => standings_in(part))
  by_run = all_standings.group_by(it => it.run)
  var runs = List<RunPlan>(), copied = List<Task>(), over_budget = List<Task>()
  for done, run in names {
    // Each run so far that's a copy or has a need has been told to continue, or given to a lead.
    invariant report.settled
      or not copied.is_empty()
      or not over_budget.is_empty()
      or (any entry in runs { entry.action is :go_on })
      or every it in all_standings {
        not it.is_pressing() or report.excluded_runs.has(it.run) or not names[..done].has(it.run)
      }

    // An awaited run only waits with a task about it.
    invariant every entry in runs {
      if entry.action is :wait and is_awaited(report, entry.run) {
        copied.has(:exclude_copy(ForRun { run: entry.run }))
          or over_budget.has(:raise_budget(ForRun { run: entry.run }))
      }
    }

    standings = by_run.get(run) else []
    is_finished = report.settled or report.excluded_runs.has(run)
    reason = reason_for(is_finished, is_awaited(report, run), standings, max_step)
    if reason is :copied { copied.push(:exclude_copy(ForRun { run })) }
    if reason is :over_budget { over_budget.push(:raise_budget(ForRun { run })) }
    runs.push(RunPlan.of(run, reason.action, standings.filter_map(it => it.need), max_step))
  }

  Plan { settled: report.settled, max_step, runs, tasks: tasks_in(report) + copied + over_budget }
}

fn standings_in(part: QuantityReport) -> List<Standing> {
  claim if part.target is not none
      and part.shows_cause()
      and not part.settled
      and not part.obstacles.has(:too_few_runs) {
    any it in result { it.is_pressing() }
  }

  claim every it in result {
    any listed in part.runs { listed.run == it.run }
  }

  needs = needs_in(part, part.target else return [])
  List.filled_by(part.runs.size, i => {
    Standing { run: part.runs[i].run, is_copy: part.runs[i].copy_of is not none, need: needs[i] }
  })
}

// Returns whether a quantity that the run hasn't posted has too few runs.
fn is_awaited(report: Report, run: Str) -> Bool {
  report.quantities.any(
    part => part.obstacles.has(:too_few_runs) and not part.runs.any(it => it.run == run)
  )
}

fn reason_for(
  is_finished: Bool,
  is_awaited: Bool,
  standings: [Standing],
  max_step: Step?,
) -> Reason {
  claim if any it in standings { it.is_pressing() } { result is not :spare }

  if is_finished { return :finished }
  if standings.any(it => it.is_copy) { return :copied }

  // It hasn't posted any quantity with a target.
  if standings.is_empty() { return :needed }
  if standings.all(it => it.need is none) {
    return if is_awaited { :needed } else { :spare }
  }

  has_room = standings.any(it => it.need is some(need) and not is_past(need.next_step, max_step))
  if has_room { :needed } else { :over_budget }
}

fn is_past(step: Int?, max_step: Step?) -> Bool {
  step is some(next) and max_step is some(limit) and next > limit
}

fn RunPlan.of(run: Str, action: Action, take needs: List<Need>, max_step: Step?) -> RunPlan {
  furthest = needs.filter_map(need => need.step).max()
  until_step = if is_past(furthest, max_step) { max_step } else { furthest else max_step }
  RunPlan { run, action, needs, until_step: if action is :go_on { until_step } else { none } }
}

// Returns the tasks that aren't about one run.
fn tasks_in(report: Report) -> List<Task> {
  if report.quantities.all(part => part.target is none) { return [:set_target] }
  report.quantities
    .filter(part => part.obstacles.has(:too_few_runs))
    .map(part => Task.add_runs(ForQuantity { quantity: part.quantity }))
}
