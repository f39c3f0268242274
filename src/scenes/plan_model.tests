// Plans, against a plain model of README.md's rules.
import json
import server/scenarios
import ./helpers/drawn_projects { Output, Outputs, Targets, project_drawn_as }
import ./helpers/replies {
  EntrySeen, NeedSeen, PlanSeen, QuantitySeen, ReportSeen, RunSeen, TargetSeen, TaskSeen, plan_of,
  report_of,
}
import ./helpers/requests { exclude, restart, set_budget, set_target, sign_up, with_server }
import ./helpers/samples { run_names }

with scenarios

// Returns every number of values that applies to the run before the runs are taken together.
fn plain_wants(run: RunSeen, part: QuantitySeen, target: TargetSeen) -> List<F64> {
  error = run.standard_error else return [F64(run.trimmed + run.averaged)]
  var wants = List<F64>()
  if not run.warmed_up { wants.push(F64(run.trimmed + run.averaged)) }
  missing = target.min_blocks * (run.block_size else panic("it has an error bar")) - run.averaged
  if missing > 0 { wants.push(F64(missing)) }
  r = error / (target.max_error * F64(max(target.min_runs, part.runs.size)).sqrt())
  is_loose = part.obstacles.has("error_too_large") or part.obstacles.has("error_unknown")
  if is_loose and r > 1.0 { wants.push(F64(run.averaged) * (r * r - 1.0)) }
  wants
}

// Returns the run's need, and the step of its next value.
fn plain_need(name: Str, part: QuantitySeen) -> (NeedSeen, Int?)? {
  (target, run) = (try part.target, try part.runs.first_where(it => it.run == name))
  var wants = plain_wants(run, part, target)
  others = part.obstacles.count(it => it != "error_too_large" and it != "runs_disagree")
  if part.runs.all(it => plain_wants(it, part, target).is_empty())
      and others == 0
      and part.obstacles.size > 0 {
    r = max((try part.standard_error) / target.max_error, (part.spread else 0.0) / target.tolerance)
    wants.push(F64(run.averaged) * (r * r - 1.0))
  }

  values = max(try wants.max(), F64(run.averaged) / 10.0).ceil()
  if run.averaged < 2 {
    return (NeedSeen { quantity: part.quantity, step: none }, none)
  }

  last = F64(try run.last_step)
  gap = ((last - F64(try run.first_step)) / F64(run.averaged - 1)).ceil()
  step = min(last + values * gap, 9_007_199_254_740_991.0).to_int()
  (NeedSeen { quantity: part.quantity, step }, (last + gap).to_int())
}

// The model searches the project's whole report for each run in turn.
fn plain_plan(report: ReportSeen, names: [Text], max_step: Int?) -> PlanSeen {
  targeted = report.quantities.filter(part => part.target is not none)
  var runs = List<EntrySeen>(), tasks = List<TaskSeen>()
  if targeted.is_empty() { tasks.push(TaskSeen { task: "set_target" }) }
  for part in targeted.filter(part => part.obstacles.has("too_few_runs")) {
    tasks.push(TaskSeen { task: "add_runs", quantity: part.quantity })
  }

  for run in names {
    mine = targeted.flat_map(part => part.runs.filter(it => it.run == run))
    found = targeted.filter_map(part => plain_need(run, part))
    unposted = targeted.filter(part => part.runs.all(it => it.run != run))
    is_awaited = unposted.any(part => part.obstacles.has("too_few_runs"))
    is_held = found.all(it => it.1 is some(next) and max_step is some(limit) and next > limit)
    var entry = EntrySeen { run, action: "wait", needs: found.map(it => it.0), until_step: none }
    if report.settled or report.excluded_runs.has(run) {
      entry.action = "stop"
    } else if mine.any(it => it.copy_of is not none) {
      tasks.push(TaskSeen { task: "exclude_copy", run })
    } else if found.size > 0 and is_held {
      tasks.push(TaskSeen { task: "raise_budget", run })
    } else if found.size > 0 or mine.is_empty() or is_awaited {
      entry.action = "continue"
      highest = entry.needs.filter_map(need => need.step).max()
      entry.until_step = [highest, max_step].filter_map(it => it).min()
    }

    runs.push(entry)
  }

  // The tasks' names happen to be in the order that they're given in.
  ordered = tasks.sorted_by(it => (it.task != "set_target", it.task[..]))
  PlanSeen { settled: report.settled, max_step, runs, tasks: ordered }
}

// These lie on both sides of the steps that follow the outputs' last ones.
table Limit | step: Int {
  zero      | 0
  at_short  | 1_999
  short     | 2_000
  at_steady | 5_999
  steady    | 6_000
  far       | 9_000
}

data PlannedRun { outputs: Outputs, restarts_at: Limit?, is_excluded: Bool }
data DrawnProject { runs: [PlannedRun; 3], targets: Targets, budget: Limit? }

fn expect_plain_plan(drawn: DrawnProject) {
  with_server(() => {
    ann = sign_up("ann")
    project = project_drawn_as(ann, drawn.runs.map(run => run.outputs), drawn.targets, seed: 1)
    for i, run in drawn.runs {
      path = "{project}/runs/{run_names[i]}"
      if run.restarts_at is some(it) { expect restart(ann, path, 1, it.step).status() == 201 }
      if run.is_excluded { expect exclude(ann, path, "slow").status() == 200 }
    }

    if drawn.budget is some(it) { expect set_budget(ann, project, it.step).status() == 200 }

    expected = plain_plan(report_of(ann, project), run_names[..3], drawn.budget?.step)
    expect plan_of(ann, project) == expected
    for entry in expected.runs {
      expect json.decode<EntrySeen>(ann.get("{project}/runs/{entry.run}/plan").body) == entry
    }
  })
}

test "a plan agrees with a plain model of its report" (drawn: DrawnProject) {
  set_time_limit(5m)
  expect_plain_plan(drawn)
}

// Drawn projects seldom have a run with no needs. Here a and b have none for q0, and c has one.
test "a plan agrees with the model, whichever runs have posted a second quantity" {
  set_time_limit(5m)
  late_of_a = each(Output.nothing, :steady, :short)
  late_of_b = each(Output.nothing, :steady)
  (min_runs, is_excluded) = (each(1, 2, 3), each(false, true))
  expect_plain_plan(DrawnProject {
    runs: [
      PlannedRun { outputs: [:steady, late_of_a], restarts_at: none, is_excluded: false },
      PlannedRun { outputs: [:steady, late_of_b], restarts_at: none, is_excluded },
      PlannedRun { outputs: [:rising, :nothing], restarts_at: none, is_excluded: false },
    ],
    targets: [(:lax, 1), (:lax, min_runs)],
    budget: each(none, some(Limit.at_short)),
  })
}
