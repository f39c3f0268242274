// These tests run the real server on a simulated network, disk and clock.
import json
import tasks
import server/access_test { Customer }
import server/request_search
import server/scenarios { TestClient, anonymous, kill, start }
import server/two_worlds
import ./signals
import ./scenes/helpers/drawn_projects { Output, Outputs, Targets, project_drawn_as }
import ./scenes/helpers/replies {
  DifferenceSeen, EntrySeen, NeedSeen, PlanSeen, QuantitySeen, ReportSeen, RunSeen, TargetSeen,
  TaskSeen, advice, plan_of, report_of, rounded,
}
import ./scenes/helpers/requests {
  Point, add_scientist, create_key, exclude, id_of, job_with, log_in, post, restart, set_budget,
  set_reference, set_role, set_target, sign_up, start_project, start_run, with_server,
}
import ./scenes/helpers/samples {
  project_with, residues, run_names, series_a, series_b, series_of, with_steps, with_values,
}

with scenarios

test "only a lead who has logged in sets or lifts the budget" {
  with_server(() => {
    ann = sign_up("ann")
    project = start_project(ann)
    expect set_budget(ann, project, 100).body == `{"max_step":100}`
    for (client, status) in [
      (add_scientist(ann, project, "bo"), 403),
      (job_with(create_key(ann), "job"), 401),
      (sign_up("cy"), 404),
    ] {
      expect set_budget(client, project, 200).status() == status
      expect client.delete("{project}/budget").status() == status
    }

    expect ann.delete("{project}/budget").status() == 204
    expect ann.delete("{project}/budget").status() == 404
  })
}

test "a budget has to be a step" {
  with_server(() => {
    ann = sign_up("ann")
    project = start_project(ann)
    for max_step in [-1, 1 << 53] { expect set_budget(ann, project, max_step).status() == 400 }
    for body in [`{}`, `{"max_step":null}`, `{"max_step":1.5}`] {
      expect ann.put("{project}/budget", body).status() == 400
    }

    for max_step in [0, (1 << 53) - 1] { expect set_budget(ann, project, max_step).status() == 200 }
  })
}

test "a lead names a reference, and removes it" {
  with_server(() => {
    ann = sign_up("ann")
    (protein, water) = (start_project(ann), start_project(ann))
    named = set_reference(ann, protein, water)
    expect named.status() == 200
    expect named.body == json.object().put("project", id_of(water)).finish()
    expect ann.delete("{water}/reference").status() == 404
    expect ann.delete("{protein}/reference").status() == 204
    expect ann.delete("{protein}/reference").status() == 404
  })
}

test "a lead can't name a project that they don't belong to, or tell that it exists" {
  with_server(() => {
    (ann, bo) = (sign_up("ann"), sign_up("bo"))
    (protein, water) = (start_project(ann), start_project(bo))
    refusal = set_reference(ann, protein, water)
    expect refusal.status() == 404
    for id in ["nothing", "", "é".repeat(30_000)] {
      unknown = set_reference(ann, protein, id)
      expect unknown.status() == 404 and unknown.body == refusal.body
    }

    expect ann.delete("{protein}/reference").status() == 404
    _ = set_role(bo, water, "ann", "scientist")
    expect set_reference(ann, protein, water).status() == 200
  })
}

const b_goes_on =
  `{"run":"b","action":"continue","needs":[{"quantity":"e","step":3290}],"until_step":3290}`

fn plan_for_short_b() -> Text {
  `{"settled":false,"runs":[{"run":"a","action":"wait","needs":[]},` + b_goes_on + `],"tasks":[]}`
}

test "a short run continues while the other waits, and then both stop" {
  with_server(() => {
    ann = sign_up("ann")
    project = project_with(ann, [series_a, series_b[..300]])
    expect ann.get("{project}/plan").body == plan_for_short_b()
    expect post(ann, "{project}/runs/b", 0, series_b[300..330]).status() == 200
    expect plan_of(ann, project).settled and advice(ann, project) == ["a: stop", "b: stop"]
  })
}

test "a restart brings a run that had stopped back" {
  with_server(() => {
    ann = sign_up("ann")
    project = project_with(ann, [series_a, series_b])
    expect advice(ann, project) == ["a: stop", "b: stop"]
    _ = restart(ann, "{project}/runs/b", 1, 2_990)
    expect ann.get("{project}/plan").body == plan_for_short_b()
    _ = restart(ann, "{project}/runs/b", 2, 0)
    expect advice(ann, project) == ["a: wait", "b: continue, e"]

    // With no gap, nothing says that its next value would be past the budget.
    _ = set_budget(ann, project, 0)
    expect advice(ann, project) == ["a: wait", "b: continue until 0, e"]
  })
}

test "a run continues until the furthest of its needs" {
  with_server(() => {
    ann = sign_up("ann")
    project = project_with(ann, [series_a, series_b], ["f", "e"])
    set_target(ann, project, "e", 0.4)
    expect advice(ann, project)
      == ["a: continue until 30870, e at 30870", "b: continue until 23260, e at 23260"]
    set_target(ann, project, "f", 0.25)
    expect advice(ann, project) == [
      "a: continue until 79030, e at 30870, f at 79030",
      "b: continue until 59200, e at 23260, f at 59200",
    ]
  })
}

test "runs that disagree all continue, up to the largest step" {
  with_server(() => {
    ann = sign_up("ann")
    project = project_with(ann, [series_a, with_values(series_b, it => it + 7.0)])
    set_target(ann, project, "e", 4.0)
    expect ann.get("{project}/report").json_at("quantities.0.obstacles") == `["runs_disagree"]`
    expect advice(ann, project)
      == ["a: continue until 38980, e at 38980", "b: continue until 38770, e at 38770"]
    set_target(ann, project, "e", 1e-100)
    expect advice(ann, project)
      == ["a", "b"].map(run => "{run}: continue until 9007199254740991, e at 9007199254740991")
  })
}

test "a budget holds runs back until it's lifted, even across a crash" {
  with_server(() => {
    ann = sign_up("ann")
    project = project_with(ann, [series_a, series_b], ["e", "f"])
    set_target(ann, project, "e", 0.4)
    first = ann.get("{project}/plan").body
    _ = set_budget(ann, project, 25_000)
    expect advice(ann, project)
      == ["a: continue until 25000, e at 30870", "b: continue until 23260, e at 23260"]
    _ = set_budget(ann, project, 20_000)
    expect advice(ann, project)
      == ["a: continue until 20000, e at 30870", "b: continue until 20000, e at 23260"]

    _ = set_budget(ann, project, 19_999)
    held = ann.get("{project}/plan")
    expect held.int_at("max_step") == 19_999
    expect advice(ann, project)[..2] == ["a: wait, e at 30870", "b: wait, e at 23260"]
    expect held.json_at("tasks")
      == `[{"task":"raise_budget","run":"a"},{"task":"raise_budget","run":"b"}]`

    kill()
    start([])
    expect ann.get("{project}/plan").body == held.body
    expect ann.delete("{project}/budget").status() == 204
    expect ann.get("{project}/plan").body == first
  })
}

test "a lead is asked for more runs, and to exclude a copy" {
  with_server(() => {
    ann = sign_up("ann")
    project = project_with(ann, [series_a, series_a[..300]])
    set_target(ann, project, "e", 2.0, min_runs: 3)
    _ = start_run(ann, project, "c")
    expect advice(ann, project)
      == ["a: wait", "b: wait, e at 3290", "c: continue", "add_runs e", "exclude_copy b"]
    expect ann.get("{project}/plan").json_at("tasks")
      == `[{"task":"add_runs","quantity":"e"},{"task":"exclude_copy","run":"b"}]`
    _ = exclude(ann, "{project}/runs/b", "reused seed")
    expect advice(ann, project) == ["a: wait", "b: stop", "c: continue", "add_runs e"]
  })
}

test "every run continues until there's a target" {
  with_server(() => {
    ann = sign_up("ann")
    project = start_project(ann)
    expect ann.get("{project}/plan").body
      == `{"settled":false,"runs":[],"tasks":[{"task":"set_target"}]}`
    expect post(ann, start_run(ann, project, "a"), 0, series_a).status() == 200
    expect post(ann, start_run(ann, project, "b"), 0, series_of(1_000, i => i)).status() == 200
    expect advice(ann, project) == ["a: continue", "b: continue", "set_target"]
    set_target(ann, project, "e", 2.0)
    expect advice(ann, project) == ["a: wait", "b: continue until 19990, e at 19990"]
  })
}

test "a project's people and their keys read its plan, and outsiders don't" {
  with_server(() => {
    ann = sign_up("ann")
    project = project_with(ann, [series_a, series_b[..300]])
    job = job_with(create_key(add_scientist(ann, project, "bo")), "job")
    expect job.get("{project}/plan").body == plan_for_short_b()
    expect job.get("{project}/runs/b/plan").body == b_goes_on
    expect job.get("{project}/runs/c/plan").status() == 404

    cy = sign_up("cy")
    expect cy.get("{project}/plan").status() == 404
    expect cy.get("{project}/runs/b/plan").status() == 404
  })
}

test "steps past the budget are still accepted and averaged" {
  with_server(() => {
    ann = sign_up("ann")
    project = project_with(ann, [series_a, series_b[..300]])
    report = ann.get("{project}/report").body
    expect set_budget(ann, project, 100).status() == 200
    expect ann.get("{project}/report").body == report
    expect post(ann, "{project}/runs/b", 0, series_b[300..330]).status() == 200
    expect plan_of(ann, project).settled and advice(ann, project) == ["a: stop", "b: stop"]
  })
}

// These begin where series A and B end.
const late_a = with_steps(series_a, step => 20_000 + step)
const late_b = with_steps(series_b, step => 20_000 + step)

test "runs continue until they've posted a quantity that's short of runs" {
  with_server(() => {
    ann = sign_up("ann")
    project = project_with(ann, [series_a, series_b])
    set_target(ann, project, "f", 2.0)
    expect advice(ann, project) == ["a: continue", "b: continue", "add_runs f"]
    _ = set_budget(ann, project, 50_000)
    expect advice(ann, project)
      == ["a: continue until 50000", "b: continue until 50000", "add_runs f"]

    expect post(ann, "{project}/runs/a", 0, late_a, ["f"]).status() == 200
    expect advice(ann, project) == ["a: wait", "b: continue until 50000", "add_runs f"]
    expect post(ann, "{project}/runs/b", 0, late_b, ["f"]).status() == 200
    expect plan_of(ann, project).settled and advice(ann, project) == ["a: stop", "b: stop"]
  })
}

test "a quantity that's short of runs doesn't wake a copy, and one that has enough wakes nobody" {
  with_server(() => {
    ann = sign_up("ann")
    project = project_with(ann, [series_a, series_b])
    set_target(ann, project, "f", 2.0)
    expect post(ann, start_run(ann, project, "c"), 0, series_a[..300]).status() == 200
    expect advice(ann, project)
      == ["a: continue", "b: continue", "c: wait, e at 3290", "add_runs f", "exclude_copy c"]
    _ = exclude(ann, "{project}/runs/c", "reused seed")
    expect advice(ann, project) == ["a: continue", "b: continue", "c: stop", "add_runs f"]

    set_target(ann, project, "f", 2.0, min_runs: 1)
    expect post(ann, "{project}/runs/a", 0, late_a[..100], ["f"]).status() == 200
    expect advice(ann, project) == ["a: continue until 21650, f at 21650", "b: wait", "c: stop"]
  })
}

// Returns every number of values that applies to the run before the runs are taken together.
fn plain_wants(run: RunSeen, part: QuantitySeen, target: TargetSeen) -> List<F64> {
  error = run.standard_error else return [F64(run.trimmed + run.averaged)]
  var wants = List<F64>()
  if not run.warmed_up { wants.push(F64(run.trimmed + run.averaged)) }
  missing = target.min_blocks * (run.block_size else panic("it has an error bar")) - run.averaged
  if missing > 0 { wants.push(F64(missing)) }
  r = error / (target.max_error * F64(max(target.min_runs, part.runs.size)).sqrt())
  is_loose = part.obstacles.has("error_too_large") or part.obstacles.has("error_unknown")
  if is_loose and r > 1.0 { wants.push(F64(run.averaged) * (r * r - 1.0)) }
  wants
}

// Returns the run's need, and the step of its next value.
fn plain_need(name: Str, part: QuantitySeen) -> (NeedSeen, Int?)? {
  (target, run) = (try part.target, try part.runs.first_where(it => it.run == name))
  var wants = plain_wants(run, part, target)
  others = part.obstacles.count(it => it != "error_too_large" and it != "runs_disagree")
  if part.runs.all(it => plain_wants(it, part, target).is_empty())
      and others == 0
      and part.obstacles.size > 0 {
    r = max((try part.standard_error) / target.max_error, (part.spread else 0.0) / target.tolerance)
    wants.push(F64(run.averaged) * (r * r - 1.0))
  }

  values = max(try wants.max(), F64(run.averaged) / 10.0).ceil()
  if run.averaged < 2 {
    return (NeedSeen { quantity: part.quantity, step: none }, none)
  }

  last = F64(try run.last_step)
  gap = ((last - F64(try run.first_step)) / F64(run.averaged - 1)).ceil()
  step = min(last + values * gap, 9_007_199_254_740_991.0).to_int()
  (NeedSeen { quantity: part.quantity, step }, (last + gap).to_int())
}

// The model searches the project's whole report for each run in turn.
fn plain_plan(report: ReportSeen, names: [Text], max_step: Int?) -> PlanSeen {
  targeted = report.quantities.filter(part => part.target is not none)
  var runs = List<EntrySeen>(), tasks = List<TaskSeen>()
  if targeted.is_empty() { tasks.push(TaskSeen { task: "set_target" }) }
  for part in targeted.filter(part => part.obstacles.has("too_few_runs")) {
    tasks.push(TaskSeen { task: "add_runs", quantity: part.quantity })
  }

  for run in names {
    mine = targeted.flat_map(part => part.runs.filter(it => it.run == run))
    found = targeted.filter_map(part => plain_need(run, part))
    unposted = targeted.filter(part => part.runs.all(it => it.run != run))
    is_awaited = unposted.any(part => part.obstacles.has("too_few_runs"))
    is_held = found.all(it => it.1 is some(next) and max_step is some(limit) and next > limit)
    var entry = EntrySeen { run, action: "wait", needs: found.map(it => it.0), until_step: none }
    if report.settled or report.excluded_runs.has(run) {
      entry.action = "stop"
    } else if mine.any(it => it.copy_of is not none) {
      tasks.push(TaskSeen { task: "exclude_copy", run })
    } else if found.size > 0 and is_held {
      tasks.push(TaskSeen { task: "raise_budget", run })
    } else if found.size > 0 or mine.is_empty() or is_awaited {
      entry.action = "continue"
      highest = entry.needs.filter_map(need => need.step).max()
      entry.until_step = [highest, max_step].filter_map(it => it).min()
    }

    runs.push(entry)
  }

  // The tasks' names happen to be in the order that they're given in.
  ordered = tasks.sorted_by(it => (it.task != "set_target", it.task[..]))
  PlanSeen { settled: report.settled, max_step, runs, tasks: ordered }
}

// These lie on both sides of the steps that follow the outputs' last ones.
table Limit | step: Int {
  zero      | 0
  at_short  | 1_999
  short     | 2_000
  at_steady | 5_999
  steady    | 6_000
  far       | 9_000
}

data PlannedRun { outputs: Outputs, restarts_at: Limit?, is_excluded: Bool }
data DrawnProject { runs: [PlannedRun; 3], targets: Targets, budget: Limit? }

test "a plan agrees with a plain model of its report" (drawn: DrawnProject) {
  set_time_limit(5m)
  expect_plain_plan(drawn)
}

// Drawn projects seldom have a run with no needs. Here a and b have none for q0, and c has one.
test "a plan agrees with the model, whichever runs have posted a second quantity" {
  set_time_limit(5m)
  late_of_a = each(Output.nothing, :steady, :short)
  late_of_b = each(Output.nothing, :steady)
  (min_runs, is_excluded) = (each(1, 2, 3), each(false, true))
  expect_plain_plan(DrawnProject {
    runs: [
      PlannedRun { outputs: [:steady, late_of_a], restarts_at: none, is_excluded: false },
      PlannedRun { outputs: [:steady, late_of_b], restarts_at: none, is_excluded },
      PlannedRun { outputs: [:rising, :nothing], restarts_at: none, is_excluded: false },
    ],
    targets: [(:lax, 1), (:lax, min_runs)],
    budget: each(none, some(Limit.at_short)),
  })
}

fn expect_plain_plan(drawn: DrawnProject) {
  with_server(() => {
    ann = sign_up("ann")
    project = project_drawn_as(ann, drawn.runs.map(run => run.outputs), drawn.targets, seed: 1)
    for i, run in drawn.runs {
      path = "{project}/runs/{run_names[i]}"
      if run.restarts_at is some(it) { expect restart(ann, path, 1, it.step).status() == 201 }
      if run.is_excluded { expect exclude(ann, path, "slow").status() == 200 }
    }

    if drawn.budget is some(it) { expect set_budget(ann, project, it.step).status() == 200 }

    expected = plain_plan(report_of(ann, project), run_names[..3], drawn.budget?.step)
    expect plan_of(ann, project) == expected
    for entry in expected.runs {
      expect json.decode<EntrySeen>(ann.get("{project}/runs/{entry.run}/plan").body) == entry
    }
  })
}

// Plays a job that asks for its plan after each stretch, until it has nothing left to do. Returns
// the last step that it posted.
fn follow_plan(job: TestClient, run: Str, output: [Point]) -> Int {
  var posted = 0
  loop {
    entry = json.decode<EntrySeen>(job.get("{run}/plan").body)
    if entry.action != "continue" { return 10 * (posted - 1) }
    end = entry.until_step.map(step => step / 10 + 1) else (posted + 100)
    expect end > posted
    expect post(job, run, 0, output[posted..end]).status() == 200
    posted = end
  }
}

test "jobs that follow their plans at once bring a project to settle" {
  set_time_limit(5m)
  with_server(() => {
    ann = sign_up("ann")
    project = start_project(ann)
    set_target(ann, project, "e", 2.0, min_runs: 3)
    runs = run_names[..3].map(name => start_run(ann, project, name))
    _ = simulate(only: [], () => tasks.map_index(3, i => {
      noise = signals.noise(u64(i), 5_000, 0.5)
      output = series_of(noise.size, at => (20.0 * noise[at]).to_int() else panic("it's small"))
      follow_plan(ann, runs[i], output)
    }))

    expect advice(ann, project) == ["a: stop", "b: stop", "c: stop"]
  })
}

test "jobs that never agree end at the budget, and a lead is told" {
  set_time_limit(5m)
  with_server(() => {
    ann = sign_up("ann")
    project = start_project(ann)
    set_target(ann, project, "e", 2.0)
    _ = set_budget(ann, project, 25_005)
    (a, b) = (start_run(ann, project, "a"), start_run(ann, project, "b"))
    expect post(ann, a, 0, series_a).status() == 200
    expect follow_plan(ann, b, with_values(residues(3, 5_000), it => it + 50.0)) == 25_000
    expect follow_plan(ann, a, residues(2, 5_000)) == 25_000
    expect advice(ann, project).last_items(2) == ["raise_budget a", "raise_budget b"]
  })
}

// Starts a project whose runs a and b have posted series A and B as e, each value changed like
// this.
fn system_of(lead: TestClient, change: fn(F64) -> F64) -> Text {
  project_with(lead, [with_values(series_a, change), with_values(series_b, change)])
}

// Returns the paths of Protein and of its reference, Water.
fn protein_and_water(lead: TestClient) -> (Text, Text) {
  (protein, water) = (system_of(lead, it => 2.0 * it), system_of(lead, it => it))
  expect set_reference(lead, protein, water).status() == 200
  (protein, water)
}

// Returns a line for each quantity, as in "e: 50.0148 ± 1.0408, settled". Its own report has to
// agree with the project's.
fn differences(client: TestClient, project: Str) -> List<Text> {
  whole = report_of(client, project)
  whole.quantities.map(part => {
    own = report_of(client, project, part.quantity)
    expect own.reference == whole.reference and own.quantities == [part]
    it = part.difference else return "{part.quantity}: none"
    verdict = if it.settled { "settled" } else { "unsettled" }
    "{part.quantity}: {rounded(it.mean, it.standard_error)}, {verdict}"
  })
}

const protein_less_water = "e: 50.0148 ± 1.0408, settled"

// Returns the project's reports and its plan, as they were sent.
fn reports_and_plan(client: TestClient, project: Str) -> List<Text> {
  ["report", "report/e", "plan"].map(route => client.get("{project}/{route}").body)
}

test "a reference adds a difference to a project's reports, and changes nothing else" {
  with_server(() => {
    ann = sign_up("ann")
    (protein, water) = (system_of(ann, it => 2.0 * it), system_of(ann, it => it))
    parts = [protein, water].map(project => report_of(ann, project).quantities[0])
    expect parts.map(it => rounded(it.mean, it.standard_error))
      == ["100.0296 ± 0.9310", "50.0148 ± 0.4655"]
    before = [protein, water].map(project => reports_and_plan(ann, project))
    expect not before.any(bodies => bodies.any(body => body.contains("ference")))

    _ = set_reference(ann, protein, water)
    expect differences(ann, protein) == [protein_less_water]
    for i, route in ["report", "report/e"] {
      report = ann.get("{protein}/{route}")
      expect report.text_at("reference") == id_of(water)
      rest = report.body
        .replace(`"reference":` + report.json_at("reference") + ",", "")
        .replace(`"difference":` + report.json_at("quantities.0.difference") + ",", "")
      expect rest == before[0][i]
    }

    expect ann.get("{protein}/plan").body == before[0][2]
    expect reports_and_plan(ann, water) == before[1]
  })
}

test "a difference is only settled while each project meets its own target" {
  with_server(() => {
    ann = sign_up("ann")
    (protein, water) = protein_and_water(ann)
    set_target(ann, water, "e", 0.4)
    expect differences(ann, protein) == ["e: 50.0148 ± 1.0408, unsettled"]
    report = ann.get("{protein}/report")
    expect report.json_at("settled") == "true" and report.json_at("quantities.0.settled") == "true"
    expect advice(ann, protein) == ["a: stop", "b: stop"]

    set_target(ann, water, "e", 2.0)
    expect ann.delete("{protein}/targets/e").status() == 204
    expect differences(ann, protein) == ["e: 50.0148 ± 1.0408, unsettled"]
  })
}

test "a difference follows the reference's restarts and exclusions" {
  with_server(() => {
    ann = sign_up("ann")
    (protein, water) = protein_and_water(ann)
    _ = restart(ann, "{water}/runs/b", 1, 2_990)
    expect differences(ann, protein) == ["e: 49.9170 ± 1.2160, unsettled"]
    _ = exclude(ann, "{water}/runs/b", "short")
    set_target(ann, water, "e", 2.0, min_runs: 1)
    expect differences(ann, protein) == ["e: 50.0051 ± 1.1665, settled"]
    _ = exclude(ann, "{water}/runs/a", "wrong salt")
    expect differences(ann, protein) == ["e: none"]
    expect ann.get("{protein}/report").text_at("reference") == id_of(water)
  })
}

test "a difference needs a mean on both sides, and its error needs both errors" {
  with_server(() => {
    ann = sign_up("ann")
    (protein, water) = protein_and_water(ann)
    for (run, points) in [("a", series_a), ("b", series_b)] {
      doubled = with_values(points, it => 2.0 * it)
      expect post(ann, "{protein}/runs/{run}", 0, doubled, ["f"]).status() == 200
      expect post(ann, "{water}/runs/{run}", 0, points, ["g"]).status() == 200
    }

    set_target(ann, water, "f", 2.0)
    expect differences(ann, protein) == [protein_less_water, "f: none"]
    expect ann.get("{protein}/report/g").status() == 404

    expect post(ann, start_run(ann, water, "c"), 0, [(0, 40.0)], ["f"]).status() == 200
    expect differences(ann, protein) == [protein_less_water, "f: 60.0296, unsettled"]
  })
}

test "the reference's own reference plays no part, even if they name each other" {
  with_server(() => {
    ann = sign_up("ann")
    (protein, water) = protein_and_water(ann)
    _ = set_reference(ann, water, protein)
    expect differences(ann, water) == ["e: -50.0148 ± 1.0408, settled"]
    expect differences(ann, protein) == [protein_less_water]
    _ = set_reference(ann, water, system_of(ann, it => it + 7.0))
    expect differences(ann, water) == ["e: -7.0000 ± 0.6583, settled"]
    expect differences(ann, protein) == [protein_less_water]
  })
}

test "a new reference replaces the old, and outlasts a crash until it's removed" {
  with_server(() => {
    ann = sign_up("ann")
    (protein, _) = protein_and_water(ann)
    _ = set_reference(ann, protein, system_of(ann, it => it + 7.0))
    kill()
    start([])
    expect differences(ann, protein) == ["e: 43.0148 ± 1.0408, settled"]
    expect ann.delete("{protein}/reference").status() == 204
    expect report_of(ann, protein).reference is none
    expect differences(ann, protein) == ["e: none"]
    expect ann.delete("{protein}/reference").status() == 404
  })
}

test "both projects' people see a difference, and only a lead who has logged in changes it" {
  with_server(() => {
    ann = sign_up("ann")
    (protein, water) = protein_and_water(ann)
    salt = system_of(ann, it => it + 7.0)
    bo = add_scientist(ann, protein, "bo")
    _ = set_role(ann, water, "bo", "scientist")
    for client in [bo, job_with(create_key(bo), "bo's job")] {
      expect differences(client, protein) == [protein_less_water]
    }

    for (client, status) in [
      (bo, 403),
      (job_with(create_key(ann), "job"), 401),
      (sign_up("cy"), 404),
    ] {
      for reference in [salt, water, protein] {
        expect set_reference(client, protein, reference).status() == status
      }

      expect client.delete("{protein}/reference").status() == status
    }

    expect set_reference(ann, protein, protein).status() == 400
    expect ann.put("{protein}/reference", `{}`).status() == 400
    expect set_reference(ann, protein, "nothing").status() == 404
    expect ann.get("{protein}/report").text_at("reference") == id_of(water)
  })
}

test "someone only sees a difference while they belong to the reference, even if they named it" {
  with_server(() => {
    ann = sign_up("ann")
    (protein, water) = protein_and_water(ann)
    bo = add_scientist(ann, protein, "bo")
    clients = [bo, job_with(create_key(bo), "job")]
    expect clients.all(client => differences(client, protein) == ["e: none"])
    expect bo.get("{protein}/report").text_at("reference") == id_of(water)

    _ = set_role(ann, water, "bo", "lead")
    expect bo.delete("{water}/people/ann").status() == 204
    expect clients.all(client => differences(client, protein) == [protein_less_water])
    expect differences(ann, protein) == ["e: none"]
    expect ann.delete("{protein}/reference").status() == 204
  })
}

// The model does by hand what a scientist would, with the two reports side by side.
fn plain_difference(own: QuantitySeen, reference: ReportSeen) -> DifferenceSeen? {
  other = try reference.quantities.first_where(it => it.quantity == own.quantity)
  errors = [own.standard_error, other.standard_error].filter_map(it => it)
  DifferenceSeen {
    mean: (try own.mean) - (try other.mean),
    standard_error: if errors.size < 2 { none } else { errors.sum(it => it * it).sqrt() },
    settled: [own, other].all(it => it.settled),
  }
}

data DrawnSystem { runs: [Outputs; 2], targets: Targets }
type DrawnPair = [DrawnSystem; 2]

test "projects that name each other get the differences of a plain model" (drawn: DrawnPair) {
  set_time_limit(5m)
  with_server(() => {
    ann = sign_up("ann")
    projects = List.filled_by(
      2,
      i => project_drawn_as(ann, drawn[i].runs, drawn[i].targets, seed: 1 + 4 * i),
    )
    alone = projects.map(project => report_of(ann, project))
    plans = projects.map(project => plan_of(ann, project))
    for i, project in projects { _ = set_reference(ann, project, projects[1 - i]) }

    for i, project in projects {
      expect report_of(ann, project) == ReportSeen {
        ..alone[i],
        reference: id_of(projects[1 - i]),
        quantities: alone[i].quantities.map(part => {
          QuantitySeen { ..part, difference: plain_difference(part, alone[1 - i]) }
        }),
      }

      expect plan_of(ann, project) == plans[i]
    }
  })
}

test "a report that's read as the reference is replaced has the difference from the one it names" {
  set_time_limit(5m)
  with_server(() => {
    ann = sign_up("ann")
    (protein, water) = protein_and_water(ann)
    salt = system_of(ann, it => it + 7.0)
    replies = simulate(only: [], () => tasks.map_index(3, i => match i {
      0 => ann.get("{protein}/report")
      1 => set_reference(ann, protein, salt)
      else => ann.delete("{protein}/reference")
    }))

    expect replies.map(reply => reply.status()) == [200, 200, 204]
    seen = json.decode<ReportSeen>(replies[0].body)
    mean = seen.quantities[0].difference?.mean.to_fixed(4)
    expect (seen.reference is none and mean is none)
      or (seen.reference == id_of(water) and mean == "50.0148")
      or (seen.reference == id_of(salt) and mean == "43.0148")
  })
}

test "the largest and smallest values still have a difference" {
  with_server(() => {
    ann = sign_up("ann")
    (high, low) = (start_project(ann), start_project(ann))
    for (project, value) in [(high, 1e100), (low, -1e100)] {
      for name, energy in Map.of_pairs([("a", value), ("b", 0.0)]) {
        _ = post(ann, start_run(ann, project, name), 0, List.filled_by(256, step => (step, energy)))
      }
    }

    _ = set_reference(ann, high, low)
    seen = report_of(ann, high).quantities[0].difference else panic("both have means")
    expect (seen.mean / 1e100).to_fixed(4) == "1.0000"
    expect seen.standard_error.map(it => (it / 1e100).to_fixed(4)) == "0.7071"
  })
}

// The next tests find each route by themselves, starting from what this sends.
fn set_up_customer(name: Str) -> Customer {
  (lead, spare) = (sign_up(name), log_in(name))
  project = start_project(lead, "{name}'s ligand")
  scientist = add_scientist(lead, project, "{name}-scientist")
  leaver = add_scientist(lead, project, "{name}-leaver")
  run = start_run(scientist, project, "{name}-run")
  _ = post(scientist, run, 0, [(10, 1.0), (20, 2.0), (30, 3.0)], ["energy"])
  _ = restart(scientist, run, 1, 20)
  _ = post(scientist, run, 1, [(30, 4.0)], ["energy"])
  _ = scientist.get("{run}/measurements/energy")
  _ = lead.put("{project}/targets/energy", `{"max_error":0.1,"tolerance":0.5}`)
  _ = lead.put("{project}/targets/{name}-contacts", `{"max_error":1,"tolerance":2}`)
  _ = set_budget(lead, project, 5_000)
  _ = set_reference(lead, project, start_project(lead, "{name}'s water"))
  _ = lead.get("{project}/report/energy")
  _ = create_key(lead)
  broken = start_run(lead, project, "{name}-broken")
  _ = exclude(lead, broken, "{name}'s mistake")

  // This lead has started no run, so their key may not write to any, by any route.
  second_lead = add_scientist(lead, project, "{name}-second")
  _ = set_role(lead, project, "{name}-second", "lead")
  leads_job = job_with(create_key(second_lead), "{name}-lead-job")
  Customer {
    people: [lead, scientist, job_with(create_key(scientist), "{name}-job"), leads_job],
    refused: [
      (leads_job, "POST PUT PATCH DELETE /projects/:project/runs/:run/*"),
      (scientist, "PUT DELETE /projects/:project/people/*"),
      (scientist, "PUT DELETE /projects/:project/targets/*"),
      (scientist, "PUT DELETE /projects/:project/runs/:run/exclusion"),
      (scientist, "PUT DELETE /projects/:project/budget"),
      (scientist, "PUT DELETE /projects/:project/reference"),
    ],
    leavers: [
      (spare, spare.new_request("POST", "/logout", "")),
      (leaver, lead.new_request("DELETE", "{project}/people/{name}-leaver", "")),
    ],
  }
}

test "each route keeps projects apart" {
  set_time_limit(5m)

  // A lead may add any account to their own project, by its name.
  access_test.run(with_server, set_up_customer, [
    :shared_input("PUT /projects/:project/people/:name", "name"),
  ])
}

// Every word in a scene is tried in every part of a path, so one scene with all of these changes
// would send more requests than a test can log.
type Secrets = results | management

test "an outsider can't tell what happens to a project's runs and targets" {
  set_time_limit(10m)
  expect_hidden(:results)
}

test "an outsider can't tell what happens to a project's people, budget and reference" {
  set_time_limit(10m)
  expect_hidden(:management)
}

fn expect_hidden(secrets: Secrets) {
  two_worlds.run(with_server, worlds => {
    (ann, bo) = (sign_up("ann"), sign_up("bo"))
    if secrets is :management { _ = sign_up("cy") }
    project = start_project(ann)
    run = start_run(ann, project, "r1")

    // Bo has a project with the same names in it, and Di used to belong to Ann's.
    _ = post(bo, start_run(bo, start_project(bo), "r1"), 0, [(10, 1.0)], ["energy"])
    di = add_scientist(ann, project, "di")
    _ = ann.delete("{project}/people/di")

    _ = worlds.secretly(owner: ann, outsiders: [bo, di, anonymous()], () => match secrets {
      :results => {
        _ = start_run(ann, project, "r2")
        expect post(ann, run, 0, [(10, 2.0)], ["energy"]).status() == 200
        expect restart(ann, run, 1, 10).status() == 201
        expect ann.put("{project}/targets/energy", `{"max_error":1,"tolerance":1}`).status() == 200
        excluded = exclude(ann, run, "wrong salt")
        expect excluded.status() == 200
        excluded
      }
      :management => {
        expect set_role(ann, project, "cy", "scientist").status() == 200
        expect set_budget(ann, project, 5_000).status() == 200
        created = ann.post("/projects", `{"title":"Ligand 8"}`)
        expect set_reference(ann, project, created.text_at("id")).status() == 200
        created
      }
    })
  })
}

test "an outsider can't tell what happens to a project by having it as their reference" {
  set_time_limit(10m)
  two_worlds.run(with_server, worlds => {
    (ann, bo) = (sign_up("ann"), sign_up("bo"))
    (protein, water) = (start_project(bo), start_project(ann))
    _ = post(bo, start_run(bo, protein, "r1"), 0, [(10, 1.0)], ["energy"])
    run = start_run(ann, water, "r1")

    // Bo named Water while he belonged to it.
    _ = set_role(ann, water, "bo", "lead")
    expect set_reference(bo, protein, water).status() == 200
    _ = ann.delete("{water}/people/bo")

    _ = worlds.secretly(
      owner: ann,
      outsiders: [bo],
      () => post(ann, run, 0, [(10, 2.0)], ["energy"]),
    )
  })
}

test "no sequence of requests breaks a rule" (seed: request_search.Seed) {
  request_search.run(with_server, seed, set_up_customer)
}
