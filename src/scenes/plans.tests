// What a plan tells runs and leads to do, and jobs that follow it.
import json
import tasks
import server/scenarios { TestClient }
import /src/signals
import ./helpers/replies { EntrySeen, advice, plan_of }
import ./helpers/requests {
  Point, add_scientist, create_key, exclude, job_with, post, restart, set_budget, set_target,
  sign_up, start_project, start_run, with_server,
}
import ./helpers/samples {
  project_with, residues, run_names, series_a, series_b, series_of, with_steps, with_values,
}

with scenarios

const b_goes_on =
  `{"run":"b","action":"continue","needs":[{"quantity":"e","step":3290}],"until_step":3290}`

fn plan_for_short_b() -> Text {
  `{"settled":false,"runs":[{"run":"a","action":"wait","needs":[]},` + b_goes_on + `],"tasks":[]}`
}

test "a short run continues while the other waits, and then both stop" {
  with_server(() => {
    ann = sign_up("ann")
    project = project_with(ann, [series_a, series_b[..300]])
    expect ann.get("{project}/plan").body == plan_for_short_b()
    expect post(ann, "{project}/runs/b", 0, series_b[300..330]).status() == 200
    expect plan_of(ann, project).settled and advice(ann, project) == ["a: stop", "b: stop"]
  })
}

test "a restart brings a run that had stopped back" {
  with_server(() => {
    ann = sign_up("ann")
    project = project_with(ann, [series_a, series_b])
    expect advice(ann, project) == ["a: stop", "b: stop"]
    _ = restart(ann, "{project}/runs/b", 1, 2_990)
    expect ann.get("{project}/plan").body == plan_for_short_b()
    _ = restart(ann, "{project}/runs/b", 2, 0)
    expect advice(ann, project) == ["a: wait", "b: continue, e"]

    // With no gap, nothing says that its next value would be past the budget.
    _ = set_budget(ann, project, 0)
    expect advice(ann, project) == ["a: wait", "b: continue until 0, e"]
  })
}

test "a run continues until the furthest of its needs" {
  with_server(() => {
    ann = sign_up("ann")
    project = project_with(ann, [series_a, series_b], ["f", "e"])
    set_target(ann, project, "e", 0.4)
    expect advice(ann, project)
      == ["a: continue until 30870, e at 30870", "b: continue until 23260, e at 23260"]
    set_target(ann, project, "f", 0.25)
    expect advice(ann, project) == [
      "a: continue until 79030, e at 30870, f at 79030",
      "b: continue until 59200, e at 23260, f at 59200",
    ]
  })
}

test "runs that disagree all continue, up to the largest step" {
  with_server(() => {
    ann = sign_up("ann")
    project = project_with(ann, [series_a, with_values(series_b, it => it + 7.0)])
    set_target(ann, project, "e", 4.0)
    expect ann.get("{project}/report").json_at("quantities.0.obstacles") == `["runs_disagree"]`
    expect advice(ann, project)
      == ["a: continue until 38980, e at 38980", "b: continue until 38770, e at 38770"]
    set_target(ann, project, "e", 1e-100)
    expect advice(ann, project)
      == ["a", "b"].map(run => "{run}: continue until 9007199254740991, e at 9007199254740991")
  })
}

test "a lead is asked for more runs, and to exclude a copy" {
  with_server(() => {
    ann = sign_up("ann")
    project = project_with(ann, [series_a, series_a[..300]])
    set_target(ann, project, "e", 2.0, min_runs: 3)
    _ = start_run(ann, project, "c")
    expect advice(ann, project)
      == ["a: wait", "b: wait, e at 3290", "c: continue", "add_runs e", "exclude_copy b"]
    expect ann.get("{project}/plan").json_at("tasks")
      == `[{"task":"add_runs","quantity":"e"},{"task":"exclude_copy","run":"b"}]`
    _ = exclude(ann, "{project}/runs/b", "reused seed")
    expect advice(ann, project) == ["a: wait", "b: stop", "c: continue", "add_runs e"]
  })
}

test "every run continues until there's a target" {
  with_server(() => {
    ann = sign_up("ann")
    project = start_project(ann)
    expect ann.get("{project}/plan").body
      == `{"settled":false,"runs":[],"tasks":[{"task":"set_target"}]}`
    expect post(ann, start_run(ann, project, "a"), 0, series_a).status() == 200
    expect post(ann, start_run(ann, project, "b"), 0, series_of(1_000, i => i)).status() == 200
    expect advice(ann, project) == ["a: continue", "b: continue", "set_target"]
    set_target(ann, project, "e", 2.0)
    expect advice(ann, project) == ["a: wait", "b: continue until 19990, e at 19990"]
  })
}

test "a project's people and their keys read its plan, and outsiders don't" {
  with_server(() => {
    ann = sign_up("ann")
    project = project_with(ann, [series_a, series_b[..300]])
    job = job_with(create_key(add_scientist(ann, project, "bo")), "job")
    expect job.get("{project}/plan").body == plan_for_short_b()
    expect job.get("{project}/runs/b/plan").body == b_goes_on
    expect job.get("{project}/runs/c/plan").status() == 404

    cy = sign_up("cy")
    expect cy.get("{project}/plan").status() == 404
    expect cy.get("{project}/runs/b/plan").status() == 404
  })
}

// These begin where series A and B end.
const late_a = with_steps(series_a, step => 20_000 + step)
const late_b = with_steps(series_b, step => 20_000 + step)

test "runs continue until they've posted a quantity that's short of runs" {
  with_server(() => {
    ann = sign_up("ann")
    project = project_with(ann, [series_a, series_b])
    set_target(ann, project, "f", 2.0)
    expect advice(ann, project) == ["a: continue", "b: continue", "add_runs f"]
    _ = set_budget(ann, project, 50_000)
    expect advice(ann, project)
      == ["a: continue until 50000", "b: continue until 50000", "add_runs f"]

    expect post(ann, "{project}/runs/a", 0, late_a, ["f"]).status() == 200
    expect advice(ann, project) == ["a: wait", "b: continue until 50000", "add_runs f"]
    expect post(ann, "{project}/runs/b", 0, late_b, ["f"]).status() == 200
    expect plan_of(ann, project).settled and advice(ann, project) == ["a: stop", "b: stop"]
  })
}

test "a quantity that's short of runs doesn't wake a copy, and one that has enough wakes nobody" {
  with_server(() => {
    ann = sign_up("ann")
    project = project_with(ann, [series_a, series_b])
    set_target(ann, project, "f", 2.0)
    expect post(ann, start_run(ann, project, "c"), 0, series_a[..300]).status() == 200
    expect advice(ann, project)
      == ["a: continue", "b: continue", "c: wait, e at 3290", "add_runs f", "exclude_copy c"]
    _ = exclude(ann, "{project}/runs/c", "reused seed")
    expect advice(ann, project) == ["a: continue", "b: continue", "c: stop", "add_runs f"]

    set_target(ann, project, "f", 2.0, min_runs: 1)
    expect post(ann, "{project}/runs/a", 0, late_a[..100], ["f"]).status() == 200
    expect advice(ann, project) == ["a: continue until 21650, f at 21650", "b: wait", "c: stop"]
  })
}

// Plays a job that asks for its plan after each stretch, until it has nothing left to do. Returns
// the last step that it posted.
fn follow_plan(job: TestClient, run: Str, output: [Point]) -> Int {
  var posted = 0
  loop {
    entry = json.decode<EntrySeen>(job.get("{run}/plan").body)
    if entry.action != "continue" { return 10 * (posted - 1) }
    end = entry.until_step.map(step => step / 10 + 1) else (posted + 100)
    expect end > posted
    expect post(job, run, 0, output[posted..end]).status() == 200
    posted = end
  }
}

test "jobs that follow their plans at once bring a project to settle" {
  set_time_limit(5m)
  with_server(() => {
    ann = sign_up("ann")
    project = start_project(ann)
    set_target(ann, project, "e", 2.0, min_runs: 3)
    runs = run_names[..3].map(name => start_run(ann, project, name))
    _ = simulate(only: [], () => tasks.map_index(3, i => {
      noise = signals.noise(u64(i), 5_000, 0.5)
      output = series_of(noise.size, at => (20.0 * noise[at]).to_int() else panic("it's small"))
      follow_plan(ann, runs[i], output)
    }))

    expect advice(ann, project) == ["a: stop", "b: stop", "c: stop"]
  })
}

test "jobs that never agree end at the budget, and a lead is told" {
  set_time_limit(5m)
  with_server(() => {
    ann = sign_up("ann")
    project = start_project(ann)
    set_target(ann, project, "e", 2.0)
    _ = set_budget(ann, project, 25_005)
    (a, b) = (start_run(ann, project, "a"), start_run(ann, project, "b"))
    expect post(ann, a, 0, series_a).status() == 200
    expect follow_plan(ann, b, with_values(residues(3, 5_000), it => it + 50.0)) == 25_000
    expect follow_plan(ann, a, residues(2, 5_000)) == 25_000
    expect advice(ann, project).last_items(2) == ["raise_budget a", "raise_budget b"]
  })
}
