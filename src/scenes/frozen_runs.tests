// Runs that vary, and then repeat one value.
import server/scenarios
import ./helpers/replies { advice, obstacles, plan_of, report_of, rounded }
import ./helpers/requests { post, restart, sign_up, with_server }
import ./helpers/samples { project_with, series_a, series_b, series_of, with_values }

with scenarios

test "a contact that's only made early isn't settled at zero" {
  with_server(() => {
    ann = sign_up("ann")
    project = project_with(ann, [
      series_of(2_000, i => if i is 100..=199 | 500..=699 { 1 } else { 0 }),
      series_of(2_000, i => if i is 300..=449 | 600..=749 { 1 } else { 0 }),
    ])

    expect ann.put("{project}/targets/e", `{"max_error":0.01,"tolerance":0.05}`).status() == 200
    part = report_of(ann, project).quantities[0]
    expect part.mean == 0.0 and part.standard_error == 0.0
    expect part.runs.map(run => (run.trimmed, run.warmed_up)) == [(865, false), (906, false)]
    expect obstacles(ann, project) == ["warming_up"]
    expect advice(ann, project) == ["a", "b"].map(run => "{run}: continue until 39990, e at 39990")
  })
}

test "a run that freezes holds its quantity up, until it restarts from before that" {
  with_server(() => {
    ann = sign_up("ann")
    freezing = series_b[..800] + with_values(series_b[800..], _ => 48.0)
    project = project_with(ann, [series_a, freezing])
    frozen = report_of(ann, project).quantities[0]
    expect frozen.mean?.to_fixed(5) == "49.01225"
    expect obstacles(ann, project) == ["warming_up"]
    expect frozen.runs.map(run => run.warmed_up) == [true, false]
    expect advice(ann, project) == ["a: wait", "b: continue until 39990, e at 39990"]

    expect restart(ann, "{project}/runs/b", 1, 7_990).status() == 201
    expect post(ann, "{project}/runs/b", 1, series_b[800..]).status() == 200
    part = report_of(ann, project).quantities[0]
    expect part.settled and rounded(part.mean, part.standard_error) == "50.0148 ± 0.4655"
  })
}

test "constant runs settle, unless a value that survives was different" {
  with_server(() => {
    ann = sign_up("ann")
    sevens = series_of(2_000, _ => 7)
    constant = project_with(ann, [sevens, sevens])
    expect plan_of(ann, constant).settled
    expect post(ann, "{constant}/runs/b", 0, [(20_000, 8.0)]).status() == 200
    expect restart(ann, "{constant}/runs/b", 1, 19_990).status() == 201
    expect plan_of(ann, constant).settled

    varied = project_with(ann, [sevens, series_of(2_000, i => if i == 0 { 8 } else { 7 })])
    runs = report_of(ann, varied, "e").quantities[0].runs
    expect runs.map(run => (run.trimmed, run.warmed_up)) == [(0, true), (22, false)]
    expect obstacles(ann, varied) == ["warming_up"]
  })
}
