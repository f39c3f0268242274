// Setting the budget, and what it holds back.
import server/scenarios { kill, start }
import ./helpers/replies { advice, plan_of }
import ./helpers/requests {
  add_scientist, create_key, job_with, post, set_budget, set_target, sign_up, start_project,
  with_server,
}
import ./helpers/samples { project_with, series_a, series_b }

with scenarios

test "only a lead who has logged in sets or lifts the budget" {
  with_server(() => {
    ann = sign_up("ann")
    project = start_project(ann)
    expect set_budget(ann, project, 100).body == `{"max_step":100}`
    for (client, status) in [
      (add_scientist(ann, project, "bo"), 403),
      (job_with(create_key(ann), "job"), 401),
      (sign_up("cy"), 404),
    ] {
      expect set_budget(client, project, 200).status() == status
      expect client.delete("{project}/budget").status() == status
    }

    expect ann.delete("{project}/budget").status() == 204
    expect ann.delete("{project}/budget").status() == 404
  })
}

test "a budget has to be a step" {
  with_server(() => {
    ann = sign_up("ann")
    project = start_project(ann)
    for max_step in [-1, 1 << 53] { expect set_budget(ann, project, max_step).status() == 400 }
    for body in [`{}`, `{"max_step":null}`, `{"max_step":1.5}`] {
      expect ann.put("{project}/budget", body).status() == 400
    }

    for max_step in [0, (1 << 53) - 1] { expect set_budget(ann, project, max_step).status() == 200 }
  })
}

test "a budget holds runs back until it's lifted, even across a crash" {
  with_server(() => {
    ann = sign_up("ann")
    project = project_with(ann, [series_a, series_b], ["e", "f"])
    set_target(ann, project, "e", 0.4)
    first = ann.get("{project}/plan").body
    _ = set_budget(ann, project, 25_000)
    expect advice(ann, project)
      == ["a: continue until 25000, e at 30870", "b: continue until 23260, e at 23260"]
    _ = set_budget(ann, project, 20_000)
    expect advice(ann, project)
      == ["a: continue until 20000, e at 30870", "b: continue until 20000, e at 23260"]

    _ = set_budget(ann, project, 19_999)
    held = ann.get("{project}/plan")
    expect held.int_at("max_step") == 19_999
    expect advice(ann, project)[..2] == ["a: wait, e at 30870", "b: wait, e at 23260"]
    expect held.json_at("tasks")
      == `[{"task":"raise_budget","run":"a"},{"task":"raise_budget","run":"b"}]`

    kill()
    start([])
    expect ann.get("{project}/plan").body == held.body
    expect ann.delete("{project}/budget").status() == 204
    expect ann.get("{project}/plan").body == first
  })
}

test "steps past the budget are still accepted and averaged" {
  with_server(() => {
    ann = sign_up("ann")
    project = project_with(ann, [series_a, series_b[..300]])
    report = ann.get("{project}/report").body
    expect set_budget(ann, project, 100).status() == 200
    expect ann.get("{project}/report").body == report
    expect post(ann, "{project}/runs/b", 0, series_b[300..330]).status() == 200
    expect plan_of(ann, project).settled and advice(ann, project) == ["a: stop", "b: stop"]
  })
}
