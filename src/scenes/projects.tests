// Founding projects, and choosing their people.
import tasks
import server/scenarios { kill, start }
import ./helpers/replies { advice, report_of }
import ./helpers/requests {
  add_scientist, post, restart, set_role, sign_up, start_project, start_run, with_server,
}
import ./helpers/samples { project_with, series_a, series_b }

with scenarios

test "a project is made once for each idempotency key, even across a crash" {
  with_server(() => {
    ann = sign_up("ann").with_header("idempotency-key", "k")
    first = ann.post("/projects", `{"title":"Ligand 7"}`)
    expect first.status() == 201

    kill()
    start([])
    expect ann.post("/projects", `{"title":"Ligand 7"}`).text_at("id") == first.text_at("id")
  })
}

test "a member's projects are listed 200 at a time" {
  set_time_limit(5m)
  with_server(() => {
    ann = sign_up("ann")
    founded = List.filled_by(201, _ => start_project(ann))
    first = ann.get("/projects")
    expect first.int_at("projects.size") == 200
    second = ann.get("/projects?from={first.text_at("next").percent_encode()}")
    expect second.int_at("projects.size") == 1 and not second.body.contains(`"next"`)

    var listed = List.filled_by(200, i => first.text_at("projects.{i}.id"))
    listed.push(second.text_at("projects.0.id"))
    expect listed.map(id => "/projects/{id}").sorted() == founded.sorted()
  })
}

test "a lead chooses who sees a project" {
  with_server(() => {
    ann = sign_up("ann")
    project = start_project(ann)
    bo = add_scientist(ann, project, "bo")
    expect bo.get("/projects").text_at("projects.0.title") == "Ligand 7"
    expect bo.get("{project}/people").json_at("people")
      == `[{"name":"ann","role":"lead"},{"name":"bo","role":"scientist"}]`
    expect set_role(bo, project, "bo", "lead").status() == 403
    expect set_role(ann, project, "nobody", "lead").status() == 404

    expect ann.delete("{project}/people/bo").status() == 204
    expect bo.get("{project}/people").status() == 404
    expect bo.get("/projects").int_at("projects.size") == 0
  })
}

test "a scientist's run still counts once they're removed, and is theirs again if they return" {
  with_server(() => {
    ann = sign_up("ann")
    project = project_with(ann, [series_a])
    bo = add_scientist(ann, project, "bo")
    run = start_run(bo, project, "b")
    expect post(bo, run, 0, series_b).status() == 200

    expect ann.delete("{project}/people/bo").status() == 204
    part = report_of(ann, project).quantities[0]
    expect part.settled and part.mean?.to_fixed(4) == "50.0148"
    expect restart(bo, run, 1, 2_990).status() == 404

    expect set_role(ann, project, "bo", "scientist").status() == 200
    expect restart(bo, run, 1, 2_990).status() == 201
    expect advice(ann, project) == ["a: wait", "b: continue until 3290, e at 3290"]
  })
}

test "when both leads step down at once, one stays" {
  with_server(() => {
    leads = [sign_up("ann"), sign_up("bo")]
    project = start_project(leads[0])
    expect set_role(leads[0], project, "bo", "lead").status() == 200
    statuses = simulate(only: [], () => tasks.map_index(2, i => {
      set_role(leads[i], project, leads[i].name, "scientist").status()
    }))

    expect statuses.sorted() == [200, 409]
  })
}
