// Founding projects, and choosing their people.
import tasks
import server/scenarios { kill, start }
import ./helpers/requests { add_scientist, set_role, sign_up, start_project, with_server }

with scenarios

test "a project is made once for each idempotency key, even across a crash" {
  with_server(() => {
    ann = sign_up("ann").with_header("idempotency-key", "k")
    first = ann.post("/projects", `{"title":"Ligand 7"}`)
    expect first.status() == 201

    kill()
    start([])
    expect ann.post("/projects", `{"title":"Ligand 7"}`).text_at("id") == first.text_at("id")
  })
}

test "a lead chooses who sees a project" {
  with_server(() => {
    ann = sign_up("ann")
    project = start_project(ann)
    bo = add_scientist(ann, project, "bo")
    expect bo.get("/projects").text_at("projects.0.title") == "Ligand 7"
    expect bo.get("{project}/people").json_at("people")
      == `[{"name":"ann","role":"lead"},{"name":"bo","role":"scientist"}]`
    expect set_role(bo, project, "bo", "lead").status() == 403
    expect set_role(ann, project, "nobody", "lead").status() == 404

    expect ann.delete("{project}/people/bo").status() == 204
    expect bo.get("{project}/people").status() == 404
    expect bo.get("/projects").int_at("projects.size") == 0
  })
}

test "when both leads step down at once, one stays" {
  with_server(() => {
    leads = [sign_up("ann"), sign_up("bo")]
    project = start_project(leads[0])
    expect set_role(leads[0], project, "bo", "lead").status() == 200
    statuses = simulate(only: [], () => tasks.map_index(2, i => {
      set_role(leads[i], project, leads[i].name, "scientist").status()
    }))

    expect statuses.sorted() == [200, 409]
  })
}
