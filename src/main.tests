// These tests find each of the server's routes by themselves, and try them all. The tests of one
// subject, such as targets or plans, are in scenes/.
import server/access_test { Customer }
import server/request_search
import server/scenarios { anonymous }
import server/two_worlds
import ./scenes/helpers/requests {
  add_scientist, create_key, exclude, job_with, log_in, post, restart, set_budget, set_reference,
  set_role, sign_up, start_project, start_run, with_server,
}

with scenarios

// The access test and the request search start from what this sends.
fn set_up_customer(name: Str) -> Customer {
  (lead, spare) = (sign_up(name), log_in(name))
  project = start_project(lead, "{name}'s ligand")
  scientist = add_scientist(lead, project, "{name}-scientist")
  leaver = add_scientist(lead, project, "{name}-leaver")
  run = start_run(scientist, project, "{name}-run")
  _ = post(scientist, run, 0, [(10, 1.0), (20, 2.0), (30, 3.0)], ["energy"])
  _ = restart(scientist, run, 1, 20)
  _ = post(scientist, run, 1, [(30, 4.0)], ["energy"])
  _ = scientist.get("{run}/measurements/energy")
  _ = lead.put("{project}/targets/energy", `{"max_error":0.1,"tolerance":0.5}`)
  _ = lead.put("{project}/targets/{name}-contacts", `{"max_error":1,"tolerance":2}`)
  _ = set_budget(lead, project, 5_000)
  _ = set_reference(lead, project, start_project(lead, "{name}'s water"))
  _ = lead.get("{project}/report/energy")
  _ = create_key(lead)
  broken = start_run(lead, project, "{name}-broken")
  _ = exclude(lead, broken, "{name}'s mistake")

  // This lead has started no run, so their key may not write to any, by any route.
  second_lead = add_scientist(lead, project, "{name}-second")
  _ = set_role(lead, project, "{name}-second", "lead")
  leads_job = job_with(create_key(second_lead), "{name}-lead-job")
  Customer {
    people: [lead, scientist, job_with(create_key(scientist), "{name}-job"), leads_job],
    refused: [
      (leads_job, "POST PUT PATCH DELETE /projects/:project/runs/:run/*"),
      (scientist, "PUT DELETE /projects/:project/people/*"),
      (scientist, "PUT DELETE /projects/:project/targets/*"),
      (scientist, "PUT DELETE /projects/:project/runs/:run/exclusion"),
      (scientist, "PUT DELETE /projects/:project/budget"),
      (scientist, "PUT DELETE /projects/:project/reference"),
    ],
    leavers: [
      (spare, spare.new_request("POST", "/logout", "")),
      (leaver, lead.new_request("DELETE", "{project}/people/{name}-leaver", "")),
    ],
  }
}

test "each route keeps projects apart" {
  set_time_limit(5m)

  // A lead may add any account to their own project, by its name.
  access_test.run(with_server, set_up_customer, [
    :shared_input("PUT /projects/:project/people/:name", "name"),
  ])
}

// Every word in a scene is tried in every part of a path, so one scene with all of these changes
// would send more requests than a test can log.
type Secrets = results | management

test "an outsider can't tell what happens to a project's runs and targets" {
  set_time_limit(10m)
  expect_hidden(:results)
}

test "an outsider can't tell what happens to a project's people, budget and reference" {
  set_time_limit(10m)
  expect_hidden(:management)
}

fn expect_hidden(secrets: Secrets) {
  two_worlds.run(with_server, worlds => {
    (ann, bo) = (sign_up("ann"), sign_up("bo"))
    if secrets is :management { _ = sign_up("cy") }
    project = start_project(ann)
    run = start_run(ann, project, "r1")

    // Bo has a project with the same names in it, and Di used to belong to Ann's.
    _ = post(bo, start_run(bo, start_project(bo), "r1"), 0, [(10, 1.0)], ["energy"])
    di = add_scientist(ann, project, "di")
    _ = ann.delete("{project}/people/di")

    _ = worlds.secretly(owner: ann, outsiders: [bo, di, anonymous()], () => match secrets {
      :results => {
        _ = start_run(ann, project, "r2")
        expect post(ann, run, 0, [(10, 2.0)], ["energy"]).status() == 200
        expect restart(ann, run, 1, 10).status() == 201
        expect ann.put("{project}/targets/energy", `{"max_error":1,"tolerance":1}`).status() == 200
        excluded = exclude(ann, run, "wrong salt")
        expect excluded.status() == 200
        excluded
      }
      :management => {
        expect set_role(ann, project, "cy", "scientist").status() == 200
        expect set_budget(ann, project, 5_000).status() == 200
        created = ann.post("/projects", `{"title":"Ligand 8"}`)
        expect set_reference(ann, project, created.text_at("id")).status() == 200
        created
      }
    })
  })
}

test "an outsider can't tell what happens to a project by having it as their reference" {
  set_time_limit(10m)
  two_worlds.run(with_server, worlds => {
    (ann, bo) = (sign_up("ann"), sign_up("bo"))
    (protein, water) = (start_project(bo), start_project(ann))
    _ = post(bo, start_run(bo, protein, "r1"), 0, [(10, 1.0)], ["energy"])
    run = start_run(ann, water, "r1")

    // Bo named Water while he belonged to it.
    _ = set_role(ann, water, "bo", "lead")
    expect set_reference(bo, protein, water).status() == 200
    _ = ann.delete("{water}/people/bo")

    _ = worlds.secretly(
      owner: ann,
      outsiders: [bo],
      () => post(ann, run, 0, [(10, 2.0)], ["energy"]),
    )
  })
}

test "no sequence of requests breaks a rule" (seed: request_search.Seed) {
  request_search.run(with_server, seed, set_up_customer)
}
