// What a job's key may do, and what it may not.
import tasks
import server/scenarios { Reply, TestClient, day, wait }
import ./helpers/replies { is_refusal, stored_values }
import ./helpers/requests {
  add_scientist, create_key, exclude, job_with, log_in, post, restart, set_role, sign_up,
  start_project, start_run, with_server,
}
import ./helpers/samples { ramp }

with scenarios

test "a job's key outlasts a session, and can't do what only a lead may" {
  with_server(() => {
    ann = sign_up("ann")
    project = start_project(ann)
    key = create_key(ann)
    job = job_with(key, "job")
    run = start_run(job, project, "r1")
    expect job.put("{project}/targets/e", `{"max_error":9,"tolerance":9}`).status() == 401
    expect exclude(job, run, "slow").status() == 401
    expect set_role(job, project, "ann", "lead").status() == 401

    wait(day * 40)
    expect restart(job, run, 1, 0).status() == 201
    expect post(job, run, 1, [(10, 1.0)]).status() == 200
    expect job.get("{project}/report").status() == 200

    expect log_in("ann").delete("/keys/{key.text_at("id")}").status() == 204
    expect post(job, run, 1, [(20, 1.0)]).status() == 401
  })
}

test "a job can't post to someone else's run, or once its owner has left the project" {
  with_server(() => {
    ann = sign_up("ann")
    project = start_project(ann)
    job = job_with(create_key(add_scientist(ann, project, "bo")), "job")
    expect post(job, start_run(ann, project, "r1"), 0, [(10, 1.0)]).status() == 403

    run = start_run(job, project, "r2")
    expect post(job, run, 0, [(10, 1.0)]).status() == 200
    _ = ann.delete("{project}/people/bo")
    expect post(job, run, 0, [(20, 1.0)]).status() == 404
    expect stored_values(ann, run).size == 1
  })
}

test "a lead's key reads a colleague's run, but only adds to the lead's own" {
  with_server(() => {
    ann = sign_up("ann")
    project = start_project(ann)
    bo = add_scientist(ann, project, "bo")
    (anns_job, bos_job) = (job_with(create_key(ann), "job"), job_with(create_key(bo), "bo's job"))
    r1 = start_run(bo, project, "r1")
    _ = post(bo, r1, 0, ramp(0, 3))
    before = stored_values(ann, r1)

    expect is_refusal(restart(anns_job, r1, 1, 0), 403, "not_owner")
    expect is_refusal(post(anns_job, r1, 0, [(10, 1.0)]), 403, "not_owner")
    expect anns_job.get(r1).int_at("attempt") == 0 and stored_values(anns_job, r1) == before

    r2 = start_run(anns_job, project, "r2")
    expect post(anns_job, r2, 0, [(10, 1.0)]).status() == 200
    expect restart(anns_job, r2, 1, 0).status() == 201
    expect post(bos_job, r1, 0, [(10, 1.0)]).status() == 200
    expect restart(ann, r1, 1, 0).status() == 201
  })
}

type Addition = batch | restart

fn Addition.send(self, client: TestClient, run: Str) -> Reply {
  match self {
    :batch => post(client, run, 0, [(20, 2.0)])
    :restart => restart(client, run, 1, 0)
  }
}

// Whether the same request was already made, and under the same idempotency key.
type Earlier = nothing | same_request | same_request_and_key

test "whatever its owner's role, a key adds to their runs and no others, even in a repeat" {
  set_time_limit(5m)
  (role, addition) = (each("lead", "scientist"), each(Addition.all))
  with_server(() => {
    (ann, bo) = (sign_up("ann"), sign_up("bo"))
    job = job_with(create_key(bo), "job")
    for earlier in Earlier.all {
      for owner in [ann, bo] {
        // Bo begins as a lead, so that he can make the first request while he's logged in.
        project = start_project(ann)
        _ = set_role(ann, project, "bo", "lead")
        run = start_run(owner, project, "r1")
        _ = post(owner, run, 0, [(10, 1.0)])
        if earlier is not :nothing {
          expect addition.send(bo.with_header("idempotency-key", "{project}-1"), run).status() < 300
        }

        _ = set_role(ann, project, "bo", role)
        before = (ann.get(run).body, stored_values(ann, run))
        number = if earlier is :same_request_and_key { 1 } else { 2 }
        reply = addition.send(job.with_header("idempotency-key", "{project}-{number}"), run)
        is_own = owner.name == "bo"
        expect if is_own { reply.status() < 300 } else { is_refusal(reply, 403, "not_owner") }
        is_changed = (ann.get(run).body, stored_values(ann, run)) != before
        expect is_changed == (is_own and earlier is :nothing)
      }
    }
  })
}

test "a key can't add to a run that a colleague starts at the same moment" {
  with_server(() => {
    ann = sign_up("ann")
    project = start_project(ann)
    (bo, job) = (add_scientist(ann, project, "bo"), job_with(create_key(ann), "job"))
    run = "{project}/runs/r1"
    statuses = simulate(only: [], () => tasks.map_index(3, i => {
      if i == 0 { return bo.post("{project}/runs", `{"name":"r1"}`).status() }
      Addition.all[i - 1].send(job, run).status()
    }))

    expect statuses[0] == 201 and statuses[1..].all(status => status is 403 | 404)
  })
}
