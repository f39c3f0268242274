// Starting runs, and announcing their restarts.
import json
import server/scenarios
import ./helpers/replies { is_refusal }
import ./helpers/requests { add_scientist, restart, sign_up, start_project, start_run, with_server }

with scenarios

test "a run needs a name of its own that fits in a URL" {
  with_server(() => {
    ann = sign_up("ann")
    project = start_project(ann)
    _ = start_run(ann, project, "replica-1")
    expect ann.post("{project}/runs", `{"name":"replica-1"}`).status() == 409
    for name in ["", "..", "a/b", "a b"] {
      expect ann.post("{project}/runs", json.object().put("name", name).finish()).status() == 400
    }

    expect ann.get("{project}/runs").json_at("runs") == `[{"name":"replica-1","attempt":0}]`
  })
}

test "a project has up to 500 runs" {
  set_time_limit(5m)
  with_server(() => {
    ann = sign_up("ann")
    project = start_project(ann)
    for i in 0..500 { _ = start_run(ann, project, "r{i}") }
    expect is_refusal(ann.post("{project}/runs", `{"name":"extra"}`), 409, "over_quota")
    expect is_refusal(ann.post("{project}/runs", `{"name":"r0"}`), 409, "taken")
  })
}

test "restarts are numbered, so a repeated announcement changes nothing" {
  with_server(() => {
    ann = sign_up("ann")
    run = start_run(ann, start_project(ann), "r1")
    expect restart(ann, run, 1, 500).status() == 201
    expect restart(ann, run, 2, 900).status() == 201
    expect restart(ann, run, 1, 500).status() == 200
    expect restart(ann, run, 2, 800).text_at("error") == "wrong_attempt"
    expect restart(ann, run, 4, 900).text_at("error") == "wrong_attempt"
    expect restart(ann, run, 0, 900).status() == 400
    expect ann.get(run).json_at("checkpoints") == "[500,900]"
  })
}

test "only its owner or a lead restarts a run" {
  with_server(() => {
    ann = sign_up("ann")
    project = start_project(ann)
    (bo, cy) = (add_scientist(ann, project, "bo"), add_scientist(ann, project, "cy"))
    run = start_run(bo, project, "r1")
    expect restart(cy, run, 1, 500).status() == 403
    expect restart(bo, run, 1, 500).status() == 201
    expect restart(ann, run, 2, 500).status() == 201
  })
}
