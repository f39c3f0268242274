// Setting, changing and removing targets.
import json
import tasks
import server/scenarios { kill, start }
import ./helpers/drawn_projects { FewRuns }
import ./helpers/replies { TargetSeen, advice, is_refusal, obstacles, plan_of }
import ./helpers/requests {
  add_scientist, set_role, set_target, sign_up, start_project, start_run, with_server,
}
import ./helpers/samples { DrawnName, project_with, series_a, series_b }

with scenarios

test "only a lead sets a target or excludes a run" {
  with_server(() => {
    ann = sign_up("ann")
    project = start_project(ann)
    bo = add_scientist(ann, project, "bo")
    run = start_run(bo, project, "r1")
    for (path, body) in [
      ("{project}/targets/e", `{"max_error":0.1,"tolerance":0.5}`),
      ("{run}/exclusion", `{"reason":"wrong force field"}`),
    ] {
      expect bo.put(path, body).status() == 403
      expect ann.put(path, body).status() == 200
      expect bo.delete(path).status() == 403
    }

    expect bo.get("{project}/targets").json_at("targets.e")
      == `{"max_error":0.1,"tolerance":0.5,"min_blocks":20,"min_runs":2}`
    expect bo.get("{project}/runs").text_at("runs.0.excluded") == "wrong force field"
    expect ann.delete("{project}/targets/e").status() == 204
    expect bo.get("{project}/targets").json_at("targets") == `{}`
  })
}

test "a target that would mean nothing is refused, whether or not there's one already" {
  has_target = each(false, true)
  with_server(() => {
    ann = sign_up("ann")
    project = start_project(ann)
    if has_target { set_target(ann, project, "e", 2.0, min_runs: 5) }
    before = ann.get("{project}/targets").body
    for body in [
      `{"max_error":0.1}`,
      `{"tolerance":0.5}`,
      `{"max_error":0,"tolerance":0.5}`,
      `{"max_error":0.1,"tolerance":-1}`,
      `{"max_error":0.1,"tolerance":0.5,"min_blocks":7}`,
      `{"max_error":0.1,"tolerance":0.5,"min_runs":0}`,
      `{"max_error":0.1,"tolerance":0.5,"min_blocks":null}`,
      `{"max_error":0.1,"tolerance":0.5,"min_runs":null}`,
      `{"max_error":0.1,"tolerance":0.5,"min_run":3}`,
    ] {
      expect ann.put("{project}/targets/e", body).status() == 400
    }

    expect ann.get("{project}/targets").body == before
  })
}

test "a project has up to 1,000 targets, and can still change those" {
  set_time_limit(5m)
  with_server(() => {
    ann = sign_up("ann")
    project = start_project(ann)
    for i in 0..1_000 { set_target(ann, project, "q{i}", 2.0) }
    body = `{"max_error":1,"tolerance":5}`
    expect is_refusal(ann.put("{project}/targets/extra", body), 409, "over_quota")
    expect ann.put("{project}/targets/q0", body).status() == 200
    listed = ann.get("{project}/targets").json_at("targets")
    expect json.decode<Map<Text, TargetSeen>>(listed).size == 1_000
  })
}

test "tightening a target keeps the fields that weren't sent, until it's removed" {
  with_server(() => {
    ann = sign_up("ann")
    project = project_with(ann, [series_a, series_b])
    path = "{project}/targets/e"
    _ = ann.put(path, `{"max_error":2,"tolerance":5,"min_blocks":30,"min_runs":5}`)
    tightened = `{"max_error":1,"tolerance":5,"min_blocks":30,"min_runs":5}`
    expect ann.put(path, `{"max_error":1,"tolerance":5}`).body == tightened

    kill()
    start([])
    expect ann.get("{project}/targets").json_at("targets.e") == tightened
    expect obstacles(ann, project) == ["too_few_runs"]
    expect advice(ann, project) == ["a: wait", "b: wait", "add_runs e"]

    expect ann.put(path, `{"max_error":1,"tolerance":5,"min_runs":2}`).int_at("min_blocks") == 30
    expect plan_of(ann, project).settled
    expect ann.put(path, `{"min_runs":3}`).status() == 400

    expect ann.delete(path).status() == 204
    expect ann.put(path, `{"max_error":2,"tolerance":5}`).body
      == `{"max_error":2,"tolerance":5,"min_blocks":20,"min_runs":2}`
  })
}

// This lies on both sides of `min_blocks`' default.
type FewBlocks = Int where 19 <= it <= 21

type WholeMargin = Int where 1 <= it <= 3

data TargetSent is json.Json {
  max_error: WholeMargin,
  tolerance: WholeMargin,
  min_blocks: FewBlocks?,
  min_runs: FewRuns?,
}

type TargetMove = put(DrawnName, TargetSent) | remove(DrawnName)
type TargetMoves = List<TargetMove> where it.size <= 12

// The model knows a target only as named numbers, and writes those that were sent over the rest.
test "changing a target changes only the fields that were sent" (moves: TargetMoves) {
  set_time_limit(5m)
  with_server(() => {
    ann = sign_up("ann")
    project = start_project(ann)
    var targets = Map<Text, Map<Text, Int>>()
    for move in moves {
      match move {
        :put(quantity, sent) => {
          body = json.encode(sent)
          edit target = targets.get_or_insert(quantity.name, Map.of_pairs([
            ("min_blocks", 20),
            ("min_runs", 2),
          ]))
          for field, number in json.decode<Map<Text, Int>>(body) { target[field] = number }
          reply = ann.put("{project}/targets/{quantity.name}", body)
          expect json.decode<Map<Text, Int>>(reply.body) == target
        }
        :remove(quantity) => {
          _ = ann.delete("{project}/targets/{quantity.name}")
          _ = targets.swap_remove(quantity.name)
        }
      }

      listed = ann.get("{project}/targets").json_at("targets")
      expect json.decode<Map<Text, Map<Text, Int>>>(listed) == targets
    }
  })
}

test "leads who change different fields of a target at once keep each other's" {
  with_server(() => {
    leads = [sign_up("ann"), sign_up("bo")]
    project = start_project(leads[0])
    expect set_role(leads[0], project, "bo", "lead").status() == 200
    bodies = [
      `{"max_error":1,"tolerance":5,"min_blocks":30}`,
      `{"max_error":1,"tolerance":5,"min_runs":5}`,
    ]

    statuses = simulate(only: [], () => tasks.map_index(2, i => {
      leads[i].put("{project}/targets/e", bodies[i]).status()
    }))

    expect statuses == [200, 200]
    expect leads[0].get("{project}/targets").json_at("targets.e")
      == `{"max_error":1,"tolerance":5,"min_blocks":30,"min_runs":5}`
  })
}
