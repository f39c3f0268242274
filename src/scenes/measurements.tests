// Posting batches, and what is stored of them.
import tasks
import server/scenarios { kill, start }
import ./helpers/replies { Stored, stored_values }
import ./helpers/requests { post, restart, sign_up, start_project, start_run, with_server }
import ./helpers/samples { Stride, ramp }

with scenarios

test "abandoned steps stay stored, even those that arrive after the restart" {
  with_server(() => {
    ann = sign_up("ann")
    run = start_run(ann, start_project(ann), "r1")
    expect post(ann, run, 0, [(10, 1.0), (30, 3.0)]).body == `{"added":2,"repeated":0}`
    expect post(ann, run, 1, [(30, 7.0)]).text_at("error") == "wrong_attempt"
    expect restart(ann, run, 1, 20).status() == 201
    expect post(ann, run, 1, [(30, 7.0)]).status() == 200
    expect post(ann, run, 0, [(20, 2.0), (40, 4.0)]).status() == 200
    expect stored_values(ann, run).map(it => (it.step, it.value, it.abandoned))
      == [(10, 1.0, false), (20, 2.0, false), (30, 3.0, true), (40, 4.0, true), (30, 7.0, false)]

    page = ann.get("{run}/measurements/e?attempt=0&step=21&limit=2")
    expect page.int_at("measurements.0.step") == 30
    expect page.json_at("next") == `{"attempt":1,"step":30}`
  })
}

test "a step keeps its first value, and a batch that contradicts it is refused whole" {
  with_server(() => {
    ann = sign_up("ann")
    run = start_run(ann, start_project(ann), "r1")
    expect post(ann, run, 0, [(20, 2.0), (10, 1.0), (20, 2.0)]).body == `{"added":2,"repeated":1}`
    expect post(ann, run, 0, [(5, 0.5), (20, 2.5)]).text_at("error") == "step_differs"

    // A restarted job sends its whole file, with the checkpoint's step measured again.
    expect restart(ann, run, 1, 20).status() == 201
    expect post(ann, run, 1, [(10, 1.0), (20, 2.001), (30, 3.0)]).body == `{"added":1,"repeated":2}`
    expect stored_values(ann, run).map(it => it.value) == [1.0, 2.0, 3.0]
  })
}

test "a checkpoint that was itself abandoned doesn't excuse a second value" {
  with_server(() => {
    ann = sign_up("ann")
    run = start_run(ann, start_project(ann), "r1")
    _ = restart(ann, run, 1, 20)
    _ = restart(ann, run, 2, 10)
    expect post(ann, run, 2, [(20, 2.0)]).status() == 200
    expect post(ann, run, 2, [(20, 9.0)]).status() == 409

    _ = restart(ann, run, 3, 20)
    expect post(ann, run, 3, [(20, 2.001)]).body == `{"added":0,"repeated":1}`
  })
}

test "a malformed batch is refused" {
  with_server(() => {
    ann = sign_up("ann")
    run = start_run(ann, start_project(ann), "r1")
    for frame in [
      `{"step":-1,"values":{"e":1}}`,
      `{"step":1.5,"values":{"e":1}}`,
      `{"step":1,"values":{}}`,
      `{"step":1,"values":{"a/b":1}}`,
      `{"step":1,"values":{"e":null}}`,
      `{"step":1,"values":{"e":1e101}}`,
      `{"step":1,"values":{"e":1,"e":2}}`,
    ] {
      expect ann.post("{run}/measurements", `{"attempt":0,"frames":[` + frame + "]}").status()
        == 400
    }

    expect post(ann, run, 0, ramp(0, 5_001)).status() == 413
    expect ann.post("{run}/measurements", `{"frames":[]}`).status() == 400
    expect ann.get("{run}/measurements/e").status() == 404
  })
}

test "jobs that post overlapping batches at once store each step once" {
  with_server(() => {
    ann = sign_up("ann")
    run = start_run(ann, start_project(ann), "r1")
    replies =
      simulate(only: [], () => tasks.map_index(3, i => post(ann, run, 0, ramp(i * 50, 100))))
    expect replies.sum(reply => reply.int_at("added")) == 200
    expect stored_values(ann, run).map(it => (it.step, it.value)) == ramp(0, 200)
  })
}

test "whatever fails, what was acknowledged is kept, and a retry stores nothing twice" {
  set_time_limit(5m)
  with_server(() => {
    ann = sign_up("ann")
    run = start_run(ann, start_project(ann), "r1")
    batches = [ramp(0, 70), ramp(70, 70)]
    replies = simulate(() => tasks.map_index(3, i => {
      if i < 2 { post(ann, run, 0, batches[i]) } else { restart(ann, run, 1, 99) }
    }))

    for i, batch in batches {
      added = post(ann, run, 0, batch).int_at("added")
      expect added == 0 or (added == 70 and replies[i].end is not :status(200))
    }

    again = restart(ann, run, 1, 99).status()
    expect again == 200 or (again == 201 and replies[2].end is not :status(201))
    expect stored_values(ann, run).map(it => (it.step, it.abandoned))
      == List.filled_by(140, step => (step, step > 99))
  })
}

// Batches are large enough, and overlap enough, to split pages in the middle.
type Hundreds = Int where 0 <= it <= 4
type Action = post(Hundreds, Stride) | post_late(Hundreds, Stride) | restart(Hundreds) | crash
type Actions = List<Action> where it.size <= 12

// The model gives each attempt an output file, which says for each step who computed it. A restart
// copies the latest file up to its checkpoint.
test "the stored history agrees with a plain model" (actions: Actions) {
  set_time_limit(5m)
  with_server(() => {
    ann = sign_up("ann")
    run = start_run(ann, start_project(ann), "r1")
    var outputs: List<List<Int>> = [List.filled(1_000, 0)], sent = Set<(Int, Int)>()
    _ = post(ann, run, 0, [(0, 0.0)])
    sent.add((0, 0))
    for action in actions {
      latest = outputs.size - 1
      match action {
        :post(from, stride) | :post_late(from, stride) => {
          attempt = if action is :post(_, _) { latest } else { latest / 2 }
          lines = List.filled_by(150, i => {
            step = from * 100 + i * stride
            (outputs[attempt][step], step)
          })

          reply = post(ann, run, attempt, lines.map(((source, step)) => (step, F64(source))))
          expect reply.int_at("repeated") == lines.count(line => sent.has(line))
          sent.extend(lines)
        }
        :restart(from) => {
          expect restart(ann, run, latest + 1, from * 100).status() == 201
          output = List.filled_by(1_000, step => if step <= from * 100 {
            outputs[latest][step]
          } else {
            latest + 1
          })

          outputs.push(output)
        }
        :crash => {
          kill()
          start([])
        }
      }
    }

    final_output = outputs[outputs.size - 1]
    expected = sent.keys().sorted().map(((attempt, step)) => {
      Stored { attempt, step, value: F64(attempt), abandoned: final_output[step] != attempt }
    })

    expect stored_values(ann, run) == expected
  })
}
