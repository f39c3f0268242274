// A report's figures, and when it calls a quantity or a project settled.
import server/scenarios
import /src/signals
import ./helpers/replies { RunSeen, advice, obstacles, report_of }
import ./helpers/requests {
  Point, exclude, post, restart, set_target, sign_up, start_project, start_run, with_server,
}
import ./helpers/samples {
  DrawnName, project_with, ramp, series_a, series_b, series_of, with_values,
}

with scenarios

// Returns 2,000 correlated values around a level, at every tenth step.
fn energies_near(level: F64, seed: u64) -> List<Point> {
  values = signals.noise(seed, 2_000, 0.3)
  List.filled_by(values.size, i => (10 * (i + 1), level + values[i]))
}

test "a report trims the warm-up, and averages the rest" {
  with_server(() => {
    ann = sign_up("ann")
    project = start_project(ann)
    energies = List.filled_by(128, step => (step, if step < 16 { 90.0 } else { F64(step % 2) }))
    _ = post(ann, start_run(ann, project, "r1"), 0, energies)
    expect ann.get("{project}/report").json_at("quantities.0.runs.0")
      == `{"run":"r1","abandoned":0,"trimmed":24,"averaged":104,"first_step":24,"last_step":127,`
        + `"warmed_up":true,"mean":0.5,"standard_error":0,"block_size":8,"blocks":13}`
  })
}

test "a report gives the mean, error and spread of its runs together" {
  with_server(() => {
    ann = sign_up("ann")
    project = start_project(ann)
    _ = post(ann, start_run(ann, project, "r1"), 0, List.filled_by(256, step => (step, 3.0)))
    _ = post(ann, start_run(ann, project, "r2"), 0, List.filled_by(512, step => (step, 4.0)))
    report = ann.get("{project}/report")
    expect ["mean", "standard_error", "spread"].map(field => report.json_at("quantities.0.{field}"))
      == ["3.5", "0.5", "1"]
  })
}

test "a run that restarted gives the same numbers as one that never did" {
  with_server(() => {
    ann = sign_up("ann")
    project = start_project(ann)
    (smooth, bumpy) = (start_run(ann, project, "a"), start_run(ann, project, "b"))
    energies = energies_near(-50.0, 1)
    _ = post(ann, smooth, 0, energies)

    _ = post(ann, bumpy, 0, energies[..500])
    _ = post(ann, bumpy, 0, ramp(8_005, 300, 5))
    _ = restart(ann, bumpy, 1, 8_000)
    _ = post(ann, bumpy, 1, energies[799..].reversed())
    _ = post(ann, bumpy, 0, energies[400..800] + ramp(30_000, 10))

    report = ann.get("{project}/report/e")
    expect report.int_at("quantities.0.runs.1.abandoned") == 310
    for field in ["trimmed", "averaged", "first_step", "last_step", "mean", "levels"] {
      expect report.json_at("quantities.0.runs.1.{field}")
        == report.json_at("quantities.0.runs.0.{field}")
    }
  })
}

test "a quantity settles only while its runs agree and have enough blocks" {
  with_server(() => {
    ann = sign_up("ann")
    project = start_project(ann)
    runs = ["r1", "r2", "r3"].map(name => start_run(ann, project, name))
    expect ann.get("{project}/report/e").status() == 404
    _ = post(ann, runs[0], 0, energies_near(-50.0, 1))
    expect obstacles(ann, project) == ["no_target"]
    _ = ann.put("{project}/targets/e", `{"max_error":0.5,"tolerance":0.5}`)
    expect obstacles(ann, project) == ["too_few_runs"]
    _ = post(ann, runs[1], 0, energies_near(-50.0, 2))
    expect ann.get("{project}/report/e").json_at("quantities.0.settled") == "true"

    _ = post(ann, runs[2], 0, energies_near(-49.0, 3))
    expect obstacles(ann, project) == ["runs_disagree"]
    _ = exclude(ann, runs[2], "wrong salt")
    excused = ann.get("{project}/report/e")
    expect excused.json_at("settled") == "true"
      and excused.text_at("excluded_runs.r3") == "wrong salt"
    _ = ann.delete("{runs[2]}/exclusion")
    expect obstacles(ann, project) == ["runs_disagree"]

    // The run isn't forgotten when nothing of it survives.
    _ = restart(ann, runs[2], 1, 0)
    expect obstacles(ann, project) == ["too_few_blocks", "error_unknown"]
    _ = post(ann, runs[2], 1, energies_near(-50.0, 4))
    expect obstacles(ann, project) == []
  })
}

test "a project is settled once it has targets, and all of them are met" {
  with_server(() => {
    ann = sign_up("ann")
    project = start_project(ann)
    run = start_run(ann, project, "r1")
    _ = post(ann, run, 0, energies_near(-50.0, 1))
    _ = post(ann, run, 0, [(1, 3.0)], ["volume"])
    expect ann.get("{project}/report").json_at("settled") == "false"

    target = `{"max_error":0.5,"tolerance":0.5,"min_runs":1}`
    _ = ann.put("{project}/targets/e", target)
    expect ann.get("{project}/report").json_at("settled") == "true"
    _ = ann.put("{project}/targets/density", target)
    expect ann.get("{project}/report").json_at("settled") == "false"
    expect ann.get("{project}/report").int_at("quantities.size") == 3
  })
}

test "a run that misspells a quantity is left out of its verdict" {
  with_server(() => {
    ann = sign_up("ann")
    project = project_with(ann, [series_a, series_b])
    far_off = with_values(series_b, it => it + 500.0)
    expect post(ann, start_run(ann, project, "c"), 0, far_off, ["E"]).status() == 200
    parts = report_of(ann, project).quantities
    expect parts.map(part => part.quantity) == ["E", "e"]
    expect parts[0].obstacles == ["no_target"]
    expect parts[1].settled and parts[1].mean?.to_fixed(4) == "50.0148"
    expect advice(ann, project) == ["a: stop", "b: stop", "c: stop"]
  })
}

test "obstacles come in a fixed order, and two of them need no target" {
  with_server(() => {
    ann = sign_up("ann")
    rising = series_of(2_000, i => i)
    project = project_with(ann, [rising, rising, series_a])
    set_target(ann, project, "e", 2.0, min_runs: 4)
    expect obstacles(ann, project) == [
      "runs_identical",
      "warming_up",
      "too_few_runs",
      "too_few_blocks",
      "runs_disagree",
      "error_unknown",
    ]

    expect ann.delete("{project}/targets/e").status() == 204
    expect obstacles(ann, project) == ["runs_identical", "warming_up", "no_target"]
  })
}

test "chance in one run of ten doesn't hold a quantity up, and only the runs that count excuse it" {
  set_time_limit(5m)
  with_server(() => {
    ann = sign_up("ann")
    project = start_project(ann)
    _ = ann.put("{project}/targets/e", `{"max_error":0.2,"tolerance":1}`)

    // All of these are steady, but by chance 65 seems to have a slow motion, and 95 to drift.
    runs = List.filled_by(10, i => start_run(ann, project, "r{i}"))
    for i, seed in [65, 95, 1, 2, 3, 4, 5, 6, 7, 8] {
      values = signals.noise(u64(seed), 20_000, 0.0)
      for batch in List.filled_by(values.size, step => (step, values[step])).chunks(5_000) {
        expect post(ann, runs[i], 0, batch).status() == 200
      }
    }

    expect obstacles(ann, project) == []

    // Neither excluded runs nor those that have only posted other quantities count.
    for run in runs[2..] { _ = exclude(ann, run, "wrong salt") }

    other = start_run(ann, project, "other")
    _ = post(ann, other, 0, [(1, 3.0)], ["volume"])
    expect obstacles(ann, project) == ["warming_up", "too_few_blocks"]
  })
}

type Slot = Int where 0 <= it <= 3

type Move =
  | post(DrawnName, DrawnName, Slot)
  | restart(DrawnName, Slot)
  | exclude(DrawnName)
  | include(DrawnName)

type Moves = List<Move> where it.size <= 16

data Line { run: DrawnName, quantity: DrawnName, step: Int, value: F64, survives: Bool }

// The model is one list of all that was posted, in which a restart marks what it abandons.
test "a report agrees with a plain model of several runs and quantities" (moves: Moves) {
  set_time_limit(5m)
  with_server(() => {
    ann = sign_up("ann")
    project = start_project(ann)
    runs = DrawnName.all.map(run => start_run(ann, project, run.name))
    var lines = List<Line>(), attempts = [0, 0], checkpoints = [-1, -1], excluded = [false, false]
    for number, move in moves {
      match move {
        :post(run, quantity, slot) => {
          (step, value) = (checkpoints[Int(run)] + 1 + slot, F64(number))
          line = Line { run, quantity, step, value, survives: true }
          if lines.any(it => Line { ..it, value } == line) { continue }
          reply = post(ann, runs[Int(run)], attempts[Int(run)], [(step, value)], [quantity.name])
          expect reply.int_at("added") == 1
          lines.push(line)
        }
        :restart(run, checkpoint) => {
          attempts[Int(run)] += 1
          checkpoints[Int(run)] = checkpoint
          expect restart(ann, runs[Int(run)], attempts[Int(run)], checkpoint).status() == 201
          for edit line in lines {
            if line.run == run and line.step > checkpoint { line.survives = false }
          }
        }
        :exclude(run) => {
          expect exclude(ann, "{runs[Int(run)]}", "slow").status() == 200
          excluded[Int(run)] = true
        }
        :include(run) => {
          status = ann.delete("{runs[Int(run)]}/exclusion").status()
          expect status == if excluded[Int(run)] { 204 } else { 404 }
          excluded[Int(run)] = false
        }
      }
    }

    seen = report_of(ann, project).quantities
    quantities = DrawnName.all.filter(quantity => lines.any(line => line.quantity == quantity))
    expect seen.map(it => it.quantity) == quantities.map(quantity => "{quantity.name}")
    for i, quantity in quantities {
      posted = lines.filter(line => line.quantity == quantity and not excluded[Int(line.run)])
      counted = DrawnName.all.filter(run => posted.any(line => line.run == run))
      expect seen[i].runs.map(it => it.run) == counted.map(run => "{run.name}")
      for j, run in counted {
        expect_run(seen[i].runs[j], posted.filter(line => line.run == run))
      }
    }
  })
}

fn expect_run(seen: RunSeen, posted: [Line]) {
  history = posted.filter(line => line.survives).sorted_by(line => line.step)
  expect seen.abandoned == posted.size - history.size
  expect seen.trimmed + seen.averaged == history.size
  kept = history.last_items(seen.averaged)
  match seen.mean {
    some(mean) => expect (mean - kept.sum(line => line.value) / F64(kept.size)).abs() < 1e-9
    none => expect history.is_empty()
  }
}
