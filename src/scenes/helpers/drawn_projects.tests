// Projects whose runs and targets are generated, for the tests against a plain model.
import server/scenarios { TestClient }
import /src/signals
import ./requests { Point, post, set_target, start_project, start_run }
import ./samples { run_names, series_of }

// What a run has posted of one quantity. Two runs that post the `shared` series are copies.
pub table Output | size: Int {
  steady         | 600
  short          | 200
  single         | 1
  offset         | 600
  noisy          | 600
  rising         | 200
  shared         | 600
  nothing        | 0
}

fn Output.points(self, seed: u64) -> List<Point> {
  noise = signals.noise(if self is :shared { 0 } else { seed }, @size, 0.0)
  series_of(@size, i => {
    value = (noise[i] * if self is :noisy { 100.0 } else { 20.0 }).to_int() else panic("it's small")
    value + if self is :offset { 9 } else if self is :rising { i } else { 0 }
  })
}

pub table Strictness | max_error: F64 {
  lax                | 8.0
  usual              | 2.0
  strict             | 0.5
  hopeless           | 1e-100
}

// This lies on both sides of `min_runs`' default.
pub type FewRuns = Int where 1 <= it <= 3

// Each has an item for the quantity q0, and one for q1.
pub type Outputs = [Output; 2]
pub type Targets = [(Strictness, FewRuns)?; 2]

// Starts a project in which the runs a, b and so on have posted these outputs.
pub fn project_drawn_as(lead: TestClient, runs: [Outputs], targets: Targets, seed: Int) -> Text {
  project = start_project(lead)
  for i, outputs in reverse runs {
    run = start_run(lead, project, run_names[i])
    for j, output in outputs {
      if output is :nothing { continue }
      expect post(lead, run, 0, output.points(u64(seed + 2 * i + j)), ["q{j}"]).status() == 200
    }
  }

  for j, target in targets {
    if target is some((it, min_runs)) { set_target(lead, project, "q{j}", it.max_error, min_runs) }
  }

  project
}
