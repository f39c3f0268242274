// The series that the scenes post, and a project that has some of them.
import server/scenarios { TestClient }
import ./requests { Point, post, set_target, start_project, start_run }

// Value number i falls at step 10i.
pub fn series_of(size: Size, value: fn(Int) -> Int) -> List<Point> {
  List.filled_by(size, i => (10 * i, F64(value(i))))
}

// Value number i is i to this power, mod 101.
pub fn residues(power: Size, size: Size) -> List<Point> { series_of(size, i => i.pow(power) % 101) }

// As two runs, these settle at 50.0148 with an error of 0.4655.
pub const series_a = residues(2, 2_000)
pub const series_b = residues(3, 2_000)

// Each value equals its step.
pub fn ramp(from: Int, size: Size, stride: Int = 1) -> List<Point> {
  List.filled_by(size, i => (from + i * stride, F64(from + i * stride)))
}

// The number of steps from one value of a generated series to the next.
pub type Stride = Int where 1 <= it <= 3

pub fn with_values(points: [Point], change: fn(F64) -> F64) -> List<Point> {
  points.map(((step, value)) => (step, change(value)))
}

pub fn with_steps(points: [Point], change: fn(Int) -> Int) -> List<Point> {
  points.map(((step, value)) => (change(step), value))
}

pub const run_names: List<Text> = ["a", "b", "c", "d", "e"]

// One name begins with the other, so that a range of keys which is too wide would mix them up.
pub type DrawnName = a | ab

// Starts a project in which the runs a, b and so on have posted these series. It has a target for
// e, with a `max_error` of 2 and a `tolerance` of 5.
pub fn project_with(lead: TestClient, runs: [List<Point>], quantities: [Text] = ["e"]) -> Text {
  project = start_project(lead)
  set_target(lead, project, "e", 2.0)

  // The last comes first, so a reply only has them in order of name if it sorts them.
  for i, points in reverse runs {
    expect post(lead, start_run(lead, project, run_names[i]), 0, points, quantities).status() == 200
  }

  project
}
