// Runs that repeat another run's values.
import json
import server/scenarios { TestClient }
import ./helpers/replies { obstacles, report_of }
import ./helpers/requests { exclude, post, restart, sign_up, start_run, with_server }
import ./helpers/samples {
  Stride, project_with, run_names, series_a, series_b, series_of, with_steps,
}

with scenarios

// Returns "b copies a" for each such run in the project's report.
fn copies_in(client: TestClient, project: Str) -> List<Text> {
  runs = report_of(client, project).quantities[0].runs
  runs.filter_map(it => it.copy_of.map(original => "{it.run} copies {original}"))
}

test "a copied run keeps a quantity from settling, until a lead excludes it" {
  with_server(() => {
    ann = sign_up("ann")
    project = project_with(ann, [series_a, series_a])
    expect obstacles(ann, project) == ["runs_identical"]
    expect copies_in(ann, project) == ["b copies a"]
    report = ann.get("{project}/report/e")
    expect report.json_at("settled") == "false"
    expect (json.decode<F64>(report.json_at("quantities.0.mean")) - 50.0245).abs() < 1e-9

    _ = post(ann, start_run(ann, project, "c"), 0, series_b)
    expect obstacles(ann, project) == ["runs_identical"]
    _ = exclude(ann, "{project}/runs/b", "reused seed")
    expect ann.get("{project}/report").json_at("settled") == "true"
  })
}

test "a copy names the longest run that it copies, whatever their steps" {
  with_server(() => {
    ann = sign_up("ann")
    spaced = with_steps(series_a, step => 10 * step)
    project = project_with(ann, [series_a[..1_500], series_a, spaced])
    expect copies_in(ann, project) == ["a copies b", "c copies b"]
  })
}

test "a copy that restarts is one until it takes its own way" {
  with_server(() => {
    ann = sign_up("ann")
    project = project_with(ann, [series_a, series_a])
    _ = restart(ann, "{project}/runs/b", 1, 990)
    expect copies_in(ann, project) == ["b copies a"]
    _ = post(ann, "{project}/runs/b", 1, series_b[100..])
    expect copies_in(ann, project).is_empty() and obstacles(ann, project) == []
  })
}

test "a run is only a copy once its values have changed 20 times" {
  with_server(() => {
    ann = sign_up("ann")
    project = project_with(ann, [series_a, series_a[..20]])
    expect copies_in(ann, project).is_empty()
    _ = post(ann, "{project}/runs/b", 0, series_a[20..21])
    expect copies_in(ann, project) == ["b copies a"]

    sevens = series_of(2_000, _ => 7)
    constant = project_with(ann, [sevens, sevens])
    expect copies_in(ann, constant).is_empty() and obstacles(ann, constant) == []
  })
}

// These lie on both sides of the 20th change in `DrawnRun.values`, and far beyond it.
table Index   | at: Int {
  first       | 0
  before_20th | 39
  at_20th     | 40
  after_20th  | 41
  middle      | 150
  last        | 299
}

// A run of one shared trajectory, which it may leave for a single value.
data DrawnRun {
  end: Index,
  differs_at: Index?,
  checkpoint: Index?,
  stride: Stride,
  has_negative_zeros: Bool,
  is_excluded: Bool,
}

fn DrawnRun.values(self) -> List<F64> {
  List.filled_by(@end.at + 1, i => {
    value = if @differs_at?.at == i { 0.5 } else { F64(i / 2 % 7) }
    if value == 0.0 and @has_negative_zeros { -value } else { value }
  })
}

// The model holds every run's values at once, and compares every pair in full.
fn plain_copies(runs: [(Text, List<F64>)]) -> List<Text> {
  var found = List<Text>()
  for i, (name, values) in runs {
    changes = List.filled_by(values.size - 1, at => values[at] != values[at + 1]).count(it => it)
    var best: (Text, Int)? = none
    for j, (other, others) in runs {
      is_copy =
        changes >= 20 and others.first_items(values.size) == values and (others != values or j < i)
      if is_copy and others.size > (best?.1 else 0) { best = (other, others.size) }
    }

    if best is some((original, _)) { found.push("{name} copies {original}") }
  }

  found
}

type DrawnRuns = [DrawnRun; 5]

test "a report names the same copies as a plain model" (drawn: DrawnRuns, has_target: Bool) {
  set_time_limit(5m)
  with_server(() => {
    ann = sign_up("ann")
    project = project_with(ann, drawn.map(run => {
      values = run.values()
      List.filled_by(values.size, i => (i * run.stride, values[i]))
    }))

    if not has_target { _ = ann.delete("{project}/targets/e") }
    var counted = List<(Text, List<F64>)>()
    for i, run in drawn {
      path = "{project}/runs/{run_names[i]}"
      var values = run.values()
      if run.checkpoint is some(checkpoint) {
        expect restart(ann, path, 1, checkpoint.at * run.stride).status() == 201
        values.truncate(checkpoint.at + 1)
      }

      if run.is_excluded {
        expect exclude(ann, path, "slow").status() == 200
      } else {
        counted.push((run_names[i], values))
      }
    }

    expected = plain_copies(counted)
    expect copies_in(ann, project) == expected
    expect obstacles(ann, project).has("runs_identical") == not expected.is_empty()
  })
}
