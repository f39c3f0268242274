// The routes for posting measurements, and for reading them back as they're stored.
import error
import json { Json }
import server/http { Request, Response, SignedIn }
import server/verbs { Verbs }
import ./access
import ./limits
import ./series { Series }
import ./state { database, Name }
import ./timeline { Measurement, Step, Timeline, Value }

pub fn add_routes(edit router: http.Router<Text>) {
  router.with(http.Options { max_body: 1_000_000, cpu: 2s }, group => {
    group.write("POST /projects/:project/runs/:run/measurements", post)
  })

  router.read("GET /projects/:project/runs/:run/measurements/:quantity", list)
}

data Frame is Json { step: Step, values: Map<Text, Value> }

// `attempt` has no default, since it's what tells a dead job's late batch from its successor's.
data Batch is Json { attempt: Size, frames: List<Frame> }

// Both count values.
data Receipt is Json { added: Int, repeated: Int }

fn post(
  caller: SignedIn<Text>,
  request: Request,
  project: Str,
  run: Name,
  batch: Batch,
) -> Response {
  posted = batch.frames.sum(frame => frame.values.size)
  if posted > limits.max_values_per_batch {
    fail error.new(413, "the limit is {limits.max_values_per_batch} values in a batch")
  }

  database.write(request, caller, (state, tx) => {
    viewer = access.writer_for(state, tx, project)
    timeline = viewer.run_to_extend(state, tx, run).timeline
    if batch.attempt > timeline.current_attempt() {
      fail error.conflict("announce the restart first", code: "wrong_attempt")
    }

    var added = 0
    for quantity, measurements in batch.by_quantity(timeline) {
      added += Series { project, quantity, run }.add(edit state, viewer, timeline, measurements)
    }

    series = state.series_sizes.count_under(project)
    limits.check_quota(series, limits.max_series_per_project, "series in a project")
    values = state.series_sizes.sum_by(it => it.project, project)
    limits.check_quota(values, limits.max_values_per_project, "values in a project")
    http.json_of(200, Receipt { added, repeated: posted - added })
  })
}

// Files each value under the attempt that computed it, so a restarted job can send its whole output
// again without any step being stored twice.
fn Batch.by_quantity(self, timeline: Timeline) -> Map<Text, List<Measurement>> {
  var grouped = Map<Text, List<Measurement>>()
  for frame in @frames {
    if frame.values.is_empty() { fail error.bad_request("step {frame.step} has no values") }
    attempt = timeline.author_of(frame.step, @attempt)
    for name, value in frame.values {
      quantity = error.check_field("values", Name.of(name), "has a quantity whose name isn't valid")
      grouped.get_or_insert(quantity, []).push(Measurement { attempt, step: frame.step, value })
    }
  }

  grouped
}

type PageSize = Int where 1 <= it <= 10_000
data Wanted is http.Query { attempt: Size = 0, step: Step = 0, limit: PageSize = 1_000 }

data MeasurementView is Json { attempt: Int, step: Int, value: F64, abandoned: Bool }
data Place is Json { attempt: Int, step: Int }
data MeasurementList is Json { measurements: List<MeasurementView>, next: Place? }

fn list(
  caller: SignedIn<Text>,
  request: Request,
  project: Str,
  run: Name,
  quantity: Name,
  wanted: Wanted,
) -> MeasurementList {
  database.read(request, state => {
    viewer = access.viewer_for(state, caller, project)
    windows = viewer.run(state, run).timeline.windows()
    _ = error.found(state.series_sizes.get((project, quantity, run)))
    series = Series { project, quantity, run }
    found = series.load_from(state, viewer, wanted.attempt, wanted.step, wanted.limit + 1)
    MeasurementList {
      measurements: found.first_items(wanted.limit).map(it => {
        abandoned = not windows[it.attempt].has(it.step)
        MeasurementView { attempt: it.attempt, step: it.step, value: it.value, abandoned }
      }),
      next: found.get(wanted.limit).map(it => Place { attempt: it.attempt, step: it.step }),
    }
  })
}
