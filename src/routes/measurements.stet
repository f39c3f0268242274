// The routes for posting measurements, and for reading them back as they're stored.
import error
import json { Json }
import server/http { Request, Response, SignedIn }
import server/verbs { Verbs }
import ../access
import ../batch { Batch }
import ../limits
import ../series { Series }
import ../state { database, Name }
import ../timeline { Step }

pub fn add_routes(edit router: http.Router<Text>) {
  router.with(http.Options { max_body: 1_000_000, cpu: 2s }, group => {
    group.write("POST /projects/:project/runs/:run/measurements", post)
  })

  router.read("GET /projects/:project/runs/:run/measurements/:quantity", list)
}

// Both count values.
data Receipt is Json { added: Int, repeated: Int }

fn post(
  caller: SignedIn<Text>,
  request: Request,
  project: Str,
  run: Name,
  batch: Batch,
) -> Response {
  posted = batch.frames.sum(frame => frame.values.size)
  if posted > limits.max_values_per_batch {
    fail error.new(413, "the limit is {limits.max_values_per_batch} values in a batch")
  }

  credential = access.credential_for(request, caller, project, run)
  database.write(request, caller, (state, tx) => {
    // A batch is only acknowledged once it's stored, in the run that it was sent to.
    claim if succeeds {
      any Batch.store(stored, _, writer, name, _) returned _ {
        identical(stored, batch) and writer.project() == project and name == run
      }
    }

    // A key never adds to someone else's run.
    claim if succeeds {
      any access.writer_for(_, _, _) returned writer {
        writer.sees((old state).runs.row((project, run))) is some(found)
          and credential.reaches(found, tx)
      }
    }

    viewer = access.writer_for(state, tx, project)
    timeline = viewer.run_to_extend(state, tx, credential, run).timeline
    if batch.attempt > timeline.current_attempt() {
      fail error.conflict("announce the restart first", code: "wrong_attempt")
    }

    added = batch.store(edit state, viewer, run, timeline)
    series = state.series_sizes.count_under(project)
    limits.check_quota(series, limits.max_series_per_project, "series in a project")
    values = state.series_sizes.sum_by(it => it.project, project)
    limits.check_quota(values, limits.max_values_per_project, "values in a project")
    http.json_of(200, Receipt { added, repeated: posted - added })
  })
}

type PageSize = Int where 1 <= it <= 10_000
data Wanted is http.Query { attempt: Size = 0, step: Step = 0, limit: PageSize = 1_000 }

data MeasurementView is Json { attempt: Int, step: Int, value: F64, abandoned: Bool }
data Place is Json { attempt: Int, step: Int }
data MeasurementList is Json { measurements: List<MeasurementView>, next: Place? }

fn list(
  caller: SignedIn<Text>,
  request: Request,
  project: Str,
  run: Name,
  quantity: Name,
  wanted: Wanted,
) -> MeasurementList {
  access.read_project(request, caller, project, (state, viewer) => {
    windows = viewer.run(state, run).timeline.windows()
    _ = error.found(state.series_sizes.get((project, quantity, run)))
    series = Series { project, quantity, run }
    found = series.load_from(state, viewer, wanted.attempt, wanted.step, wanted.limit + 1)
    MeasurementList {
      measurements: found.first_items(wanted.limit).map(it => {
        abandoned = not windows[it.attempt].has(it.step)
        MeasurementView { attempt: it.attempt, step: it.step, value: it.value, abandoned }
      }),
      next: found.get(wanted.limit).map(it => Place { attempt: it.attempt, step: it.step }),
    }
  })
}
