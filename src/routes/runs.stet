// The routes for runs and their restarts.
import error
import json { Json }
import server/http { Request, Response, SignedIn }
import server/private_rows { Private }
import server/verbs { Verbs }
import ../access
import ../limits
import ../state { database, Name, Run }
import ../timeline { Step }

pub fn add_routes(edit router: http.Router<Text>) {
  router.write("POST /projects/:project/runs", create)
  router.read("GET /projects/:project/runs", list)
  router.read("GET /projects/:project/runs/:run", show)
  router.write("POST /projects/:project/runs/:run/restarts", restart)
}

// `attempt` is the latest one, and `checkpoints` has the step that each restart was from.
data RunView is Json { name: Text, attempt: Int, checkpoints: List<Step> }

fn view(name: Str, run: Run) -> RunView {
  RunView { name, attempt: run.timeline.current_attempt(), checkpoints: run.timeline.checkpoints }
}

data NewRun is Json { name: Name }

fn create(caller: SignedIn<Text>, request: Request, project: Str, new: NewRun) -> Response {
  database.write(request, caller, (state, tx) => {
    _ = access.writer_for(state, tx, project)
    if state.runs.has((project, new.name)) {
      fail error.conflict("the project already has a run of that name", code: "taken")
    }

    runs = state.runs.count_under(project)
    limits.check_quota(runs + 1, limits.max_runs_per_project, "runs in a project")
    run = Run { owner_id: tx.user_id }
    state.runs.insert((project, new.name), Private(project, run))
    http.json_of(201, view(new.name, run))
  })
}

data RunSummary is Json { name: Text, attempt: Int, excluded: Text? }
data RunList is Json { runs: List<RunSummary> }

fn list(caller: SignedIn<Text>, request: Request, project: Str) -> RunList {
  access.read_project(request, caller, project, (state, viewer) => {
    runs = state.runs.all().under(project).map(row => {
      (_, name) = row.key()
      attempt = viewer.open(row.value()).timeline.current_attempt()
      RunSummary { name, attempt, excluded: viewer.exclusion(state, name) }
    })

    RunList { runs }
  })
}

fn show(caller: SignedIn<Text>, request: Request, project: Str, run: Name) -> RunView {
  access.read_project(
    request,
    caller,
    project,
    (state, viewer) => view(run, viewer.run(state, run)),
  )
}

type LaterAttempt = Int where it >= 1

// The job says which attempt it's beginning, so that an announcement which is repeated or delayed
// can't abandon the steps that were posted since.
data Restart is Json { attempt: LaterAttempt, checkpoint: Step }

fn restart(
  caller: SignedIn<Text>,
  request: Request,
  project: Str,
  run: Name,
  new: Restart,
) -> Response {
  credential = access.credential_for(request, caller, project, run)
  database.write(request, caller, (state, tx) => {
    // A restart is only acknowledged once its attempt has the checkpoint that was announced.
    claim if succeeds {
      any access.writer_for(_, _, _) returned viewer {
        viewer.sees(state.runs.row((project, run))) is some(saved)
          and saved.timeline.checkpoints.get(new.attempt - 1) == new.checkpoint
      }
    }

    // A key never adds to someone else's run.
    claim if succeeds {
      any access.writer_for(_, _, _) returned viewer {
        viewer.sees((old state).runs.row((project, run))) is some(found)
          and credential.reaches(found, tx)
      }
    }

    var restarted = access.writer_for(state, tx, project).run_to_extend(state, tx, credential, run)
    if restarted.timeline.checkpoints.get(new.attempt - 1) == new.checkpoint {
      return http.json_of(200, view(run, restarted))
    }

    next = restarted.timeline.current_attempt() + 1
    if new.attempt != next {
      fail error.conflict("the next attempt is {next}", code: "wrong_attempt")
    }

    limits.check_quota(next, limits.max_restarts_per_run, "restarts of a run")
    restarted.timeline.checkpoints.push(new.checkpoint)
    state.runs.put((project, run), Private(project, restarted))
    http.json_of(201, view(run, restarted))
  })
}
