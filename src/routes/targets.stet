// The routes for targets, by which a lead says what a quantity has to meet.
import error
import json { Json }
import server/http { Request, Response, SignedIn }
import server/private_rows { Private }
import server/verbs { Verbs }
import ../access
import ../limits
import ../state { database, Name }
import ../verdict { BlockCount, Margin, RunCount, Target }

pub fn add_routes(edit router: http.Router<Text>) {
  router.read("GET /projects/:project/targets", list)

  // allow(mass-assignment): a lead is meant to set every field of a target
  router.write("PUT /projects/:project/targets/:quantity", set)
  router.write("DELETE /projects/:project/targets/:quantity", remove)
}

data TargetList is Json { targets: Map<Text, Target> }

fn list(caller: SignedIn<Text>, request: Request, project: Str) -> TargetList {
  access.read_project(request, caller, project, (state, viewer) => {
    targets = state.targets.all().under(project).map(row => (row.key().1, viewer.open(row.value())))
    TargetList { targets: Map.of_pairs(targets) }
  })
}

data TargetChange {
  max_error: Margin,
  tolerance: Margin,
  min_blocks: BlockCount?,
  min_runs: RunCount?,
}

TargetChange is Json { null_is_none = false }

// A field that's left out keeps its stored value, and only gets its default in a new target.
fn TargetChange.applied_to(self, stored: Target?) -> Target {
  earlier = stored else Target { max_error: @max_error, tolerance: @tolerance }
  Target {
    max_error: @max_error,
    tolerance: @tolerance,
    min_blocks: @min_blocks else earlier.min_blocks,
    min_runs: @min_runs else earlier.min_runs,
  }
}

fn set(
  caller: SignedIn<Text>,
  request: Request,
  project: Str,
  quantity: Name,
  change: TargetChange,
) -> Response {
  database.write(request, caller, (state, tx) => {
    // Each field is as it was sent, or else as it was stored, or else README.md's default.
    claim if succeeds {
      any access.lead_for(_, _, _) returned lead {
        before = lead.sees((old state).targets.row((project, quantity)))
        lead.sees(state.targets.row((project, quantity))) is some(saved)
          and saved.max_error == change.max_error
          and saved.tolerance == change.tolerance
          and saved.min_blocks == (change.min_blocks else before?.min_blocks else 20)
          and saved.min_runs == (change.min_runs else before?.min_runs else 2)
      }
    }

    target = change.applied_to(access.lead_for(state, tx, project).target(state, quantity))
    state.targets.put((project, quantity), Private(project, target))
    targets = state.targets.count_under(project)
    limits.check_quota(targets, limits.max_targets_per_project, "targets in a project")
    http.json_of(200, target)
  })
}

fn remove(caller: SignedIn<Text>, request: Request, project: Str, quantity: Name) -> Response {
  database.write(request, caller, (state, tx) => {
    _ = error.found(access.lead_for(state, tx, project).target(state, quantity))
    state.targets.remove((project, quantity))
    http.empty(204)
  })
}
