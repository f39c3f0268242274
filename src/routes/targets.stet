// The routes by which leads say what a quantity has to meet, which runs are compared, how far they
// may go, and which project is the reference.
import error
import json { Json }
import server/http { Request, Response, SignedIn }
import server/private_rows { Private }
import server/verbs { Verbs }
import ../access
import ../limits
import ../state { database, Name, Title }
import ../timeline { Step }
import ../verdict { BlockCount, Margin, RunCount, Target }

pub fn add_routes(edit router: http.Router<Text>) {
  router.read("GET /projects/:project/targets", list)

  // allow(mass-assignment): a lead is meant to set every field of a target
  router.write("PUT /projects/:project/targets/:quantity", set)
  router.write("DELETE /projects/:project/targets/:quantity", remove)
  router.write("PUT /projects/:project/runs/:run/exclusion", exclude)
  router.write("DELETE /projects/:project/runs/:run/exclusion", include)
  router.write("PUT /projects/:project/budget", set_budget)
  router.write("DELETE /projects/:project/budget", lift_budget)
  router.write("PUT /projects/:project/reference", set_reference)
  router.write("DELETE /projects/:project/reference", remove_reference)
}

data TargetList is Json { targets: Map<Text, Target> }

fn list(caller: SignedIn<Text>, request: Request, project: Str) -> TargetList {
  access.read_project(request, caller, project, (state, viewer) => {
    targets = state.targets.all().under(project).map(row => (row.key().1, viewer.open(row.value())))
    TargetList { targets: Map.of_pairs(targets) }
  })
}

data TargetChange {
  max_error: Margin,
  tolerance: Margin,
  min_blocks: BlockCount?,
  min_runs: RunCount?,
}

TargetChange is Json { null_is_none = false }

// A field that's left out keeps its stored value, and only gets its default in a new target.
fn TargetChange.applied_to(self, stored: Target?) -> Target {
  earlier = stored else Target { max_error: @max_error, tolerance: @tolerance }
  Target {
    max_error: @max_error,
    tolerance: @tolerance,
    min_blocks: @min_blocks else earlier.min_blocks,
    min_runs: @min_runs else earlier.min_runs,
  }
}

fn set(
  caller: SignedIn<Text>,
  request: Request,
  project: Str,
  quantity: Name,
  change: TargetChange,
) -> Response {
  database.write(request, caller, (state, tx) => {
    // Each field is as it was sent, or else as it was stored, or else README.md's default.
    claim if succeeds {
      any access.lead_for(_, _, _) returned lead {
        before = lead.sees((old state).targets.row((project, quantity)))
        lead.sees(state.targets.row((project, quantity))) is some(saved)
          and saved.max_error == change.max_error
          and saved.tolerance == change.tolerance
          and saved.min_blocks == (change.min_blocks else before?.min_blocks else 20)
          and saved.min_runs == (change.min_runs else before?.min_runs else 2)
      }
    }

    target = change.applied_to(access.lead_for(state, tx, project).target(state, quantity))
    state.targets.put((project, quantity), Private(project, target))
    targets = state.targets.count_under(project)
    limits.check_quota(targets, limits.max_targets_per_project, "targets in a project")
    http.json_of(200, target)
  })
}

fn remove(caller: SignedIn<Text>, request: Request, project: Str, quantity: Name) -> Response {
  database.write(request, caller, (state, tx) => {
    _ = error.found(access.lead_for(state, tx, project).target(state, quantity))
    state.targets.remove((project, quantity))
    http.empty(204)
  })
}

data Exclusion is Json { reason: Title }

fn exclude(
  caller: SignedIn<Text>,
  request: Request,
  project: Str,
  run: Name,
  new: Exclusion,
) -> Response {
  database.write(request, caller, (state, tx) => {
    _ = access.lead_for(state, tx, project).run(state, run)
    state.exclusions.put((project, run), Private(project, new.reason))
    http.json_of(200, new)
  })
}

fn include(caller: SignedIn<Text>, request: Request, project: Str, run: Name) -> Response {
  database.write(request, caller, (state, tx) => {
    _ = error.found(access.lead_for(state, tx, project).exclusion(state, run))
    state.exclusions.remove((project, run))
    http.empty(204)
  })
}

data Budget is Json { max_step: Step }

fn set_budget(caller: SignedIn<Text>, request: Request, project: Str, new: Budget) -> Response {
  database.write(request, caller, (state, tx) => {
    _ = access.lead_for(state, tx, project)
    state.budgets.put(project, Private(project, new.max_step))
    http.json_of(200, new)
  })
}

fn lift_budget(caller: SignedIn<Text>, request: Request, project: Str) -> Response {
  database.write(request, caller, (state, tx) => {
    _ = error.found(access.lead_for(state, tx, project).budget(state))
    state.budgets.remove(project)
    http.empty(204)
  })
}

data Reference is Json { project: Text }

fn set_reference(
  caller: SignedIn<Text>,
  request: Request,
  project: Str,
  new: Reference,
) -> Response {
  database.write(request, caller, (state, tx) => {
    _ = access.lead_for(state, tx, project)
    if new.project == project {
      fail error.bad_request("a project can't be its own reference")
    }

    // To a lead who doesn't belong to it, the other project doesn't exist.
    _ = access.writer_for(state, tx, new.project)
    state.references.put(project, Private(project, new.project))
    http.json_of(200, new)
  })
}

fn remove_reference(caller: SignedIn<Text>, request: Request, project: Str) -> Response {
  database.write(request, caller, (state, tx) => {
    _ = error.found(access.lead_for(state, tx, project).reference(state))
    state.references.remove(project)
    http.empty(204)
  })
}
