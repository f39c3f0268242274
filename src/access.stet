// Who may do what. Handlers look inside rows only through a Viewer, and don't test the caller
// themselves.
import error
import server/http
import server/private_rows { Private, Reader }
import server/saved_state { Tx }
import ./state { Role, Run, State }
import ./verdict { Target }

// One of a project's people. The fields are private, so that handlers can't test a role.
pub check Viewer { reader: Reader, role: Role }

// An outsider gets 404, as if the project didn't exist.
pub fn viewer_for(state: State, caller: http.SignedIn<Text>, project: Str) -> Viewer {
  claim if succeeds {
    state.people.row((result.reader.owner, caller.id)) == result.role
  }

  role = error.found(state.role_of(project, caller.id))
  Viewer { reader: private_rows.read_as(project), role }
}

// The same for whoever a change is for, which the store's rules know too.
pub fn writer_for(state: State, tx: Tx, project: Str) -> Viewer {
  claim if succeeds {
    state.people.row((result.reader.owner, tx.user_id)) == result.role
  }

  role = error.found(state.role_of(project, tx.user_id))
  Viewer { reader: private_rows.read_as(project), role }
}

pub fn lead_for(state: State, tx: Tx, project: Str) -> Viewer {
  viewer = writer_for(state, tx, project)
  if viewer.role is not :lead {
    fail error.forbidden("only a lead may do that", code: "not_lead")
  }

  viewer
}

pub fn Viewer.project(self) -> Str { @reader.owner }

// Looks inside a row that was found under the viewer's project.
pub fn Viewer.open<T>(self, stored: Private<T>) -> read T {
  stored.read(@reader) else panic("a row is stored under the project that owns it")
}

// What `open` finds in a row, for claims. It's none if there's no such row in the viewer's project.
pub spec fn Viewer.sees<T: Copy + Owned>(self, row: Private<T>?) -> T? { (try row).read(@reader) }

pub fn Viewer.run(self, state: State, name: Str) -> Run {
  @open(error.found(state.runs.get((@project(), name))))
}

// Returns a run for its owner or a lead to add measurements or a restart to.
pub fn Viewer.run_to_extend(self, state: State, tx: Tx, name: Str) -> Run {
  claim if succeeds { result.owner_id == tx.user_id or @role is :lead }

  run = @run(state, name)
  if run.owner_id != tx.user_id and @role is not :lead {
    fail error.forbidden("only the run's owner or a lead may do that", code: "not_owner")
  }

  run
}

pub fn Viewer.target(self, state: State, quantity: Str) -> Target? {
  @open(try state.targets.get((@project(), quantity)))
}

// Returns the reason, if the run is excluded.
pub fn Viewer.exclusion(self, state: State, run: Str) -> Text? {
  @open(try state.exclusions.get((@project(), run)))
}
