// Who may do what. Handlers look inside rows only through a Viewer, and don't test the caller
// themselves.
import error
import server/http
import server/marks
import server/private_rows { Private, Reader }
import server/rules
import server/saved_state { Tx }
import ./state { database, Role, Run, State }
import ./timeline { Step }
import ./verdict { Target }

// One of a project's people. The fields are private, so that handlers can't test a role.
pub check Viewer { reader: Reader, role: Role }

// An outsider gets 404, as if the project didn't exist.
pub fn viewer_for(state: State, caller: http.SignedIn<Text>, project: Str) -> Viewer {
  claim if state.people.row((project, caller.id)) is some(role) {
    succeeds and result.reader.owner == project and result.role == role
  } else {
    fails refusal and identical(refusal, error.not_found())
  }

  role = state.role_of(project, caller.id) else fail error.not_found()
  Viewer { reader: private_rows.read_as(project), role }
}

// The same for whoever a change is for, which the store's rules know too.
pub fn writer_for(state: State, tx: Tx, project: Str) -> Viewer {
  claim if state.people.row((project, tx.user_id)) is some(role) {
    succeeds and result.reader.owner == project and result.role == role
  } else {
    fails refusal and identical(refusal, error.not_found())
  }

  role = state.role_of(project, tx.user_id) else fail error.not_found()
  Viewer { reader: private_rows.read_as(project), role }
}

// Runs a read for one of the project's people. Keys and counts aren't `Private`, so an outsider's
// read mustn't get as far as the State.
pub fn read_project<T: Copy + Owned>(
  request: http.Request,
  caller: http.SignedIn<Text>,
  project: Str,
  look: pure fn(State, Viewer) -> T fails error.Error allowing marks.Rows,
) -> T {
  database.read(request, state => {
    // Whatever is stored, an outsider gets the same refusal.
    claim if state.people.row((project, caller.id)) is none {
      fails refusal and identical(refusal, error.not_found())
    }

    look(state, viewer_for(state, caller, project))
  })
}

pub fn lead_for(state: State, tx: Tx, project: Str) -> Viewer {
  claim succeeds == (state.people.row((project, tx.user_id)) == :lead)

  viewer = writer_for(state, tx, project)
  if viewer.role is not :lead {
    fail error.forbidden("only a lead may do that", code: "not_lead")
  }

  viewer
}

pub fn Viewer.project(self) -> Str { @reader.owner }

// Looks inside a row that was found under the viewer's project.
pub fn Viewer.open<T>(self, stored: Private<T>) -> read T {
  stored.read(@reader) else panic("a row is stored under the project that owns it")
}

// What `open` finds in a row, for claims. It's none if there's no such row in the viewer's project.
pub spec fn Viewer.sees<T: Copy + Owned>(self, row: Private<T>?) -> T? { (try row).read(@reader) }

pub fn Viewer.run(self, state: State, name: Str) -> Run {
  @open(error.found(state.runs.get((@project(), name))))
}

// How someone who wants to add to a run has signed in.
pub check Credential { is_key: Bool }

// Call this before the write. A repeat under the same idempotency key gets the first reply and
// skips the write's checks, so a key on someone else's run is refused here too.
pub fn credential_for(
  request: http.Request,
  caller: http.SignedIn<Text>,
  project: Str,
  run: Str,
) -> Credential {
  if not has_sent_key(caller) { return Credential { is_key: false } }

  // A project or a run that isn't found is left to the write.
  is_anothers = read_project(request, caller, project, (state, viewer) => {
    viewer.run(state, run).owner_id != caller.id
  }) catch error.Error { status: 404, .. } {
    false
  }

  if is_anothers { fail not_owner() }
  Credential { is_key: true }
}

// The library only tells a key from a session by refusing to show a key its owner's sessions.
fn has_sent_key(caller: http.SignedIn<Text>) -> Bool {
  _ = database.members().list_sessions(rules.caller(caller)) catch error.Error { status: 403, .. } {
    return true
  }

  false
}

fn not_owner() -> error.Error {
  error.forbidden(
    "only the run's owner, or a lead who has logged in, may do that",
    code: "not_owner",
  )
}

// The caller didn't send a key, or else the run is their own.
pub spec fn Credential.reaches(self, run: Run, tx: Tx) -> Bool {
  not @is_key or run.owner_id == tx.user_id
}

// Returns a run for its owner, or a lead who has logged in, to add measurements or a restart to.
pub fn Viewer.run_to_extend(self, state: State, tx: Tx, credential: Credential, name: Str) -> Run {
  claim if succeeds {
    result.owner_id == tx.user_id or (@role is :lead and not credential.is_key)
  }

  claim if @sees(state.runs.row((@project(), name))) is some(run)
      and (run.owner_id == tx.user_id or (@role is :lead and not credential.is_key)) {
    succeeds and result == run
  }

  run = @run(state, name)
  if run.owner_id != tx.user_id and (@role is not :lead or credential.is_key) { fail not_owner() }
  run
}

pub fn Viewer.target(self, state: State, quantity: Str) -> Target? {
  @open(try state.targets.get((@project(), quantity)))
}

// Returns the reason, if the run is excluded.
pub fn Viewer.exclusion(self, state: State, run: Str) -> Text? {
  @open(try state.exclusions.get((@project(), run)))
}

pub fn Viewer.budget(self, state: State) -> Step? { @open(try state.budgets.get(@project())) }

// Returns the id of the project's reference.
pub fn Viewer.reference(self, state: State) -> Text? { @open(try state.references.get(@project())) }

// Returns a Viewer for the project's reference, if the caller belongs to that too. Whoever named it
// lends nobody their access.
pub fn Viewer.for_reference(self, state: State, caller: http.SignedIn<Text>) -> Viewer? {
  claim if @sees(state.references.row(@project())) is some(id)
      and state.people.row((id, caller.id)) is not none {
    succeeds and result is some(other) and other.project() == id
  } else {
    succeeds and result is none
  }

  reference = try @reference(state)
  if state.role_of(reference, caller.id) is none { return none }
  viewer_for(state, caller, reference)
}
