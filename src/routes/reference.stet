// The routes by which a lead names the project that reports give their differences from.
import error
import json { Json }
import server/http { Request, Response, SignedIn }
import server/private_rows { Private }
import server/verbs { Verbs }
import ../access
import ../state { database }

pub fn add_routes(edit router: http.Router<Text>) {
  router.write("PUT /projects/:project/reference", set_reference)
  router.write("DELETE /projects/:project/reference", remove_reference)
}

data Reference is Json { project: Text }

fn set_reference(
  caller: SignedIn<Text>,
  request: Request,
  project: Str,
  new: Reference,
) -> Response {
  database.write(request, caller, (state, tx) => {
    _ = access.lead_for(state, tx, project)
    if new.project == project {
      fail error.bad_request("a project can't be its own reference")
    }

    // To a lead who doesn't belong to it, the other project doesn't exist.
    _ = access.writer_for(state, tx, new.project)
    state.references.put(project, Private(project, new.project))
    http.json_of(200, new)
  })
}

fn remove_reference(caller: SignedIn<Text>, request: Request, project: Str) -> Response {
  database.write(request, caller, (state, tx) => {
    _ = error.found(access.lead_for(state, tx, project).reference(state))
    state.references.remove(project)
    http.empty(204)
  })
}
