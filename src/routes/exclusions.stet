// The routes by which a lead leaves a run out of every verdict, and lets it back in.
import error
import json { Json }
import server/http { Request, Response, SignedIn }
import server/private_rows { Private }
import server/verbs { Verbs }
import ../access
import ../state { database, Name }

pub fn add_routes(edit router: http.Router<Text>) {
  router.write("PUT /projects/:project/runs/:run/exclusion", exclude)
  router.write("DELETE /projects/:project/runs/:run/exclusion", include)
}

type Reason = Text
  where not it.is_blank() and it.char_count() <= 200, "must have 1 to 200 characters"

data Exclusion is Json { reason: Reason }

fn exclude(
  caller: SignedIn<Text>,
  request: Request,
  project: Str,
  run: Name,
  new: Exclusion,
) -> Response {
  database.write(request, caller, (state, tx) => {
    _ = access.lead_for(state, tx, project).run(state, run)
    state.exclusions.put((project, run), Private(project, new.reason))
    http.json_of(200, new)
  })
}

fn include(caller: SignedIn<Text>, request: Request, project: Str, run: Name) -> Response {
  database.write(request, caller, (state, tx) => {
    _ = error.found(access.lead_for(state, tx, project).exclusion(state, run))
    state.exclusions.remove((project, run))
    http.empty(204)
  })
}
