// The routes by which a lead says how far runs may be told to go.
import error
import json { Json }
import server/http { Request, Response, SignedIn }
import server/private_rows { Private }
import server/verbs { Verbs }
import ../access
import ../state { database }
import ../timeline { Step }

pub fn add_routes(edit router: http.Router<Text>) {
  router.write("PUT /projects/:project/budget", set_budget)
  router.write("DELETE /projects/:project/budget", lift_budget)
}

data Budget is Json { max_step: Step }

fn set_budget(caller: SignedIn<Text>, request: Request, project: Str, new: Budget) -> Response {
  database.write(request, caller, (state, tx) => {
    _ = access.lead_for(state, tx, project)
    state.budgets.put(project, Private(project, new.max_step))
    http.json_of(200, new)
  })
}

fn lift_budget(caller: SignedIn<Text>, request: Request, project: Str) -> Response {
  database.write(request, caller, (state, tx) => {
    _ = error.found(access.lead_for(state, tx, project).budget(state))
    state.budgets.remove(project)
    http.empty(204)
  })
}
