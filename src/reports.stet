// The routes for reports. Each is worked out afresh from the stored measurements, so none can be
// older than a restart or a target.
import server/http { Request, SignedIn }
import server/verbs { Verbs }
import ./access
import ./project_report { Report }
import ./state { database, Name }

pub fn add_routes(edit router: http.Router<Text>) {
  router.with(http.Options { cpu: 60s, time_limit: 120s, memory: 512 << 20 }, group => {
    group.read("GET /projects/:project/report", show_project)
    group.read("GET /projects/:project/report/:quantity", show_quantity)
  })
}

fn show_project(caller: SignedIn<Text>, request: Request, project: Str) -> Report {
  access.read_project(request, caller, project, (state, viewer) => Report.on_project(state, viewer))
}

fn show_quantity(caller: SignedIn<Text>, request: Request, project: Str, quantity: Name) -> Report {
  access.read_project(request, caller, project, (state, viewer) => {
    Report.on_quantity(state, viewer, quantity)
  })
}
