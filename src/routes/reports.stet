// The routes for reports and plans. Each is worked out afresh from the stored measurements, so none
// can be older than a restart or a target.
import server/http { Request, SignedIn }
import server/verbs { Verbs }
import ../access
import ../differences { with_differences }
import ../plan { Plan, RunPlan }
import ../report { Report }
import ../state { database, Name }

pub fn add_routes(edit router: http.Router<Text>) {
  router.with(http.Options { cpu: 60s, time_limit: 120s, memory: 512 << 20 }, group => {
    // A report may cover two projects, its own and the reference.
    group.with(http.Options { time_limit: 240s }, reports => {
      reports.read("GET /projects/:project/report", show_project)
      reports.read("GET /projects/:project/report/:quantity", show_quantity)
    })

    group.read("GET /projects/:project/plan", show_plan)
    group.read("GET /projects/:project/runs/:run/plan", show_run_plan)
  })
}

fn show_project(caller: SignedIn<Text>, request: Request, project: Str) -> Report {
  access.read_project(request, caller, project, (state, viewer) => {
    with_differences(Report.on_project(state, viewer), state, viewer, caller)
  })
}

fn show_quantity(caller: SignedIn<Text>, request: Request, project: Str, quantity: Name) -> Report {
  access.read_project(request, caller, project, (state, viewer) => {
    with_differences(Report.on_quantity(state, viewer, quantity), state, viewer, caller)
  })
}

fn show_plan(caller: SignedIn<Text>, request: Request, project: Str) -> Plan {
  access.read_project(request, caller, project, (state, viewer) => Plan.for_project(state, viewer))
}

fn show_run_plan(caller: SignedIn<Text>, request: Request, project: Str, run: Name) -> RunPlan {
  access.read_project(request, caller, project, (state, viewer) => {
    // A run that doesn't exist is refused before any measurement is loaded.
    _ = viewer.run(state, run)
    plan = Plan.for_project(state, viewer)
    plan.runs.first_where(it => it.run == run) else panic("a plan has every run")
  })
}
