// The routes for reports. Each is worked out afresh from the stored measurements, so none can be
// older than a restart or a target.
import error
import json { Json }
import server/http { Request, SignedIn }
import server/verbs { Verbs }
import ./access { Viewer }
import ./report { Finding, QuantityReport }
import ./series { Series }
import ./state { database, Name, State }

pub fn add_routes(edit router: http.Router<Text>) {
  router.with(http.Options { cpu: 60s, time_limit: 120s, memory: 512 << 20 }, group => {
    group.read("GET /projects/:project/report", show_project)
    group.read("GET /projects/:project/report/:quantity", show_quantity)
  })
}

// `excluded_runs` gives each one's reason.
data Report is Json {
  settled: Bool,
  quantities: List<QuantityReport>,
  excluded_runs: Map<Text, Text>,
}

fn show_project(caller: SignedIn<Text>, request: Request, project: Str) -> Report {
  database.read(request, state => {
    viewer = access.viewer_for(state, caller, project)
    var names = Set.of(state.series_sizes.all().under(project).map(row => row.key().1))
    names.extend(state.targets.all().under(project).map(row => row.key().1))
    var overview = report_on(state, viewer, names.keys().sorted())

    // These would swamp a report on every quantity.
    for edit quantity in overview.quantities {
      for edit run in quantity.runs { run.levels = none }
    }

    overview
  })
}

fn show_quantity(caller: SignedIn<Text>, request: Request, project: Str, quantity: Name) -> Report {
  database.read(request, state => {
    viewer = access.viewer_for(state, caller, project)
    is_measured = state.series_sizes.count_under((project, quantity)) > 0
    if not is_measured and viewer.target(state, quantity) is none { fail error.not_found() }
    report_on(state, viewer, [quantity])
  })
}

fn report_on(state: State, viewer: Viewer, names: [Text]) -> Report {
  quantities = names.map(name => {
    QuantityReport.of(name, findings_on(state, viewer, name), viewer.target(state, name))
  })

  targeted = quantities.filter(quantity => quantity.target is not none)
  exclusions = state.exclusions.all().under(viewer.project())
  Report {
    settled: not targeted.is_empty() and targeted.all(quantity => quantity.settled),
    quantities,
    excluded_runs: Map.of_pairs(exclusions.map(row => (row.key().1, viewer.open(row.value())))),
  }
}

// Returns a finding for each run that has ever posted the quantity, unless a lead has excluded it.
fn findings_on(state: State, viewer: Viewer, quantity: Str) -> List<Finding> {
  var findings = List<Finding>()
  for (project, _, run) in state.series_sizes.all().under((viewer.project(), quantity)).keys() {
    if viewer.exclusion(state, run) is not none { continue }
    stored = Series { project, quantity, run }.load(state, viewer)
    findings.push(Finding.of(run, viewer.run(state, run).timeline, stored))
  }

  findings
}
