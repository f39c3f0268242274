// A whole report, which says which quantities a project has and whether they've all settled.
import error
import json { Json }
import ./access { Viewer }
import ./finding { has_posted, takes_part }
import ./quantity_report { QuantityReport }
import ./state { State }

// `excluded_runs` gives each one's reason.
pub data Report is Json {
  settled: Bool,
  reference: Text? = none,
  quantities: List<QuantityReport>,
  excluded_runs: Map<Text, Text>,
}

// ## What a report has to say

spec fn is_known(state: State, viewer: Viewer, quantity: Str) -> Bool {
  state.targets.row((viewer.project(), quantity)) is not none
    or any run: Text { has_posted(state, viewer, quantity, run) }
}

spec fn lists_every_run(part: QuantityReport, state: State, viewer: Viewer) -> Bool {
  every run: Text {
    if takes_part(state, viewer, part.quantity, run) {
      any listed in part.runs { listed.run == run }
    }
  }
}

spec fn Report.is_faithful(self, state: State, viewer: Viewer) -> Bool {
  (every part in @quantities { part.is_faithful(state, viewer) })
    and @settled
      == ((any part in @quantities { part.target is not none })
        and every part in @quantities { part.target is none or part.settled })
    and every run: Text {
      @excluded_runs.get(run) == viewer.sees(state.exclusions.row((viewer.project(), run)))
    }
}

// It's faithful, and has just the quantities that have a target.
pub spec fn Report.covers_targets(self, state: State, viewer: Viewer) -> Bool {
  @is_faithful(state, viewer) and every name: Text {
    (state.targets.row((viewer.project(), name)) is not none)
      == any part in @quantities { part.quantity == name }
  }
}

pub proof fn lists_only_runs_that_count(report: Report, state: State, viewer: Viewer) {
  require report.is_faithful(state, viewer)

  claim every part in report.quantities {
    every listed in part.runs {
      state.runs.row((viewer.project(), listed.run)) is not none
        and not report.excluded_runs.has(listed.run)
    }
  }
}

// ## Making one

// Reports on every quantity that has been posted or has a target.
pub fn Report.on_project(state: State, viewer: Viewer) -> Report {
  claim if succeeds {
    result.is_faithful(state, viewer) and every name: Text {
      is_known(state, viewer, name) == any part in result.quantities { part.quantity == name }
    }
  }

  // Nobody stops computing while a target is unmet, or a run that should count is missing.
  claim if succeeds and result.settled {
    every name: Text {
      if viewer.sees(state.targets.row((viewer.project(), name))) is some(wanted) {
        any part in result.quantities {
          part.quantity == name and part.meets(wanted) and lists_every_run(part, state, viewer)
        }
      }
    }
  }

  // The levels would swamp a report on every quantity.
  Report.on(state, viewer, known_quantities(state, viewer), lists_levels: false)
}

// Leaves out the quantities that have no target, which have no say in whether it's settled.
pub fn Report.on_targets(state: State, viewer: Viewer) -> Report {
  claim if succeeds { result.covers_targets(state, viewer) }

  Report.on(state, viewer, targeted_quantities(state, viewer), lists_levels: false)
}

pub fn Report.on_quantity(state: State, viewer: Viewer, quantity: Text) -> Report {
  claim if succeeds {
    result.is_faithful(state, viewer) and result.quantities is [part] and part.quantity == quantity
  }

  is_measured = state.series_sizes.count_under((viewer.project(), quantity)) > 0
  if not is_measured and viewer.target(state, quantity) is none { fail error.not_found() }
  Report.on(state, viewer, [quantity], lists_levels: true)
}

fn known_quantities(state: State, viewer: Viewer) -> List<Text> {
  claim every name: Text { result.has(name) == is_known(state, viewer, name) }

  series = state.series_sizes.all().under(viewer.project()).keys()
  targets = state.targets.all().under(viewer.project()).keys()
  prove every key in series { has_posted(state, viewer, key.1, key.2) }
  prove every key in targets { state.targets.row((viewer.project(), key.1)) is not none }
  prove every name: Text {
    every run: Text {
      if has_posted(state, viewer, name, run) { series.has((viewer.project(), name, run)) }
    }
  }

  prove every name: Text {
    if state.targets.row((viewer.project(), name)) is not none {
      targets.has((viewer.project(), name))
    }
  }

  names = series.map(key => key.1) + targets.map(key => key.1)
  prove every name: Text { names.has(name) == is_known(state, viewer, name) }
  Set.of(names).keys().sorted()
}

fn targeted_quantities(state: State, viewer: Viewer) -> List<Text> {
  claim every name: Text {
    result.has(name) == (state.targets.row((viewer.project(), name)) is not none)
  }

  targets = state.targets.all().under(viewer.project()).keys()
  prove every key in targets { state.targets.row((viewer.project(), key.1)) is not none }
  targets.map(key => key.1)
}

fn Report.on(state: State, viewer: Viewer, names: [Text], lists_levels: Bool) -> Report {
  claim if succeeds {
    result.is_faithful(state, viewer) and result.quantities.map(part => part.quantity) == names
  }

  var quantities = List<QuantityReport>()
  for name in names {
    quantities.push(QuantityReport.on(state, viewer, name, lists_levels))
  }

  Report {
    settled: quantities.any(part => part.target is not none)
      and quantities.all(part => part.target is none or part.settled),
    quantities,
    excluded_runs: excluded_runs(state, viewer),
  }
}

fn excluded_runs(state: State, viewer: Viewer) -> Map<Text, Text> {
  claim every run: Text {
    result.get(run) == viewer.sees(state.exclusions.row((viewer.project(), run)))
  }

  var reasons = Map<Text, Text>()
  for row in state.exclusions.all().under(viewer.project()) {
    invariant every run: Text {
      key = (viewer.project(), run)
      reasons.get(run)
        == if _rest.rows_left().get(key) is none {
          viewer.sees(state.exclusions.row(key))
        } else {
          none
        }
    }

    reasons[row.key().1] = viewer.open(row.value())
  }

  reasons
}
