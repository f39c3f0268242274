// What one run's history says about one quantity, and which runs count for it.
import ./access { Viewer }
import ./copies { Fingerprint }
import ./estimate { Estimate }
import ./series { Series }
import ./state { State }
import ./timeline { Measurement, Timeline }
import ./warm_up { is_frozen }

// ## One run

pub type Finding {
  pub readonly run: Text,
  pub readonly history: ProofOnly<List<Measurement>>,
  pub readonly run_count: ProofOnly<Size>,
  pub readonly fingerprint: Fingerprint,
  pub readonly abandoned: Int,
  pub readonly surviving: Int,
  pub readonly first_step: Int?,
  pub readonly last_step: Int?,
  pub readonly estimate: Estimate,
}
  // The estimate is made from the history's values, in order, and with no step twice.
  claim identical(@estimate, Estimate.of(@history.map(it => F64(it.value)), @run_count))
  claim every i in 1..@history.size { @history[i - 1].step < @history[i].step }
  claim @surviving == @history.size
  claim identical(@fingerprint.values, @history.map(it => F64(it.value)))
  claim if @estimate.plateau is not none { @estimate.mean is not none }
  claim if @estimate.warm_up.has_ended { not is_frozen(@values(), @estimate.warm_up.size) }

pub spec fn Finding.values(self) -> [F64] { @history.map(it => F64(it.value)) }

pub fn Finding.of(
  run: Str,
  timeline: Timeline,
  take stored: List<Measurement>,
  run_count: Size,
) -> Finding {
  claim result.run == run and result.run_count == run_count
  claim identical(result.history, (old stored).filter(it => timeline.survives(it.attempt, it.step)))
  claim result.abandoned == (old stored).size - result.history.size

  stored_count = stored.size
  history = timeline.surviving(stored)
  values = history.map(it => F64(it.value))
  estimate = Estimate.of(values, run_count)
  Finding {
    run,
    history: proof_only(history),
    run_count: proof_only(run_count),
    fingerprint: Fingerprint.of(values),
    abandoned: stored_count - history.size,
    surviving: history.size,
    first_step: history.get(estimate.warm_up.size)?.step,
    last_step: history.last()?.step,
    estimate,
  }
}

// ## What a quantity's findings have to be

// `State.rules` keeps a count for every series that has a measurement.
pub spec fn has_posted(state: State, viewer: Viewer, quantity: Str, run: Str) -> Bool {
  state.series_sizes.row((viewer.project(), quantity, run)) is not none
}

pub spec fn takes_part(state: State, viewer: Viewer, quantity: Str, run: Str) -> Bool {
  has_posted(state, viewer, quantity, run) and state.exclusions.row((viewer.project(), run)) is none
}

// The finding's history is all of its run's stored values that survive that run's own restarts.
pub spec fn has_its_history(
  finding: Finding,
  state: State,
  viewer: Viewer,
  quantity: Text,
) -> Bool {
  run = viewer.sees(state.runs.row((viewer.project(), finding.run))) else return false
  series = Series { project: viewer.project(), quantity, run: finding.run }
  every it: Measurement {
    finding.history.has(it)
      == (series.holds(state, viewer, it) and run.timeline.survives(it.attempt, it.step))
  }
}

// There's one finding for each run that takes part, and no other. Each allows for that many runs.
pub spec fn are_all_findings(
  findings: [Finding],
  state: State,
  viewer: Viewer,
  quantity: Text,
) -> Bool {
  (every run: Text {
    takes_part(state, viewer, quantity, run) == any finding in findings { finding.run == run }
  })
    and findings.all_distinct(finding => finding.run)
    and (every finding in findings { finding.run_count == findings.size })
    and every finding in findings { has_its_history(finding, state, viewer, quantity) }
}

// ## Loading them

// Returns a finding for each run that has ever posted the quantity, unless a lead has excluded it.
pub fn findings_on(state: State, viewer: Viewer, quantity: Text) -> List<Finding> {
  claim if succeeds { are_all_findings(result, state, viewer, quantity) }

  runs = runs_taking_part(state, viewer, quantity)
  var findings = List<Finding>()
  for done, run in runs {
    invariant findings.size == done
    invariant every finding in findings { finding.run_count == runs.size }
    invariant every i, finding in findings {
      finding.run == runs[i] and has_its_history(finding, state, viewer, quantity)
    }

    stored = Series { project: viewer.project(), quantity, run }.load(state, viewer)
    found = Finding.of(run, viewer.run(state, run).timeline, stored, runs.size)
    prove has_its_history(found, state, viewer, quantity)
    findings.push(found)
  }

  findings
}

fn runs_taking_part(state: State, viewer: Viewer, quantity: Str) -> List<Text> {
  claim every run: Text { result.has(run) == takes_part(state, viewer, quantity, run) }
  claim result.all_distinct(run => run)

  series = state.series_sizes.all().under((viewer.project(), quantity)).keys()
  prove every key in series {
    key.0 == viewer.project() and key.1 == quantity and has_posted(state, viewer, quantity, key.2)
  }

  prove every run: Text {
    if has_posted(state, viewer, quantity, run) { series.has((viewer.project(), quantity, run)) }
  }

  runs = series.map(key => key.2)
  prove runs.all_distinct(run => run)
  runs.filter(run => not state.exclusions.has((viewer.project(), run)))
}

// Returns the values that a finding was made from.
pub fn load_again(finding: Finding, state: State, viewer: Viewer, quantity: Text) -> List<F64> {
  proved require has_its_history(finding, state, viewer, quantity)

  claim if succeeds { result == finding.values() }

  stored = Series { project: viewer.project(), quantity, run: finding.run }.load(state, viewer)
  history = viewer.run(state, finding.run).timeline.surviving(stored)
  proof timeline.has_one_order(history, finding.history)
  history.map(it => F64(it.value))
}
