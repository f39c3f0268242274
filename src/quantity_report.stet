// One quantity's part of a report, which has its runs' figures and the verdict on them.
import json { Json }
import ./access { Viewer }
import ./blocking { Level }
import ./copies { are_independent, independent_without_copies, originals_of }
import ./differences { Difference }
import ./estimate { Estimate }
import ./finding { Finding, are_all_findings, findings_on }
import ./state { State }
import ./verdict { Obstacle, Target }
import ./warm_up { is_frozen }

// One run's part. `abandoned`, `trimmed` and `averaged` count values, and add up to all that are
// stored. The average is over the surviving steps from `first_step` to `last_step`.
pub data RunReport is Json {
  run: Text,
  copy_of: Text?,
  abandoned: Int,
  trimmed: Int,
  averaged: Int,
  first_step: Int?,
  last_step: Int?,
  warmed_up: Bool,
  mean: F64?,
  standard_error: F64?,
  block_size: Int?,
  blocks: Int,
  levels: List<Level>?,
}

pub data QuantityReport is Json {
  quantity: Text,
  settled: Bool,
  obstacles: List<Obstacle>,
  mean: F64?,
  standard_error: F64?,
  spread: F64?,
  difference: Difference? = none,
  target: Target?,
  runs: List<RunReport>,
}

// ## What it has to say

spec fn RunReport.shows(self, finding: Finding) -> Bool {
  estimate = finding.estimate
  @run == finding.run
    and @abandoned == finding.abandoned
    and @trimmed == estimate.warm_up.size
    and @trimmed + @averaged == finding.history.size
    and @warmed_up == estimate.warm_up.has_ended
    and identical(@mean, estimate.mean)
    and identical(@standard_error, estimate.plateau?.standard_error)
    and @block_size == estimate.plateau?.block_size
    and @blocks == (estimate.plateau?.blocks else 0)
}

// The report shows each of these findings, and the verdict on all of them under its target.
pub spec fn QuantityReport.shows(self, findings: [Finding]) -> Bool {
  has_copy = @runs.any(run => run.copy_of is not none)
  judged = verdict.judge(findings.map(finding => finding.estimate), has_copy, @target)
  @runs.size == findings.size
    and (every i, run in @runs { run.shows(findings[i]) })
    and @settled == judged.obstacles.is_empty()
    and @obstacles == judged.obstacles
    and identical(@mean, judged.mean)
    and identical(@standard_error, judged.standard_error)
    and identical(@spread, judged.spread)
}

// The numbers that the report gives are within the target.
pub spec fn QuantityReport.meets(self, wanted: Target) -> Bool {
  @runs.size >= wanted.min_runs
    and (every run in @runs { run.copy_of is none })
    and (every run in @runs { run.warmed_up and run.blocks >= wanted.min_blocks })
    and (every a in @runs {
      every b in @runs {
        a.mean is some(x) and b.mean is some(y) and (x - y).abs() <= wanted.tolerance
      }
    })
    and @standard_error is some(error)
    and error <= wanted.max_error
}

// Each run that has ever varied still does in the values that the report averages.
pub spec fn QuantityReport.has_no_frozen_run(self, findings: [Finding]) -> Bool {
  @runs.size == findings.size
    and every i, run in @runs { not is_frozen(findings[i].values(), run.trimmed) }
}

// It hasn't warmed up, or has no error bar, or has too few blocks.
pub spec fn RunReport.is_short(self, wanted: Target) -> Bool {
  not @warmed_up
    or @standard_error is none
    or (@block_size is not none and @blocks < wanted.min_blocks)
}

// It has runs, and nothing is in its way but its error or their spread.
pub spec fn QuantityReport.is_imprecise(self) -> Bool {
  @runs.size > 0
    and @obstacles.size > 0
    and every obstacle in @obstacles { obstacle is :error_too_large | :runs_disagree }
}

// If it misses its target, the report shows a cause that a lead or a run can do something about.
pub spec fn QuantityReport.shows_cause(self) -> Bool {
  wanted = @target else return true
  @settled
    or @obstacles.has(:too_few_runs)
    or (any run in @runs { run.copy_of is not none or run.is_short(wanted) })
    or @is_imprecise()
}

// It's the verdict on all that's stored of its quantity, under the stored target.
pub spec fn QuantityReport.is_faithful(self, state: State, viewer: Viewer) -> Bool {
  identical(@target, viewer.sees(state.targets.row((viewer.project(), @quantity))))
    and @difference is none
    and (not @settled or (@target is some(wanted) and @meets(wanted)))
    and @shows_cause()
    and any findings: List<Finding> {
      are_all_findings(findings, state, viewer, @quantity)
        and @shows(findings)
        and (not @settled or (are_independent(findings) and @has_no_frozen_run(findings)))
    }
}

// ## Making one

pub fn QuantityReport.on(
  state: State,
  viewer: Viewer,
  quantity: Text,
  lists_levels: Bool,
) -> QuantityReport {
  claim if succeeds {
    result.quantity == quantity and result.is_faithful(state, viewer)
  }

  findings = findings_on(state, viewer, quantity)
  originals = originals_of(findings, state, viewer, quantity)
  proof independent_without_copies(findings)
  QuantityReport.of(quantity, findings, originals, viewer.target(state, quantity), lists_levels)
}

// `originals` has, for each finding, the name of the run that it's a copy of.
pub fn QuantityReport.of(
  quantity: Str,
  findings: [Finding],
  originals: [Text?],
  target: Target?,
  lists_levels: Bool,
) -> QuantityReport {
  require originals.size == findings.size

  claim result.quantity == quantity and identical(result.target, target) and result.shows(findings)
  claim every i, run in result.runs { run.copy_of == originals[i] }
  claim result.difference is none

  // Nobody is told "settled" beside numbers that say otherwise.
  claim if result.settled { target is some(wanted) and result.meets(wanted) }
  claim if result.settled { result.has_no_frozen_run(findings) }
  claim result.shows_cause()

  runs = List.filled_by(findings.size, i => RunReport.of(findings[i], originals[i], lists_levels))
  has_copy = runs.any(run => run.copy_of is not none)
  judged = verdict.judge(findings.map(finding => finding.estimate), has_copy, target)
  QuantityReport {
    quantity,
    settled: judged.is_settled(),
    obstacles: judged.obstacles,
    mean: judged.mean,
    standard_error: judged.standard_error,
    spread: judged.spread,
    target,
    runs,
  }
}

fn RunReport.of(finding: Finding, copy_of: Text?, lists_levels: Bool) -> RunReport {
  claim result.shows(finding) and result.copy_of == copy_of

  Estimate { warm_up, mean, levels, plateau } = finding.estimate
  RunReport {
    run: finding.run,
    copy_of,
    abandoned: finding.abandoned,
    trimmed: warm_up.size,
    averaged: finding.surviving - warm_up.size,
    first_step: finding.first_step,
    last_step: finding.last_step,
    warmed_up: warm_up.has_ended,
    mean,
    standard_error: plateau?.standard_error,
    block_size: plateau?.block_size,
    blocks: plateau?.blocks else 0,
    levels: if lists_levels { levels } else { none },
  }
}
