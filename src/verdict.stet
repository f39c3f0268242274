// Combines independent runs, and decides whether a quantity has settled.
import json { Json }
import ./blocking
import ./estimate { Estimate }

// The lower limit keeps a target far above any error that's small enough to underflow.
pub type Margin = F64 where 1e-100 <= it <= 1e100, "must be between 1e-100 and 1e100"
pub type BlockCount = Int where it >= 8, "must be at least 8"
pub type RunCount = Int where it >= 1, "must be at least 1"

// `max_error` limits the standard error of the combined mean, and `tolerance` the difference
// between any two runs' means. Both are in the quantity's own unit.
pub data Target is Json {
  max_error: Margin,
  tolerance: Margin,
  min_blocks: BlockCount = 20,
  min_runs: RunCount = 2,
}

pub type Obstacle =
  | no_target
  | too_few_runs
  | runs_identical
  | warming_up
  | too_few_blocks
  | runs_disagree
  | error_unknown
  | error_too_large

pub Obstacle is Json

// `spread` is the difference between the highest and lowest of the runs' means.
pub data Verdict { mean: F64?, standard_error: F64?, spread: F64?, obstacles: List<Obstacle> }

pub fn Verdict.is_settled(self) -> Bool { @obstacles.is_empty() }

spec fn has_blocks(run: Estimate, wanted: Int) -> Bool {
  run.plateau is some(plateau) and plateau.blocks >= wanted
}

spec fn agree(a: Estimate, b: Estimate, tolerance: F64) -> Bool {
  a.mean is not some(x) or b.mean is not some(y) or (x - y).abs() <= tolerance
}

spec fn squared_errors(runs: [Estimate]) -> F64 {
  last = runs.last() else return 0.0
  error = last.plateau?.standard_error else 0.0
  squared_errors(runs[..runs.size - 1]) + error * error
}

// The standard error of the mean of independent runs, from their own errors alone.
spec fn own_error(runs: [Estimate]) -> F64 { squared_errors(runs).sqrt() / F64(runs.size) }

spec fn is_combined_error(error: F64?, runs: [Estimate], means: [F64]) -> Bool {
  if runs.is_empty() or any run in runs { run.plateau is none } { return error is none }
  own = own_error(runs)
  identical(
    error,
    some(if means.size < 2 { own } else { max(own, blocking.standard_error_of(means)) }),
  )
}

spec fn is_spread(spread: F64?, means: [F64]) -> Bool {
  gap = spread else return means.size < 2
  means.size >= 2
    and ((any mean in means { mean.is_nan() }) or any high in means {
      any low in means {
        identical(gap, high - low) and every mean in means { low <= mean <= high }
      }
    })
}

pub fn judge(runs: [Estimate], has_copy: Bool, target: Target?) -> Verdict {
  claim result.is_settled()
    == (target is some(wanted)
      and runs.size >= wanted.min_runs
      and not has_copy
      and (every run in runs { run.warm_up.has_ended and has_blocks(run, wanted.min_blocks) })
      and (every a in runs {
        every b in runs { agree(a, b, wanted.tolerance) }
      })
      and result.standard_error is some(error)
      and error <= wanted.max_error)

  // No target, however lax, lets a quantity settle on no data or on a handful of blocks.
  claim if result.is_settled() {
    runs.size > 0 and every run in runs { has_blocks(run, 8) }
  }

  // Apart from these, only too large an error or too wide a spread is ever named.
  claim if target is some(wanted) {
    if runs.size < wanted.min_runs {
      result.obstacles.has(:too_few_runs)
    } else {
      has_copy
        or (any run in runs {
          not run.warm_up.has_ended or not has_blocks(run, wanted.min_blocks)
        })
        or every obstacle in result.obstacles { obstacle is :error_too_large | :runs_disagree }
    }
  }

  // The mean gives each run that has one the same weight.
  spec run_means = runs.filter_map(run => run.mean)
  claim (result.mean is none) == every run in runs { run.mean is none }
  claim if result.mean is some(mean) { identical(mean, blocking.mean_of(run_means)) }

  claim is_combined_error(result.standard_error, runs, run_means)
  claim is_spread(result.spread, run_means)

  // Small errors of their own can't excuse runs that scatter, nor chance agreement large errors.
  claim if result.is_settled() and target is some(wanted) {
    own_error(runs) <= wanted.max_error
      and (run_means.size < 2 or blocking.standard_error_of(run_means) <= wanted.max_error)
      and (result.spread is not some(spread) or spread <= wanted.tolerance)
  }

  means = runs.filter_map(run => run.mean)
  standard_error = combined_error(runs, means)
  var obstacles = List<Obstacle>()
  if has_copy { obstacles.push(:runs_identical) }
  if runs.any(run => not run.warm_up.has_ended) { obstacles.push(:warming_up) }
  if target is some(wanted) {
    if runs.size < wanted.min_runs { obstacles.push(:too_few_runs) }
    if not runs.all(run => run.plateau is some(plateau) and plateau.blocks >= wanted.min_blocks) {
      obstacles.push(:too_few_blocks)
    }

    if not means.all(a => means.all(b => (a - b).abs() <= wanted.tolerance)) {
      obstacles.push(:runs_disagree)
    }

    if not (standard_error is some(error) and error <= wanted.max_error) {
      obstacles.push(if standard_error is none { :error_unknown } else { :error_too_large })
    }
  } else {
    obstacles.push(:no_target)
  }

  // Runs count equally. Weighting them by their errors would favor one that's stuck in one state.
  mean = if means.is_empty() { none } else { some(blocking.mean_of(means)) }
  Verdict { mean, standard_error, spread: spread_of(means), obstacles }
}

// Returns the larger of what the runs' own errors imply and what their scatter shows, or none
// unless every run has an error of its own.
fn combined_error(runs: [Estimate], means: [F64]) -> F64? {
  claim is_combined_error(result, runs, means)

  if runs.is_empty() { return none }
  var squares = 0.0
  for done, run in runs {
    invariant identical(squares, squared_errors(runs[..done]))

    error = (try run.plateau).standard_error
    squares += error * error
  }

  within_runs = squares.sqrt() / F64(runs.size)
  if means.size < 2 { within_runs } else { max(within_runs, blocking.standard_error_of(means)) }
}

fn spread_of(means: [F64]) -> F64? {
  claim is_spread(result, means)

  if means.size < 2 { return none }
  (try means.max()) - (try means.min())
}
