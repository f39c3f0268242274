// Forecasts, from a quantity's report, how much further each of its runs has to go.
import json { Json }
import ./quantity_report { QuantityReport, RunReport }
import ./timeline { Step }
import ./verdict { Target }

// `step` is where the need should be met, and `next_step` is where the run's next value should
// fall. A run with no gap between its values has neither.
pub data Need { quantity: Text, step: Step?, next_step: Int? = none }
pub Need is Json { skip next_step }

// Returns what each of the report's runs needs, in their order.
pub fn needs_in(part: QuantityReport, target: Target) -> List<Need?> {
  claim result.size == part.runs.size
  claim if part.is_imprecise() or any run in part.runs { run.is_short(target) } {
    any need in result { need is not none }
  }

  shortfalls = part.runs.map(run => own_shortfall(run, part, target))
  is_shared = shortfalls.all(it => it is none) and lacks_only_precision(part)
  List.filled_by(part.runs.size, i => {
    run = part.runs[i]
    values = if is_shared { shared_shortfall(run, part, target) } else { try shortfalls[i] }
    Need.of(part.quantity, run, values)
  })
}

// Returns how many more values the run's own figures call for, if any do. That's a float, since a
// strict target can call for more than an Int holds.
fn own_shortfall(run: RunReport, part: QuantityReport, target: Target) -> F64? {
  claim if run.is_short(target) { result is not none }

  var shortfalls = List<F64>()
  if not run.warmed_up or run.standard_error is none {
    shortfalls.push(F64(run.trimmed + run.averaged))
  }

  if run.block_size is some(block_size) and run.blocks < target.min_blocks {
    shortfalls.push(F64(target.min_blocks) * F64(block_size) - F64(run.averaged))
  }

  if run.standard_error is some(error)
      and part.obstacles.any(it => it is :error_too_large | :error_unknown) {
    share = target.max_error * F64(max(part.runs.size, target.min_runs)).sqrt()
    ratio = error / share
    if ratio > 1.0 { shortfalls.push(values_to_shrink(run, ratio)) }
  }

  shortfalls.max()
}

fn lacks_only_precision(part: QuantityReport) -> Bool {
  not part.obstacles.is_empty()
    and part.obstacles.all(it => it is :error_too_large | :runs_disagree)
}

// When the runs scatter more than their own errors allow, none can be blamed, so all of them go on.
fn shared_shortfall(run: RunReport, part: QuantityReport, target: Target) -> F64 {
  error = part.standard_error else panic("a quantity with no error has `error_unknown`")
  ratio = error / target.max_error
  values_to_shrink(
    run,
    if part.spread is some(spread) { max(ratio, spread / target.tolerance) } else { ratio },
  )
}

// An error falls as the square root of the number of values.
fn values_to_shrink(run: RunReport, ratio: F64) -> F64 { F64(run.averaged) * (ratio * ratio - 1.0) }

fn Need.of(quantity: Str, run: RunReport, shortfall: F64) -> Need {
  if run.averaged < 2 { return Need { quantity, step: none } }
  (some(first), some(last)) = (run.first_step, run.last_step) else panic("it has averaged values")
  gap = (last - first).ceil_div(run.averaged - 1)

  // A gap is at least 1, so any more values than this would end at the largest step too.
  values = max(shortfall.ceil().to_int_clamped(0, timeline.max_step), run.averaged.ceil_div(10))
  step = min(i128(last) + i128(values) * i128(gap), i128(timeline.max_step))
  Need { quantity, step: Int(step), next_step: last + gap }
}
