// Finds the unsettled beginning of a series.
import ./blocking

// The search runs on the means of this many batches. In single values, noise would hide a
// bias that's still large enough to spoil the mean of them all.
const batch_count = 128

// A slope through this many batches is a drift if it's over this many standard errors, which
// chance alone gives in under 1% of settled series.
const trend_batch_count = 20
const significant_slope = 3.0

// `size` counts the values to trim. It hasn't ended if that's more than half of them, if the rest
// still drift, or if the series has varied and the rest don't.
pub data WarmUp { size: Size, has_ended: Bool }

spec fn varies(values: [F64]) -> Bool {
  any a in values {
    any b in values { a != b }
  }
}

// The series has varied, but is constant once this many values are trimmed.
pub spec fn is_frozen(values: [F64], trimmed: Int) -> Bool {
  varies(values) and not varies(values[trimmed..])
}

// A drift has to be `allowance` more standard errors than usual. That doesn't change the trim.
pub fn find_warm_up(values: [F64], allowance: F64) -> WarmUp {
  claim values.is_empty() or result.size < values.size
  claim if result.has_ended { 2 * result.size <= values.size }
  claim if result.has_ended { not is_frozen(values, result.size) }

  means = batch_means(values, min(batch_count, values.size))
  cut = if means.is_empty() { 0 } else { steadiest_cut(means) * values.size / means.size }

  // The cut comes where the bias sinks into the batches' noise, and the last of it lies beyond.
  size = cut + min(cut / 2, (values.size - cut) / 8)
  kept = values[size..]

  // A run that broke, or left a state that it seldom visits, looks like one with a perfect warm-up.
  has_frozen = is_constant(kept) and not is_constant(values)
  WarmUp {
    size,
    has_ended: 2 * size <= values.size and not has_frozen and not has_trend(kept, allowance),
  }
}

fn is_constant(values: [F64]) -> Bool { values.all(value => value == values[0]) }

fn batch_means(values: [F64], count: Size) -> List<F64> {
  require count <= values.size

  List.filled_by(
    count,
    i => blocking.mean_of(values[values.size * i / count..values.size * (i + 1) / count]),
  )
}

// The marginal standard error rule (White, 1997), which cuts where the rest would have the smallest
// standard error if its values were independent.
fn steadiest_cut(values: [F64]) -> Size {
  // A cut past the middle is what shows a drift. One near the end isn't tried, since a few
  // neighboring values look steady by chance.
  latest_cut = min(values.size * 3 / 4, values.size - 2)

  // Welford's method, from the end back, gives the spread of every tail in one pass.
  var mean = 0.0, squares = 0.0, best_cut = 0, best_score = F64.infinity()
  for cut, value in reverse values {
    count = F64(values.size - cut)
    deviation = value - mean
    mean += deviation / count
    squares += deviation * (value - mean)
    score = squares / (count * count)
    if cut <= latest_cut and score <= best_score {
      best_cut = cut
      best_score = score
    }
  }

  best_cut
}

// Fits a line by least squares. Trimming alone would shorten a gentle drift until it looked flat.
fn has_trend(values: [F64], allowance: F64) -> Bool {
  if values.size < trend_batch_count { return false }
  means = batch_means(values, trend_batch_count)
  center = blocking.mean_of(means)
  var time_squares = 0.0, value_squares = 0.0, products = 0.0
  for i, mean in means {
    time = F64(i) - F64(trend_batch_count - 1) / 2.0
    time_squares += time * time
    value_squares += (mean - center) * (mean - center)
    products += time * (mean - center)
  }

  explained = products * products / time_squares
  noise = (value_squares - explained) / F64(trend_batch_count - 2)
  threshold = significant_slope + allowance
  explained > threshold * threshold * noise
}
