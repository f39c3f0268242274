// Finds the unsettled beginning of a series, by the marginal standard error rule (White, 1997). It
// cuts where the rest would have the smallest standard error if its values were independent.

// `size` counts the values to trim. It hasn't ended if that's more than half of them.
pub data WarmUp { size: Size, has_ended: Bool }

pub fn find_warm_up(values: [F64]) -> WarmUp {
  claim values.is_empty() or result.size < values.size
  claim result.has_ended == (2 * result.size <= values.size)

  // A cut past the middle is what shows a drift. One near the end isn't tried, since a few
  // neighboring values look steady by chance.
  latest_cut = values.size * 3 / 4

  // Welford's method, from the end back, gives the spread of every tail in one pass.
  var mean = 0.0, squares = 0.0, best_cut = 0, best_score = F64.infinity()
  for cut, value in reverse values {
    count = F64(values.size - cut)
    deviation = value - mean
    mean += deviation / count
    squares += deviation * (value - mean)
    score = squares / (count * count)
    if cut <= latest_cut and score <= best_score {
      best_cut = cut
      best_score = score
    }
  }

  WarmUp { size: best_cut, has_ended: 2 * best_cut <= values.size }
}
