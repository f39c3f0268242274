// What one run says about one quantity.
import ./blocking { Level }
import ./warm_up { WarmUp, find_warm_up, is_frozen }

// All but `warm_up` describe the values that are left after it. Only an empty series has no mean.
pub data Estimate { warm_up: WarmUp, mean: F64?, levels: List<Level>, plateau: Level? }

// One false alarm in any run holds up its quantity, so the more runs there are, the more standard
// errors a drift or a growing error has to reach. Returns how many more. The chance of so large a
// fluke falls about as e^(-x²), and the factor was measured to leave a quantity about one false
// alarm in 300.
fn allowance_for(run_count: Size) -> F64 {
  if run_count <= 2 { 0.0 } else { 1.2 * (F64(run_count) / 2.0).ln().sqrt() }
}

// `run_count` is how many runs count for the quantity, including this one.
pub fn Estimate.of(values: [F64], run_count: Size) -> Estimate {
  claim (result.mean is none) == values.is_empty()
  claim if result.mean is some(mean) {
    identical(mean, blocking.mean_of(values[result.warm_up.size..]))
  }

  claim if result.warm_up.has_ended { not is_frozen(values, result.warm_up.size) }

  // The blocks that it counts really fit in what's left.
  claim if result.plateau is some(plateau) {
    plateau.block_size >= 1
      and plateau.blocks == (values.size - result.warm_up.size) / plateau.block_size
  }

  // Its error bar is that of one size of block, over the same values as its mean.
  claim identical(result.levels, blocking.levels_of(values[result.warm_up.size..]))
  claim if result.plateau is some(plateau) {
    any level in result.levels { identical(level, plateau) }
  }

  allowance = allowance_for(run_count)
  warm_up = find_warm_up(values, allowance)
  kept = values[warm_up.size..]
  levels = blocking.levels_of(kept)
  mean = if kept.is_empty() { none } else { some(blocking.mean_of(kept)) }
  Estimate { warm_up, mean, plateau: blocking.plateau_of(levels, allowance), levels }
}
