// What one run says about one quantity.
import ./blocking { Level }
import ./warm_up { WarmUp, find_warm_up }

// All but `warm_up` describe the values that are left after it. Only an empty series has no mean.
pub data Estimate { warm_up: WarmUp, mean: F64?, levels: List<Level>, plateau: Level? }

pub fn Estimate.of(values: [F64]) -> Estimate {
  claim (result.mean is none) == values.is_empty()
  claim if result.mean is some(mean) {
    identical(mean, blocking.mean_of(values[result.warm_up.size..]))
  }

  // The blocks that it counts really fit in what's left.
  claim if result.plateau is some(plateau) {
    plateau.block_size >= 1
      and plateau.blocks == (values.size - result.warm_up.size) / plateau.block_size
  }

  // Its error bar is that of one size of block, over the same values as its mean.
  claim identical(result.levels, blocking.levels_of(values[result.warm_up.size..]))
  claim if result.plateau is some(plateau) {
    any level in result.levels { identical(level, plateau) }
  }

  warm_up = find_warm_up(values)
  kept = values[warm_up.size..]
  levels = blocking.levels_of(kept)
  mean = if kept.is_empty() { none } else { some(blocking.mean_of(kept)) }
  Estimate { warm_up, mean, plateau: blocking.plateau_of(levels), levels }
}
