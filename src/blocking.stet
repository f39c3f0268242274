// Estimates the error of a mean whose neighboring values resemble each other, by averaging ever
// larger blocks of them (Flyvbjerg and Petersen, 1989). The estimate grows until the blocks are
// long enough to be independent, and then levels off.
import json { Json }
import math

// With fewer blocks than this, an estimate is mostly noise.
const fewest_blocks = 4

// How many of its own standard deviations an estimate has to rise by to count as still growing.
const significant_rise = 2.5

pub data Level is Json { block_size: Size, blocks: Size, standard_error: F64 }

// It sums differences from the first value, so the mean of equal values is exactly that value.
pub fn mean_of(values: [F64]) -> F64 {
  require not values.is_empty()

  first = values[0]
  first + math.sum_of(values, value => value - first) / F64(values.size)
}

// The standard error of the mean of independent values.
pub fn standard_error_of(values: [F64]) -> F64 {
  require values.size >= 2

  mean = mean_of(values)
  squares = math.sum_of(values, value => (value - mean) * (value - mean))
  (squares / F64(values.size - 1) / F64(values.size)).sqrt()
}

// The means of blocks of 2^doublings values. The blocks end with the latest value.
pub spec fn block_means(values: [F64], doublings: Int) -> [F64] {
  if doublings <= 0 { return values }
  halves = block_means(values, doublings - 1)
  skipped = halves.size % 2
  range_list(0, halves.size / 2)
    .map(i => (halves[skipped + 2 * i] + halves[skipped + 2 * i + 1]) / 2.0)
}

// Returns the estimates from blocks of 1, 2, 4 and more values.
pub fn levels_of(values: [F64]) -> List<Level> {
  claim every level in result {
    level.block_size >= 1 and level.blocks == values.size / level.block_size
  }

  // Each level has the error of its own blocks, and none is left out.
  claim every i, level in result {
    level.block_size == 1 << i
      and level.blocks >= fewest_blocks
      and block_means(values, i).size == level.blocks
      and identical(level.standard_error, standard_error_of(block_means(values, i)))
  }

  claim values.size / (1 << result.size) < fewest_blocks

  var levels = List<Level>(), means = copy values, block_size = 1
  while means.size >= fewest_blocks {
    invariant block_size >= 1 and means.size == values.size / block_size
    invariant block_size == 1 << levels.size and identical(means, block_means(values, levels.size))

    levels.push(Level { block_size, blocks: means.size, standard_error: standard_error_of(means) })

    // An odd one out is the oldest, so that the latest values are always in a block.
    skipped = means.size % 2
    means = List.filled_by(
      means.size / 2,
      i => (means[skipped + 2 * i] + means[skipped + 2 * i + 1]) / 2.0,
    )
    block_size *= 2
  }

  levels
}

// Returns the first level whose blocks are independent, or none if the series is too short to have
// one. An estimate has to rise by `allowance` more standard deviations than usual to be growing.
pub fn plateau_of(levels: [Level], allowance: F64) -> Level? {
  claim if result is some(plateau) {
    any level in levels { identical(level, plateau) }
  }

  for at, level in levels {
    is_growing = levels[at + 1..].any(later => later.is_clearly_above(level, allowance))
    if level.outlasts_correlation(levels[0]) and not is_growing { return level }
  }

  none
}

// The test of Lee and others (2011), which is that B³ > 2Ng² for N values in blocks of B, where
// blocking has multiplied the variance by g.
fn Level.outlasts_correlation(self, unblocked: Level) -> Bool {
  growth = if @standard_error > unblocked.standard_error {
    (@standard_error / unblocked.standard_error).powi(2)
  } else {
    1.0
  }

  F64(@block_size).powi(3) > 2.0 * F64(unblocked.blocks) * growth * growth
}

// A slow motion under fast noise passes that test too early, and only shows in larger blocks.
fn Level.is_clearly_above(self, earlier: Level, allowance: F64) -> Bool {
  relative_noise = 1.0 / (2.0 * F64(@blocks - 1)).sqrt()
  @standard_error > earlier.standard_error * (1.0 + (significant_rise + allowance) * relative_noise)
}
