// Made-up series whose true mean and error are known.
import random

// Noise with mean 0 and variance 1, in which each value has this correlation with the one before.
pub fn noise(seed: u64, size: Size, correlation: F64) -> List<F64> {
  var rng = random.new(seed), values = List<F64>()
  var value = rng.normal()
  for _ in 0..size {
    values.push(value)
    value = correlation * value + (1.0 - correlation * correlation).sqrt() * rng.normal()
  }

  values
}

// The standard error of the mean of that noise, if it's much longer than its memory.
pub fn true_error(size: Size, correlation: F64) -> F64 {
  ((1.0 + correlation) / (1.0 - correlation) / F64(size)).sqrt()
}

pub fn plus(values: [F64], trend: fn(F64) -> F64) -> List<F64> {
  List.filled_by(values.size, i => values[i] + trend(F64(i)))
}
