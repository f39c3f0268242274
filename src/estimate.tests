import ./signals { noise }

test "one or two runs are judged with no allowance, and more with an ever larger one" {
  expect allowance_for(1) == 0.0 and allowance_for(2) == 0.0
  for run_count in 2..500 {
    expect allowance_for(run_count) < allowance_for(run_count + 1)
  }
}

test "the number of runs never changes what's trimmed or averaged" (seed: u64) {
  values = noise(seed, 1_000, 0.5)
  (alone, among_many) = (Estimate.of(values, 1), Estimate.of(values, 25))
  expect alone.warm_up.size == among_many.warm_up.size and alone.mean == among_many.mean
}
