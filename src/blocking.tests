import ./signals { noise, plus, true_error }

fn plateau_in(values: [F64]) -> Level {
  plateau_of(levels_of(values), allowance: 0.0) else panic("no plateau")
}

// The claims on estimates and verdicts all rest on these two functions.
test "the mean and its error agree with exact arithmetic" (numbers: List<i16>, offset: i32) {
  if numbers.size < 2 { return }
  values = numbers.map(number => F64(Int(number) + offset))
  count = numbers.size
  sum = numbers.sum(number => Int(number))
  squares = numbers.sum(number => Int(number) * number)
  expect (mean_of(values) - F64(offset) - F64(sum) / F64(count)).abs() <= 1e-6

  exact = (F64(count * squares - sum * sum) / F64(count * count * (count - 1))).sqrt()
  expect (standard_error_of(values) - exact).abs() <= 1e-9 * exact
}

test "blocks double, and leave out the oldest value" {
  expect levels_of([100.0, 0.0, 0.0, 0.0, 0.0, 0.0, 0.0, 8.0, 8.0]).last()
    == Level { block_size: 2, blocks: 4, standard_error: 2.0 }
  expect levels_of([1.0, 2.0, 3.0]).is_empty()
}

test "each level agrees with blocks that are cut directly" (numbers: List<i8>) {
  values = numbers.map(number => F64(number))
  for level in levels_of(values) {
    blocks = values.last_items(level.blocks * level.block_size).chunks(level.block_size)
    means = blocks.map(block => block.sum() / F64(block.size))
    count = F64(means.size)
    center = means.sum() / count
    variance = means.sum(mean => (mean - center).powi(2)) / (count - 1.0)
    expect (level.standard_error - (variance / count).sqrt()).abs() < 1e-9
  }
}

test "the plateau is near the true error, however much neighbors resemble each other" {
  correlation = each(0.0, 0.5, 0.9, 0.98)
  plateau = plateau_in(noise(each(1, 2, 3), 65_536, correlation))
  expect 0.75 < plateau.standard_error / true_error(65_536, correlation) < 1.25
}

test "a series that's shorter than its memory has no plateau" {
  expect plateau_of(levels_of(noise(each(1, 2, 3), 1_000, 0.999)), allowance: 0.0) is none
}

test "a slow motion under fast noise leaves few blocks" {
  values = plus(noise(each(1, 2, 3), 16_384, 0.0), time => 0.15 * (time / 2_000.0).sin())
  expect plateau_in(values).blocks < 20
}

test "equal values have no error, and a large offset costs no accuracy" {
  expect plateau_in(List.filled(1_000, 0.1))
    == Level { block_size: 16, blocks: 62, standard_error: 0.0 }

  values = noise(1, 4_096, 0.5)
  shifted = plateau_in(plus(values, _ => -1e9))
  expect (shifted.standard_error / plateau_in(values).standard_error - 1.0).abs() < 1e-4
}

test "blocks outlast the correlation just past the published bound" {
  // The variance has grown fourfold, so 32³ is 2Ng² at N = 1,024.
  level = Level { block_size: 32, blocks: 31, standard_error: 2.0 }
  expect level.outlasts_correlation(Level { block_size: 1, blocks: 1_023, standard_error: 1.0 })
  expect not level.outlasts_correlation(Level { block_size: 1, blocks: 1_024, standard_error: 1.0 })
}
