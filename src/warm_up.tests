import ./signals { noise, plus }

test "a start that decays is trimmed" {
  values = plus(noise(each(1, 2, 3), 4_000, 0.5), time => 20.0 * (-time / 100.0).exp())
  warm_up = find_warm_up(values, allowance: 0.0)
  expect warm_up.has_ended and 450 <= warm_up.size <= 1_000
}

test "a series that starts settled loses little" {
  expect find_warm_up(noise(each(1, 2, 3), 4_000, 0.5), allowance: 0.0).size < 200
  expect find_warm_up(List.filled(100, 0.1), allowance: 0.0) == WarmUp { size: 0, has_ended: true }
  expect find_warm_up([-50.2, -50.6], allowance: 0.0).size == 0
  expect find_warm_up([], allowance: 0.0) == WarmUp { size: 0, has_ended: true }
}

test "a drift, or a start that takes most of the series, hasn't ended" {
  values = noise(each(1, 2, 3), 4_000, 0.5)
  expect not find_warm_up(plus(values, time => time / 200.0), allowance: 0.0).has_ended
  expect not find_warm_up(
    plus(values, time => if time < 2_500.0 { 5.0 } else { 0.0 }),
    allowance: 0.0,
  ).has_ended
}

fn plain_score(tail: [F64]) -> F64 {
  size = F64(tail.size)
  mean = tail.sum() / size
  tail.sum(value => (value - mean).powi(2)) / size / size
}

test "no other cut leaves a smaller error" (numbers: List<i8>) {
  if numbers.is_empty() { return }
  values = numbers.map(number => F64(number))
  chosen = plain_score(values[steadiest_cut(values)..])
  for cut in 0..min(values.size * 3 / 4 + 1, values.size - 1) {
    expect chosen <= plain_score(values[cut..]) + 1e-9
  }
}

test "a slope is a drift from three standard errors on, whichever way it goes" {
  // This noise has no slope of its own, and gives a fitted one a standard error of 0.0409.
  values = List.filled_by(20, i => if i % 4 is 0 | 3 { 1.0 } else { -1.0 })
  sign = each(1.0, -1.0)
  expect not has_trend(plus(values, time => sign * 0.122 * time), allowance: 0.0)
  expect has_trend(plus(values, time => sign * 0.123 * time), allowance: 0.0)
}

test "a series that ends up constant has only warmed up if it always was" (
  offsets: List<u8>,
  last: i8,
) {
  // The offsets can't cancel out, and the rest is long enough for all of them to be trimmed.
  sign = each(1.0, -1.0)
  start = offsets.map(offset => F64(last) + sign * F64(offset))
  values = start + List.filled(200 + 10 * start.size, F64(last))
  expect find_warm_up(values, allowance: 0.0).has_ended == offsets.all(offset => offset == 0)
}

test "0 and -0 are the same value" {
  zeros = List.filled_by(2_000, i => if i % 3 == 0 { -0.0 } else { 0.0 })
  expect find_warm_up(zeros, allowance: 0.0) == WarmUp { size: 0, has_ended: true }
  expect find_warm_up([1.0] + zeros, allowance: 0.0) == WarmUp { size: 22, has_ended: false }
}
