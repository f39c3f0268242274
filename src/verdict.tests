import ./blocking { Level }
import ./signals { noise, plus, true_error }
import ./warm_up { WarmUp }

const target = Target { max_error: 0.5, tolerance: 1.0 }

fn run(mean: F64, standard_error: F64 = 0.25, blocks: Size = 20) -> Estimate {
  Estimate {
    warm_up: WarmUp { size: 0, has_ended: true },
    mean,
    levels: [],
    plateau: Level { block_size: 64, blocks, standard_error },
  }
}

fn obstacles(runs: [Estimate]) -> List<Obstacle> { judge(runs, has_copy: false, target).obstacles }

test "a target that's just met is met" {
  expect judge([run(3.0), run(4.0)], has_copy: false, target)
    == Verdict { mean: 3.5, standard_error: 0.5, spread: 1.0, obstacles: [] }
}

test "the runs' own errors count when their means agree by chance" {
  expect judge([run(3.0, 3.0), run(3.0, 4.0)], has_copy: false, target).standard_error == 2.5
}

test "each obstacle is named" {
  drifting = Estimate { ..run(3.0), warm_up: WarmUp { size: 900, has_ended: false } }
  expect judge([run(3.0), run(3.0)], has_copy: false, none).obstacles == [:no_target]
  expect obstacles([run(3.0)]) == [:too_few_runs]
  expect judge([run(3.0), run(3.0)], has_copy: true, target).obstacles == [:runs_identical]
  expect obstacles([run(3.0), drifting]) == [:warming_up]
  expect obstacles([run(3.0), run(3.0, blocks: 19)]) == [:too_few_blocks]
  expect obstacles([run(3.0), run(3.0, 1.0)]) == [:error_too_large]
  expect obstacles([run(3.0), run(3.0), Estimate.of([], 3)]) == [:too_few_blocks, :error_unknown]
  expect obstacles([]) == [:too_few_runs, :error_unknown]
}

test "runs that are each near the middle can still disagree with each other" {
  expect obstacles([run(3.6), run(3.0), run(4.2)]) == [:runs_disagree]
}

// Each pair is a run's mean and its own error.
test "the combined numbers never flatter the runs" (pairs: List<(i16, u8)>) {
  if pairs.size < 2 { return }
  means = pairs.map(pair => F64(pair.0)).sorted()
  (lowest, highest, count) = (means[0], means[means.size - 1], F64(means.size))
  verdict = judge(pairs.map(((mean, error)) => run(F64(mean), F64(error))), has_copy: false, target)
  expect verdict.mean is some(mean) and lowest <= mean <= highest
  expect verdict.spread == highest - lowest

  // The least that one run's error, or the gap between two, implies if the rest are perfect.
  error = (verdict.standard_error else panic("every run has an error")) * (1.0 + 1e-12)
  expect pairs.all(pair => error >= F64(pair.1) / count)
  expect error >= (highest - lowest) / (2.0 * count * (count - 1.0)).sqrt()
}

const lax = Target { max_error: 1e9, tolerance: 1e9, min_runs: 1 }

// Judges 100 runs whose true mean is 0. Returns how many settled, and how many of those were within
// two standard errors of the truth.
fn settled_and_covered(size: Size, correlation: F64, trend: fn(F64) -> F64) -> (Int, Int) {
  var settled = 0, covered = 0
  for seed in 0..100 {
    verdict = judge(
      [Estimate.of(plus(noise(u64(seed), size, correlation), trend), 1)],
      has_copy: false,
      lax,
    )
    if not verdict.is_settled() { continue }
    settled += 1
    if verdict.mean is some(mean)
        and verdict.standard_error is some(error)
        and mean.abs() <= 2.0 * error {
      covered += 1
    }
  }

  (settled, covered)
}

test "long runs settle, and their error bars cover the truth" {
  (settled, covered) =
    settled_and_covered(10_000, each(0.0, 0.9), time => 10.0 * (-time / 100.0).exp())
  expect settled >= 95 and covered * 10 >= settled * 9
}

test "a start that fades slowly into the noise leaves no bias" {
  (settled, covered) = settled_and_covered(20_000, 0.0, time => 3.0 * (-time / 1_600.0).exp())
  expect settled >= 95 and covered * 10 >= settled * 9
}

test "short or drifting runs don't settle, even for a lax target" {
  expect settled_and_covered(1_000, 0.99, _ => 0.0).0 == 0
  expect settled_and_covered(4_000, 0.5, time => time / 1_000.0).0 == 0
  expect settled_and_covered(20_000, 0.0, time => time / 40_000.0).0 == 0
}

test "the error bar of several runs together covers the truth, and isn't needlessly wide" {
  var covered = 0, errors = 0.0
  for trial in 0..100 {
    runs = List.filled_by(4, i => Estimate.of(noise(u64(4 * trial + i), 4_000, 0.5), 4))
    Verdict { mean, standard_error, .. } = judge(runs, has_copy: false, lax)
    error = standard_error else panic("the runs are long enough")
    if mean is some(found) and found.abs() <= 2.0 * error { covered += 1 }
    errors += error
  }

  expect covered >= 90
  expect 0.9 < errors / 100.0 / true_error(4 * 4_000, 0.5) < 1.4
}

test "the largest and smallest values give finite answers" {
  scale = each(1e99, 1e-300)
  verdict = judge(
    [1, 2].map(seed => Estimate.of(noise(u64(seed), 2_000, 0.5).map(value => value * scale), 2)),
    has_copy: false,
    lax,
  )
  expect verdict.standard_error is some(error) and 0.0 <= error < scale
}
