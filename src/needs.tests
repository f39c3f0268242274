import ./verdict { Obstacle }

const target = Target { max_error: 1.0, tolerance: 4.0 }

// 1,000 averaged values, up to step 10,990 with a gap of 10, that leave nothing to be desired.
const fine = RunReport {
  run: "r",
  copy_of: none,
  abandoned: 50,
  trimmed: 100,
  averaged: 1_000,
  first_step: 1_000,
  last_step: 10_990,
  warmed_up: true,
  mean: 0.0,
  standard_error: 0.5,
  block_size: 32,
  blocks: 31,
  levels: none,
}

fn part_with(take runs: List<RunReport>, take obstacles: List<Obstacle>) -> QuantityReport {
  QuantityReport {
    quantity: "e",
    settled: obstacles.is_empty(),
    obstacles,
    mean: 0.0,
    standard_error: 0.5,
    spread: 1.0,
    target,
    runs,
  }
}

// Returns how many more values each run needs, if they all end as `fine` does.
fn values_in(part: QuantityReport, wanted: Target = target) -> List<Int?> {
  needs_in(part, wanted).map(need => ((try need?.step) - 10_990) / 10)
}

test "a settled quantity needs nothing" {
  expect needs_in(part_with([fine, fine], []), target) == [none, none]
}

test "a run that hasn't warmed up, or has no error bar, doubles" {
  drifting = RunReport { ..fine, warmed_up: false }
  unmeasured = RunReport { ..fine, standard_error: none, block_size: none, blocks: 0 }
  obstacles: List<Obstacle> = [:warming_up, :too_few_blocks, :error_unknown]
  expect values_in(part_with([drifting, fine, unmeasured], obstacles)) == [1_100, none, 1_100]
}

test "a run with too few blocks fills them, and adds at least a tenth" {
  part = part_with([fine], [:too_few_blocks])
  expect values_in(part, Target { ..target, min_blocks: 31 }) == [none]
  expect values_in(part, Target { ..target, min_blocks: 32 }) == [100]
  expect values_in(part, Target { ..target, min_blocks: 50 }) == [600]
}

test "only a run whose error is over its share has to shrink it" {
  runs = [1.0, 2.0, 3.0, 4.001].map(error => RunReport { ..fine, standard_error: error })
  part = part_with(runs, [each(Obstacle.error_too_large, :error_unknown)])
  expect values_in(part) == [none, none, 1_250, 3_003]

  // The runs that are still to come will take their shares too.
  expect values_in(part, Target { ..target, min_runs: 9 }) == [none, none, none, 779]

  // The others make up for it.
  expect values_in(part_with(runs, [])) == [none, none, none, none]
}

test "the largest need applies" {
  run = RunReport { ..fine, warmed_up: false, standard_error: 4.0 }
  part = part_with([run], [:warming_up, :too_few_blocks, :error_too_large])
  lone = Target { ..target, min_runs: 1 }
  expect values_in(part, lone) == [15_000]
  expect values_in(part, Target { ..lone, min_blocks: 1_000 }) == [31_000]
  expect values_in(part, Target { ..lone, max_error: 3.0 }) == [1_100]
}

test "runs that scatter all go on, unless something else is in the way" {
  part = QuantityReport { ..part_with([fine, fine], [:runs_disagree]), spread: 8.0 }
  expect values_in(part) == [3_000, 3_000]

  both = QuantityReport {
    ..part,
    standard_error: 3.0,
    obstacles: [:runs_disagree, :error_too_large],
  }

  expect values_in(both) == [8_000, 8_000]
  expect values_in(QuantityReport {
    ..both,
    runs: [fine, RunReport { ..fine, standard_error: 1.42 }],
  }) == [none, 100]

  other = each(Obstacle.too_few_runs, :runs_identical)
  expect values_in(QuantityReport { ..part, obstacles: [other, :runs_disagree] }) == [none, none]
}

test "an uneven gap is rounded up" {
  expect Need.of("e", RunReport { ..fine, first_step: 999 }, 200.0)
    == Need { quantity: "e", step: 13_190, next_step: 11_001 }
}

test "a run with under two values has a need, but no step" {
  run = RunReport {
    ..fine,
    trimmed: 0,
    averaged: each(0, 1),
    standard_error: none,
    block_size: none,
  }

  expect needs_in(part_with([run], [:too_few_blocks, :error_unknown]), target)
    == [Need { quantity: "e", step: none }]
}

test "no target, however strict, calls for more than the largest step" {
  run = RunReport { ..fine, last_step: each(10_990, timeline.max_step), standard_error: 1e100 }
  strict = each(
    Target { ..target, max_error: 1e-100 },
    Target { ..target, max_error: 1e100, min_blocks: Int.max_value() },
  )

  expect needs_in(part_with([run], [:error_too_large]), strict)[0]?.step == timeline.max_step
}
