// How often reports call made-up runs settled. README.md gives these rates from more draws.
import ./signals { noise, plus }
import ./timeline { Measurement, Timeline }

const run_size = 20_000
const target = Target { max_error: 0.2, tolerance: 1.0 }

fn steady(seed: u64) -> List<F64> { noise(seed, run_size, 0.0) }

// Reports on one quantity, whose runs each have a seed that no other draw of as many runs shares.
fn report_on(draw: Int, run_count: Size, values_of: fn(Int, u64) -> List<F64>) -> QuantityReport {
  findings = List.filled_by(run_count, run => {
    values = values_of(run, u64((draw * run_count + run) * 1_000 + run_count))
    stored =
      List.filled_by(values.size, step => Measurement { attempt: 0, step, value: values[step] })
    Finding.of("r{run}", Timeline {}, stored, run_count)
  })

  QuantityReport.of("energy", findings, List.filled(run_count, none), target, lists_levels: false)
}

fn count_of(draws: Size, holds: fn(Int) -> Bool) -> Int {
  List.filled_by(draws, holds).count(it => it)
}

test "steady runs settle 95 times in 100, however many there are" {
  set_time_limit(10m)
  run_count = each(2, 3, 4, 5, 10, 17, 25)
  draws = 2_500 / run_count
  settled = count_of(draws, draw => report_on(draw, run_count, (_, seed) => steady(seed)).settled)
  expect settled * 100 >= draws * 95
}

test "a project with 10 steady runs of 20 quantities settles 80 times in 100" {
  set_time_limit(10m)
  settled = count_of(50, project => {
    count_of(20, i => report_on(20 * project + i, 10, (_, seed) => steady(seed)).settled) == 20
  })

  expect settled >= 40
}

test "a drift in one run of ten is caught 99 times in 100" {
  set_time_limit(10m)
  caught = count_of(300, draw => {
    report = report_on(draw, 10, (run, seed) => {
      rise = if run == draw % 10 { 0.5 } else { 0.0 }
      plus(steady(seed), time => rise * time / F64(run_size - 1))
    })

    report.obstacles.has(:warming_up)
  })

  expect caught >= 297
}

test "a slow motion in each of ten runs settles far from the truth at most 1 time in 100" {
  set_time_limit(10m)
  misled = count_of(300, draw => {
    report = report_on(draw, 10, (_, seed) => {
      (fast, slow) = (steady(seed), noise(~seed, run_size, 0.999))
      List.filled_by(run_size, step => fast[step] + 0.2 * slow[step])
    })

    report.settled
      and report.mean is some(mean)
      and report.standard_error is some(error)
      and mean.abs() > 4.0 * error
  })

  expect misled <= 3
}
