// What scientists are told about a quantity.
import json { Json }
import ./blocking { Level }
import ./estimate { Estimate }
import ./timeline { Measurement, Timeline }
import ./verdict { Obstacle, Target }

// One run's part. `abandoned`, `trimmed` and `averaged` count values, and add up to all that are
// stored. The average is over the surviving steps from `first_step` to `last_step`.
pub data RunReport is Json {
  run: Text,
  abandoned: Int,
  trimmed: Int,
  averaged: Int,
  first_step: Int?,
  last_step: Int?,
  warmed_up: Bool,
  mean: F64?,
  standard_error: F64?,
  block_size: Int?,
  blocks: Int,
  levels: List<Level>?,
}

pub data Finding {
  run: Text,
  abandoned: Int,
  surviving: Int,
  first_step: Int?,
  last_step: Int?,
  estimate: Estimate,
}

pub fn Finding.of(run: Str, timeline: Timeline, take stored: List<Measurement>) -> Finding {
  // The estimate is made from the surviving values, and from nothing else.
  claim identical(
    result.estimate,
    Estimate.of(
      (old stored).filter(it => timeline.survives(it.attempt, it.step)).map(it => F64(it.value))
    ),
  )

  stored_count = stored.size
  history = timeline.surviving(stored)
  estimate = Estimate.of(history.map(it => F64(it.value)))
  Finding {
    run,
    abandoned: stored_count - history.size,
    surviving: history.size,
    first_step: history.get(estimate.warm_up.size)?.step,
    last_step: history.last()?.step,
    estimate,
  }
}

fn Finding.report(self) -> RunReport {
  Estimate { warm_up, mean, levels, plateau } = @estimate
  RunReport {
    run: @run,
    abandoned: @abandoned,
    trimmed: warm_up.size,
    averaged: @surviving - warm_up.size,
    first_step: @first_step,
    last_step: @last_step,
    warmed_up: warm_up.has_ended,
    mean,
    standard_error: plateau?.standard_error,
    block_size: plateau?.block_size,
    blocks: plateau?.blocks else 0,
    levels,
  }
}

pub data QuantityReport is Json {
  quantity: Text,
  settled: Bool,
  obstacles: List<Obstacle>,
  mean: F64?,
  standard_error: F64?,
  spread: F64?,
  target: Target?,
  runs: List<RunReport>,
}

pub fn QuantityReport.of(quantity: Str, findings: [Finding], target: Target?) -> QuantityReport {
  claim result.runs.size == findings.size
  claim every i, run in result.runs { identical(run.mean, findings[i].estimate.mean) }
  claim result.settled
    == verdict.judge(findings.map(finding => finding.estimate), target).is_settled()

  // Nobody is told "settled" beside numbers that say otherwise.
  claim if result.settled {
    target is some(wanted)
      and (every run in result.runs { run.warmed_up and run.blocks >= wanted.min_blocks })
      and every a in result.runs {
        every b in result.runs {
          if a.mean is some(x) and b.mean is some(y) { (x - y).abs() <= wanted.tolerance }
        }
      }
  }

  judged = verdict.judge(findings.map(finding => finding.estimate), target)
  QuantityReport {
    quantity,
    settled: judged.is_settled(),
    obstacles: judged.obstacles,
    mean: judged.mean,
    standard_error: judged.standard_error,
    spread: judged.spread,
    target,
    runs: findings.map(finding => finding.report()),
  }
}
