// A run's restarts, and which of its measurements survive them.
//
// A run begins as attempt 0, and each restart begins the next attempt. A restart from the
// checkpoint at step C keeps the steps up to and including C, and abandons those after it.

// The largest integer that every JSON reader keeps exact.
pub const max_step = (1 << 53) - 1

pub type Step = Int where 0 <= it <= max_step

// The limit keeps sums of squares far from overflow.
pub type Value = F64 where -1e100 <= it <= 1e100, "must be between -1e100 and 1e100"

pub data Measurement { attempt: Size, step: Step, value: Value }

// Measurements are stored in the order of their attempts, and within one, of their steps.
pub fn Measurement.precedes(self, other: Measurement) -> Bool {
  claim result == ((@attempt, @step) < (other.attempt, other.step))

  @attempt < other.attempt or (@attempt == other.attempt and @step < other.step)
}

pub fn Measurement.shares_place(self, other: Measurement) -> Bool {
  claim result == not (@precedes(other) or other.precedes(self))

  @attempt == other.attempt and @step == other.step
}

// Attempt n + 1 began from `checkpoints[n]`.
pub data Timeline { checkpoints: List<Step> = [] }

pub fn Timeline.current_attempt(self) -> Size { @checkpoints.size }

pub fn Timeline.extends(self, earlier: Timeline) -> Bool {
  @checkpoints.first_items(earlier.checkpoints.size) == earlier.checkpoints
}

// The attempt computed this step itself, and no later restart went back to before it.
pub spec fn Timeline.survives(self, attempt: Int, step: Int) -> Bool {
  0 <= attempt <= @checkpoints.size
    and (attempt == 0 or step > @checkpoints[attempt - 1])
    and every later in attempt..@checkpoints.size { step <= @checkpoints[later] }
}

// The attempt computed this step itself, and `reporter` is that attempt or inherited the step from
// it.
pub spec fn Timeline.computed_for(self, attempt: Int, step: Int, reporter: Int) -> Bool {
  0 <= attempt <= reporter <= @checkpoints.size
    and (attempt == 0 or step > @checkpoints[attempt - 1])
    and every later in attempt..reporter { step <= @checkpoints[later] }
}

// Returns the attempt that computed a step which `reporter` has in its output. That's an earlier
// one if the reporter inherited the step through its checkpoint.
pub fn Timeline.author_of(self, step: Step, reporter: Size) -> Size {
  require reporter <= @checkpoints.size

  claim result <= reporter
  claim every attempt: Size {
    @computed_for(attempt, step, reporter) == (attempt == result)
  }

  claim @survives(result, step)
    == every later in reporter..@checkpoints.size { step <= @checkpoints[later] }

  var author = reporter
  while author > 0 and step <= @checkpoints[author - 1] { author -= 1 }

  author
}

// Returns whether a second measurement of a step is harmless. A restarted job often measures its
// checkpoint's step again, and its last digits may differ. At any other step, a new value means
// that the job restarted without saying so.
pub fn Timeline.is_repeat(self, first: Measurement, second: Measurement) -> Bool {
  // Only a restart that came after the first value can have measured it again.
  claim result
    == (first.value == second.value
      or any later in first.attempt..@checkpoints.size { @checkpoints[later] == first.step })

  first.value == second.value
    or (@checkpoints.find_last_where(it => it == first.step) is some(latest)
      and latest >= first.attempt)
}

// The steps of one attempt that survive.
pub data Window { after: Int, through: Int }

pub fn Window.has(self, step: Step) -> Bool { @after < step <= @through }

// Returns a window for each attempt.
pub fn Timeline.windows(self) -> List<Window> {
  claim result.size == @checkpoints.size + 1
  claim every attempt, window in result {
    every step: Step { window.has(step) == @survives(attempt, step) }
  }

  var windows = List.filled(@checkpoints.size + 1, Window { after: -1, through: max_step })
  for restart, checkpoint in reverse @checkpoints {
    invariant windows.size == @checkpoints.size + 1 and windows[0].after == -1
    invariant every i in restart..@checkpoints.size { windows[i + 1].after == @checkpoints[i] }
    invariant every i in restart..windows.size {
      every step: Step {
        (step <= windows[i].through)
          == every later in i..@checkpoints.size { step <= @checkpoints[later] }
      }
    }

    windows[restart + 1].after = checkpoint
    windows[restart].through = min(checkpoint, windows[restart + 1].through)
  }

  windows
}

// Returns the history that averages are taken over, from all that's stored of one quantity.
pub fn Timeline.surviving(self, take stored: List<Measurement>) -> List<Measurement> {
  require every i in 1..stored.size { stored[i - 1].precedes(stored[i]) }
  require every measurement in stored { measurement.attempt <= @checkpoints.size }

  claim identical(result, (old stored).filter(it => @survives(it.attempt, it.step)))

  // No step counts twice.
  claim every i in 1..result.size { result[i - 1].step < result[i].step }

  windows = @windows()
  stored.retain(it => windows[it.attempt].has(it.step))
  stored
}

// No restart brings an abandoned step back, whatever checkpoint it's from.
pub proof fn abandoned_for_good(
  before: Timeline,
  after: Timeline,
  checkpoint: Step,
  it: Measurement,
) {
  require after.checkpoints == before.checkpoints + [checkpoint]
  require it.attempt <= before.checkpoints.size

  claim after.survives(it.attempt, it.step)
    == (before.survives(it.attempt, it.step) and it.step <= checkpoint)
}

// Two histories that have the same measurements have them in the same order.
pub proof fn has_one_order(a: [Measurement], b: [Measurement]) {
  require every i in 1..a.size { a[i - 1].step < a[i].step }
  require every i in 1..b.size { b[i - 1].step < b[i].step }
  require every it in a { b.has(it) }, every it in b { a.has(it) }

  claim a == b

  if not a.is_empty() and not b.is_empty() { has_one_order(a[..a.size - 1], b[..b.size - 1]) }
}
