// The values that a job posts at once, and how they're filed.
import error
import json { Json }
import ./access { Viewer }
import ./series { Series }
import ./state { Name, State }
import ./timeline { Measurement, Step, Timeline, Value }

pub data Frame is Json { step: Step, values: Map<Text, Value> }

// `attempt` has no default, since it's what tells a dead job's late batch from its successor's.
pub data Batch is Json { attempt: Size, frames: List<Frame> }

// The batch has this value of the quantity at this step, and this attempt computed that step.
spec fn Batch.gives(self, timeline: Timeline, quantity: Text, it: Measurement) -> Bool {
  timeline.computed_for(it.attempt, it.step, @attempt) and any frame in @frames {
    frame.step == it.step and frame.values.get(quantity) == it.value
  }
}

// All of the batch's values of the series' quantity are filed in it.
spec fn Batch.is_filed_in(
  self,
  series: Series,
  state: State,
  viewer: Viewer,
  timeline: Timeline,
) -> Bool {
  every it: Measurement {
    if @gives(timeline, series.quantity, it) { series.has_filed(state, viewer, timeline, it) }
  }
}

// No series has lost a measurement, or gained any but those that the batch gives this run.
spec fn Batch.explains(
  self,
  earlier: State,
  now: State,
  viewer: Viewer,
  run: Str,
  timeline: Timeline,
) -> Bool {
  every series: Series {
    every it: Measurement {
      if series.holds(earlier, viewer, it) {
        series.holds(now, viewer, it)
      } else if series.holds(now, viewer, it) {
        series.run == run and @gives(timeline, series.quantity, it)
      }
    }
  }
}

// Adds the batch to a run, and returns how many of its values were new.
pub fn Batch.store(self, edit state: State, viewer: Viewer, run: Str, timeline: Timeline) -> Int {
  proved require viewer.sees(state.runs.row((viewer.project(), run)))?.timeline == timeline
  proved require @attempt <= timeline.current_attempt()

  claim if succeeds {
    every series: Series {
      if series.project == viewer.project() and series.run == run {
        @is_filed_in(series, state, viewer, timeline)
      }
    }
  }

  claim @explains(old state, state, viewer, run, timeline)

  var added = 0
  grouped = @by_quantity(timeline)
  for quantity, measurements in grouped {
    invariant every series: Series {
      if series.project == viewer.project()
          and series.run == run
          and not _rest.has(series.quantity) {
        @is_filed_in(series, state, viewer, timeline)
      }
    }

    invariant @explains(old state, state, viewer, run, timeline)

    series = Series { project: viewer.project(), quantity, run }
    added += series.add(edit state, viewer, timeline, measurements)
  }

  added
}

spec fn is_grouped(grouped: Map<Text, List<Measurement>>, quantity: Text, it: Measurement) -> Bool {
  grouped.get(quantity) is some(measurements) and measurements.has(it)
}

// Files each value under the attempt that computed it, so a restarted job can send its whole output
// again without any step being stored twice.
fn Batch.by_quantity(self, timeline: Timeline) -> Map<Text, List<Measurement>> {
  proved require @attempt <= timeline.current_attempt()

  claim if succeeds {
    every quantity: Text {
      every it: Measurement {
        is_grouped(result, quantity, it) == @gives(timeline, quantity, it)
      }
    }
  }

  var grouped = Map<Text, List<Measurement>>()
  for done, frame in @frames {
    invariant every quantity: Text {
      every it: Measurement {
        is_grouped(grouped, quantity, it)
          == (timeline.computed_for(it.attempt, it.step, @attempt) and any i in 0..done {
            @frames[i].step == it.step and @frames[i].values.get(quantity) == it.value
          })
      }
    }

    frame.add_to(edit grouped, timeline.author_of(frame.step, @attempt))
  }

  grouped
}

fn Frame.add_to(self, edit grouped: Map<Text, List<Measurement>>, attempt: Size) {
  claim if succeeds {
    every quantity: Text {
      every it: Measurement {
        is_grouped(grouped, quantity, it)
          == (is_grouped(old grouped, quantity, it)
            or (it.attempt == attempt and it.step == @step and @values.get(quantity) == it.value))
      }
    }
  }

  if @values.is_empty() { fail error.bad_request("step {@step} has no values") }
  for name, value in @values {
    invariant every quantity: Text {
      every it: Measurement {
        is_grouped(grouped, quantity, it)
          == (is_grouped(old grouped, quantity, it)
            or (not _rest.has(quantity)
              and it.attempt == attempt
              and it.step == @step
              and @values.get(quantity) == it.value))
      }
    }

    quantity = error.check_field("values", Name.of(name), "has a quantity whose name isn't valid")
    grouped.get_or_insert(quantity, []).push(Measurement { attempt, step: @step, value })
  }
}
