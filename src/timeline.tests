fn at(attempt: Size, step: Step) -> Measurement { Measurement { attempt, step, value: 0.0 } }

test "a restart keeps its checkpoint's step, and abandons those after it" {
  stored: List<Measurement> = [at(0, 10), at(0, 20), at(0, 30), at(1, 30), at(1, 40)]
  expect Timeline { checkpoints: [20] }.surviving(stored)
    == [at(0, 10), at(0, 20), at(1, 30), at(1, 40)]
}

test "a restart can abandon a whole attempt, and a later checkpoint doesn't bring it back" {
  stored: List<Measurement> = [at(0, 10), at(0, 20), at(1, 30), at(2, 20), at(3, 50)]
  expect Timeline { checkpoints: [20, 10, 40] }.surviving(stored)
    == [at(0, 10), at(2, 20), at(3, 50)]
}

test "an inherited step belongs to the attempt that computed it" {
  timeline = Timeline { checkpoints: [20, 10, 40] }
  expect [10, 11, 40, 41].map(step => timeline.author_of(step, 3)) == [0, 2, 2, 3]
  expect [20, 21].map(step => timeline.author_of(step, 1)) == [0, 1]
}

type Early = Int where 0 <= it <= 8
type Event = advance | restart(Early)

// The model is a job's output file, which a restart cuts back to its checkpoint.
test "the history is what's left in a file that each restart truncates" (events: List<Event>) {
  var timeline = Timeline {}, stored = List<Measurement>(), file = List<Measurement>(), step = 0
  for event in events {
    match event {
      :advance => {
        step += 1
        stored.push(at(timeline.current_attempt(), step))
        file.push(at(timeline.current_attempt(), step))
      }
      :restart(checkpoint) => {
        step = checkpoint
        timeline.checkpoints.push(checkpoint)
        file.retain(line => line.step <= checkpoint)
      }
    }
  }

  expect timeline.surviving(stored) == file
}
