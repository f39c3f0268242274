// Neighboring measurements of one quantity in one run, which are stored as one row. A report reads
// millions of measurements, and a row for each would make that slow.
import error
import server/store
import ./timeline { Measurement, Timeline }

const max_stored_size = 128

pub type Page { pub readonly measurements: List<Measurement> = [] }
  // No attempt has two values for one step.
  claim every i in 1..@measurements.size { @measurements[i - 1].precedes(@measurements[i]) }

pub Page is store.Row, Equal

pub fn Page.new() -> Page { Page {} }

// Adds a measurement, unless its attempt already has one for that step. Then it returns that one.
pub fn Page.add(edit self, new: Measurement) -> Measurement? {
  claim (result is none) == every it in old @measurements { not it.shares_place(new) }
  claim if result is some(first) {
    first.shares_place(new) and @measurements.has(first) and identical(self, old self)
  } else {
    @measurements.has(new) and @measurements.size == (old @measurements).size + 1
  }

  claim every it in old @measurements { @measurements.has(it) }
  claim every it in @measurements { it == new or (old @measurements).has(it) }

  at = @measurements.partition_point(it => it.precedes(new))
  if @measurements.get(at) is some(first) and first.shares_place(new) { return first }
  @measurements.insert(at, new)
  none
}

// Adds the measurements that are new, and returns how many those were. Fails if one contradicts the
// value that its step already has.
pub fn Page.add_all(edit self, timeline: Timeline, posted: [Measurement]) -> Size {
  claim if succeeds {
    every new in posted {
      any first in @measurements { first.shares_place(new) and timeline.is_repeat(first, new) }
    }
  }

  claim every it in old @measurements { @measurements.has(it) }
  claim every it in @measurements { (old @measurements).has(it) or posted.has(it) }
  claim if succeeds { @measurements.size == (old @measurements).size + result }
  claim if succeeds and result == 0 { identical(self, old self) }

  var added = 0
  for new in posted {
    match @add(new) {
      none => added += 1
      some(first) => if not timeline.is_repeat(first, new) {
        fail error.conflict(
          "step {new.step} already has another value, so announce the restart first",
          code: "step_differs",
        )
      }
    }
  }

  added
}

// Divides a page into ones that are small enough to store. They're even in size, so that steps
// which arrive in reverse don't leave a trail of tiny pages.
pub fn Page.split(self) -> List<Page> {
  claim identical(result.flat_map(part => part.measurements), @measurements)
  claim every part in result { 1 <= part.measurements.size <= max_stored_size }

  size = @measurements.size
  count = size.ceil_div(max_stored_size)
  var parts = List<Page>()
  for i in 0..count {
    invariant identical(
      parts.flat_map(part => part.measurements),
      @measurements[..size * i / max(count, 1)],
    )

    parts.push(Page { measurements: @measurements[size * i / count..size * (i + 1) / count] })
  }

  parts
}
