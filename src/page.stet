// Neighboring measurements of one quantity in one run, which are stored as one row. A report reads
// millions of measurements, and a row for each would make that slow.
import server/store
import ./timeline { Measurement }

const max_stored_size = 128

pub type Page { pub readonly measurements: List<Measurement> = [] }
  // No attempt has two values for one step.
  claim every i in 1..@measurements.size { @measurements[i - 1].precedes(@measurements[i]) }

pub Page is store.Row, Equal

pub fn Page.new() -> Page { Page {} }

// Adds a measurement, unless its attempt already has one for that step. Then it returns that one.
pub fn Page.add(edit self, new: Measurement) -> Measurement? {
  claim (result is none) == every it in old @measurements { not it.shares_place(new) }
  claim if result is some(first) {
    first.shares_place(new) and @measurements.has(first) and identical(self, old self)
  } else {
    @measurements.has(new) and @measurements.size == (old @measurements).size + 1
  }

  claim every it in old @measurements { @measurements.has(it) }

  at = @measurements.partition_point(it => it.precedes(new))
  if @measurements.get(at) is some(first) and first.shares_place(new) { return first }
  @measurements.insert(at, new)
  none
}

// Divides a page into ones that are small enough to store. They're even in size, so that steps
// which arrive in reverse don't leave a trail of tiny pages.
pub fn Page.split(self) -> List<Page> {
  size = @measurements.size
  count = size.ceil_div(max_stored_size)
  var parts = List<Page>()
  for i in 0..count {
    parts.push(Page { measurements: @measurements[size * i / count..size * (i + 1) / count] })
  }

  parts
}
