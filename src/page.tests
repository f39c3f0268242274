test "the first value for a step stands" {
  var page = Page()
  first = Measurement { attempt: 0, step: 10, value: 1.5 }
  expect page.add(first) is none
  expect page.add(Measurement { ..first, value: 2.5 }) == first
  expect page.add(Measurement { ..first, attempt: 1 }) is none
  expect page.measurements.size == 2
}

test "a split keeps every measurement, in pages that are at least half full" {
  size = each(1, 128, 129, 256, 257, 10_000)
  var page = Page()
  for step in reverse 0..size { _ = page.add(Measurement { attempt: 0, step, value: 0.0 }) }
  parts = page.split()
  expect parts.flat_map(part => part.measurements) == page.measurements
  expect parts.all(part => part.measurements.size <= 128)
  expect parts.all(part => part.measurements.size >= min(size, 64))
}
