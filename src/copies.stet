// Finds runs that repeat another run's values, as a reused seed makes them do.

spec fn changes_in(values: [F64]) -> Int {
  range_list(1, values.size).count(i => values[i] != values[i - 1])
}

// The values are the original's first ones, or all of them, and change too often for that to be
// chance.
pub spec fn repeats(values: [F64], original: [F64]) -> Bool {
  values.size <= original.size
    and (every i in 0..values.size { values[i] == original[i] })
    and changes_in(values) >= 20
}
