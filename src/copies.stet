// Finds runs that repeat another run's values, as a reused seed makes them do.
//
// A report can't hold all of its runs' values at once, so it keeps a fingerprint of each. It only
// loads a run again if another one may be a copy of it.
import splitmix
import ./access { Viewer }
import ./finding { Finding, has_its_history, load_again }
import ./state { State }

// Runs that seldom change, as a count of contacts may, can be equal by chance.
const fewest_changes = 20

// ## What a copy is

spec fn changes_in(values: [F64]) -> Int {
  range_list(1, values.size).count(i => values[i] != values[i - 1])
}

spec fn begins(values: [F64], longer: [F64]) -> Bool {
  values.size <= longer.size and every i in 0..values.size { values[i] == longer[i] }
}

// The values are the original's first ones, or all of them, and change too often for that to be
// chance.
spec fn repeats(values: [F64], original: [F64]) -> Bool {
  begins(values, original) and changes_in(values) >= 20
}

// Of two runs that are equal throughout, only the later is a copy.
spec fn is_copy(findings: [Finding], run: Int, original: Int) -> Bool {
  (mine, theirs) = (findings[run].values(), findings[original].values())
  repeats(mine, theirs) and (mine.size < theirs.size or original < run)
}

// No trajectory passes for two runs.
pub spec fn are_independent(findings: [Finding]) -> Bool {
  every i, a in findings {
    every j, b in findings { i == j or not repeats(a.values(), b.values()) }
  }
}

pub proof fn independent_without_copies(findings: [Finding]) {
  claim are_independent(findings) or any run in 0..findings.size {
    any original in 0..findings.size { is_copy(findings, run, original) }
  }

  prove every i, a in findings {
    every j, b in findings {
      if i != j and repeats(a.values(), b.values()) {
        is_copy(findings, i, j) or is_copy(findings, j, i)
      }
    }
  } by {
    equals_repeat_each_other(a.values(), b.values())
  }
}

// ## Finding copies

// Returns, for each finding that's a copy, the name of the longest run that it copies, or of the
// first on a tie.
pub fn originals_of(
  findings: [Finding],
  state: State,
  viewer: Viewer,
  quantity: Text,
) -> List<Text?> {
  proved require every finding in findings { has_its_history(finding, state, viewer, quantity) }

  claim if succeeds {
    result.size == findings.size and every run in 0..findings.size {
      every original in 0..findings.size {
        if is_copy(findings, run, original) { result[run] is not none }
      }
    }
  }

  positions = List.filled_by(findings.size, i => i)
  longest_first = positions.sorted_by(i => -findings[i].fingerprint.size)
  var originals: List<Text?> = List.filled(findings.size, none)
  for done, original in longest_first {
    invariant originals.size == findings.size and every run in 0..findings.size {
      every earlier in longest_first[..done] {
        if is_copy(findings, run, earlier) { originals[run] is not none }
      }
    }

    suspects =
      positions.filter(run => originals[run] is none and may_be_copy(findings, run, original))
    if suspects.is_empty() { continue }
    beginnings = Beginnings.of(load_again(findings[original], state, viewer, quantity))
    spec before = originals
    for tried, run in suspects {
      invariant originals.size == findings.size and every i in 0..findings.size {
        if before[i] is not none or (suspects[..tried].has(i) and is_copy(findings, i, original)) {
          originals[i] is not none
        }
      }

      if beginnings.has(findings[run].fingerprint) { originals[run] = findings[original].run }
    }
  }

  prove every i in 0..findings.size { positions[i] == i and longest_first.has(i) }
  originals
}

fn may_be_copy(findings: [Finding], run: Int, original: Int) -> Bool {
  claim if is_copy(findings, run, original) { result }

  (mine, theirs) = (findings[run].fingerprint, findings[original].fingerprint)
  mine.may_repeat(theirs) and (mine.size < theirs.size or original < run)
}

// ## Fingerprints

fn digest_after(digest: u64, value: F64) -> u64 {
  // Zero equals minus zero, though their bits differ.
  bits = if value == 0.0 { 0 } else { value.bits() }
  splitmix.mix((digest +% splitmix.increment) ^ bits)
}

spec fn digest_of(values: [F64]) -> u64 {
  last = values.last() else return 0
  digest_after(digest_of(values[..values.size - 1]), last)
}

// The digest of the values up to the change that makes them enough to be a copy.
spec fn opening_of(values: [F64]) -> u64? {
  if values.is_empty() or changes_in(values) < fewest_changes { return none }
  some(opening_of(values[..values.size - 1]) else digest_of(values))
}

pub type Fingerprint {
  pub readonly values: ProofOnly<List<F64>>,
  size: Size,
  digest: u64,
  opening: u64?,
}
  claim @size == @values.size and @digest == digest_of(@values) and @opening == opening_of(@values)

pub fn Fingerprint.of(values: [F64]) -> Fingerprint {
  claim identical(result.values, values)

  var digest: u64 = 0, changes = 0, opening: u64? = none
  for at, value in values {
    invariant digest == digest_of(values[..at]) and changes == changes_in(values[..at])
    invariant opening == opening_of(values[..at])

    digest = digest_after(digest, value)
    if at > 0 and value != values[at - 1] { changes += 1 }
    if opening is none and changes >= fewest_changes { opening = digest }
  }

  Fingerprint { values: proof_only(values), size: values.size, digest, opening }
}

// Returns false if the fingerprints alone show that this run doesn't repeat the original.
fn Fingerprint.may_repeat(self, original: Fingerprint) -> Bool {
  claim if repeats(@values, original.values) { result }

  proof begins_alike(@values, original.values)
  @opening is not none
    and @opening == original.opening
    and (@size < original.size or (@size == original.size and @digest == original.digest))
}

// The digest of a run's first n values, for each n from 0 to all of them.
type Beginnings { values: ProofOnly<List<F64>>, digests: List<u64> }
  claim @digests.size == @values.size + 1
  claim every size, digest in @digests { digest == digest_of(@values[..size]) }

fn Beginnings.of(values: [F64]) -> Beginnings {
  claim identical(result.values, values)

  var digests: List<u64> = [0]
  digests.reserve(values.size)
  for at, value in values { digests.push(digest_after(digests[at], value)) }

  Beginnings { values: proof_only(values), digests }
}

fn Beginnings.has(self, run: Fingerprint) -> Bool {
  claim if begins(run.values, @values) { result }

  proof begins_alike(run.values, @values)
  @digests.get(run.size) == run.digest
}

proof fn begins_alike(values: [F64], longer: [F64]) {
  claim if begins(values, longer) {
    digest_of(values) == digest_of(longer[..values.size])
      and changes_in(values) <= changes_in(longer)
      and (values.size < longer.size or changes_in(values) == changes_in(longer))
      and (opening_of(values) is none or opening_of(values) == opening_of(longer))
  }

  if begins(values, longer) and not longer.is_empty() {
    begins_alike(values.first_items(longer.size - 1), longer[..longer.size - 1])
  }
}

pub proof fn equals_repeat_each_other(a: [F64], b: [F64]) {
  claim if repeats(a, b) and a.size == b.size { repeats(b, a) }

  begins_alike(a, b)
}
