// Compares each quantity in a project's report with the same quantity in its reference.
import json { Json }
import server/http { SignedIn }
import ./access { Viewer }
import ./quantity_report { QuantityReport }
import ./report { Report }
import ./state { State }

// A quantity's figures in one project, less those in its reference.
pub data Difference is Json { mean: F64, standard_error: F64?, settled: Bool }

// ## What a difference is

// The part's difference is from these figures of the reference's.
spec fn is_compared_with(part: QuantityReport, reference: QuantityReport) -> Bool {
  it = part.difference else return part.mean is none or reference.mean is none
  part.mean is some(x)
    and reference.mean is some(y)
    and identical(it.mean, x - y)
    and it.settled == (part.settled and reference.settled)
    and if part.standard_error is some(a) and reference.standard_error is some(b) {
      identical(it.standard_error, some((a * a + b * b).sqrt()))
    } else {
      it.standard_error is none
    }
}

// The difference is from a faithful report on the same quantity in `other`'s project.
spec fn has_its_difference(part: QuantityReport, state: State, other: Viewer) -> Bool {
  if part.mean is none { return part.difference is none }
  any theirs: QuantityReport {
    theirs.quantity == part.quantity
      and theirs.is_faithful(state, other)
      and is_compared_with(part, theirs)
  }
}

// Apart from their differences, these are exactly the quantities in `alone`.
spec fn are_same_figures(parts: [QuantityReport], alone: [QuantityReport]) -> Bool {
  parts.size == alone.size and every i, part in parts {
    identical(part, QuantityReport { ..alone[i], difference: part.difference })
  }
}

// With every run that counts, the quantity's numbers are within the target that's stored for it.
spec fn meets_target(state: State, viewer: Viewer, quantity: Text) -> Bool {
  wanted = viewer.sees(state.targets.row((viewer.project(), quantity))) else return false
  any part: QuantityReport {
    part.quantity == quantity
      and part.is_faithful(state, viewer)
      and part.settled
      and part.meets(wanted)
  }
}

// ## Adding them to a report

// Adds the project's reference, if it has one. The differences give away the reference's figures,
// so they're only added for a caller who belongs to it.
pub fn with_differences(
  take alone: Report,
  state: State,
  viewer: Viewer,
  caller: SignedIn<Text>,
) -> Report {
  proved require every part in alone.quantities { part.difference is none }

  claim if succeeds {
    result.reference == viewer.sees(state.references.row(viewer.project()))
      and result.settled == (old alone).settled
      and identical(result.excluded_runs, (old alone).excluded_runs)
      and are_same_figures(result.quantities, (old alone).quantities)
  }

  claim if succeeds {
    if result.reference is some(id) and state.people.row((id, caller.id)) is not none {
      any other: Viewer {
        other.project() == id
          and every part in result.quantities { has_its_difference(part, state, other) }
      }
    } else {
      every part in result.quantities { part.difference is none }
    }
  }

  // Nobody publishes a difference as settled while either project misses its own target.
  claim if succeeds {
    every part in result.quantities {
      if part.difference is some(it) and it.settled {
        part.settled and any other: Viewer {
          result.reference == other.project() and meets_target(state, other, part.quantity)
        }
      }
    }
  }

  var report = Report { ..alone, reference: viewer.reference(state) }
  other = viewer.for_reference(state, caller) else return report
  for done, edit part in report.quantities {
    invariant every it in report.quantities[..done] { has_its_difference(it, state, other) }

    if part.mean is none { continue }
    theirs = QuantityReport.on(state, other, part.quantity, lists_levels: false)
    part.difference = Difference.between(part, theirs)
  }

  report
}

// Returns none unless both have a mean.
fn Difference.between(own: QuantityReport, reference: QuantityReport) -> Difference? {
  claim is_compared_with(QuantityReport { ..own, difference: result }, reference)

  Difference {
    mean: (try own.mean) - (try reference.mean),
    standard_error: if own.standard_error is some(a) and reference.standard_error is some(b) {
      (a * a + b * b).sqrt()
    } else {
      none
    },
    settled: own.settled and reference.settled,
  }
}
