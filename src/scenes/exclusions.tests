// Leaving a run out of every verdict, and letting it back in.
import server/scenarios
import ./helpers/replies { report_of, rounded }
import ./helpers/requests { exclude, post, sign_up, with_server }
import ./helpers/samples { project_with, series_a, series_b }

with scenarios

test "an excluded run takes values, which count once the exclusion is lifted" {
  with_server(() => {
    ann = sign_up("ann")
    project = project_with(ann, [series_a, series_b[..300]])
    expect exclude(ann, "{project}/runs/b", "short").status() == 200
    expect post(ann, "{project}/runs/b", 0, series_b[300..]).status() == 200
    alone = report_of(ann, project).quantities[0]
    expect alone.mean?.to_fixed(4) == "50.0245" and alone.obstacles == ["too_few_runs"]

    expect ann.delete("{project}/runs/b/exclusion").status() == 204
    both = report_of(ann, project).quantities[0]
    expect both.settled and rounded(both.mean, both.standard_error) == "50.0148 ± 0.4655"
  })
}

test "a reason has 1 to 200 characters, and a new one replaces the old" {
  with_server(() => {
    ann = sign_up("ann")
    project = project_with(ann, [series_a])
    (run, longest) = ("{project}/runs/a", "é".repeat(200))
    expect exclude(ann, run, longest).status() == 200
    for reason in ["é".repeat(201), "", "   "] {
      refusal = exclude(ann, run, reason)
      expect refusal.status() == 400 and refusal.contains("must have 1 to 200 characters")
      expect report_of(ann, project).excluded_runs.get("a") == longest
    }

    expect exclude(ann, run, "wrong salt").status() == 200
    expect report_of(ann, project).excluded_runs.get("a") == "wrong salt"
  })
}
