// Naming a reference, and the differences from it that reports then give.
import json
import tasks
import server/scenarios { TestClient, kill, start }
import ./helpers/drawn_projects { Outputs, Targets, project_drawn_as }
import ./helpers/replies {
  DifferenceSeen, QuantitySeen, ReportSeen, advice, plan_of, report_of, rounded,
}
import ./helpers/requests {
  add_scientist, create_key, exclude, id_of, job_with, post, restart, set_reference, set_role,
  set_target, sign_up, start_project, start_run, with_server,
}
import ./helpers/samples { project_with, series_a, series_b, with_values }

with scenarios

// Starts a project whose runs a and b have posted series A and B as e, each value changed like
// this.
fn system_of(lead: TestClient, change: fn(F64) -> F64) -> Text {
  project_with(lead, [with_values(series_a, change), with_values(series_b, change)])
}

// Returns the paths of Protein and of its reference, Water.
fn protein_and_water(lead: TestClient) -> (Text, Text) {
  (protein, water) = (system_of(lead, it => 2.0 * it), system_of(lead, it => it))
  expect set_reference(lead, protein, water).status() == 200
  (protein, water)
}

// Returns a line for each quantity, as in "e: 50.0148 ± 1.0408, settled". Its own report has to
// agree with the project's.
fn differences(client: TestClient, project: Str) -> List<Text> {
  whole = report_of(client, project)
  whole.quantities.map(part => {
    own = report_of(client, project, part.quantity)
    expect own.reference == whole.reference and own.quantities == [part]
    it = part.difference else return "{part.quantity}: none"
    verdict = if it.settled { "settled" } else { "unsettled" }
    "{part.quantity}: {rounded(it.mean, it.standard_error)}, {verdict}"
  })
}

const protein_less_water = "e: 50.0148 ± 1.0408, settled"

// ## Naming a reference

test "a lead names a reference, and removes it" {
  with_server(() => {
    ann = sign_up("ann")
    (protein, water) = (start_project(ann), start_project(ann))
    named = set_reference(ann, protein, water)
    expect named.status() == 200
    expect named.body == json.object().put("project", id_of(water)).finish()
    expect ann.delete("{water}/reference").status() == 404
    expect ann.delete("{protein}/reference").status() == 204
    expect ann.delete("{protein}/reference").status() == 404
  })
}

test "a lead can't name a project that they don't belong to, or tell that it exists" {
  with_server(() => {
    (ann, bo) = (sign_up("ann"), sign_up("bo"))
    (protein, water) = (start_project(ann), start_project(bo))
    refusal = set_reference(ann, protein, water)
    expect refusal.status() == 404
    for id in ["nothing", "", "é".repeat(30_000)] {
      unknown = set_reference(ann, protein, id)
      expect unknown.status() == 404 and unknown.body == refusal.body
    }

    expect ann.delete("{protein}/reference").status() == 404
    _ = set_role(bo, water, "ann", "scientist")
    expect set_reference(ann, protein, water).status() == 200
  })
}

test "a new reference replaces the old, and outlasts a crash until it's removed" {
  with_server(() => {
    ann = sign_up("ann")
    (protein, _) = protein_and_water(ann)
    _ = set_reference(ann, protein, system_of(ann, it => it + 7.0))
    kill()
    start([])
    expect differences(ann, protein) == ["e: 43.0148 ± 1.0408, settled"]
    expect ann.delete("{protein}/reference").status() == 204
    expect report_of(ann, protein).reference is none
    expect differences(ann, protein) == ["e: none"]
    expect ann.delete("{protein}/reference").status() == 404
  })
}

test "a report that's read as the reference is replaced has the difference from the one it names" {
  set_time_limit(5m)
  with_server(() => {
    ann = sign_up("ann")
    (protein, water) = protein_and_water(ann)
    salt = system_of(ann, it => it + 7.0)
    replies = simulate(only: [], () => tasks.map_index(3, i => match i {
      0 => ann.get("{protein}/report")
      1 => set_reference(ann, protein, salt)
      else => ann.delete("{protein}/reference")
    }))

    expect replies.map(reply => reply.status()) == [200, 200, 204]
    seen = json.decode<ReportSeen>(replies[0].body)
    mean = seen.quantities[0].difference?.mean.to_fixed(4)
    expect (seen.reference is none and mean is none)
      or (seen.reference == id_of(water) and mean == "50.0148")
      or (seen.reference == id_of(salt) and mean == "43.0148")
  })
}

// ## Who sees a difference

test "both projects' people see a difference, and only a lead who has logged in changes it" {
  with_server(() => {
    ann = sign_up("ann")
    (protein, water) = protein_and_water(ann)
    salt = system_of(ann, it => it + 7.0)
    bo = add_scientist(ann, protein, "bo")
    _ = set_role(ann, water, "bo", "scientist")
    for client in [bo, job_with(create_key(bo), "bo's job")] {
      expect differences(client, protein) == [protein_less_water]
    }

    for (client, status) in [
      (bo, 403),
      (job_with(create_key(ann), "job"), 401),
      (sign_up("cy"), 404),
    ] {
      for reference in [salt, water, protein] {
        expect set_reference(client, protein, reference).status() == status
      }

      expect client.delete("{protein}/reference").status() == status
    }

    expect set_reference(ann, protein, protein).status() == 400
    expect ann.put("{protein}/reference", `{}`).status() == 400
    expect set_reference(ann, protein, "nothing").status() == 404
    expect ann.get("{protein}/report").text_at("reference") == id_of(water)
  })
}

test "someone only sees a difference while they belong to the reference, even if they named it" {
  with_server(() => {
    ann = sign_up("ann")
    (protein, water) = protein_and_water(ann)
    bo = add_scientist(ann, protein, "bo")
    clients = [bo, job_with(create_key(bo), "job")]
    expect clients.all(client => differences(client, protein) == ["e: none"])
    expect bo.get("{protein}/report").text_at("reference") == id_of(water)

    _ = set_role(ann, water, "bo", "lead")
    expect bo.delete("{water}/people/ann").status() == 204
    expect clients.all(client => differences(client, protein) == [protein_less_water])
    expect differences(ann, protein) == ["e: none"]
    expect ann.delete("{protein}/reference").status() == 204
  })
}

// ## What a difference is

// Returns the project's reports and its plan, as they were sent.
fn reports_and_plan(client: TestClient, project: Str) -> List<Text> {
  ["report", "report/e", "plan"].map(route => client.get("{project}/{route}").body)
}

test "a reference adds a difference to a project's reports, and changes nothing else" {
  with_server(() => {
    ann = sign_up("ann")
    (protein, water) = (system_of(ann, it => 2.0 * it), system_of(ann, it => it))
    parts = [protein, water].map(project => report_of(ann, project).quantities[0])
    expect parts.map(it => rounded(it.mean, it.standard_error))
      == ["100.0296 ± 0.9310", "50.0148 ± 0.4655"]
    before = [protein, water].map(project => reports_and_plan(ann, project))
    expect not before.any(bodies => bodies.any(body => body.contains("ference")))

    _ = set_reference(ann, protein, water)
    expect differences(ann, protein) == [protein_less_water]
    for i, route in ["report", "report/e"] {
      report = ann.get("{protein}/{route}")
      expect report.text_at("reference") == id_of(water)
      rest = report.body
        .replace(`"reference":` + report.json_at("reference") + ",", "")
        .replace(`"difference":` + report.json_at("quantities.0.difference") + ",", "")
      expect rest == before[0][i]
    }

    expect ann.get("{protein}/plan").body == before[0][2]
    expect reports_and_plan(ann, water) == before[1]
  })
}

test "a difference is only settled while each project meets its own target" {
  with_server(() => {
    ann = sign_up("ann")
    (protein, water) = protein_and_water(ann)
    set_target(ann, water, "e", 0.4)
    expect differences(ann, protein) == ["e: 50.0148 ± 1.0408, unsettled"]
    report = ann.get("{protein}/report")
    expect report.json_at("settled") == "true" and report.json_at("quantities.0.settled") == "true"
    expect advice(ann, protein) == ["a: stop", "b: stop"]

    set_target(ann, water, "e", 2.0)
    expect ann.delete("{protein}/targets/e").status() == 204
    expect differences(ann, protein) == ["e: 50.0148 ± 1.0408, unsettled"]
  })
}

test "a difference follows the reference's restarts and exclusions" {
  with_server(() => {
    ann = sign_up("ann")
    (protein, water) = protein_and_water(ann)
    _ = restart(ann, "{water}/runs/b", 1, 2_990)
    expect differences(ann, protein) == ["e: 49.9170 ± 1.2160, unsettled"]
    _ = exclude(ann, "{water}/runs/b", "short")
    set_target(ann, water, "e", 2.0, min_runs: 1)
    expect differences(ann, protein) == ["e: 50.0051 ± 1.1665, settled"]
    _ = exclude(ann, "{water}/runs/a", "wrong salt")
    expect differences(ann, protein) == ["e: none"]
    expect ann.get("{protein}/report").text_at("reference") == id_of(water)
  })
}

test "a difference needs a mean on both sides, and its error needs both errors" {
  with_server(() => {
    ann = sign_up("ann")
    (protein, water) = protein_and_water(ann)
    for (run, points) in [("a", series_a), ("b", series_b)] {
      doubled = with_values(points, it => 2.0 * it)
      expect post(ann, "{protein}/runs/{run}", 0, doubled, ["f"]).status() == 200
      expect post(ann, "{water}/runs/{run}", 0, points, ["g"]).status() == 200
    }

    set_target(ann, water, "f", 2.0)
    expect differences(ann, protein) == [protein_less_water, "f: none"]
    expect ann.get("{protein}/report/g").status() == 404

    expect post(ann, start_run(ann, water, "c"), 0, [(0, 40.0)], ["f"]).status() == 200
    expect differences(ann, protein) == [protein_less_water, "f: 60.0296, unsettled"]
  })
}

test "the reference's own reference plays no part, even if they name each other" {
  with_server(() => {
    ann = sign_up("ann")
    (protein, water) = protein_and_water(ann)
    _ = set_reference(ann, water, protein)
    expect differences(ann, water) == ["e: -50.0148 ± 1.0408, settled"]
    expect differences(ann, protein) == [protein_less_water]
    _ = set_reference(ann, water, system_of(ann, it => it + 7.0))
    expect differences(ann, water) == ["e: -7.0000 ± 0.6583, settled"]
    expect differences(ann, protein) == [protein_less_water]
  })
}

test "the largest and smallest values still have a difference" {
  with_server(() => {
    ann = sign_up("ann")
    (high, low) = (start_project(ann), start_project(ann))
    for (project, value) in [(high, 1e100), (low, -1e100)] {
      for name, energy in Map.of_pairs([("a", value), ("b", 0.0)]) {
        _ = post(ann, start_run(ann, project, name), 0, List.filled_by(256, step => (step, energy)))
      }
    }

    _ = set_reference(ann, high, low)
    seen = report_of(ann, high).quantities[0].difference else panic("both have means")
    expect (seen.mean / 1e100).to_fixed(4) == "1.0000"
    expect seen.standard_error.map(it => (it / 1e100).to_fixed(4)) == "0.7071"
  })
}

// The model does by hand what a scientist would, with the two reports side by side.
fn plain_difference(own: QuantitySeen, reference: ReportSeen) -> DifferenceSeen? {
  other = try reference.quantities.first_where(it => it.quantity == own.quantity)
  errors = [own.standard_error, other.standard_error].filter_map(it => it)
  DifferenceSeen {
    mean: (try own.mean) - (try other.mean),
    standard_error: if errors.size < 2 { none } else { errors.sum(it => it * it).sqrt() },
    settled: [own, other].all(it => it.settled),
  }
}

data DrawnSystem { runs: [Outputs; 2], targets: Targets }
type DrawnPair = [DrawnSystem; 2]

test "projects that name each other get the differences of a plain model" (drawn: DrawnPair) {
  set_time_limit(5m)
  with_server(() => {
    ann = sign_up("ann")
    projects = List.filled_by(
      2,
      i => project_drawn_as(ann, drawn[i].runs, drawn[i].targets, seed: 1 + 4 * i),
    )
    alone = projects.map(project => report_of(ann, project))
    plans = projects.map(project => plan_of(ann, project))
    for i, project in projects { _ = set_reference(ann, project, projects[1 - i]) }

    for i, project in projects {
      expect report_of(ann, project) == ReportSeen {
        ..alone[i],
        reference: id_of(projects[1 - i]),
        quantities: alone[i].quantities.map(part => {
          QuantitySeen { ..part, difference: plain_difference(part, alone[1 - i]) }
        }),
      }

      expect plan_of(ann, project) == plans[i]
    }
  })
}
