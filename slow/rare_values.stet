// Measures README.md's figures for a quantity with rare, large values. Pairs of jobs follow their
// plans on independent values of exp(sx − s²/2), for a standard normal x, so the true mean is 1.
import exec
import random
import /test/driver { Project, ensure }

const draws = 500

// A job asks for its plan again after this many values at most.
const stretch = 2_000

// A job posts one value at each step.
data Job { rng: random.Rng, posted: Int = 0, total: F64 = 0.0 }

// Posts the job's next stretch. Returns false if it wasn't told to continue.
fn Job.advance(edit self, project: Project, run: Str, s: F64) -> Bool {
  plan = project.plan_for(run)
  if plan.action != "continue" { return false }
  count = min(stretch, plan.until_step.map(step => step + 1 - @posted) else stretch)
  values = List.filled_by(count, _ => (s * @rng.normal() - s * s / 2.0).exp())
  ensure(project.post_values(run, @posted, 1, values) == 200, "a stretch is taken")
  @posted += count
  @total += values.sum()
  true
}

// `untrimmed` is the mean that the same runs would have had with all of their values.
data Outcome { mean: F64, standard_error: F64, untrimmed: F64 }

fn settle(project: Project, s: F64, draw: Int) -> Outcome {
  project.set_target(`{"max_error":0.1,"tolerance":0.5}`)
  project.add_run("a")
  project.add_run("b")
  var a = Job { rng: random.new(u64(2 * draw)) }, b = Job { rng: random.new(u64(2 * draw + 1)) }
  loop {
    went_on = [a.advance(project, "a", s), b.advance(project, "b", s)]
    if not went_on.has(true) { break }
  }

  part = project.report().quantities[0]
  ensure(part.settled, "jobs only end once the quantity has settled")
  (some(mean), some(standard_error)) = (part.mean, part.standard_error) else panic("it's settled")
  Outcome {
    mean,
    standard_error,
    untrimmed: (a.total / F64(a.posted) + b.total / F64(b.posted)) / 2.0,
  }
}

fn main() {
  server = driver.start()
  for s in [1.0, 2.0, 3.0] {
    // A member can only found so many projects.
    first = Project.create(lead: "lead{s}")
    outcomes = List.filled_by(draws, draw => settle(first.start_another("Draw {draw}"), s, draw))
    mean = outcomes.sum(it => it.mean) / F64(draws)
    untrimmed = outcomes.sum(it => it.untrimmed) / F64(draws)
    misled = outcomes.count(it => (it.mean - 1.0).abs() > 4.0 * it.standard_error)
    Console.print("With s = {s}, all {draws} settled, at {mean.to_fixed(2)} on average")
    Console.print(
      "({untrimmed.to_fixed(2)} untrimmed), and {misled} were over four error bars out."
    )
  }

  ensure(exec.stop(server, :term, 10s) is :exited(0), "the server stops cleanly")
}
