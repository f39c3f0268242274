// Fills the largest project that the built server takes, and a reference as large, and times its
// report and its plan. This takes several minutes, and several GB of disk.
import exec
import /test/driver { Project, Report, batch_size, ensure, series_size }

const runs = 40

fn fill(project: Project) {
  for run in 0..runs {
    project.add_run("r{run}")
    for from in 0..series_size by batch_size {
      ensure(project.post_batch("r{run}", from, 1) == 200, "a batch is taken")
    }
  }

  project.add_run("extra")
  ensure(project.post_batch("extra", 0, 1) == 409, "a full project takes no more")
}

fn timed_report(project: Project, label: Str) -> Report {
  began = Clock.monotonic()
  report = project.report()
  Console.print("The report {label} took {Clock.monotonic() - began}.")
  ensure(report.value_count() == runs * series_size, "the report covers every value")
  ensure(report.copies_of("r0") == runs - 1, "each later run is a copy of the first")
  report
}

fn main() {
  server = driver.start()
  project = Project.create()
  fill(project)
  _ = timed_report(project, "with no reference")

  fill(project.add_reference())
  difference = timed_report(project, "with a reference").difference()
  ensure(difference == 0.0, "the same values in the reference make no difference")

  project.ask_too_much(max_step: 20_000_000)
  asked = Clock.monotonic()
  plan = project.plan()
  Console.print("The plan took {Clock.monotonic() - asked}.")
  ensure(plan.runs.count(run => run.action == "wait") == runs - 1, "each copy waits")
  ensure(plan.runs.count(run => run.until_step == 20_000_000) == 2, "the others continue")
  ensure(exec.stop(server, :term, 10s) is :exited(0), "the server stops cleanly")
}
