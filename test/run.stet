// Fills the longest series that the built server takes, in a project and in its reference, and
// reports and plans after a kill.
import exec
import ./driver { Project, batch_size, ensure, series_size }

fn fill(project: Project) {
  project.add_run("r1")
  for from in 0..2 * (series_size - batch_size) by 2 * batch_size {
    ensure(project.post_batch("r1", from, 2) == 200, "a batch of even steps is taken")
  }

  // The costliest batch has each of its values in a different page.
  ensure(project.post_batch("r1", 1, 1_998) == 200, "a scattered batch is taken")
  ensure(project.post_batch("r1", 3, 2) == 409, "a full series takes no more")
  ensure(project.post_batch("r1", 0, 2) == 200, "a full series still takes a repeat")
}

fn main() {
  var server = driver.start()
  project = Project.create()
  fill(project)
  fill(project.add_reference())
  project.ask_too_much(max_step: 20_000_000)

  _ = exec.stop(server, :kill, 0s)
  server = driver.start()
  report = project.report()
  ensure(report.value_count() == series_size, "every value outlasts a kill")
  ensure(report.difference() == 0.0, "the same values in the reference make no difference")
  ensure(project.plan().runs[0].until_step == 20_000_000, "the run continues up to the budget")
  ensure(exec.stop(server, :term, 10s) is :exited(0), "the server stops cleanly")
}
