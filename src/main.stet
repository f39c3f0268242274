// A service that collects values from molecular simulations, and decides whether their averages
// have settled. NOTES.md lists what must always hold.

import cores
import settings
import system
import server/auth
import server/config
import server/http
import server/members
import server/private_rows
import server/saved_state
import server/saved_state_disk
import ./access
import ./routes/accounts
import ./routes/budget
import ./routes/exclusions
import ./routes/measurements
import ./routes/projects
import ./routes/reference
import ./routes/reports
import ./routes/runs
import ./routes/targets
import ./state { database }

// A project's rows can only be read for one of its people. That takes this claim and the two in
// access.stet.
claim never uses private_rows.read_as except [
  access.viewer_for,
  access.writer_for,
  state.State.rules,
]

// Only the list of the caller's own projects is read without first asking who belongs to a project.
claim never uses saved_state.Database.read except [access.read_project, projects.list]
claim never uses saved_state.Database.state except [saved_state.Database.read]

fn add_routes(edit router: http.Router<Text>) {
  accounts.add_routes(edit router)
  projects.add_routes(edit router)
  targets.add_routes(edit router)
  exclusions.add_routes(edit router)
  budget.add_routes(edit router)
  reference.add_routes(edit router)
  router.with(accounts.for_jobs, group => {
    runs.add_routes(edit group)
    measurements.add_routes(edit group)
    reports.add_routes(edit group)
  })

  router.health("/healthz", () => true)
}

fn sign_in(request: http.SignInRequest) -> auth.SignIn<Text> {
  members.identify_caller(request, database.members())
}

// HOSTS lists the names that the server answers to, and DATA is the folder for its data.
fn main() {
  system.private_file_modes()  // so that this machine's other users can't read what it saves
  host = settings.host("HOST") else "127.0.0.1"
  port = settings.port("PORT") else 8080

  http_config = http.Config { max_body: 65_536 }

  // Check the settings first, since opening the data may upgrade it, and that can't be undone.
  http_config.validate(host)
  with saved_state.Store = saved_state_disk.open(database) {
    cores.each(config.core_count(port), _ => {
      http.serve(
        host,
        port,
        http_config,
        sign_in,
        http.coded_errors,
        add_routes,
        store: database.upkeep(),
      )
    })
  }
}
