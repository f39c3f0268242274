// Starts the real server on a simulated network, disk and clock, and sends it requests. A project
// or a run is passed around as its path.
import json { Json }
import server/scenarios { Reply, TestClient, anonymous, as_user }
import /src/main

pub fn with_server(scene: fn()) { scenarios.run(main.main, scene) }

// ## Accounts

pub fn sign_up(name: Str) -> TestClient {
  as_user(name).with_login(anonymous().post("/join", "name={name}&password={name}+password", :form))
}

pub fn log_in(name: Str) -> TestClient {
  as_user(name)
    .with_login(anonymous().post("/login", "name={name}&password={name}+password", :form))
}

pub fn create_key(owner: TestClient) -> Reply {
  owner.post(
    "/keys",
    json.object()
      .put("label", "{owner.name}'s job")
      .put("password", "{owner.name} password")
      .finish(),
  )
}

pub fn job_with(key: Reply, name: Str) -> TestClient {
  as_user(name).with_header("authorization", "Bearer {key.text_at("key")}")
}

// ## Projects and their people

// Returns the path of a new project.
pub fn start_project(lead: TestClient, title: Str = "Ligand 7") -> Text {
  id = lead.post("/projects", json.object().put("title", title).finish()).text_at("id")
  "/projects/{id}"
}

pub fn id_of(project: Str) -> Str { project.trim_prefix("/projects/") }

pub fn set_role(client: TestClient, project: Str, name: Str, role: Str) -> Reply {
  client.put("{project}/people/{name}", json.object().put("role", role).finish())
}

pub fn add_scientist(lead: TestClient, project: Str, name: Str) -> TestClient {
  scientist = sign_up(name)
  expect set_role(lead, project, "{name}", "scientist").status() == 200
  scientist
}

// ## Runs

// Returns the path of a new run.
pub fn start_run(owner: TestClient, project: Str, name: Str) -> Text {
  expect owner.post("{project}/runs", json.object().put("name", name).finish()).status() == 201
  "{project}/runs/{name}"
}

pub fn restart(job: TestClient, run: Str, attempt: Int, checkpoint: Int) -> Reply {
  job.post(
    "{run}/restarts",
    json.object().put("attempt", attempt).put("checkpoint", checkpoint).finish(),
  )
}

// A step, and the value that was measured at it.
pub type Point = (Int, F64)

data Frame is Json { step: Int, values: Map<Text, F64> }
data Batch is Json { attempt: Int, frames: List<Frame> }

// Posts one batch, which gives each of the quantities these values.
pub fn post(
  job: TestClient,
  run: Str,
  attempt: Int,
  points: [Point],
  quantities: [Text] = ["e"],
) -> Reply {
  frames = points.map(((step, value)) => {
    Frame { step, values: Map.of(quantities, name => (name, value)) }
  })

  job.post("{run}/measurements", json.encode(Batch { attempt, frames }))
}

// ## What a lead sets

pub fn set_target(
  lead: TestClient,
  project: Str,
  quantity: Str,
  max_error: F64,
  min_runs: Int = 2,
) {
  target = json.object().put("max_error", max_error).put("tolerance", 5).put("min_runs", min_runs)
  expect lead.put("{project}/targets/{quantity}", target.finish()).status() == 200
}

pub fn exclude(client: TestClient, run: Str, reason: Str) -> Reply {
  client.put("{run}/exclusion", json.object().put("reason", reason).finish())
}

pub fn set_budget(client: TestClient, project: Str, max_step: Int) -> Reply {
  client.put("{project}/budget", json.object().put("max_step", max_step).finish())
}

// `reference` is a project's path, or an id.
pub fn set_reference(client: TestClient, project: Str, reference: Str) -> Reply {
  client.put("{project}/reference", json.object().put("project", id_of(reference)).finish())
}
