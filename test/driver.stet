// What the scripts share. They need the built program's path in PROGRAM, a free port in PORT, and
// its address in URL.
import error
import exec
import json { Json }
import settings
import web

pub const batch_size = 5_000
pub const series_size = 5_000_000

// Starts the server, and waits until it says that it's ready.
pub fn start() -> exec.Child {
  program = settings.program("PROGRAM") else panic("PROGRAM isn't set")
  options = exec.Start { output: :pipe, error: :inherit, overrides: exec.any_environment() }
  :started(server) = exec.start(program, options) else panic("the server didn't start")
  if Exec.stream(server, :output)?.next() is none { panic("the server didn't start") }
  server
}

data Joined is Json { token: Text }
data Created is Json { id: Text }

// A signed-in lead's view of a new project.
pub data Project { api: web.Client, id: Text }

pub fn Project.create(lead: Str = "ann") -> Project {
  url = settings.url("URL") else panic("URL isn't set")
  var api = web.Client { site: web.site(url), timeout: 240s }
  account = json.object().put("name", lead).put("password", "a long password").finish()
  token = api.post_json<Joined>("/join", account).token
  api.auth = web.bearer_from_secret(copy token, url)
  Project { id: api.post_json<Created>("/projects", `{"title":"Ligand 7"}`).id, api }
}

// Starts another project under the same lead.
pub fn Project.start_another(self, title: Str) -> Project {
  id = @api.post_json<Created>("/projects", json.object().put("title", title).finish()).id
  Project { api: @api, id }
}

// Starts another project, and names it as this one's reference.
pub fn Project.add_reference(self) -> Project {
  water = @start_another("Water")
  _ = @api.request("/projects/{@id}/reference", web.Request {
    method: "PUT",
    body: :json(json.object().put("project", water.id).finish()),
  })

  water
}

pub fn Project.add_run(self, name: Str) {
  _ = @api.post("/projects/{@id}/runs", :json(json.object().put("name", name).finish()))
}

data Energy is Json { energy: F64 }
data Frame is Json { step: Int, values: Energy }
data Batch is Json { attempt: Int, frames: List<Frame> }

// Posts the largest batch, and returns the status. Each value depends only on its step.
pub fn Project.post_batch(self, run: Str, from: Int, stride: Int) -> Int {
  @post_values(
    run,
    from,
    stride,
    List.filled_by(batch_size, i => F64((from + i * stride).pow(2) % 1_009)),
  )
}

// Posts these as one batch, and returns the status.
pub fn Project.post_values(self, run: Str, from: Int, stride: Int, values: [F64]) -> Int {
  frames = List.filled_by(values.size, i => {
    Frame { step: from + i * stride, values: Energy { energy: values[i] } }
  })

  body = json.encode(Batch { attempt: 0, frames })
  sent = @api.send("/projects/{@id}/runs/{run}/measurements", web.Request {
    method: "POST",
    body: :json(body),
  })

  :response(response) = sent else panic("the server didn't answer")
  response.status
}

data RunReport is Json { copy_of: Text?, trimmed: Int, averaged: Int }
data Difference is Json { mean: F64 }

pub data QuantityReport is Json {
  settled: Bool,
  mean: F64?,
  standard_error: F64?,
  difference: Difference?,
  runs: List<RunReport>,
}

pub data Report is Json { quantities: List<QuantityReport> }

pub fn Project.report(self) -> Report { @api.get_json<Report>("/projects/{@id}/report") }

// Returns how many surviving values the report accounts for.
pub fn Report.value_count(self) -> Int {
  @quantities.sum(quantity => quantity.runs.sum(run => run.trimmed + run.averaged))
}

pub fn Report.difference(self) -> F64? { @quantities[0].difference?.mean }

pub fn Report.copies_of(self, original: Str) -> Int {
  @quantities.sum(quantity => quantity.runs.count(run => run.copy_of == original))
}

pub fn Project.set_target(self, target: Str) {
  _ = @api.request("/projects/{@id}/targets/energy", web.Request {
    method: "PUT",
    body: :json(target),
  })
}

// Sets a target that no run can meet, and a budget.
pub fn Project.ask_too_much(self, max_step: Int) {
  @set_target(`{"max_error":1e-100,"tolerance":1}`)
  budget = json.object().put("max_step", max_step).finish()
  _ = @api.request("/projects/{@id}/budget", web.Request { method: "PUT", body: :json(budget) })
}

pub data RunPlan is Json { action: Text, until_step: Int? }
pub data Plan is Json { runs: List<RunPlan> }

pub fn Project.plan(self) -> Plan { @api.get_json<Plan>("/projects/{@id}/plan") }

pub fn Project.plan_for(self, run: Str) -> RunPlan {
  @api.get_json<RunPlan>("/projects/{@id}/runs/{run}/plan")
}

pub fn ensure(holds: Bool, what: Literal) {
  if not holds { fail error.other("expected that {what}") }
}
