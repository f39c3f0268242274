// Reads the server's replies. These types are written apart from the server's own, so that a field
// which is renamed there fails a scene.
import json { Json }
import server/scenarios { Reply, TestClient }

pub fn is_refusal(reply: Reply, status: Int, code: Str) -> Bool {
  reply.status() == status and reply.text_at("error") == code
}

// ## Stored values

pub data Stored is Json { attempt: Int, step: Int, value: F64, abandoned: Bool }

pub fn stored_values(client: TestClient, run: Str) -> List<Stored> {
  json.decode<List<Stored>>(client.get("{run}/measurements/e?limit=10000").json_at("measurements"))
}

// ## Reports

pub data RunSeen is Json {
  run: Text,
  copy_of: Text?,
  abandoned: Int,
  trimmed: Int,
  averaged: Int,
  first_step: Int?,
  last_step: Int?,
  warmed_up: Bool,
  mean: F64?,
  standard_error: F64?,
  block_size: Int?,
  blocks: Int,
}

pub data TargetSeen is Json { max_error: F64, tolerance: F64, min_blocks: Int, min_runs: Int }
pub data DifferenceSeen is Json { mean: F64, standard_error: F64?, settled: Bool }

pub data QuantitySeen is Json {
  quantity: Text,
  settled: Bool,
  obstacles: List<Text>,
  mean: F64?,
  standard_error: F64?,
  spread: F64?,
  difference: DifferenceSeen?,
  target: TargetSeen?,
  runs: List<RunSeen>,
}

pub data ReportSeen is Json {
  settled: Bool,
  reference: Text?,
  quantities: List<QuantitySeen>,
  excluded_runs: Map<Text, Text>,
}

pub fn report_of(client: TestClient, project: Str, quantity: Str? = none) -> ReportSeen {
  path = quantity.map(name => "{project}/report/{name}") else "{project}/report"
  json.decode<ReportSeen>(client.get(path).body)
}

// Returns e's obstacles.
pub fn obstacles(client: TestClient, project: Str) -> List<Text> {
  report_of(client, project, "e").quantities[0].obstacles
}

// Returns a figure such as "50.0148 ± 0.4655".
pub fn rounded(mean: F64?, error: F64?) -> Text {
  [mean, error].filter_map(it => it?.to_fixed(4)).join(" ± ")
}

// ## Plans

pub data NeedSeen is Json { quantity: Text, step: Int? }
pub data EntrySeen is Json { run: Text, action: Text, needs: List<NeedSeen>, until_step: Int? }
pub data TaskSeen is Json { task: Text, quantity: Text? = none, run: Text? = none }

pub data PlanSeen is Json {
  settled: Bool,
  max_step: Int?,
  runs: List<EntrySeen>,
  tasks: List<TaskSeen>,
}

pub fn plan_of(client: TestClient, project: Str) -> PlanSeen {
  json.decode_strict<PlanSeen>(client.get("{project}/plan").body)
}

// Returns a line for each run, as in "b: continue until 3290, e at 3290", and then for each task.
pub fn advice(client: TestClient, project: Str) -> List<Text> {
  plan = plan_of(client, project)
  entries = plan.runs.map(entry => {
    until = entry.until_step.map(step => " until {step}") else ""
    needs =
      entry.needs.map(need => ", {need.quantity}{need.step.map(step => " at {step}") else ""}")
    "{entry.run}: {entry.action}{until}{needs.join("")}"
  })

  entries
    + plan.tasks.map(it => "{it.task}{(it.quantity else it.run).map(name => " {name}") else ""}")
}
