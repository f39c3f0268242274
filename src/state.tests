// These tests break each rule in `State.rules` on purpose. The routes never do, so nothing else
// would notice if a rule were weakened or removed.

// Returns whether the rules let `user_id` make this edit to the project "p", in which Ann is the
// lead and Bo is a scientist.
fn is_allowed(user_id: Str, make_edit: fn(edit State)) -> Bool {
  var before = State {}
  before.projects.insert("p", Private("p", Project { title: "Ligand 7", founder_id: "ann" }))
  before.people.insert(("p", "ann"), :lead)
  before.people.insert(("p", "bo"), :scientist)
  put_run(edit before, [500])
  put_page(edit before, 0, [(10, 1.0), (20, 2.0)])
  var after = copy before, tx = saved_state.fake_tx(user_id, Moment.epoch())
  make_edit(edit after)
  saved_state.run_rules(before, after, edit tx)
  tx.broken_rule is none
}

test "a project is never removed" {
  expect not is_allowed("ann", state => state.projects.remove("p"))
}

test "only a lead chooses a project's people" {
  expect is_allowed("ann", state => state.people.put(("p", "bo"), :lead))
  expect not is_allowed("bo", state => state.people.put(("p", "bo"), :lead))
  expect not is_allowed("cy", state => state.people.put(("p", "cy"), :scientist))
}

test "a project has a lead" {
  expect not is_allowed("ann", state => state.people.put(("p", "ann"), :scientist))
}

fn put_run(edit state: State, take checkpoints: List<timeline.Step>) {
  state.runs.put(("p", "r"), Private("p", Run {
    owner_id: "bo",
    timeline: Timeline { checkpoints },
  }))
}

test "only a project's people change its runs" {
  expect is_allowed("bo", state => put_run(edit state, [500, 100]))
  expect not is_allowed("cy", state => put_run(edit state, [500, 100]))
  expect not is_allowed("cy", state => put_page(edit state, 30, [(30, 3.0)]))
  expect not is_allowed("cy", state => state.series_sizes.put(("p", "energy", "r"), 1))
}

test "a run and its restarts are never taken back" {
  expect not is_allowed("ann", state => put_run(edit state, []))
  expect not is_allowed("ann", state => put_run(edit state, [600, 100]))
  expect not is_allowed("ann", state => state.runs.remove(("p", "r")))
}

fn put_page(edit state: State, from_step: Int, values: [(timeline.Step, timeline.Value)]) {
  var filled = Page()
  for (step, value) in values {
    _ = filled.add(timeline.Measurement { attempt: 0, step, value })
  }

  state.pages.put(("p", "energy", "r", 0, from_step), Private("p", filled))
}

test "a stored measurement is never lost or changed" {
  expect is_allowed("bo", state => {
    put_page(edit state, 0, [(10, 1.0), (15, 1.5)])
    put_page(edit state, 20, [(20, 2.0)])
  })

  expect not is_allowed("bo", state => put_page(edit state, 0, [(10, 1.0), (15, 1.5)]))
  expect not is_allowed("bo", state => put_page(edit state, 0, [(10, 1.0), (20, 2.5)]))
  expect not is_allowed("ann", state => state.pages.remove(("p", "energy", "r", 0, 0)))
}

test "only a lead sets a target or excludes a run" {
  user = each("ann", "bo", "cy")
  target = Private("p", Target { max_error: 1.0, tolerance: 1.0 })
  expect is_allowed(user, state => state.targets.put(("p", "energy"), target)) == (user == "ann")
  expect is_allowed(user, state => state.exclusions.put(("p", "r"), Private<Text>("p", "broken")))
    == (user == "ann")
}
