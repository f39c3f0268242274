// These tests break each rule in `State.rules` on purpose. The routes never do, so nothing else
// would notice if a rule were weakened or removed. Several rules may refuse one edit, so each test
// names the rule that it expects.

// Returns the first rule that stops `user_id` from making this edit to the project "p", in which
// Ann is the lead, and Bo and Di are scientists. Bo owns its run "r".
fn broken_rule(user_id: Str, make_edit: fn(edit State)) -> Text? {
  var before = State {}
  before.projects.insert("p", Private("p", Project { title: "Ligand 7", founder_id: "ann" }))
  before.people.insert(("p", "ann"), :lead)
  before.people.insert(("p", "bo"), :scientist)
  before.people.insert(("p", "di"), :scientist)
  put_run(edit before, [500])
  put_page(edit before, 0, [(10, 1.0), (20, 2.0)])
  put_count(edit before, 2)
  var after = copy before, tx = saved_state.fake_tx(user_id, Moment.epoch())
  make_edit(edit after)
  saved_state.run_rules(before, after, edit tx)
  "{(try tx.broken_rule).text()}"
}

fn put_run(edit state: State, take checkpoints: List<timeline.Step>) {
  state.runs.put(("p", "r"), Private("p", Run {
    owner_id: "bo",
    timeline: Timeline { checkpoints },
  }))
}

fn put_page(edit state: State, from_step: Int, values: [(timeline.Step, timeline.Value)]) {
  var filled = Page()
  for (step, value) in values {
    _ = filled.add(timeline.Measurement { attempt: 0, step, value })
  }

  state.pages.put(("p", "energy", "r", 0, from_step), Private("p", filled))
}

fn put_count(edit state: State, count: Size) { state.series_sizes.put(("p", "energy", "r"), count) }

test "a project is never removed" {
  expect broken_rule("ann", state => state.projects.remove("p")) == "a project is never removed"
}

test "only a lead chooses a project's people" {
  rule = "only a lead chooses a project's people"
  expect broken_rule("ann", state => state.people.put(("p", "bo"), :lead)) is none
  expect broken_rule("bo", state => state.people.put(("p", "bo"), :lead)) == rule
  expect broken_rule("cy", state => state.people.put(("p", "cy"), :scientist)) == rule
}

test "a project has a lead" {
  expect broken_rule("ann", state => state.people.put(("p", "ann"), :scientist))
    == "A project has to keep a lead."
}

test "only a lead changes a project's settings" {
  user = each("ann", "bo", "cy")
  expected: Text? = if user == "ann" { none } else { "only a lead changes a project's settings" }
  target = Private("p", Target { max_error: 1.0, tolerance: 1.0 })
  expect broken_rule(user, state => state.targets.put(("p", "energy"), target)) == expected
  expect broken_rule(user, state => state.exclusions.put(("p", "r"), Private<Text>("p", "broken")))
    == expected
  expect broken_rule(user, state => state.budgets.put("p", Private<Step>("p", 100))) == expected
  expect broken_rule(user, state => state.references.put("p", Private<Text>("p", "q"))) == expected
}

test "only a project's people change its runs" {
  rule = "only a project's people change its runs"
  expect broken_rule("bo", state => put_run(edit state, [500, 100])) is none
  expect broken_rule("cy", state => put_run(edit state, [500, 100])) == rule
  expect broken_rule("cy", state => put_page(edit state, 30, [(30, 3.0)])) == rule
  expect broken_rule("cy", state => put_count(edit state, 3)) == rule
}

test "only its owner or a lead adds to a run" {
  rule = "only its owner or a lead adds to a run"
  expect broken_rule(each("ann", "bo"), state => {
    put_run(edit state, [500, 100])
    put_page(edit state, 30, [(30, 3.0)])
    put_count(edit state, 3)
  }) is none

  expect broken_rule("di", state => put_run(edit state, [500, 100])) == rule
  expect broken_rule("di", state => put_page(edit state, 30, [(30, 3.0)])) == rule
  expect broken_rule("di", state => put_count(edit state, 3)) == rule

  // Nor can a scientist take a run over, or start one for someone else.
  dis_run = Private("p", Run { owner_id: "di", timeline: Timeline { checkpoints: [500] } })
  expect broken_rule("di", state => state.runs.put(("p", "new"), dis_run)) is none
  expect broken_rule("di", state => state.runs.put(("p", "r"), dis_run)) == rule
  expect broken_rule("bo", state => state.runs.put(("p", "new"), dis_run)) == rule
}

test "a run and its restarts are never taken back" {
  rule = "a run and its restarts are never taken back"
  expect broken_rule("ann", state => put_run(edit state, [])) == rule
  expect broken_rule("ann", state => put_run(edit state, [600, 100])) == rule
  expect broken_rule("ann", state => state.runs.remove(("p", "r"))) == rule
}

test "a stored measurement is never lost or changed" {
  expect broken_rule("bo", state => {
    put_page(edit state, 0, [(10, 1.0), (15, 1.5)])
    put_page(edit state, 20, [(20, 2.0)])
    put_count(edit state, 3)
  }) is none

  rule = "a stored measurement is never lost or changed"
  expect broken_rule("bo", state => put_page(edit state, 0, [(10, 1.0), (15, 1.5)])) == rule
  expect broken_rule("bo", state => put_page(edit state, 0, [(10, 1.0), (20, 2.5)])) == rule
  expect broken_rule("ann", state => state.pages.remove(("p", "energy", "r", 0, 0))) == rule
}

test "a series' pages never overlap" {
  rule = "a series' pages never overlap"
  expect broken_rule("bo", state => put_page(edit state, 20, [(20, 9.0)])) == rule
  expect broken_rule("bo", state => put_page(edit state, 15, [(15, 1.5)])) == rule
  expect broken_rule("bo", state => put_page(edit state, 30, [(20, 9.0), (30, 3.0)])) == rule
  expect broken_rule("bo", state => {
    put_page(edit state, 0, [(10, 1.0), (20, 2.0), (30, 9.0)])
    put_page(edit state, 30, [(30, 3.0)])
  }) == rule
}

fn put_volumes(edit state: State) {
  energies = state.pages.get(("p", "energy", "r", 0, 0)) else panic("it's put first")
  state.pages.put(("p", "volume", "r", 0, 0), energies)
}

test "a series always has a count" {
  expect broken_rule("bo", state => {
    put_volumes(edit state)
    state.series_sizes.put(("p", "volume", "r"), 2)
  }) is none

  rule = "a series always has a count"
  expect broken_rule("bo", state => put_volumes(edit state)) == rule
  expect broken_rule("ann", state => state.series_sizes.remove(("p", "energy", "r"))) == rule
}

test "a series' count is the number of its measurements" {
  rule = "a series' count is the number of its measurements"
  expect broken_rule("bo", state => put_count(edit state, each(0, 1, 3))) == rule
  expect broken_rule("bo", state => put_page(edit state, 30, [(30, 3.0)])) == rule

  // The project's total is right, but one value is counted under the wrong quantity.
  expect broken_rule("bo", state => {
    put_page(edit state, 30, [(30, 3.0)])
    state.series_sizes.put(("p", "volume", "r"), 1)
  }) == rule
}
