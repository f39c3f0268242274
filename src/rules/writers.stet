// The rules on who may change what. `State.rules` names and enforces them.
part of state

fn Change.leads_choose_people(self) -> Bool {
  @after.people.all_changes(@before.people, ((project, member), _, _) => {
    is_founding = not @before.projects.has(project) and member == @writer
    is_founding or @is_by_lead(project)
  })
}

fn Change.keeps_a_lead(self) -> Bool {
  @after.people.all_changes(@before.people, ((project, _), _, _) => {
    @after.people.count_by(it => it.leads_of, project) > 0
  })
}

// A project's settings are its targets, exclusions, budget and reference.
fn Change.leads_set_settings(self) -> Bool {
  @after.targets.all_changes(@before.targets, ((project, _), _, _) => @is_by_lead(project))
    and @after.exclusions.all_changes(
      @before.exclusions,
      ((project, _), _, _) => @is_by_lead(project),
    )
    and @after.budgets.all_changes(@before.budgets, (project, _, _) => @is_by_lead(project))
    and @after.references.all_changes(@before.references, (project, _, _) => @is_by_lead(project))
}

fn Change.people_write_runs(self) -> Bool {
  @after.runs.all_changes(@before.runs, ((project, _), _, _) => @is_by_person(project))
    and @all_changed_series((project, _, _) => @is_by_person(project))
}

// A lead's key has less reach, but only access.stet can tell a key from a session.
fn Change.owners_extend_runs(self) -> Bool {
  @after.runs.all_changes(@before.runs, ((project, run), old_row, _) => {
    if old_row is none {
      @after.may_extend(project, run, @writer)
    } else {
      @before.may_extend(project, run, @writer)
    }
  }) and @all_changed_series((project, _, run) => @after.may_extend(project, run, @writer))
}

fn Change.is_by_person(self, project: Str) -> Bool { @before.role_of(project, @writer) is not none }
fn Change.is_by_lead(self, project: Str) -> Bool { @before.role_of(project, @writer) == :lead }

// Returns whether the project has this run, and the member is its owner or a lead.
fn State.may_extend(self, project: Str, name: Str, member: Str) -> Bool {
  reader = private_rows.read_as(project)
  is_lead = @role_of(project, member) == :lead

  // This runs for each page, and `get` would copy all of the run's restarts.
  @runs.read((project, name), row => {
    row.read(reader) is some(run) and (is_lead or run.owner_id == member)
  }) else false
}
