// The stored data, and the rules that every change to it has to follow.
import json { Json }
import server/private_rows { Private, Reader }
import server/saved_state { Tx }
import server/store
import ./page { Page }
import ./timeline { Step, Timeline }
import ./verdict { Target }

pub type Title = Text
  where not it.is_blank() and it.char_count() <= 200, "must have 1 to 200 characters"

// The name of a run or a quantity, which can go in a URL as it is.
pub type Name = Text
  where is_name(it), "must be up to 64 letters, digits or _.-, and begin with a letter or digit"

fn is_name(text: Str) -> Bool {
  first = text.get(0) else return false
  (first.is_letter() or first.is_digit())
    and text.size <= 64
    and text.bytes.all(byte => byte.is_letter() or byte.is_digit() or byte is '_' | '.' | '-')
}

// One simulated system, and the people who study it.
pub data Project { title: Title, founder_id: Text }

pub data ProjectIndexes { founder: store.Index<Text> }

pub ProjectIndexes is store.Indexes<Text, Private<Project>> {
  fn add_keys(edit self, _id: Text, stored: Private<Project>) {
    @founder.add(stored.read_for_index(@founder).founder_id)
  }
}

pub type Role = lead | scientist
pub Role is Json

pub data PeopleIndexes { member: store.Index<Text>, leads_of: store.Index<Text> }

pub PeopleIndexes is store.Indexes<(Text, Text), Role> {
  fn add_keys(edit self, key: (Text, Text), role: Role) {
    (project, member) = key
    @member.add(member)
    if role is :lead { @leads_of.add(project) }
  }
}

// One independent simulation of a project's system.
pub data Run { owner_id: Text, timeline: Timeline = Timeline {} }

// A project, a quantity and a run, and then the attempt and step that the page starts from.
pub type PageKey = (Text, Text, Text, Int, Int)

pub data SeriesIndexes { project: store.Index<Text> }

pub SeriesIndexes is store.Indexes<(Text, Text, Text), Size> {
  fn add_keys(edit self, key: (Text, Text, Text), size: Size) { @project.add_amount(key.0, size) }
}

// Every key begins with a project's id. A `Private` row belongs to that project, and can only be
// read through access.stet.
pub type State {
  pub projects: store.Table<Text, Private<Project>, store.InMemory, ProjectIndexes> = store.Table(),

  // By project and member id.
  pub people: store.Table<(Text, Text), Role, store.InMemory, PeopleIndexes> = store.Table(),

  // By project and name.
  pub runs: store.Table<(Text, Text), Private<Run>> = store.Table(),

  // How many measurements are stored, by project, quantity and run.
  pub series_sizes: store.Table<(Text, Text, Text), Size, store.InMemory, SeriesIndexes> =
    store.Table(),

  pub pages: store.Table<PageKey, Private<Page>, store.OnDisk> = store.Table(),

  // By project and quantity.
  pub targets: store.Table<(Text, Text), Private<Target>> = store.Table(),

  // Why a run is left out of every verdict, by project and run.
  pub exclusions: store.Table<(Text, Text), Private<Text>> = store.Table(),

  // The step that no run is told to go past, by project.
  pub budgets: store.Table<Text, Private<Step>> = store.Table(),

  // The id of the project that a project's reports give their differences from, by project.
  pub references: store.Table<Text, Private<Text>> = store.Table(),
}

pub State is store.Tables

pub const database = saved_state.Database<State>.new()

pub fn State.role_of(self, project: Str, member: Str) -> Role? {
  // The rules and the routes both call this, so only this claim would notice a mistake in it.
  claim result == @people.row((project, member))

  @people.get((project, member))
}

fn State.has_person(self, project: Str, member: Str) -> Bool {
  @role_of(project, member) is not none
}

fn State.has_lead(self, project: Str, member: Str) -> Bool { @role_of(project, member) == :lead }

// Returns whether the reader's project has this run, and the member is its owner or a lead.
fn State.may_extend(self, reader: Reader, name: Str, member: Str) -> Bool {
  // This runs for each page, and `get` would copy all of the run's restarts.
  is_lead = @has_lead(reader.owner, member)
  @runs.read((reader.owner, name), row => {
    row.read(reader) is some(run) and (is_lead or run.owner_id == member)
  }) else false
}

// Returns whether all that a page had is still in it, or in the pages that were split from it.
fn State.still_holds(self, reader: Reader, key: PageKey, earlier: Page) -> Bool {
  wanted = earlier.measurements
  last = wanted.last() else return true
  var found = 0
  for row in @pages.all().from(key).through((key.0, key.1, key.2, last.attempt, last.step)) {
    later = row.value().read(reader) else return false
    for measurement in later.measurements {
      if found < wanted.size and measurement == wanted[found] { found += 1 }
    }
  }

  found == wanted.size
}

// Returns whether a page's measurements lie from its own key up to the next page's.
fn State.is_in_place(self, key: PageKey, page: Page) -> Bool {
  first = page.measurements.first() else return true
  last = page.measurements[page.measurements.size - 1]
  overlapped = @pages.all().after(key).through((key.0, key.1, key.2, last.attempt, last.step))
  (key.3, key.4) <= (first.attempt, first.step) and overlapped.limit(1).keys().is_empty()
}

// Returns whether the series' page before this key, if it has one, ends before the key.
fn State.has_room_at(self, reader: Reader, key: PageKey) -> Bool {
  earlier = @pages.all().under((key.0, key.1, key.2)).before(key).reversed().limit(1).values()
  previous = (earlier.first() else return true).read(reader) else return false
  previous.measurements.last() is not some(last) or (last.attempt, last.step) < (key.3, key.4)
}

// Returns whether each series' count has moved by as much as its pages have since `before`.
fn State.counts_follow_pages(self, before: State, size_of: fn(Private<Page>?) -> Int) -> Bool {
  var uncounted = Map<(Text, Text, Text), Int>()
  _ = @pages.all_changes(before.pages, (key, old_row, new_row) => {
    uncounted.get_or_insert((key.0, key.1, key.2), 0) += size_of(new_row) - size_of(old_row)
    true
  })

  _ = @series_sizes.all_changes(before.series_sizes, (key, old_size, new_size) => {
    uncounted.get_or_insert(key, 0) -= (new_size else 0) - (old_size else 0)
    true
  })

  uncounted.all((_, difference) => difference == 0)
}

pub State is saved_state.Stored {
  keeps_members = true

  fn rules(before: State, after: State, edit tx: Tx) {
    // A new table won't compile until it's listed here.
    State {
      projects,
      people,
      runs,
      series_sizes,
      pages,
      targets,
      exclusions,
      budgets,
      references,
    } = after

    projects_stay = projects.all_changes(before.projects, (id, _, _) => projects.has(id))
    kept_projects_stay = tx.keeps_rule("a project is never removed", projects_stay)
    proved require kept_projects_stay

    leads_choose = people.all_changes(before.people, ((project, member), _, _) => {
      is_founding = not before.projects.has(project) and member == tx.user_id
      is_founding or before.has_lead(project, tx.user_id)
    })

    kept_leads_choose = tx.keeps_rule("only a lead chooses a project's people", leads_choose)
    proved require kept_leads_choose

    lead_remains = people.all_changes(before.people, ((project, _), _, _) => {
      people.count_by(it => it.leads_of, project) > 0
    })

    tx.guard_rule("a project has a lead", lead_remains, message: "A project has to keep a lead.")

    leads_judge = targets.all_changes(
      before.targets,
      (key, _, _) => before.has_lead(key.0, tx.user_id),
    )
      and exclusions.all_changes(
        before.exclusions,
        (key, _, _) => before.has_lead(key.0, tx.user_id),
      )
    kept_leads_judge = tx.keeps_rule("only a lead sets a target or excludes a run", leads_judge)
    proved require kept_leads_judge

    leads_budget =
      budgets.all_changes(before.budgets, (id, _, _) => before.has_lead(id, tx.user_id))
    kept_leads_budget = tx.keeps_rule("only a lead changes the budget", leads_budget)
    proved require kept_leads_budget

    leads_refer =
      references.all_changes(before.references, (id, _, _) => before.has_lead(id, tx.user_id))
    kept_leads_refer = tx.keeps_rule("only a lead changes the reference", leads_refer)
    proved require kept_leads_refer

    only_people = runs.all_changes(before.runs, (key, _, _) => before.has_person(key.0, tx.user_id))
      and series_sizes.all_changes(
        before.series_sizes,
        (key, _, _) => before.has_person(key.0, tx.user_id),
      )
      and pages.all_changes(before.pages, (key, _, _) => before.has_person(key.0, tx.user_id))
    kept_only_people = tx.keeps_rule("only a project's people change its runs", only_people)
    proved require kept_only_people

    // A lead's key has less reach, but only access.stet can tell a key from a session.
    owners_extend = runs.all_changes(before.runs, ((project, run), old_row, _) => {
      reader = private_rows.read_as(project)
      if old_row is none {
        after.may_extend(reader, run, tx.user_id)
      } else {
        before.may_extend(reader, run, tx.user_id)
      }
    })
      and series_sizes.all_changes(
        before.series_sizes,
        (key, _, _) => after.may_extend(private_rows.read_as(key.0), key.2, tx.user_id),
      )
      and pages.all_changes(
        before.pages,
        (key, _, _) => after.may_extend(private_rows.read_as(key.0), key.2, tx.user_id),
      )
    kept_owners_extend = tx.keeps_rule("only its owner or a lead adds to a run", owners_extend)
    proved require kept_owners_extend

    restarts_stay = runs.all_changes(before.runs, ((project, _), old_row, new_row) => {
      reader = private_rows.read_as(project)
      earlier = (old_row else return true).read(reader) else return false
      later = new_row?.read(reader) else return false
      later.timeline.extends(earlier.timeline)
    })

    tx.guard_rule("a run and its restarts are never taken back", restarts_stay)

    measurements_stay = pages.all_changes(before.pages, (key, old_row, _) => {
      reader = private_rows.read_as(key.0)
      earlier = (old_row else return true).read(reader) else return false
      after.still_holds(reader, key, earlier)
    })

    tx.guard_rule("a stored measurement is never lost or changed", measurements_stay)

    // Overlapping pages could hold a step twice, and no later change could take one of them out.
    pages_apart = pages.all_changes(before.pages, (key, old_row, new_row) => {
      reader = private_rows.read_as(key.0)
      page = (new_row else return true).read(reader) else return false
      after.is_in_place(key, page) and (old_row is not none or after.has_room_at(reader, key))
    })

    tx.guard_rule("a series' pages never overlap", pages_apart)

    // A report finds a quantity's runs by their counts, so it would miss a series that had none.
    series_stay = series_sizes.all_changes(
      before.series_sizes,
      (key, _, _) => series_sizes.has(key),
    ) and pages.all_changes(before.pages, (key, _, _) => series_sizes.has((key.0, key.1, key.2)))
    kept_series_stay = tx.keeps_rule("a series always has a count", series_stay)
    proved require kept_series_stay

    counts_match = after.counts_follow_pages(before, row => {
      stored = row else return 0
      stored.read(private_rows.read_as(stored.owner))?.measurements.size else 0
    })

    tx.guard_rule("a series' count is the number of its measurements", counts_match)
  }
}
