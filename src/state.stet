// The stored data, and the rules that every change to it has to follow.
import json { Json }
import server/private_rows { Private, Reader }
import server/saved_state { Tx }
import server/store
import ./page { Page }
import ./timeline { Measurement, Step, Timeline }
import ./verdict { Target }

part rules/storage, rules/writers

pub type Title = Text
  where not it.is_blank() and it.char_count() <= 200, "must have 1 to 200 characters"

// The name of a run or a quantity, which can go in a URL as it is.
pub type Name = Text
  where is_name(it), "must be up to 64 letters, digits or _.-, and begin with a letter or digit"

fn is_name(text: Str) -> Bool {
  first = text.get(0) else return false
  (first.is_letter() or first.is_digit())
    and text.size <= 64
    and text.bytes.all(byte => byte.is_letter() or byte.is_digit() or byte is '_' | '.' | '-')
}

// One simulated system, and the people who study it.
pub data Project { title: Title, founder_id: Text }

pub data ProjectIndexes { founder: store.Index<Text> }

pub ProjectIndexes is store.Indexes<Text, Private<Project>> {
  fn add_keys(edit self, _id: Text, stored: Private<Project>) {
    @founder.add(stored.read_for_index(@founder).founder_id)
  }
}

pub type Role = lead | scientist
pub Role is Json

pub data PeopleIndexes { member: store.Index<Text>, leads_of: store.Index<Text> }

pub PeopleIndexes is store.Indexes<(Text, Text), Role> {
  fn add_keys(edit self, key: (Text, Text), role: Role) {
    (project, member) = key
    @member.add(member)
    if role is :lead { @leads_of.add(project) }
  }
}

// One independent simulation of a project's system.
pub data Run { owner_id: Text, timeline: Timeline = Timeline {} }

// A project, a quantity and a run, and then the attempt and step that the page starts from.
pub type PageKey = (Text, Text, Text, Int, Int)

pub data SeriesIndexes { project: store.Index<Text> }

pub SeriesIndexes is store.Indexes<(Text, Text, Text), Size> {
  fn add_keys(edit self, key: (Text, Text, Text), size: Size) { @project.add_amount(key.0, size) }
}

// Every key begins with a project's id. A `Private` row belongs to that project, and can only be
// read through access.stet.
pub type State {
  pub projects: store.Table<Text, Private<Project>, store.InMemory, ProjectIndexes> = store.Table(),

  // By project and member id.
  pub people: store.Table<(Text, Text), Role, store.InMemory, PeopleIndexes> = store.Table(),

  // By project and name.
  pub runs: store.Table<(Text, Text), Private<Run>> = store.Table(),

  // How many measurements are stored, by project, quantity and run.
  pub series_sizes: store.Table<(Text, Text, Text), Size, store.InMemory, SeriesIndexes> =
    store.Table(),

  pub pages: store.Table<PageKey, Private<Page>, store.OnDisk> = store.Table(),

  // By project and quantity.
  pub targets: store.Table<(Text, Text), Private<Target>> = store.Table(),

  // Why a run is left out of every verdict, by project and run.
  pub exclusions: store.Table<(Text, Text), Private<Text>> = store.Table(),

  // The step that no run is told to go past, by project.
  pub budgets: store.Table<Text, Private<Step>> = store.Table(),

  // The id of the project that a project's reports give their differences from, by project.
  pub references: store.Table<Text, Private<Text>> = store.Table(),
}

pub State is store.Tables

pub const database = saved_state.Database<State>.new()

pub fn State.role_of(self, project: Str, member: Str) -> Role? {
  // The rules and the routes both call this, so only this claim would notice a mistake in it.
  claim result == @people.row((project, member))

  @people.get((project, member))
}

// What the rules judge. `writer` is the id of the member that the change is made for.
type Change { before: read State, after: read State, writer: Text }

// Tests the project, quantity and run of each series whose count or pages have changed.
fn Change.all_changed_series(self, holds: fn(Str, Str, Str) -> Bool) -> Bool {
  @after.series_sizes.all_changes(@before.series_sizes, ((project, quantity, run), _, _) => {
    holds(project, quantity, run)
  })
    and @after.pages.all_changes(@before.pages, ((project, quantity, run, _, _), _, _) => {
      holds(project, quantity, run)
    })
}

pub State is saved_state.Stored {
  keeps_members = true

  // Every rule is checked on every change. No route can break one that has a `proved require`.
  fn rules(before: State, after: State, edit tx: Tx) {
    // A new table won't compile until it's listed here, as a reminder to give it rules.
    State {
      projects: _,
      people: _,
      runs: _,
      series_sizes: _,
      pages: _,
      targets: _,
      exclusions: _,
      budgets: _,
      references: _,
    } = after

    change = Change { before, after, writer: tx.user_id }

    // Who may change what, from rules/writers.stet.
    leads_choose =
      tx.keeps_rule("only a lead chooses a project's people", change.leads_choose_people())
    proved require leads_choose

    lead_remains = change.keeps_a_lead()
    tx.guard_rule("a project has a lead", lead_remains, message: "A project has to keep a lead.")

    leads_set =
      tx.keeps_rule("only a lead changes a project's settings", change.leads_set_settings())
    proved require leads_set

    people_write =
      tx.keeps_rule("only a project's people change its runs", change.people_write_runs())
    proved require people_write

    owners_extend =
      tx.keeps_rule("only its owner or a lead adds to a run", change.owners_extend_runs())
    proved require owners_extend

    // What stays stored, and how, from rules/storage.stet.
    projects_stay = tx.keeps_rule("a project is never removed", change.keeps_projects())
    proved require projects_stay

    tx.guard_rule("a run and its restarts are never taken back", change.keeps_restarts())
    tx.guard_rule("a stored measurement is never lost or changed", change.keeps_measurements())
    tx.guard_rule("a series' pages never overlap", change.keeps_pages_apart())

    counts_stay = tx.keeps_rule("a series always has a count", change.keeps_series_counted())
    proved require counts_stay

    tx.guard_rule("a series' count is the number of its measurements", change.keeps_counts_right())
  }
}
