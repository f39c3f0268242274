// The stored data, and the rules that every change to it has to follow.
import server/private_rows { Private }
import server/saved_state { Tx }
import server/store

pub type Title = Text
  where not it.is_blank() and it.char_count() <= 200, "must have 1 to 200 characters"

// One simulated system, and the people who study it.
pub data Project { title: Title }

// A `Private` row belongs to a project, and can only be read through access.stet.
pub type State { pub projects: store.Table<Text, Private<Project>> = store.Table() }
pub State is store.Tables

pub const database = saved_state.Database<State>.new()

pub State is saved_state.Stored {
  keeps_members = true

  fn rules(before: State, after: State, edit tx: Tx) {
    // A new table won't compile until it's listed here.
    State { projects } = after

    projects_stay = projects.all_changes(before.projects, (id, _, _) => projects.has(id))
    tx.guard_rule("a project is never removed", projects_stay)
  }
}
