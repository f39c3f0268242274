// The routes for projects and their people.
import error
import json { Json }
import server/http { Created, Reply, Request, Response, SignedIn }
import server/members { Member }
import server/private_rows { Private }
import server/saved_state { Tx }
import server/verbs { Verbs }
import ../access
import ../limits
import ../state { database, Project, Role, State, Title }

pub fn add_routes(edit router: http.Router<Text>) {
  router.write("POST /projects", create)
  router.read("GET /projects", list)
  router.read("GET /projects/:project/people", list_people)
  router.write("PUT /projects/:project/people/:name", set_role)
  router.write("DELETE /projects/:project/people/:name", remove_person)
}

data NewProject is Json { title: Title }
data ProjectView is Json { id: Text, title: Text, role: Role }

fn create(caller: SignedIn<Text>, request: Request, new: NewProject) -> Response {
  database.write(request, caller, (state, tx) => {
    founded = state.projects.count_by(it => it.founder, tx.user_id)
    limits.check_quota(founded + 1, limits.max_projects_per_founder, "projects for each founder")
    id = tx.new_id()
    state.projects.insert(id, Private(id, Project { title: new.title, founder_id: tx.user_id }))
    state.people.insert((id, tx.user_id), :lead)
    Created(ProjectView { id, title: new.title, role: :lead }).respond()
  })
}

data Cursor is http.Query { from: Text = "" }
data ProjectList is Json { projects: List<ProjectView>, next: Text? }

fn list(caller: SignedIn<Text>, request: Request, cursor: Cursor) -> ProjectList {
  database.read(request, state => {
    memberships = state.people.all_with_key(it => it.member, caller.id)
    page = memberships.page(cursor.from, 200, ((id, _), role) => {
      stored = state.projects.get(id) else panic("a project is never removed")
      ProjectView { id, title: access.viewer_for(state, caller, id).open(stored).title, role }
    })

    ProjectList { projects: page.items, next: page.next }
  })
}

data Person is Json { name: Text, role: Role }
data People is Json { people: List<Person> }

fn list_people(caller: SignedIn<Text>, request: Request, project: Str) -> People {
  roles = access.read_project(request, caller, project, (state, viewer) => {
    state.people.all().under(viewer.project()).to_list()
  })

  accounts = database.members()
  people = roles.map((((_, id), role)) => {
    account = accounts.get(id) else panic("an account is never removed")
    Person { name: account.name, role }
  })

  People { people: people.sorted_by(person => person.name[..]) }
}

// An older account may be named by an email address, which anyone could have typed. It's only found
// if it already belongs to the project, so that a lead can demote or remove it.
fn account_named(state: State, tx: Tx, project: Str, name: Str) -> Member {
  account = error.found(tx.members.any_by_name(name))
  if account.unconfirmed and state.role_of(project, account.id) is none { fail error.not_found() }
  account
}

data NewRole is Json { role: Role }

fn set_role(
  caller: SignedIn<Text>,
  request: Request,
  project: Str,
  name: Str,
  new: NewRole,
) -> Response {
  database.write(request, caller, (state, tx) => {
    _ = access.lead_for(state, tx, project)
    account = account_named(state, tx, project, name)
    state.people.put((project, account.id), new.role)
    people = state.people.count_under(project)
    limits.check_quota(people, limits.max_people_per_project, "people in a project")
    http.json_of(200, Person { name: account.name, role: new.role })
  })
}

fn remove_person(caller: SignedIn<Text>, request: Request, project: Str, name: Str) -> Response {
  database.write(request, caller, (state, tx) => {
    _ = access.lead_for(state, tx, project)
    account = account_named(state, tx, project, name)
    _ = error.found(state.role_of(project, account.id))
    state.people.remove((project, account.id))
    tx.withhold_stored_responses(account.id)
    http.empty(204)
  })
}
