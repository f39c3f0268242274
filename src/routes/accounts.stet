// Signing up, logging in and out, and the keys that jobs sign in with.
import error
import json { Json }
import server/account
import server/api_keys
import server/http { Anyone, NoLimit, Request, Response, SignedIn }
import server/members
import server/verbs { Verbs }
import ../state { database }

// The routes that a job's key works on. A key lies in scripts on a shared cluster for weeks, so it
// can't change a target or a project's people.
pub const for_jobs = http.Options { caller_kinds: ["_", "key"] }

pub fn add_routes(edit router: http.Router<Text>) {
  router.write("POST /logout", log_out)
  router.read("GET /keys", list_keys)
  router.write("DELETE /keys/:id", revoke_key)

  // These hash a password, so they get a longer time limit.
  router.with(members.slow, group => {
    group.write("POST /join", join)
    group.write("POST /login", log_in)
    group.write("POST /keys", create_key)
  })
}

// server/members limits the rate of these two itself.
fn join(_: Anyone<NoLimit>, request: Request) -> Response {
  members.sign_up_and_log_in(request, members.login_in(request, "name"), database, (_, member) => {
    // The service sends no mail, so it could never tell a lead whose an address really is.
    if member.unconfirmed {
      fail error.bad_request("a name can't be an email address", code: "bad_name")
    }

    member.to_member().to_response()
  })
}

fn log_in(_: Anyone<NoLimit>, request: Request) -> Response {
  members.log_in_by_name(request, database)
}

fn log_out(caller: SignedIn<Text>, request: Request) -> Response {
  members.log_out(request, caller, database)
}

data NewKey is Json { label: Text, password: account.Password }

// This needs the password, so that a stolen session can't create a key.
fn create_key(caller: SignedIn<Text>, request: Request, new: NewKey) -> Response {
  api_keys.create(
    request,
    caller,
    new.password,
    new.label,
    database,
    password_grace: 0s,
    (_, _, key) => { http.json_of(201, key) },
  )
}

data KeyList is Json { keys: List<api_keys.Key> }

fn list_keys(caller: SignedIn<Text>) -> KeyList {
  KeyList { keys: api_keys.list(database.members(), :member(caller.id)) }
}

fn revoke_key(caller: SignedIn<Text>, request: Request, id: Str) -> Response {
  database.write(request, caller, (_, tx) => {
    api_keys.revoke(edit tx, :member(tx.caller_id), id)
    http.empty(204)
  })
}
