// Signing up, the names that accounts may have, and their sessions.
import json
import server/members
import server/rules
import server/saved_state
import server/saved_state_disk
import server/scenarios { Reply, anonymous, as_user }
import /src/main
import /src/state { database }
import ./helpers/requests {
  create_key, job_with, log_in, set_role, sign_up, start_project, with_server,
}

with scenarios

fn join(name: Str) -> Reply {
  anonymous()
    .post("/join", json.object().put("name", name).put("password", "a long password").finish())
}

// Between them, these spell plain names, email addresses, and what a path treats specially.
const name_pieces: List<Text> = ["", "Bo", "É", "@", ".", "/", "%2F", " ", "?"]

test "whoever can sign up can be added and removed by that name" {
  set_time_limit(5m)
  first = each(name_pieces)
  names = name_pieces.flat_map(second => name_pieces.map(third => "{first}{second}{third}"))
  with_server(() => {
    ann = sign_up("ann")
    project = start_project(ann)
    for name in Set.of(names) {
      joined = join(name)
      if joined.status() == 400 {
        expect name.is_empty() or name.bytes.any(byte => byte is '@' | '.' | '/' | ' ')
        continue
      }

      newcomer = as_user(name).with_login(joined)
      path = "{project}/people/{name.percent_encode()}"
      expect ann.put(path, `{"role":"lead"}`).status() == 200
      expect newcomer.get("{project}/report").status() == 200
      expect ann.delete(path).status() == 204
      expect newcomer.get("{project}/report").status() == 404
    }
  })
}

test "nobody signs up under an email address, since no lead could add them" {
  with_server(() => {
    expect join("bo@example.com").status() == 400
    expect join("bo@example.com").text_at("error") == "bad_name"
    expect join("bo.example.com").status() == 200
  })
}

// A store can still have accounts from when an email address could be a name.
fn save_old_account(name: Str) {
  with saved_state.Store = saved_state_disk.open(database) {
    password = members.hash_password("{name} password", database)
    database.change(rules.no_caller(), (_, tx) => {
      _ = members.add_account(edit tx, name, password, database)
    })
  }
}

fn main_with_old_account() -> u8 {
  save_old_account("fay@example.com") catch _ { return 1 }
  main.main()
}

test "a founder whose name is an email address can be demoted and removed, but not added" {
  scenarios.run(main_with_old_account, () => {
    (fay, ann) = (log_in("fay@example.com"), sign_up("ann"))
    project = start_project(fay)
    expect set_role(fay, project, "ann", "lead").status() == 200

    path = "{project}/people/fay@example.com"
    expect ann.put(path, `{"role":"scientist"}`).status() == 200
    expect fay.put(path, `{"role":"lead"}`).status() == 403
    expect ann.delete(path).status() == 204
    expect fay.get("{project}/report").status() == 404

    // Nothing shows that the address is Fay's, so it doesn't get her a project's data.
    expect ann.put(path, `{"role":"scientist"}`).status() == 404
  })
}

test "a member keeps their latest 20 sessions, and a key outlasts the one that made it" {
  set_time_limit(5m)
  with_server(() => {
    first = sign_up("ann")
    project = start_project(first)
    job = job_with(create_key(first), "job")
    later = List.filled_by(20, _ => log_in("ann"))
    expect first.get("/projects").status() == 401
    for session in later { expect session.get("/projects").status() == 200 }
    expect job.get("{project}/plan").status() == 200
  })
}
