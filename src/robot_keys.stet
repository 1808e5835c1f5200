// The disposal robot's keys. They belong to no account, so revoking one touches nobody's, and one
// outlasts the admin who made it.
import json { Json }
import system
import server/account { Password }
import server/api_keys
import server/http { Request, Response }
import server/members
import server/verbs { Verbs }
import ./roles { Admin }
import ./state { database }

const team = "robot"

pub fn add_routes(edit router: http.Router<Text>) {
  router.read("GET /robot/keys", list)
  router.write("DELETE /robot/keys/:id", revoke)
  router.with(members.slow, group => { group.write("POST /robot/keys", create) })
}

// It takes the admin's password, so that a stolen session can't make a key.
data NewKey is Json { label: Text, password: Password }

fn create(caller: Admin, request: Request, new: NewKey) -> Response {
  api_keys.create(
    request,
    http.caller_of_staff(caller),
    new.password,
    new.label,
    database,
    password_grace: 0s,
    (_, _, key) => http.json_of(201, key),
    rights: :team(team),
    max_keys: system.no_limit,  // At a limit, the library would delete the revoked ones.
    prefix: "robot_",
  )
}

data KeyList is Json { keys: List<api_keys.Key> }

fn list(_: Admin) -> KeyList {
  KeyList { keys: api_keys.list(database.members(), :team(team)) }
}

// A revoked key stays listed, since the history names the key that made each report.
fn revoke(caller: Admin, request: Request, id: Str) -> Response {
  database.write(request, caller, (_, tx) => {
    api_keys.revoke(edit tx, :team(team), id, keep_listed: true)
    http.empty(204)
  })
}
