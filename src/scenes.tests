// What the scenario tests share. A scene runs the real server on a simulated network, disk and
// clock, and begins on 2027-03-01 just after 09:00 UTC.
import json
import server/scenarios { Reply, TestClient, anonymous, as_user }
import ./main

pub fn with_server(scene: fn()) {
  scenarios.run(main.main, settings: ["ADMIN_NAME=ada", "ADMIN_PASSWORD=ada password"], scene)
}

pub fn log_in(name: Str) -> TestClient {
  as_user(name)
    .with_login(anonymous().post("/login", "name={name}&password={name}+password", :form))
}

pub fn admin() -> TestClient { log_in("ada") }

// Has the admin add an account with this role, and logs in to it.
pub fn hire(name: Str, role: Str) -> TestClient {
  account = json.object().put("name", name).put("password", "{name} password").put("role", role)
  expect admin().post("/accounts", account.finish()).status() == 201
  log_in(name)
}

pub fn post_record(client: TestClient, id: Str, due: Str) -> Reply {
  client.post("/records", json.object().put("id", id).put("due", due).finish())
}

pub fn add_record(client: TestClient, id: Str, due: Str = "2027-02-01") {
  expect post_record(client, id, due).status() == 201
}
