// What the scenario tests share. A scene runs the real server on a simulated network, disk and
// clock, and begins on 2027-03-01 just after 09:00 UTC.
import csv
import json
import server/scenarios {
  FakeResponse, PeerRequest, Peers, Reply, TestClient, anonymous, as_user, kill, peer_address,
  power_loss, send_sigterm, wait,
}
import ./main

with scenarios, Peers = Counsel {}

// Counsel's system on a good day. Each snapshot is taken as it's asked for, unless `taken_at` is
// set.
pub shared type Counsel { pub holds: List<Text> = [], pub taken_at: Text? = none }

pub Counsel is Peers {
  fn respond(edit self, request: PeerRequest) -> FakeResponse {
    expect request.route == ["GET", "holds"]
    expect request.header("authorization") == "Bearer counsel-token"
    taken_at = @taken_at else "{request.at}"
    snapshot =
      json.object().put("taken_at", taken_at).put("count", @holds.size).put("holds", @holds)
    FakeResponse { body: snapshot.finish() }
  }
}

pub fn Counsel.set_holds(edit self, take holds: List<Text>) { @holds = holds }

pub fn Counsel.set_taken_at(edit self, take taken_at: Text?) { @taken_at = taken_at }

pub fn server_settings() -> List<Text> {
  [
    "ADMIN_NAME=ada",
    "ADMIN_PASSWORD=ada password",
    "HOLDS_URL={peer_address("counsel")}/holds",
    "HOLDS_TOKEN=counsel-token",
  ]
}

// Runs the scene once the first pull has ended.
pub fn with_server(scene: fn()) {
  scenarios.run(main.main, settings: server_settings(), () => {
    wait(1s)
    scene()
  })
}

pub fn wait_for_pull() { wait(61s) }

// Scenes that count their snapshots take number N on December N, 2026.
pub fn december(day: Int) -> Text { "2026-12-{day.zero_pad(2)}T09:00:00Z" }

// A due date that has ended before any of those snapshots.
pub const due = "2026-06-30"

pub fn publish_snapshot(number: Int, take holds: List<Text>) {
  Peers.set_taken_at(december(number))
  Peers.set_holds(holds)
}

pub fn pull_snapshot(number: Int, take holds: List<Text>) {
  publish_snapshot(number, holds)
  wait_for_pull()
}

pub type Stop = shutdown | crash | power_cut

pub fn stop_server(by: Stop) {
  match by {
    :shutdown => send_sigterm()
    :crash => kill()
    :power_cut => power_loss()
  }
}

pub fn log_in(name: Str) -> TestClient {
  as_user(name)
    .with_login(anonymous().post("/login", "name={name}&password={name}+password", :form))
}

pub fn admin() -> TestClient { log_in("ada") }

// Has the admin add an account with this role, and logs in to it.
pub fn hire(name: Str, role: Str) -> TestClient {
  account = json.object().put("name", name).put("password", "{name} password").put("role", role)
  expect admin().post("/accounts", account.finish()).status() == 201
  log_in(name)
}

pub fn new_key() -> Reply {
  admin().post("/robot/keys", `{"label":"shredder","password":"ada password"}`)
}

pub fn robot_with(key: Reply) -> TestClient {
  as_user("robot").with_header("authorization", "Bearer {key.text_at("key")}")
}

pub fn new_robot() -> TestClient { robot_with(new_key()) }

pub fn send_report(robot: TestClient, id: Str) -> Reply {
  robot.post("/destructions", json.object().put("id", id).finish())
}

// A row of the history, as a spreadsheet reads it.
pub data HistoryRow is csv.Csv {
  record: Text,
  title: Text,
  due: Text,
  reported_at: Text,
  reported_by: Text,
  snapshot: Int,
  snapshot_taken_at: Text,
  flagged_by_snapshot: Int?,
  flagged_by_snapshot_taken_at: Text?,
  signed_off_by: Text?,
  signed_off_at: Text?,
}

pub fn history(client: TestClient) -> List<HistoryRow> {
  sheet = client.get("/history.csv")
  expect sheet.status() == 200
  csv.decode<HistoryRow>(sheet.body, ',')
}

// Returns all the pages of a list, with up to `limit` items on each.
pub fn pages(client: TestClient, path: Str, limit: Int) -> List<Reply> {
  var found = List<Reply>(), from = ""
  loop {
    page = client.get("{path}?limit={limit}&from={from}")
    found.push(page)
    if page.json_at("next") == "null" { return found }
    from = page.text_at("next")
  }
}

pub fn record_ids_on(page: Reply) -> List<Text> {
  List.filled_by(page.int_at("records.size"), i => page.text_at("records.{i}.id"))
}

// Returns the ids on the cleared list, from all of its pages.
pub fn cleared(client: TestClient) -> List<Text> {
  pages(client, "/cleared", 2).flat_map(page => record_ids_on(page))
}

pub fn post_record(client: TestClient, id: Str, due_on: Str) -> Reply {
  client.post("/records", json.object().put("id", id).put("due", due_on).finish())
}

pub fn add_record(client: TestClient, id: Str, due_on: Str = "2027-02-01") {
  expect post_record(client, id, due_on).status() == 201
}

pub fn status(client: TestClient, id: Str) -> Text {
  client.get("/records/{id.percent_encode()}").text_at("status")
}

pub fn move_due(client: TestClient, id: Str, due_on: Str) {
  correction = json.object().put("due", due_on).finish()
  expect client.patch("/records/{id.percent_encode()}", correction).status() == 200
}

pub fn patch_id(client: TestClient, id: Str, new_id: Str) -> Reply {
  client.patch("/records/{id.percent_encode()}", json.object().put("id", new_id).finish())
}

pub fn correct_id(client: TestClient, id: Str, new_id: Str) {
  expect patch_id(client, id, new_id).status() == 200
}

// Returns the ids on the first page of /records.
pub fn waiting(client: TestClient) -> List<Text> { record_ids_on(client.get("/records")) }

// Returns the numbers in /lifts or /sign-offs, from all of its pages.
pub fn lift_numbers(client: TestClient, path: Str = "/lifts") -> List<Int> {
  pages(client, path, 2).flat_map(page => {
    List.filled_by(page.int_at("lifts.size"), i => page.int_at("lifts.{i}.number"))
  })
}

// Describes each open `moved_off_hold`, as in "cleo moved B off A".
pub fn moves(client: TestClient) -> List<Text> {
  page = client.get("/lifts")
  var found = List<Text>()
  for i in 0..page.int_at("lifts.size") {
    if page.text_at("lifts.{i}.kind") != "moved_off_hold" { continue }
    (by, id) = (page.text_at("lifts.{i}.by"), page.text_at("lifts.{i}.id"))
    found.push("{by} moved {id} off {page.text_at("lifts.{i}.was_id")}")
  }

  found
}

pub fn sign(client: TestClient, lifts: List<Int>, note: Str = "Matter closed") -> Reply {
  client.post("/sign-offs", json.object().put("lifts", lifts).put("note", note).finish())
}

// Has an admin sign all the open lifts, which have to be others' changes.
pub fn sign_all(client: TestClient) { expect sign(client, lift_numbers(client)).status() == 201 }
