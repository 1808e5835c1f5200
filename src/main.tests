// Tests of the whole server under faults, races and generated requests.
import sim { FaultKind }
import tasks
import server/access_test { Customer }
import server/request_search
import server/scenarios {
  Peers, TestClient, anonymous, fill_in_path, served_routes, power_loss, send_sigterm, set_peer,
  start, wait,
}
import ./scenes {
  Counsel, add_record, admin, cleared, hire, history, lift_numbers, move_due, sign, new_key,
  new_robot, robot_with, send_report, with_server,
}

with scenarios, Peers = Counsel { holds: ["A", "B"] }

// Whatever fails in a pull, one whole snapshot or the other is stored, with its lifts.
fn pull_with_faults(except: [FaultKind]) {
  with_server(() => {
    (ada, robot) = (admin(), new_robot())
    for id in ["A", "B", "C", "D", "Gone"] { add_record(ada, id) }
    expect send_report(robot, "Gone").status() == 201
    Peers.set_holds(["C", "D", "Gone"])
    wait(55s)
    simulate(except: except, () => wait(10s))

    // No pull can end while this looks.
    set_peer("counsel", :stall, optional: true)
    power_loss()
    start([])
    held =
      ["A", "B", "C", "D"].filter(id => ada.get("/records/{id}").text_at("status") == "on_hold")
    is_old = ada.get("/mirror").int_at("snapshot.number") == 1
    if not Sim.has_faults() { expect not is_old }
    expect held == if is_old { ["A", "B"] } else { ["C", "D"] }
    expect ada.get("/flags").int_at("flags.size") == if is_old { 0 } else { 1 }
    expect lift_numbers(ada).size == if is_old { 0 } else { 2 }

    set_peer("counsel", :ok)
    wait(91s)
    expect cleared(robot).is_empty() and sign(ada, [1, 2]).status() == 201
    expect cleared(robot) == ["A", "B"]
  })
}

// One test can't try every fault in a pull, so these share the kinds between them.
const stops: List<FaultKind> = [:crash, :process_crash, :power_loss, :torn_power_loss]

test "a pull is all or nothing through a crash or a power cut" {
  set_time_limit(120s)
  pull_with_faults(except: FaultKind.all.filter(kind => not stops.has(kind)))
}

test "a pull is all or nothing through any fault but a crash or a power cut" {
  set_time_limit(120s)
  pull_with_faults(except: stops)
}

test "whatever fails, an accepted report is kept, and a retry doesn't add another" {
  set_time_limit(120s)
  with_server(() => {
    (ada, robot) = (admin(), new_robot())
    ids = ["C", "D"]
    for id in ids { add_record(ada, id) }
    replies = simulate(() => tasks.map_index(2, i => send_report(robot, ids[i])))

    wait(91s)
    kept = history(ada).map(row => row.record)
    for i, id in ids {
      if replies[i].end is :status(201) { expect kept.has(id) }
      expect send_report(robot, id).status() == if kept.has(id) { 409 } else { 201 }
    }

    expect history(ada).size == 2
  })
}

test "whatever fails, a sign-off has all its lifts or none, and an accepted one is kept" {
  set_time_limit(120s)
  with_server(() => {
    (ada, cleo) = (admin(), hire("cleo", "clerk"))
    add_record(cleo, "C")
    for due in ["2027-01-02", "2027-01-01"] { move_due(cleo, "C", due) }
    reply = simulate(() => sign(ada, [1, 2]))

    wait(91s)
    (open, signed) = (lift_numbers(ada), lift_numbers(ada, "/sign-offs"))
    expect open + signed == [1, 2] and open.size != 1
    if reply.end is :status(201) { expect open.is_empty() }
    expect sign(ada, [1, 2]).status() == if open.is_empty() { 409 } else { 201 }
    expect cleared(ada) == ["C"]
  })
}

test "a report that races with a hold is flagged, whether it's accepted or refused" {
  with_server(() => {
    (ada, robot) = (admin(), new_robot())
    add_record(ada, "C")
    send_sigterm()
    Peers.set_holds(["C"])
    set_peer("counsel", :slow(1s))
    start([])
    delay = 900ms + 10ms * each(0..12)
    status = simulate(only: [], () => {
      wait(delay)
      send_report(robot, "C").status()
    })

    wait(2s)
    flags = ada.get("/flags")
    expect flags.int_at("flags.size") == 1
    is_refused = flags.json_at("flags.0.cleared_by") == "null"
    expect status == if is_refused { 409 } else { 201 }

    // The delays span the moment when the hold arrives.
    if delay == 900ms { expect status == 201 }
    if delay == 1_010ms { expect status == 409 }
  })
}

test "reports that race with a removal and with each other leave one flag" {
  with_server(() => {
    (ada, robot) = (admin(), new_robot())
    add_record(ada, "A")
    statuses = simulate(only: [], () => tasks.map_index(3, i => {
      reply = if i == 0 { ada.delete("/records/A") } else { send_report(robot, "A") }
      reply.status()
    }))

    expect statuses[0] == 204 and statuses[1..].all(status => status == 404 or status == 409)
    expect ada.get("/flags").int_at("flags.size") == 1 and history(ada).is_empty()
  })
}

// An admin whose account has been disabled, and a robot whose key has been revoked.
fn shut_out(ada: TestClient, name: Str) -> (TestClient, TestClient) {
  (leaver, key) = (hire("{name}-leaver", "admin"), new_key())
  accounts = ada.get("/accounts")
  leaver_id = accounts.text_at("accounts.{accounts.int_at("accounts.size") - 1}.id")
  expect ada.delete("/accounts/{leaver_id}").status() == 204
  expect ada.delete("/robot/keys/{key.text_at("id")}").status() == 204
  (leaver, robot_with(key))
}

// Everyone here shares the records, so this only keeps the roles apart.
fn set_up_team(name: Str) -> Customer {
  (ada, robot) = (admin(), new_robot())
  (clerk, auditor) = (hire("{name}-clerk", "clerk"), hire("{name}-auditor", "auditor"))
  for kind in ["gone", "held", "due", "early", "typo"] { add_record(clerk, "{name}-{kind}") }
  _ = clerk.patch("/records/{name}-early", `{"due":"2027-03-02"}`)
  for due in ["2027-01-02", "2027-01-01"] { move_due(clerk, "{name}-typo", due) }
  _ = sign(ada, lift_numbers(ada))
  _ = clerk.delete("/records/{name}-typo")
  _ = send_report(robot, "{name}-gone")
  (leaver, old_robot) = shut_out(ada, name)
  Customer {
    people: [ada, clerk, auditor, robot],
    refused: [
      (ada, "/destructions"),
      (clerk, "/destructions"),
      (clerk, "/accounts/*"),
      (clerk, "/robot/*"),
      (clerk, "POST /sign-offs"),
      (auditor, "/destructions"),
      (auditor, "/accounts/*"),
      (auditor, "/robot/*"),
      (auditor, "POST /sign-offs"),
      (auditor, "POST PATCH DELETE /records/*"),
      (robot, "/* except /cleared /destructions /login /healthz"),
      (leaver, "/* except /login /healthz"),
      (old_robot, "/* except /login /healthz"),
    ],
  }
}

test "each route refuses the roles that it isn't for" {
  set_time_limit(5m)
  access_test.run(with_server, set_up_team, [:shared("/*")])
}

// Returns the routes that don't answer this client with 401.
fn open_routes(client: TestClient) -> List<Text> {
  var open = List<Text>()
  for (method, pattern) in served_routes() {
    path = fill_in_path(pattern, ["x"])[0]
    status = client.call(method, path, if method == "GET" { "" } else { "\{\}" }).status()
    if status != 401 { open.push("{method} {pattern}") }
  }

  open.sorted()
}

test "a key opens only the robot's two routes, and a revoked key or a disabled account none" {
  with_server(() => {
    public: List<Text> = ["GET /healthz", "POST /login"]
    (leaver, old_robot) = shut_out(admin(), "bea")
    expect open_routes(new_robot()) == (public + ["GET /cleared", "POST /destructions"]).sorted()

    power_loss()
    start([])
    for client in [anonymous(), leaver, old_robot] { expect open_routes(client) == public }
  })
}

test "no sequence of requests breaks a rule" (seed: request_search.Seed) {
  set_time_limit(5m)
  request_search.run(with_server, seed, set_up_team)
}
