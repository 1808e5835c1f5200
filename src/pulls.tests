import server/scenarios {
  Behavior, Peers, TestClient, checkpoint, kill, move_clock, peer_address, power_loss, send_sigterm,
  set_disk_fault, set_peer, set_peer_behavior, start, wait,
}
import ./main
import ./scenes {
  Counsel, Stop, add_record, admin, cleared, new_robot, pull_snapshot, send_report, server_settings,
  status, stop_server, wait_for_pull, with_server,
}

with scenarios, Peers = Counsel { holds: ["A"] }

// Returns "stopped" or "clearing", with the stored snapshot's number and its count of holds.
fn summary(client: TestClient) -> Text {
  mirror = client.get("/mirror")
  mode = if mirror.json_at("is_stopped") == "true" { "stopped" } else { "clearing" }
  "{mode} #{mirror.int_at("snapshot.number")} of {mirror.int_at("snapshot.hold_count")}"
}

test "a snapshot is pulled at the start, and then each minute" {
  with_server(() => {
    ada = admin()
    expect summary(ada) == "clearing #1 of 1"
    Peers.set_holds(["A", "B"])
    wait_for_pull()
    expect summary(ada) == "clearing #2 of 2"
  })
}

test "an outage stops clearances, even through a restart, until a good pull" {
  with_server(() => {
    ada = admin()
    set_peer("counsel", each(:down, :drop, :stall, :status(500), :status(401)))
    wait(91s)  // A stalled pull takes 30 s to time out.
    expect summary(ada) == "stopped #1 of 1"
    expect ada.get("/mirror").text_at("last_pull.fault") == "upstream_down"

    set_peer("counsel", :stall)
    power_loss()
    start([])
    expect summary(ada) == "stopped #1 of 1"

    set_peer("counsel", :ok)
    wait(91s)
    expect summary(ada) == "clearing #2 of 1"
  })
}

test "a bad answer stops clearances, and doesn't replace the snapshot" {
  (body, fault) = each(
    ("<html>Back soon</html>", "garbage"),
    (`{"taken_at":"2027-03-01T09:01:00Z","count":1,"holds":[]}`, "incomplete"),
    (`{"taken_at":"2027-03-01T08:00:00Z","count":0,"holds":[]}`, "older"),
    (`{"taken_at":"2072-03-01T09:01:00Z","count":0,"holds":[]}`, "from_future"),
  )

  with_server(() => {
    (ada, since) = (admin(), checkpoint())
    set_peer_behavior("counsel", Behavior { body })
    wait_for_pull()
    expect summary(ada) == "stopped #1 of 1"
    expect ada.get("/mirror").text_at("last_pull.fault") == fault and since.was_logged(fault)
  })
}

test "an answer with any other field is garbage, and releases nothing" {
  extra = each(`"error":"database down"`, `"next":null`)
  Peers.set_taken_at("2026-12-01T09:00:00Z")
  Peers.set_holds(["A", "B"])
  with_server(() => {
    ada = admin()
    add_record(ada, "A", "2026-06-30")
    body = `{"taken_at":"2026-12-02T09:00:00Z","count":0,"holds":[],` + extra + `}`
    set_peer_behavior("counsel", Behavior { body })
    wait_for_pull()
    expect summary(ada) == "stopped #1 of 2"
    mirror = ada.get("/mirror")
    expect mirror.text_at("last_pull.fault") == "garbage" and mirror.int_at("open_lifts") == 0

    for id in ["B", "C"] { add_record(ada, id, "2026-06-30") }
    expect status(ada, "B") == "on_hold" and status(ada, "C") == "stopped"

    set_peer("counsel", :ok)
    wait_for_pull()
    expect status(ada, "C") == "cleared"
  })
}

test "a snapshot that's dated at a leap second is garbage, and clears nothing" {
  Peers.set_taken_at("2016-12-31T23:59:60Z")
  with_server(() => {
    ada = admin()
    add_record(ada, "L", "2016-12-31")
    expect status(ada, "L") == "stopped"
    mirror = ada.get("/mirror")
    expect mirror.text_at("last_pull.fault") == "garbage" and mirror.json_at("snapshot") == "null"

    Peers.set_taken_at("2017-01-01T00:00:00Z")
    wait_for_pull()
    expect status(ada, "L") == "cleared"
  })
}

test "a shutdown or a crash in the middle of a pull leaves the previous snapshot in force" {
  with_server(() => {
    (ada, since) = (admin(), checkpoint())
    Peers.set_holds(["A", "B"])
    set_peer_behavior("counsel", Behavior { send_duration: 20s })
    wait(70s)  // Half of the second snapshot has arrived.
    expect since.outgoing_calls("GET").size == 1

    by = each(Stop.all)
    stop_server(by)
    if by == :shutdown { expect since.exit_codes() == [0] }

    start([])
    expect summary(ada) == "clearing #1 of 1"
    wait(21s)
    expect summary(ada) == "clearing #2 of 2"
  })
}

test "after a long stop, clearances wait for a new pull" {
  with_server(() => {
    ada = admin()
    send_sigterm()
    wait(16m)
    set_peer("counsel", :slow(5s))
    start([])
    expect summary(ada) == "stopped #1 of 1"
    wait(6s)
    expect summary(ada) == "clearing #2 of 1"
  })
}

test "a snapshot that can't be saved stops clearances, since it may have a new hold" {
  with_server(() => {
    (ada, robot) = (admin(), new_robot())
    add_record(ada, "B")
    expect cleared(robot) == ["B"]

    Peers.set_holds(["A", "B"])
    set_disk_fault(each(:full, :error))
    wait_for_pull()
    expect cleared(robot).is_empty()
    expect ada.get("/mirror").text_at("last_pull.fault") == "not_saved"

    set_disk_fault(:ok)
    expect send_report(robot, "B").text_at("error") == "stopped"
    wait_for_pull()
    expect summary(ada) == "clearing #2 of 2"
  })
}

test "whatever a pull took off the list, no restart puts it back once the disk works" {
  with_server(() => {
    (ada, robot) = (admin(), new_robot())
    add_record(ada, "B")
    start(["PULL_EVERY=10m"])
    wait(1s)

    // The next pull brings a new hold or fails, and the disk may refuse to save it.
    Peers.set_holds(["B"])
    set_peer("counsel", each(:ok, :down, :status(500)))
    set_disk_fault(each(:ok, :full, :error))
    wait(10m + each(1s, 3m))
    expect cleared(robot).is_empty()

    set_disk_fault(:ok)
    wait(2s)
    set_peer("counsel", :stall)
    stop_server(each(Stop.all))
    start([])
    expect cleared(robot).is_empty() and send_report(robot, "B").status() == 409
  })
}

test "a stop that the disk never took is forgotten at a restart, until the next pull ends" {
  with_server(() => {
    ada = admin()
    set_disk_fault(:full)
    wait_for_pull()
    expect summary(ada) == "stopped #1 of 1"

    kill()
    set_disk_fault(:ok)
    set_peer("counsel", :stall)
    start([])
    expect summary(ada) == "clearing #1 of 1"
    wait(31s)
    expect summary(ada) == "stopped #1 of 1"
  })
}

test "a pull may take 30 s, even if its answer keeps trickling in" {
  (send_duration, expected) = each((29s, "clearing #2 of 1"), (35s, "stopped #1 of 1"))
  with_server(() => {
    ada = admin()
    set_peer_behavior("counsel", Behavior { send_duration })
    wait(100s)
    expect summary(ada) == expected
  })
}

test "a pull follows no redirect, and lets no cache answer" {
  with_server(() => {
    (ada, since) = (admin(), checkpoint())
    headers: List<(Text, Text)> = [("location", "{peer_address("counsel")}/holds")]
    set_peer_behavior("counsel", Behavior { response: :status(each(301, 307)), headers })
    wait_for_pull()
    expect summary(ada) == "stopped #1 of 1"
    [call] = since.outgoing_calls("GET") else panic("it should ask just once")
    expect call.header("cache-control") == "no-cache"
  })
}

test "the same snapshot is known again after a restart, however fine its time is" {
  Peers.set_taken_at("2027-02-28T23:59:59.999999999Z")
  with_server(() => {
    ada = admin()
    add_record(ada, "B", "2027-02-28")
    power_loss()
    start([])
    wait_for_pull()
    expect summary(ada) == "clearing #1 of 1"
    expect ada.get("/records/B").text_at("status") == "awaiting_snapshot"
  })
}

test "nothing is cleared or reported while the clock is far from the last pull" {
  with_server(() => {
    (ada, robot) = (admin(), new_robot())
    add_record(ada, "B")
    move_clock(each(-10m, 16m))
    expect cleared(robot).is_empty() and send_report(robot, "B").text_at("error") == "stopped"
  })
}

test "nothing is cleared or reported while the clock is just behind the last pull" {
  with_server(() => {
    (ada, robot) = (admin(), new_robot())
    add_record(ada, "B")
    move_clock(-30s)
    expect cleared(robot).is_empty() and send_report(robot, "B").status() == 409
  })
}

test "a bad pull that can't be saved stops clearances, for the list and for a report" {
  with_server(() => {
    (ada, robot) = (admin(), new_robot())
    add_record(ada, "B")
    set_peer("counsel", :down)
    set_disk_fault(:full)
    wait_for_pull()
    set_disk_fault(:ok)
    expect cleared(robot).is_empty() and ada.get("/records/B").text_at("status") == "stopped"
    expect send_report(robot, "B").text_at("error") == "stopped"
  })
}

test "the mirror says what's wrong in words, from before the first pull until a good one" {
  scenarios.run(main.main, autostart: false, settings: server_settings(), () => {
    set_peer_behavior("counsel", Behavior { delay: 20s, response: :status(503) })
    start([])
    ada = admin()
    expect ada.get("/mirror").body
      == `{"is_stopped":true,"snapshot":null,"last_pull":null,"problem":null,"open_lifts":0}`

    wait(21s)
    expect ada.get("/mirror").text_at("problem") == "counsel's system didn't answer with a snapshot"

    body = `{"taken_at":"2026-12-01T09:00:00Z","count":2,"holds":["A"]}`
    set_peer_behavior("counsel", Behavior { body })
    wait_for_pull()
    expect ada.get("/mirror").text_at("problem") == "the snapshot was incomplete"

    set_peer_behavior("counsel", Behavior {})
    pull_snapshot(1, [])
    mirror = ada.get("/mirror")
    expect summary(ada) == "clearing #1 of 0" and mirror.json_at("problem") == "null"
    expect mirror.json_at("last_pull")
      == `{"ended_at":` + mirror.json_at("last_pull.ended_at") + "\}"
  })
}
