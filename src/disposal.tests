import tasks
import server/scenarios { Peers, anonymous, move_clock, power_loss, set_peer, start }
import ./scenes {
  Counsel, add_record, admin, cleared, hire, history, new_key, new_robot, post_record, send_report,
  sign_all, wait_for_pull, with_server,
}

with scenarios, Peers = Counsel { holds: ["held", "not-ours"] }

test "the list has each record that's past due and not held, longest due first" {
  with_server(() => {
    (ada, robot) = (admin(), new_robot())
    add_record(ada, "Yesterday", "2027-02-28")
    add_record(ada, "Today", "2027-03-01")
    add_record(ada, "Later", "9999-12-31")
    add_record(ada, "HELD", "2020-01-01")
    add_record(ada, "Old", "1969-12-31")
    add_record(ada, "Recent", "2026-01-01")
    add_record(ada, "Oldest", "0000-01-01")
    expect cleared(robot) == ["Oldest", "Old", "Recent", "Yesterday"]
    expect cleared(ada) == cleared(robot)
    expect robot.get("/cleared").int_at("snapshot.number") == 1
    expect anonymous().get("/cleared").status() == 401
  })
}

test "the list follows new holds, released holds and corrected dates" {
  with_server(() => {
    (ada, robot) = (admin(), new_robot())
    for id in ["A", "B", "held"] { add_record(ada, id) }
    Peers.set_holds([" a"])
    wait_for_pull()
    expect cleared(robot) == ["B"]
    sign_all(ada)
    expect cleared(robot) == ["B", "held"]
    expect ada.patch("/records/B", `{"due":"2030-01-01"}`).status() == 200
    expect cleared(robot) == ["held"]
  })
}

test "a record waits for a snapshot that's taken after its due date" {
  with_server(() => {
    (ada, robot) = (admin(), new_robot())
    add_record(ada, "A", "2027-03-01")
    add_record(ada, "B", "2027-02-28")
    Peers.set_taken_at("2027-03-01T23:59:59Z")
    move_clock(24h)
    wait_for_pull()
    expect cleared(robot) == ["B"]

    Peers.set_taken_at("2027-03-02T00:00:00Z")
    wait_for_pull()
    expect cleared(robot) == ["B", "A"]
  })
}

test "the list is empty while counsel's system is down" {
  with_server(() => {
    robot = new_robot()
    add_record(admin(), "A")
    set_peer("counsel", :down)
    wait_for_pull()
    expect cleared(robot).is_empty() and robot.get("/cleared").json_at("is_stopped") == "true"

    set_peer("counsel", :ok)
    wait_for_pull()
    expect cleared(robot) == ["A"]
  })
}

test "a report names the snapshot that cleared it, and is final" {
  with_server(() => {
    (ada, robot) = (admin(), new_robot())
    add_record(ada, "A")
    wait_for_pull()
    receipt = send_report(robot, "A")
    expect receipt.status() == 201 and receipt.is_time_near("reported_at", 0s)
    expect receipt.json_at("cleared_by") == ada.get("/mirror").json_at("snapshot")

    power_loss()
    start([])
    expect cleared(robot).is_empty()
    expect send_report(robot, "a").text_at("error") == "already_destroyed"
    expect post_record(ada, "a", "2030-01-01").text_at("error") == "id_taken"
    expect ada.delete("/records/A").status() == 404
  })
}

test "a report is refused unless the record is cleared at that moment" {
  with_server(() => {
    (ada, robot) = (admin(), new_robot())
    for id in ["A", "B", "C"] { add_record(ada, id) }
    expect cleared(robot) == ["A", "B", "C"]

    Peers.set_holds(["A"])
    expect ada.patch("/records/B", `{"due":"2027-03-01"}`).status() == 200
    wait_for_pull()
    expect send_report(robot, "A").text_at("error") == "on_hold"
    expect send_report(robot, "B").text_at("error") == "not_due"
    expect send_report(robot, "unknown").status() == 404

    set_peer("counsel", :down)
    wait_for_pull()
    expect send_report(robot, "C").text_at("error") == "stopped"
    expect ada.get("/records").int_at("records.size") == 3
  })
}

test "a report goes by its id, whatever else it has" {
  Peers.set_holds(["A"])
  with_server(() => {
    (ada, robot) = (admin(), new_robot())
    for id in ["A", "B", "C"] { add_record(ada, id, "2026-06-30") }
    held = robot.post("/destructions", `{"id":"A","title":"","due":"2026-06-30"}`)
    expect held.status() == 409 and held.text_at("error") == "on_hold"
    expect ada.get("/flags").text_at("flags.0.id") == "A"

    expect robot.post("/destructions", `{"id":"B","title":"Other","bin":4}`).status() == 201
    expect history(ada).map(row => (row.record, row.title)) == [("B", "")]
    expect robot.post("/destructions", `{"title":"C"}`).status() == 400
  })
}

table ClockChange | by: Duration {
  back_a_second   | -1s
  back_a_little   | -50s
  back_far        | -10m
  ahead_a_little  | 50s
  ahead_far       | 15m
}

type ClockChanges = List<(ClockChange, Bool)> where it.size <= 6

test "whatever the clock does, a report is accepted only for a record on the list" (
  changes: ClockChanges,
) {
  with_server(() => {
    (ada, robot) = (admin(), new_robot())
    add_record(ada, "Twin")
    for i, (change, waits_for_pull) in changes {
      add_record(ada, "R{i}")
      move_clock(change.by)
      if waits_for_pull { wait_for_pull() }

      // Time passes between the calls, so the list is read on both sides of the report.
      was_listed = cleared(robot).has("R{i}")
      is_accepted = send_report(robot, "R{i}").status() == 201
      if is_accepted { expect was_listed or cleared(robot).has("Twin") }
    }
  })
}

test "not even an admin can report a destruction" {
  with_server(() => {
    ada = admin()
    add_record(ada, "A")
    expect send_report(ada, "A").status() == 401 and cleared(ada) == ["A"]
  })
}

test "an account can't pass for the robot by its name" {
  with_server(() => {
    (ada, key) = (admin(), new_key())
    add_record(ada, "A")
    impostor = hire("key:{key.text_at("id")}", "admin")
    expect send_report(impostor, "A").status() == 401 and cleared(ada) == ["A"]
  })
}

test "of two reports and a later due date, only one takes effect" {
  with_server(() => {
    (ada, robot) = (admin(), new_robot())
    add_record(ada, "A")
    statuses = simulate(only: [], () => tasks.map_index(3, i => {
      reply = if i == 0 {
        ada.patch("/records/A", `{"due":"2030-01-01"}`)
      } else {
        send_report(robot, "A")
      }

      reply.status()
    }))

    expect statuses.sorted() == [200, 409, 409] or statuses.sorted() == [201, 404, 409]
  })
}

test "a robot that reports each page before it fetches the next misses no record" {
  with_server(() => {
    (ada, robot) = (admin(), new_robot())
    ids = ["A", "B", "C", "D", "E", "F", "G", "H"]
    for id in ids { add_record(ada, id) }
    Peers.set_holds(["B", "C", "D", "H"])  // These fill more than a page, and end the list.
    wait_for_pull()

    var from = "", reported = List<Text>()
    limit = each(1, 2, 3, 1_000)
    loop {
      page = robot.get("/cleared?limit={limit}&from={from}")
      expect page.int_at("records.size") <= limit
      for i in 0..page.int_at("records.size") {
        reported.push(send_report(robot, page.text_at("records.{i}.id")).text_at("id"))
      }

      if page.json_at("next") == "null" { break }
      from = page.text_at("next")
    }

    expect reported == ["A", "E", "F", "G"]
    expect robot.get("/cleared?limit={each(0, 1_001)}").status() == 400
  })
}
