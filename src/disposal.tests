import server/scenarios { Peers, anonymous, move_clock, set_peer }
import ./scenes { Counsel, add_record, admin, cleared, new_robot, wait_for_pull, with_server }

with scenarios, Peers = Counsel { holds: ["held", "not-ours"] }

test "the list has each record that's past due and not held, longest due first" {
  with_server(() => {
    (ada, robot) = (admin(), new_robot())
    add_record(ada, "Yesterday", "2027-02-28")
    add_record(ada, "Today", "2027-03-01")
    add_record(ada, "Later", "9999-12-31")
    add_record(ada, "HELD", "2020-01-01")
    add_record(ada, "Old", "1969-12-31")
    add_record(ada, "Recent", "2026-01-01")
    expect cleared(robot) == ["Old", "Recent", "Yesterday"] and cleared(ada) == cleared(robot)
    expect robot.get("/cleared").int_at("snapshot.number") == 1
    expect anonymous().get("/cleared").status() == 401
  })
}

test "the list follows new holds, released holds and corrected dates" {
  with_server(() => {
    (ada, robot) = (admin(), new_robot())
    for id in ["A", "B", "held"] { add_record(ada, id) }
    Peers.set_holds([" a"])
    wait_for_pull()
    expect cleared(robot) == ["B", "held"]
    expect ada.patch("/records/B", `{"due":"2030-01-01"}`).status() == 200
    expect cleared(robot) == ["held"]
  })
}

test "a record waits for a snapshot that's taken after its due date" {
  with_server(() => {
    (ada, robot) = (admin(), new_robot())
    add_record(ada, "A", "2027-03-01")
    add_record(ada, "B", "2027-02-28")
    Peers.set_taken_at("2027-03-01T23:59:59Z")
    move_clock(24h)
    wait_for_pull()
    expect cleared(robot) == ["B"]

    Peers.set_taken_at("2027-03-02T00:00:00Z")
    wait_for_pull()
    expect cleared(robot) == ["B", "A"]
  })
}

test "the list is empty while counsel's system is down" {
  with_server(() => {
    robot = new_robot()
    add_record(admin(), "A")
    set_peer("counsel", :down)
    wait_for_pull()
    expect cleared(robot).is_empty() and robot.get("/cleared").json_at("is_stopped") == "true"

    set_peer("counsel", :ok)
    wait_for_pull()
    expect cleared(robot) == ["A"]
  })
}
