import tasks
import server/scenarios { Peers, TestClient, power_loss, set_peer, start, wait }
import ./scenes {
  Counsel, add_record, admin, cleared, december, hire, history, lift_numbers, move_due, new_robot,
  pull_snapshot, send_report, status, wait_for_pull, with_server,
}

with scenarios, Peers = Counsel { taken_at: december(1) }

// Opens lift 1.
fn mistype_deed() -> TestClient {
  cleo = hire("cleo", "clerk")
  add_record(cleo, "Deed", "2035-06-30")
  move_due(cleo, "Deed", "2025-06-30")
  cleo
}

test "each earlier date needs the sign-off of an admin who didn't make it" {
  with_server(() => {
    (ada, bob, cleo) = (admin(), hire("bob", "admin"), mistype_deed())
    move_due(ada, "Deed", "2015-06-30")
    own = scenes.sign(ada, [1, 2])
    expect own.status() == 409 and own.text_at("error") == "own_change"
    expect scenes.sign(ada, [2, 3]).text_at("error") == "not_open"
    expect lift_numbers(cleo) == [1, 2] and lift_numbers(cleo, "/sign-offs").is_empty()

    expect scenes.sign(ada, [1]).status() == 201 and status(ada, "Deed") == "awaiting_sign_off"
    expect scenes.sign(bob, [2]).status() == 201
    expect send_report(new_robot(), "Deed").status() == 201
    expect history(ada)[0].signed_off_by == "bob"
  })
}

test "a sign-off shows its lift as it was, and stays whatever becomes of the record" {
  with_server(() => {
    (ada, cleo) = (admin(), mistype_deed())
    open = cleo.get("/lifts").json_at("lifts.0")
    wait(5m)
    signed = scenes.sign(ada, [1], " Checked ")
    expect signed.status() == 201 and signed.body == `{"signed":1}`

    page = cleo.get("/sign-offs")
    expect page.is_time_near("lifts.0.signed_at", 0s)
    added = `,"signed_by":"ada","signed_at":` + page.json_at("lifts.0.signed_at")
    expect page.json_at("lifts.0") == open.trim_suffix("\}") + added + `,"note":" Checked "}`
    expect cleo.get("/mirror").int_at("open_lifts") == 0

    move_due(cleo, "Deed", "2035-06-30")
    expect cleo.delete("/records/Deed").status() == 204
    power_loss()
    start([])
    expect cleo.get("/sign-offs").body == page.body
  })
}

test "a sign-off doesn't clear a record that isn't due" {
  with_server(() => {
    (ada, cleo) = (admin(), mistype_deed())
    move_due(cleo, "Deed", "2034-06-30")
    expect scenes.sign(ada, [1]).status() == 201
    expect status(ada, "Deed") == "not_due" and cleared(ada).is_empty()
  })
}

test "a sign-off takes 1 to 1,000 different numbers, and a note of up to 1,000 bytes" {
  with_server(() => {
    (ada, _) = (admin(), mistype_deed())
    for numbers in [List<Int>(), [1, 1], List.filled_by(1_001, n => n + 1)] {
      expect scenes.sign(ada, numbers).status() == 400
    }

    for note in ["", "   ", "\n\t\u{a0}\u{200b}\u{200e}", "ü".repeat(500) + "x"] {
      expect scenes.sign(ada, [1], note).status() == 400
    }

    for body in [
      `{"lifts":[1]}`,
      `{"note":"x"}`,
      `{"lifts":["1"],"note":"x"}`,
      `{"lifts":[1.5],"note":"x"}`,
    ] {
      expect ada.post("/sign-offs", body).status() == 400
    }

    for numbers in [List.filled_by(1_000, n => n + 1), [0], [-1], [Int.max_value()]] {
      expect scenes.sign(ada, numbers).text_at("error") == "not_open"
    }

    expect scenes.sign(ada, [1], "ü".repeat(500)).status() == 201
  })
}

test "of two admins who sign at once, one signs all their lifts and the other none" {
  with_server(() => {
    (admins, cleo) = ([admin(), hire("bob", "admin")], mistype_deed())
    for due in ["2024-06-30", "2023-06-30"] { move_due(cleo, "Deed", due) }
    statuses = simulate(only: [], () => {
      tasks.map_index(2, i => scenes.sign(admins[i], [i + 1, 3]).status())
    })

    expect statuses.sorted() == [201, 409]
    expect lift_numbers(cleo, "/sign-offs") == if statuses[0] == 201 { [1, 3] } else { [2, 3] }
    expect lift_numbers(cleo) == if statuses[0] == 201 { [2] } else { [1] }
  })
}

test "a sign-off that races with another earlier date doesn't clear that one" {
  with_server(() => {
    (ada, cleo, robot) = (admin(), mistype_deed(), new_robot())
    statuses = simulate(only: [], () => tasks.map_index(3, i => {
      reply = match i {
        0 => scenes.sign(ada, [1])
        1 => cleo.patch("/records/Deed", `{"due":"2015-06-30"}`)
        else => send_report(robot, "Deed")
      }

      reply.status()
    }))

    expect statuses == [201, 200, 409] or statuses == [201, 404, 201]
    expect cleared(robot).is_empty()
  })
}

test "only an admin signs, and may while clearances are stopped" {
  Peers.set_holds(["HR-1"])
  with_server(() => {
    (ada, robot) = (admin(), new_robot())
    add_record(ada, "HR-1", "2026-06-30")
    pull_snapshot(2, [])
    for person in [hire("cleo", "clerk"), hire("aud", "auditor")] {
      expect scenes.sign(person, [1]).status() == 403
      expect lift_numbers(person) == [1] and lift_numbers(person, "/sign-offs").is_empty()
    }

    expect scenes.sign(robot, [1]).status() == 401
    for path in ["/lifts", "/sign-offs"] { expect robot.get(path).status() == 401 }

    set_peer("counsel", :status(503))
    wait_for_pull()
    expect status(ada, "HR-1") == "stopped"
    expect scenes.sign(ada, [1]).status() == 201 and status(ada, "HR-1") == "stopped"

    set_peer("counsel", :ok)
    wait_for_pull()
    expect status(ada, "HR-1") == "cleared"
  })
}
