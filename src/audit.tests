import server/scenarios { Peers, TestClient, checkpoint, move_clock, power_loss, set_peer, start }
import ./scenes {
  Counsel, HistoryRow, add_record, admin, hire, history, move_due, new_key, new_robot, pages,
  robot_with, send_report, sign, sign_all, status, wait_for_pull, with_server,
}

with scenarios, Peers = Counsel {}

test "a destroyed record that a later snapshot names is flagged, and stays so" {
  with_server(() => {
    (ada, aud, robot, since) = (admin(), hire("aud", "auditor"), new_robot(), checkpoint())
    for id in ["A", "B", "Waiting"] { add_record(ada, id) }
    for id in ["A", "B"] { expect send_report(robot, id).status() == 201 }
    expect aud.get("/flags").int_at("flags.size") == 0

    Peers.set_holds(["a ", "Waiting"])
    wait_for_pull()
    flags = aud.get("/flags")
    expect flags.int_at("flags.size") == 1 and flags.text_at("flags.0.id") == "A"
    expect flags.int_at("flags.0.cleared_by.number") == 1
    expect flags.int_at("flags.0.named_by.number") == 2
    expect flags.text_at("flags.0.reported_at") == history(aud)[0].reported_at

    // The hold is released, and then placed again.
    for holds in [List<Text>(), ["A"]] {
      Peers.set_holds(holds)
      wait_for_pull()
      power_loss()
      start([])
      expect aud.get("/flags").body == flags.body
    }

    expect since.log_lines().count(line => line.contains("destroyed records are under a hold")) == 1
  })
}

test "the history shows which snapshot cleared each record, oldest first" {
  with_server(() => {
    (ada, aud, key) = (admin(), hire("aud", "auditor"), new_key())
    expect history(aud).is_empty()
    for id in ["A", "Waiting"] { add_record(ada, id) }
    expect ada.post("/records", `{"id":"Z","title":"Löhne, \"alt\"","due":"2020-05-06"}`).status()
      == 201

    first = send_report(robot_with(key), "Z")
    Peers.set_holds(["Z"])
    Peers.set_taken_at("2027-03-01T09:00:30Z")
    wait_for_pull()
    expect send_report(robot_with(key), "A").status() == 201

    [z, a] = history(aud) else panic("two records were destroyed")
    expect z == HistoryRow {
      record: "Z",
      title: `Löhne, "alt"`,
      due: "2020-05-06",
      reported_at: first.text_at("reported_at"),
      reported_by: "key:{key.text_at("id")}",
      snapshot: 1,
      snapshot_taken_at: first.text_at("cleared_by.taken_at"),
      flagged_by_snapshot: 2,
      flagged_by_snapshot_taken_at: "2027-03-01T09:00:30.000Z",
      signed_off_by: none,
      signed_off_at: none,
    }

    expect a.record == "A" and a.snapshot == 2 and a.flagged_by_snapshot is none
    expect aud.get("/history.csv").header("content-disposition").contains("history.csv")
    expect robot_with(key).get("/history.csv").status() == 401
  })
}

test "the history is whole when it fills a batch, or spills into the next" {
  set_time_limit(120s)
  ids = List.filled_by(rows_per_batch + each(0, 1), n => "Ö-{n.zero_pad(3)}")
  with_server(() => {
    (ada, robot) = (admin(), new_robot())
    for id in ids {
      add_record(ada, id)
      expect send_report(robot, id).status() == 201
    }

    expect history(ada).map(row => row.record) == ids

    sheet = ada.get("/history.csv")
    expect sheet.header("content-type") == "text/csv; charset=utf-8"
    expect sheet.header("content-security-policy").starts_with("sandbox")
    expect sheet.body.starts_with("\u{feff}record,") and sheet.body.count("\u{feff}") == 1
  })
}

test "a spreadsheet doesn't run an id as a formula, or read it as a number" {
  with_server(() => {
    (ada, robot) = (admin(), new_robot())
    for id in ["007", "=1+1", "HR-7"] {
      add_record(ada, id)
      expect send_report(robot, id).status() == 201
    }

    expect history(ada).map(row => row.record) == ["'007", "'=1+1", "HR-7"]
  })
}

test "a refused report is kept once, and isn't a destruction" {
  with_server(() => {
    (ada, aud, robot) = (admin(), hire("aud", "auditor"), new_robot())
    add_record(ada, "A")
    Peers.set_holds(["A"])
    wait_for_pull()
    for _ in 0..2 { expect send_report(robot, "A").status() == 409 }

    expect ada.delete("/records/A").status() == 204
    power_loss()
    start([])
    refused = aud.get("/refused-reports")
    expect refused.int_at("reports.size") == 1 and history(aud).is_empty()
    expect refused.text_at("reports.0.id") == "A"
      and refused.text_at("reports.0.reason") == "on_hold"
  })
}

test "the first refusal is kept for each reason" {
  with_server(() => {
    (ada, key) = (admin(), new_key())
    add_record(ada, "A", "2030-01-01")
    expect send_report(robot_with(key), "a").status() == 409
    first = ada.get("/refused-reports")
    expect first.text_at("reports.0.reported_by") == "key:{key.text_at("id")}"
    expect first.is_time_near("reports.0.reported_at", 0s)

    wait_for_pull()
    expect send_report(new_robot(), "A").status() == 409
    expect ada.get("/refused-reports").body == first.body

    Peers.set_holds(["A"])
    wait_for_pull()
    expect send_report(robot_with(key), "A").status() == 409
    expect on_each_page(ada, "/refused-reports", "reports.0.reason") == ["not_due", "on_hold"]
  })
}

test "a record whose report was refused is flagged by a later hold, and stays so" {
  with_server(() => {
    (ada, robot) = (admin(), new_robot())
    add_record(ada, "HR-8")
    set_peer("counsel", :status(503))
    wait_for_pull()
    expect send_report(robot, "HR-8").text_at("error") == "stopped"
    expect ada.get("/flags").int_at("flags.size") == 0

    set_peer("counsel", :ok)
    Peers.set_holds(["hr 8"])
    wait_for_pull()
    flags = ada.get("/flags")
    expect flags.int_at("flags.size") == 1 and flags.text_at("flags.0.id") == "HR-8"
    expect flags.json_at("flags.0.cleared_by") == "null"
    expect flags.text_at("flags.0.reported_at")
      == ada.get("/refused-reports").text_at("reports.0.reported_at")
    expect flags.int_at("flags.0.named_by.number") == 2
    expect status(ada, "HR-8") == "on_hold" and history(ada).is_empty()

    expect ada.delete("/records/HR-8").status() == 204
    power_loss()
    start([])
    expect ada.get("/flags").body == flags.body
  })
}

test "a report of a record that a clerk has removed is kept, and flagged by a later hold" {
  with_server(() => {
    (ada, robot) = (admin(), new_robot())
    add_record(ada, "HR-9")
    expect ada.delete("/records/HR-9").status() == 204
    for id in ["HR-9", "hr-9", ""] { expect send_report(robot, id).status() == 404 }
    refused = ada.get("/refused-reports")
    expect refused.int_at("reports.size") == 1 and refused.text_at("reports.0.id") == "HR-9"
    expect refused.text_at("reports.0.reason") == "unknown"

    Peers.set_holds(["HR-9"])
    wait_for_pull()
    flags = ada.get("/flags")
    expect flags.int_at("flags.size") == 1 and flags.text_at("flags.0.id") == "HR-9"
    expect flags.json_at("flags.0.cleared_by") == "null"
  })
}

test "an unknown id is kept as it was sent, unless it's blank, unreadable or too long" {
  longest = "ü".repeat(250)
  with_server(() => {
    (ada, robot) = (admin(), new_robot())
    for id in [" ", "\u{200b}", "a\nb", "a\u{fffd}", longest + "x", " Hr-9 ", "a/../b", longest] {
      reply = send_report(robot, id)
      expect reply.status() == 404 and reply.text_at("error") == "not_found"
    }

    expect on_each_page(ada, "/refused-reports", "reports.0.id") == ["a/../b", " Hr-9 ", longest]
  })
}

test "a flag keeps its report's spelling, though a record with that id is destroyed later" {
  Peers.set_holds(["HR 9"])
  with_server(() => {
    (ada, robot) = (admin(), new_robot())
    expect send_report(robot, "hr-9").status() == 404
    flags = ada.get("/flags")
    expect flags.text_at("flags.0.id") == "hr-9"

    add_record(ada, "HR-9")
    Peers.set_holds([])
    wait_for_pull()
    sign_all(ada)
    expect send_report(robot, "HR-9").status() == 201
    expect ada.get("/flags").body == flags.body
  })
}

test "a report of a held record is flagged at once, and a later one can still be accepted" {
  Peers.set_holds(["HR-10", "HR-11"])
  with_server(() => {
    (ada, robot) = (admin(), new_robot())
    for id in ["HR-10", "HR-11"] { add_record(ada, id) }
    expect send_report(robot, "HR-10").text_at("error") == "on_hold"
    flags = ada.get("/flags")
    expect flags.int_at("flags.size") == 1 and flags.text_at("flags.0.id") == "HR-10"
    expect flags.int_at("flags.0.named_by.number") == 1

    Peers.set_holds([])
    wait_for_pull()
    sign_all(ada)
    expect send_report(robot, "HR-10").status() == 201
    expect ada.get("/flags").body == flags.body
    expect history(ada).map(row => (row.snapshot, row.flagged_by_snapshot)) == [(2, some(1))]
  })
}

// Reads a list one item at a time, and returns this field from each page.
fn on_each_page(client: TestClient, path: Str, field: Str) -> List<Text> {
  pages(client, path, 1).map(page => page.text_at(field))
}

test "no flag is lost between pages" {
  with_server(() => {
    (ada, robot) = (admin(), new_robot())
    for id in ["A", "B", "C", "D"] {
      add_record(ada, id)
      expect send_report(robot, id).status() == 201
    }

    Peers.set_holds(["D", "B", "A"])
    wait_for_pull()
    expect on_each_page(ada, "/flags", "flags.0.id") == ["A", "B", "D"]
  })
}

test "a spreadsheet doesn't run a title as a formula" {
  with_server(() => {
    ada = admin()
    expect ada.post("/records", `{"id":"A","title":"=1+1","due":"2020-05-06"}`).status() == 201
    expect send_report(new_robot(), "A").status() == 201
    expect history(ada).map(row => row.title) == ["'=1+1"]
  })
}

test "a spreadsheet doesn't run a formula that follows a comma or a line break" {
  with_server(() => {
    ada = admin()
    record = `{"id":"Box 5,+ annex","title":"Files\n- payroll","due":"2026-06-30"}`
    expect ada.post("/records", record).status() == 201
    expect send_report(new_robot(), "Box 5,+ annex").status() == 201
    expect history(ada).map(row => (row.record, row.title))
      == [("Box 5,'+ annex", "Files\n'- payroll")]
  })
}

test "the history ends with the sign-off that was made last, whatever its number or the clock" {
  with_server(() => {
    (ada, bond, cleo) = (admin(), hire("007", "admin"), hire("cleo", "clerk"))
    for id in ["A", "AB"] { add_record(cleo, id) }
    for (id, due) in [("A", "2027-01-02"), ("A", "2027-01-01"), ("AB", "2027-01-01")] {
      move_due(cleo, id, due)
    }

    expect sign(ada, [2]).status() == 201
    set_back = each(0s, 10m)
    move_clock(-set_back)
    expect sign(bond, [1]).status() == 201 and sign(ada, [3]).status() == 201
    move_clock(set_back)
    expect send_report(new_robot(), "A").status() == 201

    [row] = history(ada) else panic("one record was destroyed")
    expect row.signed_off_by == "'007"
    expect row.signed_off_at == ada.get("/sign-offs").text_at("lifts.0.signed_at")
    expect ada.get("/history.csv").body.lines()[0].ends_with(",signed_off_by,signed_off_at")
  })
}
