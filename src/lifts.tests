import server/scenarios { Peers, power_loss, start }
import ./scenes {
  Counsel, add_record, admin, cleared, hire, lift_numbers, move_due, new_robot, send_report, sign,
  status, with_server,
}

with scenarios, Peers = Counsel { taken_at: "2026-12-01T09:00:00Z" }

test "a record whose date was moved earlier isn't cleared, even after a power cut" {
  with_server(() => {
    (cleo, robot) = (hire("cleo", "clerk"), new_robot())
    add_record(cleo, "Other", "2026-06-30")
    add_record(cleo, "Deed", "2035-06-30")
    expect cleo.patch("/records/deed", `{"title":"Mill","due":"2015-06-30"}`).status() == 200
    lifts = cleo.get("/lifts")
    expect lifts.is_time_near("lifts.0.at", 0s)
    expect lifts.json_at("lifts")
      == `[{"number":1,"kind":"due_earlier","at":`
        + lifts.json_at("lifts.0.at")
        + `,"by":"cleo","snapshot":null,"was_due":"2035-06-30",`
        + `"id":"Deed","title":"Mill","due":"2015-06-30"}]`

    expect cleo.patch("/records/Deed", `{"title":"Farm"}`).status() == 200
    power_loss()
    start([])
    expect cleo.get("/lifts").body == lifts.body and cleo.get("/mirror").int_at("open_lifts") == 1
    expect status(cleo, "Deed") == "awaiting_sign_off" and cleared(robot) == ["Other"]

    report = send_report(robot, "Deed")
    expect report.status() == 409 and report.text_at("error") == "awaiting_sign_off"
    expect cleo.get("/refused-reports").text_at("reports.0.reason") == "awaiting_sign_off"
  })
}

test "an earlier date is undone once the record is due on that lift's old date or later" {
  with_server(() => {
    cleo = hire("cleo", "clerk")
    add_record(cleo, "Deed", "2035-06-30")
    expect cleo.patch("/records/Deed", `{"title":"Mill"}`).status() == 200
    move_due(cleo, "Deed", "2036-06-30")
    expect lift_numbers(cleo).is_empty()

    for due in ["2025-06-30", "2015-06-30", "2025-06-30"] { move_due(cleo, "Deed", due) }
    expect lift_numbers(cleo) == [1]

    move_due(cleo, "Deed", "2035-06-30")
    expect status(cleo, "Deed") == "not_due" and lift_numbers(cleo) == [1]
    expect cleo.get("/lifts").text_at("lifts.0.due") == "2025-06-30"

    move_due(cleo, "Deed", "2036-06-30")
    expect lift_numbers(cleo).is_empty()
  })
}

test "no number is used twice, even after a restart, and the lowest is listed first" {
  with_server(() => {
    ada = admin()
    add_record(ada, "Deed", "2035-06-30")
    for due in ["2035-06-29", "2035-06-30"] { move_due(ada, "Deed", due) }
    power_loss()
    start([])
    for year in reverse 2024..2035 { move_due(ada, "Deed", "{year}-06-30") }
    expect lift_numbers(ada) == List.filled_by(11, n => n + 2)
  })
}

test "a record that's added again needs a sign-off, and so does a lift from before its removal" {
  with_server(() => {
    (bob, cleo) = (hire("bob", "admin"), hire("cleo", "clerk"))
    add_record(cleo, "Deed", "2035-06-30")
    move_due(cleo, "Deed", "2015-06-30")
    expect cleo.delete("/records/Deed").status() == 204 and lift_numbers(cleo) == [1]

    power_loss()
    start([])
    add_record(cleo, "deed", "2014-06-30")
    lifts = cleo.get("/lifts")
    expect lifts.int_at("lifts.1.number") == 2 and lifts.text_at("lifts.1.kind") == "added_again"
    expect lifts.text_at("lifts.1.by") == "cleo" and lifts.json_at("lifts.1.snapshot") == "null"
    expect lifts.text_at("lifts.0.id") == "Deed" and lifts.text_at("lifts.1.id") == "deed"
    expect lifts.text_at("lifts.1.was_due") == "2015-06-30"
    expect lifts.text_at("lifts.1.due") == "2014-06-30"

    expect sign(bob, [2]).status() == 201 and status(bob, "deed") == "awaiting_sign_off"
    expect sign(bob, [1]).status() == 201 and status(bob, "deed") == "cleared"
  })
}

test "a later date undoes a removed record's earlier one, but never its being added again" {
  with_server(() => {
    (ada, cleo) = (admin(), hire("cleo", "clerk"))
    add_record(cleo, "Deed", "2025-06-30")
    move_due(cleo, "Deed", "2015-06-30")
    expect cleo.delete("/records/Deed").status() == 204
    add_record(ada, "Deed", "2025-06-30")
    move_due(cleo, "Deed", "2026-06-30")
    expect lift_numbers(cleo) == [2] and sign(ada, [2]).text_at("error") == "own_change"

    expect cleo.delete("/records/Deed").status() == 204
    add_record(cleo, "Deed", "2026-06-30")
    expect lift_numbers(cleo) == [2, 3]
    expect cleo.get("/lifts").text_at("lifts.1.was_due") == "2026-06-30"
  })
}

test "a new id needs no sign-off, even if it has a removed one's words" {
  with_server(() => {
    ada = admin()
    add_record(ada, "HR-7", "2035-06-30")
    expect ada.delete("/records/HR-7").status() == 204
    add_record(ada, "HR 7", "2015-06-30")
    expect status(ada, "HR 7") == "cleared" and lift_numbers(ada).is_empty()
  })
}
