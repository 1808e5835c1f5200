import server/scenarios { Peers, power_loss, start }
import ./scenes {
  Counsel, add_record, admin, cleared, hire, lift_numbers, move_due, new_robot, send_report, status,
  with_server,
}

with scenarios, Peers = Counsel { taken_at: "2026-12-01T09:00:00Z" }

test "a record whose date was moved earlier isn't cleared, even after a power cut" {
  with_server(() => {
    (cleo, robot) = (hire("cleo", "clerk"), new_robot())
    add_record(cleo, "Other", "2026-06-30")
    add_record(cleo, "Deed", "2035-06-30")
    expect cleo.patch("/records/deed", `{"title":"Mill","due":"2015-06-30"}`).status() == 200
    lifts = cleo.get("/lifts")
    expect lifts.is_time_near("lifts.0.at", 0s)
    expect lifts.json_at("lifts")
      == `[{"number":1,"kind":"due_earlier","at":`
        + lifts.json_at("lifts.0.at")
        + `,"by":"cleo","snapshot":null,"was_due":"2035-06-30",`
        + `"id":"Deed","title":"Mill","due":"2015-06-30"}]`

    expect cleo.patch("/records/Deed", `{"title":"Farm"}`).status() == 200
    power_loss()
    start([])
    expect cleo.get("/lifts").body == lifts.body and cleo.get("/mirror").int_at("open_lifts") == 1
    expect status(cleo, "Deed") == "awaiting_sign_off" and cleared(robot) == ["Other"]

    report = send_report(robot, "Deed")
    expect report.status() == 409 and report.text_at("error") == "awaiting_sign_off"
    expect cleo.get("/refused-reports").text_at("reports.0.reason") == "awaiting_sign_off"
  })
}

test "an earlier date is undone once the record is due on that lift's old date or later" {
  with_server(() => {
    cleo = hire("cleo", "clerk")
    add_record(cleo, "Deed", "2035-06-30")
    expect cleo.patch("/records/Deed", `{"title":"Mill"}`).status() == 200
    move_due(cleo, "Deed", "2036-06-30")
    expect lift_numbers(cleo).is_empty()

    for due in ["2025-06-30", "2015-06-30", "2025-06-30"] { move_due(cleo, "Deed", due) }
    expect lift_numbers(cleo) == [1]

    move_due(cleo, "Deed", "2035-06-30")
    expect status(cleo, "Deed") == "not_due" and lift_numbers(cleo) == [1]
    expect cleo.get("/lifts").text_at("lifts.0.due") == "2025-06-30"

    move_due(cleo, "Deed", "2036-06-30")
    expect lift_numbers(cleo).is_empty()
  })
}

test "no number is used twice, even after a restart, and the lowest is listed first" {
  with_server(() => {
    ada = admin()
    add_record(ada, "Deed", "2035-06-30")
    for due in ["2035-06-29", "2035-06-30"] { move_due(ada, "Deed", due) }
    power_loss()
    start([])
    for year in reverse 2024..2035 { move_due(ada, "Deed", "{year}-06-30") }
    expect lift_numbers(ada) == List.filled_by(11, n => n + 2)
  })
}
