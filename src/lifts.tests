import server/scenarios { Peers, power_loss, set_peer, start }
import ./scenes {
  Counsel, add_record, admin, cleared, december, due, hire, history, lift_numbers, move_due,
  new_robot, pull_snapshot, send_report, sign, status, wait_for_pull, with_server,
}

with scenarios, Peers = Counsel { taken_at: december(1) }

test "a record whose date was moved earlier isn't cleared, even after a power cut" {
  with_server(() => {
    (cleo, robot) = (hire("cleo", "clerk"), new_robot())
    add_record(cleo, "Other", "2026-06-30")
    add_record(cleo, "Deed", "2035-06-30")
    expect cleo.patch("/records/deed", `{"title":"Mill","due":"2015-06-30"}`).status() == 200
    lifts = cleo.get("/lifts")
    expect lifts.is_time_near("lifts.0.at", 0s)
    expect lifts.json_at("lifts")
      == `[{"number":1,"kind":"due_earlier","at":`
        + lifts.json_at("lifts.0.at")
        + `,"by":"cleo","snapshot":null,"was_due":"2035-06-30",`
        + `"id":"Deed","title":"Mill","due":"2015-06-30"}]`

    expect cleo.patch("/records/Deed", `{"title":"Farm"}`).status() == 200
    power_loss()
    start([])
    expect cleo.get("/lifts").body == lifts.body and cleo.get("/mirror").int_at("open_lifts") == 1
    expect status(cleo, "Deed") == "awaiting_sign_off" and cleared(robot) == ["Other"]

    report = send_report(robot, "Deed")
    expect report.status() == 409 and report.text_at("error") == "awaiting_sign_off"
    expect cleo.get("/refused-reports").text_at("reports.0.reason") == "awaiting_sign_off"
  })
}

test "an earlier date is undone once the record is due on that lift's old date or later" {
  with_server(() => {
    cleo = hire("cleo", "clerk")
    add_record(cleo, "Deed", "2035-06-30")
    expect cleo.patch("/records/Deed", `{"title":"Mill"}`).status() == 200
    move_due(cleo, "Deed", "2036-06-30")
    expect lift_numbers(cleo).is_empty()

    for date in ["2025-06-30", "2015-06-30", "2025-06-30"] { move_due(cleo, "Deed", date) }
    expect lift_numbers(cleo) == [1]

    move_due(cleo, "Deed", "2035-06-30")
    expect status(cleo, "Deed") == "not_due" and lift_numbers(cleo) == [1]
    expect cleo.get("/lifts").text_at("lifts.0.due") == "2025-06-30"

    move_due(cleo, "Deed", "2036-06-30")
    expect lift_numbers(cleo).is_empty()
  })
}

test "no number is used twice, even after a restart, and the lowest is listed first" {
  with_server(() => {
    ada = admin()
    add_record(ada, "Deed", "2035-06-30")
    for date in ["2035-06-29", "2035-06-30"] { move_due(ada, "Deed", date) }
    power_loss()
    start([])
    for year in reverse 2024..2035 { move_due(ada, "Deed", "{year}-06-30") }
    expect lift_numbers(ada) == List.filled_by(11, n => n + 2)
  })
}

test "a record that's added again needs a sign-off, and so does a lift from before its removal" {
  with_server(() => {
    (bob, cleo) = (hire("bob", "admin"), hire("cleo", "clerk"))
    add_record(cleo, "Deed", "2035-06-30")
    move_due(cleo, "Deed", "2015-06-30")
    expect cleo.delete("/records/Deed").status() == 204 and lift_numbers(cleo) == [1]

    power_loss()
    start([])
    add_record(cleo, "deed", "2014-06-30")
    lifts = cleo.get("/lifts")
    expect lifts.int_at("lifts.1.number") == 2 and lifts.text_at("lifts.1.kind") == "added_again"
    expect lifts.text_at("lifts.1.by") == "cleo" and lifts.json_at("lifts.1.snapshot") == "null"
    expect lifts.text_at("lifts.0.id") == "Deed" and lifts.text_at("lifts.1.id") == "deed"
    expect lifts.text_at("lifts.1.was_due") == "2015-06-30"
    expect lifts.text_at("lifts.1.due") == "2014-06-30"

    expect sign(bob, [2]).status() == 201 and status(bob, "deed") == "awaiting_sign_off"
    expect sign(bob, [1]).status() == 201 and status(bob, "deed") == "cleared"
  })
}

test "a later date undoes a removed record's earlier one, but never its being added again" {
  with_server(() => {
    (ada, cleo) = (admin(), hire("cleo", "clerk"))
    add_record(cleo, "Deed", "2025-06-30")
    move_due(cleo, "Deed", "2015-06-30")
    expect cleo.delete("/records/Deed").status() == 204
    add_record(ada, "Deed", "2025-06-30")
    move_due(cleo, "Deed", "2026-06-30")
    expect lift_numbers(cleo) == [2] and sign(ada, [2]).text_at("error") == "own_change"

    expect cleo.delete("/records/Deed").status() == 204
    add_record(cleo, "Deed", "2026-06-30")
    expect lift_numbers(cleo) == [2, 3]
    expect cleo.get("/lifts").text_at("lifts.1.was_due") == "2026-06-30"
  })
}

test "a new id needs no sign-off, even if it has a removed one's words" {
  with_server(() => {
    ada = admin()
    add_record(ada, "HR-7", "2035-06-30")
    expect ada.delete("/records/HR-7").status() == 204
    add_record(ada, "HR 7", "2015-06-30")
    expect status(ada, "HR 7") == "cleared" and lift_numbers(ada).is_empty()
  })
}

test "a released record waits for a sign-off, or for its hold to come back" {
  Peers.set_holds(["HR-1", "HR-2"])
  with_server(() => {
    (ada, robot) = (admin(), new_robot())
    for id in ["HR-1", "HR-2", "HR-3"] { add_record(ada, id, due) }
    pull_snapshot(2, [])
    (mirror, lifts) = (ada.get("/mirror"), ada.get("/lifts"))
    expect cleared(robot) == ["HR-3"] and mirror.int_at("open_lifts") == 2
    for i in 0..2 {
      expect lifts.text_at("lifts.{i}.kind") == "hold_released"
      expect lifts.int_at("lifts.{i}.snapshot") == 2
      expect lifts.text_at("lifts.{i}.at") == mirror.text_at("snapshot.stored_at")
      expect lifts.json_at("lifts.{i}.by") == "null"
        and lifts.json_at("lifts.{i}.was_due") == "null"
    }

    refused = send_report(robot, "HR-1")
    expect refused.status() == 409 and refused.text_at("error") == "awaiting_sign_off"
    expect ada.get("/refused-reports").text_at("reports.0.id") == "HR-1"

    signed = sign(ada, [if lifts.text_at("lifts.0.id") == "HR-2" { 1 } else { 2 }])
    expect signed.status() == 201 and signed.int_at("signed") == 1
    for id in ["HR-2", "HR-3"] { expect send_report(robot, id).status() == 201 }
    expect history(ada).map(row => row.signed_off_by) == [some("ada"), none]

    pull_snapshot(3, ["HR-1"])
    expect lift_numbers(ada).is_empty() and status(ada, "HR-1") == "on_hold"
    expect ada.get("/flags").text_at("flags.0.id") == "HR-1"
  })
}

test "a respelled hold, a bad pull and a hold on no record release nothing" {
  Peers.set_holds(["HR-7", "hr/7", "X-1"])
  with_server(() => {
    cleo = hire("cleo", "clerk")
    for id in ["HR-7", "HR 7"] { add_record(cleo, id, due) }
    pull_snapshot(2, ["(HR 7)"])
    set_peer("counsel", :status(503))
    wait_for_pull()
    set_peer("counsel", :ok)
    pull_snapshot(1, [])
    expect cleo.get("/mirror").text_at("last_pull.fault") == "older"
    expect lift_numbers(cleo).is_empty()

    pull_snapshot(3, [])
    lifts = cleo.get("/lifts")
    expect lift_numbers(cleo) == [1, 2]
    expect [lifts.text_at("lifts.0.id"), lifts.text_at("lifts.1.id")].sorted() == ["HR 7", "HR-7"]

    add_record(cleo, "X-1", due)
    expect status(cleo, "X-1") == "cleared"
  })
}

test "each release needs its own sign-off" {
  Peers.set_holds(["HR-1"])
  with_server(() => {
    ada = admin()
    add_record(ada, "HR-1", due)
    pull_snapshot(2, [])
    pull_snapshot(3, ["HR-1"])
    pull_snapshot(4, [])
    for numbers in [List.filled(1, 1), [1, 2]] {
      refused = sign(ada, numbers)
      expect refused.status() == 409 and refused.text_at("error") == "not_open"
      expect lift_numbers(ada) == [2]
    }

    expect sign(ada, [2]).status() == 201 and status(ada, "HR-1") == "cleared"
    expect sign(ada, [2]).text_at("error") == "not_open"

    pull_snapshot(5, ["HR-1"])
    pull_snapshot(6, [])
    expect status(ada, "HR-1") == "awaiting_sign_off"
    expect lift_numbers(ada) == [3] and lift_numbers(ada, "/sign-offs") == [2]
  })
}

test "two holds on a record that isn't due open one lift, which outlasts it until it's named" {
  Peers.set_holds(["HR-7", "hr/7"])
  with_server(() => {
    ada = admin()
    add_record(ada, "HR 7", "2035-06-30")
    pull_snapshot(2, [])
    expect ada.delete("/records/HR%207").status() == 204
    pull_snapshot(3, ["HR-70"])
    pull_snapshot(2, ["HR-7"])  // It's older, so it isn't stored.
    expect lift_numbers(ada) == [1]

    pull_snapshot(4, ["(HR\u{2013}7)"])
    expect lift_numbers(ada).is_empty()
  })
}
