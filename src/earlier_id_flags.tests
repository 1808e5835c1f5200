// Tests of the flags that come of a hold or a report on an id that a record was corrected from.
import json
import tasks
import server/scenarios { Peers, TestClient, kill, set_peer, start, wait }
import ./scenes {
  Counsel, add_record, admin, cleared, correct_id, december, due, hire, history, lift_numbers,
  moves, new_robot, patch_id, publish_snapshot, pull_snapshot, send_report, sign, status,
  wait_for_pull, with_server,
}

with scenarios, Peers = Counsel { taken_at: december(1) }

// Describes each flag, as in "B" or "B, which was A".
fn flags(client: TestClient) -> List<Text> {
  page = json.parse(client.get("/flags").body)
  page.at("flags").items().map(flag => {
    id = flag.at("id").text()
    if flag.json().contains(`"was_id"`) {
      "{id}, which was {flag.at("was_id").text()}"
    } else {
      "{id}"
    }
  })
}

test "a hold on an earlier id needs a sign-off, and flags the destroyed record if it comes again" {
  with_server(() => {
    (ada, cleo, robot) = (admin(), hire("cleo", "clerk"), new_robot())
    add_record(cleo, "TAX-5", due)
    correct_id(cleo, "TAX-5", "TAX5")
    correct_id(cleo, "TAX5", "T5")
    expect lift_numbers(ada).is_empty() and status(ada, "T5") == "cleared"

    kill()
    start([])
    pull_snapshot(2, ["tax 5"])
    expect status(ada, "T5") == "awaiting_sign_off" and cleared(robot).is_empty()
    expect moves(ada) == ["cleo moved T5 off TAX-5"]
    expect ada.get("/lifts").json_at("lifts.0.snapshot") == "null"

    pull_snapshot(3, ["tax 5"])
    expect lift_numbers(ada) == [1]
    expect sign(ada, [1]).status() == 201 and send_report(robot, "T5").status() == 201

    pull_snapshot(4, ["tax 5"])
    expect flags(ada).is_empty()

    pull_snapshot(5, [])
    pull_snapshot(6, ["TAX-5"])
    expect flags(ada) == ["T5, which was TAX-5"] and lift_numbers(ada).is_empty()
    page = ada.get("/flags")
    expect page.int_at("flags.0.cleared_by.number") == 3
    expect page.int_at("flags.0.named_by.number") == 6 and history(ada)[0].flagged_by_snapshot == 6
  })
}

test "a report is flagged at once if an earlier id's hold hasn't been signed off" {
  Peers.set_holds(["L-1"])
  with_server(() => {
    (ada, cleo) = (admin(), hire("cleo", "clerk"))
    add_record(cleo, "L-1", due)
    pull_snapshot(2, [])
    correct_id(cleo, "L-1", "L1")
    pull_snapshot(3, ["L-1"])
    expect sign(ada, [1]).status() == 201
    expect lift_numbers(ada) == [2] and moves(ada) == ["cleo moved L1 off L-1"]

    expect send_report(new_robot(), "L1").text_at("error") == "awaiting_sign_off"
    expect flags(ada) == ["L1, which was L-1"]
    page = ada.get("/flags")
    expect page.json_at("flags.0.cleared_by") == "null"
    expect page.int_at("flags.0.named_by.number") == 3
  })
}

test "a hold flags a record that was reported by an earlier id, before or after the correction" {
  with_server(() => {
    (cleo, robot) = (hire("cleo", "clerk"), new_robot())
    for id in ["FIN8", "FIN9"] { add_record(cleo, id, due) }
    correct_id(cleo, "FIN9", "FIN-9")
    expect send_report(robot, "FIN9").status() == 404

    set_peer("counsel", :status(503))
    wait_for_pull()
    expect send_report(robot, "FIN8").text_at("error") == "stopped"
    correct_id(cleo, "FIN8", "FIN-8")
    expect flags(cleo).is_empty()

    set_peer("counsel", :ok)
    pull_snapshot(2, ["FIN-8", "FIN-9"])
    expect flags(cleo) == ["FIN-8", "FIN-9"] and lift_numbers(cleo).is_empty()
    (page, refused) = (cleo.get("/flags"), cleo.get("/refused-reports"))
    expect refused.int_at("reports.size") == 2
    for i, id in ["FIN8", "FIN9"] {
      expect refused.text_at("reports.{i}.id") == id
      expect page.json_at("flags.{i}.cleared_by") == "null"
      expect page.text_at("flags.{i}.reported_at") == refused.text_at("reports.{i}.reported_at")
    }
  })
}

test "a refused report stays with the id that the robot sent, and both ids can be flagged" {
  with_server(() => {
    cleo = hire("cleo", "clerk")
    add_record(cleo, "A", "2035-06-30")
    expect send_report(new_robot(), "A").text_at("error") == "not_due"
    correct_id(cleo, "A", "B")
    pull_snapshot(2, ["A", "B"])
    flags = cleo.get("/flags")
    expect flags.int_at("flags.size") == 2
    expect flags.text_at("flags.0.id") == "A" and flags.text_at("flags.1.id") == "B"
    expect cleo.get("/refused-reports").text_at("reports.0.id") == "A"
  })
}

test "a flag has the record's own spelling, its earliest report, and the latest id that raised it" {
  with_server(() => {
    (ada, cleo, robot) = (admin(), hire("cleo", "clerk"), new_robot())
    add_record(cleo, "Y", "2035-06-30")
    for (id, new_id) in [("Y", "Z"), ("Z", "X"), ("X", "Box")] { correct_id(cleo, id, new_id) }
    pull_snapshot(2, ["X"])
    expect sign(ada, [1]).status() == 201

    for id in ["y", "box"] {
      _ = send_report(robot, id)
      wait(1s)
    }

    expect flags(ada).is_empty()
    pull_snapshot(3, ["X", "Y", "Z"])
    expect flags(ada) == ["Box, which was Z", "y"]
    expect ada.get("/flags").text_at("flags.0.reported_at")
      == ada.get("/refused-reports").text_at("reports.1.reported_at")
  })
}

test "a hold is signed off by the lift from when it last came, and not by an older one" {
  signed = each(1, 2)
  Peers.set_holds(["A"])
  with_server(() => {
    (ada, cleo) = (admin(), hire("cleo", "clerk"))
    add_record(cleo, "A", due)
    correct_id(cleo, "A", "B")
    pull_snapshot(2, [])
    pull_snapshot(3, ["A"])
    expect sign(ada, [signed]).status() == 201
    expect send_report(new_robot(), "B").text_at("error") == "awaiting_sign_off"
    expect flags(ada).size == if signed == 1 { 1 } else { 0 }
  })
}

test "one sign-off covers a hold that names two of a record's earlier ids" {
  Peers.set_holds(["Box-5"])
  with_server(() => {
    (ada, cleo) = (admin(), hire("cleo", "clerk"))
    add_record(cleo, "Box-5", due)
    for (id, new_id) in [("Box-5", "Box 5"), ("Box 5", "X")] { correct_id(cleo, id, new_id) }
    expect sign(ada, [1]).status() == 201 and send_report(new_robot(), "X").status() == 201
    pull_snapshot(2, ["box/5"])
    expect flags(ada).is_empty()
  })
}

test "a record is flagged however its report, its correction and a hold race" {
  held = each("A", "B")
  with_server(() => {
    (cleo, robot) = (hire("cleo", "clerk"), new_robot())
    add_record(cleo, "A", "2035-06-30")
    publish_snapshot(2, [held])
    simulate(only: [], () => {
      start([])  // It pulls at once.
      _ = tasks.map_index(2, i => {
        if i == 0 { patch_id(cleo, "A", "B").status() } else { send_report(robot, "A").status() }
      })
    })

    wait(1s)
    expect flags(cleo) == if held == "A" { ["A", "B, which was A"] } else { ["B"] }
  })
}

test "a snapshot that names two earlier ids needs both signed off, and the flag has the other" {
  with_server(() => {
    (ada, cleo, robot) = (admin(), hire("cleo", "clerk"), new_robot())
    add_record(cleo, "Box-5", due)
    for (id, new_id) in [("Box-5", "Box 5"), ("Box 5", "X")] { correct_id(cleo, id, new_id) }
    pull_snapshot(2, ["box/5"])
    expect lift_numbers(ada) == [1, 2]
    expect moves(ada).sorted() == ["cleo moved X off Box 5", "cleo moved X off Box-5"]

    (first, other) = if moves(ada)[0] == "cleo moved X off Box 5" { (1, 2) } else { (2, 1) }
    expect sign(ada, [first]).status() == 201
    refused = send_report(robot, "X")
    expect refused.status() == 409 and refused.text_at("error") == "awaiting_sign_off"
    flagged = ada.get("/flags")
    expect flags(ada) == ["X, which was Box-5"] and flagged.json_at("flags.0.cleared_by") == "null"

    expect sign(ada, [other]).status() == 201 and send_report(robot, "X").status() == 201
    expect ada.get("/flags").body == flagged.body
    expect history(ada).map(row => (row.snapshot, row.flagged_by_snapshot)) == [(2, some(2))]
  })
}
