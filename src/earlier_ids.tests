// Tests of the lifts that open for a hold on an id that a record was corrected from.
// src/earlier_id_flags.tests has the flags.
import server/scenarios { Peers }
import ./scenes {
  Counsel, add_record, admin, cleared, correct_id, december, due, hire, lift_numbers, moves,
  new_robot, pull_snapshot, send_report, sign, status, with_server,
}

with scenarios, Peers = Counsel { taken_at: december(1) }

test "a record that's moved off its hold waits for another admin's sign-off" {
  Peers.set_holds(["hr/71"])
  with_server(() => {
    (ada, bob, robot) = (admin(), hire("bob", "admin"), new_robot())
    add_record(ada, "HR-71", due)
    correct_id(ada, "HR-71", "HR-17")
    lifts = ada.get("/lifts")
    expect lifts.is_time_near("lifts.0.at", 0s)
    expect lifts.json_at("lifts")
      == `[{"number":1,"kind":"moved_off_hold","at":`
        + lifts.json_at("lifts.0.at")
        + `,"by":"ada","snapshot":null,"was_due":null,`
        + `"id":"HR-17","title":"","due":"2026-06-30","was_id":"HR-71"}]`

    expect cleared(robot).is_empty()
    expect send_report(robot, "HR-17").text_at("error") == "awaiting_sign_off"

    // Neither a passing hold on the new id nor the old one's release ends it.
    pull_snapshot(2, ["HR-17"])
    pull_snapshot(3, [])
    expect sign(ada, [2]).status() == 201 and status(ada, "HR-17") == "awaiting_sign_off"
    expect sign(ada, [1]).text_at("error") == "own_change"
    expect sign(bob, [1]).status() == 201 and cleared(robot) == ["HR-17"]
  })
}

test "a held record needs no sign-off while its new id has the same words" {
  Peers.set_holds(["HR-7", "HR-8"])
  with_server(() => {
    ada = admin()
    add_record(ada, "hr-7", due)
    for (id, new_id) in [("hr-7", "HR-7"), ("HR-7", "HR 7")] {
      correct_id(ada, id, new_id)
      expect status(ada, new_id) == "on_hold" and lift_numbers(ada).is_empty()
    }

    correct_id(ada, "HR 7", "HR-8")
    expect status(ada, "HR-8") == "on_hold" and lift_numbers(ada) == [1]
  })
}

test "going from one hold to another needs a sign-off, unless they have the same words" {
  Peers.set_holds(["HR-17", "Box-5", "OLD-1"])
  with_server(() => {
    (ada, bob, cleo) = (admin(), hire("bob", "admin"), hire("cleo", "clerk"))
    for id in ["HR-17", "Box-5"] { add_record(cleo, id, due) }
    correct_id(cleo, "Box-5", "Box 5")
    expect lift_numbers(ada).is_empty()

    correct_id(ada, "HR-17", "OLD-1")
    expect status(ada, "OLD-1") == "on_hold" and moves(ada) == ["ada moved OLD-1 off HR-17"]

    pull_snapshot(2, ["HR-17", "Box-5"])
    page = ada.get("/lifts")
    expect lift_numbers(ada) == [1, 2]
    expect page.text_at("lifts.1.kind") == "hold_released" and page.text_at("lifts.1.id") == "OLD-1"
    expect sign(ada, [2]).status() == 201 and sign(ada, [1]).text_at("error") == "own_change"
    expect status(ada, "OLD-1") == "awaiting_sign_off"
    expect sign(bob, [1]).status() == 201 and status(ada, "OLD-1") == "cleared"
  })
}

test "each earlier id gets its own lift, as the change of whoever last corrected it away" {
  with_server(() => {
    (ada, cleo) = (admin(), hire("cleo", "clerk"))
    add_record(cleo, "A", due)
    for (id, new_id) in [("A", "B"), ("B", "a")] { correct_id(cleo, id, new_id) }
    correct_id(ada, "a", "C")
    pull_snapshot(2, ["A", "(A)", "B", "C"])
    expect moves(ada).sorted() == ["ada moved C off a", "cleo moved C off B"]

    // A hold that's only respelled hasn't come again.
    pull_snapshot(3, ["#A", "B", "C"])
    expect moves(ada).size == 2
  })
}

test "a hold reaches each record that has had the id, unless that has been removed" {
  with_server(() => {
    cleo = hire("cleo", "clerk")
    for id in ["B", "C", "D"] {
      add_record(cleo, "A", due)
      correct_id(cleo, "A", id)
    }

    expect cleo.delete("/records/C").status() == 204
    add_record(cleo, "C", due)
    pull_snapshot(2, ["A"])
    expect moves(cleo).sorted() == ["cleo moved B off A", "cleo moved D off A"]
  })
}

test "a record that goes back to its first id is held by that, and has the other as an earlier id" {
  with_server(() => {
    (ada, cleo) = (admin(), hire("cleo", "clerk"))
    add_record(cleo, "A", due)
    for (id, new_id) in [("A", "B"), ("B", "A")] { correct_id(cleo, id, new_id) }
    expect lift_numbers(ada) == [1] and ada.get("/lifts").text_at("lifts.0.kind") == "added_again"
    expect sign(ada, [1]).status() == 201

    pull_snapshot(2, ["A"])
    expect status(ada, "A") == "on_hold" and lift_numbers(ada).is_empty()

    pull_snapshot(3, ["B"])
    page = ada.get("/lifts")
    kinds = List.filled_by(page.int_at("lifts.size"), i => page.text_at("lifts.{i}.kind"))
    expect kinds.sorted() == ["hold_released", "moved_off_hold"]
    expect status(ada, "A") == "awaiting_sign_off" and moves(ada) == ["cleo moved A off B"]
  })
}
