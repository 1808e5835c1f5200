// Tests of correcting a record's id, and of the lifts and sign-offs that go with it. What becomes
// of the old id is in src/earlier_ids.tests and src/earlier_id_flags.tests.
import json
import tasks
import server/scenarios { Peers, TestClient, kill, power_loss, start, wait }
import ./scenes {
  Counsel, add_record, admin, cleared, correct_id, december, due, hire, history, lift_numbers,
  move_due, new_robot, patch_id, post_record, pull_snapshot, send_report, sign, status, waiting,
  with_server,
}

with scenarios, Peers = Counsel { taken_at: december(1) }

test "a record is listed, fetched and reported under its new id" {
  with_server(() => {
    (cleo, robot) = (hire("cleo", "clerk"), new_robot())
    added = cleo.post("/records", `{"id":"HR-71","title":"Payroll 2019","due":"2026-06-30"}`)
    corrected = patch_id(cleo, "HR-71", "HR-17")
    expect added.status() == 201 and corrected.status() == 200
    expect corrected.body == `{"id":"HR-17","title":"Payroll 2019","due":"2026-06-30"}`
    expect cleo.get("/records/HR-71").status() == 404
    expect waiting(cleo) == ["HR-17"] and cleared(robot) == ["HR-17"]

    expect send_report(robot, "HR-71").status() == 404
    expect send_report(robot, "HR-17").status() == 201
    expect history(cleo).map(row => (row.record, row.title)) == [("HR-17", "Payroll 2019")]
  })
}

test "a record's own id isn't taken, in any spelling" {
  with_server(() => {
    cleo = hire("cleo", "clerk")
    add_record(cleo, "hr-7", due)
    correct_id(cleo, "HR-7", "HR-7")
    expect cleared(cleo) == ["HR-7"]

    whole = `{"id":"HR-7","title":"Leases","due":"2026-06-30"}`
    expect cleo.patch("/records/HR-7", whole).status() == 200
    expect cleo.get("/records/HR-7").text_at("title") == "Leases"
    expect status(cleo, "HR-7") == "cleared" and lift_numbers(cleo).is_empty()
  })
}

test "another record's id is taken, and only a waiting record can be corrected" {
  with_server(() => {
    cleo = hire("cleo", "clerk")
    for id in ["HR-1", "HR-2", "HR-3"] { add_record(cleo, id, due) }
    expect send_report(new_robot(), "HR-3").status() == 201
    before = cleo.get("/records").body

    for body in [`{"id":"hr-2","title":"New"}`, `{"id":"HR-3"}`] {
      refused = cleo.patch("/records/HR-1", body)
      expect refused.status() == 409 and refused.text_at("error") == "id_taken"
    }

    for id in ["HR-3", "HR-9"] {
      for new_id in ["HR-4", "HR-2"] { expect patch_id(cleo, id, new_id).status() == 404 }
    }

    expect cleo.get("/records").body == before and cleo.get("/records/HR-4").status() == 404
  })
}

test "a new id has the limits of any other, and only a clerk gives one" {
  with_server(() => {
    cleo = hire("cleo", "clerk")
    add_record(cleo, "HR-1", due)
    for id in ["", "a/../b", "x".repeat(501)] { expect patch_id(cleo, "HR-1", id).status() == 400 }
    for body in [`{"id":null}`, `{"id":7}`, `{"id":"HR-2","due":"2026-02-30"}`] {
      expect cleo.patch("/records/HR-1", body).status() == 400
    }

    expect patch_id(hire("aud", "auditor"), "HR-1", "HR-2").status() == 403
    expect patch_id(new_robot(), "HR-1", "HR-2").status() == 401
    expect waiting(cleo) == ["HR-1"]

    correct_id(cleo, "HR-1", "x".repeat(500))
    expect cleared(cleo) == ["x".repeat(500)]
  })
}

test "an id, a title and a date change together, outlast a crash, and free the old id" {
  with_server(() => {
    cleo = hire("cleo", "clerk")
    add_record(cleo, "D-4", due)
    correction = `{"id":"Deeds/1998 #4","title":"Deed","due":"2035-06-30"}`
    expect cleo.patch("/records/D-4", correction).status() == 200
    kill()
    start([])
    expect waiting(cleo) == ["Deeds/1998 #4"]
    expect cleo.get("/records/Deeds%2F1998%20%234").body
      == `{"id":"Deeds/1998 #4","title":"Deed","due":"2035-06-30","status":"not_due"}`
    expect post_record(cleo, "D-4", due).status() == 201
  })
}

test "a hold on the new id protects the record at once" {
  Peers.set_holds([each("HR-17", "(hr 17)")])
  with_server(() => {
    cleo = hire("cleo", "clerk")
    add_record(cleo, "HR-71", due)
    expect status(cleo, "HR-71") == "cleared"
    correct_id(cleo, "HR-71", "HR-17")
    expect status(cleo, "HR-17") == "on_hold" and cleared(cleo).is_empty()
  })
}

test "an earlier date needs a sign-off even if it comes with a new id" {
  with_server(() => {
    (ada, cleo) = (admin(), hire("cleo", "clerk"))
    add_record(cleo, "Dead", "2035-06-30")
    expect cleo.patch("/records/Dead", `{"id":"Deed","due":"2015-06-30"}`).status() == 200
    lifts = cleo.get("/lifts")
    expect lifts.text_at("lifts.0.kind") == "due_earlier" and lifts.text_at("lifts.0.id") == "Deed"
    expect lifts.text_at("lifts.0.was_due") == "2035-06-30"
    expect status(cleo, "Deed") == "awaiting_sign_off"
    expect sign(ada, [1]).status() == 201 and status(cleo, "Deed") == "cleared"
  })
}

test "an id that was removed or corrected away needs a sign-off, however a record gets it" {
  (was_removed, is_added) = (each(true, false), each(true, false))
  with_server(() => {
    (ada, cleo) = (admin(), hire("cleo", "clerk"))
    add_record(cleo, "Deed", "2035-06-30")
    if was_removed {
      expect cleo.delete("/records/Deed").status() == 204
    } else {
      correct_id(cleo, "Deed", "Aside")
    }

    add_record(cleo, if is_added { "Deed" } else { "Other" }, due)
    if not is_added { correct_id(cleo, "Other", "Deed") }
    lifts = cleo.get("/lifts")
    expect lifts.text_at("lifts.0.kind") == "added_again" and lifts.text_at("lifts.0.by") == "cleo"
    expect lifts.text_at("lifts.0.was_due") == "2035-06-30"
    expect status(cleo, "Deed") == "awaiting_sign_off"
    expect sign(ada, [1]).status() == 201 and status(cleo, "Deed") == "cleared"
  })
}

test "one correction can open three lifts, and the record waits for them all" {
  Peers.set_holds(["A"])
  with_server(() => {
    (ada, bob, cleo) = (admin(), hire("bob", "admin"), hire("cleo", "clerk"))
    add_record(cleo, "A", "2035-06-30")
    add_record(cleo, "B", "2030-06-30")
    expect cleo.delete("/records/B").status() == 204
    expect cleo.patch("/records/A", `{"id":"B","due":"2026-06-30"}`).status() == 200

    page = cleo.get("/lifts")
    expect lift_numbers(cleo) == [1, 2, 3]
    for i, (kind, field, value) in [
      ("moved_off_hold", "was_id", "A"),
      ("added_again", "was_due", "2030-06-30"),
      ("due_earlier", "was_due", "2035-06-30"),
    ] {
      expect page.text_at("lifts.{i}.kind") == kind and page.text_at("lifts.{i}.id") == "B"
      expect page.text_at("lifts.{i}.{field}") == value
    }

    expect sign(ada, [1, 2]).status() == 201 and status(ada, "B") == "awaiting_sign_off"
    expect sign(bob, [3]).status() == 201 and send_report(new_robot(), "B").status() == 201
    expect ada.get("/flags").json_at("flags") == "[]"
    expect history(ada).map(row => (row.record, row.signed_off_by else "")) == [("B", "bob")]
  })
}

test "a lift of any kind follows its record from id to id, until it's signed" {
  kind = each("hold_released", "due_earlier", "added_again")
  with_server(() => {
    (ada, cleo, robot) = (admin(), hire("cleo", "clerk"), new_robot())
    add_record(cleo, "A", due)
    if kind == "hold_released" {
      pull_snapshot(2, ["A"])
      pull_snapshot(3, [])
    } else if kind == "due_earlier" {
      move_due(cleo, "A", "2015-06-30")
    } else {
      expect cleo.delete("/records/A").status() == 204
      add_record(cleo, "A", due)
    }

    opened = cleo.get("/lifts").json_at("lifts.0")
    for (id, new_id) in [("A", "a"), ("A", "B"), ("B", "C")] { correct_id(cleo, id, new_id) }
    power_loss()
    start([])
    expect cleo.get("/lifts").json_at("lifts")
      == "[" + opened.trim_suffix("\}") + `,"moved_to":"C"}]`
    expect status(cleo, "C") == "awaiting_sign_off" and cleared(robot).is_empty()
    expect send_report(robot, "C").text_at("error") == "awaiting_sign_off"

    expect sign(ada, [1]).status() == 201 and cleared(robot) == ["C"]
    expect cleo.get("/sign-offs").text_at("lifts.0.moved_to") == "C"
  })
}

test "an admin's change is still their own after someone else corrects the id" {
  with_server(() => {
    ada = admin()
    add_record(ada, "A", due)
    move_due(ada, "A", "2015-06-30")
    correct_id(hire("cleo", "clerk"), "A", "B")
    expect sign(ada, [1]).text_at("error") == "own_change"
  })
}

test "an earlier date is undone by its own record, and not by the next to have the old id" {
  with_new_id = each(true, false)
  with_server(() => {
    cleo = hire("cleo", "clerk")
    add_record(cleo, "A", "2035-06-30")
    move_due(cleo, "A", due)
    correct_id(cleo, "A", "B")
    add_record(cleo, "A", "2040-06-30")
    correct_id(cleo, "A", "Z")
    move_due(cleo, "Z", "2041-06-30")
    expect lift_numbers(cleo) == [1, 2] and status(cleo, "B") == "awaiting_sign_off"

    restored = if with_new_id { `{"id":"C","due":"2035-06-30"}` } else { `{"due":"2035-06-30"}` }
    expect cleo.patch("/records/B", restored).status() == 200 and lift_numbers(cleo) == [2]
  })
}

test "a release is undone by a hold on the record's new id, and not on its old one" {
  Peers.set_holds(["A"])
  with_server(() => {
    cleo = hire("cleo", "clerk")
    add_record(cleo, "A", due)
    pull_snapshot(2, [])
    correct_id(cleo, "A", "B")
    pull_snapshot(3, ["A"])
    expect sign(admin(), [2]).status() == 201  // That's for the hold on its earlier id.
    expect lift_numbers(cleo) == [1] and status(cleo, "B") == "awaiting_sign_off"

    pull_snapshot(4, ["B"])
    expect lift_numbers(cleo).is_empty() and status(cleo, "B") == "on_hold"

    pull_snapshot(5, ["C"])
    expect lift_numbers(cleo) == [3]
    correct_id(cleo, "B", "C")
    expect lift_numbers(cleo).is_empty() and status(cleo, "C") == "on_hold"
  })
}

test "moving a record aside and removing it leaves its lift on both ids" {
  id = each("Deed", "Aside")
  with_server(() => {
    (ada, cleo) = (admin(), hire("cleo", "clerk"))
    add_record(cleo, "Deed", "2035-06-30")
    move_due(cleo, "Deed", due)
    correct_id(cleo, "Deed", "Aside")
    expect cleo.delete("/records/Aside").status() == 204
    add_record(cleo, id, due)
    expect sign(ada, [2]).status() == 201 and status(ada, id) == "awaiting_sign_off"
    expect sign(ada, [1]).status() == 201 and status(ada, id) == "cleared"
  })
}

test "a date that was put back under another id still shows when the first is added again" {
  with_server(() => {
    cleo = hire("cleo", "clerk")
    add_record(cleo, "Deed", "2035-06-30")
    move_due(cleo, "Deed", "2015-06-30")
    expect lift_numbers(cleo) == [1]
    expect cleo.patch("/records/Deed", `{"id":"X","due":"2035-06-30"}`).status() == 200
    expect lift_numbers(cleo).is_empty()

    expect cleo.delete("/records/X").status() == 204
    add_record(cleo, "Deed", "2015-06-30")
    lifts = cleo.get("/lifts")
    expect lift_numbers(cleo) == [2] and lifts.text_at("lifts.0.kind") == "added_again"
    expect lifts.text_at("lifts.0.due") == "2015-06-30"
    expect lifts.text_at("lifts.0.was_due") == "2035-06-30"
  })
}

type Id = deed | other
type Year = Int where 2020 <= it <= 2022
type Edit = add(Id, Year) | correct(Id, to: Id, Year) | remove(Id)
type Edits = List<Edit> where it.size <= 20

// The edit may be refused. `latest` has the latest year that a record with each id has been due.
fn try_edit(clerk: TestClient, change: Edit, edit latest: Map<Id, Int>) {
  (id, year, reply) = match change {
    :add(id, year) => (id, year, post_record(clerk, id.name, "{year}-06-30"))
    :correct(from, id, year) => {
      correction = json.object().put("id", id.name).put("due", "{year}-06-30").finish()
      (id, year, clerk.patch("/records/{from}", correction))
    }
    :remove(id) => {
      _ = clerk.delete("/records/{id}")
      return
    }
  }

  expect reply.status() is 200 | 201 | 404 | 409
  if reply.status() < 400 { latest[id] = max(Int(year), latest.get(id) else year) }
}

test "whatever a clerk does, the lifts on an id show the latest date that it had" (edits: Edits) {
  set_time_limit(120s)
  with_server(() => {
    cleo = hire("cleo", "clerk")
    first: List<Edit> = [:add(:deed, 2022), :correct(:deed, :deed, 2021)]
    last: List<Edit> = [:add(:deed, 2020), :add(:other, 2020)]
    var latest = Map<Id, Int>()
    for change in first + edits + last { try_edit(cleo, change, edit latest) }

    page = json.parse(cleo.get("/lifts").body)
    for id, year in latest {
      var shown: List<Text> = [cleo.get("/records/{id}").text_at("due")]
      for lift in page.at("lifts").items() {
        if lift.at("id").text() == id.name or lift.at("moved_to").opt_text() == id.name {
          shown.push(lift.at("was_due").text())
        }
      }

      expect shown.max() is some(date) and date >= "{year}-06-30"
    }
  })
}

test "the history shows a record's latest sign-off, under whichever id it was made" {
  with_server(() => {
    (ada, bob, cleo) = (admin(), hire("bob", "admin"), hire("cleo", "clerk"))
    for id in ["A", "B"] {
      add_record(cleo, id, due)
      move_due(cleo, id, "2025-06-30")
    }

    move_due(cleo, "B", "2024-06-30")
    expect sign(ada, [1, 3]).status() == 201
    for id in ["A", "B"] { correct_id(cleo, id, "{id}2") }
    expect sign(bob, [2]).status() == 201
    for id in ["A", "B"] { correct_id(cleo, "{id}2", "{id}3") }

    // Another record takes A's first id, and has a sign-off of its own.
    add_record(cleo, "A", due)
    expect sign(bob, [4]).status() == 201

    power_loss()
    start([])
    robot = new_robot()
    for id in ["A3", "B3", "A"] { expect send_report(robot, id).status() == 201 }
    expect history(ada).map(row => (row.record, row.signed_off_by else ""))
      == [("A3", "ada"), ("B3", "bob"), ("A", "bob")]
  })
}

test "of those who want one id at the same time, just one gets it" {
  with_server(() => {
    cleo = hire("cleo", "clerk")
    ids = ["A", "B"]
    for id in ids { add_record(cleo, id, due) }
    statuses = simulate(only: [], () => tasks.map_index(3, i => {
      reply = if i < 2 { patch_id(cleo, ids[i], "C") } else { post_record(cleo, "C", due) }
      reply.status()
    }))

    expect [[200, 409, 409], [409, 200, 409], [409, 409, 201]].any(one => statuses == one)
    expect waiting(cleo).has("C")
    for i, id in ids { expect waiting(cleo).has(id) == (statuses[i] == 409) }
  })
}

test "a correction that races with a report leaves the record destroyed or moved, never both" {
  with_server(() => {
    (cleo, robot) = (hire("cleo", "clerk"), new_robot())
    add_record(cleo, "A", due)
    statuses = simulate(only: [], () => tasks.map_index(2, i => {
      reply = if i == 0 { patch_id(cleo, "A", "B") } else { send_report(robot, "A") }
      reply.status()
    }))

    if statuses[0] == 200 {
      expect statuses[1] == 404 and waiting(cleo) == ["B"] and history(cleo).is_empty()
    } else {
      expect statuses == [404, 201] and waiting(cleo).is_empty() and history(cleo).size == 1
    }
  })
}

test "whatever fails, a correction is whole or isn't made, and an accepted one is kept" {
  set_time_limit(120s)
  with_server(() => {
    cleo = hire("cleo", "clerk")
    add_record(cleo, "A", due)
    correction = `{"id":"B","title":"New","due":"2025-06-30"}`
    reply = simulate(() => cleo.patch("/records/A", correction))

    wait(91s)
    power_loss()
    start([])
    is_made = waiting(cleo) == ["B"]
    if reply.end is :status(200) { expect is_made }
    expect cleo.get("/records").json_at("records")
      == if is_made { "[{correction}]" } else { `[{"id":"A","title":"","due":"2026-06-30"}]` }
    expect lift_numbers(cleo).size == if is_made { 1 } else { 0 }
  })
}
