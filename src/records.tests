import json
import tasks
import server/scenarios { Peers, TestClient, anonymous, kill, move_clock, set_peer, start }
import ./scenes {
  Counsel, add_record, admin, hire, new_robot, post_record, record_ids_on, send_report, sign_all,
  wait_for_pull, with_server,
}

with scenarios, Peers = Counsel {}

test "an id is used once, however it's spelled, even after a crash" {
  with_server(() => {
    ada = admin()
    add_record(ada, "HR-7")
    kill()
    start([])
    for id in ["HR-7", "hr-7", " HR-7 "] {
      expect post_record(ada, id, "2030-01-01").text_at("error") == "id_taken"
    }
  })
}

test "a record needs a sign-in, an id and a real date" {
  with_server(() => {
    ada = admin()
    expect post_record(anonymous(), "A", "2027-02-01").status() == 401
    expect post_record(ada, " ", "2027-02-01").text_at("field") == "id"
    expect post_record(ada, "a/../b", "2027-02-01").text_at("field") == "id"
    expect post_record(ada, "A", "2027-02-30").text_at("field") == "due"
  })
}

test "when two people add the same id, only one succeeds" {
  with_server(() => {
    ada = admin()
    statuses = simulate(
      only: [],
      () => tasks.map_index(2, _ => post_record(ada, "A", "2027-02-01").status()),
    )
    expect statuses.sorted() == [201, 409]
  })
}

test "records are listed in pages, in the order of their ids" {
  with_server(() => {
    ada = admin()
    for id in ["c", "A", "b"] { add_record(ada, id) }
    first = ada.get("/records?limit=2")
    expect first.text_at("records.0.id") == "A" and first.text_at("records.1.id") == "b"
    last = ada.get("/records?limit=2&from={first.text_at("next")}")
    expect last.text_at("records.0.id") == "c" and last.json_at("next") == "null"
  })
}

test "a page of records has 100 unless a limit is given" {
  with_server(() => {
    cleo = hire("cleo", "clerk")
    ids = List.filled_by(101, i => "R-{(i + 1).zero_pad(3)}")
    for id in ids { add_record(cleo, id, "2026-06-30") }
    for path in ["/records", "/cleared"] {
      first = cleo.get(path)
      expect record_ids_on(first) == ids[..100]
      last = cleo.get("{path}?from={first.text_at("next")}")
      expect record_ids_on(last) == ["R-101"] and last.json_at("next") == "null"
    }
  })
}

test "a correction keeps what it leaves out" {
  with_server(() => {
    ada = admin()
    expect ada.post("/records", `{"id":"A","title":"Payroll","due":"2027-02-01"}`).status() == 201
    expect ada.patch("/records/a", `{"due":"2031-05-06"}`).text_at("title") == "Payroll"
    expect ada.patch("/records/a", `{"title":"Wages"}`).text_at("due") == "2031-05-06"
    expect ada.patch("/records/a", `{"due":null}`).status() == 400
    expect ada.patch("/records/b", `{"title":"Wages"}`).status() == 404
    expect ada.get("/records/A").text_at("title") == "Wages"
  })
}

test "a correction ignores a status, and refuses any other unknown field" {
  with_server(() => {
    ada = admin()
    add_record(ada, "C", "2026-06-30")
    expect ada.patch("/records/C", ada.get("/records/C").body).status() == 200
    expect ada.patch("/records/C", `{"title":"Leases","status":"on_hold"}`).status() == 200
    expect ada.patch("/records/C", `{"dew":"2035-06-30"}`).status() == 400
    expect ada.get("/records/C").body
      == `{"id":"C","title":"Leases","due":"2026-06-30","status":"cleared"}`
  })
}

test "a record can be corrected and reported just as any route gave it" {
  route = each(0..5)
  with_server(() => {
    (ada, robot) = (admin(), new_robot())
    given: List<Text> = [
      ada.post("/records", `{"id":"A","title":"Leases","due":"2026-06-30"}`).body,
      ada.patch("/records/A", `{"title":"Leases"}`).body,
      ada.get("/records/A").body,
      ada.get("/records").json_at("records.0"),
      robot.get("/cleared").json_at("records.0"),
    ]

    corrected = ada.patch("/records/A", given[route])
    expect corrected.status() == 200 and corrected.body == given[0]
    expect robot.post("/destructions", given[route]).status() == 201
  })
}

test "a field that's ignored may hold anything" (name: Text, text: Text, numbers: List<Int?>) {
  with_server(() => {
    (ada, robot) = (admin(), new_robot())
    values: List<Text> = [json.quote(text), json.encode(numbers), "null", "1e999", `{"id":"Z"}`]
    for i, value in values {
      add_record(ada, "R{i}")
      expect ada.patch("/records/R{i}", `{"status":` + value + `}`).status() == 200

      report = "\{{json.quote("x{name}")}:{value},\"id\":\"R{i}\"\}"
      expect robot.post("/destructions", report).text_at("id") == "R{i}"
    }
  })
}

test "any id can be reached by its path, and removed" {
  with_server(() => {
    ada = admin()
    for id in ["HR/2019/box 7", "Ärende #4?", "50%", `a\b`, "/a//b/", "..."] {
      add_record(ada, id)
      path = "/records/{id.percent_encode()}"
      expect ada.get(path).text_at("id") == id
      expect ada.delete(path).status() == 204
      expect ada.get(path).status() == 404 and ada.delete(path).status() == 404
    }
  })
}

// If a clerk can add this id, they can read, correct and remove it. Only a dot may keep it out.
fn expect_refused_or_reachable(clerk: TestClient, id: Str) {
  added = post_record(clerk, id, "2027-02-01")
  if added.status() == 400 and id.contains(".") { return }
  expect added.status() == 201

  path = "/records/{id.percent_encode()}"
  expect clerk.get(path).text_at("id") == id
  expect clerk.patch(path, `{"due":"2031-05-06"}`).status() == 200
  expect clerk.delete(path).status() == 204
}

test "a record can be reached whichever sign is in its id, and wherever" {
  set_time_limit(120s)
  around = each("a", ".", "..")
  with_server(() => {
    ada = admin()
    for sign in "!\"#$%&'()*+,-./:;<=>?@[\\]^_`\{|\}~ \u{ff0f}．".chars {
      for id in ["{sign}{around}", "{around}{sign}", "a{sign}{around}{sign}a"] {
        expect_refused_or_reachable(ada, id)
      }
    }
  })
}

test "an id with a dot beside a semicolon is refused, since no path could reach it" {
  with_server(() => {
    expect post_record(admin(), each("HR-7;.", "..;v2"), "2027-02-01").status() == 400
  })
}

test "a record says why it isn't cleared" {
  with_server(() => {
    (ada, robot) = (admin(), new_robot())
    add_record(ada, "A", "2027-03-01")
    expect ada.get("/records/A").text_at("status") == "not_due"

    Peers.set_taken_at("2027-03-01T12:00:00Z")
    move_clock(24h)
    wait_for_pull()
    expect ada.get("/records/A").text_at("status") == "awaiting_snapshot"

    Peers.set_taken_at(none)
    Peers.set_holds(["A"])
    wait_for_pull()
    expect ada.get("/records/A").text_at("status") == "on_hold"

    Peers.set_holds([])
    wait_for_pull()
    set_peer("counsel", :down)
    wait_for_pull()
    expect ada.get("/records/A").text_at("status") == "stopped"

    set_peer("counsel", :ok)
    wait_for_pull()
    expect ada.get("/records/A").text_at("status") == "awaiting_sign_off"

    sign_all(ada)
    expect ada.get("/records/A").text_at("status") == "cleared"
    expect send_report(robot, "A").status() == 201
    expect ada.get("/records/A").text_at("status") == "destroyed"
  })
}

test "a title is up to 1,000 bytes" {
  (size, status) = each((1_000, 200), (1_001, 400))
  with_server(() => {
    ada = admin()
    add_record(ada, "A")
    correction = json.object().put("title", "t".repeat(size)).finish()
    expect ada.patch("/records/A", correction).status() == status
  })
}
