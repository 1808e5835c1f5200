import server/scenarios { Peers }
import ./scenes {
  Counsel, add_record, admin, hire, history, new_key, new_robot, post_record, robot_with,
  send_report, with_server,
}

with scenarios, Peers = Counsel {}

test "revoking a key stops it, and touches no account and no other key" {
  with_server(() => {
    (ada, key, spare) = (admin(), new_key(), new_robot())
    expect robot_with(key).get("/cleared").status() == 200
    expect ada.delete("/robot/keys/{key.text_at("id")}").status() == 204
    expect robot_with(key).get("/cleared").status() == 401
    expect spare.get("/cleared").status() == 200

    keys = ada.get("/robot/keys")
    expect keys.json_at("keys.0.revoked") == "true" and not keys.contains(key.text_at("key"))
  })
}

test "a key outlasts the admin who made it" {
  with_server(() => {
    (robot, bea) = (new_robot(), hire("bea", "admin"))
    expect bea.delete("/accounts/{bea.get("/accounts").text_at("accounts.0.id")}").status() == 204
    expect robot.get("/cleared").status() == 200
  })
}

test "a key takes an admin and their password" {
  with_server(() => {
    expect admin().post("/robot/keys", `{"label":"x","password":"a guess"}`).status() == 403
    cleo = hire("cleo", "clerk")
    expect cleo.post("/robot/keys", `{"label":"x","password":"cleo password"}`).status() == 403
  })
}

test "the robot can't keep the records" {
  with_server(() => {
    robot = new_robot()
    expect post_record(robot, "A", "2027-02-01").status() == 401
    expect robot.get("/records").status() == 401
  })
}

test "the key that made a report stays listed, however often the key is changed" {
  set_time_limit(120s)
  with_server(() => {
    (ada, first) = (admin(), new_key())
    add_record(ada, "A")
    expect send_report(robot_with(first), "A").status() == 201

    var key = first
    for _ in 0..120 {
      expect ada.delete("/robot/keys/{key.text_at("id")}").status() == 204
      key = ada.post("/robot/keys", `{"label":"spare","password":"ada password"}`)
    }

    keys = ada.get("/robot/keys")
    expect keys.int_at("keys.size") == 121
    expect history(ada)[0].reported_by == "key:{keys.text_at("keys.0.id")}"
  })
}
