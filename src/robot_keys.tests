import server/scenarios { Peers }
import ./scenes { Counsel, admin, hire, new_key, new_robot, post_record, robot_with, with_server }

with scenarios, Peers = Counsel {}

test "revoking a key stops it, and touches no account and no other key" {
  with_server(() => {
    (ada, key, spare) = (admin(), new_key(), new_robot())
    expect robot_with(key).get("/cleared").status() == 200
    expect ada.delete("/robot/keys/{key.text_at("id")}").status() == 204
    expect robot_with(key).get("/cleared").status() == 401
    expect spare.get("/cleared").status() == 200

    keys = ada.get("/robot/keys")
    expect keys.json_at("keys.0.revoked") == "true" and not keys.contains(key.text_at("key"))
  })
}

test "a key outlasts the admin who made it" {
  with_server(() => {
    (robot, bea) = (new_robot(), hire("bea", "admin"))
    expect bea.delete("/accounts/{bea.get("/accounts").text_at("accounts.0.id")}").status() == 204
    expect robot.get("/cleared").status() == 200
  })
}

test "a key takes an admin and their password" {
  with_server(() => {
    expect admin().post("/robot/keys", `{"label":"x","password":"a guess"}`).status() == 403
    cleo = hire("cleo", "clerk")
    expect cleo.post("/robot/keys", `{"label":"x","password":"cleo password"}`).status() == 403
  })
}

test "the robot can't keep the records" {
  with_server(() => {
    robot = new_robot()
    expect post_record(robot, "A", "2027-02-01").status() == 401
    expect robot.get("/records").status() == 401
  })
}
