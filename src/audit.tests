import server/scenarios { Peers, checkpoint, power_loss, start }
import ./scenes {
  Counsel, add_record, admin, hire, new_robot, send_report, wait_for_pull, with_server,
}

with scenarios, Peers = Counsel {}

test "a destroyed record that a later snapshot names is flagged, and stays so" {
  with_server(() => {
    (ada, aud, robot, since) = (admin(), hire("aud", "auditor"), new_robot(), checkpoint())
    for id in ["A", "B", "Waiting"] { add_record(ada, id) }
    for id in ["A", "B"] { expect send_report(robot, id).status() == 201 }
    expect aud.get("/flags").int_at("flags.size") == 0

    Peers.set_holds(["a ", "Waiting"])
    wait_for_pull()
    flags = aud.get("/flags")
    expect flags.int_at("flags.size") == 1 and flags.text_at("flags.0.id") == "A"
    expect flags.int_at("flags.0.cleared_by.number") == 1
    expect flags.int_at("flags.0.named_by.number") == 2

    // The hold is released, and then placed again.
    for holds in [List<Text>(), ["A"]] {
      Peers.set_holds(holds)
      wait_for_pull()
      power_loss()
      start([])
      expect aud.get("/flags").body == flags.body
    }

    expect since.log_lines().count(line => line.contains("destroyed records are under a hold")) == 1
  })
}
