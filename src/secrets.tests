// Everyone who can sign in may read all the records, so the only secrets are credentials.
import server/scenarios {
  Behavior, Peers, TestClient, anonymous, checkpoint, count_writes_containing, fill_in_path,
  served_routes, set_peer_behavior, start,
}
import ./scenes {
  Counsel, add_record, admin, hire, new_key, robot_with, send_report, wait_for_pull, with_server,
}

with scenarios, Peers = Counsel {}

fn expect_not_shown(client: TestClient, secrets: [Text]) {
  for (method, pattern) in served_routes() {
    if method != "GET" { continue }
    for path in fill_in_path(pattern, ["A", "unknown"]) {
      reply = client.get(path)
      for secret in secrets { expect not reply.contains(secret) }
    }
  }
}

test "no token, key or password is shown, logged or saved, even if counsel's system repeats it" {
  with_server(() => {
    since = checkpoint()
    start([])
    (ada, key) = (admin(), new_key())
    robot = robot_with(key)
    add_record(hire("cleo", "clerk"), "A")
    expect send_report(robot, "A").status() == 201
    secrets: List<Text> = ["counsel-token", key.text_at("key"), "ada password", "cleo password"]

    for status in [200, 401] {
      echo = Behavior { response: :status(status), body: "Bad token: counsel-token" }
      set_peer_behavior("counsel", echo)
      wait_for_pull()
      for client in [ada, robot, anonymous()] { expect_not_shown(client, secrets) }
    }

    expect since.places_reached("counsel-token") == [:peer("counsel")]
    for secret in secrets[1..] { expect since.places_reached(secret).is_empty() }
    for secret in secrets { expect count_writes_containing(secret) == 0 }
    expect count_writes_containing("shredder") > 0  // So the search does see what's saved.
  })
}
