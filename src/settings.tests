// The settings that an operator gives the server.
import server/scenarios { Peers, checkpoint, peer_address, run_command, start, wait }
import ./main
import ./scenes { Counsel, add_record, admin, cleared, with_server }

with scenarios, Peers = Counsel {}

// Expects the server to refuse these settings, before it pulls anything, and to blame this one.
fn expect_refused(settings: [Str], name: Str) {
  scenarios.run(main.main, autostart: false, settings: settings, () => {
    since = checkpoint()
    ended = run_command("")
    expect ended.exit_code == 2 and ended.stderr.contains(name)
    expect since.outgoing_calls("GET").is_empty()
  })
}

test "the server doesn't start if PULL_EVERY is out of its range" {
  interval = each("0", "999ms", "10m1ms", "15m", "-1m", "60", "often")
  expect_refused(["HOLDS_URL={peer_address("counsel")}", "PULL_EVERY={interval}"], "PULL_EVERY")
}

test "the server doesn't start without an address for counsel's system" {
  expect_refused(if each(true, false) { ["HOLDS_URL=counsel"] } else { [] }, "HOLDS_URL")
}

test "the server pulls at either end of PULL_EVERY's range, and clearances never lapse in between" {
  interval = each(1s, 10m)
  with_server(() => {
    ada = admin()
    add_record(ada, "A")
    since = checkpoint()
    start(["PULL_EVERY={interval}"])
    for _ in 0..10 {
      wait(interval / 4)
      expect cleared(ada) == ["A"]
    }

    expect since.outgoing_calls("GET").size == 3
  })
}
