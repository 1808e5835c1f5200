// These tests break each rule in `State.rules` on purpose. The routes never do, so nothing else
// would notice if a rule were weakened or removed.

const record = Record { id: "A", title: "", due: Date { year: 2027, month: 2, day: 1 } }

// Returns the rule that this edit breaks, or "" if it's allowed.
fn broken_rule(before: State, take tx: Tx, make_edit: fn(edit State)) -> Text {
  var after = copy before
  make_edit(edit after)
  saved_state.run_rules(before, after, edit tx)
  if tx.broken_rule is some(failure) { "{failure.text()}" } else { "" }
}

fn clerk() -> Tx {
  saved_state.fake_tx("cleo", Moment.epoch(), Role.clerk.level)
}

fn auditor() -> Tx {
  saved_state.fake_tx("aud", Moment.epoch(), Role.auditor.level)
}

test "a record is stored under its own id" {
  expect broken_rule(State {}, clerk(), state => state.records.put("a", record)) == ""
  expect broken_rule(State {}, clerk(), state => state.records.put("A", record))
    == "a record is stored under its own id"
}

test "only a clerk changes records" {
  expect broken_rule(State {}, auditor(), state => state.records.put("a", record))
    == "only a clerk changes records"
}

fn puller() -> Tx { saved_state.fake_tx("", Moment.epoch()) }

const snapshot = clearance.Snapshot {
  number: 1,
  taken_at: Moment.from_seconds(1_800_000_000),
  stored_at: Moment.from_seconds(1_800_000_000),
  hold_count: 1,
}

// Record A is due, and B is held.
fn mirrored() -> State {
  var state = State {
    mirror: Mirror { snapshot, last_pull: clearance.Pull { ended_at: snapshot.stored_at } },
  }

  state.records.put("a", record)
  state.records.put("b", Record { ..record, id: "B" })
  state.holds.put("b", Hold {})
  state
}

fn move_snapshot(edit state: State, by: Duration) {
  state.mirror.snapshot = clearance.Snapshot {
    ..snapshot,
    number: 2,
    taken_at: snapshot.taken_at + by,
  }
}

test "only a newer snapshot replaces the stored one" {
  rule = "only a newer snapshot replaces the stored one"
  expect broken_rule(mirrored(), puller(), state => move_snapshot(edit state, 1ms)) == ""
  expect broken_rule(mirrored(), puller(), state => move_snapshot(edit state, each(0s, -1ms)))
    == rule
  expect broken_rule(mirrored(), puller(), state => { state.mirror.snapshot = none }) == rule
  expect broken_rule(mirrored(), puller(), state => state.holds.remove("b")) == rule
}

test "no caller changes the mirror" {
  rule = "no caller changes the mirror"
  expect broken_rule(mirrored(), clerk(), state => move_snapshot(edit state, 1ms)) == rule
  expect broken_rule(mirrored(), clerk(), state => { state.mirror.last_pull = none }) == rule
}
