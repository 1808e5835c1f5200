// These tests break each rule in `State.rules` on purpose. The routes never do, so nothing else
// would notice if a rule were weakened or removed.

const record = Record { id: "A", title: "", due: Date { year: 2027, month: 2, day: 1 } }

// Returns the rule that this edit breaks, or "" if it's allowed.
fn broken_rule(before: State, take tx: Tx, make_edit: fn(edit State)) -> Text {
  var after = copy before
  make_edit(edit after)
  saved_state.run_rules(before, after, edit tx)
  if tx.broken_rule is some(failure) { "{failure.text()}" } else { "" }
}

fn clerk() -> Tx {
  saved_state.fake_tx("cleo", Moment.epoch(), Role.clerk.level)
}

fn auditor() -> Tx {
  saved_state.fake_tx("aud", Moment.epoch(), Role.auditor.level)
}

test "a record is stored under its own id" {
  expect broken_rule(State {}, clerk(), state => state.records.put("a", record)) == ""
  expect broken_rule(State {}, clerk(), state => state.records.put("A", record))
    == "a record is stored under its own id"
}

test "only a clerk changes records" {
  expect broken_rule(State {}, auditor(), state => state.records.put("a", record))
    == "only a clerk changes records"
}
