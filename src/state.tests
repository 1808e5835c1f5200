// These tests break each rule in `State.rules` on purpose. The routes never do, so nothing else
// would notice if a rule were weakened or removed.
import ./flagging

const record = Record { id: "A", title: "", due: Date { year: 2027, month: 2, day: 1 } }

// Returns the rule that this edit breaks, or "" if it's allowed.
fn broken_rule(before: State, take tx: Tx, make_edit: fn(edit State)) -> Text {
  var after = copy before
  make_edit(edit after)
  saved_state.run_rules(before, after, edit tx)
  if tx.broken_rule is some(failure) { "{failure.text()}" } else { "" }
}

fn clerk() -> Tx {
  saved_state.fake_tx("cleo", Moment.epoch(), Role.clerk.level)
}

fn auditor() -> Tx {
  saved_state.fake_tx("aud", Moment.epoch(), Role.auditor.level)
}

test "a record is stored under its own id" {
  expect broken_rule(State {}, clerk(), state => state.records.put("a", record)) == ""
  expect broken_rule(State {}, clerk(), state => state.records.put("A", record))
    == "a record is stored under its own id"
}

test "only a clerk changes records" {
  expect broken_rule(State {}, auditor(), state => state.records.put("a", record))
    == "only a clerk changes records"
}

fn puller() -> Tx { saved_state.fake_tx("", snapshot.stored_at) }

const snapshot = Snapshot {
  number: 1,
  taken_at: Moment.from_seconds(1_810_000_000),
  stored_at: Moment.from_seconds(1_810_000_000),
  hold_count: 1,
}

// Record A is due, and B and (B) are held.
fn mirrored() -> State {
  var state = State {
    mirror: Mirror { snapshot, last_pull: clearance.Pull { ended_at: snapshot.stored_at } },
  }

  state.records.put("a", record)
  state.records.put("b", Record { ..record, id: "B" })
  state.records.put("(b)", Record { ..record, id: "(B)" })
  state.holds.put("b", Hold {})
  state
}

fn move_snapshot(edit state: State, by: Duration) {
  state.mirror.snapshot = Snapshot { ..snapshot, number: 2, taken_at: snapshot.taken_at + by }
}

test "only a newer snapshot replaces the stored one" {
  rule = "only a newer snapshot replaces the stored one"
  expect broken_rule(mirrored(), puller(), state => move_snapshot(edit state, 1ms)) == ""
  expect broken_rule(mirrored(), puller(), state => move_snapshot(edit state, each(0s, -1ms)))
    == rule
  expect broken_rule(mirrored(), puller(), state => { state.mirror.snapshot = none }) == rule
  expect broken_rule(mirrored(), puller(), state => state.holds.remove("b")) == rule
}

test "no caller changes the mirror" {
  rule = "no caller changes the mirror"
  expect broken_rule(mirrored(), clerk(), state => move_snapshot(edit state, 1ms)) == rule
  expect broken_rule(mirrored(), clerk(), state => { state.mirror.last_pull = none }) == rule
}

test "a new snapshot gets the next number and the time" {
  next = Snapshot { ..snapshot, number: 2, taken_at: snapshot.taken_at + 1ms }
  wrong = each(
    Snapshot { ..next, number: 1 },
    Snapshot { ..next, number: 3 },
    Snapshot { ..next, stored_at: next.stored_at - 1ms },
    Snapshot { ..next, stored_at: next.stored_at + 1ms },
  )

  rule = "a new snapshot gets the next number and the time"
  expect broken_rule(mirrored(), puller(), state => { state.mirror.snapshot = next }) == ""
  expect broken_rule(mirrored(), puller(), state => { state.mirror.snapshot = wrong }) == rule
  expect broken_rule(State {}, puller(), state => { state.mirror.snapshot = snapshot }) == ""
  expect broken_rule(State {}, puller(), state => { state.mirror.snapshot = next }) == rule
}

fn robot() -> Tx { saved_state.fake_tx("key:1", snapshot.stored_at) }

const destruction = Destruction {
  record,
  reported_at: snapshot.stored_at,
  reported_by: "key:1",
  cleared_by: snapshot,
}

fn destroy(edit state: State, row: Destruction) {
  key = record_ids.key(row.record.id)
  state.records.remove(key)
  state.destructions.put(key, row)
}

// Record A has been destroyed.
fn after_disposal() -> State {
  var state = mirrored()
  destroy(edit state, destruction)
  state
}

test "a record was cleared when it was reported" {
  rule = "a record was cleared when it was reported"
  expect broken_rule(mirrored(), robot(), state => destroy(edit state, destruction)) == ""
  for wrong in [
    Destruction { ..destruction, record: Record { ..record, id: "B" } },
    Destruction { ..destruction, record: Record { ..record, id: "(B)" } },
    Destruction { ..destruction, record: Record { ..record, id: "unknown" } },
    Destruction { ..destruction, record: Record { ..record, due: record.due.with_day(2) } },
    Destruction { ..destruction, cleared_by: Snapshot { ..snapshot, number: 2 } },
    Destruction { ..destruction, reported_at: destruction.reported_at - 1s },
  ] {
    expect broken_rule(mirrored(), robot(), state => destroy(edit state, wrong)) == rule
  }

  var stopped = mirrored()
  stopped.mirror.last_pull = clearance.Pull { ended_at: snapshot.stored_at, fault: :garbage }
  expect broken_rule(stopped, robot(), state => destroy(edit state, destruction)) == rule
}

test "a destruction is never changed or dropped" {
  expect broken_rule(after_disposal(), robot(), state => state.destructions.remove("a"))
    == "a destruction is never changed or dropped"
}

test "a destroyed record isn't waiting too" {
  rule = "a destroyed record isn't waiting too"
  expect broken_rule(after_disposal(), clerk(), state => state.records.put("a", record)) == rule
  expect broken_rule(mirrored(), robot(), state => state.destructions.put("a", destruction)) == rule
}

const refused = RefusedReport {
  id: record.id,
  record,
  reported_at: snapshot.stored_at,
  reported_by: "key:1",
  reason: :stopped,
}

fn caller(id: Str) -> Tx {
  saved_state.fake_tx(id, snapshot.stored_at, Role.admin.level)
}

// Returns the rules that are broken by a destruction, and by a refused report, in this name.
fn report_as(caller_id: Str, reported_by: Str) -> List<Text> {
  [
    broken_rule(mirrored(), caller(caller_id), state => {
      destroy(edit state, Destruction { ..destruction, reported_by })
    }),
    broken_rule(mirrored(), caller(caller_id), state => {
      state.refused_reports.put(("a", "stopped"), RefusedReport { ..refused, reported_by })
    }),
  ]
}

test "only the robot reports, and in its own name" {
  rule = "only the robot reports, and in its own name"
  expect report_as("key:1", "key:1") == ["", ""]
  for (caller_id, reported_by) in [("ada", "ada"), ("ada", "key:1"), ("", ""), ("key:2", "key:1")] {
    expect report_as(caller_id, reported_by) == [rule, rule]
  }
}

fn add_flag(edit state: State, key: Text) { state.flags.insert(key, flagging.new_flag(state, key)) }

fn hold_a(edit state: State) {
  move_snapshot(edit state, 1ms)
  state.holds.put(each("a", "#a"), Hold {})
}

test "a destroyed record that's held is flagged, and no other is" {
  expect broken_rule(after_disposal(), puller(), state => hold_a(edit state))
    == "a reported id that's held is flagged"
  expect broken_rule(after_disposal(), puller(), state => add_flag(edit state, each("a", "b")))
    == "only what's reported and held, by any of its ids, is flagged"
  expect broken_rule(after_disposal(), puller(), state => {
    hold_a(edit state)
    add_flag(edit state, "a")
  }) == ""
}

// A report of record A has been refused.
fn after_refusal() -> State {
  var state = mirrored()
  state.refused_reports.put(("a", "stopped"), refused)
  state
}

test "a held id whose report was refused is flagged, whether the hold or the report comes first" {
  rule = "a reported id that's held is flagged"
  expect broken_rule(after_refusal(), puller(), state => hold_a(edit state)) == rule
  expect broken_rule(after_refusal(), puller(), state => add_flag(edit state, "a"))
    == "only what's reported and held, by any of its ids, is flagged"

  of_held = RefusedReport { ..refused, id: "(B)", record: none, reason: :unknown }
  is_flagged = each(true, false)
  expect broken_rule(mirrored(), robot(), state => {
    state.refused_reports.put(("(b)", "unknown"), of_held)
    if is_flagged { add_flag(edit state, "(b)") }
  }) == if is_flagged { "" } else { rule }
}

// Returns the rule that's broken by holding A, with a flag that shows this refused report.
fn flag_showing(before: State, shown: RefusedReport?) -> Text {
  broken_rule(before, puller(), state => {
    hold_a(edit state)
    named_by = state.mirror.snapshot else panic("no snapshot")
    state.flags.put("a", Flag { named_by, refused: shown })
  })
}

test "a new flag shows the accepted report, or else the earliest" {
  rule = "a new flag shows the accepted report, or else the earliest"
  later = RefusedReport { ..refused, reported_at: refused.reported_at + 1ms, reason: :not_due }
  var before = after_refusal()
  before.refused_reports.put(("a", "not_due"), later)
  expect flag_showing(before, refused) == ""
  expect flag_showing(before, later) == rule and flag_showing(before, none) == rule

  destroy(edit before, destruction)
  expect flag_showing(before, none) == "" and flag_showing(before, refused) == rule
}

test "a new flag names the snapshot that's stored" {
  expect broken_rule(after_disposal(), puller(), state => {
    hold_a(edit state)
    state.flags.put("a", Flag { named_by: snapshot })
  }) == "a new flag names the snapshot that's stored"
}

test "a flag is never changed or dropped" {
  var flagged = after_disposal()
  add_flag(edit flagged, "a")
  expect broken_rule(flagged, puller(), state => state.flags.remove("a"))
    == "a flag is never changed or dropped"
}

test "a refused report is never changed or dropped" {
  expect broken_rule(
    after_refusal(),
    robot(),
    state => state.refused_reports.remove(("a", "stopped")),
  ) == "a refused report is never changed or dropped"
}

const cleo = Person { id: "cleo", name: "Cleo" }
const moved = Record { ..record, due: Date { year: 2027, month: 1, day: 31 } }

const date_lift = Lift {
  key: "a",
  record: moved,
  cause: :due_earlier(cleo, record.due),
  at: snapshot.stored_at,
}

fn add_lift(edit state: State, lift: Lift) {
  state.last_lift += 1
  state.lifts.put(state.last_lift, lift)
}

// Cleo has moved record A earlier, which opened lift 1.
fn after_move() -> State {
  var state = mirrored()
  state.records.put("a", moved)
  add_lift(edit state, date_lift)
  state
}

test "a record with an open lift wasn't cleared" {
  expect broken_rule(after_move(), robot(), state => {
    destroy(edit state, Destruction { ..destruction, record: moved })
  }) == "a record was cleared when it was reported"
}

test "a lift gets a new number, and only changes to follow its record" {
  rule = "a lift gets a new number, and only changes to follow its record"
  var before = after_move()
  before.last_lift = 2
  expect broken_rule(before, clerk(), state => add_lift(edit state, date_lift)) == ""
  expect broken_rule(before, clerk(), state => state.lifts.put(each(2, 3), date_lift)) == rule
  expect broken_rule(before, clerk(), state => state.lifts.put(1, Lift { ..date_lift, record }))
    == rule
  expect broken_rule(before, clerk(), state => { state.last_lift = 1 }) == rule
}

// Returns the rule that's broken if Cleo stores this as record A, and opens this lift.
fn store_with(before: State, stored: Record, lift: Lift?) -> Text {
  broken_rule(before, clerk(), state => {
    state.records.put("a", stored)
    if lift is some(opened) { add_lift(edit state, opened) }
  })
}

test "an earlier date opens a lift" {
  rule = "an earlier date opens a lift"
  expect store_with(mirrored(), moved, date_lift) == ""
  expect store_with(mirrored(), moved, none) == rule
  for wrong in [
    Lift { ..date_lift, key: "b" },
    Lift { ..date_lift, cause: :due_earlier(Person { ..cleo, id: "ada" }, record.due) },
    Lift { ..date_lift, cause: :due_earlier(cleo, moved.due) },
  ] {
    expect store_with(mirrored(), moved, wrong) == rule
  }

  // An older lift won't do.
  var before = mirrored()
  add_lift(edit before, date_lift)
  expect store_with(before, moved, none) == rule
}

test "a lift stays open until it's signed or undone" {
  rule = "a lift stays open until it's signed or undone"
  expect broken_rule(after_move(), clerk(), state => state.lifts.remove(1)) == rule
  expect broken_rule(after_move(), clerk(), state => {
    state.records.put("a", record)
    state.lifts.remove(1)
  }) == ""
}

const sign_off = SignOff {
  lift: date_lift,
  by: Person { id: "ada", name: "Ada" },
  at: snapshot.stored_at,
  note: "Checked",
  position: 0,
}

fn sign(edit state: State, row: SignOff) {
  state.lifts.remove(1)
  state.sign_offs.put(1, row)
}

test "a sign-off is never changed or dropped" {
  rule = "a sign-off is never changed or dropped"
  var signed = after_move()
  sign(edit signed, sign_off)
  expect broken_rule(signed, caller("ada"), state => state.sign_offs.remove(1)) == rule
  expect broken_rule(signed, caller("ada"), state => {
    state.sign_offs.put(1, SignOff { ..sign_off, note: "Unchecked" })
  }) == rule
}

test "a sign-off ends a lift that was open then" {
  rule = "a sign-off ends a lift that was open then"
  expect broken_rule(after_move(), caller("ada"), state => sign(edit state, sign_off)) == ""
  expect broken_rule(mirrored(), caller("ada"), state => sign(edit state, sign_off)) == rule
  expect broken_rule(after_move(), caller("ada"), state => state.sign_offs.put(1, sign_off)) == rule
  for wrong in [
    SignOff { ..sign_off, lift: Lift { ..date_lift, record } },
    SignOff { ..sign_off, at: sign_off.at - 1ms },
  ] {
    expect broken_rule(after_move(), caller("ada"), state => sign(edit state, wrong)) == rule
  }
}

test "only an admin who didn't make a change signs it" {
  rule = "only an admin who didn't make a change signs it"
  as_clerk = saved_state.fake_tx("ada", sign_off.at, Role.clerk.level)
  expect broken_rule(after_move(), as_clerk, state => sign(edit state, sign_off)) == rule
  expect broken_rule(after_move(), caller("bob"), state => sign(edit state, sign_off)) == rule
  expect broken_rule(after_move(), caller("cleo"), state => {
    sign(edit state, SignOff { ..sign_off, by: cleo })
  }) == rule
}

fn remove_a(edit state: State, remembered_due: Date) {
  state.records.remove("a")
  state.removals.put("a", Removal { due: remembered_due })
}

fn after_removal() -> State {
  var state = mirrored()
  remove_a(edit state, record.due)
  state
}

test "an id's last removal is remembered" {
  rule = "an id's last removal is remembered"
  expect broken_rule(mirrored(), clerk(), state => remove_a(edit state, record.due)) == ""
  expect broken_rule(mirrored(), clerk(), state => state.records.remove("a")) == rule
  expect broken_rule(each(mirrored(), after_removal()), clerk(), state => {
    remove_a(edit state, moved.due)
  }) == rule

  expect broken_rule(after_removal(), clerk(), state => state.removals.remove("a")) == rule
}

test "adding a removed id again opens a lift" {
  rule = "adding a removed id again opens a lift"
  lift = Lift { ..date_lift, cause: :added_again(cleo, record.due) }
  expect store_with(after_removal(), moved, lift) == ""
  expect store_with(after_removal(), moved, none) == rule
  for wrong in [
    date_lift,
    Lift { ..lift, cause: :added_again(Person { ..cleo, id: "ada" }, record.due) },
    Lift { ..lift, cause: :added_again(cleo, moved.due) },
  ] {
    expect store_with(after_removal(), moved, wrong) == rule
  }
}

// Returns the rule that's broken if snapshot 2 drops the hold on B, and opens these lifts.
fn release_with(keys: [Text], cause: Cause, new_hold: Text = "c") -> Text {
  broken_rule(mirrored(), puller(), state => {
    move_snapshot(edit state, 1ms)
    state.holds.remove("b")
    state.holds.put(new_hold, Hold {})
    for key in keys { add_lift(edit state, Lift { ..date_lift, key, cause }) }
  })
}

test "a release opens a lift" {
  rule = "a release opens a lift"
  expect release_with(["b", "(b)"], :hold_released(2)) == ""
  expect release_with([each("b", "(b)")], :hold_released(2)) == rule
  expect release_with(["b", "(b)"], each(:hold_released(1), date_lift.cause)) == rule
  expect release_with([], :hold_released(2), "#b") == ""
}

const was_a = EarlierId { id: "A", by: cleo, age: 0, lift: none }

// Returns the rule that's broken if Cleo stores this in place of record A, with these other edits.
fn move_with(before: State, stored: Record, make_edit: fn(edit State)) -> Text {
  broken_rule(before, clerk(), state => {
    remove_a(edit state, record.due)
    state.records.put(record_ids.key(stored.id), stored)
    state.earlier_ids.put((record_ids.key(stored.id), "a"), was_a)
    make_edit(edit state)
  })
}

test "a lift follows its record to a new id, and goes nowhere else" {
  (as_z, followed) = (Record { ..moved, id: "Z" }, Lift { ..date_lift, moved_to: "Z" })
  expect move_with(after_move(), as_z, state => state.lifts.put(1, followed)) == ""
  expect move_with(after_move(), as_z, _ => {}) == "a lift follows its record to a new id"

  rule = "a lift gets a new number, and only changes to follow its record"
  expect broken_rule(after_move(), clerk(), state => state.lifts.put(1, followed)) == rule
  for wrong in [Lift { ..followed, moved_to: "B" }, Lift { ..followed, key: "z" }] {
    expect move_with(after_move(), as_z, state => state.lifts.put(1, wrong)) == rule
  }
}

test "a correction leaves the old id with the date from before its open lifts" {
  expect move_with(after_move(), Record { ..record, id: "Z" }, state => {
    state.lifts.remove(1)
    state.removals.put("a", Removal { due: moved.due })
  }) == "an id's last removal is remembered"

  expect broken_rule(after_move(), clerk(), state => remove_a(edit state, moved.due)) == ""
}

test "a new id only ends a lift that's undone under it" {
  expect move_with(after_move(), Record { ..record, id: "Z" }, state => state.lifts.remove(1)) == ""
  expect move_with(after_move(), Record { ..moved, id: "Z" }, state => state.lifts.remove(1))
    == "a lift stays open until it's signed or undone"
}

test "an earlier date opens a lift under a new id too" {
  rule = "an earlier date opens a lift under a new id too"
  (as_z, on_z) = (Record { ..moved, id: "Z" }, Lift { ..date_lift, key: "z" })
  expect move_with(mirrored(), as_z, state => add_lift(edit state, on_z)) == ""
  expect move_with(mirrored(), as_z, state => add_lift(edit state, date_lift)) == rule
  expect move_with(mirrored(), as_z, _ => {}) == rule
}

test "leaving a held id opens a lift" {
  rule = "leaving a held id opens a lift"
  var before = mirrored()
  before.holds.put("a", Hold {})
  as_z = Record { ..record, id: "Z" }
  lift = Lift { ..date_lift, key: "z", cause: :moved_off_hold(cleo, "A") }
  expect move_with(before, as_z, state => add_lift(edit state, lift)) == ""
  expect move_with(before, Record { ..record, id: "(A)" }, _ => {}) == ""
  expect move_with(before, each(as_z, Record { ..record, id: "#B" }), _ => {}) == rule
  for wrong in [
    Lift { ..lift, key: "a" },
    Lift { ..lift, cause: :hold_released(1) },
    Lift { ..lift, cause: :moved_off_hold(cleo, "B") },
    Lift { ..lift, cause: :moved_off_hold(Person { ..cleo, id: "ada" }, "A") },
  ] {
    expect move_with(before, as_z, state => add_lift(edit state, wrong)) == rule
  }
}

test "a sign-off only comes to an id with its record" {
  (as_z, brought) = (Record { ..record, id: "Z" }, BroughtSignOff { number: 1 })
  expect move_with(mirrored(), as_z, state => state.brought_sign_offs.put("z", brought)) == ""

  rule = "a sign-off only comes to an id with its record"
  var before = after_disposal()
  expect broken_rule(before, clerk(), state => state.brought_sign_offs.put(each("a", "b"), brought))
    == rule

  before.brought_sign_offs.put("a", brought)
  expect broken_rule(before, clerk(), state => state.brought_sign_offs.remove("a")) == rule
}

test "a record keeps each id that it has had" {
  rule = "a record keeps each id that it has had"
  (as_z, was_y) = (Record { ..record, id: "Z" }, EarlierId { ..was_a, id: "Y" })
  expect move_with(mirrored(), as_z, state => state.earlier_ids.remove(("z", "a"))) == rule
  for wrong in [was_y, EarlierId { ..was_a, by: sign_off.by }] {
    expect move_with(mirrored(), as_z, state => state.earlier_ids.put(("z", "a"), wrong)) == rule
  }

  var before = mirrored()
  before.earlier_ids.put(("a", "y"), was_y)
  expect move_with(before, as_z, state => state.earlier_ids.put(("z", "y"), was_y)) == ""
  expect move_with(before, as_z, _ => {}) == rule
  expect broken_rule(before, clerk(), state => state.earlier_ids.remove(("a", "y"))) == rule
  expect broken_rule(before, clerk(), state => state.earlier_ids.put(("z", "y"), was_y)) == rule
}
