// How lifts open and end. A lift is a change that took some of a record's protection away, and the
// record isn't cleared while it's open. `State.rules` sees to it that no change goes without one.
import ./clearance { Snapshot }
import ./state { Cause, Lift, Person, Record, State }

fn open(edit state: State, key: Text, record: Record, cause: Cause, at: Moment) {
  state.last_lift += 1
  state.lifts.insert(state.last_lift, Lift { key, record, cause, at })
}

// Goes by the records and the holds as they're stored now, so call it after the edit.
fn drop_undone(edit state: State, numbers: [Int]) {
  for number in numbers {
    if state.lifts.get(number) is some(lift) and state.has_undone(lift) {
      state.lifts.remove(number)
    }
  }
}

// Call this once a correction has been stored. `was` is the record before it.
pub fn note_correction(
  edit state: State,
  key: Text,
  was: Record,
  record: Record,
  by: Person,
  at: Moment,
) {
  drop_undone(edit state, state.lifts_on(key))
  if record.due < was.due { open(edit state, key, record, :due_earlier(by, was.due), at) }
}

// Call this once a new record has been stored. The id may still have lifts from a removed one.
pub fn note_addition(edit state: State, key: Text, record: Record, by: Person, at: Moment) {
  drop_undone(edit state, state.lifts_on(key))
  if state.removals.get(key) is some(removal) {
    open(edit state, key, record, :added_again(by, removal.due), at)
  }
}

// Call this once a newer snapshot has been stored. `exposed` has the keys of the waiting records
// that have lost a hold, though another may still name them.
pub fn note_snapshot(edit state: State, snapshot: Snapshot, exposed: Set<Text>) {
  drop_undone(edit state, state.lifts.all().keys())
  for key in exposed {
    if state.is_held(key) { continue }
    record = state.records.get(key) else panic("only a waiting record is exposed")
    open(edit state, key, record, :hold_released(snapshot.number), snapshot.stored_at)
  }
}
