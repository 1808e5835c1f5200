// How lifts open and end. A lift is a change that took some of a record's protection away, and the
// record isn't cleared while it's open. `State.rules` sees to it that no change goes without one.
import ./clearance { Snapshot }
import ./record_ids { RecordId }
import ./state { BroughtSignOff, Cause, Lift, Person, Record, State }

fn open(edit state: State, key: Text, record: Record, cause: Cause, at: Moment) {
  state.last_lift += 1
  state.lifts.insert(state.last_lift, Lift { key, record, cause, at })
}

// Goes by the records and the holds as they're stored now, so call it after the edit.
fn drop_undone(edit state: State, numbers: [Int]) {
  claim identical(state, State { ..old state, lifts: state.lifts })
  claim every number: Int {
    if numbers.has(number)
        and (old state).lifts.row(number) is some(lift)
        and (old state).is_undone(lift) {
      state.lifts.row(number) is none
    } else {
      state.lifts.row(number) == (old state).lifts.row(number)
    }
  }

  for number in numbers {
    if state.lifts.get(number) is some(lift) and state.has_undone(lift) {
      state.lifts.remove(number)
    }
  }
}

// Call this once a correction has been stored. `was` is the record before it.
pub fn note_correction(
  edit state: State,
  key: Text,
  was: Record,
  record: Record,
  by: Person,
  at: Moment,
) {
  if record.due < was.due {
    open(edit state, key, record, :due_earlier(by, was.due), at)
  } else {
    drop_undone(edit state, state.lifts_on(key))
  }
}

// Call this once a record has been stored under an id that was free. The id may still have lifts
// from a removed one.
pub fn note_addition(edit state: State, key: Text, record: Record, by: Person, at: Moment) {
  removal = state.removals.get(key) else return
  open(edit state, key, record, :added_again(by, removal.due), at)
  drop_undone(edit state, state.lifts_on(key))
}

// Call this once the record that had `old_key` has been stored under `key`. `was_id` is its old id.
pub fn note_new_id(
  edit state: State,
  old_key: Text,
  was_id: RecordId,
  key: Text,
  record: Record,
  by: Person,
  at: Moment,
) {
  follow(edit state, old_key, record.id)
  if state.latest_sign_off(old_key) is some((number, _)) {
    state.brought_sign_offs.put(key, BroughtSignOff { number })
  }

  if state.is_held(old_key) and not state.is_held(key) {
    open(edit state, key, record, :moved_off_hold(by, was_id), at)
  }

  note_addition(edit state, key, record, by, at)
  drop_undone(edit state, state.lifts_on(key))
}

// The old id may also have lifts whose own record had already moved on. Those stay with that one.
fn follow(edit state: State, old_key: Text, id: RecordId) {
  for number in state.lifts_on(old_key) {
    if state.lifts.get(number) is some(lift) and lift.current_key() == old_key {
      state.lifts.put(number, Lift { ..lift, moved_to: id })
    }
  }
}

// Call this once a newer snapshot has been stored. `exposed` has the keys of the waiting records
// that have lost a hold, though another may still name them.
pub fn note_snapshot(edit state: State, snapshot: Snapshot, exposed: Set<Text>) {
  claim identical(state, State { ..old state, lifts: state.lifts, last_lift: state.last_lift })
  claim state.last_lift >= (old state).last_lift
  claim every number: Int {
    if (old state).lifts.row(number) is some(lift) {
      state.lifts.row(number) == if state.is_undone(lift) { none } else { some(lift) }
    } else {
      if state.lifts.row(number) is some(lift) {
        (old state).last_lift < number <= state.last_lift
          and exposed.has(lift.key)
          and is_release(state, lift, snapshot)
      }
    }
  }

  claim every key in exposed {
    state.is_named(key) or has_new_release(old state, state, key, snapshot)
  }

  earlier = state.lifts.all().keys()
  for key in exposed {
    invariant every number: Int {
      if (old state).lifts.row(number) is some(lift) {
        state.lifts.row(number) == some(lift)
      } else {
        if state.lifts.row(number) is some(lift) {
          (old state).last_lift < number <= state.last_lift
            and exposed.has(lift.key)
            and is_release(state, lift, snapshot)
        }
      }
    }

    if state.is_held(key) { continue }
    record = state.records.get(key) else panic("only a waiting record is exposed")
    open(edit state, key, record, :hold_released(snapshot.number), snapshot.stored_at)
  }

  drop_undone(edit state, earlier)
}

// Whether this is the lift that this snapshot would open on a record that it doesn't name.
pub spec fn is_release(state: State, lift: Lift, snapshot: Snapshot) -> Bool {
  lift.cause is :hold_released(number)
    and number == snapshot.number
    and lift.at == snapshot.stored_at
    and state.records.row(lift.key) == some(lift.record)
    and not state.is_named(lift.key)
}

pub spec fn has_new_release(before: State, after: State, key: Text, snapshot: Snapshot) -> Bool {
  any number: Int {
    number > before.last_lift
      and before.lifts.row(number) is none
      and after.lifts.row(number) is some(lift)
      and lift.key == key
      and lift.cause is :hold_released(newer)
      and newer == snapshot.number
  }
}
