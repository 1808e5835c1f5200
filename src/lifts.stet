// How lifts open and end. A lift is a change that took some of a record's protection away, and the
// record isn't cleared while it's open. src/state/lifts.stet sees to it that no change goes without
// one. src/corrections.stet opens a correction's, and src/earlier_ids.stet those for a new hold.
import ./clearance { Snapshot }
import ./record_ids { RecordId }
import ./state { Cause, Lift, Person, Record, State }

pub fn open(edit state: State, key: Text, record: Record, cause: Cause, at: Moment) {
  state.last_lift += 1
  state.lifts.insert(state.last_lift, Lift { key, record, cause, at })
}

// Call this when a record comes to an id, whether it's added or corrected.
pub fn open_if_added_again(edit state: State, key: Text, record: Record, by: Person, at: Moment) {
  removal = state.removals.get(key) else return
  open(edit state, key, record, :added_again(by, removal.due), at)
}

// Goes by the records and the holds as they're stored now, so call it after the edit.
pub fn drop_undone(edit state: State, numbers: [Int]) {
  claim identical(state, State { ..old state, lifts: state.lifts })
  claim every number: Int {
    if numbers.has(number)
        and (old state).lifts.row(number) is some(lift)
        and (old state).is_undone_spec(lift) {
      state.lifts.row(number) is none
    } else {
      state.lifts.row(number) == (old state).lifts.row(number)
    }
  }

  for number in numbers {
    if state.lifts.get(number) is some(lift) and state.is_undone(lift) {
      state.lifts.remove(number)
    }
  }
}

// The old id may also have lifts whose own record had already moved on. Those stay with that one.
pub fn follow(edit state: State, old_key: Text, id: RecordId) {
  claim identical(state, State { ..old state, lifts: state.lifts })
  claim every number: Int {
    if (old state).lifts.row(number) is some(lift) and lift.current_key() == old_key {
      state.lifts.row(number) == some(Lift { ..lift, moved_to: id })
    } else {
      state.lifts.row(number) == (old state).lifts.row(number)
    }
  }

  numbers = state.lifts_on(old_key)
  for done, number in numbers {
    invariant every other: Int {
      if numbers[..done].has(other)
          and (old state).lifts.row(other) is some(lift)
          and lift.current_key() == old_key {
        state.lifts.row(other) == some(Lift { ..lift, moved_to: id })
      } else {
        state.lifts.row(other) == (old state).lifts.row(other)
      }
    }

    if state.lifts.get(number) is some(lift) and lift.current_key() == old_key {
      state.lifts.put(number, Lift { ..lift, moved_to: id })
    }
  }
}

// Call this once a new record has been stored. The id may still have lifts from a removed one.
pub fn note_addition(edit state: State, key: Text, record: Record, by: Person, at: Moment) {
  open_if_added_again(edit state, key, record, by, at)
  drop_undone(edit state, state.lifts_on(key))
}

// Call this once a newer snapshot has been stored. `exposed` has the keys of the waiting records
// that have lost a hold, though another may still name them.
pub fn note_snapshot(edit state: State, snapshot: Snapshot, exposed: Set<Text>) {
  claim identical(state, State { ..old state, lifts: state.lifts, last_lift: state.last_lift })
  claim state.last_lift >= (old state).last_lift
  claim every number: Int {
    if (old state).lifts.row(number) is some(lift) {
      state.lifts.row(number) == if state.is_undone_spec(lift) { none } else { some(lift) }
    } else {
      if state.lifts.row(number) is some(lift) {
        (old state).last_lift < number <= state.last_lift
          and exposed.has(lift.key)
          and is_release(state, lift, snapshot)
      }
    }
  }

  claim every key in exposed {
    state.is_held_spec(key) or has_new_release(old state, state, key, snapshot)
  }

  already_open = state.lifts.all().keys()
  for key in exposed {
    invariant every number: Int {
      if (old state).lifts.row(number) is some(lift) {
        state.lifts.row(number) == some(lift)
      } else {
        if state.lifts.row(number) is some(lift) {
          (old state).last_lift < number <= state.last_lift
            and exposed.has(lift.key)
            and is_release(state, lift, snapshot)
        }
      }
    }

    if state.is_held(key) { continue }
    record = state.records.get(key) else panic("only a waiting record is exposed")
    open(edit state, key, record, :hold_released(snapshot.number), snapshot.stored_at)
  }

  drop_undone(edit state, already_open)
}

// Whether this is the lift that this snapshot would open on a record that it doesn't name.
pub spec fn is_release(state: State, lift: Lift, snapshot: Snapshot) -> Bool {
  lift.cause is :hold_released(number)
    and number == snapshot.number
    and lift.at == snapshot.stored_at
    and state.records.row(lift.key) == some(lift.record)
    and not state.is_held_spec(lift.key)
}

pub spec fn has_new_release(before: State, after: State, key: Text, snapshot: Snapshot) -> Bool {
  any number: Int {
    number > before.last_lift
      and before.lifts.row(number) is none
      and after.lifts.row(number) is some(lift)
      and lift.key == key
      and lift.cause is :hold_released(newer)
      and newer == snapshot.number
  }
}
