// How the answer to a pull changes what's stored. It's all done in one change, so a crash leaves
// either the old snapshot or the new one.
import ./clearance { Fault, Pull, Snapshot }
import ./earlier_ids
import ./flagging
import ./lifts
import ./record_ids
import ./state { Hold, State }
import ./upstream { Answer, HoldList }

// How far counsel's clock may be ahead of ours. A snapshot that's dated later than that would make
// every honest one after it look older.
const max_clock_skew = 5m

// Returns the pull's fault, if it has one.
pub fn record_pull(edit state: State, answer: Answer, now: Moment) -> Fault? {
  claim state.mirror.last_pull == some(Pull { ended_at: now, fault: result })
  claim if answer is :unusable(fault) { result == some(fault) }

  // A bad pull leaves the snapshot as it was.
  claim if result is not none {
    state.mirror.snapshot == (old state).mirror.snapshot
      and identical(state.holds, (old state).holds)
  }

  // After a good one, what's stored is exactly what counsel sent.
  claim if result is none {
    answer is :whole(list)
      and state.mirror.snapshot?.taken_at == some(list.taken_at)
      and every key: Text { (state.holds.row(key) is not none) == list.keys.has(key) }
  }

  // A newer snapshot gets the next number and the time. The stored one keeps its own.
  claim if result is none and answer is :whole(list) {
    if (old state).mirror.snapshot?.taken_at == some(list.taken_at) {
      state.mirror.snapshot == (old state).mirror.snapshot
    } else {
      state.mirror.snapshot is some(snapshot)
        and snapshot.number == ((old state).mirror.snapshot?.number else 0) + 1
        and snapshot.stored_at == now
        and snapshot.hold_count == list.keys.size
    }
  }

  // A newer snapshot leaves no flag owed, even in data from an earlier build.
  claim if state.mirror.snapshot != (old state).mirror.snapshot { state.owes_no_flag_by_own_id() }

  // Nor does it leave a record unflagged that it's the first to name, by any id.
  claim if (old state).owes_no_flag_by_any_id() { state.owes_no_flag_by_any_id() }

  // Flags are only added, and only for reported ids and records that a newer snapshot names.
  claim identical(state, State {
    ..old state,
    mirror: state.mirror,
    holds: state.holds,
    flags: state.flags,
    lifts: state.lifts,
    last_lift: state.last_lift,
    earlier_ids: state.earlier_ids,
  })

  claim if state.mirror.snapshot == (old state).mirror.snapshot {
    identical(state, State { ..old state, mirror: state.mirror })
  }

  claim every key: Text {
    if (old state).flags.row(key) is none and state.flags.row(key) is not none {
      state.deserves_flag_spec(key) and state.has_new_flag(key)
    } else {
      state.flags.row(key) == (old state).flags.row(key)
    }
  }

  // A newer snapshot ends just the lifts that it undoes, and opens one only for a release or for a
  // new hold on an earlier id.
  claim state.last_lift >= (old state).last_lift
  claim if state.mirror.snapshot != (old state).mirror.snapshot
      and state.mirror.snapshot is some(snapshot) {
    every number: Int {
      if (old state).lifts.row(number) is some(lift) {
        state.lifts.row(number) == if state.is_undone_spec(lift) { none } else { some(lift) }
      } else {
        if state.lifts.row(number) is some(lift) {
          (old state).last_lift < number <= state.last_lift
            and (((old state).is_held_spec(lift.key) and lifts.is_release(state, lift, snapshot))
              or any earlier_key: Text {
                not (old state).is_held_spec(earlier_key)
                  and earlier_ids.is_for_hold(state, lift, earlier_key, now)
              })
        }
      }
    }
  }

  // No waiting record loses its hold without one.
  claim every key: Text {
    if state.records.row(key) is not none
        and (old state).is_held_spec(key)
        and not state.is_held_spec(key) {
      state.mirror.snapshot is some(snapshot)
        and lifts.has_new_release(old state, state, key, snapshot)
    }
  }

  // Each hold that comes to an earlier id is noted, and no other earlier id changes.
  claim every key: Text, earlier_key: Text {
    if (old state).earlier_ids.row((key, earlier_key)) is not none
        and state.is_held_spec(earlier_key)
        and not (old state).is_held_spec(earlier_key) {
      earlier_ids.has_noted_hold(old state, state, key, earlier_key)
    } else {
      state.earlier_ids.row((key, earlier_key)) == (old state).earlier_ids.row((key, earlier_key))
    }
  }

  // A snapshot that's dated over five minutes ahead can't make the honest ones after it look older.
  claim if answer is :whole(list) and list.taken_at - now > 5m { result is not none }

  // An older snapshot is always refused. A newer one never is, unless it's from the future.
  claim if answer is :whole(list) and (old state).mirror.snapshot is some(stored) {
    if list.taken_at < stored.taken_at { result is not none }
  }

  claim if answer is :whole(list) and list.taken_at <= now {
    if (old state).mirror.snapshot is some(stored) {
      if list.taken_at > stored.taken_at { result is none }
    } else {
      result is none
    }
  }

  // Nor is the stored one, so clearances can resume when counsel has nothing new.
  claim if answer is :whole(list)
      and list.taken_at <= now
      and (old state).mirror.snapshot?.taken_at == some(list.taken_at)
      and every key: Text {
        ((old state).holds.row(key) is not none) == list.keys.has(key)
      } {
    result is none
  }

  fault: Fault? = match answer {
    :whole(list) => offer(edit state, list, now)
    :unusable(reason) => reason
  }

  state.mirror.last_pull = Pull { ended_at: now, fault }
  fault
}

// Stores this snapshot if it's newer. The stored one may come again, and then changes nothing.
fn offer(edit state: State, list: HoldList, now: Moment) -> Fault? {
  if list.taken_at > now + max_clock_skew { return :from_future }
  if state.mirror.snapshot is some(stored) {
    if list.taken_at < stored.taken_at { return :older }
    if list.taken_at == stored.taken_at {
      return if has_same_holds(state, list) { none } else { :contradictory }
    }
  }

  snapshot = Snapshot {
    number: (state.mirror.snapshot?.number else 0) + 1,
    taken_at: list.taken_at,
    stored_at: now,
    hold_count: list.keys.size,
  }

  // These go by the holds from before this snapshot.
  touched = earlier_ids.touched_by(state, list.keys)
  unheld = Set.of(touched.filter(((_, earlier_key)) => not state.is_held(earlier_key)))
  prove every key: Text, earlier_key: Text {
    unheld.has((key, earlier_key))
      == (touched.has((key, earlier_key)) and not state.is_held_spec(earlier_key))
  }

  state.mirror.snapshot = snapshot
  exposed = replace_holds(edit state, list)
  earlier_ids.note_holds(edit state, unheld, now)
  lifts.note_snapshot(edit state, snapshot, exposed)
  flagging.note_snapshot(edit state, list.keys, touched)
  none
}

fn has_same_holds(state: State, list: HoldList) -> Bool {
  list.keys.all(key => state.holds.has(key))
    and state.holds.all().keys().all(key => list.keys.has(key))
}

// Only the differences are written, since most snapshots are much like the one before. Returns the
// keys of the waiting records that were named by a hold that's now gone.
fn replace_holds(edit state: State, list: HoldList) -> Set<Text> {
  claim every key: Text { (state.holds.row(key) is not none) == list.keys.has(key) }
  claim every key in result { (old state).is_held_spec(key) }
  claim every hold: Text, key: Text {
    if (old state).holds.row(hold) is not none
        and not list.keys.has(hold)
        and state.records.row(key) is not none
        and record_ids.names(hold, key) {
      result.has(key)
    }
  }

  var exposed = Set<Text>()
  stored_keys = state.holds.all().keys()
  for done, key in stored_keys {
    invariant every other: Text {
      if state.holds.row(other) is not none {
        list.keys.has(other) or stored_keys[done..].has(other)
      }
    }

    invariant every hold in stored_keys[..done] {
      list.keys.has(hold) or every named: Text {
        if state.records.row(named) is not none and record_ids.names(hold, named) {
          exposed.has(named)
        }
      }
    }

    if list.keys.has(key) { continue }
    state.holds.remove(key)
    exposed.extend(state.waiting_named_by(key))
  }

  for key in list.keys {
    if not state.holds.has(key) { state.holds.insert(key, Hold {}) }
  }

  exposed
}
