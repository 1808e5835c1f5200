// A record keeps the ids that it was corrected from, since counsel may still know it by one. Each
// time that a hold comes to one of them, the record waits for a sign-off.
import ./lifts
import ./record_ids
import ./state { EarlierId, EarlierIds, EarlierKey, Lift, State }

// Call this once a record has been moved to a new id. `latest` is the id that it has just left.
pub fn move(edit state: State, old_key: Text, new_key: Text, latest: EarlierId) {
  proved require new_key != old_key
  claim identical(state, State { ..old state, earlier_ids: state.earlier_ids })
  claim are_moved((old state).earlier_ids, state.earlier_ids, old_key, new_key, latest)

  carry(edit state, old_key, new_key, latest.lift)
  state.earlier_ids.put((new_key, old_key), latest)
  forget(edit state, old_key)
}

// Whether the record's earlier ids have gone with it to its new one, and `latest` has joined them.
pub spec fn are_moved(
  before: EarlierIds,
  after: EarlierIds,
  old_key: Text,
  new_key: Text,
  latest: EarlierId,
) -> Bool {
  opaque
  every other: Text, earlier_key: Text {
    row = after.row((other, earlier_key))
    if other == old_key {
      row is none
    } else if other == new_key and earlier_key == old_key {
      row == some(latest)
    } else if other == new_key and before.row((old_key, earlier_key)) is some(earlier) {
      is_carried(earlier, row, record_ids.names(earlier_key, old_key), latest.lift)
    } else {
      row == before.row((other, earlier_key))
    }
  }
}

// One hold names all the ids that have the old one's words, so `lift` stands for those too.
fn carry(edit state: State, old_key: Text, new_key: Text, lift: Int?) {
  proved require new_key != old_key
  claim identical(state, State { ..old state, earlier_ids: state.earlier_ids })
  claim every other: Text, earlier_key: Text {
    if other == new_key and (old state).earlier_ids.row((old_key, earlier_key)) is some(before) {
      is_carried(
        before,
        state.earlier_ids.row((other, earlier_key)),
        record_ids.names(earlier_key, old_key),
        lift,
      )
    } else {
      state.earlier_ids.row((other, earlier_key))
        == (old state).earlier_ids.row((other, earlier_key))
    }
  }

  keys = state.earlier_keys(old_key)
  for done, earlier_key in keys {
    invariant every other: Text, other_earlier: Text {
      if other == new_key
          and keys[..done].has(other_earlier)
          and (old state).earlier_ids.row((old_key, other_earlier)) is some(before) {
        is_carried(
          before,
          state.earlier_ids.row((other, other_earlier)),
          record_ids.names(other_earlier, old_key),
          lift,
        )
      } else {
        state.earlier_ids.row((other, other_earlier))
          == (old state).earlier_ids.row((other, other_earlier))
      }
    }

    var earlier = state.earlier_ids.get((old_key, earlier_key)) else panic("it was just listed")
    earlier.age += 1
    if record_ids.have_same_words(earlier_key, old_key) { earlier.lift = lift }
    state.earlier_ids.put((new_key, earlier_key), earlier)
  }
}

spec fn is_carried(before: EarlierId, row: EarlierId?, shares_hold: Bool, lift: Int?) -> Bool {
  row is some(after)
    and after.id == before.id
    and after.by == before.by
    and after.lift == if shares_hold { lift } else { before.lift }
}

// Call this once no record has this key.
pub fn forget(edit state: State, key: Text) {
  claim identical(state, State { ..old state, earlier_ids: state.earlier_ids })
  claim every other: Text, earlier_key: Text {
    state.earlier_ids.row((other, earlier_key))
      == if other == key { none } else { (old state).earlier_ids.row((other, earlier_key)) }
  }

  keys = state.earlier_keys(key)
  for done, earlier_key in keys {
    invariant every other: Text, other_earlier: Text {
      state.earlier_ids.row((other, other_earlier))
        == if other == key and keys[..done].has(other_earlier) {
          none
        } else {
          (old state).earlier_ids.row((other, other_earlier))
        }
    }

    state.earlier_ids.remove((key, earlier_key))
  }
}

// Returns the earlier ids that a hold which isn't stored yet names, or whose records it names.
pub fn touched_by(state: State, holds: Set<Text>) -> List<EarlierKey> {
  claim every hold: Text, key: Text, earlier_key: Text {
    if holds.has(hold) and is_touched(state, hold, key, earlier_key) {
      result.has((key, earlier_key))
    }
  }

  var found = Set<EarlierKey>()
  for hold in holds {
    invariant every seen: Text, key: Text, earlier_key: Text {
      if holds.has(seen) and not _rest.has(seen) and is_touched(state, seen, key, earlier_key) {
        found.has((key, earlier_key))
      }
    }

    if not state.holds.has(hold) { found.extend(state.earlier_named_by(hold)) }
  }

  found.keys()
}

spec fn is_touched(state: State, hold: Text, key: Text, earlier_key: Text) -> Bool {
  require key.size <= Size.max_items(), earlier_key.size <= Size.max_items()

  state.holds.row(hold) is none
    and state.earlier_ids.row((key, earlier_key)) is not none
    and (record_ids.names(hold, key) or record_ids.names(hold, earlier_key))
}

// Call this once a newer snapshot has been stored. The one before named none of `unheld`.
pub fn note_holds(edit state: State, unheld: Set<EarlierKey>, at: Moment) {
  claim identical(state, State {
    ..old state,
    earlier_ids: state.earlier_ids,
    lifts: state.lifts,
    last_lift: state.last_lift,
  })

  claim state.last_lift >= (old state).last_lift
  claim every key: Text, earlier_key: Text {
    if unheld.has((key, earlier_key)) and state.is_held_spec(earlier_key) {
      has_noted_hold(old state, state, key, earlier_key)
    } else {
      state.earlier_ids.row((key, earlier_key)) == (old state).earlier_ids.row((key, earlier_key))
    }
  }

  claim every number: Int {
    if (old state).lifts.row(number) is none and state.lifts.row(number) is some(lift) {
      (old state).last_lift < number <= state.last_lift and any earlier_key: Text {
        unheld.has((lift.key, earlier_key)) and is_for_hold(state, lift, earlier_key, at)
      }
    } else {
      state.lifts.row(number) == (old state).lifts.row(number)
    }
  }

  for (key, earlier_key) in unheld {
    invariant every other: Text, other_earlier: Text {
      if unheld.has((other, other_earlier))
          and not _rest.has((other, other_earlier))
          and state.is_held_spec(other_earlier) {
        has_noted_hold(old state, state, other, other_earlier)
      } else {
        state.earlier_ids.row((other, other_earlier))
          == (old state).earlier_ids.row((other, other_earlier))
      }
    }

    if not state.is_held(earlier_key) { continue }
    var earlier = state.earlier_ids.get((key, earlier_key)) else panic("a pull drops no earlier id")
    earlier.lift = none
    if state.records.get(key) is some(record) and not record_ids.have_same_words(earlier_key, key) {
      lifts.open(edit state, key, record, :moved_off_hold(earlier.by, earlier.id), at)
      earlier.lift = state.last_lift
    }

    state.earlier_ids.put((key, earlier_key), earlier)
  }
}

// Whether this earlier id has dropped its last lift, and has a new one if its record needs that.
pub spec fn has_noted_hold(before: State, after: State, key: Text, earlier_key: Text) -> Bool {
  require key.size <= Size.max_items(), earlier_key.size <= Size.max_items()

  before.earlier_ids.row((key, earlier_key)) is some(previous)
    and after.earlier_ids.row((key, earlier_key)) is some(earlier)
    and earlier == EarlierId { ..previous, lift: earlier.lift }
    and if after.records.row(key) is not none and not record_ids.names(earlier_key, key) {
      earlier.lift is some(number)
        and number > before.last_lift
        and after.lifts.row(number) is some(lift)
        and lift.key == key
        and lift.moved_to is none
        and lift.cause == :moved_off_hold(earlier.by, earlier.id)
    } else {
      earlier.lift is none
    }
}

// Whether this is the lift that a hold on this earlier id of a waiting record would open.
pub spec fn is_for_hold(state: State, lift: Lift, earlier_key: Text, at: Moment) -> Bool {
  require earlier_key.size <= Size.max_items()

  lift.cause is :moved_off_hold(_, _)
    and lift.at == at
    and state.records.row(lift.key) == some(lift.record)
    and state.earlier_ids.row((lift.key, earlier_key)) is not none
    and state.is_held_spec(earlier_key)
    and not record_ids.names(earlier_key, lift.key)
}
