// How flags are raised. src/state/flags.stet says when one is owed.
import ./record_ids
import ./state { EarlierKey, Flag, State, earliest_refusal }

// Returns the flag that this id would be given now.
pub fn new_flag(state: State, key: Text) -> Flag {
  named_by = state.mirror.snapshot else panic("only a snapshot brings holds")
  refused = if state.destructions.has(key) { none } else { state.first_refusal(key) }
  was_id = if state.is_held(key) { none } else { state.latest_unsigned(key)?.id }
  is_by_own_id = was_id is none and refused == earliest_refusal(state.refused_reports, key)
  id = if is_by_own_id { none } else { state.records.get(key)?.id }
  Flag { named_by, refused, id, was_id }
}

pub fn raise_if_deserved(edit state: State, key: Text) {
  claim identical(state, State { ..old state, flags: state.flags })
  claim if (old state).flags.row(key) is none and state.deserves_flag_spec(key) {
    state.has_new_flag(key) and state.flags.differs_only_at((old state).flags, key)
  } else {
    identical(state.flags, (old state).flags)
  }

  if not state.flags.has(key) and state.deserves_flag(key) {
    state.flags.insert(key, new_flag(state, key))
  }
}

pub fn raise_each(edit state: State, keys: [Text]) {
  claim identical(state, State { ..old state, flags: state.flags })
  claim every key: Text {
    if keys.has(key) and (old state).flags.row(key) is none and state.deserves_flag_spec(key) {
      state.has_new_flag(key)
    } else {
      state.flags.row(key) == (old state).flags.row(key)
    }
  }

  for key in keys { raise_if_deserved(edit state, key) }
}

// Call this once a newer snapshot has been stored. It goes through all the holds, and not just the
// new ones, since data from an earlier build may lack a flag that's now owed. A record with earlier
// ids needs a new hold, so it's in `touched`.
pub fn note_snapshot(edit state: State, holds: Set<Text>, touched: [EarlierKey]) {
  claim identical(state, State { ..old state, flags: state.flags })
  claim every key: Text {
    if (old state).flags.row(key) is none and state.flags.row(key) is not none {
      state.deserves_flag_spec(key) and state.has_new_flag(key)
    } else {
      state.flags.row(key) == (old state).flags.row(key)
    }
  }

  claim every key: Text {
    if state.is_reported_spec(key)
        and state.is_held_spec(key)
        and any hold in holds { record_ids.names(hold, key) } {
      state.flags.row(key) is not none
    }
  }

  claim every key: Text, earlier_key: Text {
    if touched.has((key, earlier_key)) and state.deserves_flag_spec(key) {
      state.flags.row(key) is not none
    }
  }

  var named = List<Text>()
  for hold in holds { named.append(state.reported_named_by(hold)) }
  prove every key: Text {
    named.has(key)
      == (state.is_reported_spec(key) and any hold in holds { record_ids.names(hold, key) })
  }

  corrected = Set.of(touched.map(((key, _)) => key)).keys()
  prove every key: Text, earlier_key: Text {
    if touched.has((key, earlier_key)) { corrected.has(key) }
  }

  raise_each(edit state, named + corrected)
}
