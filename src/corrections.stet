// All that a correction does: to the record, its lifts, its earlier ids and its flag.
import error
import json { Json }
import time { Date }
import ./earlier_ids
import ./flagging
import ./lifts
import ./record_ids { NewRecordId }
import ./state { BroughtSignOff, Cause, EarlierId, Lift, Person, Record, State, Title }

// `status` is ignored. It's here so that a record can be sent back as `show` gave it.
pub data Correction { id: NewRecordId?, title: Title?, due: Date?, status: json.RawJson? }
pub Correction is Json { null_is_none = false }

// What a correction makes of one record. The keys are the same unless it gets a new id.
data Change {
  old_key: Text,
  old_record: Record,
  new_key: Text,
  new_record: Record,
  by: Person,
  at: Moment,
}

// Returns the record as it now is.
pub fn apply(
  edit state: State,
  old_key: Text,
  correction: Correction,
  by: Person,
  at: Moment,
) -> Record {
  spec final_key = if correction.id is some(id) { record_ids.key(id) } else { old_key }

  // A waiting record may take any id that no other record has, waiting or destroyed.
  claim succeeds
    == ((old state).records.row(old_key) is not none
      and (final_key == old_key
        or ((old state).records.row(final_key) is none
          and (old state).destructions.row(final_key) is none)))

  claim if fails { identical(state, old state) }

  // It keeps whatever the correction leaves out.
  claim if succeeds and (old state).records.row(old_key) is some(before) {
    result.id == (correction.id else before.id)
      and result.title == (correction.title else before.title)
      and result.due == (correction.due else before.due)
  }

  // It's then under that id alone, and no other record has changed.
  claim if succeeds {
    state.records.row(final_key) == some(result)
      and (final_key == old_key or state.records.row(old_key) is none)
      and every other: Text {
        other == old_key
          or other == final_key
          or state.records.row(other) == (old state).records.row(other)
      }
  }

  // An earlier date opens a lift. So does a new id that had been removed, or that leaves a hold.
  claim if succeeds
      and (old state).records.row(old_key) is some(before)
      and result.due < before.due {
    has_opened(old state, state, final_key, :due_earlier(by, before.due))
  }

  claim if succeeds
      and final_key != old_key
      and (old state).removals.row(final_key) is some(removal) {
    has_opened(old state, state, final_key, :added_again(by, removal.due))
  }

  claim if succeeds
      and final_key != old_key
      and (old state).records.row(old_key) is some(before)
      and state.is_held_spec(old_key) {
    if record_ids.names(old_key, final_key) {
      state.is_held_spec(final_key)
    } else {
      has_opened(old state, state, final_key, :moved_off_hold(by, before.id))
    }
  }

  // The record's lifts follow it, and no lift ends unless it's undone.
  claim if succeeds {
    every number: Int {
      if (old state).lifts.row(number) is some(lift) {
        if final_key != old_key and lift.current_key() == old_key {
          is_kept_or_undone(state, number, Lift { ..lift, moved_to: result.id })
        } else {
          is_kept_or_undone(state, number, lift)
        }
      } else {
        state.lifts.row(number) is none or (old state).last_lift < number <= state.last_lift
      }
    }
  }

  // A new id has all the record's earlier ids, and the old one too.
  claim if succeeds and final_key != old_key and (old state).records.row(old_key) is some(before) {
    state.earlier_ids.row((final_key, old_key)) is some(latest)
      and latest.id == before.id
      and latest.by == by
      and every other: Text, earlier_key: Text {
        (old_row, row) = (
          (old state).earlier_ids.row((other, earlier_key)),
          state.earlier_ids.row((other, earlier_key)),
        )
        if other == final_key {
          row is not none
            or (old_row is none and (old state).earlier_ids.row((old_key, earlier_key)) is none)
        } else {
          row == if other == old_key { none } else { old_row }
        }
      }
  } else {
    identical(state.earlier_ids, (old state).earlier_ids)
  }

  // It takes away neither of the two things that get a record flagged, and leaves no flag or lift
  // owed.
  claim if succeeds and final_key != old_key and (old state).is_valid() {
    (state.may_be_gone(final_key) or not (old state).may_be_gone(old_key))
      and (state.is_wanted(final_key) or not (old state).is_wanted(old_key))
      and state.owes_no_flag_by_any_id()
      and state.owes_no_lift()
  }

  // Each earlier id still belongs to a record.
  claim if succeeds and (old state).is_valid() { state.are_earlier_ids_owned() }

  old_record = error.found(state.records.get(old_key))
  var new_record = old_record, new_key = old_key
  if correction.title is some(title) { new_record.title = title }
  if correction.due is some(due) { new_record.due = due }
  if correction.id is some(id) {
    new_record.id = id
    new_key = record_ids.key(id)
  }

  change = Change { old_key, old_record, new_key, new_record, by, at }
  if new_key == old_key {
    state.records.put(old_key, new_record)
    _ = update_lifts(edit state, change)
    return new_record
  }

  state.check_free(new_key)
  state.vacate(old_key, state.latest_due(old_key, old_record.due))
  state.records.insert(new_key, new_record)
  hold_lift = update_lifts(edit state, change)
  earlier_ids.move(edit state, old_key, new_key, EarlierId {
    id: old_record.id,
    by,
    age: 0,
    lift: hold_lift,
  })

  flagging.raise_if_deserved(edit state, new_key)
  prove if (old state).is_valid() {
    (state.may_be_gone(final_key) or not (old state).may_be_gone(old_key))
      and (state.is_wanted(final_key) or not (old state).is_wanted(old_key))
      and state.owes_no_flag_by_any_id()
      and state.owes_no_lift()
  } by {
    new_id_hides_nothing(old state, state, change)
    new_id_flags_no_other(old state, state, change)
    new_id_owes_no_lift(old state, state, change)
  }

  new_record
}

spec fn has_opened(before: State, after: State, key: Text, cause: Cause) -> Bool {
  any number: Int {
    number > before.last_lift
      and after.lifts.row(number) is some(lift)
      and lift.key == key
      and lift.cause == cause
  }
}

// Call this once the record has been stored. If it has left a hold, returns that lift's number.
fn update_lifts(edit state: State, change: Change) -> Int? {
  spec old_key = change.old_key
  spec new_key = change.new_key
  proved require state.records.row(new_key) == some(change.new_record)
  claim identical(state, State {
    ..old state,
    lifts: state.lifts,
    last_lift: state.last_lift,
    brought_sign_offs: state.brought_sign_offs,
  })

  claim state.brought_sign_offs.differs_only_at((old state).brought_sign_offs, new_key)
  claim state.last_lift >= (old state).last_lift

  // The record's lifts follow it, and a lift only ends if it's undone.
  claim every number: Int {
    if (old state).lifts.row(number) is some(lift) {
      if new_key != old_key and lift.current_key() == old_key {
        is_kept_or_undone(state, number, Lift { ..lift, moved_to: change.new_record.id })
      } else {
        is_kept_or_undone(state, number, lift)
      }
    }
  }

  // A lift opens for each protection that's lost, and for nothing else.
  claim every number: Int {
    if (old state).lifts.row(number) is none and state.lifts.row(number) is some(lift) {
      (old state).last_lift < number <= state.last_lift
        and lift == change.lift_for(lift.cause)
        and is_loss(state, change, lift.cause)
        and if lift.cause is :moved_off_hold(_, _) { result == some(number) }
    }
  }

  claim every cause: Cause {
    if is_loss(state, change, cause) {
      any number: Int {
        number > (old state).last_lift and state.lifts.row(number) == some(change.lift_for(cause))
      }
    }
  }

  claim (result is not none) == leaves_hold(state, change)
  claim if result is some(number) {
    (old state).last_lift < number <= state.last_lift
      and (old state).lifts.row(number) is none
      and state.lifts.row(number)
        == some(change.lift_for(:moved_off_hold(change.by, change.old_record.id)))
  }

  claim if state.is_held_spec(old_key) { result is not none or state.is_held_spec(new_key) }

  // That's true of any key, but a proof only learns it from the call of `have_same_words` here. It
  // needs it to see that ids with the same words are named by the same holds.
  claim if new_key != old_key {
    record_ids.has_wording(old_key) and record_ids.has_wording(new_key)
  }

  Change { old_key, old_record, new_key, new_record, by, at } = change
  var hold_lift: Int? = none
  if new_key != old_key {
    lifts.follow(edit state, old_key, new_record.id)
    if state.latest_sign_off(old_key) is some((number, _)) {
      state.brought_sign_offs.put(new_key, BroughtSignOff { number })
    }

    if not record_ids.have_same_words(old_key, new_key) and state.is_held(old_key) {
      lifts.open(edit state, new_key, new_record, :moved_off_hold(by, old_record.id), at)
      hold_lift = state.last_lift
    }

    lifts.open_if_added_again(edit state, new_key, new_record, by, at)
  }

  if new_record.due < old_record.due {
    lifts.open(edit state, new_key, new_record, :due_earlier(by, old_record.due), at)
  }

  lifts.drop_undone(edit state, state.lifts_on(new_key))
  hold_lift
}

spec fn is_kept_or_undone(state: State, number: Int, lift: Lift) -> Bool {
  state.lifts.row(number) == some(lift)
    or (state.lifts.row(number) is none and state.is_undone_spec(lift))
}

spec fn Change.lift_for(self, cause: Cause) -> Lift {
  Lift { key: @new_key, record: @new_record, cause, at: @at }
}

// Whether the change takes away protection in this way.
spec fn is_loss(state: State, change: Change, cause: Cause) -> Bool {
  Change { old_key, old_record, new_key, new_record, by, .. } = change
  match cause {
    :hold_released(_) => false  // Only counsel does that.
    :moved_off_hold(person, was_id) =>
      person == by and was_id == old_record.id and leaves_hold(state, change)
    :added_again(person, was_due) =>
      person == by and new_key != old_key and state.removals.row(new_key)?.due == some(was_due)
    :due_earlier(person, was_due) =>
      person == by and was_due == old_record.due and new_record.due < was_due
  }
}

spec fn leaves_hold(state: State, change: Change) -> Bool {
  Change { old_key, new_key, .. } = change
  new_key != old_key and state.is_held_spec(old_key) and not record_ids.names(old_key, new_key)
}

// What the three proofs below need to know of a whole correction to a new id.
spec fn is_new_id(before: State, after: State, change: Change) -> Bool {
  Change { old_key, old_record, new_key, by, .. } = change
  latest = after.earlier_ids.row((new_key, old_key)) else return false
  new_key != old_key
    and record_ids.has_wording(old_key)
    and record_ids.has_wording(new_key)
    and identical(after.holds, before.holds)
    and identical(after.sign_offs, before.sign_offs)
    and identical(after.destructions, before.destructions)
    and identical(after.refused_reports, before.refused_reports)
    and (every earlier_key: Text { before.earlier_ids.row((new_key, earlier_key)) is none })
    and earlier_ids.are_moved(before.earlier_ids, after.earlier_ids, old_key, new_key, latest)
    and latest.id == old_record.id
    and latest.by == by
    and (latest.lift is not none) == leaves_hold(before, change)
}

// If the record was reported, it still is, and the same goes for being held.
proof fn new_id_hides_nothing(before: State, after: State, change: Change) {
  spec old_key = change.old_key
  spec new_key = change.new_key

  require is_new_id(before, after, change)
  require before.destructions.row(old_key) is none
  require if after.earlier_ids.row((new_key, old_key))?.lift is some(number) {
    before.sign_offs.row(number) is none
  }

  claim if before.may_be_gone(old_key) { after.may_be_gone(new_key) }
  claim if before.is_wanted(old_key) { after.is_wanted(new_key) }

  // A hold on the old id either names the new one too, or has just opened a lift.
  prove if before.is_held_spec(old_key) {
    after.is_held_spec(new_key) or after.is_unsigned(new_key, old_key)
  }
}

// Only the new id can come to need a flag.
proof fn new_id_flags_no_other(before: State, after: State, change: Change) {
  spec new_key = change.new_key

  require is_new_id(before, after, change), before.owes_no_flag_by_any_id()
  require every other: Text {
    other == new_key or after.flags.row(other) == before.flags.row(other)
  }

  require if after.deserves_flag_spec(new_key) { after.flags.row(new_key) is not none }

  claim after.owes_no_flag_by_any_id()

  prove every other: Text, earlier_key: Text {
    other == new_key
      or after.earlier_ids.row((other, earlier_key)) is none
      or after.earlier_ids.row((other, earlier_key)) == before.earlier_ids.row((other, earlier_key))
  }
}

// Each hold on an earlier id has the new lift, or one that has followed the record or been signed.
proof fn new_id_owes_no_lift(before: State, after: State, change: Change) {
  spec old_key = change.old_key
  spec new_key = change.new_key

  require is_new_id(before, after, change), before.owes_no_lift()
  require record_ids.key(change.old_record.id) == old_key, before.records.row(old_key) is not none
  require every other: Text {
    other == new_key or after.records.row(other) is none or before.records.row(other) is not none
  }

  require if after.earlier_ids.row((new_key, old_key))?.lift is some(number) {
    after.lifts.row(number) is some(lift)
      and lift.cause == :moved_off_hold(change.by, change.old_record.id)
      and lift.current_key() == new_key
  }

  require every number: Int {
    if before.lifts.row(number) is some(lift) and lift.cause is :moved_off_hold(_, _) {
      after.lifts.row(number) is some(kept)
        and kept.cause == lift.cause
        and kept.current_key()
          == if lift.current_key() == old_key { new_key } else { lift.current_key() }
    }
  }

  claim after.owes_no_lift()

  prove every earlier_key: Text {
    if record_ids.names(earlier_key, old_key)
        and before.is_held_spec(earlier_key)
        and not record_ids.names(earlier_key, new_key) {
      before.is_held_spec(old_key)
        and not record_ids.names(old_key, new_key)
        and record_ids.names(old_key, earlier_key)
    }
  }

  prove every other: Text, earlier_key: Text {
    if before.earlier_ids.row((other, earlier_key)) is some(earlier)
        and before.has_lift_for(earlier, other, earlier_key) {
      after.has_lift_for(earlier, if other == old_key { new_key } else { other }, earlier_key)
    }
  }

  prove every earlier_key: Text {
    if after.earlier_ids.row((new_key, earlier_key)) is some(earlier)
        and before.is_held_spec(earlier_key)
        and not record_ids.names(earlier_key, new_key) {
      after.has_lift_for(earlier, new_key, earlier_key)
    }
  }
}
