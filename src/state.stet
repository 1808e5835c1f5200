// The stored data, and the rules that every change to it has to pass. Each subject has a part in
// src/state/. That has its rows, then its rules, what's true of all its rows, and its queries.
//
// A rule is checked on every change. One that's given to `keeps_rule` is also proved from any data.
// One that's given to `guard_rule` may be proved from valid data, at the end of its function.
//
// `x_spec` says what `x` has to return, in the words that claims use. The two are written apart, so
// that one slip can't change both.
part state/records
part state/holds
part state/reports
part state/flags
part state/lifts
part state/sign_offs
part state/earlier_ids

import error
import time { Date }
import server/saved_state { Tx }
import server/store
import ./clearance { Mirror, Refusal, Snapshot }
import ./record_ids { RecordId }
import ./roles { Role }

// A wording can be too long for an index, as one character may stand for a whole phrase. So the
// indexes have just its start, and a row that's found by that is checked.
fn index_key(wording: Str) -> Text { wording.first_bytes(2_000) }

// Whoever made a change. People are told apart by their account's id, and shown by its name.
pub data Person { id: Text, name: Text }

// The account that this change is made for.
pub fn author(tx: Tx) -> Person {
  member = tx.members.get(tx.user_id) else panic("only a person may use this route")
  Person { id: tx.user_id, name: member.name }
}

// A table's key is a lift's number, or else the `record_ids.key` of a record's id. A record moves
// from `records` to `destructions` when it's reported.
pub type State {
  pub records: store.Table<Text, Record, store.InMemory, RecordIndexes> = store.Table(),
  pub mirror: Mirror = Mirror {},
  pub holds: store.Table<Text, Hold, store.InMemory, HoldIndexes> = store.Table(),
  pub destructions: store.Table<Text, Destruction, store.InMemory, DestructionIndexes> =
    store.Table(),
  pub flags: store.Table<Text, Flag> = store.Table(),
  pub refused_reports: RefusedReports = store.Table(),
  pub lifts: store.Table<Int, Lift, store.InMemory, LiftIndexes> = store.Table(),
  pub last_lift: Int = 0,  // the last number that was used
  pub sign_offs: store.Table<Int, SignOff, store.InMemory, SignOffIndexes> = store.Table(),
  pub removals: store.Table<Text, Removal> = store.Table(),
  pub brought_sign_offs: store.Table<Text, BroughtSignOff> = store.Table(),
  pub earlier_ids: EarlierIds = store.Table(),
}

pub State is store.Tables

pub const database = saved_state.Database<State>.new()

pub State is saved_state.Stored {
  keeps_members = true

  fn rules(before: State, after: State, edit tx: Tx) {
    // A new table won't compile until it's listed here. Give it a rule.
    State {
      records: _,
      mirror: _,
      holds: _,
      destructions: _,
      flags: _,
      refused_reports: _,
      lifts: _,
      last_lift: _,
      sign_offs: _,
      removals: _,
      brought_sign_offs: _,
      earlier_ids: _,
    } = after

    record_rules(before, after, edit tx)
    hold_rules(before, after, edit tx)
    report_rules(before, after, edit tx)
    flag_rules(before, after, edit tx)
    lift_rules(before, after, edit tx)
    sign_off_rules(before, after, edit tx)
    earlier_id_rules(before, after, edit tx)

    // Only the tests that break a rule on purpose skip a proof.
    if not tx.skips_proof {
      prove if before.is_valid() { after.are_reports_in_place() }
      prove if before.is_valid() { after.has_report_for_each_flag() }
      prove if before.is_valid() { after.owes_no_lift() }
      proved require if before.is_valid() { after.is_valid() }
    }
  }
}

// What's true of all the stored rows, from a new server on.
pub spec fn State.is_valid(self) -> Bool {
  @are_records_in_place()
    and @are_reports_in_place()
    and @has_report_for_each_flag()
    and @are_earlier_ids_owned()
    and @are_lifts_counted()
    and @owes_no_flag_by_any_id()
    and @owes_no_lift()
    and @is_history_in_order()
}

pub proof fn new_state_is_valid() { claim State {}.is_valid() }
