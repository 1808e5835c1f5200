// The disposal robot's routes.
import error
import json { Json }
import time { Date }
import server/http { Created, Request, SignedIn }
import server/saved_state { Tx }
import server/store
import server/verbs { Verbs }
import ./clearance { Refusal, Snapshot }
import ./flagging
import ./paging
import ./record_ids { RecordId }
import ./roles
import ./state { Destruction, Record, RefusedReport, State, database }
import ./unsaved_pull { UnsavedPull }

pub fn add_routes(edit router: http.Router<Text>) {
  router.with(roles.people_and_robot, group => { group.read("GET /cleared", list) })

  // The record may be gone already, so no field but the id is a reason to turn a report away.
  lenient = http.Options { ..roles.robot_only, ignores_unknown_names: true }
  router.with(lenient, group => { group.write("POST /destructions", report) })
}

// Whether the record with this key may be destroyed now. The list and the report both answer to it.
spec fn is_cleared(state: State, key: Text, unsaved_at: Moment?, now: Moment) -> Bool {
  unsaved_at is none
    and state.records.row(key) is some(record)
    and state.mirror.clears(record.due, state.is_held_spec(key), now)
    and not state.has_lift_spec(key)
}

// A hold on a cleared record's earlier id has been signed off.
pub proof fn cleared_record_has_no_unsigned_hold(
  state: State,
  key: Text,
  earlier_key: Text,
  now: Moment,
) {
  require state.is_valid(), is_cleared(state, key, none, now)
  claim if state.earlier_ids.row((key, earlier_key)) is some(earlier)
      and state.is_held_spec(earlier_key) {
    earlier.lift is some(number)
      and state.sign_offs.row(number) is some(sign_off)
      and sign_off.lift.is_move_off(earlier_key)
  }
}

data ClearedRecord is Json { id: Text, title: Text, due: Date }

// `snapshot` is the one that cleared these records. It's null while clearances are stopped.
data ClearedList {
  is_stopped: Bool,
  snapshot: Snapshot?,
  records: List<ClearedRecord>,
  next: Text?,
}

ClearedList is Json { writes_null = true }

fn list(_: SignedIn<Text>, request: Request, wanted: paging.Wanted) -> ClearedList {
  claim before saved_state.Database.state(_) { UnsavedPull.ended_at called }
  claim before cleared_page(_, unsaved, at, _) {
    any UnsavedPull.ended_at returned seen { seen == unsaved }
      and any Clock.now returned read_at { read_at == at }
  }

  unsaved_at = UnsavedPull.ended_at()

  // In this order, so that no pull that's seen has ended after `now`.
  saved = database.state()
  now = Clock.now()
  saved_state.read(request, saved, state => cleared_page(state, unsaved_at, now, wanted))
}

// The records that have been due longest come first.
fn cleared_page(
  state: State,
  unsaved_at: Moment?,
  now: Moment,
  wanted: paging.Wanted,
) -> ClearedList {
  claim if unsaved_at is not none { result.records.is_empty() }
  claim every listed in result.records {
    any key: Text {
      state.records.row(key) is some(record)
        and is_cleared(state, key, unsaved_at, now)
        and listed == ClearedRecord { id: record.id, title: record.title, due: record.due }
    }
  }

  claim result.is_stopped
    == (unsaved_at is not none
      or state.mirror.snapshot is none
      or not state.mirror.is_vouched_for(now))

  claim result.snapshot == if result.is_stopped { none } else { state.mirror.snapshot }
  claim if result.is_stopped { result.records.is_empty() and result.next is none }

  // The reply is the page that was asked for. Every cleared record is among the `candidates`, and
  // has a `listing`. That paging through those then reaches each one is only tested.
  claim if not result.is_stopped {
    any Candidates.page<ClearedRecord>(_, cursor, limit, _, _) returned page {
      cursor == wanted.from
        and limit == wanted.limit
        and result.records == page.items
        and result.next == page.next
    }
  }

  snapshot = state.mirror.with_unsaved_pull(unsaved_at).in_force(now)
    else return ClearedList { is_stopped: true, snapshot: none, records: [], next: none }

  page = candidates(state, now)
    .page(wanted.from, wanted.limit, (key, record) => listing(state, key, record, now))
  ClearedList { is_stopped: false, snapshot, records: page.items, next: page.next }
}

type Candidates = store.Iter<Text, Record, store.InMemory, store.ByIndex<Moment>>

// The records that are due so far.
fn candidates(state: State, now: Moment) -> Candidates {
  state.records.all_by(it => it.due_from).through(now)
}

pub proof fn cleared_record_is_a_candidate(state: State, key: Text, now: Moment) {
  require is_cleared(state, key, none, now)
  claim candidates(state, now).keys().has(key)
}

fn listing(state: State, key: Text, record: Record, now: Moment) -> ClearedRecord? {
  claim if state.records.row(key) == some(record) {
    (result is not none) == is_cleared(state, key, none, now)
  }

  verdict = state.mirror.verdict(record.due, state.is_held(key), state.has_lift(key), now)
  if verdict is not :cleared(_) { return none }
  ClearedRecord { id: record.id, title: record.title, due: record.due }
}

data Report is Json { id: Text }
data Receipt is Json { id: Text, reported_at: Moment, cleared_by: Snapshot }

type Outcome = accepted(Receipt) | refused(Refusal)

// This isn't a `database.write`, which would discard the note of a refusal along with its 4xx. It
// needs no idempotency key, since a report that's sent again gets `already_destroyed`.
fn report(robot: SignedIn<Text>, given: Report) -> Created<Receipt> {
  claim before record_report(_, _, judged, unsaved, at) {
    judged == given.id
      and any UnsavedPull.ended_at returned seen { seen == unsaved }
      and any Clock.now returned read_at { read_at == at }
  }

  // The robot gets a receipt only once the change has been saved.
  claim if succeeds {
    any saved_state.Database<State>.change<Outcome>(_, _) returned saved {
      saved is :accepted(receipt) and result == Created(receipt)
    }
  }

  unsaved_at = UnsavedPull.ended_at()
  outcome = database.change(robot, (state, tx) => {
    record_report(edit state, tx, given.id, unsaved_at, Clock.now())
  })

  match outcome {
    :accepted(receipt) => Created(receipt)
    :refused(:unknown) => fail error.not_found()
    :refused(reason) => fail error.conflict("That record isn't cleared.", code: "{reason}")
  }
}

// The record is judged again here, as the list that the robot fetched may be out of date.
//
// It has to be cleared both at `now`, which the list goes by, and at `tx.now`, which is saved.
// Those differ if the clock has just been set back a little, since `tx.now` then stands still.
fn record_report(edit state: State, tx: Tx, id: Text, unsaved_at: Moment?, now: Moment) -> Outcome {
  spec id_key = record_ids.key(id)

  // The robot's report is accepted exactly when the record is cleared. The store's rule can't say
  // all of that, as it doesn't know of a pull that wasn't saved.
  claim (succeeds and result is :accepted(_))
    == (roles.is_robot(tx.user_id)
      and (old state).destructions.row(id_key) is none
      and is_cleared(old state, id_key, unsaved_at, now)
      and is_cleared(old state, id_key, unsaved_at, tx.now))

  // It's then in the history, just as the receipt says.
  claim if succeeds and result is :accepted(receipt) {
    state.destructions.row(id_key) is some(saved)
      and (old state).records.row(id_key) == some(saved.record)
      and receipt.id == saved.record.id
      and receipt.reported_at == saved.reported_at
      and receipt.cleared_by == saved.cleared_by
      and state.destructions.differs_only_at((old state).destructions, id_key)
  }

  // Any other report of a waiting record or a readable id destroys nothing, and is kept for the
  // auditors. It's flagged at once if the stored snapshot names it.
  claim if roles.is_robot(tx.user_id)
      and ((old state).records.row(id_key) is not none or RecordId.of(id) is not none)
      and (old state).destructions.row(id_key) is none {
    succeeds
  }

  claim if succeeds and result is :refused(reason) {
    identical(state, State {
      ..old state,
      refused_reports: state.refused_reports,
      flags: state.flags,
    })
      and state.refused_reports.row((id_key, reason.name)) is not none
      and (reason == :unknown) == (state.records.row(id_key) is none)
      and if state.is_held_spec(id_key) { state.flags.row(id_key) is not none }
  }

  // So is any record that it may have meant.
  claim if succeeds and (old state).is_valid() { state.owes_no_flag_by_any_id() }

  // A destroyed record is never flagged by the snapshot that cleared it.
  claim if succeeds and (old state).is_valid() { state.is_history_in_order() }

  // The route has turned anyone else away, but the store's rule is proved from this test.
  if not roles.is_robot(tx.user_id) { fail error.forbidden() }

  key = record_ids.key(id)
  if state.destructions.has(key) {
    fail error.conflict("That record has already been reported.", code: "already_destroyed")
  }

  reported_at: Moment = tx.now
  record = state.records.get(key) else {
    // A clerk may have removed it since the robot fetched the list.
    return refuse(edit state, key, RefusedReport {
      id: error.found(RecordId.of(id)),
      record: none,
      reported_at,
      reported_by: tx.user_id,
      reason: :unknown,
    })
  }

  mirror = state.mirror.with_unsaved_pull(unsaved_at)
  (is_held, has_lift) = (state.is_held(key), state.has_lift(key))
  var verdict = mirror.verdict(record.due, is_held, has_lift, now)
  if verdict is :cleared(_) {
    verdict = mirror.verdict(record.due, is_held, has_lift, reported_at)
  }

  match verdict {
    :cleared(cleared_by) => {
      prove not state.is_held_spec(key) and not state.has_lift_spec(key)
      prove every earlier_key: Text {
        not (state.is_held_spec(earlier_key) and record_ids.names(earlier_key, key))
      }

      state.records.remove(key)
      state.destructions.insert(key, Destruction {
        record,
        reported_at,
        reported_by: tx.user_id,
        cleared_by,
      })

      :accepted(Receipt { id: record.id, reported_at, cleared_by })
    }
    :refused(reason) => refuse(edit state, key, RefusedReport {
      id: record.id,
      record,
      reported_at,
      reported_by: tx.user_id,
      reason,
    })
  }
}

// The record may be gone all the same, so the report is kept, and flagged if the id is held. The
// robot may also have meant any waiting record that used to have that id.
fn refuse(edit state: State, key: Text, refused: RefusedReport) -> Outcome {
  claim if (old state).owes_no_flag_by_any_id() and (old state).are_earlier_ids_owned() {
    state.owes_no_flag_by_any_id()
  }

  row_key = (key, refused.reason.name)
  if not state.refused_reports.has(row_key) { state.refused_reports.insert(row_key, refused) }
  var reported = state.corrected_from(key).filter(it => state.records.has(it))
  reported.push(key)
  prove every other: Text {
    reported.has(other)
      == (other == key
        or (state.records.row(other) is not none
          and state.earlier_ids.row((other, key)) is not none))
  }

  flagging.raise_each(edit state, reported)
  :refused(refused.reason)
}
