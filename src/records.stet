// The routes by which the team keeps its records and their due dates.
import error
import json { Json }
import time { Date }
import server/http { Created, Reply, Request, Response, WithSlashes }
import server/saved_state
import server/verbs { Verbs }
import ./earlier_ids
import ./flagging
import ./lifts
import ./paging
import ./record_ids { NewRecordId }
import ./roles { Auditor, Clerk }
import ./state { Cause, Lift, Person, Record, State, Title, author, database }
import ./unsaved_pull { UnsavedPull }

pub fn add_routes(edit router: http.Router<Text>) {
  router.write("POST /records", create)
  router.read("GET /records", list)
  router.read("GET /records/:id*", show)
  router.write("PATCH /records/:id*", correct)
  router.write("DELETE /records/:id*", remove)
}

data RecordView is Json { id: Text, title: Text, due: Date }

fn view(record: Record) -> RecordView {
  RecordView { id: record.id, title: record.title, due: record.due }
}

data NewRecord is Json { id: NewRecordId, title: Title = "", due: Date }

fn create(clerk: Clerk, request: Request, new: NewRecord) -> Response {
  database.write(request, clerk.caller, (state, tx) => {
    key = record_ids.key(new.id)
    state.check_free(key)
    record = Record { id: new.id, title: new.title, due: new.due }
    state.records.insert(key, record)
    lifts.note_addition(edit state, key, record, author(tx), tx.now)
    Created(view(record)).respond()
  })
}

data RecordList { records: List<RecordView>, next: Text? }
RecordList is Json { writes_null = true }

fn list(_: Auditor, request: Request, wanted: paging.Wanted) -> RecordList {
  database.read(request, state => {
    page = state.records.all().page(wanted.from, wanted.limit, (_, record) => view(record))
    RecordList { records: page.items, next: page.next }
  })
}

// `status` is "destroyed", "cleared", or the reason why the record isn't cleared.
data RecordStatus is Json { id: Text, title: Text, due: Date, status: Text }

fn with_status(record: Record, status: Str) -> RecordStatus {
  RecordStatus { id: record.id, title: record.title, due: record.due, status }
}

fn show(_: Auditor, id: WithSlashes) -> RecordStatus {
  claim before saved_state.Database.state(_) { UnsavedPull.ended_at called }

  unsaved_at = UnsavedPull.ended_at()
  (state, key) = (database.state(), record_ids.key(id.text))
  if state.destructions.get(key) is some(destruction) {
    return with_status(destruction.record, "destroyed")
  }

  record = error.found(state.records.get(key))
  mirror = state.mirror.with_unsaved_pull(unsaved_at)
  match mirror.verdict(record.due, state.is_held(key), state.has_lift(key), Clock.now()) {
    :cleared(_) => with_status(record, "cleared")
    :refused(reason) => with_status(record, reason.name)
  }
}

// `status` is ignored. It's here so that a record can be sent back as `show` gave it.
data Correction { id: NewRecordId?, title: Title?, due: Date?, status: json.RawJson? }
Correction is Json { null_is_none = false }

fn correct(clerk: Clerk, request: Request, id: WithSlashes, correction: Correction) -> Response {
  key = record_ids.key(id.text)
  database.write(request, clerk.caller, (state, tx) => {
    http.json_of(200, view(store_correction(edit state, key, correction, author(tx), tx.now)))
  })
}

// Returns the record as it now is.
fn store_correction(
  edit state: State,
  key: Text,
  correction: Correction,
  by: Person,
  at: Moment,
) -> Record {
  spec final_key = if correction.id is some(id) { record_ids.key(id) } else { key }

  // A waiting record may take any id that no other record has, waiting or destroyed.
  claim succeeds
    == ((old state).records.row(key) is not none
      and (final_key == key
        or ((old state).records.row(final_key) is none
          and (old state).destructions.row(final_key) is none)))

  claim if fails { identical(state, old state) }

  // It keeps whatever the correction leaves out.
  claim if succeeds and (old state).records.row(key) is some(before) {
    result.id == (correction.id else before.id)
      and result.title == (correction.title else before.title)
      and result.due == (correction.due else before.due)
  }

  // It's then under that id alone, and no other record has changed.
  claim if succeeds {
    state.records.row(final_key) == some(result)
      and (final_key == key or state.records.row(key) is none)
      and every other: Text {
        other == key
          or other == final_key
          or state.records.row(other) == (old state).records.row(other)
      }
  }

  // An earlier date opens a lift. So does a new id that had been removed, or that leaves a hold.
  claim if succeeds and (old state).records.row(key) is some(before) and result.due < before.due {
    has_opened(old state, state, final_key, :due_earlier(by, before.due))
  }

  claim if succeeds and final_key != key and (old state).removals.row(final_key) is some(removal) {
    has_opened(old state, state, final_key, :added_again(by, removal.due))
  }

  claim if succeeds
      and final_key != key
      and (old state).records.row(key) is some(before)
      and state.is_held_spec(key) {
    if record_ids.names(key, final_key) {
      state.is_held_spec(final_key)
    } else {
      has_opened(old state, state, final_key, :moved_off_hold(by, before.id))
    }
  }

  // The record's lifts follow it, and no lift ends unless it's undone.
  claim if succeeds {
    every number: Int {
      if (old state).lifts.row(number) is some(lift) {
        if final_key != key and lift.current_key() == key {
          lifts.is_kept_or_undone(state, number, Lift { ..lift, moved_to: result.id })
        } else {
          lifts.is_kept_or_undone(state, number, lift)
        }
      } else {
        state.lifts.row(number) is none or (old state).last_lift < number <= state.last_lift
      }
    }
  }

  // A new id has all the record's earlier ids, and the old one too.
  claim if succeeds and final_key != key and (old state).records.row(key) is some(before) {
    state.earlier_ids.row((final_key, key)) is some(latest)
      and latest.id == before.id
      and latest.by == by
      and every other: Text, earlier_key: Text {
        (old_row, row) = (
          (old state).earlier_ids.row((other, earlier_key)),
          state.earlier_ids.row((other, earlier_key)),
        )
        if other == final_key {
          row is not none
            or (old_row is none and (old state).earlier_ids.row((key, earlier_key)) is none)
        } else {
          row == if other == key { none } else { old_row }
        }
      }
  } else {
    identical(state.earlier_ids, (old state).earlier_ids)
  }

  // It takes away neither of the two things that get a record flagged, and leaves no flag or lift
  // owed.
  claim if succeeds and final_key != key and (old state).is_valid() {
    (state.may_be_gone(final_key) or not (old state).may_be_gone(key))
      and (state.is_wanted(final_key) or not (old state).is_wanted(key))
      and state.owes_no_flag_by_any_id()
      and state.owes_no_lift()
  }

  old_record = error.found(state.records.get(key))
  var record = old_record, new_key = key
  if correction.title is some(title) { record.title = title }
  if correction.due is some(due) { record.due = due }
  if correction.id is some(id) {
    record.id = id
    new_key = record_ids.key(id)
  }

  if new_key == key {
    state.records.put(key, record)
  } else {
    state.check_free(new_key)
    state.vacate(key, state.latest_due(key, old_record.due))
    state.records.insert(new_key, record)
    earlier_ids.note_new_id(edit state, key, old_record.id, new_key, record, by, at)
    flagging.raise_if_deserved(edit state, new_key)
  }

  lifts.note_correction(edit state, key, old_record, new_key, record, by, at)
  prove if new_key != key and (old state).is_valid() {
    (state.may_be_gone(final_key) or not (old state).may_be_gone(key))
      and (state.is_wanted(final_key) or not (old state).is_wanted(key))
      and state.owes_no_flag_by_any_id()
      and state.owes_no_lift()
  } by {
    earlier_ids.new_id_hides_nothing(old state, state, key, old_record.id, new_key, by)
    earlier_ids.new_id_flags_no_other(old state, state, key, old_record.id, new_key, by)
    earlier_ids.new_id_owes_no_lift(old state, state, key, old_record.id, new_key, by)
  }

  record
}

spec fn has_opened(before: State, after: State, key: Text, cause: Cause) -> Bool {
  any number: Int {
    number > before.last_lift
      and after.lifts.row(number) is some(lift)
      and lift.key == key
      and lift.cause == cause
  }
}

// For a record that was entered by mistake.
fn remove(clerk: Clerk, request: Request, id: WithSlashes) -> Response {
  key = record_ids.key(id.text)
  database.write(request, clerk.caller, (state, _) => {
    record = error.found(state.records.get(key))
    state.vacate(key, record.due)
    earlier_ids.forget(edit state, key)
    http.empty(204)
  })
}
