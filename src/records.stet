// The routes by which the team keeps its records and their due dates.
import error
import json { Json }
import time { Date }
import server/http { Created, Reply, Request, Response, WithSlashes }
import server/saved_state
import server/verbs { Verbs }
import ./corrections { Correction }
import ./earlier_ids
import ./lifts
import ./paging
import ./record_ids { NewRecordId }
import ./roles { Auditor, Clerk }
import ./state { Record, Title, author, database }
import ./unsaved_pull { UnsavedPull }

pub fn add_routes(edit router: http.Router<Text>) {
  router.write("POST /records", create)
  router.read("GET /records", list)
  router.read("GET /records/:id*", show)
  router.write("PATCH /records/:id*", correct)
  router.write("DELETE /records/:id*", remove)
}

data RecordView is Json { id: Text, title: Text, due: Date }

fn view(record: Record) -> RecordView {
  RecordView { id: record.id, title: record.title, due: record.due }
}

data NewRecord is Json { id: NewRecordId, title: Title = "", due: Date }

fn create(clerk: Clerk, request: Request, new: NewRecord) -> Response {
  database.write(request, clerk.caller, (state, tx) => {
    key = record_ids.key(new.id)
    state.check_free(key)
    record = Record { id: new.id, title: new.title, due: new.due }
    state.records.insert(key, record)
    lifts.note_addition(edit state, key, record, author(tx), tx.now)
    Created(view(record)).respond()
  })
}

data RecordList { records: List<RecordView>, next: Text? }
RecordList is Json { writes_null = true }

fn list(_: Auditor, request: Request, wanted: paging.Wanted) -> RecordList {
  database.read(request, state => {
    page = state.records.all().page(wanted.from, wanted.limit, (_, record) => view(record))
    RecordList { records: page.items, next: page.next }
  })
}

// `status` is "destroyed", "cleared", or the reason why the record isn't cleared.
data RecordStatus is Json { id: Text, title: Text, due: Date, status: Text }

fn with_status(record: Record, status: Str) -> RecordStatus {
  RecordStatus { id: record.id, title: record.title, due: record.due, status }
}

fn show(_: Auditor, id: WithSlashes) -> RecordStatus {
  claim before saved_state.Database.state(_) { UnsavedPull.ended_at called }

  unsaved_at = UnsavedPull.ended_at()
  (state, key) = (database.state(), record_ids.key(id.text))
  if state.destructions.get(key) is some(destruction) {
    return with_status(destruction.record, "destroyed")
  }

  record = error.found(state.records.get(key))
  mirror = state.mirror.with_unsaved_pull(unsaved_at)
  match mirror.verdict(record.due, state.is_held(key), state.has_lift(key), Clock.now()) {
    :cleared(_) => with_status(record, "cleared")
    :refused(reason) => with_status(record, reason.name)
  }
}

fn correct(clerk: Clerk, request: Request, id: WithSlashes, correction: Correction) -> Response {
  key = record_ids.key(id.text)
  database.write(request, clerk.caller, (state, tx) => {
    http.json_of(200, view(corrections.apply(edit state, key, correction, author(tx), tx.now)))
  })
}

// For a record that was entered by mistake.
fn remove(clerk: Clerk, request: Request, id: WithSlashes) -> Response {
  key = record_ids.key(id.text)
  database.write(request, clerk.caller, (state, _) => {
    record = error.found(state.records.get(key))
    state.vacate(key, record.due)
    earlier_ids.forget(edit state, key)
    http.empty(204)
  })
}
