// What auditors read.
import csv
import json { Json }
import server/http { Request }
import server/sheets
import server/store
import server/verbs { Verbs }
import ./clearance { Refusal, Snapshot }
import ./paging
import ./roles { Auditor }
import ./state { Destruction, Flag, SignOff, State, database }

pub fn add_routes(edit router: http.Router<Text>) {
  router.read("GET /flags", list_flags)
  router.read("GET /refused-reports", list_refused_reports)
  router.stream("GET /history.csv", send_history)
}

const history_columns: List<Text> = [
  "record",
  "title",
  "due",
  "reported_at",
  "reported_by",
  "snapshot",
  "snapshot_taken_at",
  "flagged_by_snapshot",
  "flagged_by_snapshot_taken_at",
  "signed_off_by",
  "signed_off_at",
]

// With :codes, every id that has a digit would get a ', and no longer match counsel's list.
fn column_format(column: Str) -> csv.ColumnFormat {
  if column is "record" | "title" | "signed_off_by" { :words } else { :general }
}

fn history_row(destruction: Destruction, flag: Flag?, sign_off: SignOff?) -> List<Text> {
  Destruction { record, reported_at, reported_by, cleared_by } = destruction
  [
    record.id,
    record.title,
    "{record.due}",
    "{reported_at}",
    reported_by,
    "{cleared_by.number}",
    "{cleared_by.taken_at}",
    flag.map(it => "{it.named_by.number}") else "",
    flag.map(it => "{it.named_by.taken_at}") else "",
    sign_off.map(it => it.by.name) else "",
    sign_off.map(it => "{it.at}") else "",
  ]
}

const rows_per_batch = 100

// Sends a row for each destroyed record, oldest first. The history only grows, so it's read and
// sent in batches. A destruction never changes, so none is skipped or repeated between two of them.
fn send_history(_: Auditor, edit out: http.Stream, request: Request) {
  out.send_with(http.user_file_download(sheets.content_type, "history.csv", []), to => {
    to.add("\u{feff}")  // Excel needs this mark to read UTF-8.

    var sheet = csv.Writer.for_people(',', history_columns.map(column => column_format(column)))
    var from = ""
    sheet.write_row(history_columns)
    loop {
      batch = database.read(request, state => history_batch(state, from))
      for row in batch.items { sheet.write_row(row) }
      to.add(sheet.take_text())
      from = batch.next else break
    }
  })
}

fn history_batch(state: State, from: Str) -> store.Page<List<Text>> {
  oldest_first = state.destructions.all_by(it => it.reported_at)
  oldest_first.page(from, rows_per_batch, (key, row) => {
    // No lift is open on a destroyed record, so its latest sign-off doesn't change.
    history_row(row, state.flags.get(key), state.latest_sign_off(key).map(it => it.1))
  })
}

// `cleared_by` is null if no report had been accepted when the flag was raised.
data FlagView {
  id: Text,
  reported_at: Moment,
  cleared_by: Snapshot?,
  named_by: Snapshot,
  was_id: Text??,  // It's left out unless only earlier ids were held.
}

FlagView is Json { writes_null = true }

fn flag_view(state: State, key: Text, flag: Flag) -> FlagView {
  Flag { named_by, refused, .. } = flag
  was_id: Text?? = if flag.was_id is some(old_id) { some(some(old_id)) } else { none }
  if refused is some(report) {
    id = flag.id else report.id
    return FlagView { id, reported_at: report.reported_at, cleared_by: none, named_by, was_id }
  }

  Destruction { record, reported_at, cleared_by, .. } =
    state.destructions.get(key) else panic("only a reported id is flagged")
  FlagView { id: record.id, reported_at, cleared_by, named_by, was_id }
}

data FlagList { flags: List<FlagView>, next: Text? }
FlagList is Json { writes_null = true }

fn list_flags(_: Auditor, request: Request, wanted: paging.Wanted) -> FlagList {
  database.read(request, state => {
    page =
      state.flags.all().page(wanted.from, wanted.limit, (key, flag) => flag_view(state, key, flag))
    FlagList { flags: page.items, next: page.next }
  })
}

data RefusedReportView is Json { id: Text, reported_at: Moment, reported_by: Text, reason: Refusal }

data RefusedReportList { reports: List<RefusedReportView>, next: Text? }
RefusedReportList is Json { writes_null = true }

fn list_refused_reports(_: Auditor, request: Request, wanted: paging.Wanted) -> RefusedReportList {
  database.read(request, state => {
    page = state.refused_reports.all().page(wanted.from, wanted.limit, (_, row) => {
      RefusedReportView {
        id: row.id,
        reported_at: row.reported_at,
        reported_by: row.reported_by,
        reason: row.reason,
      }
    })

    RefusedReportList { reports: page.items, next: page.next }
  })
}
