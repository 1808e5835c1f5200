// What auditors read.
import csv
import json { Json }
import system
import server/http { Request, Response }
import server/sheets
import server/verbs { Verbs }
import ./clearance { Refusal, Snapshot }
import ./paging
import ./roles { Auditor }
import ./state { Destruction, Flag, database }

pub fn add_routes(edit router: http.Router<Text>) {
  router.read("GET /flags", list_flags)
  router.read("GET /refused-reports", list_refused_reports)

  // The sheet is built in memory, and grows with the history, which is there too.
  whole_history = http.Options { cpu: 60s, time_limit: 5m, memory: system.no_limit }
  router.with(whole_history, group => { group.read("GET /history.csv", download_history) })
}

const history_columns: List<Text> = [
  "record",
  "title",
  "due",
  "reported_at",
  "reported_by",
  "snapshot",
  "snapshot_taken_at",
  "flagged_by_snapshot",
  "flagged_by_snapshot_taken_at",
]

fn history_row(destruction: Destruction, flag: Flag?) -> List<Text> {
  Destruction { record, reported_at, reported_by, cleared_by } = destruction
  [
    record.id,
    record.title,
    "{record.due}",
    "{reported_at}",
    reported_by,
    "{cleared_by.number}",
    "{cleared_by.taken_at}",
    flag.map(it => "{it.named_by.number}") else "",
    flag.map(it => "{it.named_by.taken_at}") else "",
  ]
}

// A row for each destroyed record, oldest first.
fn download_history(_: Auditor, request: Request) -> Response {
  database.read(request, state => {
    // With :codes, every id that has a digit would get a ', and no longer match counsel's list.
    var sheet = csv.Writer.for_people(',', [:words, :words])
    sheet.write_row(history_columns)
    for row in state.destructions.all_by(it => it.reported_at) {
      sheet.write_row(history_row(row.value(), state.flags.get(row.key())))
    }

    sheets.download("history.csv", sheet)
  })
}

data FlagView is Json { id: Text, reported_at: Moment, cleared_by: Snapshot, named_by: Snapshot }

data FlagList { flags: List<FlagView>, next: Text? }
FlagList is Json { writes_null = true }

fn list_flags(_: Auditor, request: Request, wanted: paging.Wanted) -> FlagList {
  database.read(request, state => {
    page = state.flags.all().page(wanted.from, wanted.limit, (key, flag) => {
      destruction = state.destructions.get(key) else panic("only a destroyed record is flagged")
      FlagView {
        id: destruction.record.id,
        reported_at: destruction.reported_at,
        cleared_by: destruction.cleared_by,
        named_by: flag.named_by,
      }
    })

    FlagList { flags: page.items, next: page.next }
  })
}

data RefusedReportView is Json { id: Text, reported_at: Moment, reported_by: Text, reason: Refusal }

data RefusedReportList { reports: List<RefusedReportView>, next: Text? }
RefusedReportList is Json { writes_null = true }

fn list_refused_reports(_: Auditor, request: Request, wanted: paging.Wanted) -> RefusedReportList {
  database.read(request, state => {
    page = state.refused_reports.all().page(wanted.from, wanted.limit, (_, row) => {
      RefusedReportView {
        id: row.record.id,
        reported_at: row.reported_at,
        reported_by: row.reported_by,
        reason: row.reason,
      }
    })

    RefusedReportList { reports: page.items, next: page.next }
  })
}
