// What auditors read.
import json { Json }
import server/http { Request }
import server/verbs { Verbs }
import ./clearance { Snapshot }
import ./paging
import ./roles { Auditor }
import ./state { database }

pub fn add_routes(edit router: http.Router<Text>) { router.read("GET /flags", list_flags) }

data FlagView is Json { id: Text, reported_at: Moment, cleared_by: Snapshot, named_by: Snapshot }

data FlagList { flags: List<FlagView>, next: Text? }
FlagList is Json { writes_null = true }

fn list_flags(_: Auditor, request: Request, wanted: paging.Wanted) -> FlagList {
  database.read(request, state => {
    page = state.flags.all().page(wanted.from, wanted.limit, (key, flag) => {
      destruction = state.destructions.get(key) else panic("only a destroyed record is flagged")
      FlagView {
        id: destruction.record.id,
        reported_at: destruction.reported_at,
        cleared_by: destruction.cleared_by,
        named_by: flag.named_by,
      }
    })

    FlagList { flags: page.items, next: page.next }
  })
}
