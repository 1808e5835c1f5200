// The disposal robot's routes.
import json { Json }
import time { Date }
import server/http { Request, SignedIn }
import server/saved_state
import server/verbs { Verbs }
import ./clearance { Mirror, Snapshot }
import ./paging
import ./roles
import ./state { State, database }

pub fn add_routes(edit router: http.Router<Text>) {
  router.with(roles.people_and_robot, group => { group.read("GET /cleared", list) })
}

data ClearedRecord is Json { id: Text, title: Text, due: Date }

// `snapshot` is the one that cleared these records. It's null while clearances are stopped.
data ClearedList {
  is_stopped: Bool,
  snapshot: Snapshot?,
  records: List<ClearedRecord>,
  next: Text?,
}

ClearedList is Json { writes_null = true }

fn list(_: SignedIn<Text>, request: Request, wanted: paging.Wanted) -> ClearedList {
  // In this order, so that no pull that's seen has ended after `now`.
  saved = database.state()
  now = Clock.now()
  saved_state.read(request, saved, state => cleared_page(state, now, wanted))
}

// The records that have been due longest come first.
fn cleared_page(state: State, now: Moment, wanted: paging.Wanted) -> ClearedList {
  claim every listed in result.records {
    any key: Text {
      state.records.row(key) is some(record)
        and record.id == listed.id
        and state.mirror.clears(record.due, state.holds.row(key) is not none, now)
    }
  }

  snapshot = state.mirror.in_force(now)
    else return ClearedList { is_stopped: true, snapshot: none, records: [], next: none }

  due_so_far = state.records.all_by(it => it.due).through(time.date(now))
  page = due_so_far.page(wanted.from, wanted.limit, (key, record) => {
    :cleared(_) = state.mirror.verdict(record.due, state.holds.has(key), now) else return none
    ClearedRecord { id: record.id, title: record.title, due: record.due }
  })

  ClearedList { is_stopped: false, snapshot, records: page.items, next: page.next }
}
