// The routes by which people see the lifts.
import json { Json }
import time { Date }
import server/http { Request }
import server/verbs { Verbs }
import ./paging
import ./roles { Auditor }
import ./state { Lift, Record, database }

pub fn add_routes(edit router: http.Router<Text>) { router.read("GET /lifts", list_open) }

data LiftView {
  number: Int,
  kind: Text,
  at: Moment,
  by: Text?,
  snapshot: Int?,
  was_due: Date?,
  id: Text,
  title: Text,
  due: Date,
}

LiftView is Json { writes_null = true }

fn view(number: Int, lift: Lift) -> LiftView {
  Lift { record, cause, at, .. } = lift
  (kind, by, snapshot, was_due): (Text, Text?, Int?, Date?) = match cause {
    :due_earlier(person, date) => ("due_earlier", person.name, none, date)
  }

  Record { id, title, due } = record
  LiftView { number, kind, at, by, snapshot, was_due, id, title, due }
}

data LiftList { lifts: List<LiftView>, next: Text? }
LiftList is Json { writes_null = true }

fn list_open(_: Auditor, request: Request, wanted: paging.Wanted) -> LiftList {
  database.read(request, state => {
    page = state.lifts.all().page(wanted.from, wanted.limit, (number, lift) => view(number, lift))
    LiftList { lifts: page.items, next: page.next }
  })
}
