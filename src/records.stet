// The routes by which the team keeps its records and their due dates.
import error
import json { Json }
import time { Date }
import server/http { Created, Reply, Request, Response, SignedIn }
import server/verbs { Verbs }
import ./record_ids { RecordId }
import ./roles { Clerk }
import ./state { Record, Title, database }

pub fn add_routes(edit router: http.Router<Text>) { router.write("POST /records", create) }

data NewRecord is Json { id: RecordId, title: Title = "", due: Date }

fn create(clerk: Clerk, request: Request, new: NewRecord) -> Response {
  key = record_ids.key(new.id)
  database.write(request, clerk.caller, (state, _) => {
    if state.records.has(key) { fail error.conflict("That id is in use.", code: "id_taken") }
    state.records.insert(key, Record { id: new.id, title: new.title, due: new.due })
    Created(new).respond()
  })
}
