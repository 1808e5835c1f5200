// The routes by which people see the lifts, and admins sign them off.
import error
import format
import json { Json }
import time { Date }
import unicode
import server/http { Created, Reply, Request, Response }
import server/saved_state { Tx }
import server/verbs { Verbs }
import ./paging
import ./roles { Admin, Auditor, Role }
import ./state { Lift, Record, SignOff, State, author, database }

pub fn add_routes(edit router: http.Router<Text>) {
  router.read("GET /lifts", list_open)
  router.write("POST /sign-offs", create)
  router.read("GET /sign-offs", list_signed)
}

data LiftView {
  number: Int,
  kind: Text,
  at: Moment,
  by: Text?,
  snapshot: Int?,
  was_due: Date?,
  id: Text,
  title: Text,
  due: Date,
  was_id: Text??,    // It's left out of other kinds than `moved_off_hold`.
  moved_to: Text??,  // It's left out unless the record's id has been corrected since.
}

LiftView is Json { writes_null = true }

fn view(number: Int, lift: Lift) -> LiftView {
  Lift { record, cause, at, .. } = lift
  (kind, by, snapshot, was_due): (Text, Text?, Int?, Date?) = match cause {
    :hold_released(newer) => ("hold_released", none, newer, none)
    :due_earlier(person, date) => ("due_earlier", person.name, none, date)
    :added_again(person, date) => ("added_again", person.name, none, date)
    :moved_off_hold(person, _) => ("moved_off_hold", person.name, none, none)
  }

  Record { id, title, due } = record
  was_id: Text?? = if cause is :moved_off_hold(_, old_id) { some(some(old_id)) } else { none }
  moved_to: Text?? = if lift.moved_to is some(new_id) { some(some(new_id)) } else { none }
  LiftView { number, kind, at, by, snapshot, was_due, id, title, due, was_id, moved_to }
}

data LiftList { lifts: List<LiftView>, next: Text? }
LiftList is Json { writes_null = true }

fn list_open(_: Auditor, request: Request, wanted: paging.Wanted) -> LiftList {
  database.read(request, state => {
    page = state.lifts.all().page(wanted.from, wanted.limit, (number, lift) => view(number, lift))
    LiftList { lifts: page.items, next: page.next }
  })
}

type LiftNumbers = List<Int>
  where 1 <= it.size <= 1_000 and Set.of(it).size == it.size, "must be 1 to 1,000 different numbers"

type Note = Text where it.size <= 1_000 and not looks_blank(it), "must be 1 to 1,000 bytes of text"

fn looks_blank(text: Str) -> Bool {
  text.chars.all(char => char.is_space() or unicode.is_default_ignorable(char))
}

data NewSignOff is Json { lifts: LiftNumbers, note: Note }
data Signed is Json { signed: Int }

fn create(caller: Admin, request: Request, new: NewSignOff) -> Response {
  database.write(request, caller, (state, tx) => {
    sign(edit state, tx, new.lifts, new.note)
    Created(Signed { signed: new.lifts.size }).respond()
  })
}

fn sign(edit state: State, tx: Tx, numbers: LiftNumbers, note: Note) {
  // An admin may sign any open lifts that aren't their own.
  claim succeeds
    == (tx.role >= Role.admin.level and every number in numbers {
      (old state).lifts.row(number) is some(lift) and lift.made_by() != some(tx.user_id)
    })

  // Just those are signed. The records, the holds and the other lifts stay as they were.
  claim identical(state, State { ..old state, lifts: state.lifts, sign_offs: state.sign_offs })
  claim every number: Int {
    if succeeds and numbers.has(number) {
      is_signed(old state, state, tx, number, note)
    } else {
      state.lifts.row(number) == (old state).lifts.row(number)
        and state.sign_offs.row(number) == (old state).sign_offs.row(number)
    }
  }

  // The route has turned anyone else away, but the store's rule is proved from this test.
  if tx.role < Role.admin.level { fail error.forbidden() }

  if not numbers.all(number => state.lifts.has(number)) {
    fail error.conflict("One of those lifts isn't open.", code: "not_open")
  }

  if numbers.any(
    number => state.lifts.get(number) is some(lift) and lift.made_by() == some(tx.user_id)
  ) {
    fail error.conflict("Another admin has to sign off your change.", code: "own_change")
  }

  by = author(tx)
  for done, number in numbers {
    invariant every other: Int {
      if numbers[..done].has(other) {
        is_signed(old state, state, tx, other, note)
      } else {
        state.lifts.row(other) == (old state).lifts.row(other)
          and state.sign_offs.row(other) == (old state).sign_offs.row(other)
      }
    }

    lift = state.lifts.get(number) else panic("no number comes twice")
    state.lifts.remove(number)
    position = state.sign_offs.size()
    state.sign_offs.insert(number, SignOff { lift, by, at: tx.now, note, position })
  }
}

spec fn is_signed(before: State, after: State, tx: Tx, number: Int, note: Text) -> Bool {
  after.lifts.row(number) is none
    and before.sign_offs.row(number) is none
    and after.sign_offs.row(number) is some(sign_off)
    and before.lifts.row(number) == some(sign_off.lift)
    and sign_off.by.id == tx.user_id
    and sign_off.at == tx.now
    and sign_off.note == note
}

data SignOffView { lift: format.Flat<LiftView>, signed_by: Text, signed_at: Moment, note: Text }

data SignOffList { lifts: List<SignOffView>, next: Text? }
SignOffList is Json { writes_null = true }

fn list_signed(_: Auditor, request: Request, wanted: paging.Wanted) -> SignOffList {
  database.read(request, state => {
    page = state.sign_offs.all().page(wanted.from, wanted.limit, (number, row) => {
      SignOffView {
        lift: format.Flat(view(number, row.lift)),
        signed_by: row.by.name,
        signed_at: row.at,
        note: row.note,
      }
    })

    SignOffList { lifts: page.items, next: page.next }
  })
}
