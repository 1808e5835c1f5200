// The stored data, and the rules that every change to it has to pass.
part state/records, state/holds, state/reports, state/flags

import time { Date }
import server/saved_state { Tx }
import server/store
import ./clearance { Mirror, Refusal, Snapshot }
import ./record_ids { RecordId }
import ./roles { Role }

// A wording can be too long for an index, as one character may stand for a whole phrase. So the
// indexes have just its start, and a row that's found by that is checked.
fn index_key(wording: Str) -> Text { wording.first_bytes(2_000) }

// Whoever made a change. People are told apart by their account's id, and shown by its name.
pub data Person { id: Text, name: Text }

// The account that this change is made for.
pub fn author(tx: Tx) -> Person {
  member = tx.members.get(tx.user_id) else panic("only a person may use this route")
  Person { id: tx.user_id, name: member.name }
}

// How a record lost some of its protection.
pub type Cause =
  | hold_released(snapshot: Int)  // the number of the newer one, which doesn't name it
  | due_earlier(by: Person, was_due: Date)
  | added_again(by: Person, was_due: Date)
  | moved_off_hold(by: Person, was_id: RecordId)  // A hold came to that earlier id.

// A loss of protection that nobody has signed off yet. It's on the id with this `key`, so it
// outlasts the record, which is copied here as it was when the lift opened. If the record's id has
// been corrected since, the lift is also on the latest one, `moved_to`.
pub data Lift { key: Text, record: Record, cause: Cause, at: Moment, moved_to: RecordId? = none }

// Returns the key that the lift's record has now, or had when it was removed.
pub fn Lift.current_key(self) -> Text {
  if @moved_to is some(id) { record_ids.key(id) } else { @key }
}

pub spec fn Lift.is_on(self, key: Text) -> Bool { @key == key or @current_key() == key }

// Whether it's for a hold that names this earlier id.
pub spec fn Lift.is_move_off(self, was: Text) -> Bool {
  @cause is :moved_off_hold(_, was_id) and record_ids.names(record_ids.key(was_id), was)
}

pub data LiftIndexes { key: store.Index<Text> }

pub LiftIndexes is store.Indexes<Int, Lift> {
  fn add_keys(edit self, _number: Int, lift: Lift) {
    @key.add(lift.key)
    if lift.current_key() != lift.key { @key.add(lift.current_key()) }
  }
}

// Returns the id of the account whose change this was. A release is counsel's.
pub fn Lift.made_by(self) -> Text? {
  claim if @cause is :due_earlier(by, _) { result == some(by.id) }
  claim if @cause is :added_again(by, _) { result == some(by.id) }
  claim if @cause is :moved_off_hold(by, _) { result == some(by.id) }
  claim if @cause is :hold_released(_) { result is none }

  match @cause {
    :hold_released(_) => none
    :due_earlier(by, _) | :added_again(by, _) | :moved_off_hold(by, _) => by.id
  }
}

// An admin has agreed to this lift, which is then no longer open. `position` counts the sign-offs
// before it, since the clock may be set back between two.
pub data SignOff { lift: Lift, by: Person, at: Moment, note: Text, position: Int }

pub data SignOffIndexes { in_order: store.Index<(Text, Int)> }

pub SignOffIndexes is store.Indexes<Int, SignOff> {
  fn add_keys(edit self, _number: Int, row: SignOff) {
    @in_order.add((row.lift.current_key(), row.position))
  }
}

// The number of the latest sign-off that a record had when it was corrected to this id.
pub data BroughtSignOff { number: Int }

// An id that a record was corrected from. `by` was the last to do that, and `age` counts the ids
// that it has left since. `lift` opened when a hold last came to the id, so signing that signs the
// hold off for this record.
pub data EarlierId { id: RecordId, by: Person, age: Int, lift: Int? }

// The keys of the record's present id and of the earlier one.
pub type EarlierKey = (Text, Text)

// `was` has the earlier id's key, and `wording` has the words of both ids.
pub data EarlierIndexes { was: store.Index<Text>, wording: store.Index<Text> }

pub EarlierIndexes is store.Indexes<EarlierKey, EarlierId> {
  fn add_keys(edit self, key: EarlierKey, _row: EarlierId) {
    @was.add(key.1)
    @wording.add(index_key(record_ids.wording(key.0)))
    @wording.add(index_key(record_ids.wording(key.1)))
  }
}

pub type EarlierIds = store.Table<EarlierKey, EarlierId, store.InMemory, EarlierIndexes>

// A table's key is a lift's number, or else the `record_ids.key` of a record's id. A record moves
// from `records` to `destructions` when it's reported.
pub type State {
  pub records: store.Table<Text, Record, store.InMemory, RecordIndexes> = store.Table(),
  pub mirror: Mirror = Mirror {},
  pub holds: store.Table<Text, Hold, store.InMemory, HoldIndexes> = store.Table(),
  pub destructions: store.Table<Text, Destruction, store.InMemory, DestructionIndexes> =
    store.Table(),
  pub flags: store.Table<Text, Flag> = store.Table(),
  pub refused_reports: RefusedReports = store.Table(),
  pub lifts: store.Table<Int, Lift, store.InMemory, LiftIndexes> = store.Table(),
  pub last_lift: Int = 0,  // the last number that was used
  pub sign_offs: store.Table<Int, SignOff, store.InMemory, SignOffIndexes> = store.Table(),
  pub removals: store.Table<Text, Removal> = store.Table(),
  pub brought_sign_offs: store.Table<Text, BroughtSignOff> = store.Table(),
  pub earlier_ids: EarlierIds = store.Table(),
}

pub State is store.Tables

pub const database = saved_state.Database<State>.new()

pub State is saved_state.Stored {
  keeps_members = true

  fn rules(before: State, after: State, edit tx: Tx) {
    // A new table won't compile until it's listed here. Give it a rule.
    State {
      records,
      mirror,
      holds,
      destructions,
      flags: _,
      refused_reports: _,
      lifts,
      last_lift,
      sign_offs,
      removals: _,
      brought_sign_offs,
      earlier_ids,
    } = after

    record_rules(before, after, edit tx)
    hold_rules(before, after, edit tx)
    report_rules(before, after, edit tx)
    flag_rules(before, after, edit tx)

    is_numbered = last_lift >= before.last_lift
      and lifts.all_changes(before.lifts, (number, was, row) => {
        lift = row else return true
        previous = was else return before.last_lift < number <= last_lift
        after.any_new_id(before, previous.current_key(), (_, record) => {
          lift == Lift { ..previous, moved_to: record.id }
        })
      })

    kept_numbered =
      tx.keeps_rule("a lift gets a new number, and only changes to follow its record", is_numbered)
    proved require kept_numbered

    lifts_release = holds.all_changes(before.holds, (hold, _, row) => {
      row is not none or after.waiting_named_by(hold).all(key => {
        after.is_held(key) or after.causes_since(before, key).any(cause => {
          cause is :hold_released(number) and mirror.snapshot?.number == some(number)
        })
      })
    })

    kept_lifts_release = tx.keeps_rule("a release opens a lift", lifts_release)
    proved require kept_lifts_release

    lifts_date = records.all_changes(before.records, (key, was, row) => {
      (some(previous), some(record)) = (was, row) else return true
      after.accounts_for_date(before, key, previous.due, record.due, tx.user_id)
    })

    kept_lifts_date = tx.keeps_rule("an earlier date opens a lift", lifts_date)
    proved require kept_lifts_date

    lifts_addition = records.all_changes(before.records, (key, was, _) => {
      removal = before.removals.get(key) else return true
      was is not none or after.causes_since(before, key).any(cause => {
        cause is :added_again(by, was_due) and by.id == tx.user_id and was_due == removal.due
      })
    })

    kept_lifts_addition = tx.keeps_rule("adding a removed id again opens a lift", lifts_addition)
    proved require kept_lifts_addition

    stays_open = lifts.all_changes(before.lifts, (number, was, _) => {
      lift = was else return true
      lifts.has(number)
        or after.has_undone(lift)
        or (sign_offs.has(number) and not before.sign_offs.has(number))
        or (after.any_new_id(before, lift.current_key(), (_, _) => true)
          and after.all_new_ids(before, lift.current_key(), (_, record) => {
            after.has_undone(Lift { ..lift, moved_to: record.id })
          }))
    })

    kept_open = tx.keeps_rule("a lift stays open until it's signed or undone", stays_open)
    proved require kept_open

    lifts_follow = records.all_changes(before.records, (key, _, _) => {
      after.all_new_ids(before, key, (new_key, _) => {
        before.lifts_on(key).all(number => {
          before.lifts.get(number)?.current_key() != key
            or (lifts.get(number)?.current_key() else new_key) == new_key
        })
      })
    })

    kept_following = tx.keeps_rule("a lift follows its record to a new id", lifts_follow)
    proved require kept_following

    lifts_moved_date = records.all_changes(before.records, (key, was, _) => {
      previous = was else return true
      after.all_new_ids(before, key, (new_key, record) => {
        after.accounts_for_date(before, new_key, previous.due, record.due, tx.user_id)
      })
    })

    kept_lifts_moved_date =
      tx.keeps_rule("an earlier date opens a lift under a new id too", lifts_moved_date)
    proved require kept_lifts_moved_date

    lifts_moved_hold = records.all_changes(before.records, (key, was, _) => {
      previous = was else return true
      after.all_new_ids(before, key, (new_key, _) => {
        not before.is_held(key)
          or record_ids.have_same_words(key, new_key)
          or after.causes_since(before, new_key).any(cause => {
            cause is :moved_off_hold(by, was_id) and by.id == tx.user_id and was_id == previous.id
          })
      })
    })

    kept_lifts_moved_hold = tx.keeps_rule("leaving a held id opens a lift", lifts_moved_hold)
    proved require kept_lifts_moved_hold

    sign_offs_stay = sign_offs.all_old_rows(before.sign_offs, _ => false)
    kept_sign_offs = tx.keeps_rule("a sign-off is never changed or dropped", sign_offs_stay)
    proved require kept_sign_offs

    was_open = sign_offs.all_changes(before.sign_offs, (number, _, row) => {
      sign_off = row else return true
      before.lifts.get(number) == some(sign_off.lift)
        and not lifts.has(number)
        and sign_off.at == tx.now
    })

    kept_was_open = tx.keeps_rule("a sign-off ends a lift that was open then", was_open)
    proved require kept_was_open

    by_other_admin = sign_offs.all_changes(before.sign_offs, (_, _, row) => {
      sign_off = row else return true
      tx.role >= Role.admin.level
        and sign_off.by.id == tx.user_id
        and sign_off.lift.made_by() != some(tx.user_id)
    })

    kept_by_other_admin =
      tx.keeps_rule("only an admin who didn't make a change signs it", by_other_admin)
    proved require kept_by_other_admin

    // So a destroyed record's row in the history never gets another.
    came_with_record = brought_sign_offs.all_changes(before.brought_sign_offs, (key, _, row) => {
      row is not none and records.has(key) and not before.records.has(key)
    })

    kept_came_with_record =
      tx.keeps_rule("a sign-off only comes to an id with its record", came_with_record)
    proved require kept_came_with_record

    keeps_earlier = records.all_changes(before.records, (key, was, _) => {
      previous = was else return true
      after.all_new_ids(before, key, (new_key, _) => {
        earlier_ids.get((new_key, key)) is some(latest)
          and latest.id == previous.id
          and latest.by.id == tx.user_id
          and before.earlier_keys(key).all(older => earlier_ids.has((new_key, older)))
      })
    })
      and earlier_ids.all_changes(before.earlier_ids, (key, _, row) => {
        (row is not none) == (records.has(key.0) or destructions.has(key.0))
      })

    tx.guard_rule("a record keeps each id that it has had", keeps_earlier)

    // The rules above that have only a guard are proved here, as they rest on the rows that are
    // already stored. Only the tests that break a rule on purpose skip this.
    if not tx.skips_proof {
      proved require if before.is_valid() { after.is_valid() }
      proved require if before.is_valid() { keeps_earlier }

      // The harm that the rules on lifts and flags are there to prevent.
      proved require loses_nothing_unseen(before, after)
      proved require escapes_nothing_by_new_id(before, after)
      proved require misses_no_hold_on_earlier_id(before, after)
    }
  }
}

// Whether the new date is no earlier, or else a lift has opened for it, as this account's change.
fn State.accounts_for_date(self, before: State, key: Text, was: Date, due: Date, by: Text) -> Bool {
  due >= was or @causes_since(before, key).any(cause => {
    cause is :due_earlier(person, was_due) and person.id == by and was_due == was
  })
}

// After a change, a waiting record that has no open lift is protected as well as its id was before.
spec fn loses_nothing_unseen(before: State, after: State) -> Bool {
  every key: Text {
    if after.records.row(key) is some(record) and not after.is_lifted(key) {
      (after.is_named(key) or not before.is_named(key))
        and if before.records.row(key) is some(was) {
          record.due >= was.due
        } else {
          before.removals.row(key) is none
        }
    }
  }
}

// If a record comes out of a change with a new id, and with no hold or lift, then it had no hold
// and isn't due any sooner. Its only lifts were for earlier dates, which the change has taken back.
spec fn escapes_nothing_by_new_id(before: State, after: State) -> Bool {
  every key: Text, new_key: Text {
    if before.records.row(key) is some(was)
        and after.records.row(key) is none
        and before.records.row(new_key) is none
        and after.records.row(new_key) is some(record)
        and not after.is_named(new_key)
        and not after.is_lifted(new_key) {
      not before.is_named(key) and record.due >= was.due and every number: Int {
        if before.lifts.row(number) is some(lift) and lift.current_key() == key {
          lift.cause is :due_earlier(_, was_due) and record.due >= was_due
        }
      }
    }
  }
}

// When a hold comes to a waiting record's earlier id, no old sign-off will do. A lift opens, as the
// change of whoever corrected the record from that id.
spec fn misses_no_hold_on_earlier_id(before: State, after: State) -> Bool {
  every key: Text, was: Text {
    if after.earlier_ids.row((key, was)) is some(earlier)
        and after.records.row(key) is not none
        and after.is_named(was)
        and not before.is_named(was)
        and not record_ids.names(was, key) {
      earlier.lift is some(number)
        and number > before.last_lift
        and after.lifts.row(number) is some(lift)
        and lift.key == key
        and lift.cause == :moved_off_hold(earlier.by, earlier.id)
    }
  }
}

// What's true of all the stored rows, from a new server on.
pub spec fn State.is_valid(self) -> Bool {
  @are_records_in_place()
    and @are_reports_in_place()
    and @has_report_for_each_flag()
    and @are_earlier_ids_owned()
    and @are_lifts_counted()
    and @has_due_flags()
    and @owes_no_lift()
    and @is_history_in_order()
}

pub spec fn State.are_earlier_ids_owned(self) -> Bool {
  every key: Text, was: Text {
    if @earlier_ids.row((key, was)) is some(earlier) {
      was == record_ids.key(earlier.id)
        and (@records.row(key) is not none or @destructions.row(key) is not none)
    }
  }
}

pub spec fn State.are_lifts_counted(self) -> Bool {
  every number: Int {
    if number > @last_lift {
      @lifts.row(number) is none and @sign_offs.row(number) is none
    }
  }
}

// A hold on a waiting record's earlier id has a lift, which is open on that record or signed.
pub spec fn State.owes_no_lift(self) -> Bool {
  every key: Text, was: Text {
    if @earlier_ids.row((key, was)) is some(earlier)
        and @records.row(key) is not none
        and @is_named(was)
        and not record_ids.names(was, key) {
      @has_lift_for(earlier, key, was)
    }
  }
}

pub spec fn State.has_lift_for(self, earlier: EarlierId, key: Text, was: Text) -> Bool {
  earlier.lift is some(number)
    and ((@lifts.row(number) is some(lift) and lift.is_move_off(was) and lift.current_key() == key)
      or (@sign_offs.row(number) is some(sign_off) and sign_off.lift.is_move_off(was)))
}

pub proof fn new_state_is_valid() { claim State {}.is_valid() }

// Returns the keys of the ids that the record with this key was corrected from.
pub fn State.earlier_keys(self, key: Text) -> List<Text> {
  claim every was: Text {
    result.has(was) == (@earlier_ids.row((key, was)) is not none)
  }

  @earlier_ids.all().under(key).keys().map(it => it.1)
}

// Returns the present keys of the records that were corrected from this id.
pub fn State.corrected_from(self, was: Text) -> List<Text> {
  claim every key: Text {
    result.has(key) == (@earlier_ids.row((key, was)) is not none)
  }

  @earlier_ids.all_with_key(it => it.was, was).keys().map(it => it.0)
}

// Returns the earlier ids that a hold on this id names, and those of the records that it names.
pub fn State.earlier_named_by(self, hold: Text) -> List<EarlierKey> {
  claim every key: Text, was: Text {
    result.has((key, was))
      == (@earlier_ids.row((key, was)) is not none
        and (record_ids.names(hold, key) or record_ids.names(hold, was)))
  }

  wording = record_ids.wording(hold)
  found = @earlier_ids.all_with_key(it => it.wording, index_key(wording)).keys()
  found.filter(key => record_ids.wording(key.0) == wording or record_ids.wording(key.1) == wording)
}

// Returns the record's latest earlier id that has a hold which hasn't been signed off for it.
fn State.latest_unsigned(self, key: Text) -> EarlierId? {
  claim if result is some(latest) {
    any was: Text {
      @is_unsigned(key, was) and @earlier_ids.row((key, was)) == some(latest)
    }
  }

  claim if result is none {
    every was: Text { not @is_unsigned(key, was) }
  }

  unsigned = @earlier_keys(key).filter_map(was => {
    earlier = try @earlier_ids.get((key, was))
    is_signed = earlier.lift is some(number) and @sign_offs.has(number)
    if @is_held(was) and not is_signed { earlier } else { none }
  })

  unsigned.min_by(earlier => earlier.age)
}

// Whether the stored snapshot names this earlier id, by a hold that isn't signed off for the
// record.
pub spec fn State.is_unsigned(self, key: Text, was: Text) -> Bool {
  require key.size <= Size.max_items(), was.size <= Size.max_items()

  @earlier_ids.row((key, was)) is some(earlier)
    and @is_named(was)
    and not (earlier.lift is some(number) and @sign_offs.row(number) is not none)
}

// Whether a lift is open on this id, for claims.
pub spec fn State.is_lifted(self, key: Text) -> Bool {
  any number: Int { @lifts.row(number) is some(lift) and lift.is_on(key) }
}

pub fn State.has_lift(self, key: Text) -> Bool {
  claim result == @is_lifted(key)

  @lifts.count_by(it => it.key, key) > 0
}

// Returns the numbers of the lifts that are open on this id.
pub fn State.lifts_on(self, key: Text) -> List<Int> {
  claim every number: Int {
    result.has(number) == (@lifts.row(number) is some(lift) and lift.is_on(key))
  }

  @lifts.all_with_key(it => it.key, key).keys()
}

// Returns the latest of this date and those that the id's open lifts moved earlier.
pub fn State.latest_due(self, key: Text, due: Date) -> Date {
  var latest = due
  for number in @lifts_on(key) {
    if @lifts.get(number)?.cause is some(:due_earlier(_, was_due)) and was_due > latest {
      latest = was_due
    }
  }

  latest
}

// Returns the causes of the lifts that have opened on this id since `before`.
fn State.causes_since(self, before: State, key: Text) -> List<Cause> {
  claim every number: Int {
    if number > before.last_lift and @lifts.row(number) is some(lift) and lift.is_on(key) {
      result.has(lift.cause)
    }
  }

  claim every cause in result {
    any number: Int {
      number > before.last_lift
        and @lifts.row(number) is some(lift)
        and lift.is_on(key)
        and lift.cause == cause
    }
  }

  @lifts_on(key)
    .filter(number => number > before.last_lift)
    .filter_map(number => @lifts.get(number)?.cause)
}

// Whether the record has again the protection that this lift took away, for claims.
pub spec fn State.is_undone(self, lift: Lift) -> Bool {
  (lift.cause is :hold_released(_) and @is_named(lift.current_key()))
    or (lift.cause is :due_earlier(_, was_due)
      and @records.row(lift.current_key()) is some(record)
      and record.due >= was_due)
}

pub fn State.has_undone(self, lift: Lift) -> Bool {
  claim result == @is_undone(lift)

  match lift.cause {
    :hold_released(_) => @is_held(lift.current_key())
    :due_earlier(_, was_due) =>
      @records.get(lift.current_key()) is some(record) and record.due >= was_due
    :added_again(_, _) | :moved_off_hold(_, _) => false
  }
}

// Returns the latest sign-off of the record with this key, under any id, and its number.
pub fn State.latest_sign_off(self, key: Text) -> (Int, SignOff)? {
  var found = @sign_offs.all_by(it => it.in_order).under(key).reversed().limit(1).to_list()
  if @brought_sign_offs.get(key) is some(BroughtSignOff { number }) {
    found.push((number, @sign_offs.get(number) else panic("a sign-off is never dropped")))
  }

  found.max_by(((_, sign_off)) => sign_off.position)
}
