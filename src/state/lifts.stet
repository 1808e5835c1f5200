// The open lifts, and the rules on when one has to open, follow its record and stay open.
part of state

// How a record lost some of its protection.
pub type Cause =
  | hold_released(snapshot: Int)  // the number of the newer one, which doesn't name it
  | due_earlier(by: Person, was_due: Date)
  | added_again(by: Person, was_due: Date)
  | moved_off_hold(by: Person, was_id: RecordId)  // A hold came to that earlier id.

// A loss of protection that nobody has signed off yet. It's on the id with this `key`, so it
// outlasts the record, which is copied here as it was when the lift opened. If the record's id has
// been corrected since, the lift is also on the latest one, `moved_to`.
pub data Lift { key: Text, record: Record, cause: Cause, at: Moment, moved_to: RecordId? = none }

// Returns the key that the lift's record has now, or had when it was removed.
pub fn Lift.current_key(self) -> Text {
  if @moved_to is some(id) { record_ids.key(id) } else { @key }
}

pub spec fn Lift.is_on(self, key: Text) -> Bool { @key == key or @current_key() == key }

// Whether it's for a hold that names this earlier id.
pub spec fn Lift.is_move_off(self, earlier_key: Text) -> Bool {
  @cause is :moved_off_hold(_, was_id) and record_ids.names(record_ids.key(was_id), earlier_key)
}

// Returns the id of the account whose change this was. A release is counsel's.
pub fn Lift.made_by(self) -> Text? {
  claim if @cause is :due_earlier(by, _) { result == some(by.id) }
  claim if @cause is :added_again(by, _) { result == some(by.id) }
  claim if @cause is :moved_off_hold(by, _) { result == some(by.id) }
  claim if @cause is :hold_released(_) { result is none }

  match @cause {
    :hold_released(_) => none
    :due_earlier(by, _) | :added_again(by, _) | :moved_off_hold(by, _) => by.id
  }
}

pub data LiftIndexes { key: store.Index<Text> }

pub LiftIndexes is store.Indexes<Int, Lift> {
  fn add_keys(edit self, _number: Int, lift: Lift) {
    @key.add(lift.key)
    if lift.current_key() != lift.key { @key.add(lift.current_key()) }
  }
}

fn lift_rules(before: State, after: State, edit tx: Tx) {
  State { records, mirror, holds, lifts, last_lift, sign_offs, .. } = after

  is_numbered = last_lift >= before.last_lift
    and lifts.all_changes(before.lifts, (number, old_row, row) => {
      lift = row else return true
      previous = old_row else return before.last_lift < number <= last_lift
      after.any_new_id(before, previous.current_key(), (_, record) => {
        lift == Lift { ..previous, moved_to: record.id }
      })
    })

  kept_numbered =
    tx.keeps_rule("a lift gets a new number, and only changes to follow its record", is_numbered)
  proved require kept_numbered

  lifts_release = holds.all_changes(before.holds, (hold, _, row) => {
    row is not none or after.waiting_named_by(hold).all(key => {
      after.is_held(key) or after.causes_since(before, key).any(cause => {
        cause is :hold_released(number) and mirror.snapshot?.number == some(number)
      })
    })
  })

  kept_lifts_release = tx.keeps_rule("a release opens a lift", lifts_release)
  proved require kept_lifts_release

  lifts_date = records.all_changes(before.records, (key, old_row, row) => {
    (some(previous), some(record)) = (old_row, row) else return true
    after.accounts_for_date(before, key, previous.due, record.due, tx.user_id)
  })

  kept_lifts_date = tx.keeps_rule("an earlier date opens a lift", lifts_date)
  proved require kept_lifts_date

  lifts_addition = records.all_changes(before.records, (key, old_row, _) => {
    removal = before.removals.get(key) else return true
    old_row is not none or after.causes_since(before, key).any(cause => {
      cause is :added_again(by, was_due) and by.id == tx.user_id and was_due == removal.due
    })
  })

  kept_lifts_addition = tx.keeps_rule("adding a removed id again opens a lift", lifts_addition)
  proved require kept_lifts_addition

  lifts_moved_date = records.all_changes(before.records, (key, old_row, _) => {
    previous = old_row else return true
    after.all_new_ids(before, key, (new_key, record) => {
      after.accounts_for_date(before, new_key, previous.due, record.due, tx.user_id)
    })
  })

  kept_lifts_moved_date =
    tx.keeps_rule("an earlier date opens a lift under a new id too", lifts_moved_date)
  proved require kept_lifts_moved_date

  lifts_moved_hold = records.all_changes(before.records, (key, old_row, _) => {
    previous = old_row else return true
    after.all_new_ids(before, key, (new_key, _) => {
      not before.is_held(key)
        or record_ids.have_same_words(key, new_key)
        or after.causes_since(before, new_key).any(cause => {
          cause is :moved_off_hold(by, was_id) and by.id == tx.user_id and was_id == previous.id
        })
    })
  })

  kept_lifts_moved_hold = tx.keeps_rule("leaving a held id opens a lift", lifts_moved_hold)
  proved require kept_lifts_moved_hold

  stays_open = lifts.all_changes(before.lifts, (number, old_row, _) => {
    lift = old_row else return true
    lifts.has(number)
      or after.is_undone(lift)
      or (sign_offs.has(number) and not before.sign_offs.has(number))
      or (after.any_new_id(before, lift.current_key(), (_, _) => true)
        and after.all_new_ids(before, lift.current_key(), (_, record) => {
          after.is_undone(Lift { ..lift, moved_to: record.id })
        }))
  })

  kept_open = tx.keeps_rule("a lift stays open until it's signed or undone", stays_open)
  proved require kept_open

  lifts_follow = records.all_changes(before.records, (key, _, _) => {
    after.all_new_ids(before, key, (new_key, _) => {
      before.lifts_on(key).all(number => {
        before.lifts.get(number)?.current_key() != key
          or (lifts.get(number)?.current_key() else new_key) == new_key
      })
    })
  })

  kept_following = tx.keeps_rule("a lift follows its record to a new id", lifts_follow)
  proved require kept_following

  if not tx.skips_proof {
    // The harm that these rules are there to prevent.
    proved require loses_nothing_unseen(before, after)
    proved require escapes_nothing_by_new_id(before, after)
  }
}

// Whether the new date is no earlier, or else a lift has opened for it, as this account's change.
fn State.accounts_for_date(
  self,
  before: State,
  key: Text,
  old_due: Date,
  due: Date,
  by: Text,
) -> Bool {
  due >= old_due or @causes_since(before, key).any(cause => {
    cause is :due_earlier(person, was_due) and person.id == by and was_due == old_due
  })
}

// Returns the causes of the lifts that have opened on this id since `before`.
fn State.causes_since(self, before: State, key: Text) -> List<Cause> {
  claim every number: Int {
    if number > before.last_lift and @lifts.row(number) is some(lift) and lift.is_on(key) {
      result.has(lift.cause)
    }
  }

  claim every cause in result {
    any number: Int {
      number > before.last_lift
        and @lifts.row(number) is some(lift)
        and lift.is_on(key)
        and lift.cause == cause
    }
  }

  @lifts_on(key)
    .filter(number => number > before.last_lift)
    .filter_map(number => @lifts.get(number)?.cause)
}

// After a change, a waiting record that has no open lift is protected as well as its id was before.
spec fn loses_nothing_unseen(before: State, after: State) -> Bool {
  every key: Text {
    if after.records.row(key) is some(record) and not after.has_lift_spec(key) {
      (after.is_held_spec(key) or not before.is_held_spec(key))
        and if before.records.row(key) is some(old_record) {
          record.due >= old_record.due
        } else {
          before.removals.row(key) is none
        }
    }
  }
}

// If a record comes out of a change with a new id, and with no hold or lift, then it had no hold
// and isn't due any sooner. Its only lifts were for earlier dates, which the change has taken back.
spec fn escapes_nothing_by_new_id(before: State, after: State) -> Bool {
  every key: Text, new_key: Text {
    if before.records.row(key) is some(old_record)
        and after.records.row(key) is none
        and before.records.row(new_key) is none
        and after.records.row(new_key) is some(record)
        and not after.is_held_spec(new_key)
        and not after.has_lift_spec(new_key) {
      not before.is_held_spec(key) and record.due >= old_record.due and every number: Int {
        if before.lifts.row(number) is some(lift) and lift.current_key() == key {
          lift.cause is :due_earlier(_, was_due) and record.due >= was_due
        }
      }
    }
  }
}

pub spec fn State.are_lifts_counted(self) -> Bool {
  every number: Int {
    if number > @last_lift {
      @lifts.row(number) is none and @sign_offs.row(number) is none
    }
  }
}

// Whether a lift is open on this id.
pub spec fn State.has_lift_spec(self, key: Text) -> Bool {
  any number: Int { @lifts.row(number) is some(lift) and lift.is_on(key) }
}

pub fn State.has_lift(self, key: Text) -> Bool {
  claim result == @has_lift_spec(key)

  @lifts.count_by(it => it.key, key) > 0
}

// Returns the numbers of the lifts that are open on this id.
pub fn State.lifts_on(self, key: Text) -> List<Int> {
  claim every number: Int {
    result.has(number) == (@lifts.row(number) is some(lift) and lift.is_on(key))
  }

  @lifts.all_with_key(it => it.key, key).keys()
}

// Returns the latest of this date and those that the id's open lifts moved earlier.
pub fn State.latest_due(self, key: Text, due: Date) -> Date {
  var latest = due
  for number in @lifts_on(key) {
    if @lifts.get(number)?.cause is some(:due_earlier(_, was_due)) and was_due > latest {
      latest = was_due
    }
  }

  latest
}

// Whether the record has again the protection that this lift took away.
pub spec fn State.is_undone_spec(self, lift: Lift) -> Bool {
  (lift.cause is :hold_released(_) and @is_held_spec(lift.current_key()))
    or (lift.cause is :due_earlier(_, was_due)
      and @records.row(lift.current_key()) is some(record)
      and record.due >= was_due)
}

pub fn State.is_undone(self, lift: Lift) -> Bool {
  claim result == @is_undone_spec(lift)

  match lift.cause {
    :hold_released(_) => @is_held(lift.current_key())
    :due_earlier(_, was_due) =>
      @records.get(lift.current_key()) is some(record) and record.due >= was_due
    :added_again(_, _) | :moved_off_hold(_, _) => false
  }
}
