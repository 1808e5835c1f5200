// The records that are waiting for disposal, and the ids that have been removed.
part of state

pub type Title = Text where it.size <= 1_000

// A record that's waiting for disposal. `id` is spelled as the team entered it.
pub data Record { id: RecordId, title: Title, due: Date }

// `due_from` is the start of the due date, since a proof knows the order of times but not of dates.
// `wording` leaves out a key that's its own wording, as the holds' index does.
pub data RecordIndexes { due_from: store.Index<Moment>, wording: store.Index<Text> }

pub RecordIndexes is store.Indexes<Text, Record> {
  fn add_keys(edit self, key: Text, record: Record) {
    @due_from.add(record.due.start_of_day())
    wording = record_ids.wording(key)
    if wording != key { @wording.add(index_key(wording)) }
  }
}

// A record with this id has been removed, or corrected to another. `due` is that of the last one.
// After a correction it's the `latest_due`, since a lift that goes with the record may be undone
// there.
pub data Removal { due: Date }

fn record_rules(before: State, after: State, edit tx: Tx) {
  State { records, destructions, removals, .. } = after

  // Holds are looked up by key, so a record under another key would escape its hold.
  under_own_key = records.all_changes(before.records, (key, _, row) => {
    if row is some(record) { key == record_ids.key(record.id) } else { true }
  })

  tx.guard_rule("a record is stored under its own id", under_own_key)

  by_clerk = records.all_changes(before.records, (key, _, _) => {
    tx.role >= Role.clerk.level or destructions.has(key)
  })

  tx.guard_rule("only a clerk changes records", by_clerk)

  is_remembered = records.all_changes(before.records, (key, old_row, row) => {
    previous = old_row else return true
    if row is not none or destructions.has(key) { return true }
    has_new_id = after.any_new_id(before, key, (_, _) => true)
    due = if has_new_id { before.latest_due(key, previous.due) } else { previous.due }
    removals.get(key)?.due == some(due)
  })
    and removals.all_changes(before.removals, (key, _, row) => {
      row is not none and before.records.has(key) and not records.has(key)
    })

  kept_remembered = tx.keeps_rule("an id's last removal is remembered", is_remembered)
  proved require kept_remembered

  if not tx.skips_proof {
    proved require if before.is_valid() { under_own_key }
  }
}

// The rules only see rows come and go. So if a change takes the record with this key away, they
// take each record that it adds to be that one under a new id. `test` is given its key and its row.
fn State.all_new_ids(self, before: State, key: Text, test: fn(Text, Record) -> Bool) -> Bool {
  if @records.has(key) or not before.records.has(key) { return true }
  @records.all_changes(before.records, (new_key, old_row, row) => {
    record = row else return true
    old_row is not none or test(new_key, record)
  })
}

fn State.any_new_id(self, before: State, key: Text, test: fn(Text, Record) -> Bool) -> Bool {
  not @all_new_ids(before, key, (new_key, record) => not test(new_key, record))
}

spec fn State.are_records_in_place(self) -> Bool {
  every key: Text {
    if @records.row(key) is some(record) {
      key == record_ids.key(record.id) and @destructions.row(key) is none
    }
  }
}

// Returns the keys of the waiting records that a hold on this id names.
pub fn State.waiting_named_by(self, hold: Text) -> List<Text> {
  claim every key in result {
    @records.row(key) is not none and record_ids.names(hold, key)
  }

  claim every key: Text {
    if @records.row(key) is not none and record_ids.names(hold, key) { result.has(key) }
  }

  wording = record_ids.wording(hold)
  var found = @records.all_with_key(it => it.wording, index_key(wording)).keys()
  if @records.has(wording) { found.push(wording) }
  prove every key in found { @records.row(key) is not none }
  prove every key: Text {
    if @records.row(key) is not none and record_ids.names(hold, key) { found.has(key) }
  }

  found.filter(key => record_ids.wording(key) == wording)
}

pub fn State.check_free(self, key: Text) {
  if @records.has(key) or @destructions.has(key) {
    fail error.conflict("That id is in use.", code: "id_taken")
  }
}

// The id is remembered, since the next record to have it needs a sign-off.
pub fn State.vacate(edit self, key: Text, due: Date) {
  @records.remove(key)
  @removals.put(key, Removal { due })
}
