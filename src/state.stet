// The stored data, and the rules that every change to it has to pass.
import time { Date }
import server/saved_state { Tx }
import server/store
import ./clearance { Mirror }
import ./record_ids { RecordId }
import ./roles { Role }

pub type Title = Text where it.size <= 1_000

// A record that's waiting for disposal. `id` is spelled as the team entered it.
pub data Record { id: RecordId, title: Title, due: Date }

pub data RecordIndexes { due: store.Index<Date> }

pub RecordIndexes is store.Indexes<Text, Record> {
  fn add_keys(edit self, _key: Text, record: Record) { @due.add(record.due) }
}

// The stored snapshot names this id. It needn't be one of our records.
pub data Hold {}

// Each table's key is the `record_ids.key` of a record's id.
pub type State {
  pub records: store.Table<Text, Record, store.InMemory, RecordIndexes> = store.Table(),
  pub mirror: Mirror = Mirror {},
  pub holds: store.Table<Text, Hold> = store.Table(),
}

pub State is store.Tables

pub const database = saved_state.Database<State>.new()

pub State is saved_state.Stored {
  keeps_members = true

  fn rules(before: State, after: State, edit tx: Tx) {
    // A new table won't compile until it's listed here. Give it a rule.
    State { records, mirror, holds } = after

    // Holds are looked up by key, so a record under another key would escape its hold.
    under_own_key = records.all_changes(before.records, (key, _, row) => {
      if row is some(record) { key == record_ids.key(record.id) } else { true }
    })

    tx.guard_rule("a record is stored under its own id", under_own_key)

    by_clerk = records.all_changes(before.records, (_, _, _) => tx.role >= Role.clerk.level)
    tx.guard_rule("only a clerk changes records", by_clerk)

    is_newer = match (before.mirror.snapshot, mirror.snapshot) {
      (some(previous), some(next)) => next.taken_at > previous.taken_at
      (_, next) => next is not none
    }

    is_same = mirror.snapshot == before.mirror.snapshot
      and holds.all_changes(before.holds, (_, _, _) => false)

    moves_forward =
      tx.keeps_rule("only a newer snapshot replaces the stored one", is_same or is_newer)
    proved require moves_forward

    // A pull has no caller.
    by_pull = tx.user_id == "" or (is_same and mirror == before.mirror)
    tx.guard_rule("no caller changes the mirror", by_pull)
  }
}
