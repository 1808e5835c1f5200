// The stored snapshot's holds, and the rules on how a pull may change those and the mirror.
part of state

// The stored snapshot has this id. It needn't be one of our records, and it may name several.
pub data Hold {}

// Most keys, such as "hr-7", are their own wording, and the table finds those by itself. Indexing
// them too would make a large snapshot take twice as long to store.
pub data HoldIndexes { wording: store.Index<Text> }

pub HoldIndexes is store.Indexes<Text, Hold> {
  fn add_keys(edit self, key: Text, _hold: Hold) {
    wording = record_ids.wording(key)
    if wording != key { @wording.add(index_key(wording)) }
  }
}

fn hold_rules(before: State, after: State, edit tx: Tx) {
  State { mirror, holds, .. } = after

  is_newer = match (before.mirror.snapshot, mirror.snapshot) {
    (some(previous), some(next)) => next.taken_at > previous.taken_at
    (_, next) => next is not none
  }

  is_same = mirror.snapshot == before.mirror.snapshot
    and holds.all_changes(before.holds, (_, _, _) => false)

  moves_forward =
    tx.keeps_rule("only a newer snapshot replaces the stored one", is_same or is_newer)
  proved require moves_forward

  // A pull has no caller.
  by_pull = tx.user_id == "" or (is_same and mirror == before.mirror)
  kept_by_pull = tx.keeps_rule("no caller changes the mirror", by_pull)
  proved require kept_by_pull

  // The history tells snapshots apart by number, and a verdict relies on `stored_at`.
  is_stamped = is_same
    or (mirror.snapshot is some(next)
      and next.number - 1 == (before.mirror.snapshot?.number else 0)
      and next.stored_at == tx.now)

  kept_stamped = tx.keeps_rule("a new snapshot gets the next number and the time", is_stamped)
  proved require kept_stamped
}

// Whether the stored snapshot names this id.
pub spec fn State.is_held_spec(self, key: Text) -> Bool {
  any hold: Text { @holds.row(hold) is not none and record_ids.names(hold, key) }
}

pub fn State.is_held(self, key: Text) -> Bool {
  claim result == @is_held_spec(key)

  wording = record_ids.wording(key)
  if @holds.has(wording) and record_ids.wording(wording) == wording { return true }
  for hold in @holds.all_with_key(it => it.wording, index_key(wording)) {
    if record_ids.wording(hold.key()) == wording { return true }
  }

  false
}
