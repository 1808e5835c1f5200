// A record keeps the ids that it was corrected from, since counsel may still know it by one. Each
// time that a hold comes to one of them, the record waits for a sign-off.
import ./lifts
import ./record_ids { RecordId }
import ./state { EarlierId, EarlierKey, Person, Record, State }

// Call this once a record has been moved from `old_key` to `key`.
pub fn note_new_id(
  edit state: State,
  old_key: Text,
  old_id: RecordId,
  key: Text,
  record: Record,
  by: Person,
  at: Moment,
) {
  var lift: Int? = none
  if state.is_held(old_key) and not record_ids.have_same_words(old_key, key) {
    lifts.open(edit state, key, record, :moved_off_hold(by, old_id), at)
    lift = state.last_lift
  }

  carry(edit state, old_key, key, lift)
  state.earlier_ids.put((key, old_key), EarlierId { id: old_id, by, age: 0, lift })
  forget(edit state, old_key)
}

// One hold names all the ids that have the old one's words, so `lift` stands for those too.
fn carry(edit state: State, old_key: Text, key: Text, lift: Int?) {
  for was in state.earlier_keys(old_key) {
    var earlier = state.earlier_ids.get((old_key, was)) else panic("it was just listed")
    earlier.age += 1
    if record_ids.have_same_words(was, old_key) { earlier.lift = lift }
    state.earlier_ids.put((key, was), earlier)
  }
}

// Call this once no record has this key.
pub fn forget(edit state: State, key: Text) {
  for was in state.earlier_keys(key) { state.earlier_ids.remove((key, was)) }
}

// Returns the earlier ids that a hold which isn't stored yet names, or whose records it names.
pub fn touched_by(state: State, holds: Set<Text>) -> List<EarlierKey> {
  var found = Set<EarlierKey>()
  for hold in holds {
    if not state.holds.has(hold) { found.extend(state.earlier_named_by(hold)) }
  }

  found.keys()
}

// Call this once a newer snapshot has been stored. The one before named none of `unheld`.
pub fn note_holds(edit state: State, unheld: [EarlierKey], at: Moment) {
  for (key, was) in unheld {
    if not state.is_held(was) { continue }
    var earlier = state.earlier_ids.get((key, was)) else panic("a pull drops no earlier id")
    earlier.lift = none
    if state.records.get(key) is some(record) and not record_ids.have_same_words(was, key) {
      lifts.open(edit state, key, record, :moved_off_hold(earlier.by, earlier.id), at)
      earlier.lift = state.last_lift
    }

    state.earlier_ids.put((key, was), earlier)
  }
}
