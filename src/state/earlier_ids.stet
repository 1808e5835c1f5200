// The ids that records were corrected from, and the holds on those.
part of state

// An id that a record was corrected from. `by` was the last to do that, and `age` counts the ids
// that it has left since. `lift` opened when a hold last came to the id, so signing that signs the
// hold off for this record.
pub data EarlierId { id: RecordId, by: Person, age: Int, lift: Int? }

// The keys of the record's present id and of the earlier one.
pub type EarlierKey = (Text, Text)

// `wording` has the words of both ids.
pub data EarlierIndexes { earlier_key: store.Index<Text>, wording: store.Index<Text> }

pub EarlierIndexes is store.Indexes<EarlierKey, EarlierId> {
  fn add_keys(edit self, row_key: EarlierKey, _row: EarlierId) {
    (key, earlier_key) = row_key
    @earlier_key.add(earlier_key)
    @wording.add(index_key(record_ids.wording(key)))
    @wording.add(index_key(record_ids.wording(earlier_key)))
  }
}

pub type EarlierIds = store.Table<EarlierKey, EarlierId, store.InMemory, EarlierIndexes>

fn earlier_id_rules(before: State, after: State, edit tx: Tx) {
  State { records, destructions, earlier_ids, .. } = after

  keeps_earlier = records.all_changes(before.records, (key, old_row, _) => {
    previous = old_row else return true
    after.all_new_ids(before, key, (new_key, _) => {
      earlier_ids.get((new_key, key)) is some(latest)
        and latest.id == previous.id
        and latest.by.id == tx.user_id
        and before.earlier_keys(key).all(older => earlier_ids.has((new_key, older)))
    })
  })
    and earlier_ids.all_changes(before.earlier_ids, ((key, _), _, row) => {
      (row is not none) == (records.has(key) or destructions.has(key))
    })

  tx.guard_rule("a record keeps each id that it has had", keeps_earlier)

  if not tx.skips_proof {
    proved require if before.is_valid() { keeps_earlier }
    proved require misses_no_hold_on_earlier_id(before, after)
  }
}

// When a hold comes to a waiting record's earlier id, no old sign-off will do. A lift opens, as the
// change of whoever corrected the record from that id.
spec fn misses_no_hold_on_earlier_id(before: State, after: State) -> Bool {
  every key: Text, earlier_key: Text {
    if after.earlier_ids.row((key, earlier_key)) is some(earlier)
        and after.records.row(key) is not none
        and after.is_held_spec(earlier_key)
        and not before.is_held_spec(earlier_key)
        and not record_ids.names(earlier_key, key) {
      earlier.lift is some(number)
        and number > before.last_lift
        and after.lifts.row(number) is some(lift)
        and lift.key == key
        and lift.cause == :moved_off_hold(earlier.by, earlier.id)
    }
  }
}

pub spec fn State.are_earlier_ids_owned(self) -> Bool {
  every key: Text, earlier_key: Text {
    if @earlier_ids.row((key, earlier_key)) is some(earlier) {
      earlier_key == record_ids.key(earlier.id)
        and (@records.row(key) is not none or @destructions.row(key) is not none)
    }
  }
}

// A hold on a waiting record's earlier id has a lift, which is open on that record or signed.
pub spec fn State.owes_no_lift(self) -> Bool {
  every key: Text, earlier_key: Text {
    if @earlier_ids.row((key, earlier_key)) is some(earlier)
        and @records.row(key) is not none
        and @is_held_spec(earlier_key)
        and not record_ids.names(earlier_key, key) {
      @has_lift_for(earlier, key, earlier_key)
    }
  }
}

pub spec fn State.has_lift_for(self, earlier: EarlierId, key: Text, earlier_key: Text) -> Bool {
  earlier.lift is some(number)
    and ((@lifts.row(number) is some(lift)
        and lift.is_move_off(earlier_key)
        and lift.current_key() == key)
      or (@sign_offs.row(number) is some(sign_off) and sign_off.lift.is_move_off(earlier_key)))
}

// Returns the keys of the ids that the record with this key was corrected from.
pub fn State.earlier_keys(self, key: Text) -> List<Text> {
  claim every earlier_key: Text {
    result.has(earlier_key) == (@earlier_ids.row((key, earlier_key)) is not none)
  }

  @earlier_ids.all().under(key).keys().map(((_, earlier_key)) => earlier_key)
}

// Returns the present keys of the records that were corrected from this id.
pub fn State.corrected_from(self, earlier_key: Text) -> List<Text> {
  claim every key: Text {
    result.has(key) == (@earlier_ids.row((key, earlier_key)) is not none)
  }

  @earlier_ids.all_with_key(it => it.earlier_key, earlier_key).keys().map(((key, _)) => key)
}

// Returns the earlier ids that a hold on this id names, and those of the records that it names.
pub fn State.earlier_named_by(self, hold: Text) -> List<EarlierKey> {
  claim every key: Text, earlier_key: Text {
    result.has((key, earlier_key))
      == (@earlier_ids.row((key, earlier_key)) is not none
        and (record_ids.names(hold, key) or record_ids.names(hold, earlier_key)))
  }

  wording = record_ids.wording(hold)
  found = @earlier_ids.all_with_key(it => it.wording, index_key(wording)).keys()
  found.filter(((key, earlier_key)) => {
    record_ids.wording(key) == wording or record_ids.wording(earlier_key) == wording
  })
}

// Whether the stored snapshot names this earlier id, by a hold that isn't signed off for the
// record.
pub spec fn State.is_unsigned(self, key: Text, earlier_key: Text) -> Bool {
  require key.size <= Size.max_items(), earlier_key.size <= Size.max_items()

  @earlier_ids.row((key, earlier_key)) is some(earlier)
    and @is_held_spec(earlier_key)
    and not (earlier.lift is some(number) and @sign_offs.row(number) is not none)
}

// Returns the record's latest earlier id that has a hold which hasn't been signed off for it.
pub fn State.latest_unsigned(self, key: Text) -> EarlierId? {
  claim if result is some(latest) {
    any earlier_key: Text {
      @is_unsigned(key, earlier_key) and @earlier_ids.row((key, earlier_key)) == some(latest)
    }
  }

  claim if result is none {
    every earlier_key: Text { not @is_unsigned(key, earlier_key) }
  }

  unsigned = @earlier_keys(key).filter_map(earlier_key => {
    earlier = try @earlier_ids.get((key, earlier_key))
    is_signed = earlier.lift is some(number) and @sign_offs.has(number)
    if @is_held(earlier_key) and not is_signed { earlier } else { none }
  })

  unsigned.min_by(earlier => earlier.age)
}
