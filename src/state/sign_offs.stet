// The lifts that admins have signed off.
part of state

// An admin has agreed to this lift, which is then no longer open. `position` counts the sign-offs
// before it, since the clock may be set back between two.
pub data SignOff { lift: Lift, by: Person, at: Moment, note: Text, position: Int }

pub data SignOffIndexes { in_order: store.Index<(Text, Int)> }

pub SignOffIndexes is store.Indexes<Int, SignOff> {
  fn add_keys(edit self, _number: Int, row: SignOff) {
    @in_order.add((row.lift.current_key(), row.position))
  }
}

// The number of the latest sign-off that a record had when it was corrected to this id.
pub data BroughtSignOff { number: Int }

fn sign_off_rules(before: State, after: State, edit tx: Tx) {
  State { records, lifts, sign_offs, brought_sign_offs, .. } = after

  sign_offs_stay = sign_offs.all_old_rows(before.sign_offs, _ => false)
  kept_sign_offs = tx.keeps_rule("a sign-off is never changed or dropped", sign_offs_stay)
  proved require kept_sign_offs

  was_open = sign_offs.all_changes(before.sign_offs, (number, _, row) => {
    sign_off = row else return true
    before.lifts.get(number) == some(sign_off.lift)
      and not lifts.has(number)
      and sign_off.at == tx.now
  })

  kept_was_open = tx.keeps_rule("a sign-off ends a lift that was open then", was_open)
  proved require kept_was_open

  by_other_admin = sign_offs.all_changes(before.sign_offs, (_, _, row) => {
    sign_off = row else return true
    tx.role >= Role.admin.level
      and sign_off.by.id == tx.user_id
      and sign_off.lift.made_by() != some(tx.user_id)
  })

  kept_by_other_admin =
    tx.keeps_rule("only an admin who didn't make a change signs it", by_other_admin)
  proved require kept_by_other_admin

  // So a destroyed record's row in the history never gets another.
  came_with_record = brought_sign_offs.all_changes(before.brought_sign_offs, (key, _, row) => {
    row is not none and records.has(key) and not before.records.has(key)
  })

  kept_came_with_record =
    tx.keeps_rule("a sign-off only comes to an id with its record", came_with_record)
  proved require kept_came_with_record
}

// Returns the latest sign-off of the record with this key, under any id, and its number.
pub fn State.latest_sign_off(self, key: Text) -> (Int, SignOff)? {
  var found = @sign_offs.all_by(it => it.in_order).under(key).reversed().limit(1).to_list()
  if @brought_sign_offs.get(key) is some(BroughtSignOff { number }) {
    found.push((number, @sign_offs.get(number) else panic("a sign-off is never dropped")))
  }

  found.max_by(((_, sign_off)) => sign_off.position)
}
