// The flags on what the robot reported and counsel holds.
//
// A record *deserves* a flag once it's both reported and held, by any of the ids that it has had.
// A flag is *owed* if it's deserved and hasn't been raised. That none is owed is said in two ways,
// and neither makes the other needless:
// - `owes_no_flag_by_any_id` is the whole promise. It's part of `is_valid`, so each change is only
//   proved to keep it true. Data from an earlier build may not meet it in the first place.
// - `owes_no_flag_by_own_id` leaves earlier ids out, and needs nothing of the data before. So
//   `record_pull` proves that a newer snapshot makes it true of any data. A rule also checks each
//   id that a change touches, by `owes_flag_by_own_id`.
part of state

// An id that the robot reported turned out to be held. `named_by` is the first snapshot that said
// so. `refused` is the earliest refused report, by any id that the record has had, unless one had
// been accepted by then.
pub data Flag {
  named_by: Snapshot,
  refused: RefusedReport? = none,
  id: RecordId? = none,  // a waiting record's own, if that report or the hold has an earlier one
  was_id: RecordId? = none,  // the earlier id that's held, if its own isn't
}

fn flag_rules(before: State, after: State, edit tx: Tx) {
  State { mirror, holds, destructions, flags, refused_reports, .. } = after

  // An id can come to be both held and reported by a change to any of these tables.
  is_flagged = holds.all_changes(before.holds, (hold, _, row) => {
    row is none or after.reported_named_by(hold).all(key => flags.has(key))
  })
    and destructions.all_changes(
      before.destructions,
      (key, _, _) => not after.owes_flag_by_own_id(key),
    )
    and refused_reports.all_changes(before.refused_reports, ((key, _), _, _) => {
      not after.owes_flag_by_own_id(key)
    })

  kept_flagged = tx.keeps_rule("a reported id that's held is flagged", is_flagged)
  proved require kept_flagged

  flags_stay = flags.all_old_rows(before.flags, _ => false)
  kept_flags = tx.keeps_rule("a flag is never changed or dropped", flags_stay)
  proved require kept_flags

  has_cause = flags.all_changes(before.flags, (key, _, _) => after.deserves_flag(key))
  kept_has_cause =
    tx.keeps_rule("only what's reported and held, by any of its ids, is flagged", has_cause)
  proved require kept_has_cause

  shows_report = flags.all_changes(before.flags, (key, _, flag) => {
    flag?.refused == if destructions.has(key) { none } else { after.first_refusal(key) }
  })

  kept_shows_report =
    tx.keeps_rule("a new flag shows the accepted report, or else the earliest", shows_report)
  proved require kept_shows_report

  // A flag is raised as soon as it's owed, and never changes. So this makes it the first.
  names_current = flags.all_changes(before.flags, (_, _, flag) => flag?.named_by == mirror.snapshot)
  kept_names_current = tx.keeps_rule("a new flag names the snapshot that's stored", names_current)
  proved require kept_names_current

  if not tx.skips_proof {
    proved require if before.is_valid() { hides_nothing_by_new_id(before, after) }
  }
}

// A new id takes away neither of the two things that get a record flagged.
spec fn hides_nothing_by_new_id(before: State, after: State) -> Bool {
  every key: Text, new_key: Text {
    if before.records.row(key) is not none
        and after.records.row(key) is none
        and before.records.row(new_key) is none
        and after.records.row(new_key) is not none {
      (after.may_be_gone(new_key) or not before.may_be_gone(key))
        and (after.is_wanted(new_key) or not before.is_wanted(key))
    }
  }
}

spec fn State.has_report_for_each_flag(self) -> Bool {
  every key: Text {
    if @flags.row(key) is some(flag) {
      @destructions.row(key) is not none or flag.refused is not none
    }
  }
}

// Whatever deserves a flag has one.
pub spec fn State.owes_no_flag_by_any_id(self) -> Bool {
  every key: Text {
    if @deserves_flag_spec(key) { @flags.row(key) is not none }
  }
}

// Whatever the robot reported, accepted or refused, is flagged if the stored snapshot names it.
pub spec fn State.owes_no_flag_by_own_id(self) -> Bool {
  every key: Text {
    if @is_reported_spec(key) and @is_held_spec(key) { @flags.row(key) is not none }
  }
}

fn State.owes_flag_by_own_id(self, key: Text) -> Bool {
  @is_held(key) and @is_reported(key) and not @flags.has(key)
}

// Whether counsel wants the record kept, as far as we know.
pub spec fn State.is_wanted(self, key: Text) -> Bool {
  require key.size <= Size.max_items()

  @is_held_spec(key) or any earlier_key: Text { @is_unsigned(key, earlier_key) }
}

pub spec fn State.deserves_flag_spec(self, key: Text) -> Bool {
  require key.size <= Size.max_items()

  @may_be_gone(key) and @is_wanted(key)
}

pub fn State.deserves_flag(self, key: Text) -> Bool {
  claim result == @deserves_flag_spec(key)

  (@destructions.has(key) or @first_refusal(key) is not none)
    and (@is_held(key) or @latest_unsigned(key) is not none)
}

// Whether the id has the flag that it would be given now.
pub spec fn State.has_new_flag(self, key: Text) -> Bool {
  require key.size <= Size.max_items()

  @flags.row(key) is some(flag)
    and some(flag.named_by) == @mirror.snapshot
    and (flag.refused is none) == (@destructions.row(key) is not none)
    and if flag.refused is not none { flag.refused == @first_refusal(key) }
}
