// The robot's reports, both those that were accepted and those that were refused.
part of state

// A record that has been destroyed, as it was then. `reported_by` is the robot's id as a caller.
// The snapshot is copied here, since the mirror only keeps the newest.
pub data Destruction {
  record: Record,
  reported_at: Moment,
  reported_by: Text,
  cleared_by: Snapshot,
}

pub data DestructionIndexes { reported_at: store.Index<Moment>, wording: store.Index<Text> }

pub DestructionIndexes is store.Indexes<Text, Destruction> {
  fn add_keys(edit self, key: Text, row: Destruction) {
    @reported_at.add(row.reported_at)
    @wording.add(index_key(record_ids.wording(key)))
  }
}

// The robot reported an id that wasn't cleared. It may have destroyed the record all the same. If
// there was no such record, `id` is spelled as the robot sent it.
pub data RefusedReport {
  id: RecordId,
  record: Record?,
  reported_at: Moment,
  reported_by: Text,
  reason: Refusal,
}

pub RefusedReport is store.Row {
  version = 2
  fn upgrade(take old: RefusedReportV1) -> RefusedReport {
    RefusedReport {
      id: old.record.id,
      record: old.record,
      reported_at: old.reported_at,
      reported_by: old.reported_by,
      reason: old.reason,
    }
  }
}

data RefusedReportV1 { record: Record, reported_at: Moment, reported_by: Text, reason: Refusal }
pub RefusedReportV1 is store.Row

// The id's key and the reason's name, so a robot that keeps retrying adds no more rows.
pub type RefusedKey = (Text, Text)

pub data RefusedIndexes { wording: store.Index<Text> }

pub RefusedIndexes is store.Indexes<RefusedKey, RefusedReport> {
  fn add_keys(edit self, row_key: RefusedKey, _row: RefusedReport) {
    (key, _) = row_key
    @wording.add(index_key(record_ids.wording(key)))
  }
}

pub type RefusedReports = store.Table<RefusedKey, RefusedReport, store.InMemory, RefusedIndexes>

fn report_rules(before: State, after: State, edit tx: Tx) {
  State { records, destructions, refused_reports, .. } = after

  was_cleared = destructions.all_changes(before.destructions, (key, _, row) => {
    destruction = row else return true
    (is_held, has_lift) = (before.is_held(key), before.has_lift(key))
    verdict = before.mirror.verdict(destruction.record.due, is_held, has_lift, tx.now)
    before.records.get(key) == some(destruction.record)
      and verdict == :cleared(destruction.cleared_by)
      and destruction.reported_at == tx.now
  })

  kept_was_cleared = tx.keeps_rule("a record was cleared when it was reported", was_cleared)
  proved require kept_was_cleared

  history_is_fixed = destructions.all_old_rows(before.destructions, _ => false)
  kept_history = tx.keeps_rule("a destruction is never changed or dropped", history_is_fixed)
  proved require kept_history

  is_moved = destructions.all_changes(before.destructions, (key, _, _) => not records.has(key))
  stays_destroyed =
    records.all_changes(before.records, (key, _, row) => row is none or not destructions.has(key))
  is_gone = is_moved and stays_destroyed
  tx.guard_rule("a destroyed record isn't waiting too", is_gone)

  // A refused report counts too, since auditors take it that the record may be gone.
  is_robot = roles.is_robot(tx.user_id)
  by_robot = destructions.all_changes(before.destructions, (_, _, row) => {
    is_robot and row?.reported_by == tx.user_id
  })
    and refused_reports.all_changes(before.refused_reports, (_, _, row) => {
      row is none or (is_robot and row?.reported_by == tx.user_id)
    })

  kept_by_robot = tx.keeps_rule("only the robot reports, and in its own name", by_robot)
  proved require kept_by_robot

  refusals_stay = refused_reports.all_old_rows(before.refused_reports, _ => false)
  kept_refusals = tx.keeps_rule("a refused report is never changed or dropped", refusals_stay)
  proved require kept_refusals

  if not tx.skips_proof {
    proved require if before.is_valid() { is_gone }
  }
}

spec fn State.are_reports_in_place(self) -> Bool {
  every key: Text {
    if @destructions.row(key) is some(destruction) { key == record_ids.key(destruction.record.id) }
  }
    and every key: Text, reason: Text {
      if @refused_reports.row((key, reason)) is some(report) { key == record_ids.key(report.id) }
    }
}

// No record was cleared by a snapshot that's still to come. If it was flagged after it had been
// accepted, that was by a later snapshot than the one that cleared it.
pub spec fn State.is_history_in_order(self) -> Bool {
  every key: Text {
    if @destructions.row(key) is some(destruction) {
      @mirror.snapshot is some(newest)
        and destruction.cleared_by.number <= newest.number
        and destruction.cleared_by.taken_at <= newest.taken_at
        and if @flags.row(key) is some(flag) and flag.refused is none {
          flag.named_by.number > destruction.cleared_by.number
            and flag.named_by.taken_at > destruction.cleared_by.taken_at
        }
    }
  }
}

// Whether the robot has reported this very id, and that was accepted, or refused and kept.
pub spec fn State.is_reported_spec(self, key: Text) -> Bool {
  require key.size <= Size.max_items()

  @destructions.row(key) is not none
    or any reason: Text { @refused_reports.row((key, reason)) is not none }
}

fn State.is_reported(self, key: Text) -> Bool {
  claim result == @is_reported_spec(key)

  @destructions.has(key) or earliest_refusal(@refused_reports, key) is not none
}

// Whether the robot has reported this id, or any earlier one of its record.
pub spec fn State.may_be_gone(self, key: Text) -> Bool {
  require key.size <= Size.max_items()

  @is_reported_spec(key) or any earlier_key: Text, reason: Text {
    @earlier_ids.row((key, earlier_key)) is not none
      and @refused_reports.row((earlier_key, reason)) is not none
  }
}

// Returns the keys of the reported ids that a hold on this id names. One may come several times.
pub fn State.reported_named_by(self, hold: Text) -> List<Text> {
  claim every key in result { @is_reported_spec(key) and record_ids.names(hold, key) }
  claim every key: Text {
    if @is_reported_spec(key) and record_ids.names(hold, key) { result.has(key) }
  }

  wording = record_ids.wording(hold)
  start = index_key(wording)
  accepted = @destructions.all_with_key(it => it.wording, start).keys()
  refused = @refused_reports.all_with_key(it => it.wording, start).keys()
  prove every key in accepted { @is_reported_spec(key) }
  prove every (key, reason) in refused { @refused_reports.row((key, reason)) is not none }
  prove every (key, _) in refused { @is_reported_spec(key) }
  prove every key: Text {
    if @destructions.row(key) is not none and record_ids.names(hold, key) { accepted.has(key) }
  }

  prove every key: Text, reason: Text {
    if @refused_reports.row((key, reason)) is not none and record_ids.names(hold, key) {
      refused.has((key, reason))
    }
  }

  found = accepted + refused.map(((key, _)) => key)
  prove every key in found { @is_reported_spec(key) }
  prove every key: Text {
    if @is_reported_spec(key) and record_ids.names(hold, key) { found.has(key) }
  }

  found.filter(key => record_ids.wording(key) == wording)
}

// Returns this id's earliest refused report.
pub fn earliest_refusal(reports: RefusedReports, key: Text) -> RefusedReport? {
  claim if result is some(first) {
    any reason: Text { reports.row((key, reason)) == some(first) }
  }

  claim every reason: Text {
    if reports.row((key, reason)) is some(report) {
      result is some(first) and first.reported_at <= report.reported_at
    }
  }

  rows = reports.all().under(key).to_list()
  ((found_key, found_reason), first) = try rows.min_by(((_, report)) => report.reported_at)
  prove found_key == key
  prove reports.row((key, found_reason)) == some(first)
  first
}

// Whether `id` is this key, or that of an earlier id of its record.
spec fn State.has_had(self, key: Text, id: Text) -> Bool {
  require key.size <= Size.max_items(), id.size <= Size.max_items()

  id == key or @earlier_ids.row((key, id)) is not none
}

spec fn State.is_first_refusal(self, key: Text, first: RefusedReport) -> Bool {
  require key.size <= Size.max_items()

  (any id: Text, reason: Text {
    @has_had(key, id) and @refused_reports.row((id, reason)) == some(first)
  })
    and every id: Text, reason: Text {
      if @has_had(key, id) and @refused_reports.row((id, reason)) is some(report) {
        first.reported_at <= report.reported_at
      }
    }
}

// Returns the earliest refused report of this id, or of any earlier one of its record.
pub fn State.first_refusal(self, key: Text) -> RefusedReport? {
  claim if result is some(first) { @is_first_refusal(key, first) }
  claim if result is none {
    every id: Text, reason: Text {
      not @has_had(key, id) or @refused_reports.row((id, reason)) is none
    }
  }

  var keys: List<Text> = [key]
  keys.append(@earlier_keys(key))
  reports = keys.filter_map(it => earliest_refusal(@refused_reports, it))
  reports.min_by(report => report.reported_at)
}
