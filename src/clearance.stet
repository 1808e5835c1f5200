// The decision on whether a record may be destroyed. It's a pure function of what's stored and the
// time.
import json { Json }
import time { Date }

// How long a good pull vouches for the snapshot. It runs out if the service itself has been down,
// or its pulls have stalled, so that no failure was recorded.
pub const max_silence = 15m

// What identifies a stored snapshot. They're numbered from 1, in the order that they were stored.
pub data Snapshot is Json { number: Int, taken_at: Moment, stored_at: Moment, hold_count: Int }

// Why a pull gave no snapshot to rely on.
pub table Fault | explanation: Str {
  upstream_down | "counsel's system didn't answer with a snapshot"
  garbage       | "the answer wasn't a snapshot"
  incomplete    | "the snapshot was incomplete"
  too_large     | "the answer was too large to read"
  from_future   | "the snapshot is dated in the future"
  older         | "the snapshot is older than the stored one"
  contradictory | "the snapshot has the stored one's date, and other holds"
  not_saved     | "the pull couldn't be saved"
}

pub Fault is Json

// The last pull that ended. It went well if it has no fault.
pub data Pull is Json { ended_at: Moment, fault: Fault? = none }

// What we know of counsel's system, apart from the holds themselves.
pub data Mirror { snapshot: Snapshot? = none, last_pull: Pull? = none }

// Returns the mirror as it would be if it knew of a pull that couldn't be saved, when there is one.
pub fn Mirror.with_unsaved_pull(self, unsaved_at: Moment?) -> Mirror {
  ended_at = unsaved_at else return self
  Mirror { snapshot: @snapshot, last_pull: Pull { ended_at, fault: :not_saved } }
}

// Returns the stored snapshot, or none while clearances are stopped.
pub fn Mirror.in_force(self, now: Moment) -> Snapshot? {
  claim result == if @is_vouched_for(now) { @snapshot } else { none }

  pull = try @last_pull
  if pull.fault is not none { return none }

  // If the clock has been set back, there's no telling how old the pull is.
  if now < pull.ended_at or now - pull.ended_at > max_silence { return none }
  @snapshot
}

pub spec fn Mirror.is_vouched_for(self, now: Moment) -> Bool {
  @last_pull is some(pull) and pull.fault is none and 0s <= now - pull.ended_at <= 15m
}

// Why a record isn't cleared.
pub type Refusal =
  | on_hold
  | not_due            // Its due date hasn't ended.
  | stopped            // No snapshot is in force.
  | awaiting_snapshot  // None has been taken since its due date.
  | unknown            // There's no such record.
  | awaiting_sign_off  // It would be cleared, but it has an open lift.

pub Refusal is Json

pub type Verdict = cleared(by: Snapshot) | refused(Refusal)

// `is_held` says whether the stored snapshot names the record, and `has_lift` whether a lift is
// open on it.
pub fn Mirror.verdict(self, due: Date, is_held: Bool, has_lift: Bool, now: Moment) -> Verdict {
  claim (result is :cleared(_)) == (@clears(due, is_held, now) and not has_lift)
  claim (result is :refused(:awaiting_sign_off)) == (@clears(due, is_held, now) and has_lift)
  claim if result is :cleared(by) { @snapshot == some(by) }

  // The harms. Whatever date a snapshot gives itself, no record goes while its due date lasts. And
  // none goes while it's held, or after a pull has failed.
  claim if result is :cleared(_) { now - due.start_of_day() >= 24h }
  claim if is_held or @last_pull?.fault is not none { result is :refused(_) }

  if is_held { return :refused(:on_hold) }
  if not has_ended(due, now) { return :refused(:not_due) }
  snapshot = @in_force(now) else return :refused(:stopped)

  // Counsel's clock may be a little ahead, but a snapshot can't have been taken after we stored it.
  taken_at = min(snapshot.taken_at, snapshot.stored_at)
  if not has_ended(due, taken_at) { return :refused(:awaiting_snapshot) }
  if has_lift { return :refused(:awaiting_sign_off) }
  :cleared(snapshot)
}

fn has_ended(day: Date, at: Moment) -> Bool { at >= day.start_of_day() + 24h }

// The rule in the spec's words, for claims. The code mustn't share it.
pub spec fn Mirror.clears(self, due: Date, is_held: Bool, now: Moment) -> Bool {
  @snapshot is some(snapshot)
    and day_number(snapshot.taken_at) > due.day_number()
    and day_number(snapshot.stored_at) > due.day_number()
    and not is_held
    and day_number(now) > due.day_number()
    and @is_vouched_for(now)
}

// The day in UTC, counting from 1970-01-01.
spec fn day_number(moment: Moment) -> Int { moment.ms().floor_div(86_400_000) }
