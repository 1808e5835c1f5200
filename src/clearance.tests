fn at(text: Str) -> Moment { time.parse(text) else panic("not a time") }

// Decides on a record that's due on 2027-02-28 and isn't held, just after a good pull.
fn decide(taken_at: Str, now: Str) -> Verdict {
  mirror = Mirror {
    snapshot: Snapshot { number: 1, taken_at: at(taken_at), stored_at: at(now), hold_count: 0 },
    last_pull: Pull { ended_at: at(now) },
  }

  mirror.verdict(due, false, false, at(now))
}

const due = Date { year: 2027, month: 2, day: 28 }
const noon = "2027-03-01T12:00:00Z"

test "a snapshot clears a record from the first moment after its due date, in UTC" {
  expect decide("2027-03-01T00:00:00Z", noon) is :cleared(_)
  expect decide("2027-02-28T19:00:00-05:00", noon) is :cleared(_)
  for too_early in [
    "2027-02-28T23:59:59.999999Z", "2027-02-28T00:00:00Z", "2027-03-01T00:30:00+01:00",
  ] {
    expect decide(too_early, noon) == :refused(:awaiting_snapshot)
  }
}

test "a snapshot whose clock is ahead doesn't clear a record on its due date" {
  expect decide("2027-03-01T00:01:00Z", "2027-02-28T23:59:00Z") == :refused(:not_due)
}

test "a snapshot that was stored on a record's due date doesn't clear it after midnight" {
  stored_at = at("2027-02-28T23:59:00Z")
  mirror = Mirror {
    snapshot: Snapshot { number: 1, taken_at: stored_at + 2m, stored_at, hold_count: 0 },
    last_pull: Pull { ended_at: stored_at },
  }

  expect mirror.verdict(due, false, false, stored_at + 3m) == :refused(:awaiting_snapshot)
}

const snapshot = Snapshot { number: 1, taken_at: at(noon), stored_at: at(noon), hold_count: 1 }
const fresh = Mirror { snapshot, last_pull: Pull { ended_at: at(noon) } }

test "a hold, or a date far ahead, keeps a record" {
  expect fresh.verdict(due, true, false, at(noon)) == :refused(:on_hold)
  expect fresh.verdict(Date { year: 9999, month: 12, day: 31 }, false, false, at(noon))
    == :refused(:not_due)
  expect fresh.verdict(Date { year: 0, month: 1, day: 1 }, false, false, at(noon))
    == :cleared(snapshot)
}

test "nothing is cleared before the first pull, or after any fault" {
  expect Mirror {}.verdict(due, false, false, at(noon)) == :refused(:stopped)
  failed = Mirror { snapshot, last_pull: Pull { ended_at: at(noon), fault: each(Fault.all) } }
  expect failed.verdict(due, false, false, at(noon)) == :refused(:stopped)
}

test "a good pull lasts 15 minutes, unless the clock is set back" {
  expect fresh.verdict(due, false, false, at(noon) + 15m) == :cleared(snapshot)
  expect fresh.verdict(due, false, false, at(noon) + 15m + 1ms) == :refused(:stopped)
  expect fresh.verdict(due, false, false, at(noon) - 1ms) == :refused(:stopped)
}

test "an open lift keeps a record, but every other reason comes first" {
  expect fresh.verdict(due, false, true, at(noon)) == :refused(:awaiting_sign_off)
  expect fresh.verdict(due, true, true, at(noon)) == :refused(:on_hold)
  expect fresh.verdict(Date { year: 2027, month: 3, day: 1 }, false, true, at(noon))
    == :refused(:not_due)
  expect fresh.verdict(due, false, true, at(noon) + 16m) == :refused(:stopped)

  early = Mirror { ..fresh, snapshot: Snapshot { ..snapshot, taken_at: at(noon) - 24h } }
  expect early.verdict(due, false, true, at(noon)) == :refused(:awaiting_snapshot)
}
