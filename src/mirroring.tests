import json

const now = Moment.from_seconds(1_800_000_000)

// A snapshot that was taken this long before `now`.
fn whole(age: Duration, holds: List<Text>) -> Answer {
  document =
    json.object().put("taken_at", "{now - age}").put("count", holds.size).put("holds", holds)
  upstream.parse(document.finish())
}

fn first_state() -> State {
  var state = State {}
  expect record_pull(edit state, whole(1h, ["a", "b"]), now) is none
  state
}

test "a newer snapshot replaces the holds" {
  var state = first_state()
  expect record_pull(edit state, whole(1m, ["c", "b"]), now) is none
  expect state.holds.all().keys() == ["b", "c"]
  expect state.mirror.in_force(now)
    == Snapshot { number: 2, taken_at: now - 1m, stored_at: now, hold_count: 2 }
}

test "a bad pull keeps the snapshot and stops clearances, until that snapshot comes again" {
  cases: List<(Answer, Fault)> = [
    (whole(1h + 1ms, []), :older),
    (whole(1h, ["a"]), :contradictory),
    (whole(1h, ["a", "c"]), :contradictory),
    (whole(1h, ["a", "b", "c"]), :contradictory),
    (whole(-5m - 1ms, []), :from_future),
    (:unusable(:incomplete), :incomplete),
  ]

  for (answer, fault) in cases {
    var state = first_state()
    expect record_pull(edit state, answer, now) == fault
    expect state.holds.all().keys() == ["a", "b"] and state.mirror.in_force(now) is none

    expect record_pull(edit state, whole(1h, ["b", "a"]), now + 1m) is none
    expect state.mirror.in_force(now + 1m) == first_state().mirror.snapshot
  }
}

test "counsel's clock may be five minutes ahead" {
  var state = State {}
  expect record_pull(edit state, whole(-5m, []), now) is none
}
