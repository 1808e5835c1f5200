// The background task that pulls snapshots, and the route that says how it's going. It's the only
// puller, so a slow answer can't overtake a later one.
import json { Json }
import logging
import settings
import tasks
import web
import server/http
import server/rules
import server/saved_state
import server/verbs { Verbs }
import ./clearance { Pull, Snapshot }
import ./mirroring
import ./roles { Auditor }
import ./state { database }
import ./unsaved_pull { UnsavedPull }
import ./upstream

// Returns the wait between pulls. It's well inside `clearance.max_silence`, or clearances would
// stop between two good pulls.
pub fn configured_interval() -> Duration {
  interval = settings.duration("PULL_EVERY") else 1m
  if not (1s <= interval <= 10m) {
    fail settings.invalid("PULL_EVERY", "it has to be 1s to 10m")
  }

  interval
}

pub fn add_routes(edit router: http.Router<Text>, counsel: web.Client, interval: Duration) {
  router.read("GET /mirror", show)
  router.background(() => keep_pulling(counsel, interval))
}

fn keep_pulling(counsel: web.Client, interval: Duration) {
  loop {
    var pause = interval

    // It's isolated so that running out of memory or time counts as a failure too.
    tasks.isolated(() => pull(counsel)) catch failure {
      if tasks.is_canceled() { return }
      UnsavedPull.set(Clock.now())
      logging.warn("clearances are stopped", [("fault", "not_saved"), ("cause", "{failure}")])

      // A restart would forget that note, so save the stop as soon as the store takes it.
      while not save_stop() and pause >= 1s {
        if tasks.sleep(1s) is not :woke { return }
        pause -= 1s
      }
    }

    if tasks.sleep(pause) is not :woke { return }
  }
}

// Saves a bad pull in place of one that couldn't be saved. Returns false if that fails too.
fn save_stop() -> Bool {
  claim before mirroring.record_pull(_, recorded, _) { recorded is :unusable(:not_saved) }
  claim if result { saved_state.Database.change returned _ }

  database.change(rules.no_caller(), (state, tx) => {
    tx.allow_when_full()
    _ = mirroring.record_pull(edit state, :unusable(:not_saved), tx.now)
  }) catch _ {
    return false
  }

  true
}

// A pull that a shutdown cuts off saves nothing, so the previous snapshot stays in force.
fn pull(counsel: web.Client) {
  // Any other answer is saved, whether it's good or bad, or else this fails.
  claim if succeeds {
    upstream.fetch returned none or saved_state.Database.change returned _
  }

  claim before mirroring.record_pull(_, recorded, _) {
    any upstream.fetch(_) returned fetched { identical(fetched, some(recorded)) }
  }

  claim before UnsavedPull.clear() { saved_state.Database.change returned _ }

  answer = upstream.fetch(counsel) else return
  (fault, new_flags) = database.change(rules.no_caller(), (state, tx) => {
    flags_before = state.flags.size()
    outcome = mirroring.record_pull(edit state, answer, tx.now)
    (outcome, state.flags.size() - flags_before)
  })

  UnsavedPull.clear()
  if fault is some(reason) {
    logging.warn("clearances are stopped", [("fault", "{reason}")])
  }

  if new_flags > 0 {
    logging.warn("destroyed records are under a hold", [("count", "{new_flags}")])
  }
}

data MirrorView {
  is_stopped: Bool,
  snapshot: Snapshot?,
  last_pull: Pull?,
  problem: Text?,
  open_lifts: Int,
}

MirrorView is Json { writes_null = true }

fn show(_: Auditor) -> MirrorView {
  claim before saved_state.Database.state(_) { UnsavedPull.ended_at called }

  unsaved_at = UnsavedPull.ended_at()
  state = database.state()
  mirror = state.mirror.with_unsaved_pull(unsaved_at)
  MirrorView {
    is_stopped: mirror.in_force(Clock.now()) is none,
    snapshot: mirror.snapshot,
    last_pull: mirror.last_pull,
    problem: mirror.last_pull?.fault.map(fault => copy fault.explanation),
    open_lifts: state.lifts.size(),
  }
}
