// Compares the server with a plain model over generated histories. The model is written from the
// spec's words, and calls nothing of the server's. It counts days and times from 2027-03-01.
import json
import time { Date }
import server/scenarios {
  Behavior, Peers, Reply, TestClient, checkpoint, move_clock, power_loss, send_sigterm,
  set_disk_fault, set_peer, set_peer_behavior, start, wait,
}
import ./scenes {
  Counsel, Stop, admin, cleared, hire, history, new_robot, post_record, send_report, sign,
  stop_server, with_server,
}

with scenarios, Peers = Counsel {}

// Counsel spells each name in a way that has the same words.
table Name | words: Text | as_held: Text {
  a        | "a"         | "A"
  a_       | "a"         | "(a)"
  b        | "b"         | "Ｂ"
  c        | "c"         | "\u{2018}c\u{2019}"
}

fn Name.is_in(self, held: Set<Name>) -> Bool { held.any(hold => hold.words == @words) }

type LiftNumber = Int where 1 <= it <= 4
type DaysAgo = Int where -1 <= it <= 2
type Admin = ada | bob

// The scene's own clock always shows about 09:00.
table TimeOfDay | since_midnight: Duration {
  first_moment  | 0s
  morning       | 8h
  last_moment   | 24h - 1ms
}

type Step =
  | add(Name, due: DaysAgo)
  | correct(Name, due: DaysAgo)
  | correct_id(Name, to: Name, due: DaysAgo?)
  | remove(Name)
  | report(Name)
  | sign(Name, by: Admin)  // Signs all the lifts that are open on it.
  | sign_one(LiftNumber, by: Admin)
  | publish(taken: DaysAgo, at: TimeOfDay, held: Set<Name>)
  | hold(Set<Name>)               // Publishes a snapshot that's 1 ms newer than the stored one.
  | cut_off(Set<Name>, by: Stop)  // The same, but the server stops while it arrives.
  | fill_disk(Set<Name>)          // The same, but it can't be saved.
  | send_part
  | send_garbage
  | go_down
  | next_day
  | restart

data Published { taken: Duration, held: Set<Name> }
data Stored { number: Int, taken: Duration }

// `refused` is the id and the reason of the earliest refused report, unless one had been accepted.
data Flagged { named_by: Stored, refused: (Text, Text)?, was_id: Name? }

data Lift {
  name: Name,
  kind: Text,
  due: Int,
  by: Text? = none,
  was_due: Int? = none,
  snapshot: Int? = none,
  was_id: Name? = none,
  moved_to: Name? = none,
  is_stale: Bool = false,  // The hold on `was_id` has come again since.
}

// The name that the lift's record has now.
fn Lift.record(self) -> Name { @moved_to else @name }

fn Lift.keeps(self, name: Name) -> Bool { @name == name or @record() == name }

// A name that a record was corrected from.
data EarlierName { name: Name, by: Text }

const first_published = Published { taken: -16h, held: Set() }

data Model {
  today: Int = 0,
  published: Published? = first_published,  // none while counsel is failing
  stored: Stored = Stored { number: 1, taken: first_published.taken },
  held: Set<Name> = Set(),
  is_stopped: Bool = false,
  due: Map<Name, Int> = Map(),  // of the records that are waiting
  cleared_by: Map<Name, Stored> = Map(),
  flagged: Map<Name, Flagged> = Map(),
  refused: Set<(Text, Text)> = Set(),  // earliest first
  lifts: Map<Int, Lift> = Map(),       // the open ones, by number
  lifts_opened: Int = 0,
  removed: Map<Name, Int> = Map(),  // with the day that each was due
  signed: Map<Int, (Lift, Admin)> = Map(),
  last_signer: Map<Name, Admin> = Map(),
  earlier: Map<Name, List<EarlierName>> = Map(),  // oldest first
  // A hold came to an earlier name of a destroyed record.
  held_too_late: Set<(Name, Name)> = Set(),
}

fn Model.earlier_names(self, name: Name) -> List<EarlierName> { @earlier.get(name) else [] }

// Returns none if there's no such record.
fn Model.status(self, name: Name) -> Text? {
  if @cleared_by.has(name) { return "destroyed" }
  due = try @due.get(name)
  if name.is_in(@held) { return "on_hold" }
  if @today <= due { return "not_due" }
  if @is_stopped { return "stopped" }
  if @stored.taken < 24h * (due + 1) { return "awaiting_snapshot" }
  if @lifts.any((_, lift) => lift.keeps(name)) { "awaiting_sign_off" } else { "cleared" }
}

// No lift from before now can sign off the hold on this record's earlier name.
fn Model.note_hold_came(edit self, name: Name, was: Name) {
  if @cleared_by.has(name) { @held_too_late.add((name, was)) }
  for number in @lifts.keys() {
    lift = @lifts[number]
    if lift.record() == name and lift.was_id is some(other) and other.words == was.words {
      @lifts[number].is_stale = true
    }
  }
}

fn Model.has_unsigned_hold(self, name: Name, was: Name) -> Bool {
  is_open = @lifts.any((_, lift) => {
    lift.record() == name and not lift.is_stale and lift.was_id == was
  })

  was.is_in(@held) and (is_open or @held_too_late.has((name, was)))
}

fn Model.open(edit self, lift: Lift) {
  @lifts_opened += 1
  @lifts[@lifts_opened] = lift
}

// `from` is the name that the record had before, if it isn't a new one.
fn Model.store(edit self, from: Name?, name: Name, due: Int, by: Text) {
  earlier_due = from.map(was => @due[was])
  if from is some(was) and was != name {
    var earlier = @earlier_names(was).filter(it => it.name != was)
    earlier.push(EarlierName { name: was, by })
    @earlier[name] = earlier
    @remove(was)
    for lift in @lifts.values() {
      if lift.keeps(was) and lift.kind == "due_earlier" and lift.was_due is some(was_due) {
        @removed[was] = max(@removed[was], was_due)
      }
    }

    if @last_signer.swap_remove(was) is some(signer) { @last_signer[name] = signer }
    for number in @lifts.keys() {
      if @lifts[number].record() == was { @lifts[number].moved_to = name }
    }

    if was.is_in(@held) and was.words != name.words {
      @note_hold_came(name, was)
      @open(Lift { name, kind: "moved_off_hold", due, by, was_id: was })
    }
  }

  if not @due.has(name) and @removed.get(name) is some(was_due) {
    @open(Lift { name, kind: "added_again", due, by, was_due })
  }

  if earlier_due is some(was_due) and due < was_due {
    @open(Lift { name, kind: "due_earlier", due, by, was_due })
  }

  @due[name] = due
  @lifts.retain((_, lift) => {
    is_back = lift.was_due is some(was_due) and due >= was_due
    not (lift.record() == name and lift.kind == "due_earlier" and is_back)
  })

  @undo_releases()
}

fn Model.remove(edit self, name: Name) {
  due = @due.swap_remove(name) else return
  @removed[name] = due
  _ = @earlier.swap_remove(name)
}

fn Model.undo_releases(edit self) {
  held = copy @held
  @lifts.retain((_, lift) => not (lift.kind == "hold_released" and lift.record().is_in(held)))
}

fn Model.pull(edit self) {
  @is_stopped = true
  offered = copy @published else return
  if offered.taken > 24h * @today + 9h or offered.taken < @stored.taken { return }
  if offered.taken == @stored.taken and offered.held != @held { return }

  @is_stopped = false
  if offered.taken == @stored.taken { return }
  @stored = Stored { number: @stored.number + 1, taken: offered.taken }

  for name in Name.all {
    newly_held =
      @earlier_names(name).filter(was => was.name.is_in(offered.held) and not was.name.is_in(@held))
    for was in newly_held { @note_hold_came(name, was.name) }

    due = @due.get(name) else continue
    if name.is_in(@held) and not name.is_in(offered.held) {
      @open(Lift { name, kind: "hold_released", due, snapshot: @stored.number })
    }

    for was in newly_held {
      if was.name.words != name.words {
        @open(Lift { name, kind: "moved_off_hold", due, by: was.by, was_id: was.name })
      }
    }
  }

  @held = offered.held
  @undo_releases()
}

// Whatever the robot reported, accepted or refused, and by any name that it has had, is flagged
// once the stored snapshot names it, or has a hold on an earlier name that hasn't been signed off.
fn Model.raise_flags(edit self) {
  for name in Name.all {
    earlier = @earlier_names(name).map(was => was.name)
    unsigned = earlier.filter(was => @has_unsigned_hold(name, was))
    if @flagged.has(name) or (not name.is_in(@held) and unsigned.is_empty()) { continue }

    was_id: Name? = if name.is_in(@held) { none } else { unsigned.last() }
    refused =
      @refused.keys().filter(((id, _)) => id == name.name or earlier.any(was => was.name == id))
    if @cleared_by.has(name) {
      @flagged[name] = Flagged { named_by: @stored, refused: none, was_id }
    } else if refused.first() is some(first) {
      @flagged[name] = Flagged { named_by: @stored, refused: first, was_id }
    }
  }
}

const first_day = Date { year: 2027, month: 3, day: 1 }

fn date(day: Int) -> Text { "{first_day.plus_days(day) else panic("too far off")}" }
fn moment(taken: Duration) -> Text { "{first_day.start_of_day() + taken}" }

fn publish(edit model: Model, taken: Duration, held: Set<Name>) {
  model.published = Published { taken, held }
  Peers.set_taken_at(moment(taken))
  Peers.set_holds(held.map(name => name.as_held))
  set_peer("counsel", :ok)
}

fn fail_with(edit model: Model, behavior: Behavior) {
  model.published = none
  set_peer_behavior("counsel", behavior, optional: true)
}

// It waits long enough for a stalled pull to time out first.
fn pull(edit model: Model) {
  wait(91s)
  model.pull()
  model.raise_flags()
}

fn report(edit model: Model, robot: TestClient, name: Name) {
  reply = send_report(robot, name.name)
  match model.status(name) {
    none => {
      expect reply.status() == 404
      model.refused.add((name.name, "unknown"))
    }
    some("destroyed") => expect reply.text_at("error") == "already_destroyed"
    some("cleared") => {
      expect reply.status() == 201 and reply.int_at("cleared_by.number") == model.stored.number
      _ = model.due.swap_remove(name)
      model.cleared_by[name] = model.stored
    }
    some(reason) => {
      expect reply.status() == 409 and reply.text_at("error") == reason
      model.refused.add((name.name, reason))
    }
  }

  model.raise_flags()
}

// Ada makes all the changes to the records.
data Clients { ada: TestClient, bob: TestClient, robot: TestClient }

fn sign_off(edit model: Model, clients: Clients, numbers: List<Int>, by: Admin) {
  reply = sign(if by == :ada { clients.ada } else { clients.bob }, numbers)
  if numbers.is_empty() {
    expect reply.status() == 400
  } else if numbers.any(number => not model.lifts.has(number)) {
    expect reply.status() == 409 and reply.text_at("error") == "not_open"
  } else if numbers.any(number => model.lifts[number].by == "{by}") {
    expect reply.status() == 409 and reply.text_at("error") == "own_change"
  } else {
    expect reply.status() == 201 and reply.int_at("signed") == numbers.size
    for number in numbers {
      model.signed[number] = (model.lifts[number], by)
      model.last_signer[model.lifts[number].record()] = by
    }

    model.lifts.retain((number, _) => not numbers.has(number))
  }
}

fn cut_off_pull(edit model: Model, held: Set<Name>, by: Stop) {
  pull(edit model)
  send_sigterm()
  publish(edit model, model.stored.taken + 1ms, held)
  set_peer_behavior("counsel", Behavior { send_duration: 20s })
  since = checkpoint()
  start([])
  wait(10s)
  expect since.outgoing_calls("GET").size == 1
  stop_server(by)

  // The next pull stalls, so the steps that follow see what the stop left.
  fail_with(edit model, Behavior { response: :stall })
  start([])
}

fn correct_id(edit model: Model, ada: TestClient, name: Name, to: Name, ago: DaysAgo?) {
  new_due = ago.map(days => model.today - days)
  var correction = json.object().put("id", to.name)
  if new_due is some(due) { correction = correction.put("due", date(due)) }
  reply = ada.patch("/records/{name.name.upper_ascii()}", correction.finish())
  if not model.due.has(name) {
    expect reply.status() == 404
  } else if to != name and model.status(to) is not none {
    expect reply.status() == 409 and reply.text_at("error") == "id_taken"
  } else {
    due = new_due else model.due[name]
    expect reply.status() == 200 and reply.text_at("due") == date(due)
    model.store(name, to, due, "ada")
    model.raise_flags()
  }
}

fn take_step(edit model: Model, clients: Clients, step: Step) {
  Clients { ada, robot, .. } = clients
  match step {
    :add(name, ago) => {
      status = post_record(ada, name.name, date(model.today - ago)).status()
      expect status == if model.status(name) is none { 201 } else { 409 }
      if status == 201 { model.store(none, name, model.today - ago, "ada") }
    }
    :correct(name, ago) => {
      correction = json.object().put("due", date(model.today - ago)).finish()
      status = ada.patch("/records/{name.name.upper_ascii()}", correction).status()
      expect status == if model.due.has(name) { 200 } else { 404 }
      if status == 200 { model.store(name, name, model.today - ago, "ada") }
    }
    :correct_id(name, to, ago) => correct_id(edit model, ada, name, to, ago)
    :remove(name) => {
      status = ada.delete("/records/{name.name.upper_ascii()}").status()
      expect status == if model.due.has(name) { 204 } else { 404 }
      model.remove(name)
    }
    :report(name) => report(edit model, robot, name)
    :sign(name, by) => {
      numbers = model.lifts.keys().filter(number => model.lifts[number].keeps(name))
      sign_off(edit model, clients, numbers, by)
    }
    :sign_one(number, by) => sign_off(edit model, clients, [number], by)
    :publish(ago, at, held) => {
      publish(edit model, 24h * (model.today - ago) + at.since_midnight, held)
      pull(edit model)
    }
    :hold(held) => {
      publish(edit model, model.stored.taken + 1ms, held)
      pull(edit model)
    }
    :cut_off(held, by) => cut_off_pull(edit model, held, by)
    :fill_disk(held) => {
      publish(edit model, model.stored.taken + 1ms, held)
      set_disk_fault(:full)
      wait(91s)
      fail_with(edit model, Behavior { response: :stall })
      set_disk_fault(:ok)
      model.is_stopped = true
    }
    :send_part => {
      part = json.object().put("taken_at", moment(model.stored.taken + 1ms)).put("count", 2)
      fail_with(edit model, Behavior { body: part.put("holds", ["A"]).finish() })
      pull(edit model)
    }
    :send_garbage => {
      fail_with(edit model, Behavior { body: `{"holds":[]}` })
      pull(edit model)
    }
    :go_down => {
      fail_with(edit model, Behavior { response: :down })
      pull(edit model)
    }
    :next_day => {
      model.today += 1
      move_clock(24h)
      pull(edit model)
    }
    :restart => {
      power_loss()
      start([])
      pull(edit model)
    }
  }
}

fn expect_same_list(model: Model, ada: TestClient, robot: TestClient) {
  expected = Name.all.filter(name => model.status(name) == "cleared")
  expect cleared(robot) == expected.sorted_by(name => model.due[name]).map(name => "{name}")

  page = robot.get("/cleared")
  expect page.json_at("is_stopped") == "{model.is_stopped}"
  if model.is_stopped {
    expect page.json_at("snapshot") == "null"
  } else {
    expect page.int_at("snapshot.number") == model.stored.number
    expect page.text_at("snapshot.taken_at") == moment(model.stored.taken)
  }

  for name in Name.all {
    reply = ada.get("/records/{name}")
    expect reply.status() == if model.status(name) is none { 404 } else { 200 }
    if model.status(name) is some(status) { expect reply.text_at("status") == status }
  }
}

fn expect_same_lift(page: Reply, i: Int, number: Int, lift: Lift) {
  expect page.int_at("lifts.{i}.number") == number and page.text_at("lifts.{i}.kind") == lift.kind
  expect page.text_at("lifts.{i}.id") == lift.name.name
  expect page.text_at("lifts.{i}.due") == date(lift.due)
  expect page.json_at("lifts.{i}.by") == json.encode(lift.by)
  expect page.json_at("lifts.{i}.snapshot") == json.encode(lift.snapshot)
  expect page.json_at("lifts.{i}.was_due") == json.encode(lift.was_due.map(day => date(day)))

  shown = json.parse(page.json_at("lifts.{i}"))
  expect shown.at("was_id").opt_text() == lift.was_id.map(name => "{name}")
  expect shown.at("moved_to").opt_text() == lift.moved_to.map(name => "{name}")
}

// One snapshot's lifts may be numbered in any order, so those after `last_seen` take the server's.
fn expect_same_lifts(edit model: Model, ada: TestClient, last_seen: Int) {
  page = ada.get("/lifts")
  expect page.int_at("lifts.size") == model.lifts.size
  shown = List.filled_by(model.lifts.size, i => {
    lift = json.parse(page.json_at("lifts.{i}"))
    "{lift.at("id").text()} {lift.at("was_id").opt_text() else ""}"
  })

  numbers = model.lifts.keys().filter(number => number > last_seen)
  opened = numbers.map(number => model.lifts[number])
  in_order = opened.sorted_by(lift => {
    ids = "{lift.name} {lift.was_id.map(name => "{name}") else ""}"
    shown.find_last_where(it => it == ids) else -1
  })

  for i, number in numbers { model.lifts[number] = in_order[i] }

  for i, number in model.lifts.keys() { expect_same_lift(page, i, number, model.lifts[number]) }
}

fn expect_same_sign_offs(model: Model, ada: TestClient) {
  page = ada.get("/sign-offs")
  expect page.int_at("lifts.size") == model.signed.size
  for i, number in model.signed.keys().sorted() {
    (lift, by) = model.signed[number]
    expect_same_lift(page, i, number, lift)
    expect page.text_at("lifts.{i}.signed_by") == by.name
  }
}

fn expect_same_history(model: Model, ada: TestClient) {
  rows = history(ada)
  expect rows.map(row => row.record) == model.cleared_by.map((name, _) => "{name}")
  for i, name in model.cleared_by.keys() {
    (row, cleared_by) = (rows[i], model.cleared_by[name])
    flagged_by = model.flagged.get(name)?.named_by
    expect row.snapshot == cleared_by.number and row.snapshot_taken_at == moment(cleared_by.taken)
    expect row.flagged_by_snapshot == flagged_by?.number
    expect row.flagged_by_snapshot_taken_at == flagged_by.map(it => moment(it.taken))

    signer = model.last_signer.get(name).map(by => "{by}")
    expect row.signed_off_by == signer and (row.signed_off_at is none) == (signer is none)
  }

  refused = ada.get("/refused-reports")
  expect refused.int_at("reports.size") == model.refused.size
  var refused_at = Map<(Text, Text), Text>()
  for i, (id, reason) in model.refused.keys().sorted() {
    expect refused.text_at("reports.{i}.id") == id
    expect refused.text_at("reports.{i}.reason") == reason
    refused_at[(id, reason)] = refused.text_at("reports.{i}.reported_at")
  }

  flags = ada.get("/flags")
  expect flags.int_at("flags.size") == model.flagged.size
  for i, name in Name.all.filter(name => model.flagged.has(name)) {
    (flag, reported_at) = (model.flagged[name], flags.text_at("flags.{i}.reported_at"))
    expect flags.text_at("flags.{i}.id") == name.name
    expect flags.int_at("flags.{i}.named_by.number") == flag.named_by.number
    was_id = json.parse(flags.json_at("flags.{i}")).at("was_id").opt_text()
    expect was_id == flag.was_id.map(was => "{was}")
    if flag.refused is some(first) {
      expect flags.json_at("flags.{i}.cleared_by") == "null"
      expect reported_at == refused_at[first]
    } else {
      expect flags.int_at("flags.{i}.cleared_by.number") == model.cleared_by[name].number
      expect rows.any(row => row.record == name.name and row.reported_at == reported_at)
    }
  }
}

fn play(steps: [Step]) {
  Peers.set_taken_at(moment(first_published.taken))
  with_server(() => {
    (ada, robot) = (admin(), new_robot())
    clients = Clients { ada, bob: hire("bob", "admin"), robot }
    var model = Model {}
    for step in steps {
      (last_seen, stored) = (model.lifts_opened, model.stored)
      take_step(edit model, clients, step)
      expect_same_list(model, ada, robot)
      expect_same_lifts(
        edit model,
        ada,
        if model.stored == stored { model.lifts_opened } else { last_seen },
      )
    }

    expect_same_sign_offs(model, ada)
    expect_same_history(model, ada)
  })
}

// Its length is limited so that a session doesn't expire, and to keep it quick.
type History = List<Step> where it.size <= 16

// Each history begins with two records, so that short ones reach a report and a flag.
test "the server agrees with a plain model" (steps: History) {
  set_time_limit(5m)
  first: List<Step> = [:add(:a, 2), :add(:b, 1)]
  play(first + steps)
}

test "the model agrees after a record has been destroyed" (steps: History) {
  set_time_limit(5m)
  first: List<Step> = [:add(:a, 2), :report(:a), :add(:b, 2), :add(:c, 1)]
  play(first + steps)
}

test "the model agrees after reports have been refused" (steps: History) {
  set_time_limit(5m)
  first: List<Step> = [:add(:a, 2), :add(:b, 0), :report(:b), :report(:c), :go_down, :report(:a)]
  play(first + steps)
}

test "the model agrees after records have lost their protection" (steps: History) {
  set_time_limit(5m)
  first: List<Step> = [
    :add(:a, 2),
    :add(:b, 1),
    :add(:c, 2),
    :hold(Set.of([Name.a, :b])),
    :hold(Set.of([Name.b])),
    :correct(:b, 2),
    :remove(:c),
  ]

  play(first + steps)
}

type RecordStep = Step
  where it is :add(..)
    | :correct(..)
    | :correct_id(..)
    | :remove(_)
    | :report(_)
    | :sign(..)
    | :hold(_)

type RecordHistory = List<RecordStep> where it.size <= 16

test "the model agrees after ids have been corrected" (steps: RecordHistory) {
  set_time_limit(5m)
  var history: List<Step> = [:add(:a, 1), :correct(:a, 2), :correct_id(:a, :b, none)]
  for step in steps { history.push(step) }
  play(history)
}

test "the model agrees when a record has had several ids" (steps: RecordHistory) {
  set_time_limit(5m)
  var history: List<Step> = [:add(:a, 2), :correct_id(:a, :a_, none), :correct_id(:a_, :b, none)]
  for step in steps { history.push(step) }
  play(history)
}

test "the model agrees whichever of a record's ids is held, and whenever that hold comes or recurs" {
  set_time_limit(5m)
  (second, third, held) = (each(Name.a_, :b), each(Name.a, :c), Set.of([each(Name.a, :b, :c)]))
  var steps: List<Step> = [
    :add(:a, 2),
    :correct_id(:a, second, none),
    :correct_id(second, third, none),
    :sign(third, :bob),
    :hold(Set()),
    :sign(third, :bob),
    :hold(held),
    :report(third),
  ]

  steps.insert(each(1, 2, 3), :hold(held))
  play(steps)
}

test "the model agrees on any order of a report, a hold and two corrections, by any of the ids" {
  set_time_limit(5m)
  second = each(Name.a_, :b)
  var steps: List<Step> = [
    :add(:a, 0),
    :correct_id(:a, second, none),
    :correct_id(second, :c, none),
  ]
  steps.insert(each(1..=3), :report(each(Name.a, :c)))
  steps.insert(each(1..=4), :hold(Set.of([each(Name.a, :b, :c)])))
  play(steps)
}

test "the model agrees on any two corrections of an id, with the record held, released or neither" {
  set_time_limit(5m)
  (first, second) = (each(Name.b, :c), each(Name.all))
  play([
    :add(:a, 1),
    :correct(:a, 2),
    :hold(Set.of([Name.a, :c])),
    :hold(Set.of([each(Name.a, :c)])),
    :correct_id(:a, first, each(none, some(1))),
    :add(:a, 0),
    :correct_id(first, second, 2),
    :hold(Set()),
    :sign(second, :bob),
    :report(second),
    :report(first),
  ])
}

test "a flag shows the report that was accepted by then, or else the earliest that was refused" {
  play([
    :report(:a),
    :add(:a, 0),
    :report(:a),
    :add(:b, 0),
    :report(:b),
    :correct(:b, 2),
    :sign(:b, :bob),
    :report(:b),
    :hold(Set.of(Name.all)),
    :report(:c),
    :report(:a),
    :hold(Set()),
    :correct(:a, 2),
    :sign(:a, :bob),
    :report(:a),
    :hold(Set.of(Name.all)),
  ])
}

test "the model agrees on a history that has each kind of step" {
  play([
    :add(:a, 2),
    :add(:b, 1),
    :add(:c, 2),
    :publish(1, :last_moment, Set.of([Name.c])),
    :report(:b),
    :hold(Set()),  // It's taken at the first moment after B's due date.
    :report(:b),
    :cut_off(Set.of([Name.a, :b]), each(Stop.all)),
    :report(:a),
    :fill_disk(Set.of([Name.a])),
    :report(:c),
    :hold(Set.of([Name.b])),
    :hold(Set.of([Name.a, :b])),
    :send_part,
    :hold(Set()),
    :correct(:c, -1),
    :correct(:c, 0),
    :send_garbage,
    :publish(0, :last_moment, Set.of([Name.a])),  // It's from the future until the next day.
    :next_day,
    :go_down,
    :restart,
    :remove(:c),
    :add(:c, 2),
    :publish(0, :first_moment, Set()),
    :report(:c),
    :correct_id(:c, :b, none),
    :sign(:c, :ada),
    :sign_one(1, :bob),
    :sign(:c, :bob),
    :report(:c),
  ])
}

test "the model agrees when one snapshot releases several records" {
  play([
    :add(:a, 2),
    :add(:b, 2),
    :add(:c, 2),
    :hold(Set.of(Name.all)),
    :hold(Set()),
    :sign_one(2, :ada),
    :report(each(Name.all)),
    :hold(Set.of([Name.a])),
  ])
}
