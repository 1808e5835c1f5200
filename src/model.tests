// Compares the server with a plain model over generated histories. The model is written from the
// spec's words, and calls nothing of the server's. Its dates are days since 2027-03-01.
import time { Date }
import server/scenarios {
  Behavior, Peers, move_clock, power_loss, set_peer, set_peer_behavior, start,
}
import ./scenes {
  Counsel, admin, cleared, history, new_robot, post_record, send_report, wait_for_pull, with_server,
}

with scenarios, Peers = Counsel {}

type Name = a | b | c
type DaysAgo = Int where -1 <= it <= 2

type Step =
  | add(Name, due: DaysAgo)
  | publish(taken: DaysAgo, held: Set<Name>)
  | go_down
  | send_garbage
  | next_day
  | report(Name)
  | restart

data Published { day: Int, held: Set<Name> }

data Model {
  today: Int = 0,
  published: Published? = Published { day: -1, held: Set() },  // none while counsel is failing
  stored: Published = Published { day: -1, held: Set() },
  is_stopped: Bool = false,
  due: Map<Name, Int> = Map(),
  cleared_on: Map<Name, Int> = Map(),  // the day of each destroyed record's snapshot
  flagged: Set<Name> = Set(),
}

fn Model.is_cleared(self, name: Name) -> Bool {
  due = @due.get(name) else return false
  not @is_stopped and not @cleared_on.has(name) and @stored.day > due and not @stored.held.has(name)
}

fn Model.pull(edit self) {
  @is_stopped = true
  offered = copy @published else return
  if offered.day > @today or offered.day < @stored.day { return }
  if offered.day == @stored.day and offered.held != @stored.held { return }

  @is_stopped = false
  for name in offered.held {
    if @cleared_on.has(name) { @flagged.add(name) }
  }

  @stored = offered
}

fn date(day: Int) -> Text {
  "{Date { year: 2027, month: 3, day: 1 }.plus_days(day) else panic("too far off")}"
}

fn taken_at(day: Int) -> Text { "{date(day)}T08:00:00.000Z" }

fn play(steps: [Step]) {
  Peers.set_taken_at(taken_at(-1))
  with_server(() => {
    (ada, robot) = (admin(), new_robot())
    var model = Model {}
    for step in steps {
      match step {
        :add(name, ago) => {
          status = post_record(ada, name.name, date(model.today - ago)).status()
          expect status == if model.due.has(name) { 409 } else { 201 }
          if status == 201 { model.due[name] = model.today - ago }
        }
        :publish(ago, held) => {
          model.published = Published { day: model.today - ago, held }
          Peers.set_taken_at(taken_at(model.today - ago))
          Peers.set_holds(held.map(name => name.name.upper_ascii()))
          set_peer("counsel", :ok)
        }
        :go_down => {
          model.published = none
          set_peer("counsel", :down)
        }
        :send_garbage => {
          model.published = none
          set_peer_behavior("counsel", Behavior { body: `{"holds":[]}` })
        }
        :next_day => {
          model.today += 1
          move_clock(24h)
        }
        :report(name) => {
          expect (send_report(robot, name.name).status() == 201) == model.is_cleared(name)
          if model.is_cleared(name) { model.cleared_on[name] = model.stored.day }
        }
        :restart => {
          power_loss()
          start([])
        }
      }

      if step is not :add(_, _) | :report(_) {
        wait_for_pull()
        model.pull()
      }

      expect cleared(robot).sorted()
        == Name.all.filter(name => model.is_cleared(name)).map(name => "{name}")
    }

    rows = history(ada)
      .map(row => (row.record, row.snapshot_taken_at, row.flagged_by_snapshot is not none))
    expect rows
      == model.cleared_on.map((name, day) => ("{name}", taken_at(day), model.flagged.has(name)))
  })
}

// Each history begins with two records, so that short ones reach a report and a flag.
// Its length is limited so that a session doesn't expire, and to keep it quick.
type History = List<Step> where it.size <= 16

test "the server agrees with a plain model" (steps: History) {
  set_time_limit(5m)
  first: List<Step> = [:add(:a, 2), :add(:b, 1)]
  play(first + steps)
}
