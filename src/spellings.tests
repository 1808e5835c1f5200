// Which records a hold names, when counsel and the team spell an id differently.
import server/scenarios { Peers }
import ./scenes {
  Counsel, add_record, admin, cleared, new_robot, send_report, status, wait_for_pull, with_server,
}

with scenarios, Peers = Counsel { taken_at: "2026-12-01T09:00:00Z" }

const due = "2026-06-30"

fn pull_second_snapshot(take holds: List<Text>) {
  Peers.set_taken_at("2026-12-02T09:00:00Z")
  Peers.set_holds(holds)
  wait_for_pull()
}

test "a hold names its record through odd spaces, dashes, apostrophes and capitals" {
  Peers.set_holds([
    "Box\u{a0}5",
    "Box  6",
    "HR\u{2011}7",
    "HR\u{2013}8",
    "ＨＲ－９",
    "O\u{2019}Neil",
    "IŞIK",
    "İZMİR",
  ])

  with_server(() => {
    (ada, robot) = (admin(), new_robot())
    for id in ["Box 5", "Box 6", "HR-7", "HR-8", "HR-9", "O'Neil", "Işık", "izmir"] {
      add_record(ada, id, due)
      expect status(ada, id) == "on_hold"
      expect send_report(robot, id).text_at("error") == "on_hold"
    }

    expect cleared(robot).is_empty() and robot.get("/cleared").json_at("is_stopped") == "false"
  })
}

test "a hold names each record that has its words in its order, and no other" {
  Peers.set_holds(["HR\u{2013}7", "HE-7", "---"])
  held: List<Text> = ["HR-7", "HR 7", "(hr/7)", "---"]
  free: List<Text> = ["HR7", "HR-07", "HR-7-1", "7-HR", "HÉ-7", "***"]
  with_server(() => {
    ada = admin()
    for id in held + free { add_record(ada, id, due) }
    for id in held { expect status(ada, id) == "on_hold" }
    for id in free { expect status(ada, id) == "cleared" }
    expect cleared(ada).sorted() == free.sorted()
  })
}

test "ids with the same words stay separate, and one hold names them all" {
  with_server(() => {
    (ada, robot) = (admin(), new_robot())
    for id in ["Box 5", "Box-5"] { add_record(ada, id, due) }
    expect send_report(robot, "Box 5").status() == 201
    expect status(ada, "Box-5") == "cleared"

    pull_second_snapshot(["Box\u{a0}5"])
    expect status(ada, "Box-5") == "on_hold"
    flags = ada.get("/flags")
    expect flags.int_at("flags.size") == 1 and flags.text_at("flags.0.id") == "Box 5"
    expect flags.int_at("flags.0.cleared_by.number") == 1
    expect flags.int_at("flags.0.named_by.number") == 2
  })
}
