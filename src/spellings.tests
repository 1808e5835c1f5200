// Which records a hold names, when counsel and the team spell an id differently.
import sim
import server/scenarios { Peers }
import ./scenes {
  Counsel, add_record, admin, cleared, december, due, history, new_robot, post_record,
  pull_snapshot, send_report, status, wait_for_pull, with_server,
}

with scenarios, Peers = Counsel { taken_at: december(1) }

test "a hold names its record through odd spaces, dashes, apostrophes and capitals" {
  Peers.set_holds([
    "Box\u{a0}5",
    "Box  6",
    "HR\u{2011}7",
    "HR\u{2013}8",
    "ＨＲ－９",
    "O\u{2019}Neil",
    "IŞIK",
    "İZMİR",
  ])

  with_server(() => {
    (ada, robot) = (admin(), new_robot())
    for id in ["Box 5", "Box 6", "HR-7", "HR-8", "HR-9", "O'Neil", "Işık", "izmir"] {
      add_record(ada, id, due)
      expect status(ada, id) == "on_hold"
      expect send_report(robot, id).text_at("error") == "on_hold"
    }

    expect cleared(robot).is_empty() and robot.get("/cleared").json_at("is_stopped") == "false"
  })
}

test "a hold names each record that has its words in its order, and no other" {
  Peers.set_holds(["HR\u{2013}7", "HE-7", "---"])
  held: List<Text> = ["HR-7", "HR 7", "(hr/7)", "---"]
  free: List<Text> = ["HR7", "HR-07", "HR-7-1", "7-HR", "HÉ-7", "***"]
  with_server(() => {
    ada = admin()
    for id in held + free { add_record(ada, id, due) }
    for id in held { expect status(ada, id) == "on_hold" }
    for id in free { expect status(ada, id) == "cleared" }
    expect cleared(ada).sorted() == free.sorted()
  })
}

test "ids with the same words stay separate, and one hold names them all" {
  with_server(() => {
    (ada, robot) = (admin(), new_robot())
    for id in ["Box 5", "Box-5"] { add_record(ada, id, due) }
    expect send_report(robot, "Box 5").status() == 201
    expect status(ada, "Box-5") == "cleared"

    pull_snapshot(2, ["Box\u{a0}5"])
    expect status(ada, "Box-5") == "on_hold"
    flags = ada.get("/flags")
    expect flags.int_at("flags.size") == 1 and flags.text_at("flags.0.id") == "Box 5"
    expect flags.int_at("flags.0.cleared_by.number") == 1
    expect flags.int_at("flags.0.named_by.number") == 2
  })
}

test "the longest ids are stored and told apart, though their words take eleven times the room" {
  long = "\u{fdfa}".repeat(166)
  with_server(() => {
    (ada, robot) = (admin(), new_robot())
    for end in [" a", "-a", " b", "-b"] { add_record(ada, long + end, due) }
    for end in [" a", " b"] { expect send_report(robot, long + end).status() == 201 }

    pull_snapshot(2, [long + "\u{a0}a", "\u{fdfa}".repeat(666)])
    expect cleared(robot) == [long + "-b"]
    expect history(ada).map(row => row.flagged_by_snapshot) == [some(2), none]
  })
}

test "a snapshot with the stored one's date is contradictory if it respells a hold" {
  Peers.set_holds(["HR-7", "HR 7"])
  with_server(() => {
    expect admin().get("/mirror").int_at("snapshot.hold_count") == 2
    Peers.set_holds(["HR-7", "HR/7"])
    wait_for_pull()
    expect admin().get("/mirror").text_at("last_pull.fault") == "contradictory"
  })
}

type Letter = i | e | accented_e | k | seven | sigma | ka

// Some ways to write each letter or digit.
fn Letter.forms(self) -> List<Text> {
  match self {
    :i => ["i", "I", "ı", "İ", "I\u{307}", "Ｉ", "Ｉ\u{307}", "\u{2160}", "\u{1d6a4}"]
    :e => ["e", "E", "ｅ", "\u{2130}", "e\u{200b}", "\u{ad}E"]
    :accented_e => ["é", "É", "e\u{301}", "Ｅ\u{301}", "e\u{200d}\u{301}"]
    :k => ["k", "K", "\u{212a}", "ⓚ", "\u{1d40a}"]
    :seven => ["7", "７", "⁷", "⑦"]
    :sigma => ["σ", "ς", "Σ", "\u{3f2}"]
    :ka => ["カ", "ｶ", "㋕"]
  }
}

// An accent that has no letter, as when ´ is typed for an apostrophe, is a gap too.
const gaps: List<Text> = [
  " ",
  "  ",
  "\u{a0}",
  "\u{3000}",
  "-",
  "\u{2011}",
  "\u{2013}",
  "\u{2212}",
  "－",
  " - ",
  "_",
  "/",
  "'",
  "\u{2019}",
  "´",
  "#",
  "…",
  "≠",
  "📦",
]

type Word = List<Letter> where 1 <= it.size <= 3
type Words = List<Word> where 1 <= it.size <= 3

// Returns one of the many ids that have these words.
fn spell(words: [Word]) -> Text {
  var id = ""
  for at, word in words {
    if at > 0 or Sim.below(3) == 1 { id.add(sim.one_of(gaps)) }
    for letter in word { id.add(sim.one_of(letter.forms())) }
  }

  if Sim.below(3) == 1 { id.add(sim.one_of(gaps)) }
  id
}

// Returns these words, and others that are much like them.
fn near(words: Words) -> List<List<Word>> {
  first: List<Word> = [words[0]]
  others: List<Word> = copy words[1..]
  extra: List<Word> = [[sim.one_of(Letter.all)]]
  [words, words.reversed(), first, extra + others, first + others + extra, split_up(words)]
}

fn split_up(words: Words) -> List<Word> {
  var letters = List<Word>()
  for word in words {
    for letter in word { letters.push([letter]) }
  }

  letters
}

test "however they're spelled, a hold names just the records that have its words" (held: Words) {
  set_time_limit(120s)
  with_server(() => {
    (ada, robot) = (admin(), new_robot())

    // Some are destroyed before the hold arrives, and the others are still waiting.
    var waiting = List<(Text, Bool)>(), to_flag = List<Text>()
    for is_destroyed in [true, false] {
      for words in near(held) {
        id = spell(words)
        added = post_record(ada, id, due)
        if added.status() == 409 { continue }  // That very id has been drawn already.
        expect added.status() == 201
        if is_destroyed {
          expect send_report(robot, id).status() == 201
          if words == held { to_flag.push(id) }
        } else {
          waiting.push((id, words == held))
        }
      }
    }

    pull_snapshot(2, [spell(held)])
    flagged = history(ada).filter(row => row.flagged_by_snapshot == 2)
    flags = ada.get("/flags")
    flagged_ids = List.filled_by(flagged.size, at => flags.text_at("flags.{at}.id"))
    expect flags.int_at("flags.size") == flagged.size and flagged_ids.sorted() == to_flag.sorted()

    listed = cleared(robot)
    for (id, is_held) in waiting {
      expect listed.has(id) == not is_held
      expect status(ada, id) == if is_held { "on_hold" } else { "cleared" }
      expect send_report(robot, id).status() == if is_held { 409 } else { 201 }
    }

    // Respelling the hold releases none of them, and dropping it releases each once.
    for (number, holds, is_released) in [
      (3, List.filled_by(2, _ => spell(held)), false),
      (4, List<Text>(), true),
    ] {
      pull_snapshot(number, holds)
      lifts = ada.get("/lifts")
      lifted = List.filled_by(lifts.int_at("lifts.size"), at => lifts.text_at("lifts.{at}.id"))
      released = waiting.filter(((_, is_held)) => is_held and is_released)
      expect lifted.sorted() == released.map(((id, _)) => id).sorted()
    }
  })
}
