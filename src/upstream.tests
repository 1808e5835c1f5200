import client
import fake_net
import tasks
import time { Date }
import server/fakes

const good = `{"taken_at":"2027-03-01T09:00:00Z","count":3,"holds":["HR-7"," hr-7\n","FIN/12"]}`

fn fault_of(answer: Answer?) -> Fault? {
  if answer is some(:unusable(fault)) { fault } else { none }
}

test "a snapshot names each record once, however it's spelled" {
  :whole(list) = parse(good) else panic("refused")
  expect list.keys == Set.of(["hr-7", "fin/12"])
    and "{list.taken_at}".starts_with("2027-03-01T09:00")
}

test "a snapshot may be empty, but may have no other field" {
  empty = `{"taken_at":"2027-03-01T09:00:00Z","count":0,"holds":[]}`
  expect parse(empty) is :whole(_)

  other = each(`"by"`, `"Holds"`, `""`) + ":" + each(`"x"`, "null", "false", "[]")
  next = each(`"taken_at"`, `"holds"`)
  expect fault_of(parse(empty.replace(next, "{other},{next}"))) == :garbage
}

test "no part of a snapshot is taken for a whole one" {
  for size in 0..good.size { expect parse(good.bytes[..size]) is :unusable(_) }
  expect fault_of(parse(good.replace(`"count":3`, `"count":4`))) == :incomplete
}

test "garbage is refused" {
  taken_at = `"taken_at":"2027-03-01T09:00:00Z"`
  for body in [
    "<html>Sign in</html>",
    "\{\}",
    "null",
    "{good}{good}",
    "\{{taken_at},\"count\":0\}",
    "\{{taken_at},\"count\":0,\"holds\":null\}",
    "\{{taken_at},\"holds\":[]\}",
    "\{{taken_at},\"count\":0,\"holds\":[\"A\"],\"holds\":[]\}",
    good.replace(`"count":3`, `"count":2`),
    good.replace(`"count":3`, `"count":-1`),
    good.replace("T09:00:00Z", ""),
    good.replace("00Z", "00"),
    good.replace(`"HR-7"`, "7"),
    good.replace(`"HR-7"`, "null"),
    good.replace("HR-7", " "),
    good.replace("HR-7", `HR-7\nHR-8`),
    good.replace("HR-7", `HR-\ufffd`),
    good.replace("HR-7", "a".repeat(2_001)),
  ] {
    expect fault_of(parse(body)) == :garbage
  }
}

// Dates a snapshot in the last minute of this day in UTC, as a clock in this zone would write it.
fn dated(day: Date, second: Int, fraction: Str, zone: Str, offset: Duration) -> Text {
  minute = "{day.start_of_day() + 24h - 1m + offset}".first_bytes(16)
  good.replace("2027-03-01T09:00:00Z", "{minute}:{second.zero_pad(2)}{fraction}{zone}")
}

test "a snapshot is taken within the very second that it's dated, or else it's garbage" {
  (zone, offset) = each(("Z", 0s), ("z", 0s), ("-05:00", -5h), ("+0545", 5h + 45m), ("+01", 1h))
  fraction = each("", ".5", ".60", ".9999999999")
  for days in 0..366 {
    day = Date { year: 2016, month: 1, day: 1 }.plus_days(days) else panic("too far off")
    for second in [0, 6, 59, 60, 61] {
      answer = parse(dated(day, second, fraction, zone, offset))
      if answer is :whole(list) {
        expect "{list.taken_at}".starts_with("{day}T23:59:{second.zero_pad(2)}")
      } else {
        expect second >= 60 and fault_of(answer) == :garbage
      }
    }
  }
}

test "any id that a record may have can be held" (id: record_ids.RecordId) {
  holds: List<Text> = [id]
  document = Document { taken_at: "2027-03-01T09:00:00Z", count: 1, holds }
  :whole(list) = check_document(document) else panic("refused")
  expect list.keys.has(record_ids.key(id))
}

with fake_net, Http = client.new_pool()

fn counsel() -> web.Client { web.Client { site: web.site("http://counsel:80/holds") } }

// Fetches from a server that sends these bytes, and then hangs up.
fn fetch_from(reply: Str) -> Answer? {
  (_, answer) = tasks.all(
    () => fakes.serve_once(80, reply),
    () => {
      _ = tasks.sleep(1ms)  // so that the server is listening
      fetch(counsel())
    },
  )

  answer
}

fn with_length(status: Int, length: Int, body: Str) -> Text {
  "HTTP/1.1 {status} X\r\ncontent-length: {length}\r\n\r\n{body}"
}

test "only a 200 with all of its body is a snapshot" {
  expect fetch_from(with_length(200, good.size, good)) is some(:whole(_))
  expect fault_of(fetch_from(with_length(200, good.size + 1, good))) == :incomplete
  expect fault_of(fetch_from(with_length(200, 16 << 20, good))) == :incomplete
  expect fault_of(fetch_from(with_length(200, (16 << 20) + 1, good))) == :too_large
  expect fault_of(fetch_from("HTTP/1.0 200 X\r\n\r\n{good[..good.size - 2]}")) == :garbage
  expect fault_of(fetch_from(with_length(each(206, 302, 401, 503), good.size, good)))
    == :upstream_down
}

test "a system that's silent or refuses connections is down" {
  expect fault_of(fetch_from("")) == :upstream_down
  expect fault_of(fetch(counsel())) == :upstream_down
}
