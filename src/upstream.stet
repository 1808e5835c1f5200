// Counsel's system, and the format of its snapshots:
//
//     {"taken_at": "2027-03-01T09:00:00Z", "count": 2, "holds": ["HR-7", "FIN-12"]}
import cores
import json { Json }
import settings
import web
import ./clearance { Fault }
import ./record_ids

const max_answer_bytes = 16 << 20
const max_holds = 1_000_000  // Replacing this many takes a few seconds, and other writes wait.

// A whole snapshot, with the key of each id that it names. Only this module can make one, so no
// other can store a part of one.
pub type HoldList { pub readonly taken_at: Moment, pub readonly keys: Set<Text> }

pub type Answer = whole(HoldList) | unusable(Fault)

// HOLDS_URL is the snapshot's whole address. HOLDS_TOKEN, if it's set, is sent as a bearer token.
pub fn configured_client() -> web.Client {
  url = settings.url("HOLDS_URL") else fail settings.invalid("HOLDS_URL", "it isn't set")
  var client = web.Client { site: web.site(url), timeout: 30s }
  if settings.has("HOLDS_TOKEN") { client.auth = web.bearer_from_env("HOLDS_TOKEN", url) }
  client
}

// Asks for the newest snapshot. Returns none if this task was canceled, as at a shutdown, since
// that says nothing about counsel's system.
pub fn fetch(client: web.Client) -> Answer? {
  // It asks, and anything but a cancel or a whole 200 is a fault.
  claim any web.Client.send(_, _, _) returned sent {
    sent is :canceled(_)
      or (sent is :response(response) and response.status == 200)
      or result is some(:unusable(_))
  }

  claim if result is some(:whole(_)) { web.Client.send never returned :canceled(_) }

  // A cache on the way mustn't answer for a system that's down.
  call = web.Request { headers: [("cache-control", "no-cache")], max_body: max_answer_bytes }
  match client.send("/", call) {
    :response(response) if response.status == 200 => cores.compute(() => parse(response.body))
    :truncated(200, _) => :unusable(:incomplete)
    :too_large(200, _) => :unusable(:too_large)
    :canceled(_) => none
    else => :unusable(:upstream_down)
  }
}

// No field has a default, since a missing list mustn't be read as "nothing is held".
data Document is Json { taken_at: Text, count: Int, holds: List<Text> }

pub fn parse(body: [u8]) -> Answer {
  claim if json.decode_strict<Document>(body) returns document {
    identical(result, check_document(document))
  } else {
    result is :unusable(_)
  }

  // Any other field may mean that the list is wrong or isn't whole, as `error` or `next` would.
  document = json.decode_strict<Document>(body) catch _ { return :unusable(:garbage) }
  check_document(document)
}

fn check_document(document: Document) -> Answer {
  claim if result is :whole(list) {
    document.count == document.holds.size and read_time(document.taken_at) == list.taken_at
  }

  // No hold is dropped.
  claim if result is :whole(list) {
    every id in document.holds { list.keys.has(record_ids.key(id)) }
  }

  // None is made up.
  claim if result is :whole(list) {
    every key in list.keys {
      any id in document.holds { key == record_ids.key(id) }
    }
  }

  // A complete list of readable ids with a readable date is taken, up to the limit.
  claim (result is :whole(_))
    == (read_time(document.taken_at) is not none
      and document.count == document.holds.size <= 1_000_000
      and every id in document.holds { record_ids.is_readable_key(record_ids.key(id)) })

  taken_at = read_time(document.taken_at) else return :unusable(:garbage)
  if document.holds.size > max_holds { return :unusable(:too_large) }
  if document.holds.size < document.count { return :unusable(:incomplete) }
  if document.holds.size > document.count { return :unusable(:garbage) }

  // There's no telling which record an unreadable hold is on.
  var keys = document.holds.map(id => record_ids.key(id))
  if not keys.all(key => record_ids.is_readable_key(key)) { return :unusable(:garbage) }

  keys.sort()  // The store takes them twice as fast in order.
  :whole(HoldList { taken_at, keys: Set.of(keys) })
}

// The library would read a leap second as the next day's first, and so end a due date early.
fn read_time(text: Str) -> Moment? {
  seconds = try text.split(':').get(2)
  if seconds.starts_with("60") { return none }
  json.try_decode<Moment>(json.quote(text))
}
