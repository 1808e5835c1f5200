# Hold Snapshot Gatekeeper

A records team has to destroy its records on schedule, except those that are under a legal hold.
This HTTP service tells them which records may be destroyed today.

It keeps the team's records with their due dates, and pulls a dated *snapshot* of the holds from
counsel's system each minute. A disposal robot fetches the list of cleared records, and reports each
one that it destroys. Auditors download the history as CSV.

## The main promises
*Proved* means that the compiler has shown it for every input. Tests only try some.

| Promise | How it's checked |
|-|-|
| A record is cleared only if the newest snapshot was taken after its due date and doesn't name it. | Proved. Which spellings of an id a hold names is only tested. |
| Nothing is cleared while the last pull is a bad one, as when counsel's system is down or answers with garbage. | Proved. Which answers are garbage, and that pulls keep coming, are only tested. |
| An older or incomplete snapshot never replaces the stored one. | Proved. |
| The robot's report is accepted only if the record is cleared at that moment. | Proved. |
| A reported record that a stored snapshot names, then or later, is flagged for good. | Proved. |
| A record that's released, moved earlier or added again isn't cleared until that's undone, or signed off by an admin who didn't make the change. Correcting its id doesn't get round that, or round a hold. | Proved. But a record that's removed and added under another id counts as a new one. |
| The history says which snapshot cleared each record, and that never changes. | Proved of what's stored. The CSV is only tested. |
| A shutdown, a crash or a power cut leaves a pull, a report or a correction whole or not made. | Only tested. |
| Each role, and the robot's key, may use only its own routes. | Only tested, though it's proved that only a key reports and only an admin signs. |

The fine points are under [What's proved](#whats-proved) and [What's only
tested](#whats-only-tested). NOTES.md has the rules that must always hold, and some smaller ones.

## Running it
This example clears a record and has it destroyed. It builds the server, and lets a file stand in
for counsel's system:

    stet build
    mkdir -p tmp/counsel
    echo '{"taken_at": "2026-12-01T09:00:00Z", "count": 1, "holds": ["HR-7"]}' > tmp/counsel/holds
    python3 -m http.server -b 127.0.0.1 -d tmp/counsel 9000 &
    HOLDS_URL=http://127.0.0.1:9000/holds PULL_EVERY=1s \
      ADMIN_NAME=ada ADMIN_PASSWORD='a long password' tmp/main

Then, in another shell:

    api() { curl -s "127.0.0.1:8080$2" -H "Authorization: Bearer $1" ${3:+--json "$3"}; echo; }
    field() { python3 -c "import json, sys; print(json.load(sys.stdin)['$1'])"; }

    ada=$(curl -s 127.0.0.1:8080/login --json '{"name": "ada", "password": "a long password"}' | field token)
    api $ada /records '{"id": "HR-7", "due": "2026-06-30"}'
    api $ada /records '{"id": "HR-8", "title": "Payroll 2019", "due": "2026-06-30"}'
    robot=$(api $ada /robot/keys '{"label": "shredder", "password": "a long password"}' | field key)

    api $robot /cleared                        # only HR-8, since HR-7 is held
    api $robot /destructions '{"id": "HR-8"}'
    api $ada /history.csv

When counsel releases HR-7, it waits for a sign-off:

    echo '{"taken_at": "2026-12-02T09:00:00Z", "count": 0, "holds": []}' > tmp/counsel/holds
    sleep 2
    api $ada /lifts                            # lift 1 is a hold_released on HR-7
    api $ada /sign-offs '{"lifts": [1], "note": "Matter closed"}'
    api $robot /cleared                        # now HR-7

## Settings
The server reads these from its environment.

| Setting | |
|-|-|
| `HOLDS_URL` | The address of counsel's snapshot, in the format above. `count` is the length of `holds`. Required |
| `HOLDS_TOKEN` | A bearer token for that address, if it needs one |
| `PULL_EVERY` | The wait between pulls, from `1s` to `10m`. It's `1m` by default |
| `ADMIN_NAME`, `ADMIN_PASSWORD` | The first admin |
| `HOST`, `PORT`, `HOSTS` | Where it listens (127.0.0.1:8080), and the names that it answers to |
| `DATA` | The folder for its data (data/) |

Back up `DATA` before you start a new build on it, since an earlier one may not open it afterwards.

## Limits
**Counsel's answer may have no field but `taken_at`, `count` and `holds`.** With any other, even a
harmless or a null one, it's `garbage`, and clearances stop.

**A snapshot may have a million holds, but only if they fit in 16 MiB.** That takes short ids, of 13
bytes or less on average. A million like `HR-2019-000123` are `too_large`, and clearances stop.

**A million holds need 1 GB of memory,** on top of the records and the history. That's for the pull
that replaces them all. 640 MB is enough if they're like `HR-7`, with only single hyphens between
ASCII words, and 2 GB if they're full of compatibility forms that stand for whole phrases. With too
little, the pull fails as `not_saved`, and clearances stop. The limit is `STET_MEMORY`, as in
`STET_MEMORY=1G`, or else the container's or the machine's.

**A snapshot that releases 200,000 records needs 512 MB** in all, with ids like `HR-7` and titles of
100 bytes, and 3 GB with 80-byte ids and the longest titles. Each lift keeps a copy of its record.
Other writes wait for that pull, which takes about 5 s, or 10 s for the larger. One that holds the
earlier ids of 200,000 such smaller records fits in 1 GB.

**Many held records that are due before the cleared ones slow the list's first page.** With 200,000
of them, it takes about 0.6 s, and longer with several callers at once.

**If our clock and counsel's are both far ahead for one pull, clearances stop until that date.**
That snapshot is stored, so every later one is `older`, and no route resets that.

**The CSV can put a `'` inside an id or a title, as well as before it.** That keeps a spreadsheet
from running the text as a formula, or changing it as a number. So `Box 5,+ annex` comes out as
`Box 5,'+ annex`, and a search for that id misses it.

## Routes
A clerk may do all that an auditor may, and an admin all that a clerk may. The robot may use only
its own two routes.

| Route | Who | What |
|-|-|-|
| `GET /cleared` | robot, auditor | The records that are cleared now, with the `snapshot` that cleared them. It's empty while `is_stopped` |
| `POST /destructions` | robot | Reports `{id}` destroyed, and ignores any other field. Unless it's cleared, that gets 409 `on_hold`, `not_due`, `awaiting_snapshot`, `stopped`, `awaiting_sign_off` or `already_destroyed`, or 404 if there's no such record |
| `GET /history.csv` | auditor | Each destroyed record, the snapshot that cleared it, any that flagged it, and its latest sign-off |
| `GET /flags` | auditor | Reported ids and records that a snapshot named, then or later. `cleared_by` is null if the report was refused, and the record may be gone all the same |
| `GET /refused-reports` | auditor | Reports of records that weren't cleared, or were `unknown` |
| `GET /mirror` | auditor | The stored snapshot, how the last pull went, and the count of `open_lifts` |
| `GET /lifts` | auditor | The open `lifts`, lowest number first |
| `POST /sign-offs` | admin | Signs `{lifts, note}`: 1 to 1,000 different numbers, and up to 1,000 bytes that aren't blank. It signs all, or none with 409 `not_open` or `own_change` |
| `GET /sign-offs` | auditor | The signed `lifts`, with `signed_by`, `signed_at` and `note` |
| `GET /records` | auditor | The records that haven't been destroyed |
| `GET /records/ID` | auditor | One record, with a `status` that says why it isn't cleared. Percent-encode the id |
| `POST /records` | clerk | Adds `{id, due, title?}` |
| `PATCH /records/ID`, `DELETE /records/ID` | clerk | Corrects `{id?, due?, title?}`, or removes a record that was entered by mistake. A correction ignores `status`, and refuses other fields. An id that another record has, waiting or destroyed, gets 409 `id_taken` |
| `POST /robot/keys`, `GET /robot/keys`, `DELETE /robot/keys/ID` | admin | Makes a key from `{label, password}`, lists them, or revokes one |
| `POST /accounts`, `GET /accounts`, `DELETE /accounts/ID` | admin | Adds `{name, password, role}`, lists them, or disables one |
| `POST /logout`, `POST /password` | auditor | Ends the session, or sets `{password, new_password}` |
| `POST /login`, `GET /healthz` | anyone | Gives a token for `{name, password}`, or says that the server is up |

Lists of records, lifts, flags and reports come in pages. Pass `limit`, which is 100 by default and
up to 1,000, and a reply's `next` as `from`.

A hold can arrive after the robot has fetched the list, so it should fetch a few records at a time,
and report each at once. **If a report gets a 400, a 401, a 5xx or no answer, the robot should
destroy nothing more,** since that report may have left no trace. It should send it again once the
request, the key or the server has been mended.

## Lifts and sign-offs
A change that takes protection from a record opens a *lift* on its id, whether or not it's due.
**A record with an open lift isn't cleared.** If nothing else keeps it, its status is
`awaiting_sign_off`. A lift stays open until it's undone, or signed by an admin who didn't make the
change, even if the record is removed.

| `kind` | It opens when | It's undone when |
|-|-|-|
| `hold_released` | The stored snapshot named a waiting record, and the newer one doesn't | A stored snapshot names the id again |
| `due_earlier` | Someone moves its due date earlier | The record is due on `was_due` or later |
| `added_again` | Someone adds or corrects a record to an id whose last one was removed, or corrected to another id | Never |
| `moved_off_hold` | Someone corrects a record from a held id, or a newer snapshot names an earlier id of a waiting record and the one before didn't. Not if its present id has the same words | Never |

A lift has its `number`, `kind` and `at`, and the record's `id`, `title` and `due` as they were
then. A release has the newer `snapshot`'s number, and the others have `by`, the account's name. A
`moved_off_hold` has `was_id`, the held id, and is `by` whoever last corrected the record from it.
The other two have `was_due`, the date before the change or the removed record's. If a correction
took that record off the id, it's the latest of its date just before and the `was_due` of each
`due_earlier` that was open on the id.

**Correcting an id doesn't shed a lift.** Each open one follows the record, and then also has
`moved_to`, the new id.

**A record's *earlier ids* are all those that it was corrected from,** with two limits.
- Removing a record forgets its earlier ids.
- Data from a build that didn't keep them still opens, but its past corrections give none.

**Sign-offs have two limits.**
- One person with two accounts counts as two, and any admin can add an account.
- A record that's added under a new id needs no sign-off, even `HR 7` after `HR-7` was removed.

## Flags
An id that the robot reported, accepted or refused, is flagged once the stored snapshot names it. A
waiting or destroyed record is also flagged, under its present id, as soon as both are true:
- Its report was accepted, or a report of any id that it has had was ever refused and kept.
- The stored snapshot names its id, or names an earlier id by a hold that hasn't been signed off for
  this record since that hold last came.

If only earlier ids are so named, the flag has the latest of them as `was_id`.

## What a hold names
**A hold names every record whose id has the same words in the same order.** So a hold on `HR–7`
protects `HR-7`, `hr 7` and `(HR/7)`, though those are three separate records.
- A word is an unbroken run of letters and digits, with their accents. Whatever stands between
  words, or at either end, doesn't count.
- Case, invisible characters and how an accent was typed don't count either. Unicode's compatibility
  forms, such as full-width letters, equal their plain forms. `i`, `I`, `ı` and `İ` are one letter.
- An id with no word, such as `---`, is only named by a hold on that same id.

**Other spellings still miss.** `HR7`, `HR-07` and look-alike letters of another alphabet don't name
`HR-7`, so that record would be cleared and never flagged. Nor does `OʼNeil` name `O'Neil`, since
Unicode calls its `ʼ` (U+02BC) a letter.

## What's proved
A record is *cleared* when all of these are true:
- The stored snapshot doesn't *name* it, which means that no hold has the same words as its id.
- Its due date has ended, and the snapshot was both taken and stored after that.
- The last pull was good, was saved, and ended within the past 15 minutes.
- No lift is open on its id.

**The list**
- Each record on it is cleared, and is shown with its own id, title and due date.
- It says `is_stopped`, and is empty, whenever there's no snapshot or the last pull isn't as above.
  Otherwise it isn't stopped, and its `snapshot` is the stored one.
- If the stored snapshot names an earlier id of a cleared record, then a `moved_off_hold` for that
  hold has been signed, by an admin who didn't make its correction.
- The search for cleared records misses none. That the pages then show each one is only tested.

**Reports**
- The robot's report is accepted exactly when its record is cleared. Just after the clock is set
  back, it has to be cleared by the time before that too.
- An accepted report is in the history as its receipt says, with the snapshot that was in force.
- A refused report destroys nothing. An id's first for each reason is kept, unless the id is
  unreadable or already destroyed.
- No route, even one that's added later, saves a destruction that the saved snapshot, pull and
  lifts don't allow. Only today's route is also proved to heed a pull that couldn't be saved, and a
  clock that was just set back.
- Only an API key can save a report, and the report names that key. That no person or revoked key
  can pass for one is only tested.

**Snapshots**
- Any answer but a complete 200 is a bad pull, unless the pull was canceled, as by a shutdown. So is
  one of over 16 MiB, however few holds it has, though that limit is only tested.
- A snapshot is *whole* exactly when it has as many holds as it says, up to a million, and its date
  and each id are readable. Reading it drops no hold, and makes up none.
- A whole snapshot is a good pull if it's newer than the stored one or the same again, and isn't
  dated ahead of our clock. One that's older, or over 5 minutes ahead, is a bad pull.
- A bad pull leaves the stored snapshot as it was. After a good one, the stored holds are exactly
  those that were read.
- Only a newer snapshot replaces the stored one, and no signed-in caller changes it. It gets the
  next number, and the time when it was stored.

**Corrections**
- A well-formed correction goes through exactly when the record is waiting, and no other record,
  waiting or destroyed, has the id that it asks for. Otherwise it changes nothing.
- The record is then under that id alone, with whatever the request left out as it was. No other
  record changes.
- It opens a lift if the date is earlier, if the new id had been removed, or if the old id is held
  and the new one has other words.
- On any route, a record that's held or has a lift of its own still has a hold or a lift once it's
  given a new id. The one exception is a lift for an earlier date that the same change undoes.
- On any route, a record keeps each id that it was corrected from, until it's removed.
- A new id takes away neither of the two conditions under Flags.

**Lifts and sign-offs**
- No route, even one that's added later, releases a waiting record, moves its date earlier or adds
  a removed id again without opening a new lift of that kind. The lift has the newer snapshot's
  number, or else the caller's account and the old date.
- Each time that a hold comes to a waiting record's earlier id, a new lift opens, in the name of
  whoever last corrected it from that id, unless its present id has the same words.
- A lift gets a number that hasn't been used, and only changes to follow its record to a new id.
- A lift stays open until it's undone, or signed by an admin whose account didn't make the change.
  Correcting a released record to an id that's held undoes the release.
- A newer snapshot ends just the lifts that it undoes, and opens one only on a waiting record that
  it releases, or whose earlier id it newly names. Any other pull leaves the lifts alone.
- An admin's well-formed sign-off is refused only if one of its lifts isn't open or is their own,
  and then signs none. Otherwise it signs just those, and changes no record, hold or other lift.
- No sign-off is ever changed or dropped.

**Flags and the history**
- No two records, waiting or destroyed, have the same id.
- An id with an accepted report, or a refused one that was kept, is flagged as soon as the stored
  snapshot names it. So is a record, as soon as it meets the two conditions under Flags. Nothing
  else is flagged, and the flag names the snapshot that's stored then.
- If a report had been accepted by then, that snapshot is later than the one that cleared the
  record. Otherwise the flag shows the earliest refused report, by any id that the record has had.
- A flag that an earlier build didn't raise is raised by the next newer snapshot that names the id.
- No destruction, flag or refused report is ever changed or dropped.

**Where the proofs stop**
- They go by ids, and not by boxes. A box that's removed and added under another id is a new record,
  so a hold or a report on its old id doesn't reach it.
- They cover the decisions, and what may be stored. That each route and pull passes on just what it
  received, and sends back the right answer as JSON, is mostly only tested.
- They trust the code that tells whether two ids are the same or have the same words, and they
  trust the store to save and find what it's given.
- They don't cover data that was edited by other means.

## What's checked at run time
A change is refused if anyone below a clerk adds, edits or removes a record, other than by the
robot's report. That isn't proved. The rules in src/state/ that are proved are checked on every
change too.

## What's only tested
Tests check the following, and no proof does.
- Which spellings of an id have the same key or the same words, which ids and dates are readable,
  and which bodies are garbage.
- That an unknown id is kept as it was sent and gets 404, and that an earlier build's data opens.
- That a later date undoes a lift, that other edits open none, and that a release or a correction
  opens only one for each loss.
- The names on lifts and sign-offs, the record and the time on a person's lift, the limits on a
  sign-off's request, and which of its errors comes first.
- The limits on a corrected id, which error a refused correction or report gets, and that the
  history has a sign-off from before a correction.
- The `id` and `was_id` on a flag, and that a corrected id's next `added_again` has the latest date.
- Which fields a report or a correction ignores.
- That pulls keep coming, that one which can't be saved is noted and its stop outlasts a restart,
  and the settings' ranges.
- That any record which a clerk can add can be reached by its path.
- Shutdowns, crashes, power cuts and a failing disk, in the middle of a pull, a report, a correction
  or a sign-off. The thorough run tries each single fault there, but few combinations.
- Who may use which route, including a revoked key and a disabled account, and that no token, key or
  password is shown, logged or saved.
- The CSV, the auditors' lists and a record's `status`.
- The whole server against a plain model, and the built one with a million holds, and with a
  snapshot or a history that's large for its memory. The scripts in slow/, which are run by hand,
  release 200,000 records, and hold the earlier ids of as many.
