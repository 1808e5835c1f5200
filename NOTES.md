# Notes

## Rules that must always hold
1. A record is cleared only if the newest stored snapshot was taken strictly after its due date and
   doesn't name it. A hold names every id that has the same words in the same order.
2. While counsel's system is down or answers with garbage, nothing is cleared.
3. A snapshot that's older than the stored one, or incomplete, never replaces it. A shutdown in the
   middle of a pull leaves the previous one in force.
4. Only a cleared record is listed, or has its report accepted. So one that's reported destroyed was
   on the list at the moment of the report.
5. A record whose hold was released, whose date was moved earlier or that was added again isn't
   cleared until that very change is undone, or signed by an admin who didn't make it. That holds
   through any correction of its id. Nor is one cleared while a hold names one of its earlier ids,
   unless a second person has signed that hold off for it. A sign-off never clears a record that
   rules 1 and 2 wouldn't.
6. Whatever the robot reported, accepted or refused, is flagged once the stored snapshot names it,
   and no correction of an id prevents that. An id has one flag at most.
7. A destruction, the snapshot that cleared it, a flag and a sign-off are never changed or dropped.
8. Only the robot reports destructions, and its key is good for nothing but that and the cleared
   list.
9. No two records, waiting or destroyed, ever have the same id.
10. A correction is made whole or not at all. Even in a crash, it never loses a record or leaves it
    under both ids.

## Other rules that a user would notice
These are the ones that neither SPEC.md nor README.md gives.

### Ids and records
- An id is 1 to 500 bytes of printable text, with no `.` or `..` as a whole part between slashes or
  semicolons. A title is up to 1,000 bytes.
- Two ids are the same if they differ only in case, in spaces at either end, in invisible
  characters, or in how an accent was typed. Case goes by Unicode's default rules, and a space of
  any kind inside an id counts. The robot is given an id as the team spelled it.
- In a hold's words, a letter or a digit is what Unicode calls one, even if it looks like a sign. An
  accent with no letter before it, such as `´`, stands between words. A dot above an `i` never
  counts.
- A due date is a whole day in UTC, so a snapshot is after it from 00:00 UTC on the next day.

### Pulls and snapshots
- A whole snapshot is believed, even with no holds, and has no age limit. While counsel's system
  keeps answering with the same one, that keeps clearing the records that were due before it.
- These are bad pulls too: a snapshot with the stored one's date and other holds, one with a blank
  id, and one whose date has 60 for its seconds. A pull may take 30 s, and follows no redirect.
- A bad pull stops clearances until a good one, even through a restart. An outage is only noticed at
  the next pull. Clearances also stop while our clock is behind the last pull.
- If a pull can't be saved, as on a full disk, the server tries each second to save that stop. A
  report that was already waiting its turn is still judged by the previous snapshot. A start doesn't
  wait for a pull. So after a restart before the disk has taken the stop, the previous snapshot
  clears records until the first pull ends.
- A snapshot is stored together with its lifts or not at all. Only the newest one's holds are kept.

### Reports and flags
- A report of an unknown id is kept as it was sent, unless it's blank, unreadable or over 500 bytes.
- A flag names the first snapshot that held the id once it had been reported. One that arrives out
  of order isn't stored, so it raises none.
- A flag doesn't stop a later report from being accepted, and the history's row then shows the flag.
- A refused report and a flag stay with the id that they were made for, even if the record's is then
  corrected. So one box may be flagged under several ids, and its row in the history only shows the
  flag on its last.

### Lifts and sign-offs
- A snapshot opens one lift for each record that it releases, however many holds had named it.
- A lift is on an id, so it passes to a record that's added again. Adding that record with an
  earlier date's `was_due` or later undoes that lift.
- An `added_again` is the change of whoever added the record or gave it that id, even if that's the
  same record going back. Its `was_due` is from the id's latest removal or correction. A removal by
  a build that had no lifts doesn't count.
- A lift that follows its record keeps its number, and only what happens under the new id undoes it.
  It also stays on the id that it opened on, but not on any between the two.
- A record's sign-offs go with it to a new id, and into the history. Its latest is the one that was
  made last, whatever its lift's number or the clock.
- A note is blank if it has only spaces and invisible characters. A number that no lift ever had is
  `not_open`.

### Corrections and earlier ids
- Respelling an id as the same one opens and moves no lift, and gives no earlier id.
- A correction opens one `moved_off_hold` at most, which also stands for the earlier ids with the
  same words. It opens even if counsel meant the box that really has the old id. A snapshot opens
  one for each earlier id that it newly names.
- A hold on an earlier id comes when a snapshot newly names it, and again at each correction from an
  id with those words, but not when counsel only respells it. It's signed off once each lift that
  opened then is signed. An older one doesn't count, even if it's signed later.

### The history
- The CSV is sent as it's read. It has every destruction and flag from before the download began,
  and may have later ones. A download that's cut off, as by a shutdown, ends as a broken transfer.
- A signer's name gets a `'` as an id or a title does. A spreadsheet may still show an id such as
  MAR12 as a date.

### Accounts, keys and requests
- An admin chooses a new account's first password, and can disable any account but their own.
- A revoked robot key stays listed for good, since the history names it. There's no limit on keys.
- A body of over 64 KiB gets 413, on any route.
