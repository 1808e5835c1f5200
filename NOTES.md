# Notes

## Rules that must always hold
1. A record is cleared only if the newest stored snapshot was taken strictly after its due date and
   doesn't name it. A hold names every id that has the same words in the same order, and no record
   that's so named is listed or has its report accepted.
2. While counsel's system is down or answers with garbage, nothing is cleared.
3. A snapshot that's older than the stored one, or incomplete, never replaces it. A shutdown in the
   middle of a pull leaves the previous one in force.
4. A record that's reported destroyed was on the cleared list at the moment of the report.
5. Whatever the robot reported, accepted or refused, is flagged once the stored snapshot names it,
   and stays flagged. An id has one flag at most, which never changes.
6. A destruction, and the snapshot that cleared it, are never changed or dropped from the history.
7. Only the robot reports destructions, and its key is good for nothing but that and the cleared
   list.
8. A record whose hold was released, whose date was moved earlier or that was added again isn't
   listed, and its report isn't accepted, until that very change is undone, or signed by an admin
   who didn't make it. That holds through any correction of its id.
9. A sign-off never clears a record that rules 1 and 2 wouldn't.
10. A sign-off is never changed or dropped.
11. No two records, waiting or destroyed, ever have the same id.
12. A correction is made whole or not at all. Even in a crash, it never loses a record or leaves it
    under both ids.
13. A record isn't cleared while a hold names one of its earlier ids, unless a second person has
    signed that hold off for it.
14. No correction of an id keeps a reported record from being flagged.

## Other rules that a user would notice
- Two ids are the same if they differ only in case, in spaces at either end, in invisible
  characters, or in how an accent was typed. Case goes by Unicode's default rules, and a space of
  any kind inside an id counts. The robot is given an id as the team spelled it.
- In a hold's words, a letter or a digit is what Unicode calls one, even if it looks like a sign. An
  accent with no letter before it, such as `´`, stands between words. A dot above an `i` never
  counts.
- An id is 1 to 500 bytes of printable text, with no `.` or `..` as a whole part between slashes or
  semicolons. A title is up to 1,000 bytes. A destroyed record's id can't be used again.
- Counsel's system sends one JSON document with `taken_at`, `count` and `holds`. The count is how a
  list that's cut short is told from a short list. A whole snapshot is believed, even with no holds.
- A due date is a whole day in UTC, so a snapshot is after it from 00:00 UTC on the next day.
- A snapshot has no age limit. While counsel's system keeps answering with the same one, that keeps
  clearing the records that were due before it.
- A start doesn't wait for a pull. So if the server is restarted before the disk has taken a stop,
  the previous snapshot clears records until the first pull ends.
- Any bad pull stops clearances until a good one, even through a restart. The stored snapshot coming
  again counts as a good one. An outage is only noticed at the next pull.
- These are bad pulls too: an older snapshot, one with the stored one's date and other holds, one
  that's dated over 5 minutes ahead of our clock, one with a blank or unreadable id, and one of over
  a million holds or 16 MiB. A date whose seconds are 60 is garbage. A pull may take 30 s, and
  follows no redirect.
- A pull that can't be saved, as on a full disk or when it doesn't fit in memory, stops clearances.
  The server tries each second to save that stop. A report that was already waiting its turn when
  the save failed is still judged by the previous snapshot.
- Clearances also stop when no pull has gone well for 15 minutes, as after the service has been
  down, or while our clock is behind the last pull.
- Our own clock has to agree: a snapshot clears a record only if it was also stored after the due
  date.
- The first refused report of an id is kept for each reason. A report of an unknown id gets 404, and
  is kept as it was sent, unless it's blank, unreadable or over 500 bytes.
- A flag names the first snapshot that held the id once it had been reported. It shows the accepted
  report if there was one by then, and otherwise the refused one with the earliest time, by any id
  that the record has had. It doesn't stop a later report from being accepted, and the history's row
  then shows it.
- Only a stored snapshot raises flags, so one that arrives out of order raises none. A flag that an
  earlier build didn't raise waits for the next newer snapshot that names the id.
- Only the newest snapshot's holds are kept. The history has each clearing snapshot's number and
  date.
- A lift is on an id, so it passes to a record that's added again. Adding that record with an
  earlier date's `was_due` or later undoes that lift. Only a sign-off ends an `added_again`.
- An `added_again` is the change of whoever added the record or gave it that id, and its `was_due`
  is from the id's latest removal or correction. A removal by a build that had no lifts doesn't
  count.
- A lift follows its record to a corrected id, with the same number, and only what happens under
  that id undoes it. It also stays on the id that it opened on, but not on any between the two.
- A held record that's given an id with other words waits for a sign-off, even if counsel meant the
  box that really has the old id. Respelling an id as the same one opens and moves no lift, and
  gives no earlier id.
- A corrected record's old id counts as removed. It's free, but the next record to take it waits for
  a sign-off, even if that's the same one going back.
- A correction opens one `moved_off_hold` at most, which also stands for the earlier ids with the
  same words. A snapshot opens one for each earlier id that it newly names. A hold that counsel only
  respells isn't a new one.
- A refused report and a flag stay with the id that they were made for, even if the record's is then
  corrected. So one box may be flagged under several ids, and its row in the history only shows the
  flag on its last. A record's sign-offs go with it into the history.
- A hold on an earlier id comes when a snapshot newly names it, and again at each correction from an
  id with those words. It's signed off once each lift that opened then is signed. An older one
  doesn't count, even if it's signed later.
- A snapshot is stored together with its lifts or not at all. It opens one for each record that it
  releases, however many holds had named it.
- A record's latest sign-off is the one that was made last, whatever its lift's number or the clock.
- A note is blank if it has only spaces and invisible characters. A number that no lift ever had is
  `not_open`. A body of over 64 KiB gets 413, as on any route.
- The CSV is sent as it's read. It has every destruction and flag from before the download began,
  and may have later ones. A download that's cut off, as by a shutdown, ends as a broken transfer.
- In the CSV, a `'` goes before an id, a title or a name that would run as a formula or be changed
  as a number. A spreadsheet may still show an id such as MAR12 as a date.
- An admin chooses a new account's first password, and can disable any account but their own.
- A revoked robot key stays listed for good, since the history names it. There's no limit on keys.
