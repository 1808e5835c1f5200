# Reviews

## 2027-01-07, at 6dff5c7
**No bug found.** The gaps below were all seen on the built server, and are for the owner to decide.

### What was tried
- 12,000 random additions, corrections, removals, sign-offs, reports, snapshots and kills, against a
  separate model of the lifts, the list, the flags and the history.
- Races between two corrections, an addition and a report, and between two admins who disable each
  other. Kills during corrections, a shutdown during a pull, repeated requests, and a second server
  on the same data. Most routes as a stranger, as the robot and in each role.
- Odd ids and titles through paths, paging and the CSV, and due dates from year 0 to 9999. Holds on
  19,000 respellings by case, accent and compatibility form. The only misses had an added accent
  after a Greek iota subscript, where Unicode's own case rules move the accent to another letter.
- Answers from counsel that were cut short, stalled, redirected, compressed, wrongly encoded or
  oddly dated. A million holds, 230,000 records with 200,000 released at once, and a slow download
  of a history of 30,000 rows.
- A data file cut short. After a clean stop, the server refuses it. After a kill, the store logs a
  torn line and opens with what's left.

### For the owner to decide
Worst first. Records are due on 2026-06-30 unless it says otherwise.

1. **A record can be moved from one hold to another with no trace.** Counsel holds the record
   `HR-17`, and also `OLD-1`, which isn't a record. `ada` corrects `HR-17` to `OLD-1`, and no lift
   opens. Counsel releases `OLD-1`. The lift is a plain `hold_released` with `by: null`, so `ada`
   signs it herself, and the robot's report gets 201. Counsel still holds `HR-17`, but there's no
   flag, and neither the lift nor the history mentions that id. Moving it to an id with no hold
   would have needed another admin. Should leaving a hold open a lift even if the new id has one?
2. **A record that may be shredded looks safely held once its id is corrected.** The robot's report
   of `FIN8` gets 409 `stopped`, a clerk corrects the id to `FIN-8`, and counsel holds `FIN-8`. It's
   `on_hold`, and `/flags` is empty. The same happens if the id is corrected between the robot's
   fetch and its report, which gets 404. NOTES.md says that a report stays with the id that was
   sent. Should a hold on the corrected id flag it too?
3. **A hold on a record's earlier id doesn't protect it.** A clerk corrects `TAX-5` to `TAX5`, which
   opens no lift. Counsel then holds `TAX-5`. The record is `cleared`, its report gets 201, and it's
   never flagged. Likewise if `L-1` is released, corrected to `L1` and held again as `L-1`: its lift
   still shows a release, and signing that clears it. Should earlier ids count for holds or flags?
4. **A clerk alone can still bring a date forward.** They remove `Deed-1`, due in 2035, and add
   `Deed 1`, due in 2015. It's `cleared` at once, with no lift. README.md gives this limit. Should an
   id with a removed one's words need a sign-off?
5. **A million holds only fit if their ids average 13 bytes or less.** A million like
   `HR-2019-000123` are over the 16 MiB limit, so each pull is `too_large`, and clearances stop.
   Only NOTES.md gave that limit. Is it enough?
6. **The CSV can put a `'` inside a title or an id,** and not just before it, as NOTES.md says. A
   title's line `- payroll` comes out as `'- payroll`, and the id `Box 5,+ annex` as
   `Box 5,'+ annex`. That guards against formulas, but a search for the id then misses it.

These can hurt too, but earlier tickets accepted them, and they work as described:
- A hold on `HR-7` misses `HR7` and `HR-07`.
- An admin can add a second account, and sign their own change with it.
- After a restart, the previous snapshot clears records for up to 30 s while counsel doesn't answer.
- An older snapshot that names a destroyed record raises no flag.

## 2027-01-07, at 62e3098
**No bug found.** This review looked where the one above didn't, and that one's gaps still stand.

### What was tried
All of it was on the built server.
- A full disk and a failing one, by making the server's writes or syncs fail, during reports,
  corrections and pulls. Then recovery, and a restart while the disk was still full.
- Its clock set back by seconds and by years, set years ahead, and run over the midnight that ends
  a due date, with counsel's clock a little ahead.
- README.md's memory figures. In 640 MB, five snapshots of a million new holds, with kills between.
  In 512 MB, 200,000 records held, released, signed, reported, flagged and downloaded, with
  shutdowns and kills around the release. Also 64 MB filled with records.
- Counsel's address with a query, escapes or a last slash. Repeated, extra and null fields, two
  documents in one answer, a dropped keep-alive connection, and a body that trickles.
- Ids whose keys or words grow the most, through holds, flags and cursors. Odd account names, an
  admin disabling themselves under another spelling, and a restart with the first admin disabled.
- The data folder linked, deleted, and swapped for a copy while in use. After the swap, one report
  still got 201 and was gone after a restart. Within seconds, writes got 503 and clearances stopped.

### For the owner to decide
Worst first. Records are due on 2026-06-30 unless it says otherwise.

1. **A clerk can hide an earlier date from the admin who signs.** `Deed` is due on 2035-06-30.
   `cleo` moves it to 2015-06-30, which opens lift 1. She corrects it to
   `{"id": "X", "due": "2035-06-30"}`, which undoes that lift, removes `X`, and adds `Deed`, due on
   2015-06-30. The only lift is an `added_again` whose `due` and `was_due` are both 2015-06-30. `bob`
   signs what looks like no change, and the report gets 201. No lift, sign-off or row of the history
   shows 2035. Should a lift stay open on its first id when it's undone under another?
2. **Some reports leave no trace, even of a held record.** Counsel holds `A`. A robot that sends the
   record back as `/cleared` gives it, with `title` and `due`, gets 400. One whose key has just been
   revoked gets 401. Neither is in `/refused-reports` or `/flags`, though the box may be gone.
   README.md only tells the robot to stop after a 5xx or no answer. Should the first be taken, or the
   robot be told to stop on these too?
3. **If both clocks are wrong for one pull, clearances stop until that date comes.** Ours and
   counsel's both say 2035, as they might with one time source. That snapshot is stored, and lists a
   deed that's due in 2030. Once the clocks are right, each pull is `older`, even after a restart,
   and no route resets that. If only ours is ahead, nothing goes early, but a report is dated 2035
   for good. Should there be a way to set such a snapshot aside?
4. **An answer with an error in it can count as a snapshot.** A 200 with a new `taken_at` and
   `"count": 0, "holds": [], "error": "database down"` is a good pull, as is one with
   `"next": "page2"`. Records that it releases wait for a sign-off, but clearances don't stop. Should
   an unknown field be garbage?
5. **Held records slow the robot's list.** With 200,000 that are held and due before the cleared
   ones, a first page of `/cleared?limit=5` takes 0.6 s, and up to 9 s with 16 callers at once. A
   robot that fetches a few at a time, as README.md advises, pays that each time that it starts from
   the top. Is that fast enough?
