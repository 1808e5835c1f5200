# Reviews

## 2027-01-07, at 6dff5c7
**No bug found.** The gaps below were all seen on the built server, and are for the owner to decide.

### What was tried
- 12,000 random additions, corrections, removals, sign-offs, reports, snapshots and kills, against a
  separate model of the lifts, the list, the flags and the history.
- Races between two corrections, an addition and a report, and between two admins who disable each
  other. Kills during corrections, a shutdown during a pull, repeated requests, and a second server
  on the same data. Most routes as a stranger, as the robot and in each role.
- Odd ids and titles through paths, paging and the CSV, and due dates from year 0 to 9999. Holds on
  19,000 respellings by case, accent and compatibility form. The only misses had an added accent
  after a Greek iota subscript, where Unicode's own case rules move the accent to another letter.
- Answers from counsel that were cut short, stalled, redirected, compressed, wrongly encoded or
  oddly dated. A million holds, 230,000 records with 200,000 released at once, and a slow download
  of a history of 30,000 rows.
- A data file cut short. After a clean stop, the server refuses it. After a kill, the store logs a
  torn line and opens with what's left.

### For the owner to decide
Worst first. Records are due on 2026-06-30 unless it says otherwise.

1. **A record can be moved from one hold to another with no trace.** Counsel holds the record
   `HR-17`, and also `OLD-1`, which isn't a record. `ada` corrects `HR-17` to `OLD-1`, and no lift
   opens. Counsel releases `OLD-1`. The lift is a plain `hold_released` with `by: null`, so `ada`
   signs it herself, and the robot's report gets 201. Counsel still holds `HR-17`, but there's no
   flag, and neither the lift nor the history mentions that id. Moving it to an id with no hold
   would have needed another admin. Should leaving a hold open a lift even if the new id has one?
2. **A record that may be shredded looks safely held once its id is corrected.** The robot's report
   of `FIN8` gets 409 `stopped`, a clerk corrects the id to `FIN-8`, and counsel holds `FIN-8`. It's
   `on_hold`, and `/flags` is empty. The same happens if the id is corrected between the robot's
   fetch and its report, which gets 404. NOTES.md says that a report stays with the id that was
   sent. Should a hold on the corrected id flag it too?
3. **A hold on a record's earlier id doesn't protect it.** A clerk corrects `TAX-5` to `TAX5`, which
   opens no lift. Counsel then holds `TAX-5`. The record is `cleared`, its report gets 201, and it's
   never flagged. Likewise if `L-1` is released, corrected to `L1` and held again as `L-1`: its lift
   still shows a release, and signing that clears it. Should earlier ids count for holds or flags?
4. **A clerk alone can still bring a date forward.** They remove `Deed-1`, due in 2035, and add
   `Deed 1`, due in 2015. It's `cleared` at once, with no lift. README.md gives this limit. Should an
   id with a removed one's words need a sign-off?
5. **A million holds only fit if their ids average 13 bytes or less.** A million like
   `HR-2019-000123` are over the 16 MiB limit, so each pull is `too_large`, and clearances stop.
   Only NOTES.md gave that limit. Is it enough?
6. **The CSV can put a `'` inside a title or an id,** and not just before it, as NOTES.md says. A
   title's line `- payroll` comes out as `'- payroll`, and the id `Box 5,+ annex` as
   `Box 5,'+ annex`. That guards against formulas, but a search for the id then misses it.

These can hurt too, but earlier tickets accepted them, and they work as described:
- A hold on `HR-7` misses `HR7` and `HR-07`.
- An admin can add a second account, and sign their own change with it.
- After a restart, the previous snapshot clears records for up to 30 s while counsel doesn't answer.
- An older snapshot that names a destroyed record raises no flag.
