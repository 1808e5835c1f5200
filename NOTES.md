# Notes

## Open questions about the spec
- **What does counsel's system send?** The spec doesn't say, and the team can't change it. We assume
  one JSON document with `taken_at`, `count` and `holds`. The count is how a list that's cut short
  is told from a short list. If the real format differs, only src/upstream.stet has to change.
- **When does a due date end?** We take a due date as a whole day in UTC, so a snapshot is "strictly
  after" it from 00:00 UTC on the next day. West of Greenwich that's still the evening of the due
  date. A team for whom that matters has to enter the next day.
- **What if the robot has already destroyed a record when its report is refused?** A hold can arrive
  between the list and the report. The spec says that a reported record was on the list, so the
  report is refused. We also keep it for the auditors, since the record may really be gone.
- **How old may the snapshot in force be?** The spec sets no age. While counsel's system keeps
  answering with the same snapshot, that one keeps clearing the records that were due before it.

## Rules that must always hold
1. A record is cleared only if the newest stored snapshot was taken strictly after its due date and
   doesn't name it.
2. While counsel's system is down or answers with garbage, nothing is cleared.
3. A snapshot that's older than the stored one, or incomplete, never replaces it. A shutdown in the
   middle of a pull leaves the previous one in force.
4. A record that's reported destroyed was on the cleared list at the moment of the report.
5. A destroyed record that a later snapshot names is flagged, and stays flagged.
6. A destruction, and the snapshot that cleared it, are never changed or dropped from the history.
7. Only the robot reports destructions, and its key is good for nothing but that and the cleared
   list.
