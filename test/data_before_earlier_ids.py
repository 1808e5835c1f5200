#!/usr/bin/env python3
"""Starts on data from the last build that kept no earlier ids.

That build wrote data_before_earlier_ids/. Snapshot 1 holds H-1 and R. cleo corrected TAX-5 to TAX5,
and H-1 to H-2, which opened lift 1. A report of R was refused and flagged.
"""
from harness import Server, call, cleared, in_force, publish, sign_in, wait_for_mirror

# As that build gave them.
LIFT = {
    "number": 1, "kind": "moved_off_hold", "at": "2027-01-07T20:44:29.918Z", "by": "cleo",
    "snapshot": None, "was_due": None, "id": "H-2", "title": "", "due": "2026-06-30",
    "was_id": "H-1",
}
FLAG = {
    "id": "R", "reported_at": "2027-01-07T20:44:29.919Z", "cleared_by": None,
    "named_by": {
        "number": 1, "taken_at": "2026-12-01T09:00:00.000Z",
        "stored_at": "2027-01-07T20:44:29.875Z", "hold_count": 2,
    },
}

publish(["H-1", "R", "TAX-5"], "2026-12-02T09:00:00Z")
with Server("data_before_earlier_ids"):
    ada, robot = sign_in()
    wait_for_mirror(ada, "a hold on a forgotten id", in_force(2))
    assert call(ada, "GET", "/lifts")["lifts"] == [LIFT]
    assert call(ada, "GET", "/flags")["flags"] == [FLAG]
    assert cleared(robot) == ["TAX5"]

    call(ada, "PATCH", "/records/TAX5", {"id": "T5"})
    publish(["H-1", "R", "TAX5"], "2026-12-03T09:00:00Z")
    wait_for_mirror(ada, "a hold on an earlier id", in_force(3))
    assert [lift["was_id"] for lift in call(ada, "GET", "/lifts")["lifts"]] == ["H-1", "TAX5"]
    assert cleared(robot) == []
