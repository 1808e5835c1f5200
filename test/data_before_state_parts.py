#!/usr/bin/env python3
"""Starts on data from the last build that had all its stored types in src/state.stet.

That build wrote data_before_state_parts/. cleo corrected TAX-5 to T5, and L-1 to L1. Snapshot 2
holds L-1, which opened lift 1. A report of L1 was refused and flagged.
"""
from harness import Server, call, in_force, publish, sign_in, wait_for_mirror

# As that build gave them.
LIFT = {
    "number": 1, "kind": "moved_off_hold", "at": "2027-01-07T23:18:10.846Z", "by": "cleo",
    "snapshot": None, "was_due": None, "id": "L1", "title": "", "due": "2026-06-30",
    "was_id": "L-1",
}
FLAG = {
    "id": "L1", "reported_at": "2027-01-07T23:18:10.906Z", "cleared_by": None,
    "named_by": {
        "number": 2, "taken_at": "2026-12-02T09:00:00.000Z",
        "stored_at": "2027-01-07T23:18:10.846Z", "hold_count": 1,
    },
    "was_id": "L-1",
}

publish(["L-1"], "2026-12-02T09:00:00Z")
with Server("data_before_state_parts"):
    ada, _ = sign_in()
    assert call(ada, "GET", "/lifts") == {"lifts": [LIFT], "next": None}
    assert call(ada, "GET", "/flags") == {"flags": [FLAG], "next": None}

    publish(["L-1", "TAX-5"], "2026-12-03T09:00:00Z")
    wait_for_mirror(ada, "a hold on the other earlier id", in_force(3))
    first, second = call(ada, "GET", "/lifts")["lifts"]
    assert first == LIFT
    assert second == LIFT | {"number": 2, "at": second["at"], "id": "T5", "was_id": "TAX-5"}
    assert call(ada, "GET", "/flags") == {"flags": [FLAG], "next": None}
