#!/usr/bin/env python3
"""Starts on data from the last build that had no lifts.

That build wrote data_before_lifts/. It stored the records HR-1 to HR-4, and the first snapshot
below. It accepted a report of HR-3, and then HR-4 was removed.
"""
from harness import Server, call, cleared, history, in_force, publish, sign_in, wait_for_mirror

publish(["HR-1"], "2026-12-01T09:00:00Z")
with Server("data_before_lifts") as server:
    ada, robot = sign_in()
    last_pull = call(ada, "GET", "/mirror")["last_pull"]
    wait_for_mirror(ada, "the same snapshot", lambda m: m["last_pull"] != last_pull)
    call(ada, "POST", "/records", {"id": "HR-4", "due": "2026-06-30"}, 201)
    assert call(ada, "GET", "/lifts")["lifts"] == [] and cleared(robot) == ["HR-2", "HR-4"]
    [row] = history(ada)
    assert (row["record"], row["signed_off_by"], row["signed_off_at"]) == ("HR-3", "", "")

    publish([], "2026-12-02T09:00:00Z")
    wait_for_mirror(ada, "a newer one", in_force(2))
    [lift] = call(ada, "GET", "/lifts")["lifts"]
    assert (lift["number"], lift["kind"], lift["id"]) == (1, "hold_released", "HR-1")

    server.kill_and_start()
    assert call(ada, "GET", "/lifts")["lifts"] == [lift]
    assert call(ada, "GET", "/records/HR-1")["status"] == "awaiting_sign_off"
