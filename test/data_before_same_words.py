#!/usr/bin/env python3
"""Starts on data from the last build that matched a hold by its id alone.

That build wrote data_before_same_words/. It stored the records HR-7, HR-8 and HR-9, and the first
snapshot below. It accepted a report of HR-8, and refused one of HR-9.
"""
from harness import Counsel, Server, call, cleared, in_force, publish, sign_in, wait_for_mirror

HOLDS = ["HR\u20117", "HR\u20118", "HR-9"]

publish(HOLDS, "2026-12-01T09:00:00Z")
Counsel.stalls = True
with Server("data_before_same_words") as server:
    ada, robot = sign_in()
    assert call(ada, "GET", "/records/HR-7")["status"] == "on_hold"
    last_pull = call(ada, "GET", "/mirror")["last_pull"]

    server.kill()
    Counsel.stalls = False
    server.start()
    wait_for_mirror(ada, "the same snapshot", lambda m: m["last_pull"] != last_pull)
    assert in_force(1)(call(ada, "GET", "/mirror")) and cleared(robot) == []

    publish(HOLDS, "2026-12-02T09:00:00Z")
    wait_for_mirror(ada, "a newer one", in_force(2))
    flags = call(ada, "GET", "/flags")["flags"]
    assert [(it["id"], it["named_by"]["number"]) for it in flags] == [("HR-8", 2), ("HR-9", 2)]
    assert flags[0]["cleared_by"]["number"] == 1 and flags[1]["cleared_by"] is None

    [refused] = call(ada, "GET", "/refused-reports")["reports"]
    assert (refused["id"], refused["reason"]) == ("HR-9", "on_hold")
    assert refused["reported_at"] == flags[1]["reported_at"] == "2027-01-07T14:45:38.694Z"
