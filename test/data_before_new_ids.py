#!/usr/bin/env python3
"""Starts on data from the last build that couldn't correct an id.

That build wrote data_before_new_ids/. Snapshot 2 released HR-1, and ada signed that lift. Snapshot
3 released HR-2, and that lift is still open.
"""
from harness import Server, call, cleared, history, publish, sign_all, sign_in, wait_for_mirror

publish([], "2026-12-03T09:00:00Z")
with Server("data_before_new_ids") as server:
    ada, robot = sign_in()
    last_pull = call(ada, "GET", "/mirror")["last_pull"]
    wait_for_mirror(ada, "the same snapshot", lambda m: m["last_pull"] != last_pull)
    [lift] = call(ada, "GET", "/lifts")["lifts"]
    assert (lift["number"], lift["id"]) == (2, "HR-2") and cleared(robot) == ["HR-1"]

    # The longest ids and titles.
    first, second = "A" * 500, "İ" * 250
    call(ada, "PATCH", "/records/HR-1", {"id": first, "title": "t" * 1000})
    call(ada, "PATCH", "/records/HR-2", {"id": second, "title": "t" * 1000})
    server.kill_and_start()
    assert call(ada, "GET", "/lifts")["lifts"] == [lift | {"moved_to": second}]
    assert cleared(robot) == [first]

    sign_all(ada)
    for id in [first, second]:
        call(robot, "POST", "/destructions", {"id": id}, 201)
    signers = [(row["record"], row["signed_off_by"]) for row in history(ada)]
    assert signers == [(first, "ada"), (second, "ada")]
