#!/usr/bin/env python3
"""Tries the built server on real sockets and files, with the largest snapshot that it takes."""
import os
from concurrent.futures import ThreadPoolExecutor

from harness import (
    Counsel, Server, call, cleared, history, in_force, listed, publish, sign_all, sign_in,
    wait_for_mirror,
)

MAX_HOLDS = 1_000_000
RECORDS = int(os.environ.get("RECORDS", 2_000))


def padded(holds, prefix):
    """Returns the longest list that's allowed, which nearly fills the largest answer."""
    return holds + [f"{prefix}{n:011}" for n in range(MAX_HOLDS - len(holds))]


ids = [f"R-{n:06}" for n in range(RECORDS)]
held, free = ids[::2], ids[1::2]
publish(held)
with Server() as server:
    ada, robot = sign_in()
    wait_for_mirror(ada, "the first snapshot", in_force(1))

    with ThreadPoolExecutor(16) as pool:
        records = [{"id": id, "title": "t" * 1000, "due": "2020-01-01"} for id in ids]
        list(pool.map(lambda record: call(ada, "POST", "/records", record, 201), records))
        assert cleared(robot) == free
        list(pool.map(lambda id: call(robot, "POST", "/destructions", {"id": id}, 201), free[1:]))
    call(robot, "POST", "/destructions", {"id": held[0]}, 409)

    # A shutdown halfway through a snapshot leaves the previous one in force.
    Counsel.stalls = True
    assert Counsel.has_stalled.wait(30)
    publish(padded(ids, "A "))
    server.shut_down()
    server.start()
    assert cleared(robot) == free[:1]

    server.kill()
    Counsel.stalls = False
    server.start()
    wait_for_mirror(ada, "the largest snapshot", in_force(2))
    assert cleared(robot) == []

    publish(padded([], "B-"))
    wait_for_mirror(ada, "replacing all of it", in_force(3))
    server.kill_and_start()
    assert cleared(robot) == []
    assert sorted(listed(ada, "/lifts", "lifts")) == sorted(held + free[:1])
    sign_all(ada)
    assert cleared(robot) == sorted(held + free[:1])

    rows = history(ada)
    assert sorted(row["record"] for row in rows) == free[1:]
    assert all((row["snapshot"], row["flagged_by_snapshot"]) == ("1", "2") for row in rows)

    publish(padded([], "B-") + ["one more"])
    wait_for_mirror(ada, "one hold too many", lambda m: m["last_pull"].get("fault") == "too_large")
    assert cleared(robot) == []
