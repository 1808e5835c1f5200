#!/usr/bin/env python3
"""One snapshot releases 200,000 records, with the longest titles and as long ids as fit in it.

It takes a few minutes, mostly to add the records. After `stet build`, run it from the project's
top:

    PROGRAM=$PWD/tmp/main PORT=8090 slow/large_release.py
"""
import sys
from pathlib import Path

sys.path.insert(0, str(Path(__file__).resolve().parent.parent / "test"))
from harness import (
    Server, call, cleared, in_force, in_parallel, listed, publish, sign_in, wait_for_mirror,
)

RECORDS = 200_000


def add_record(client, id):
    client.call(ada, "POST", "/records", {"id": id, "title": "t" * 1000, "due": "2020-01-01"}, 201)


ids = [f"Box {n:076}" for n in range(RECORDS)]
publish([])
with Server() as server:
    ada, robot = sign_in()
    in_parallel(add_record, ids)

    publish(ids)
    wait_for_mirror(ada, "holding them", in_force(2))
    publish([])
    wait_for_mirror(ada, "releasing them", in_force(3))
    server.kill_and_start()
    assert call(ada, "GET", "/mirror")["open_lifts"] == RECORDS and cleared(robot) == []
    lifted = listed(ada, "/lifts", "lifts")
    assert sorted(lifted) == ids

    # The largest sign-off, for the last lifts.
    sign_off = {"lifts": list(range(RECORDS - 999, RECORDS + 1)), "note": "n" * 1000}
    assert call(ada, "POST", "/sign-offs", sign_off, 201) == {"signed": 1000}
    assert listed(ada, "/sign-offs", "lifts") == lifted[-1000:]
    assert cleared(robot) == sorted(lifted[-1000:])

    publish(ids)
    wait_for_mirror(ada, "undoing the rest", in_force(4))
    assert call(ada, "GET", "/mirror")["open_lifts"] == 0 and cleared(robot) == []
