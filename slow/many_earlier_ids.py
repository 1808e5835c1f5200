#!/usr/bin/env python3
"""One snapshot holds the earlier ids of 200,000 records, in the memory that README.md gives.

It takes a few minutes. After `stet build`, run it from the project's top:

    PROGRAM=$PWD/tmp/main PORT=8090 slow/many_earlier_ids.py
"""
import sys
from pathlib import Path

sys.path.insert(0, str(Path(__file__).resolve().parent.parent / "test"))
from harness import (
    Server, call, cleared, in_force, in_parallel, listed, publish, sign_in, wait_for_mirror,
)

RECORDS = 200_000
REPORTED = 20_000


def add_and_correct(client, n):
    record = {"id": f"A-{n}", "title": "t" * 100, "due": "2020-01-01"}
    client.call(ada, "POST", "/records", record, 201)
    client.call(ada, "PATCH", f"/records/A-{n}", {"id": f"B-{n}"})
    if n < REPORTED:
        client.call(robot, "POST", "/destructions", {"id": f"A-{n}"}, 404)


publish([])
with Server(STET_MEMORY="1G") as server:
    ada, robot = sign_in()
    in_parallel(add_and_correct, range(RECORDS))

    publish([f"A-{n}" for n in range(RECORDS)])
    wait_for_mirror(ada, "holding their earlier ids", in_force(2))
    server.kill_and_start()
    assert call(ada, "GET", "/mirror")["open_lifts"] == RECORDS and cleared(robot) == []
    flagged = sorted(f"{letter}-{n}" for letter in "AB" for n in range(REPORTED))
    assert listed(ada, "/flags", "flags") == flagged
