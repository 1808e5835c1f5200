#!/usr/bin/env python3
"""One snapshot releases 200,000 records, with the longest titles and as long ids as fit in it.

It takes a few minutes, mostly to add the records. After `stet build`, run it from the project's
top:

    PROGRAM=$PWD/tmp/main PORT=8090 slow/large_release.py
"""
import http.client
import json
import os
import sys
import tempfile
from concurrent.futures import ThreadPoolExecutor
from pathlib import Path

sys.path.insert(0, str(Path(__file__).resolve().parent.parent / "test"))
from harness import (
    PORT, call, cleared, in_force, listed, publish, sign_in, start, start_counsel, wait_for_mirror,
)

RECORDS = 200_000
CLIENTS = 16


def add_records(ids):
    """It keeps one connection open, since a new one for each record would take much longer."""
    connection = http.client.HTTPConnection("127.0.0.1", PORT, timeout=60)
    headers = {"content-type": "application/json", "authorization": f"Bearer {ada}"}
    for id in ids:
        record = {"id": id, "title": "t" * 1000, "due": "2020-01-01"}
        connection.request("POST", "/records", json.dumps(record).encode(), headers)
        reply = connection.getresponse()
        assert reply.read() and reply.status == 201


folder = tempfile.TemporaryDirectory()
os.chdir(folder.name)
start_counsel()
ids = [f"Box {n:076}" for n in range(RECORDS)]
publish([])
server = start()
try:
    ada, robot = sign_in()
    with ThreadPoolExecutor(CLIENTS) as pool:
        list(pool.map(add_records, [ids[n::CLIENTS] for n in range(CLIENTS)]))

    publish(ids)
    wait_for_mirror(ada, "holding them", in_force(2))
    publish([])
    wait_for_mirror(ada, "releasing them", in_force(3))
    server.kill()
    server.wait()
    server = start()
    assert call(ada, "GET", "/mirror")["open_lifts"] == RECORDS and cleared(robot) == []
    lifted = listed(ada, "/lifts", "lifts")
    assert sorted(lifted) == ids

    # The largest sign-off, for the last lifts.
    sign_off = {"lifts": list(range(RECORDS - 999, RECORDS + 1)), "note": "n" * 1000}
    assert call(ada, "POST", "/sign-offs", sign_off, 201) == {"signed": 1000}
    assert listed(ada, "/sign-offs", "lifts") == lifted[-1000:]
    assert cleared(robot) == sorted(lifted[-1000:])

    publish(ids)
    wait_for_mirror(ada, "undoing the rest", in_force(4))
    assert call(ada, "GET", "/mirror")["open_lifts"] == 0 and cleared(robot) == []
finally:
    server.kill()
    server.wait()
