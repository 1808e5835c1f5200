#!/usr/bin/env python3
"""One snapshot holds the earlier ids of 200,000 records, in the memory that README.md gives.

It takes a few minutes. After `stet build`, run it from the project's top:

    PROGRAM=$PWD/tmp/main PORT=8090 slow/many_earlier_ids.py
"""
import http.client
import json
import os
import sys
import tempfile
from concurrent.futures import ThreadPoolExecutor
from pathlib import Path

sys.path.insert(0, str(Path(__file__).resolve().parent.parent / "test"))
from harness import (
    PORT, call, cleared, in_force, listed, publish, sign_in, start, start_counsel, wait_for_mirror,
)

RECORDS = 200_000
REPORTED = 20_000
CLIENTS = 16


def add_and_correct(numbers):
    connection = http.client.HTTPConnection("127.0.0.1", PORT, timeout=60)

    def send(token, method, path, body, status):
        headers = {"content-type": "application/json", "authorization": f"Bearer {token}"}
        connection.request(method, path, json.dumps(body).encode(), headers)
        reply = connection.getresponse()
        assert reply.read() and reply.status == status

    for n in numbers:
        record = {"id": f"A-{n}", "title": "t" * 100, "due": "2020-01-01"}
        send(ada, "POST", "/records", record, 201)
        send(ada, "PATCH", f"/records/A-{n}", {"id": f"B-{n}"}, 200)
        if n < REPORTED:
            send(robot, "POST", "/destructions", {"id": f"A-{n}"}, 404)


folder = tempfile.TemporaryDirectory()
os.chdir(folder.name)
start_counsel()
publish([])
server = start(STET_MEMORY="1G")
try:
    ada, robot = sign_in()
    with ThreadPoolExecutor(CLIENTS) as pool:
        list(pool.map(add_and_correct, [range(n, RECORDS, CLIENTS) for n in range(CLIENTS)]))

    publish([f"A-{n}" for n in range(RECORDS)])
    wait_for_mirror(ada, "holding their earlier ids", in_force(2))
    server.kill()
    server.wait()
    server = start(STET_MEMORY="1G")
    assert call(ada, "GET", "/mirror")["open_lifts"] == RECORDS and cleared(robot) == []
    flagged = sorted(f"{letter}-{n}" for letter in "AB" for n in range(REPORTED))
    assert listed(ada, "/flags", "flags") == flagged
finally:
    server.kill()
    server.wait()
