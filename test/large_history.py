#!/usr/bin/env python3
"""Reads back a history that takes about a quarter of the server's memory."""
from concurrent.futures import ThreadPoolExecutor

from harness import call, history, in_force, publish, sign_in, start, start_counsel, wait_for_mirror

TITLE = "t" * 1000


def dispose_of(id):
    call(ada, "POST", "/records", {"id": id, "title": TITLE, "due": "2020-01-01"}, 201)
    call(robot, "POST", "/destructions", {"id": id}, 201)


start_counsel()
publish([])
server = start(STET_MEMORY="64M", STET_CORES="2")
try:
    ada, robot = sign_in()
    wait_for_mirror(ada, "the first snapshot", in_force(1))
    ids = [f"R-{n:06}" for n in range(15_000)]
    with ThreadPoolExecutor(16) as pool:
        list(pool.map(dispose_of, ids))

    assert sorted(row["record"] for row in history(ada)) == ids
finally:
    server.kill()
    server.wait()
