#!/usr/bin/env python3
"""Whatever the server can store, auditors can read back, even several at once while it's in use.

The history here takes about a quarter of the server's memory.
"""
from concurrent.futures import ThreadPoolExecutor

from harness import Server, call, history, in_force, listed, publish, sign_in, wait_for_mirror

TITLE = "t" * 1000


def dispose_of(id):
    call(ada, "POST", "/records", {"id": id, "title": TITLE, "due": "2020-01-01"}, 201)
    call(robot, "POST", "/destructions", {"id": id}, 201)


def audit():
    """Everything from before it began is there, once and in order."""
    assert listed(ada, "/flags", "flags") == flagged

    rows = history(ada)
    assert len({row["record"] for row in rows}) == len(rows)
    assert sorted(row["record"] for row in rows[: len(ids)]) == ids
    assert all(row["title"] == TITLE for row in rows)
    assert sorted(row["record"] for row in rows if row["flagged_by_snapshot"]) == flagged
    times = [row["reported_at"] for row in rows]
    assert times == sorted(times)


publish([])
with Server(STET_MEMORY="64M", STET_CORES="2"):
    ada, robot = sign_in()
    wait_for_mirror(ada, "the first snapshot", in_force(1))
    ids = [f"R-{n:06}" for n in range(15_000)]
    with ThreadPoolExecutor(16) as pool:
        list(pool.map(dispose_of, ids))

    flagged = ids[::3]
    publish(flagged)
    wait_for_mirror(ada, "the flags", in_force(2))
    audit()

    with ThreadPoolExecutor(4) as pool:
        audits = [pool.submit(audit) for _ in range(4)]
        for n in range(300):
            dispose_of(f"later-{n}")
        for each in audits:
            each.result()
