#!/usr/bin/env python3
"""Sends a snapshot that doesn't fit in the server's memory. A scene has no memory limit."""
from harness import Counsel, Server, call, cleared, in_force, publish, sign_in, wait_for_mirror

publish([])
with Server(STET_MEMORY="64M", STET_CORES="2") as server:
    ada, robot = sign_in()
    wait_for_mirror(ada, "the first snapshot", in_force(1))
    for id in ["free", "held"]:
        call(ada, "POST", "/records", {"id": id, "due": "2020-01-01"}, 201)
    assert cleared(robot) == ["free", "held"]

    publish(["held"] + [f"H-{n:011}" for n in range(500_000)])
    wait_for_mirror(ada, "a failed pull", lambda m: m["last_pull"].get("fault") == "not_saved")

    # The operator sees that and restarts the server, whose first pull is slow.
    Counsel.stalls = True
    assert Counsel.has_stalled.wait(30)
    server.shut_down()
    server.start()
    assert cleared(robot) == [], "the restart lifted the stop"
    assert call(robot, "POST", "/destructions", {"id": "held"}, 409)["error"] == "stopped"

    server.kill()
    Counsel.stalls = False
    publish(["held"])
    server.start()
    wait_for_mirror(ada, "a snapshot that fits", in_force(2))
    assert cleared(robot) == ["free"]
