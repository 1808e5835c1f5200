#!/usr/bin/env python3
"""Tries the built server on real sockets and files, with the largest snapshot that it takes.

It runs in an empty folder, with the program's path in PROGRAM and a free port in PORT. Counsel's
system is played at the next port.
"""
import csv
import http.client
import http.server
import io
import json
import os
import subprocess
import threading
import time
from concurrent.futures import ThreadPoolExecutor
from datetime import datetime, timezone

PORT = int(os.environ["PORT"])
PASSWORD = "a long password"
MAX_HOLDS = 1_000_000
RECORDS = int(os.environ.get("RECORDS", 2_000))


class Counsel(http.server.BaseHTTPRequestHandler):
    body = b""
    stalls = False  # whether it stops halfway through the body
    has_stalled = threading.Event()

    def do_GET(self):
        body, stalls = Counsel.body, Counsel.stalls
        self.send_response(200)
        self.send_header("content-length", str(len(body)))
        self.end_headers()
        try:
            self.wfile.write(body[: len(body) // 2] if stalls else body)
            if stalls:
                Counsel.has_stalled.set()
                self.rfile.read()
        except ConnectionError:
            pass  # The server was stopped, or has seen that the answer is too large.

    def log_message(self, *_):
        pass


def publish(holds):
    taken_at = datetime.now(timezone.utc).isoformat()
    snapshot = {"taken_at": taken_at, "count": len(holds), "holds": holds}
    Counsel.body = json.dumps(snapshot, separators=(",", ":")).encode()


def start():
    settings = {
        "HOLDS_URL": f"http://127.0.0.1:{PORT + 1}/holds",
        "PULL_EVERY": "1s",
        "ADMIN_NAME": "ada",
        "ADMIN_PASSWORD": PASSWORD,
    }
    process = subprocess.Popen(
        [os.environ["PROGRAM"]],
        env=os.environ | settings,
        stdout=subprocess.PIPE,
        stderr=open("server.log", "a"),
    )
    assert process.stdout.readline(), "the server didn't start"
    return process


def call(token, method, path, body=None, status=200):
    connection = http.client.HTTPConnection("127.0.0.1", PORT, timeout=60)
    headers = {"content-type": "application/json"}
    if token:
        headers["authorization"] = f"Bearer {token}"
    connection.request(method, path, json.dumps(body) if body else None, headers)
    reply = connection.getresponse()
    text = reply.read().decode("utf-8-sig")
    connection.close()
    assert reply.status == status, f"{method} {path}: {reply.status} {text}"
    return text if path.endswith(".csv") else json.loads(text)


def wait_for_mirror(token, what, is_ready):
    began = time.monotonic()
    while not is_ready(mirror := call(token, "GET", "/mirror")):
        assert time.monotonic() - began < 90, f"gave up on {what}: {mirror}"
        time.sleep(0.1)
    print(f"{what}: {time.monotonic() - began:.1f} s", flush=True)


def in_force(number):
    return lambda mirror: not mirror["is_stopped"] and mirror["snapshot"]["number"] == number


def cleared(token):
    ids, cursor = [], ""
    while cursor is not None:
        page = call(token, "GET", f"/cleared?limit=1000&from={cursor}")
        ids += [record["id"] for record in page["records"]]
        cursor = page["next"]
    return ids


def padded(holds, prefix):
    """Returns the longest list that's allowed, which nearly fills the largest answer."""
    return holds + [f"{prefix}-{n:011}" for n in range(MAX_HOLDS - len(holds))]


counsel = http.server.ThreadingHTTPServer(("127.0.0.1", PORT + 1), Counsel)
threading.Thread(target=counsel.serve_forever, daemon=True).start()
ids = [f"R-{n:06}" for n in range(RECORDS)]
held, free = ids[::2], ids[1::2]
publish(held)
server = start()
try:
    ada = call(None, "POST", "/login", {"name": "ada", "password": PASSWORD})["token"]
    robot = call(ada, "POST", "/robot/keys", {"label": "r", "password": PASSWORD}, 201)["key"]
    wait_for_mirror(ada, "the first snapshot", in_force(1))

    with ThreadPoolExecutor(16) as pool:
        records = [{"id": id, "title": "t" * 1000, "due": "2020-01-01"} for id in ids]
        list(pool.map(lambda record: call(ada, "POST", "/records", record, 201), records))
        assert cleared(robot) == free
        list(pool.map(lambda id: call(robot, "POST", "/destructions", {"id": id}, 201), free[1:]))
    call(robot, "POST", "/destructions", {"id": held[0]}, 409)

    # A shutdown halfway through a snapshot leaves the previous one in force.
    Counsel.stalls = True
    assert Counsel.has_stalled.wait(30)
    publish(padded(ids, "A"))
    server.terminate()
    assert server.wait(20) == 0, "the server didn't stop cleanly"
    server = start()
    assert cleared(robot) == free[:1]

    server.kill()
    server.wait()
    Counsel.stalls = False
    server = start()
    wait_for_mirror(ada, "the largest snapshot", in_force(2))
    assert cleared(robot) == []

    publish(padded([], "B"))
    wait_for_mirror(ada, "replacing all of it", in_force(3))
    server.kill()
    server.wait()
    server = start()
    assert cleared(robot) == sorted(held + free[:1])

    rows = list(csv.DictReader(io.StringIO(call(ada, "GET", "/history.csv"))))
    assert sorted(row["record"] for row in rows) == free[1:]
    assert all((row["snapshot"], row["flagged_by_snapshot"]) == ("1", "2") for row in rows)

    publish(padded([], "B") + ["one more"])
    wait_for_mirror(ada, "one hold too many", lambda m: m["last_pull"].get("fault") == "too_large")
    assert cleared(robot) == []
finally:
    server.kill()
    server.wait()
