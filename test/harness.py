"""What the scripts share.

Each is run with the program's path in PROGRAM and a free port in PORT. Counsel's system is played
at the next port.
"""
import csv
import http.client
import http.server
import io
import json
import os
import shutil
import subprocess
import tempfile
import threading
import time
from concurrent.futures import ThreadPoolExecutor
from datetime import datetime, timezone
from pathlib import Path

PORT = int(os.environ["PORT"])
PASSWORD = "a long password"


class Counsel(http.server.BaseHTTPRequestHandler):
    body = b""
    stalls = False  # whether it stops halfway through the body
    has_stalled = threading.Event()

    def do_GET(self):
        body, stalls = Counsel.body, Counsel.stalls
        self.send_response(200)
        self.send_header("content-length", str(len(body)))
        self.end_headers()
        try:
            self.wfile.write(body[: len(body) // 2] if stalls else body)
            if stalls:
                Counsel.has_stalled.set()
                self.rfile.read()
        except ConnectionError:
            pass  # The server was stopped, or has seen that the answer is too large.

    def log_message(self, *_):
        pass


def publish(holds, taken_at=None):
    taken_at = taken_at or datetime.now(timezone.utc).isoformat()
    snapshot = {"taken_at": taken_at, "count": len(holds), "holds": holds}
    Counsel.body = json.dumps(snapshot, separators=(",", ":")).encode()


class Server:
    """Runs the program and counsel's system for a `with` block, in a new folder.

    `data` names a folder in test/ that an earlier build wrote. The program starts on a copy of it.
    """

    def __init__(self, data=None, **more_settings):
        self.folder = tempfile.TemporaryDirectory()
        self.log = Path(self.folder.name) / "server.log"
        self.settings = {
            "HOLDS_URL": f"http://127.0.0.1:{PORT + 1}/holds",
            "PULL_EVERY": "1s",
            "ADMIN_NAME": "ada",
            "ADMIN_PASSWORD": PASSWORD,
        } | more_settings
        if data:
            copy = Path(self.folder.name) / "data"
            copy.mkdir(0o700)
            for file in (Path(__file__).parent / data).iterdir():
                shutil.copy(file, copy)

    def __enter__(self):
        counsel = http.server.ThreadingHTTPServer(("127.0.0.1", PORT + 1), Counsel)
        threading.Thread(target=counsel.serve_forever, daemon=True).start()
        self.start()
        return self

    def __exit__(self, failure, *_):
        self.kill()
        if failure:
            print("The server's log ends:", *self.log.read_text().splitlines()[-20:], sep="\n")
        self.folder.cleanup()

    def start(self):
        self.process = subprocess.Popen(
            [os.environ["PROGRAM"]],
            cwd=self.folder.name,
            env=os.environ | self.settings,
            stdout=subprocess.PIPE,
            stderr=self.log.open("a"),
        )
        assert self.process.stdout.readline(), "the server didn't start"

    def kill(self):
        self.process.kill()
        self.process.wait()

    def shut_down(self):
        self.process.terminate()
        assert self.process.wait(20) == 0, "the server didn't stop cleanly"

    def kill_and_start(self):
        self.kill()
        self.start()


class Client:
    """Keeps one connection open, which is much faster than a new one for each call."""

    def __init__(self):
        self.connection = http.client.HTTPConnection("127.0.0.1", PORT, timeout=60)

    def __enter__(self):
        return self

    def __exit__(self, *_):
        self.connection.close()

    def call(self, token, method, path, body=None, status=200):
        headers = {"content-type": "application/json"}
        if token:
            headers["authorization"] = f"Bearer {token}"
        self.connection.request(method, path, json.dumps(body).encode() if body else None, headers)
        reply = self.connection.getresponse()
        text = reply.read().decode("utf-8-sig")
        assert reply.status == status, f"{method} {path}: {reply.status} {text}"
        return text if path.endswith(".csv") else json.loads(text)


def call(token, method, path, body=None, status=200):
    with Client() as client:
        return client.call(token, method, path, body, status)


def in_parallel(handle, items, clients=16):
    """Calls `handle(client, item)` for each item, from several clients at once."""

    def handle_share(first):
        with Client() as client:
            for item in items[first::clients]:
                handle(client, item)

    with ThreadPoolExecutor(clients) as pool:
        list(pool.map(handle_share, range(clients)))


def sign_in():
    """Returns the admin's token, and a new key for the robot."""
    ada = call(None, "POST", "/login", {"name": "ada", "password": PASSWORD})["token"]
    robot = call(ada, "POST", "/robot/keys", {"label": "r", "password": PASSWORD}, 201)["key"]
    return ada, robot


def history(token):
    return list(csv.DictReader(io.StringIO(call(token, "GET", "/history.csv"))))


def wait_for_mirror(token, what, is_ready):
    began = time.monotonic()
    while not is_ready(mirror := call(token, "GET", "/mirror")):
        assert time.monotonic() - began < 90, f"gave up on {what}: {mirror}"
        time.sleep(0.1)
    print(f"{what}: {time.monotonic() - began:.1f} s", flush=True)


def in_force(number):
    return lambda mirror: not mirror["is_stopped"] and mirror["snapshot"]["number"] == number


def listed(token, path, field):
    """Returns the ids in a list, from all of its pages."""
    ids, cursor = [], ""
    while cursor is not None:
        page = call(token, "GET", f"{path}?limit=1000&from={cursor}")
        ids += [item["id"] for item in page[field]]
        cursor = page["next"]
    return ids


def cleared(token):
    return listed(token, "/cleared", "records")


def sign_all(token, note="Matter closed"):
    while lifts := call(token, "GET", "/lifts?limit=1000")["lifts"]:
        sign_off = {"lifts": [lift["number"] for lift in lifts], "note": note}
        assert call(token, "POST", "/sign-offs", sign_off, 201) == {"signed": len(lifts)}
