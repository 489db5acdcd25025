#!/usr/bin/env python3
# Retires a card of 600 terminals with the built program, over real sockets, and then undoes that.
# The API throttles, fails and loses replies, and the first run each way is killed partway through.
import collections
import copy
import http.server
import json
import os
import random
import subprocess
import threading
import time
import urllib.parse

CAPACITY, IDS, CALLS_PER_SECOND = 64, range(1, 71), 600
chance = random.Random(1)
lock = threading.Lock()
ports = {f"1/{card}/{n}": {} for card in (1, 2) for n in range(10)}  # port -> serial -> (id, profile)
operations, pending, recent, violations = {}, {}, collections.deque(), []
counts = collections.Counter()

moves = [(f"ALCL{n:08X}", f"1/1/{n // 60}", f"1/2/{n % 10}") for n in range(600)]
for n, (serial, old, _) in enumerate(moves):
    ports[old][serial] = (n % 60 + 1, "basic")
for n in range(5):  # This leaves port 1/2/0 one place short.
    ports["1/2/0"][f"HWTC{n:08X}"] = (2 * n + 1, "basic")
unpatched = {moves[n][0] for n in (1, 202, 403)}  # These get no light on the new card.
at_first = copy.deepcopy(ports)


def places(serial):
    return [
        {"port": name, "id": onus[serial][0], "profile": onus[serial][1]}
        for name, onus in ports.items()
        if serial in onus
    ]


def perform(order):
    serial, onus = order["serial"], ports[order["port"]]
    if order["action"] == "deactivate":
        return {"state": "done" if onus.pop(serial, None) else "failed"}
    is_free = order["id"] in IDS and all(order["id"] != taken for taken, _ in onus.values())
    if places(serial) or not is_free or len(onus) >= CAPACITY:
        violations.append(order)
    if serial in unpatched and order["port"].startswith("1/2/"):
        return {"state": "failed", "reason": "no light"}
    onus[serial] = (order["id"], order["profile"])
    return {"state": "done"}


def answer(method, url, body):
    now = time.monotonic()
    counts["calls"] += 1
    while recent and recent[0] < now - 1:
        recent.popleft()
    recent.append(now)
    if len(recent) > CALLS_PER_SECOND or counts["calls"] % 1500 == 0:
        return 429, {}

    for name in [name for name, (due, _) in pending.items() if due <= now]:
        operations[name] = perform(pending.pop(name)[1])

    query = dict(urllib.parse.parse_qsl(url.query))
    if url.path == "/registrations":
        return 200, {"registrations": places(query["serial"])}
    if url.path == "/ports":
        onus = [{"serial": serial, "id": id} for serial, (id, _) in ports[query["name"]].items()]
        limits = {"capacity": CAPACITY, "first_id": IDS[0], "last_id": IDS[-1]}
        return 200, {"name": query["name"], "onus": onus, **limits}

    name = url.path.removeprefix("/operations/")
    if method == "PUT" and name not in operations:
        operations[name] = {"state": "pending"}
        pending[name] = (now + chance.uniform(0, 0.3), json.loads(body))
    if method == "DELETE" and (pending.pop(name, None) or name not in operations):
        operations[name] = {"state": "failed", "reason": "canceled"}
    return (200, operations[name]) if name in operations else (404, {})


class Api(http.server.BaseHTTPRequestHandler):
    protocol_version = "HTTP/1.1"
    disable_nagle_algorithm = True

    def respond(self):
        size = int(self.headers.get("Content-Length", 0))
        body = self.rfile.read(size)
        with lock:
            luck = chance.random()
            if len(body) < size or luck < 0.01:
                status, value = 500, {}
            else:
                status, value = answer(self.command, urllib.parse.urlsplit(self.path), body)
        if luck > 0.99:  # The work is done, but the reply is lost.
            self.close_connection = True
            return
        reply = json.dumps(value).encode()
        self.send_response(status)
        if status == 429:
            self.send_header("Retry-After", "1")
        self.send_header("Content-Length", str(len(reply)))
        self.end_headers()
        self.wfile.write(reply)

    do_GET = do_PUT = do_DELETE = respond

    def handle(self):
        try:
            super().handle()
        except ConnectionError:  # The client was killed.
            pass

    def log_message(self, *_):
        pass


class Server(http.server.ThreadingHTTPServer):
    request_queue_size = 128


server = Server(("127.0.0.1", int(os.environ["PORT"])), Api)
threading.Thread(target=server.serve_forever, daemon=True).start()
with open("moves.csv", "w") as file:
    file.write("serial,old_port,new_port,profile\n")
    file.writelines(f"{serial},{old},{new},gold\n" for serial, old, new in moves)

settings = {**os.environ, "PON_API_URL": os.environ["URL"], "PON_API_TOKEN": "test-token"}
command = [os.environ["PROGRAM"], "moves.csv", "--log", "moves.log", "--rate", "30000", "--parallel", "40"]


def kill_partway(*options):
    with subprocess.Popen([*command, *options], env=settings, stdout=subprocess.PIPE) as first:
        for _ in range(150):
            assert first.stdout.readline(), "the first run ended early"
        first.kill()


def rerun():
    run = subprocess.run(command, env=settings, capture_output=True, text=True, timeout=300)
    assert not violations, violations
    assert run.stderr == "ponmove: 596 completed, 3 rolled back, 1 skipped, 0 stranded\n", run.stderr
    assert run.returncode == 1

    with open("moves.log") as log:
        ended = [line for line in map(json.loads, log) if line["event"] == "ended"]
    outcomes = {line["move"]["serial"]: line["outcome"] for line in ended}
    for serial, old, new in moves:
        expected = (new, "gold") if outcomes[serial] == "completed" else (old, "basic")
        assert [(place["port"], place["profile"]) for place in places(serial)] == [expected], serial


kill_partway()
rerun()
calls = counts["calls"]
rerun()
assert counts["calls"] - calls < 100, "completed moves were looked at again"

kill_partway("--undo")
undo = subprocess.run([*command, "--undo"], env=settings, capture_output=True, text=True, timeout=300)
assert not violations, violations
assert undo.stderr == "ponmove: 600 completed, 0 rolled back, 0 skipped, 0 stranded\n", undo.stderr
assert undo.returncode == 0 and ports == at_first
