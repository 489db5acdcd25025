# The management API of API.md, for the scripts here. It throttles, fails and loses replies, and
# notes each activation that breaks a rule. Importing it starts it.
import collections
import http.server
import json
import os
import random
import threading
import time
import urllib.parse

CAPACITY, IDS, CALLS_PER_SECOND = 64, range(1, 71), 600
chance = random.Random(1)
lock = threading.Lock()
ports = {f"1/{card}/{n}": {} for card in (1, 2) for n in range(10)}  # port -> serial -> (id, profile)
unpatched = set()  # These get no light on card 2.
operations, pending, recent, violations = {}, {}, collections.deque(), []
counts = collections.Counter()
settings = {**os.environ, "PON_API_URL": os.environ["URL"], "PON_API_TOKEN": "test-token"}


def places(serial):
    return [
        {"port": name, "id": onus[serial][0], "profile": onus[serial][1]}
        for name, onus in ports.items()
        if serial in onus
    ]


def perform(order):
    serial, onus = order["serial"], ports[order["port"]]
    if order["action"] == "deactivate":
        return {"state": "done" if onus.pop(serial, None) else "failed"}
    is_free = order["id"] in IDS and all(order["id"] != taken for taken, _ in onus.values())
    if places(serial) or not is_free or len(onus) >= CAPACITY:
        violations.append(order)
    if serial in unpatched and order["port"].startswith("1/2/"):
        return {"state": "failed", "reason": "no light"}
    onus[serial] = (order["id"], order["profile"])
    return {"state": "done"}


def answer(method, url, body):
    now = time.monotonic()
    counts["calls"] += 1
    while recent and recent[0] < now - 1:
        recent.popleft()
    recent.append(now)
    if len(recent) > CALLS_PER_SECOND or counts["calls"] % 1500 == 0:
        return 429, {}

    for name in [name for name, (due, _) in pending.items() if due <= now]:
        operations[name] = perform(pending.pop(name)[1])

    query = dict(urllib.parse.parse_qsl(url.query))
    if url.path == "/registrations":
        return 200, {"registrations": places(query["serial"])}
    if url.path == "/ports":
        onus = [{"serial": serial, "id": id} for serial, (id, _) in ports[query["name"]].items()]
        limits = {"capacity": CAPACITY, "first_id": IDS[0], "last_id": IDS[-1]}
        return 200, {"name": query["name"], "onus": onus, **limits}

    name = url.path.removeprefix("/operations/")
    if method == "PUT" and name not in operations:
        operations[name] = {"state": "pending"}
        pending[name] = (now + chance.uniform(0, 0.3), json.loads(body))
    if method == "DELETE" and (pending.pop(name, None) or name not in operations):
        operations[name] = {"state": "failed", "reason": "canceled"}
    return (200, operations[name]) if name in operations else (404, {})


class Api(http.server.BaseHTTPRequestHandler):
    protocol_version = "HTTP/1.1"
    disable_nagle_algorithm = True

    def respond(self):
        size = int(self.headers.get("Content-Length", 0))
        body = self.rfile.read(size)
        with lock:
            luck = chance.random()
            if len(body) < size or luck < 0.01:
                status, value = 500, {}
            else:
                status, value = answer(self.command, urllib.parse.urlsplit(self.path), body)
        if luck > 0.99:  # The work is done, but the reply is lost.
            self.close_connection = True
            return
        reply = json.dumps(value).encode()
        self.send_response(status)
        if status == 429:
            self.send_header("Retry-After", "1")
        self.send_header("Content-Length", str(len(reply)))
        self.end_headers()
        self.wfile.write(reply)

    do_GET = do_PUT = do_DELETE = respond

    def handle(self):
        try:
            super().handle()
        except ConnectionError:  # The client was killed.
            pass

    def log_message(self, *_):
        pass


class Server(http.server.ThreadingHTTPServer):
    request_queue_size = 128


server = Server(("127.0.0.1", int(os.environ["PORT"])), Api)
threading.Thread(target=server.serve_forever, daemon=True).start()
