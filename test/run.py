#!/usr/bin/env python3
# Runs the built program, $PROGRAM, over real sockets, on a long feed and a large batch.
# An argument sets the number of events.
import http.server
import json
import os
import pathlib
import subprocess
import sys
import threading
import time
import urllib.parse

EVENTS = int(sys.argv[1]) if len(sys.argv) > 1 else 100_000
PAGE_SIZE = 5_000
KINDS = ["complaint", "hard_bounce", "unsubscribe", "soft_bounce"]
submitted = {}
preferences_may_answer = threading.Event()
preferences_may_answer.set()


def event(number):
    return {"type": KINDS[number % 4], "address": f"User{number}@Example.COM", "at": "2020-01-01T00:00:00Z"}


class Services(http.server.BaseHTTPRequestHandler):
    def do_GET(self):
        url = urllib.parse.urlparse(self.path)
        total = {"/provider/events": EVENTS, "/preferences/events": 0}[url.path]
        if url.path == "/preferences/events" and not preferences_may_answer.is_set():
            preferences_may_answer.wait(30)
            return
        start = int(urllib.parse.parse_qs(url.query).get("after", ["0"])[0])
        end = min(start + PAGE_SIZE, total)
        self.reply({"events": [event(n) for n in range(start, end)], "cursor": str(end), "has_more": end < total})

    def do_POST(self):
        assert self.path == "/provider/batches"
        batch = json.loads(self.rfile.read(int(self.headers["Content-Length"])))
        submitted[self.headers["Idempotency-Key"]] = batch["recipients"]
        self.reply({})

    def reply(self, value):
        body = json.dumps(value).encode()
        self.send_response(200)
        self.send_header("Content-Length", str(len(body)))
        self.end_headers()
        self.wfile.write(body)

    def log_message(self, *_):
        pass


server = http.server.ThreadingHTTPServer(("127.0.0.1", int(os.environ["PORT"])), Services)
threading.Thread(target=server.serve_forever, daemon=True).start()
base = f"http://127.0.0.1:{server.server_port}"
settings = {
    "PROVIDER_URL": f"{base}/provider",
    "PROVIDER_TOKEN": "placeholder",
    "PREFERENCES_URL": f"{base}/preferences",
    "PREFERENCES_TOKEN": "placeholder",
}


def run(*arguments, exit_code=0, stderr=""):
    start = time.monotonic()
    command = [os.environ["PROGRAM"], "--data", "mail", *arguments]
    result = subprocess.run(command, env={**os.environ, **settings}, capture_output=True, text=True)
    assert (result.returncode, result.stderr) == (exit_code, stderr), result
    print(f"{arguments[0]}: {time.monotonic() - start:.1f} s")
    return result.stdout


def enqueue(name, numbers):
    recipients = [f"User{n}@EXAMPLE.com" for n in numbers]
    os.makedirs("mail/queue", exist_ok=True)
    with open(f"mail/queue/{name}", "w") as file:
        json.dump({"from": "news@team.example", "subject": "Hi", "body": "News", "recipients": recipients}, file)


# One soft bounce isn't enough to suppress an address, so a quarter of them get the batch.
enqueue("all.json", range(EVENTS))
allowed = [f"User{n}@example.com" for n in range(3, EVENTS, 4)]
assert run("sync") == f"all.json: {len(allowed)} submitted, {EVENTS - len(allowed)} suppressed\n"
assert submitted == {"all.json": allowed}

complained = "User0@example.com is suppressed:\n  complaint, last at 2020-01-01T00:00:00.000Z\n"
signed_up = ["--at", "2020-01-02T00:00:00Z"]
assert run("why", "User0@Example.com") == complained
assert run("lift", "User0@example.com", *signed_up, exit_code=1) == complained
assert run("lift", "User2@example.com", *signed_up) == "User2@example.com is not suppressed\n"

enqueue("welcome.json", [0, 1, 2])
assert run("sync") == "welcome.json: 1 submitted, 2 suppressed\n"
assert submitted["welcome.json"] == ["User2@example.com"]
assert os.listdir("mail/queue") == []

# A long command line of copies. Only the last 10,000 aren't suppressed or in the batch.
enqueue("copied.json", range(EVENTS))
copies = range(EVENTS - 10_000, EVENTS + 10_000)
line = f"copied.json: {len(allowed) + 1} submitted, {EVENTS - len(allowed) - 1} suppressed, 10000 copied\n"
assert run("sync", *(f"--copy-to=User{n}@EXAMPLE.com" for n in copies)) == line
added = [f"User{n}@example.com" for n in copies[10_000:]]
assert submitted["copied.json"] == ["User2@example.com", *allowed, *added]

# The longest name that a file can have stays taken once sent/ is cleared.
longest = "n" * 250 + ".json"
enqueue(longest, [3])
assert run("sync") == f"{longest}: 1 submitted, 0 suppressed\n"
os.remove(f"mail/sent/{longest}")
enqueue(longest, [3])
held = f'syncer: "{longest}" stays in the queue: another batch with that name was already sent\n'
assert run("sync", exit_code=1, stderr=held) == ""

# A pull that's killed while a feed keeps it waiting has saved the pages before that.
EVENTS += PAGE_SIZE
preferences_may_answer.clear()
stalled = subprocess.Popen([os.environ["PROGRAM"], "--data", "mail", "sync"], env={**os.environ, **settings})
try:
    deadline = time.monotonic() + 20
    while f"User{EVENTS - 1}@" not in pathlib.Path("mail/suppressions.json").read_text():
        assert time.monotonic() < deadline, "the last page wasn't saved"
        time.sleep(0.2)
finally:
    stalled.kill()
    stalled.wait()

behind = "syncer: the list may be behind, until a sync has read both feeds to their ends\n"
assert run("why", "User0@example.com", stderr=behind) == complained
preferences_may_answer.set()
assert run("sync", exit_code=1, stderr=held) == ""
assert run("why", "User0@example.com") == complained
