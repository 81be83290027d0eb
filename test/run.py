#!/usr/bin/env python3
# Runs the built program, $PROGRAM, over real sockets, in five scenes: a long feed and a large
# batch, lifts on that list, a long command line of copies, the longest name, and a killed pull.
# They share one data folder, so each starts from what the last one left.
# An argument sets the number of events that the provider's feed starts with.
import http.server
import json
import os
import pathlib
import subprocess
import sys
import threading
import time
import urllib.parse

EVENTS = int(sys.argv[1]) if len(sys.argv) > 1 else 100_000
PAGE_SIZE = 5_000
KINDS = ["complaint", "hard_bounce", "unsubscribe", "soft_bounce"]

# One soft bounce isn't enough to suppress an address, so a quarter of them get mail.
ALLOWED = [f"User{n}@example.com" for n in range(3, EVENTS, 4)]
COMPLAINED = "User0@example.com is suppressed:\n  complaint, last at 2020-01-01T00:00:00.000Z\n"

LONGEST_NAME = "n" * 250 + ".json"
LONGEST_NAME_HELD = f'syncer: "{LONGEST_NAME}" stays in the queue: another batch with that name was already sent\n'

PORT = int(os.environ["PORT"])
COMMAND = [os.environ["PROGRAM"], "--data", "mail"]
SETTINGS = {
    **os.environ,
    "PROVIDER_URL": f"http://127.0.0.1:{PORT}/provider",
    "PROVIDER_TOKEN": "placeholder",
    "PREFERENCES_URL": f"http://127.0.0.1:{PORT}/preferences",
    "PREFERENCES_TOKEN": "placeholder",
}


# The servers


class Services(http.server.ThreadingHTTPServer):
    """The provider, and a preference page whose feed is empty."""

    def __init__(self):
        super().__init__(("127.0.0.1", PORT), Handler)
        self.event_count = EVENTS
        self.submitted = {}  # each batch's recipients, by its idempotency key
        self.preferences_may_answer = threading.Event()
        self.preferences_may_answer.set()


class Handler(http.server.BaseHTTPRequestHandler):
    def do_GET(self):
        url = urllib.parse.urlparse(self.path)
        total = {"/provider/events": self.server.event_count, "/preferences/events": 0}[url.path]
        if url.path == "/preferences/events" and not self.server.preferences_may_answer.is_set():
            self.server.preferences_may_answer.wait(30)
            return
        start = int(urllib.parse.parse_qs(url.query).get("after", ["0"])[0])
        end = min(start + PAGE_SIZE, total)
        self.reply({"events": [event(n) for n in range(start, end)], "cursor": str(end), "has_more": end < total})

    def do_POST(self):
        assert self.path == "/provider/batches"
        batch = json.loads(self.rfile.read(int(self.headers["Content-Length"])))
        self.server.submitted[self.headers["Idempotency-Key"]] = batch["recipients"]
        self.reply({})

    def reply(self, value):
        body = json.dumps(value).encode()
        self.send_response(200)
        self.send_header("Content-Length", str(len(body)))
        self.end_headers()
        self.wfile.write(body)

    def log_message(self, *_):
        pass


def event(number):
    return {"type": KINDS[number % 4], "address": f"User{number}@Example.COM", "at": "2020-01-01T00:00:00Z"}


# Helpers


def run(*arguments, exit_code=0, stderr=""):
    start = time.monotonic()
    result = subprocess.run([*COMMAND, *arguments], env=SETTINGS, capture_output=True, text=True)
    assert (result.returncode, result.stderr) == (exit_code, stderr), result
    print(f"{arguments[0]}: {time.monotonic() - start:.1f} s")
    return result.stdout


def enqueue(name, numbers):
    recipients = [f"User{n}@EXAMPLE.com" for n in numbers]
    os.makedirs("mail/queue", exist_ok=True)
    with open(f"mail/queue/{name}", "w") as file:
        json.dump({"from": "news@team.example", "subject": "Hi", "body": "News", "recipients": recipients}, file)


# The scenes


def long_feed_filters_large_batch(services):
    enqueue("all.json", range(EVENTS))
    assert run("sync") == f"all.json: {len(ALLOWED)} submitted, {EVENTS - len(ALLOWED)} suppressed\n"
    assert services.submitted == {"all.json": ALLOWED}


def lift_clears_only_an_unsubscribe(services):
    signed_up = ["--at", "2020-01-02T00:00:00Z"]
    assert run("why", "User0@Example.com") == COMPLAINED
    assert run("lift", "User0@example.com", *signed_up, exit_code=1) == COMPLAINED
    assert run("lift", "User2@example.com", *signed_up) == "User2@example.com is not suppressed\n"

    enqueue("welcome.json", [0, 1, 2])
    assert run("sync") == "welcome.json: 1 submitted, 2 suppressed\n"
    assert services.submitted["welcome.json"] == ["User2@example.com"]
    assert os.listdir("mail/queue") == []


def long_command_line_of_copies(services):
    # Only the last 10,000 aren't suppressed or in the batch.
    copies = range(EVENTS - 10_000, EVENTS + 10_000)
    added = [f"User{n}@example.com" for n in copies[10_000:]]
    own = ["User2@example.com", *ALLOWED]  # The last scene lifted User2's unsubscribe.

    enqueue("copied.json", range(EVENTS))
    line = f"copied.json: {len(own)} submitted, {EVENTS - len(own)} suppressed, 10000 copied\n"
    assert run("sync", *(f"--copy-to=User{n}@EXAMPLE.com" for n in copies)) == line
    assert services.submitted["copied.json"] == own + added


def longest_name_stays_taken_once_sent_is_cleared():
    enqueue(LONGEST_NAME, [3])
    assert run("sync") == f"{LONGEST_NAME}: 1 submitted, 0 suppressed\n"

    os.remove(f"mail/sent/{LONGEST_NAME}")
    enqueue(LONGEST_NAME, [3])
    assert run("sync", exit_code=1, stderr=LONGEST_NAME_HELD) == ""


def pull_killed_while_waiting_keeps_earlier_pages(services):
    services.event_count += PAGE_SIZE
    services.preferences_may_answer.clear()
    stalled = subprocess.Popen([*COMMAND, "sync"], env=SETTINGS)
    try:
        deadline = time.monotonic() + 20
        while f"User{services.event_count - 1}@" not in pathlib.Path("mail/suppressions.json").read_text():
            assert time.monotonic() < deadline, "the last page wasn't saved"
            time.sleep(0.2)
    finally:
        stalled.kill()
        stalled.wait()

    behind = "syncer: the list may be behind, until a sync has read both feeds to their ends\n"
    assert run("why", "User0@example.com", stderr=behind) == COMPLAINED

    # The last scene's batch is still held.
    services.preferences_may_answer.set()
    assert run("sync", exit_code=1, stderr=LONGEST_NAME_HELD) == ""
    assert run("why", "User0@example.com") == COMPLAINED


def main():
    services = Services()
    threading.Thread(target=services.serve_forever, daemon=True).start()

    long_feed_filters_large_batch(services)
    lift_clears_only_an_unsubscribe(services)
    long_command_line_of_copies(services)
    longest_name_stays_taken_once_sent_is_cleared()
    pull_killed_while_waiting_keeps_earlier_pages(services)


main()
