# A stand-in for the provider and the preference page, for the example in README.md. It sends no
# mail, checks no token, and stops by itself after ten idle minutes.
#
#     python3 servers.py PORT
import http.server
import json
import sys
import urllib.parse

FEEDS = {
    "/provider/events": [{"type": "complaint", "address": "ann@example.com", "at": "2026-11-02T09:00:00Z"}],
    "/preferences/events": [{"type": "unsubscribe", "address": "bob@example.com", "at": "2026-11-03T09:00:00Z"}],
}


class Handler(http.server.BaseHTTPRequestHandler):
    def do_GET(self):
        url = urllib.parse.urlparse(self.path)
        events = FEEDS[url.path]
        seen = int(urllib.parse.parse_qs(url.query).get("after", ["0"])[0])
        self.reply({"events": events[seen:], "cursor": str(len(events)), "has_more": False})

    def do_POST(self):
        batch = json.loads(self.rfile.read(int(self.headers["Content-Length"])))
        print(f"(the provider would now mail {', '.join(batch['recipients'])})", flush=True)
        self.reply({})

    def reply(self, value):
        body = json.dumps(value).encode()
        self.send_response(200)
        self.send_header("Content-Length", str(len(body)))
        self.end_headers()
        self.wfile.write(body)

    def log_message(self, *_):
        pass


class Server(http.server.HTTPServer):
    timeout = 600

    def handle_timeout(self):
        sys.exit()


server = Server(("127.0.0.1", int(sys.argv[1])), Handler)
while True:
    server.handle_request()
