"""A small wiki to try wiki-rename on. It listens on this machine only, and stops after ten minutes.

usage: python3 demo/wiki.py FOLDER PORT

Each .md file in FOLDER becomes a page. Saves are kept in memory, and the files never change.
"""
import json
import sys
import threading
from http.server import BaseHTTPRequestHandler, ThreadingHTTPServer
from pathlib import Path
from urllib.parse import parse_qsl, urlsplit

LIFETIME_SECONDS = 600

folder, port = Path(sys.argv[1]), int(sys.argv[2])
history = {
    file.stem: [{"revision": 1, "text": file.read_bytes().decode(), "comment": ""}]
    for file in sorted(folder.glob("*.md"))
}
saving = threading.Lock()


class Handler(BaseHTTPRequestHandler):
    protocol_version = "HTTP/1.1"
    disable_nagle_algorithm = True

    def do_GET(self):
        if urlsplit(self.path).path == "/pages":
            return self.reply(200, {"pages": list(history)})
        revisions = history.get(self.query("name"), [])
        number = int(self.query("revision") or len(revisions))
        if not 1 <= number <= len(revisions):
            return self.reply(404, {})
        self.reply(200, revisions[number - 1])

    def do_PUT(self):
        save = json.loads(self.rfile.read(int(self.headers["content-length"])))
        revisions = history.get(self.query("name"))
        if revisions is None:
            return self.reply(404, {})
        with saving:
            if save["base_revision"] != len(revisions):
                return self.reply(409, {})
            number = len(revisions) + 1
            revisions.append({"revision": number, "text": save["text"], "comment": save["comment"]})
        self.reply(200, {"revision": number})

    def query(self, name):
        return dict(parse_qsl(urlsplit(self.path).query)).get(name)

    def reply(self, status, value):
        body = json.dumps(value).encode()
        self.send_response(status)
        self.send_header("content-type", "application/json")
        self.send_header("content-length", str(len(body)))
        self.end_headers()
        self.wfile.write(body)

    def log_message(self, *_):
        pass


server = ThreadingHTTPServer(("127.0.0.1", port), Handler)
threading.Thread(target=server.serve_forever, daemon=True).start()
threading.Event().wait(LIFETIME_SECONDS)
