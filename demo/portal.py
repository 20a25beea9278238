"""A portal to try the publisher against: python3 demo/portal.py PORT

It keeps its records in memory, takes the token "demo", and stops after ten minutes.
"""
import bisect
import http.server
import json
import sys
import threading
import time
import urllib.parse

PAGE_SIZE = 1000


class Handler(http.server.BaseHTTPRequestHandler):
    protocol_version = "HTTP/1.1"
    disable_nagle_algorithm = True

    def do_GET(self):
        url = urllib.parse.urlsplit(self.path)
        if url.path != "/records":
            return self.reply(404)
        after = urllib.parse.parse_qs(url.query).get("after", [""])[0]
        with self.server.lock:
            start = bisect.bisect_right(self.server.ids, after)
            ids = self.server.ids[start : start + PAGE_SIZE]
            records = [self.server.records[id] for id in ids]
        self.reply(200, {"records": records, "next": ids[-1] if len(ids) == PAGE_SIZE else None})

    def do_PUT(self):
        self.write(json.loads(self.rfile.read(int(self.headers["Content-Length"]))))

    def do_DELETE(self):
        self.write(None)

    def write(self, record):
        if self.headers["Authorization"] != "Bearer demo":
            return self.reply(401)
        id = self.path.removeprefix("/records/")
        with self.server.lock:
            if self.server.records.pop(id, None) is not None:
                del self.server.ids[bisect.bisect_left(self.server.ids, id)]
            if record is not None:
                self.server.records[id] = record
                bisect.insort(self.server.ids, id)
        self.reply(200)

    def reply(self, status, value=None):
        body = b"" if value is None else json.dumps(value).encode()
        self.send_response(status)
        self.send_header("Content-Length", str(len(body)))
        self.end_headers()
        self.wfile.write(body)

    def log_message(self, *_):
        pass


class Portal(http.server.ThreadingHTTPServer):
    request_queue_size = 64

    def __init__(self, port):
        super().__init__(("127.0.0.1", port), Handler)
        self.records, self.ids, self.lock = {}, [], threading.Lock()
        threading.Thread(target=self.serve_forever, daemon=True).start()


if __name__ == "__main__":
    Portal(int(sys.argv[1]))
    time.sleep(600)
