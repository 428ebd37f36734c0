# The server that the scripts share. How one behaves is a function that answers a Request.
import http.server
import threading
from pathlib import Path
from typing import NamedTuple

EXAMPLE = Path(__file__).resolve().parent.parent / "example"
EXAMPLE_FILES = {
    f"{path.parent.name}/{path.name}": path.read_bytes() for path in EXAMPLE.glob("database/*/*")
}


class Asked(NamedTuple):
    url: str  # All that comes before the file, which is the server's URL unless it redirected.
    file: str  # Such as 1.0/index.txt.
    start: int = 0  # The first byte that's wanted.


requests = []  # What the program's latest run has asked of all the servers, in order.


def files_asked_of(url):
    return [asked.file for asked in requests if asked.url == url]


class Request(http.server.BaseHTTPRequestHandler):
    """Has the fields of an Asked, and in `repeats` how often this run has asked the same before."""

    def do_GET(self):
        folder, edition, name = self.path.rsplit("/", 2)
        start = int(self.headers.get("Range", "bytes=0-")[6:].split("-")[0])
        asked = Asked(self.server.origin + folder, f"{edition}/{name}", start)
        self.url, self.file, self.start = asked
        self.repeats = requests.count(asked)
        requests.append(asked)
        try:
            self.server.behavior(self)
        except ConnectionError:
            pass  # The program has given up.
        except FileNotFoundError:
            self.send_error(404)

    def published(self):
        if self.file not in self.server.files:
            raise FileNotFoundError(self.file)
        return self.server.files[self.file]

    def begin(self, status, headers):
        self.send_response(status)
        for header, value in {**headers, "Connection": "close"}.items():
            self.send_header(header, value)
        self.end_headers()

    def begin_at(self, start, body, headers):
        """Begins a response that says it will send the body from this byte on."""
        if start:
            headers = {**headers, "Content-Range": f"bytes {start}-{len(body) - 1}/{len(body)}"}
        self.begin(206 if start else 200, {**headers, "Content-Length": len(body) - start})

    def send_whole(self, body):
        self.begin_at(0, body, {})
        self.wfile.write(body)

    def log_message(self, *_):
        pass


def good(request):
    request.send_whole(request.published())


def serve(behavior, files=EXAMPLE_FILES, tls=None):
    """Starts a server, which ends with the script, and returns its URL."""
    server = http.server.ThreadingHTTPServer(("127.0.0.1", 0), Request)
    server.behavior, server.files = behavior, files
    server.origin = f"{'https' if tls else 'http'}://127.0.0.1:{server.server_port}"
    if tls:
        server.socket = tls.wrap_socket(server.socket, server_side=True)
    threading.Thread(target=server.serve_forever, daemon=True).start()
    return f"{server.origin}/database"
