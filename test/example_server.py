# What the scripts that build the example share: a server for its database, and a way to build.
import http.server
import os
import subprocess
import tempfile
import threading
import time
from pathlib import Path

EXAMPLE = Path(__file__).resolve().parent.parent / "example"
SUMMARY = "Edition 1.0 allows 21,541 characters in 11 ranges.\nWrote 4,681 bytes, with 5 blocks.\n"
OLD_TABLE = b"the old table"

behaviors = {}  # How a server answers, by the first part of the path. Each takes a Request.
requests = []  # The paths that the latest build asked for.


def behavior(answer):
    behaviors[answer.__name__] = answer
    return answer


def published(place):
    return (EXAMPLE / "database" / place).read_bytes()


class Request(http.server.BaseHTTPRequestHandler):
    def do_GET(self):
        requests.append(self.path)
        _, name, self.place = self.path.split("/", 2)
        try:
            behaviors[name](self)
        except ConnectionError:
            pass  # The program has given up.
        except FileNotFoundError:
            self.send_error(404)

    def begin(self, status, headers):
        self.send_response(status)
        for header, value in {**headers, "Connection": "close"}.items():
            self.send_header(header, value)
        self.end_headers()

    def send_whole(self, body):
        self.begin(200, {"Content-Length": len(body)})
        self.wfile.write(body)

    def log_message(self, *_):
        pass


@behavior
def good(request):
    request.send_whole(published(request.place))


def serve(tls=None):
    """Starts a server, which ends with the script, and returns its URL."""
    server = http.server.ThreadingHTTPServer(("127.0.0.1", 0), Request)
    if tls:
        server.socket = tls.wrap_socket(server.socket, server_side=True)
    threading.Thread(target=server.serve_forever, daemon=True).start()
    return f"{'https' if tls else 'http'}://127.0.0.1:{server.server_port}"


def build(source, mirror=None, options=(), exit_code=0):
    """Builds edition 1.0, and checks what it leaves on the disk. The outcome has its `seconds`."""
    Path("table").write_bytes(OLD_TABLE)
    requests.clear()
    command = [os.environ["PROGRAM"], "1.0", "--recipe", EXAMPLE / "recipe.txt", "--table", "table"]
    command += ["--source", source, *(["--mirror", mirror] if mirror else []), *options]

    with tempfile.TemporaryDirectory(dir=".") as scratch:
        settings = {**os.environ, "TMPDIR": os.path.abspath(scratch)}
        before, start = set(Path().rglob("*")), time.monotonic()
        outcome = subprocess.run(command, env=settings, capture_output=True, text=True, timeout=60)
        outcome.seconds = time.monotonic() - start
        assert set(Path().rglob("*")) == before, "a file was left behind"

    assert outcome.returncode == exit_code, outcome
    assert outcome.stdout.startswith(SUMMARY) if exit_code == 0 else not outcome.stdout, outcome
    assert Path("table").read_bytes() == (right_table if exit_code == 0 else OLD_TABLE)
    return outcome


def plain_table():
    """Edition 1.0's table, laid out as README.md describes, from ranges worked out by hand."""
    ranges = [(0x30, 0x39), (0x41, 0x5A), (0x5F, 0x5F), (0x61, 0x7A), (0xC0, 0xD6), (0xD8, 0xF6)]
    ranges += [(0xF8, 0x148), (0x14A, 0x24F), (0x3B1, 0x3C9), (0x410, 0x44F), (0x4E00, 0x9FFF)]
    bits = sum((2 << last) - (1 << first) for first, last in ranges).to_bytes(2176 * 64, "little")
    blocks = [bits[at : at + 64] for at in range(0, len(bits), 64)]
    stored = list(dict.fromkeys(blocks))
    numbers = [len(stored), *map(stored.index, blocks)]
    return b"".join([b"IDT1", *(n.to_bytes(2, "little") for n in numbers), *stored, b"1.0"])


right_table = plain_table()
