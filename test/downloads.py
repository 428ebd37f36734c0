#!/usr/bin/env python3
# Runs the built program against a real server that breaks its transfers, changes its files and
# redirects. Each table is compared with a plain model of the recipe.
import hashlib
import http.server
import os
import random
import threading

from example_server import requests
from program import Job, build

CHARACTERS = 0x110000
INCLUDED, EXCLUDED = ["Letter", "Digit"], ["Old"]

# Where each of these servers sends every request. All but the last would lead to a good copy.
REDIRECTS = {
    "to-other-path": "/good/15",
    "to-dot-dot": "/to-dot-dot/../good/15",
    "goo": "/good/15",  # This begins with the server's URL, but isn't below it.
    "to-other-host": "http://localhost:{port}/good/15",
    "to-itself": "/to-itself/15",
}

files = {}  # The published files, by name.
drafts = {}  # What a "revised" server has in a file's place, until it has sent one piece of that.


class Database(http.server.BaseHTTPRequestHandler):
    """The first part of the path says how the server behaves."""

    def do_GET(self):
        _, behavior, edition, name = self.path.split("/")
        start = int(self.headers.get("Range", "bytes=0-")[6:].split("-")[0])
        requests.append((behavior, name, start))

        if behavior == "moved" and edition == "15":
            return self.redirect(f"/moved/archive/{name}")
        if behavior in REDIRECTS:
            return self.redirect(f"{REDIRECTS[behavior].format(port=server.server_port)}/{name}")

        is_draft = behavior.startswith("revised") and name in drafts
        body = drafts.pop(name) if is_draft else files[name]
        if behavior.endswith("dated"):
            header, version = "Last-Modified", f"Wed, 01 Jan 2020 0{int(not is_draft)}:00:00 GMT"
        else:
            header, version = "ETag", f'"{hashlib.sha256(body).hexdigest()}"'
        if behavior == "revised-silently":
            version = '"always the same"'

        has_changed = self.headers.get("If-Range", version) != version
        if has_changed and "careless" not in behavior:
            start = 0
        if behavior in ("cannot-resume", "cut-unsized"):
            start = 0

        self.send_response(206 if start else 200)
        if behavior != "unversioned":
            self.send_header(header, version)
        if start:
            self.send_header("Content-Range", f"bytes {start}-{len(body) - 1}/{len(body)}")
        if not behavior.endswith("unsized"):
            self.send_header("Content-Length", str(len(body) - start))
        self.send_header("Connection", "close")
        self.end_headers()

        is_retry = requests.count(requests[-1]) > 1
        is_whole = behavior in ("good", "unsized") or behavior == "once-cut-unsized" and is_retry
        end = len(body) if is_whole else start + piece_size(name)
        self.wfile.write(body[start:end])

    def redirect(self, location):
        self.send_response(302)
        self.send_header("Location", location)
        self.send_header("Content-Length", "0")
        self.send_header("Connection", "close")
        self.end_headers()

    def log_message(self, *_):
        pass


def piece_size(name):
    return len(files[name]) // 7 + 1


def framed(records):
    return "\n".join(["edition 15", *records, f"end {len(records)}\n"]).encode()


def publish(entries):
    records = [f"{first:04X}..{last:04X} {name}" for first, last, name in entries]
    split = len(records) * 7 // 8
    parts = {"a.txt": framed(records[:split]), "b.txt": framed(records[split:])}
    index = [f"{hashlib.sha256(body).hexdigest()} {name}" for name, body in parts.items()]
    files.update({"index.txt": framed(index), **parts})


def random_entries(count, longest):
    entries = [(0, 0, "Letter"), (CHARACTERS - 1, CHARACTERS - 1, "Digit")]
    for _ in range(count):
        first = random.randrange(CHARACTERS)
        last = min(first + random.randrange(longest), CHARACTERS - 1)
        entries.append((first, last, random.choice([*INCLUDED, *EXCLUDED, "Other"])))
    return entries


def job_for(entries):
    def having(names):
        return {c for first, last, name in entries if name in names for c in range(first, last + 1)}

    allowed = having(INCLUDED) - having(EXCLUDED)
    bits = int("".join("1" if c in allowed else "0" for c in reversed(range(CHARACTERS))), 2)
    return Job("15", f"include {' '.join(INCLUDED)}\nexclude {' '.join(EXCLUDED)}\n", [bits])


server = http.server.ThreadingHTTPServer(("127.0.0.1", int(os.environ["PORT"])), Database)
threading.Thread(target=server.serve_forever, daemon=True).start()
url = f"http://127.0.0.1:{server.server_port}"

random.seed(1)
entries = random_entries(3000, longest=1200)
publish(entries)
job = job_for(entries)

# Each file, even the index, is resumed from exactly where it broke off, by an ETag or by a date.
for resumable in ["breaks", "dated"]:
    build(f"{url}/{resumable}", job=job)
    assert requests == [
        (resumable, name, start)
        for name, body in files.items()
        for start in range(0, len(body), piece_size(name))
    ], requests

# A server needn't say how long a file is.
build(f"{url}/unsized", job=job)

# Such a transfer looks finished when it breaks, but the file is still asked for again.
build(f"{url}/once-cut-unsized", job=job)
assert requests == [("once-cut-unsized", name, 0) for name in files for _ in range(2)], requests

# A server that never sends a whole file stops the build, unless there's a mirror.
for hopeless in ["cannot-resume", "cut-unsized"]:
    build(f"{url}/{hopeless}", exit_code=3, job=job)
    build(f"{url}/{hopeless}", f"{url}/breaks/", job=job)

# With no ETag or date, pieces might not belong together. The third try is the last.
build(f"{url}/unversioned", f"{url}/good/", job=job)
assert requests[:4] == [("unversioned", "index.txt", 0)] * 3 + [("good", "index.txt", 0)], requests

# A file that changes between two pieces is started again, even if the server is careless enough to
# ignore If-Range. Each draft has the file's size, and would still parse if the two were joined.
DRAFTS = {
    "index.txt": files["index.txt"][:11] + b"0000" + files["index.txt"][15:],
    "a.txt": files["a.txt"].replace(b" Old\n", b" New\n"),
}
for revised in ["revised", "revised-dated", "revised-careless", "revised-careless-dated"]:
    drafts.update(DRAFTS)
    build(f"{url}/{revised}", job=job)
    assert not drafts

# If the server hides the change, the checksum finds that the file has lost some exclusions, and it's
# asked for again.
for mirror in [None, f"{url}/good/"]:
    drafts["a.txt"] = DRAFTS["a.txt"]
    build(f"{url}/revised-silently", mirror, job=job)
    assert not drafts
    assert requests.count(("revised-silently", "a.txt", 0)) == 2, requests

# A redirect that stays below the server's URL is followed, for each piece of a broken transfer.
build(f"{url}/moved", job=job)
assert ("moved", "b.txt", piece_size("b.txt")) in requests

# No other is, and the mirror takes over.
for leaving in REDIRECTS:
    build(f"{url}/{leaving}", f"{url}/breaks/", job=job)
    assert {behavior for behavior, _, _ in requests} == {leaving, "breaks"}, requests

# A database with as many lines as there are characters, and a file that's over the client's usual
# limit for a response.
entries = random_entries(CHARACTERS, longest=2)
publish(entries)
assert len(files["a.txt"]) > 16 << 20
job = job_for(entries)
build(f"{url}/good", job=job)
