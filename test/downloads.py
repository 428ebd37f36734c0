#!/usr/bin/env python3
# Runs the built program against a real server that breaks its transfers. Each table is read as
# README.md describes, and compared for every character with a plain model of the recipe.
import hashlib
import http.server
import os
import random
import subprocess
import threading
from pathlib import Path

CHARACTERS = 0x110000
INCLUDED, EXCLUDED = ["Letter", "Digit"], ["Old"]

files = {}  # The published files, by name.
requests = []  # The behavior, the file's name and the first byte asked for.


class Database(http.server.BaseHTTPRequestHandler):
    """The first part of the path says how the server behaves."""

    def do_GET(self):
        _, behavior, _, name = self.path.split("/")
        body = files[name]
        start = int(self.headers.get("Range", "bytes=0-")[6:].split("-")[0])
        requests.append((behavior, name, start))
        if behavior in ("cannot-resume", "cut-unsized"):
            start = 0

        self.send_response(206 if start else 200)
        self.send_header("ETag", f'"{hashlib.sha256(body).hexdigest()}"')
        if start:
            self.send_header("Content-Range", f"bytes {start}-{len(body) - 1}/{len(body)}")
        if not behavior.endswith("unsized"):
            self.send_header("Content-Length", str(len(body) - start))
        self.send_header("Connection", "close")
        self.end_headers()

        end = len(body) if behavior in ("good", "unsized") else start + piece_size(name)
        self.wfile.write(body[start:end])

    def log_message(self, *_):
        pass


def piece_size(name):
    return len(files[name]) // 7 + 1


def framed(records):
    return "\n".join(["edition 15", *records, f"end {len(records)}\n"]).encode()


def publish(entries):
    records = [f"{first:04X}..{last:04X} {name}" for first, last, name in entries]
    parts = {"a.txt": framed(records[::2]), "b.txt": framed(records[1::2])}
    index = [f"{hashlib.sha256(body).hexdigest()} {name}" for name, body in parts.items()]
    files.update({"index.txt": framed(index), **parts})


def random_entries(count, longest):
    entries = [(0, 0, "Letter"), (CHARACTERS - 1, CHARACTERS - 1, "Digit")]
    for _ in range(count):
        first = random.randrange(CHARACTERS)
        last = min(first + random.randrange(longest), CHARACTERS - 1)
        entries.append((first, last, random.choice([*INCLUDED, *EXCLUDED, "Other"])))
    return entries


def model(entries):
    def having(names):
        return {c for first, last, name in entries if name in names for c in range(first, last + 1)}

    return having(INCLUDED) - having(EXCLUDED)


def allows(table, c):
    block = table[6 + 2 * (c // 512)] + 256 * table[7 + 2 * (c // 512)]
    return table[4358 + 64 * block + c % 512 // 8] >> c % 8 & 1


def build(source, mirror=None, exit_code=0):
    """Returns the characters that the table allows afterward."""
    Path("table").write_text("the old table")
    requests.clear()
    command = [os.environ["PROGRAM"], "15", "--recipe", "recipe", "--table", "table"]
    command += ["--source", f"{url}/{source}"] + (["--mirror", f"{url}/{mirror}/"] if mirror else [])
    outcome = subprocess.run(command, stderr=subprocess.PIPE, timeout=60)
    assert outcome.returncode == exit_code, outcome
    if exit_code == 0 and mirror is None:
        assert outcome.stderr == b"", outcome

    table = Path("table").read_bytes()
    if exit_code != 0:
        assert table == b"the old table"
        return None
    return {c for c in range(CHARACTERS) if allows(table, c)}


server = http.server.ThreadingHTTPServer(("127.0.0.1", int(os.environ["PORT"])), Database)
threading.Thread(target=server.serve_forever, daemon=True).start()
url = f"http://127.0.0.1:{server.server_port}"
Path("recipe").write_text(f"include {' '.join(INCLUDED)}\nexclude {' '.join(EXCLUDED)}\n")

random.seed(1)
entries = random_entries(3000, longest=1200)
publish(entries)
expected = model(entries)

# Each file, even the index, is resumed from exactly where it broke off.
assert build("breaks") == expected
assert requests == [
    ("breaks", name, start)
    for name, body in files.items()
    for start in range(0, len(body), piece_size(name))
], requests

# A server needn't say how long a file is.
assert build("unsized") == expected

# A server that never sends a whole file stops the build, unless there's a mirror.
for hopeless in ["cannot-resume", "cut-unsized"]:
    build(hopeless, exit_code=3)
    assert build(hopeless, mirror="breaks") == expected

# A database with as many lines as there are characters.
entries = random_entries(CHARACTERS, longest=2)
publish(entries)
assert build("good") == model(entries)
