#!/usr/bin/env python3
# Runs the built program against a real server that breaks its transfers, changes its files and
# redirects. Each table is compared with a plain model of the recipe.
import hashlib
import math
import random

from program import Job, build
from server import Asked, good, requests, serve

CHARACTERS = 0x110000
INCLUDED, EXCLUDED = ["Letter", "Digit"], ["Old"]
INDEX = "15/index.txt"


def framed(records):
    return "\n".join(["edition 15", *records, f"end {len(records)}\n"]).encode()


def files_for(entries):
    records = [f"{first:04X}..{last:04X} {name}" for first, last, name in entries]
    split = len(records) * 7 // 8
    parts = {"a.txt": framed(records[:split]), "b.txt": framed(records[split:])}
    index = [f"{hashlib.sha256(body).hexdigest()} {name}" for name, body in parts.items()]
    return {INDEX: framed(index), **{f"15/{name}": body for name, body in parts.items()}}


def random_entries(count, longest):
    entries = [(0, 0, "Letter"), (CHARACTERS - 1, CHARACTERS - 1, "Digit")]
    for _ in range(count):
        first = random.randrange(CHARACTERS)
        last = min(first + random.randrange(longest), CHARACTERS - 1)
        entries.append((first, last, random.choice([*INCLUDED, *EXCLUDED, "Other"])))
    return entries


def job_for(entries):
    def having(names):
        return {c for first, last, name in entries if name in names for c in range(first, last + 1)}

    allowed = having(INCLUDED) - having(EXCLUDED)
    bits = int("".join("1" if c in allowed else "0" for c in reversed(range(CHARACTERS))), 2)
    return Job("15", f"include {' '.join(INCLUDED)}\nexclude {' '.join(EXCLUDED)}\n", [bits])


def piece_size(body):
    return len(body) // 7 + 1


# The headers that tell a file's draft from its final version.
ETAGS = {"ETag": '"draft"'}, {"ETag": '"final"'}
DATES = [{"Last-Modified": f"Wed, 01 Jan 2020 0{hour}:00:00 GMT"} for hour in [0, 1]]
SAME_ETAG = [{"ETag": '"always the same"'}] * 2
NO_VERSIONS = {}, {}


def breaks(versions=ETAGS, drafts=None, can_resume=True, ignores_if_range=False):
    """Breaks off after each piece. A file's first comes from its draft, which leaves `drafts`."""

    def answer(request):
        is_draft = drafts and request.file in drafts
        body = drafts.pop(request.file) if is_draft else request.published()
        version = versions[0 if is_draft else 1]
        has_changed = request.headers["If-Range"] not in [None, *version.values()]
        start = request.start if can_resume and (ignores_if_range or not has_changed) else 0
        request.begin_at(start, body, version)
        request.wfile.write(body[start : start + piece_size(body)])

    return answer


def unsized(cut_count):
    """Gives no length, and breaks off this many transfers of each file."""

    def answer(request):
        body = request.published()
        request.begin(200, {"ETag": '"final"'})
        request.wfile.write(body[: piece_size(body)] if request.repeats < cut_count else body)

    return answer


def redirects(folder, there=good):
    """Sends each request for its own URL to this folder, and answers any other as `there` does."""

    def answer(request):
        if not request.url.endswith("/database"):
            return there(request)
        location = f"{folder.format(port=request.server.server_port)}/{request.file}"
        request.begin(302, {"Location": location, "Content-Length": 0})

    return answer


random.seed(1)
entries = random_entries(3000, longest=1200)
files, job = files_for(entries), job_for(entries)
good_mirror, breaking_mirror = serve(good, files), serve(breaks(), files)

# Each file, even the index, is resumed from exactly where it broke off, by an ETag or by a date.
for versions in [ETAGS, DATES]:
    source = serve(breaks(versions), files)
    build(source, job=job)
    assert requests == [
        Asked(source, file, start)
        for file, body in files.items()
        for start in range(0, len(body), piece_size(body))
    ], requests

# A server needn't say how long a file is.
build(serve(unsized(cut_count=0), files), job=job)

# Such a transfer looks finished when it breaks, but the file is still asked for again.
source = serve(unsized(cut_count=1), files)
build(source, job=job)
assert requests == [Asked(source, file) for file in files for _ in range(2)], requests

# A server that never sends a whole file stops the build, unless there's a mirror. A URL may end
# with a slash.
for hopeless in [breaks(can_resume=False), unsized(cut_count=math.inf)]:
    source = serve(hopeless, files)
    build(source, exit_code=3, job=job)
    build(source, f"{breaking_mirror}/", job=job)

# With no ETag or date, pieces might not belong together. The third try is the last.
source = serve(breaks(NO_VERSIONS), files)
build(source, f"{good_mirror}/", job=job)
assert requests[:4] == [Asked(source, INDEX)] * 3 + [Asked(good_mirror, INDEX)], requests

# A file that changes between two pieces is started again, even if the server is careless enough to
# ignore If-Range. Each draft has the file's size, and would still parse if the two were joined.
INDEX_DRAFT = files[INDEX][:11] + b"0000" + files[INDEX][15:]
FILE_DRAFT = files["15/a.txt"].replace(b" Old\n", b" New\n")
for versions in [ETAGS, DATES]:
    for is_careless in [False, True]:
        drafts = {INDEX: INDEX_DRAFT, "15/a.txt": FILE_DRAFT}
        build(serve(breaks(versions, drafts, ignores_if_range=is_careless), files), job=job)
        assert not drafts

# If the server hides the change, the checksum finds that the file has lost some exclusions, and
# it's asked for again.
for mirror in [None, good_mirror]:
    drafts = {"15/a.txt": FILE_DRAFT}
    source = serve(breaks(SAME_ETAG, drafts), files)
    build(source, mirror, job=job)
    assert not drafts and requests.count(Asked(source, "15/a.txt")) == 2, requests

# A redirect that stays below the server's URL is followed, for each piece of a broken transfer.
source = serve(redirects("/database/archive", there=breaks()), files)
build(source, job=job)
assert Asked(f"{source}/archive", "15/b.txt", piece_size(files["15/b.txt"])) in requests

# No other is, and the mirror takes over. All but the last would lead to a good copy.
for folder in [
    "/other",
    "/database/../other",
    "/database2",  # This begins with the server's URL, but isn't below it.
    "http://localhost:{port}/other",
    "/database",
]:
    source = serve(redirects(folder), files)
    build(source, breaking_mirror, job=job)
    assert {asked.url for asked in requests} == {source, breaking_mirror}, requests

# A database with as many lines as there are characters, and a file that's over the client's usual
# limit for a response.
entries = random_entries(CHARACTERS, longest=2)
large_files = files_for(entries)
assert len(large_files["15/a.txt"]) > 16 << 20
build(serve(good, large_files), job=job_for(entries))
