#!/usr/bin/env python3
# Runs the built program against servers that send too much.
import hashlib

from example_server import EXAMPLE, behavior, good, published, requests, serve
from program import build

LIMIT = 67_108_864
JUNK = b"junk" * (1 << 18)

url = serve()


def pour(request, piece):
    """Sends more than a program that keeps to the limit will read, without filling its disk."""
    for _ in range(2 * LIMIT // len(piece)):
        request.wfile.write(piece)
    requests.append("the whole flood was read")


def is_too_large(outcome, place, server):
    return outcome.stderr.count(f"idtable: {place} from the {server}: it's too large") == 1


def source_requests():
    return [path for path in requests if not path.startswith("/good/")]


@behavior
def unsized(request):
    request.begin(200, {})
    pour(request, JUNK)


@behavior
def chunked(request):
    request.protocol_version = "HTTP/1.1"
    request.begin(200, {"Transfer-Encoding": "chunked", "ETag": '"junk"'})
    pour(request, b"%x\r\n%s\r\n" % (len(JUNK), JUNK))


@behavior
def announced(request):
    """Sends no body, so only the length can show that it's too large."""
    request.begin(200, {"Content-Length": LIMIT + 1, "ETag": '"junk"'})


# A flood is given up at the first try, which stops the build unless there's a mirror.
for flood in ["unsized", "chunked", "announced"]:
    for mirror, exit_code in [(f"{url}/good", 0), (None, 3)]:
        outcome = build(f"{url}/{flood}", mirror, exit_code=exit_code)
        assert is_too_large(outcome, "1.0/index.txt", "source"), outcome
        assert source_requests() == [f"/{flood}/1.0/index.txt"], requests

outcome = build(f"{url}/unsized", f"{url}/chunked", exit_code=3)
assert is_too_large(outcome, "1.0/index.txt", "mirror"), outcome


@behavior
def one_flood(request):
    (unsized if request.place == flooded else good)(request)


# The limit covers both kinds of file, in both editions.
REPORT = ["--newer", "2.0", "--names", EXAMPLE / "names.txt"]
for flooded in ["1.0/index.txt", "1.0/others.txt", "2.0/index.txt", "2.0/others.txt"]:
    for mirror, exit_code in [(f"{url}/good", 0), (None, 3)]:
        outcome = build(f"{url}/one_flood", mirror, REPORT, exit_code)
        assert is_too_large(outcome, flooded, "source"), outcome
        assert requests.count(f"/one_flood/{flooded}") == 1, requests


@behavior
def misnamed(request):
    """Has a damaged index, and floods when it's asked to bear out the mirror's."""
    if request.place == "1.0/others.txt":
        return unsized(request)
    request.send_whole(published(request.place).replace(b"others", b"otherz"))


@behavior
def damaged_index(request):
    """Lists the wrong checksum for others.txt."""
    request.send_whole(published(request.place).replace(b"\nbdfe", b"\n0000"))


# It covers the downloads that are made to replace a damaged index, too.
flooded = "1.0/index.txt"
outcome = build(f"{url}/damaged_index", f"{url}/one_flood", exit_code=3)
assert is_too_large(outcome, "1.0/index.txt", "mirror"), outcome
outcome = build(f"{url}/misnamed", f"{url}/good", exit_code=3)
assert is_too_large(outcome, "1.0/others.txt", "source"), outcome


@behavior
def damaged_and_flooding(request):
    """Its first index has a wrong checksum, which its later ones correct."""
    (one_flood if request.place == flooded or len(requests) > 1 else damaged_index)(request)


# Looking for a better index is no reason to try a flood again.
for flooded, mirror in [("1.0/index.txt", "damaged_index"), ("1.0/others.txt", "good")]:
    build(f"{url}/damaged_and_flooding", f"{url}/{mirror}", exit_code=3)
    assert requests.count(f"/damaged_and_flooding/{flooded}") == 1, requests


@behavior
def padded(request):
    """Has a good letters.txt of `size` bytes, and gives its length if `is_sized`."""
    letters = published("1.0/letters.txt")
    longer = letters + b"#" * (size - len(letters))
    checksums = [hashlib.sha256(body).hexdigest().encode() for body in [letters, longer]]
    is_letters = request.place == "1.0/letters.txt"
    body = longer if is_letters else published(request.place).replace(*checksums)
    request.begin(200, {"Content-Length": len(body)} if is_sized else {})
    request.wfile.write(body)


# The limit is exact.
for is_sized in [True, False]:
    size = LIMIT
    assert build(f"{url}/padded").stderr == ""
    size = LIMIT + 1
    assert is_too_large(build(f"{url}/padded", exit_code=3), "1.0/letters.txt", "source")


@behavior
def longest_index(request):
    """Lists as many files as fit, all missing, with other checksums each time that it's asked."""
    if request.place != "1.0/index.txt":
        return request.send_error(404)
    count = (LIMIT - 100) // 73
    lines = [b"%032x%032x %07d\n" % (len(requests), n, n) for n in range(count)]
    request.send_whole(b"".join([b"edition 1.0\n", *lines, b"end %d\n" % count]))


# Comparing two indexes that are within the limit doesn't hang the build.
build(f"{url}/longest_index", exit_code=3)


@behavior
def longest_corrected_index(request):
    """Lists as many files as fit, all alike and missing. Its later copies correct the first name."""
    if request.place != "1.0/index.txt":
        return good(request)
    checksum = hashlib.sha256(published("1.0/others.txt")).hexdigest().encode()
    names = [b"%07d" % n for n in range((LIMIT - 100) // 73)]
    if len(requests) > 1:
        names[0] = b"others.txt"
    lines = [b"%s %s\n" % (checksum, name) for name in names]
    request.send_whole(b"".join([b"edition 1.0\n", *lines, b"end %d\n" % len(names)]))


# Nor does pairing their lines, though any of them could stand for any other.
assert "it's damaged" in build(f"{url}/longest_corrected_index", exit_code=3).stderr
