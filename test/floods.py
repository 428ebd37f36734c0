#!/usr/bin/env python3
# Runs the built program against servers that send too much.
import hashlib

from program import build
from server import EXAMPLE, EXAMPLE_FILES, files_asked_of, good, requests, serve

LIMIT = 67_108_864
JUNK = b"junk" * (1 << 18)
INDEX, LETTERS, OTHERS = "1.0/index.txt", "1.0/letters.txt", "1.0/others.txt"

finished_floods = []  # Those that the program read to their end.


def pour(request, piece):
    """Sends more than a program that keeps to the limit will read, without filling its disk."""
    for _ in range(2 * LIMIT // len(piece)):
        request.wfile.write(piece)
    finished_floods.append(request.file)


def is_too_large(outcome, file, role):
    return outcome.stderr.count(f"idtable: {file} from the {role}: it's too large") == 1


def unsized(request):
    request.begin(200, {})
    pour(request, JUNK)


def chunked(request):
    request.protocol_version = "HTTP/1.1"
    request.begin(200, {"Transfer-Encoding": "chunked", "ETag": '"junk"'})
    pour(request, b"%x\r\n%s\r\n" % (len(JUNK), JUNK))


def announced(request):
    """Sends no body, so only the length can show that it's too large."""
    request.begin(200, {"Content-Length": LIMIT + 1, "ETag": '"junk"'})


# A flood is given up at the first try, which stops the build unless there's a mirror.
for source in [serve(unsized), serve(chunked), serve(announced)]:
    for mirror, exit_code in [(serve(good), 0), (None, 3)]:
        outcome = build(source, mirror, exit_code=exit_code)
        assert is_too_large(outcome, INDEX, "source"), outcome
        assert files_asked_of(source) == [INDEX], requests
        assert not finished_floods

outcome = build(serve(unsized), serve(chunked), exit_code=3)
assert is_too_large(outcome, INDEX, "mirror"), outcome


def floods(file, otherwise=good):
    return lambda request: (unsized if request.file == file else otherwise)(request)


# The limit covers both kinds of file, in both editions.
REPORT = ["--newer", "2.0", "--names", EXAMPLE / "names.txt"]
for file in [INDEX, OTHERS, "2.0/index.txt", "2.0/others.txt"]:
    source = serve(floods(file))
    for mirror, exit_code in [(serve(good), 0), (None, 3)]:
        outcome = build(source, mirror, REPORT, exit_code)
        assert is_too_large(outcome, file, "source"), outcome
        assert files_asked_of(source).count(file) == 1, requests


def wrong_name(request):
    request.send_whole(request.published().replace(b"others", b"otherz"))


def wrong_checksum(request):
    """Lists the wrong checksum for others.txt."""
    request.send_whole(request.published().replace(b"\nbdfe", b"\n0000"))


def wrong_checksum_once(request):
    (good if request.repeats else wrong_checksum)(request)


# It covers the downloads that are made to replace a damaged index, too: the mirror's index, and the
# source's file that has to bear it out.
outcome = build(serve(wrong_checksum), serve(floods(INDEX)), exit_code=3)
assert is_too_large(outcome, INDEX, "mirror"), outcome
outcome = build(serve(floods(OTHERS, otherwise=wrong_name)), serve(good), exit_code=3)
assert is_too_large(outcome, OTHERS, "source"), outcome

# Looking for a better index is no reason to try a flood again.
for file, mirror in [(INDEX, serve(wrong_checksum)), (OTHERS, serve(good))]:
    source = serve(floods(file, otherwise=wrong_checksum_once))
    build(source, mirror, exit_code=3)
    assert files_asked_of(source).count(file) == 1, requests


def padded(size, is_sized):
    """Has a good letters.txt of `size` bytes, and gives its length if `is_sized`."""

    def answer(request):
        letters = EXAMPLE_FILES[LETTERS]
        longer = letters + b"#" * (size - len(letters))
        checksums = [hashlib.sha256(body).hexdigest().encode() for body in [letters, longer]]
        body = longer if request.file == LETTERS else request.published().replace(*checksums)
        request.begin(200, {"Content-Length": len(body)} if is_sized else {})
        request.wfile.write(body)

    return answer


# The limit is exact.
for is_sized in [True, False]:
    build(serve(padded(LIMIT, is_sized)))
    assert is_too_large(build(serve(padded(LIMIT + 1, is_sized)), exit_code=3), LETTERS, "source")


def longest_index(request):
    """Lists as many files as fit, all missing, with other checksums each time that it's asked."""
    if request.file != INDEX:
        return request.send_error(404)
    count = (LIMIT - 100) // 73
    lines = [b"%032x%032x %07d\n" % (request.repeats, n, n) for n in range(count)]
    request.send_whole(b"".join([b"edition 1.0\n", *lines, b"end %d\n" % count]))


# Comparing two indexes that are within the limit doesn't hang the build.
build(serve(longest_index), exit_code=3)


def longest_corrected_index(request):
    """Lists as many files as fit, all alike and missing. Later copies correct the first name."""
    if request.file != INDEX:
        return good(request)
    checksum = hashlib.sha256(EXAMPLE_FILES[OTHERS]).hexdigest().encode()
    names = [b"%07d" % n for n in range((LIMIT - 100) // 73)]
    if request.repeats:
        names[0] = b"others.txt"
    lines = [b"%s %s\n" % (checksum, name) for name in names]
    request.send_whole(b"".join([b"edition 1.0\n", *lines, b"end %d\n" % len(names)]))


# Nor does pairing their lines, though any of them could stand for any other.
assert "it's damaged" in build(serve(longest_corrected_index), exit_code=3).stderr
