#!/usr/bin/env python3
# Runs the built program against servers that send too slowly.
import time

from program import build
from server import good, serve

TIMEOUT = ["--timeout", "2"]


def drip(request, body):
    for byte in body[:30]:
        time.sleep(0.5)
        request.wfile.write(bytes([byte]))


def trickles(request):
    body = request.published()
    request.begin(200, {"Content-Length": len(body)})
    drip(request, body)


def trickles_unsized(request):
    """Sends a good file at once, and then never finishes the blank lines after it."""
    request.begin(200, {})
    request.wfile.write(request.published())
    drip(request, b"\n" * 30)


def trickles_headers(request):
    drip(request, b"HTTP/1.1 200 OK\r\nContent-Length: 0\r\n\r\n")


def breaks_after_each_byte(request):
    body = request.published()
    request.begin_at(request.start, body, {"ETag": '"same"'})
    drip(request, body[request.start :][:1])


# A source that trickles is given up when its time is up, which stops a build with no mirror.
TOO_SLOW = "idtable: 1.0/index.txt from the source: it's too slow"
for slow in [trickles, trickles_unsized, trickles_headers, breaks_after_each_byte]:
    outcome = build(serve(slow), serve(good), TIMEOUT)
    assert outcome.stderr.startswith(TOO_SLOW), outcome
    assert 2 <= outcome.seconds < 4, (slow, outcome.seconds)

assert build(serve(trickles), None, TIMEOUT, exit_code=3).stderr.startswith(TOO_SLOW)


def leisurely(request):
    time.sleep(1.2)
    good(request)


# The time is for each file, and not for all three.
assert build(serve(leisurely), None, TIMEOUT).stderr == ""
