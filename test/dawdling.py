#!/usr/bin/env python3
# Runs the built program against servers that send too slowly.
import time

from example_server import behavior, good, published, serve
from program import build

url = serve()
TIMEOUT = ["--timeout", "2"]


def drip(request, body):
    for byte in body[:30]:
        time.sleep(0.5)
        request.wfile.write(bytes([byte]))


@behavior
def trickles(request):
    body = published(request.place)
    request.begin(200, {"Content-Length": len(body)})
    drip(request, body)


@behavior
def trickles_unsized(request):
    """Sends a good file at once, and then never finishes the blank lines after it."""
    request.begin(200, {})
    request.wfile.write(published(request.place))
    drip(request, b"\n" * 30)


@behavior
def trickles_headers(request):
    drip(request, b"HTTP/1.1 200 OK\r\nContent-Length: 0\r\n\r\n")


@behavior
def breaks_after_each_byte(request):
    body = published(request.place)
    start = int(request.headers.get("Range", "bytes=0-")[6:].split("-")[0])
    headers = {"ETag": '"same"', "Content-Length": len(body) - start}
    if start:
        headers["Content-Range"] = f"bytes {start}-{len(body) - 1}/{len(body)}"
    request.begin(206 if start else 200, headers)
    drip(request, body[start : start + 1])


# A source that trickles is given up when its time is up, which stops a build with no mirror.
TOO_SLOW = "idtable: 1.0/index.txt from the source: it's too slow"
for slow in ["trickles", "trickles_unsized", "trickles_headers", "breaks_after_each_byte"]:
    outcome = build(f"{url}/{slow}", f"{url}/good", TIMEOUT)
    assert outcome.stderr.startswith(TOO_SLOW), outcome
    assert 2 <= outcome.seconds < 4, (slow, outcome.seconds)

assert build(f"{url}/trickles", None, TIMEOUT, exit_code=3).stderr.startswith(TOO_SLOW)


@behavior
def leisurely(request):
    time.sleep(1.2)
    good(request)


# The time is for each file, and not for all three.
assert build(f"{url}/leisurely", None, TIMEOUT).stderr == ""
