#!/usr/bin/env python3
# Runs the built program against servers that send too slowly.
import time

from example_server import behavior, build, published, serve

url = serve()
TIMEOUT = ["--timeout", "2"]


def drip(request, body):
    for byte in body[:30]:
        time.sleep(0.5)
        request.wfile.write(bytes([byte]))


@behavior
def trickles(request):
    body = published(request.place)
    request.begin(200, {"Content-Length": len(body)})
    drip(request, body)


# A source that trickles is given up when its time is up.
outcome = build(f"{url}/trickles", f"{url}/good", TIMEOUT)
assert outcome.stderr.startswith("idtable: 1.0/index.txt from the source: it's too slow"), outcome
assert 2 <= outcome.seconds < 4, outcome.seconds
