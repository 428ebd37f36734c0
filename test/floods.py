#!/usr/bin/env python3
# Runs the built program against servers that send too much.
from example_server import behavior, build, requests, serve

LIMIT = 67_108_864
JUNK = b"junk" * (1 << 18)

url = serve()


def pour(request, piece):
    """Sends more than a program that keeps to the limit will read, without filling its disk."""
    for _ in range(2 * LIMIT // len(piece)):
        request.wfile.write(piece)
    requests.append("the whole flood was read")


def is_too_large(outcome, place, server):
    return outcome.stderr.startswith(f"idtable: {place} from the {server}: it's too large")


def source_requests():
    return [path for path in requests if not path.startswith("/good/")]


@behavior
def unsized(request):
    request.begin(200, {})
    pour(request, JUNK)


# A flood is given up at the first try, which stops the build unless there's a mirror.
for mirror, exit_code in [(f"{url}/good", 0), (None, 3)]:
    outcome = build(f"{url}/unsized", mirror, exit_code=exit_code)
    assert is_too_large(outcome, "1.0/index.txt", "source"), outcome
    assert source_requests() == ["/unsized/1.0/index.txt"], requests
