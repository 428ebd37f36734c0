#!/usr/bin/env python3
# Checks what the built program prints, and where its table and printed output may go.
import os
import subprocess
from pathlib import Path

from program import build, run
from server import EXAMPLE, good, serve

source = serve(good)

# This is README.md's example.
outcome = build(source, options=["--newer", "2.0", "--names", EXAMPLE / "names.txt"])
assert outcome.stdout.splitlines() == [
    "Edition 1.0 allows 21,541 characters in 11 ranges.",
    "Wrote 4,681 bytes, with 5 blocks.",
    "Edition 2.0 would reject 3 of 8 sample names.",
    "Broken by the upgrade:",
    "  ſum (U+017F)",
    "Rejected by both editions:",
    "  ŉaam (U+0149)",
    "  price€ (U+20AC)",
    "Accepted only after the upgrade:",
    "  ოდენობა (U+10DD U+10D3 U+10D4 U+10DC U+10D1 U+10D0)",
], outcome

# The table can't share a pipe or a file with what's printed, by any of its names.
REFUSAL = "idtable: the table would be mixed with what's printed, so give it a file of its own\n"
Path("link").symlink_to("printed")
for stream, number, expected_output in [("stdout", 1, ""), ("stderr", 2, REFUSAL)]:
    for name in [f"/dev/{stream}", f"/dev/fd/{number}"]:
        outcome = run(source, ["--table", name])
        assert (outcome.returncode, outcome.stdout, outcome.stderr) == (2, "", REFUSAL), outcome

    for name in [f"/dev/{stream}", "printed", "link"]:
        with open("printed", "wb") as printed:
            assert run(source, ["--table", name], **{stream: printed}).returncode == 2, name
        assert Path("printed").read_text() == expected_output

# Both may be thrown away, to check a recipe.
assert run(source, ["--table", os.devnull], stdout=subprocess.DEVNULL).returncode == 0
