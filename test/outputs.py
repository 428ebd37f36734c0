#!/usr/bin/env python3
# Checks where the built program's table and printed output may go.
import os
import subprocess
from pathlib import Path

from program import run
from server import good, serve

source = serve(good)

# The table can't share a pipe or a file with what's printed, by any of its names.
REFUSAL = "idtable: the table would be mixed with what's printed, so give it a file of its own\n"
Path("link").symlink_to("printed")
for stream, number, expected_output in [("stdout", 1, ""), ("stderr", 2, REFUSAL)]:
    for name in [f"/dev/{stream}", f"/dev/fd/{number}"]:
        outcome = run(source, ["--table", name])
        assert (outcome.returncode, outcome.stdout, outcome.stderr) == (2, "", REFUSAL), outcome

    for name in [f"/dev/{stream}", "printed", "link"]:
        with open("printed", "wb") as printed:
            assert run(source, ["--table", name], **{stream: printed}).returncode == 2, name
        assert Path("printed").read_text() == expected_output

# Both may be thrown away, to check a recipe.
assert run(source, ["--table", os.devnull], stdout=subprocess.DEVNULL).returncode == 0
