# How the scripts run the built program, and a plain model of the table that it should write. In the
# model, a set of characters is the bits of one number.
import os
import subprocess
import tempfile
import time
from pathlib import Path
from typing import NamedTuple

from server import EXAMPLE, requests

OLD_TABLE = b"the old table"


class Job(NamedTuple):
    edition: str
    recipe: str
    allowed: list  # The characters for each of the table's one or two indexes.


def bits_of(numbers):
    """The characters of a range such as 30..39, U+0024 or U+0030..U+0039."""
    ends = [int(end, 16) for end in numbers.replace("U+", "").split("..")]
    return (2 << ends[-1]) - (1 << ends[0])


# These are worked out by hand.
EXAMPLE_RANGES = ["30..39", "41..5A", "5F", "61..7A", "C0..D6", "D8..F6", "F8..148", "14A..24F"]
EXAMPLE_RANGES += ["3B1..3C9", "410..44F", "4E00..9FFF"]
EXAMPLE_JOB = Job("1.0", (EXAMPLE / "recipe.txt").read_text(), [sum(map(bits_of, EXAMPLE_RANGES))])


def right_table(job):
    """Lays the table out as README.md describes, with its blocks in order of first use."""
    bits = b"".join(allowed.to_bytes(2176 * 64, "little") for allowed in job.allowed)
    blocks = [bits[at : at + 64] for at in range(0, len(bits), 64)]
    stored = list(dict.fromkeys(blocks))
    numbers = [number.to_bytes(2, "little") for number in [len(stored), *map(stored.index, blocks)]]
    return b"".join([b"IDT%d" % len(job.allowed), *numbers, *stored, job.edition.encode()])


def counted(count, noun):
    return f"{count:,} {noun}{'' if count == 1 else 's'}"


def amount(bits):
    characters, ranges = bin(bits).count("1"), bin(bits & ~(bits << 1)).count("1")
    return f"{counted(characters, 'character')} in {counted(ranges, 'range')}"


def summary(job, table):
    first, *later = map(amount, job.allowed)
    amounts = f"{first} first, and {later[0]} later" if later else first
    return [
        f"Edition {job.edition} allows {amounts}.",
        f"Wrote {len(table):,} bytes, with {counted(table[4] + 256 * table[5], 'block')}.",
    ]


def run(source, options, job=EXAMPLE_JOB, **streams):
    """Runs the program, and checks that it leaves no new file. The outcome has its `seconds`."""
    Path("recipe").write_text(job.recipe, encoding="utf-8")
    requests.clear()
    command = [os.environ["PROGRAM"], job.edition, "--recipe", "recipe", "--source", source]
    command += options
    streams = {"stdout": subprocess.PIPE, "stderr": subprocess.PIPE, **streams}

    with tempfile.TemporaryDirectory(dir=".") as scratch:
        settings = {**os.environ, "TMPDIR": os.path.abspath(scratch)}
        before, start = set(Path().rglob("*")), time.monotonic()
        outcome = subprocess.run(command, env=settings, encoding="utf-8", timeout=60, **streams)
        outcome.seconds = time.monotonic() - start
        assert set(Path().rglob("*")) == before, "a file was left behind"

    return outcome


def build(source, mirror=None, options=(), exit_code=0, job=EXAMPLE_JOB):
    """Checks that a build writes the right table and sums it up, or else leaves the old one."""
    Path("table").write_bytes(OLD_TABLE)
    mirror_option = ["--mirror", mirror] if mirror else []
    outcome = run(source, ["--table", "table", *mirror_option, *options], job)
    table = Path("table").read_bytes()

    details = job.recipe[:1000], outcome
    assert outcome.returncode == exit_code, details
    if exit_code == 0:
        assert table == right_table(job), details
        assert outcome.stdout.splitlines()[:2] == summary(job, table), details
        assert mirror or outcome.stderr == "", details
    else:
        assert table == OLD_TABLE and outcome.stdout == "", details
    return outcome
